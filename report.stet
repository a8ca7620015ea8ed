// What a drill found.

import ./fault { Fault }
import ./problem { Kind }
import ./run { Finding }

// - `allocations`: how many the operation made in the clean run.
// - `drilled`: how many of those had a run in which they were to fail. It's fewer only under a
//   limit.
// - `runs`: how many runs there were, with the clean one.
// - `pages_restored`: how many pages were copied back between runs, in all.
// - `findings`: in the order of the runs, which starts with the clean one.
pub data Report {
  allocations: Size,
  drilled: Size,
  runs: Int,
  pages_restored: Int,
  findings: List<Finding>,
}

pub fn Report.is_clean(self) -> Bool { @findings.is_empty() }

// The findings that have the same kind of problem, with blocks of the same label, after an
// allocation of the same label failed. They usually come from one bug.
//
// - `first`: the earliest of them, which is the quickest to step through.
// - `faults`: each run that had one.
pub data Group { first: Finding, faults: List<Fault> }

// Returns the groups in the order that they were first found.
pub fn Report.groups(self) -> List<Group> {
  var groups = Map<(Kind, Text?, Text?), Group>()
  for finding in @findings {
    key = (finding.problem.kind, finding.problem.label, finding.failed_label)
    edit group = groups.get_or_insert_by(key, () => Group { first: finding, faults: [] })

    // A run can have the same problem in its operation and in its check.
    if group.faults.last() != finding.fault { group.faults.push(finding.fault) }
  }

  groups.values()
}

pub Report is Shown {
  fn text(self) -> Text {
    groups = @groups()
    reach = "{@drilled.with_commas()} of {@allocations.with_noun("allocation", "allocations")}"
    verdict = if groups.is_empty() {
      "no problems"
    } else {
      groups.size.with_noun("problem", "problems")
    }

    var text = "Drilled {reach} in {@runs.with_noun("run", "runs")}: {verdict}."
    for group in groups { text.add("\n\n{group}") }
    text
  }
}

pub Group is Shown {
  fn text(self) -> Text {
    problem = @first.problem
    subject = if problem.label is some(label) { ": \"{label}\"" } else { "" }
    cause = if @first.failed_label is some(label) {
      "when \"{label}\" fails"
    } else {
      "with no failure"
    }

    runs = if @faults.size > 1 { " (first of {@faults.size.with_commas()} runs)" } else { "" }
    "{problem.kind.title}{subject}, {cause}\n  {problem.describe()}\n  replay :{@first.fault}{runs}"
  }
}
