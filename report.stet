// What a drill found.

import ./fault { Fault }
import ./finding { Finding }
import ./problem { Kind }

// - `allocations`: how many the operation made in the clean run.
// - `drilled`: how many of those had a run in which they were to fail. It's fewer only under a
//   limit.
// - `runs`: how many runs there were, with the clean one.
// - `pages_restored`: how many pages were copied back between runs, in all.
// - `findings`: in the order of the runs, which starts with the clean one. A later run's leak or
//   cut-off finding is left out if it only repeats what the clean run lost.
// - `clean_failure`: the text of the operation's failure in the clean run, if it failed there. This
//   is no problem, since some operations are meant to fail.
pub data Report {
  allocations: Size,
  drilled: Size,
  runs: Int,
  pages_restored: Int,
  findings: List<Finding>,
  clean_failure: Text? = none,
}

pub fn Report.is_clean(self) -> Bool {
  // The two ways to ask whether a drill passed agree.
  claim result == @groups().is_empty()

  @findings.is_empty()
}

// The findings that have the same kind of problem, with blocks of the same label, after an
// allocation of the same label failed. They usually come from one bug.
//
// - `first`: the earliest of them, which is the quickest to step through.
// - `faults`: each run that had one.
pub data Group { first: Finding, faults: List<Fault> }

// Returns the groups in the order that they were first found.
pub fn Report.groups(self) -> List<Group> {
  // No finding is left out, and no group is made up or split in two.
  claim every finding in @findings {
    any group in result {
      are_alike(group.first, finding) and group.faults.has(finding.fault)
    }
  }

  claim every group in result {
    @findings.has(group.first) and every fault in group.faults {
      any finding in @findings { are_alike(group.first, finding) and finding.fault == fault }
    }
  }

  claim every later in 0..result.size {
    every earlier in 0..later { not are_alike(result[earlier].first, result[later].first) }
  }

  var groups = Map<(Kind, Text?, Text?), Group>()
  for done, finding in @findings {
    invariant every key, group in groups {
      key == key_of(group.first) and @findings.has(group.first)
    }

    invariant every earlier in @findings[..done] {
      groups.get(key_of(earlier)) is some(group) and group.faults.has(earlier.fault)
    }

    invariant every key, group in groups {
      every fault in group.faults {
        any other in @findings { key_of(other) == key and other.fault == fault }
      }
    }

    key = key_of(finding)
    edit group = groups.get_or_insert_by(key, () => Group { first: finding, faults: [] })

    // A run can have the same problem in its operation and in its check.
    if group.faults.last() != finding.fault { group.faults.push(finding.fault) }
  }

  groups.values()
}

fn key_of(finding: Finding) -> (Kind, Text?, Text?) {
  (finding.problem.kind, finding.problem.label, finding.failed_label)
}

spec fn are_alike(a: Finding, b: Finding) -> Bool {
  a.problem.kind == b.problem.kind
    and a.problem.label == b.problem.label
    and a.failed_label == b.failed_label
}

pub Report is Shown {
  fn text(self) -> Text {
    groups = @groups()
    drilled = "{@drilled.with_commas()} of {@allocations.with_noun("allocation", "allocations")}"
    verdict = if groups.is_empty() {
      "no problems"
    } else {
      groups.size.with_noun("problem", "problems")
    }

    var text = "Drilled {drilled} in {@runs.with_noun("run", "runs")}: {verdict}."
    if @clean_failure is some(failure) {
      text.add("\nThe operation failed in the clean run: {failure}")
    }

    for group in groups { text.add("\n\n{group}") }
    text
  }
}

pub Group is Shown {
  fn text(self) -> Text {
    problem = @first.problem
    subject = if problem.label is some(label) { ": \"{label}\"" } else { "" }
    cause = if @first.failed_label is some(label) {
      "when \"{label}\" fails"
    } else {
      "with no failure"
    }

    runs = if @faults.size > 1 { " (first of {@faults.size.with_commas()} runs)" } else { "" }
    "{problem.kind.title}{subject}, {cause}\n  {problem.describe()}\n  replay :{@first.fault}{runs}"
  }
}
