// Leaving out repeats hides no problem.

part of history

// Whatever counts as a repeat, a drill's report names each kind and label that any run had a
// problem with. So it's never clean unless every run was.
internal proof fn History.hides_no_problem(
  self,
  start: TestHeap,
  options: Options,
  report: Report,
) {
  require @is_drill_of(start, options, report)
  claim every each in @runs {
    every finding in findings_in(each.after) {
      report.findings.has(finding) or any first in report.findings { stands_for(first, finding) }
    }
  }

  clean = @runs[0].after
  has_each_part(@runs, 0)
  prove every first in findings_in(clean) { report.findings.has(first) }
  prove every at, each in @runs {
    every finding in findings_in(each.after) {
      report.findings.has(finding) or any first in findings_in(clean) { stands_for(first, finding) }
    }
  } by {
    has_each_part(@runs, at)
    if at > 0 { keeps_each_kind_and_label(each.after, clean) }
  }
}

proof fn has_each_part(runs: [Run], at: Int) {
  require 0 <= at < runs.size
  claim every kept in new_findings_in(runs[at].after, runs[at].clean) {
    runs.flat_map(each => new_findings_in(each.after, each.clean)).has(kept)
  }

  if at < runs.size - 1 { has_each_part(runs[..runs.size - 1], at) }
}

// The first is a loss of the clean run, with the later one's kind and label.
spec fn stands_for(first: Finding, later: Finding) -> Bool {
  first.fault is :clean
    and first.problem.kind is :leak | :cut_off
    and first.problem.kind == later.problem.kind
    and first.problem.label == later.problem.label
}

proof fn keeps_each_kind_and_label(ended: TestHeap, clean: TestHeap) {
  require clean.fault is :clean and clean.has_reported_all_losses()
  claim every finding in findings_in(ended) {
    new_findings_in(ended, some(clean)).has(finding)
      or any first in findings_in(clean) { stands_for(first, finding) }
  }

  prove every finding in findings_in(ended) {
    if is_repeat(finding.problem, ended, clean) {
      any first in findings_in(clean) { stands_for(first, finding) }
    }
  } by {
    if is_repeat(finding.problem, ended, clean) and finding.problem.label is some(label) {
      kind = finding.problem.kind
      prove kind is :leak | :cut_off
      prove clean.tally.find(kind, label, :operation) is not none
      if clean.tally.find(kind, label, :operation) is some(problem) {
        first = Finding { fault: :clean, failed_label: none, problem }
        prove clean.tally.all().has(problem)
        prove findings_in(clean).has(first) and stands_for(first, finding)
      }
    }
  }
}
