// What several files of tests share. The plain models use none of it.

import oomdrill { Fault, Finding, Options, Report, TestHeap, drill, drill_in_parallel }

// Returns a drill's report, once a parallel drill has agreed with it.
pub fn drilled_with_check<R: Owned, E: Shown>(
  start: TestHeap,
  operation: pure fn(edit TestHeap) -> R fails E,
  check: pure fn(edit TestHeap, R?) -> Bool fails E,
  options: Options = Options {},
) -> Report {
  report = drill(start, operation, check, options)
  expect drill_in_parallel(start, operation, check, options) == report
  report
}

// The same, with a check that always approves.
pub fn drilled_from<E: Shown>(
  start: TestHeap,
  operation: pure fn(edit TestHeap) fails E,
  options: Options = Options {},
) -> Report {
  drilled_with_check(start, operation, (edit _, _) => true, options)
}

// The same again, from an empty heap that has plenty of room.
pub fn drilled<E: Shown>(
  operation: pure fn(edit TestHeap) fails E,
  options: Options = Options {},
) -> Report {
  drilled_from(TestHeap.new(1 << 16), operation, options)
}

// The fault of each run, in order, of a drill that has both modes and no limit.
pub fn every_fault(allocations: Size) -> List<Fault> {
  var faults: List<Fault> = [:clean]
  for number in 1..=allocations { faults.extend([:once(number), :permanent(number)]) }
  faults
}

pub fn lines_of(findings: [Finding]) -> List<Text> {
  findings.map(finding => {
    problem = finding.problem
    "{finding.fault}: {problem.kind} {problem.label else "-"}, {problem.detail}"
  })
}
