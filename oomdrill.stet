// A test allocator that reruns an operation with each allocation failing in turn, and reports the
// leaks, bad frees and half-finished changes on its recovery paths.

pub module

import ./fault
import ./finding
import ./heap
import ./history { History }
import ./layout
import ./problem
import ./report
import ./run

pub type TestHeap = heap.TestHeap
pub type Address = heap.Address
pub type Capacity = heap.Capacity
pub type OutOfMemory = heap.OutOfMemory
pub type BadAccess = heap.BadAccess
pub type Field = layout.Field
pub type Offset = layout.Offset
pub type Step = layout.Step
pub type Fault = fault.Fault
pub type FailureNumber = fault.FailureNumber
pub type Modes = fault.Modes
pub type Options = fault.Options
pub type Report = report.Report
pub type Group = report.Group
pub type Finding = finding.Finding
pub type Stage = problem.Stage
pub type Kind = problem.Kind
pub type Problem = problem.Problem

pub const null: Address = heap.null
pub const junk: u8 = heap.junk

// Runs the operation once with no failures, and then again for each allocation that it made, with
// that one failing. Every run starts from `start`, which isn't changed itself.
//
// After each run, `check` gets the heap and the operation's result, which is none if it failed. It
// objects to the data by returning false or by failing. Its own allocations are never made to fail.
//
// A leak or a cut-off finding is left out if it only repeats what the clean run lost.
//
// Only the heap is restored, so whatever the operation changes has to be in the heap.
pub fn drill<R: Owned, E: Shown>(
  start: TestHeap,
  operation: fn(edit TestHeap) -> R fails E,
  check: fn(edit TestHeap, R?) -> Bool fails E,
  options: Options = Options {},
) -> Report {
  claim any History.into_report(history) returned report {
    history.is_drill_of(start, options, result) and report == result
  } except [operation, check]

  var heap = start.copy_for_runs()
  var (history, clean) = History.begin(edit heap, operation, check)
  faults = fault.schedule(clean.requests.size, options)
  history.append(History.of_runs(edit heap, faults, clean, operation, check))
  history.into_report(clean, options)
}

// Returns the same report as `drill`, but shares the runs among the cores. So the closures can't
// change a captured variable or use a port, such as Log. Each core needs its own copy of the heap.
pub fn drill_in_parallel<R: Owned, E: Shown>(
  start: TestHeap,
  operation: pure fn(edit TestHeap) -> R fails E,
  check: pure fn(edit TestHeap, R?) -> Bool fails E,
  options: Options = Options {},
) -> Report {
  claim any History.into_report(history) returned report {
    history.is_drill_of(start, options, result) and report == result
  } except [operation, check]

  var heap = start.copy_for_runs()
  var (history, clean) = History.begin(edit heap, operation, check)
  faults = fault.schedule(clean.requests.size, options)
  history.append(History.of_parallel_runs(heap, faults, clean, operation, check))
  history.into_report(clean, options)
}

// What one run found, and the heap as its check left it.
pub data Replay { findings: List<Finding>, heap: TestHeap }

// Runs the operation and the check once, on a copy of `start`, with the given fault. With a
// finding's fault, it finds that again, as long as the operation and the check are deterministic.
// It also has the losses that a drill leaves out as repeats.
pub fn replay<R: Owned, E: Shown>(
  start: TestHeap,
  fault: Fault,
  operation: fn(edit TestHeap) -> R fails E,
  check: fn(edit TestHeap, R?) -> Bool fails E,
) -> Replay {
  // It makes one run, which begins as a drill's run with this fault does, and returns its findings.
  claim run.run.calls.size == 1 except [operation, check]
  claim before run.run(heap, given) { given == fault and heap.starts_like(start) } except [
    operation,
    check,
  ]
  claim result.findings == finding.findings_in(result.heap)
  claim result.heap.fault == fault
    and result.heap.has_reported_all_losses()
    and result.heap.has_reported_bad_pointers()

  var heap = start.copy_for_runs()
  _ = run.run(edit heap, fault, :replay, operation, check)
  Replay { findings: finding.findings_of(heap), heap }
}
