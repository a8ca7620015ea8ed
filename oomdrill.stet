// A test allocator that reruns an operation with each allocation failing in turn, and reports the
// leaks, bad frees and half-finished changes on its recovery paths.

pub module

import ./fault
import ./heap
import ./problem
import ./report
import ./run

pub type TestHeap = heap.TestHeap
pub type Address = heap.Address
pub type Capacity = heap.Capacity
pub type OutOfMemory = heap.OutOfMemory
pub type BadAccess = heap.BadAccess
pub type Fault = fault.Fault
pub type FailureNumber = fault.FailureNumber
pub type Modes = fault.Modes
pub type Options = fault.Options
pub type Report = report.Report
pub type Group = report.Group
pub type Finding = run.Finding
pub type Stage = problem.Stage
pub type Kind = problem.Kind
pub type Problem = problem.Problem

pub const null: Address = heap.null
pub const junk: u8 = heap.junk

// Runs the operation once with no failures, and then again for each allocation that it made, with
// that one failing. Every run starts from `start`, which isn't changed itself.
//
// After each run, `check` gets the heap and the operation's result, which is none if it failed. It
// objects to the data by returning false or by failing. Its own allocations are never made to fail.
//
// Only the heap is restored, so whatever the operation changes has to be in the heap.
pub fn drill<R: Owned, E: Shown>(
  start: TestHeap,
  operation: fn(edit TestHeap) -> R fails E,
  check: fn(edit TestHeap, R?) -> Bool fails E,
  options: Options = Options {},
) -> Report {
  var heap = copy start
  heap.checkpoint()
  run.run(edit heap, :clean, none, operation, check)
  clean_requests = copy heap.requests

  var report = Report {
    allocations: clean_requests.size,
    drilled: options.reach(clean_requests.size),
    runs: 1,
    pages_restored: 0,
    findings: run.findings_of(heap),
  }

  for next in fault.schedule(clean_requests.size, options) {
    report.pages_restored += heap.restore()
    run.run(edit heap, next, clean_requests[..], operation, check)
    report.findings.append(run.findings_of(heap))
    report.runs += 1
  }

  report
}

// What one run found, and the heap as its check left it.
pub data Replay { findings: List<Finding>, heap: TestHeap }

// Runs the operation and the check once, on a copy of `start`, with the given fault. With a
// finding's fault, it finds that again, as long as the operation and the check are deterministic.
pub fn replay<R: Owned, E: Shown>(
  start: TestHeap,
  fault: Fault,
  operation: fn(edit TestHeap) -> R fails E,
  check: fn(edit TestHeap, R?) -> Bool fails E,
) -> Replay {
  var heap = copy start
  heap.checkpoint()
  run.run(edit heap, fault, none, operation, check)
  Replay { findings: run.findings_of(heap), heap }
}
