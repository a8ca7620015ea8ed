// A test allocator that reruns an operation with each allocation failing in turn, and reports the
// leaks, bad frees and half-finished changes on its recovery paths.

pub module

import ./fault
import ./heap
import ./problem
import ./run

pub type TestHeap = heap.TestHeap
pub type Address = heap.Address
pub type Capacity = heap.Capacity
pub type OutOfMemory = heap.OutOfMemory
pub type BadAccess = heap.BadAccess
pub type Fault = fault.Fault
pub type FailureNumber = fault.FailureNumber
pub type Finding = run.Finding
pub type Stage = problem.Stage
pub type Kind = problem.Kind
pub type Problem = problem.Problem

pub const null: Address = heap.null
pub const junk: u8 = heap.junk

// What one run found, and the heap as its check left it.
pub data Replay { findings: List<Finding>, heap: TestHeap }

// Runs the operation and the check once, on a copy of `start`, with the given fault.
pub fn replay<R: Owned, E: Shown>(
  start: TestHeap,
  fault: Fault,
  operation: fn(edit TestHeap) -> R fails E,
  check: fn(edit TestHeap, R?) -> Bool fails E,
) -> Replay {
  var heap = copy start
  heap.checkpoint()
  run.run(edit heap, fault, operation, check)
  Replay { findings: run.findings_of(heap), heap }
}
