// A test allocator that reruns an operation with each allocation failing in turn, and reports the
// leaks, bad frees and half-finished changes on its recovery paths.

pub module

import ./heap
import ./problem

pub type TestHeap = heap.TestHeap
pub type Address = heap.Address
pub type Capacity = heap.Capacity
pub type OutOfMemory = heap.OutOfMemory
pub type BadAccess = heap.BadAccess
pub type Kind = problem.Kind
pub type Problem = problem.Problem

pub const null: Address = heap.null
pub const junk: u8 = heap.junk
