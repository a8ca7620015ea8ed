// The timed programs share this with the tests, and a program can't import helpers.tests.

import oomdrill { TestHeap }

// Allocates a block and frees it again, this many times. It's inline so that the heap sees a
// literal label, as it does in most drilled code.
pub inline fn borrow(edit heap: TestHeap, label: Str, count: Size = 1) {
  for _ in 0..count { heap.free(heap.allocate(8, label)) }
}
