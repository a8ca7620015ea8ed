// Freed bytes cost memory, and time whenever a heap is copied, so they mustn't pile up.

import oomdrill { TestHeap, replay }
import ../heap { positions_taken }

test "a chain of replays doesn't pile up the bytes that each one freed" {
  var heap = TestHeap.new(10_000)
  for _ in 0..20 {
    heap = replay(
      heap,
      :clean,
      (edit own) => own.free(own.allocate(10_000, "scratch")),
      (edit _, _) => true,
    ).heap
  }

  expect positions_taken(heap) <= 30_000
}

test "a large earlier block doesn't stop a run from reusing the bytes that it frees" {
  var start = TestHeap.new(2 << 20)
  _ = start.allocate(1 << 20, "earlier")
  ended = replay(
    start,
    :clean,
    (edit heap) => {
      for _ in 0..50 { heap.free(heap.allocate(10_000, "scratch")) }
    },
    (edit _, _) => true,
  )

  expect positions_taken(ended.heap) - positions_taken(start) <= 30_000
}
