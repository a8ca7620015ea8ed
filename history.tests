fn batch_count(heap: TestHeap, runs: Size) -> Int { runs.ceil_div(runs_per_batch(heap, runs)) }

test "the runs on a large heap are still shared among the cores" {
  var heap = TestHeap.new(16 << 20)
  _ = heap.allocate(16 << 20, "large")
  expect batch_count(heap, 1000) == 8
}

test "a heap that's costly to copy isn't copied more often for having freed its blocks" {
  (count, size) = each((1, 16 << 20), (100_000, 0))
  var heap = TestHeap.new(16 << 20)
  for _ in 0..count { heap.free(heap.allocate(size, "freed")) }
  expect batch_count(heap, 1000) == 8
}
