fn TestHeap.summary(self) -> List<(Kind, Text?, Int)> {
  @problems().map(problem => (problem.kind, problem.label, problem.count))
}

test "every byte of the capacity can be used, however it was split up before" {
  var heap = TestHeap.new(30)
  first = heap.allocate(10, "a")
  _ = heap.allocate(10, "b")
  last = heap.allocate(10, "c")
  heap.free(first)
  heap.free(last)
  _ = heap.allocate(20, "d")
  expect heap.used == 30 and heap.summary() == []

  expect heap.allocate(1, "e") fails OutOfMemory {}
  expect heap.summary() == [(:heap_full, "e", 1)]
}

test "empty blocks have addresses of their own" {
  var heap = TestHeap.new(0)
  first = heap.allocate(0, "a")
  second = heap.allocate(0, "a")
  expect first != null and second != null and first != second
}

test "a second free is caught after the memory has been reused" {
  var heap = TestHeap.new(8)
  stale = heap.allocate(8, "old")
  heap.free(stale)
  _ = heap.allocate(8, "new")
  heap.free(stale)
  heap.free(stale)
  expect heap.summary() == [(:double_free, "old", 2)] and heap.used == 8
}

test "a free near a block's start names the block, and doesn't free it" {
  var heap = TestHeap.new(64)
  _ = heap.allocate(8, "before")
  block = heap.allocate(8, "node")
  _ = heap.allocate(8, "after")
  heap.free(block + each(-(1 << 31), -8, -1, 1, 8, (1 << 31) - 1))
  expect heap.summary() == [(:interior_free, "node", 1)] and heap.used == 24
}

test "a free of a made-up address is wild" {
  var heap = TestHeap.new(64)
  block = heap.allocate(8, "node")
  heap.free(each(1, -1, block * 2, Int.min_value(), Int.max_value()))
  expect heap.summary() == [(:wild_free, none, 1)] and heap.used == 8
}

test "freeing null does nothing" {
  var heap = TestHeap.new(64)
  heap.free(null)
  expect heap.summary() == []
}
