fn TestHeap.summary(self) -> List<(Kind, Text?, Int)> {
  @problems().map(problem => (problem.kind, problem.label, problem.count))
}

test "every byte of the capacity can be used, however it was split up before" {
  var heap = TestHeap.new(30)
  first = heap.allocate(10, "a")
  _ = heap.allocate(10, "b")
  last = heap.allocate(10, "c")
  heap.free(first)
  heap.free(last)
  _ = heap.allocate(20, "d")
  expect heap.used == 30 and heap.summary() == []

  expect heap.allocate(1, "e") fails OutOfMemory {}
  expect heap.summary() == [(:heap_full, "e", 1)]
}

test "empty blocks have addresses of their own" {
  var heap = TestHeap.new(0)
  first = heap.allocate(0, "a")
  second = heap.allocate(0, "a")
  expect first != null and second != null and first != second
}

test "a second free is caught after the memory has been reused" {
  var heap = TestHeap.new(8)
  stale = heap.allocate(8, "old")
  heap.free(stale)
  _ = heap.allocate(8, "new")
  heap.free(stale)
  heap.free(stale)
  expect heap.summary() == [(:double_free, "old", 2)] and heap.used == 8
}

test "a free near a block's start names the block, and doesn't free it" {
  var heap = TestHeap.new(64)
  _ = heap.allocate(8, "before")
  block = heap.allocate(8, "node")
  _ = heap.allocate(8, "after")
  heap.free(block + each(-(1 << 31), -8, -1, 1, 8, (1 << 31) - 1))
  expect heap.summary() == [(:interior_free, "node", 1)] and heap.used == 24
}

test "a free of a made-up address is wild" {
  var heap = TestHeap.new(64)
  block = heap.allocate(8, "node")
  heap.free(each(1, -1, block * 2, Int.min_value(), Int.max_value()))
  expect heap.summary() == [(:wild_free, none, 1)] and heap.used == 8
}

test "freeing null does nothing" {
  var heap = TestHeap.new(64)
  heap.free(null)
  expect heap.summary() == []
}

test "numbers of each width are little-endian, and need no alignment" {
  var heap = TestHeap.new(64)
  block = heap.allocate(16, "numbers")
  heap.store8(block, 0x01)
  heap.store16(block + 1, 0x0302)
  heap.store32(block + 3, 0x0706_0504)
  heap.store64(block + 7, 0x0f0e_0d0c_0b0a_0908)
  expect heap.load_bytes(block, 16) == [1, 2, 3, 4, 5, 6, 7, 8, 9, 10, 11, 12, 13, 14, 15, junk]
  expect heap.load8(block + 14) == 0x0f and heap.load16(block) == 0x0201
  expect heap.load32(block + 1) == 0x0504_0302 and heap.load64(block) == 0x0807_0605_0403_0201

  number = each(Int.min_value(), -1, block, Int.max_value())
  heap.store_int(block, number)
  heap.store_int(block + 8, heap.load_int(block))
  expect heap.load_int(block + 8) == number
}

test "bytes can be filled, and moved over themselves" {
  var heap = TestHeap.new(64)
  block = heap.allocate(8, "text")
  heap.fill(block, 8, '.')
  heap.store_bytes(block, "abcd")
  heap.move_bytes(block, block + 2, 4)
  expect heap.load_bytes(block, 8) == "ababcd..".bytes
}

test "an access that leaves its block fails, and writes nothing" {
  var heap = TestHeap.new(64)
  blocks = ["before", "node", "after"].map(label => heap.allocate(8, label))
  (offset, count) = each((-1, 2), (-8, 8), (1, 8), (8, 1), (0, -1), (1, Int.max_value()))
  expect heap.fill(blocks[1] + offset, count, 0) fails BadAccess { kind: :out_of_bounds }
  expect heap.summary() == [(:out_of_bounds, "node", 1)]
  for block in blocks { expect heap.load_bytes(block, 8) == [junk; 8] }
}

test "a freed block can't be read, even once its memory is in use again" {
  var heap = TestHeap.new(8)
  stale = heap.allocate(8, "old")
  heap.free(stale)
  fresh = heap.allocate(8, "new")
  expect heap.move_bytes(stale + 4, fresh, 4) fails BadAccess { kind: :use_after_free }
  expect heap.problems()[0].detail == "read 4 bytes at offset 4 of a block of size 8"
}

test "following null, or a pointer that was never set, is a wild access" {
  var heap = TestHeap.new(8)
  unset = heap.load_int(heap.allocate(8, "node"))
  expect heap.load8(each(null, null + 16, unset)) fails BadAccess { kind: :wild_access }
  expect heap.summary() == [(:wild_access, none, 1)]
}

test "an empty buffer may be null" {
  var heap = TestHeap.new(0)
  heap.store_bytes(null, [])
  heap.fill(null, 0, 1)
  heap.move_bytes(null, null, 0)
  expect heap.load_bytes(null, 0) == [] and heap.summary() == []
}
