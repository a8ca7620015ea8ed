fn TestHeap.summary(self) -> List<(Kind, Text?, Int)> {
  @problems().map(problem => (problem.kind, problem.label, problem.count))
}

test "every byte of the capacity can be used, however it was split up before" {
  var heap = TestHeap.new(30)
  first = heap.allocate(10, "a")
  _ = heap.allocate(10, "b")
  last = heap.allocate(10, "c")
  heap.free(first)
  heap.free(last)
  _ = heap.allocate(20, "d")
  expect heap.used == 30 and heap.summary() == []

  expect heap.allocate(1, "e") fails OutOfMemory {}
  expect heap.summary() == [(:heap_full, "e", 1)]
}

test "empty blocks have addresses of their own" {
  var heap = TestHeap.new(0)
  first = heap.allocate(0, "a")
  second = heap.allocate(0, "a")
  expect first != null and second != null and first != second
}

test "a second free is caught after the memory has been reused" {
  var heap = TestHeap.new(8)
  stale = heap.allocate(8, "old")
  heap.free(stale)
  _ = heap.allocate(8, "new")
  heap.free(stale)
  heap.free(stale)
  expect heap.summary() == [(:double_free, "old", 2)] and heap.used == 8
}

test "a free near a block's start names the block, and doesn't free it" {
  var heap = TestHeap.new(64)
  _ = heap.allocate(8, "before")
  block = heap.allocate(8, "node")
  _ = heap.allocate(8, "after")
  heap.free(block + each(-(1 << 31), -8, -1, 1, 8, (1 << 31) - 1))
  expect heap.summary() == [(:interior_free, "node", 1)] and heap.used == 24
}

test "a free of a made-up address is wild" {
  var heap = TestHeap.new(64)
  block = heap.allocate(8, "node")
  heap.free(each(1, -1, block * 2, Int.min_value(), Int.max_value()))
  expect heap.summary() == [(:wild_free, none, 1)] and heap.used == 8
}

test "freeing null does nothing" {
  var heap = TestHeap.new(64)
  heap.free(null)
  expect heap.summary() == []
}

test "numbers of each width are little-endian, and need no alignment" {
  var heap = TestHeap.new(64)
  block = heap.allocate(16, "numbers")
  heap.store8(block, 0x01)
  heap.store16(block + 1, 0x0302)
  heap.store32(block + 3, 0x0706_0504)
  heap.store64(block + 7, 0x0f0e_0d0c_0b0a_0908)
  expect heap.load_bytes(block, 16) == [1, 2, 3, 4, 5, 6, 7, 8, 9, 10, 11, 12, 13, 14, 15, junk]
  expect heap.load8(block + 14) == 0x0f and heap.load16(block) == 0x0201
  expect heap.load32(block + 1) == 0x0504_0302 and heap.load64(block) == 0x0807_0605_0403_0201

  number = each(Int.min_value(), -1, block, Int.max_value())
  heap.store_int(block, number)
  heap.store_int(block + 8, heap.load_int(block))
  expect heap.load_int(block + 8) == number
}

test "bytes can be filled, and moved over themselves" {
  var heap = TestHeap.new(64)
  block = heap.allocate(8, "text")
  heap.fill(block, 8, '.')
  heap.store_bytes(block, "abcd")
  heap.move_bytes(block, block + 2, 4)
  expect heap.load_bytes(block, 8) == "ababcd..".bytes
}

test "an access that leaves its block fails, and writes nothing" {
  var heap = TestHeap.new(64)
  blocks = ["before", "node", "after"].map(label => heap.allocate(8, label))
  (offset, count) = each((-1, 2), (-8, 8), (1, 8), (8, 1), (0, -1), (1, Int.max_value()))
  expect heap.fill(blocks[1] + offset, count, 0) fails BadAccess { kind: :out_of_bounds }
  expect heap.summary() == [(:out_of_bounds, "node", 1)]
  for block in blocks { expect heap.load_bytes(block, 8) == [junk; 8] }
}

test "a freed block can't be read, even once its memory is in use again" {
  var heap = TestHeap.new(8)
  stale = heap.allocate(8, "old")
  heap.free(stale)
  fresh = heap.allocate(8, "new")
  expect heap.move_bytes(stale + 4, fresh, 4) fails BadAccess { kind: :use_after_free }
  expect heap.problems()[0].detail == "read 4 bytes at offset 4 of a freed block of size 8"
}

test "following null, or a pointer that was never set, is a wild access" {
  var heap = TestHeap.new(8)
  unset = heap.load_int(heap.allocate(8, "node"))
  expect heap.load8(each(null, null + 16, unset)) fails BadAccess { kind: :wild_access }
  expect heap.summary() == [(:wild_access, none, 1)]
}

test "an empty buffer may be null" {
  var heap = TestHeap.new(0)
  heap.store_bytes(null, [])
  heap.fill(null, 0, 1)
  heap.move_bytes(null, null, 0)
  expect heap.load_bytes(null, 0) == [] and heap.summary() == []
}

test "a resize keeps what fits, and retires the old address" {
  var heap = TestHeap.new(64)
  small = heap.resize(null, 2, "text")
  heap.store_bytes(small, "ab")
  large = heap.resize(small, 3, "text")
  expect heap.load_bytes(large, 3) == ['a', 'b', junk]
  expect heap.load_bytes(heap.resize(large, 1, "text"), 1) == ['a'] and heap.used == 1
  expect heap.resize(small, 9, "text") fails BadAccess { kind: :double_free }
}

test "a resize that fails leaves the old block" {
  var heap = TestHeap.new(8)
  block = heap.allocate(4, "text")
  heap.store_bytes(block, "abcd")
  expect heap.resize(block, 5, "text") fails OutOfMemory {}
  expect heap.load_bytes(block, 4) == "abcd".bytes
}

test "a steady turnover of blocks doesn't need more and more bytes" {
  var heap = TestHeap.new(30_000), previous = null
  for round in 0..200 {
    block = heap.allocate(10_000, "buffer")
    heap.store_int(block + 9000, round)
    if previous != null { expect heap.load_int(previous + 9000) == round - 1 }
    heap.free(previous)
    previous = block
    expect heap.pages.bytes.size <= 60_000
  }
}

test "packing a heap drops its freed bytes, and keeps its blocks" {
  var heap = TestHeap { capacity: 16, max_position: 32 }
  blocks = ["first", "second", "third"].map(text => {
    block = heap.allocate(text.size, text)
    heap.store_bytes(block, text)
    block
  })

  heap.free(blocks[1])
  expect heap.copy_for_runs().pages.bytes.size == 16
  heap.free(heap.allocate(1, "one byte too many"))
  var packed_heap = heap.copy_for_runs()
  expect packed_heap.pages.bytes == "firstthird".bytes and packed_heap.used == 10
  expect packed_heap.load_bytes(blocks[2], 5) == "third".bytes
  expect packed_heap.load8(blocks[1]) fails BadAccess { kind: :use_after_free }
}

// A pick chooses among all the blocks so far, freed or not. The sizes are large enough to fill the
// heap, and to make it compact.
type Length = Int where 0 <= it <= 40
type Step = allocate(Length) | resize(u8, Length) | free(u8) | fill(u8, Length, Length, u8)

const unit = 250
const model_capacity = 100 * unit

// The plain version of a heap: each block has its own list, which is none once it's freed.
data PlainBlock { address: Address, bytes: List<u8>? }

fn plain_used(blocks: [PlainBlock]) -> Int { blocks.sum(block => block.bytes?.size else 0) }

fn take_step(edit heap: TestHeap, edit blocks: List<PlainBlock>, step: Step) {
  room = model_capacity - plain_used(blocks)
  match step {
    :allocate(length) => {
      address = heap.allocate(length * unit, "block") catch _ { null }
      expect (address != null) == (length * unit <= room)
      if address != null {
        blocks.push(PlainBlock { address, bytes: List.filled(length * unit, junk) })
      }
    }
    :resize(pick, length) => {
      edit block = blocks[Int(pick) % blocks.size]
      address = heap.resize(block.address, length * unit, "block") catch _ { null }
      expect (address != null) == (block.bytes is not none and length * unit <= room)
      if address != null and block.bytes.take() is some(bytes) {
        blocks.push(PlainBlock {
          address,
          bytes: List.filled_by(length * unit, i => bytes.get(i) else junk),
        })
      }
    }
    :free(pick) => {
      edit block = blocks[Int(pick) % blocks.size]
      heap.free(block.address)
      block.bytes = none
    }
    :fill(pick, offset, length, value) => {
      edit block = blocks[Int(pick) % blocks.size]
      (start, end) = (offset * 25, offset * 25 + length * 25 + 1)
      if edit block.bytes is some(bytes) and end <= bytes.size {
        heap.fill(block.address + start, end - start, value)
        bytes[start..end].fill(value)
      } else {
        expect heap.fill(block.address + start, end - start, value) fails BadAccess { .. }
      }
    }
  }
}

test "the heap agrees with a list for each block" (steps: List<Step>) {
  var heap = TestHeap.new(model_capacity), blocks = List<PlainBlock>()

  // Only a run's resizes may leave a block where it is.
  if each(false, true) { heap.begin_operation(:clean, notes_moves: true) }

  take_step(edit heap, edit blocks, :allocate(20))
  for step in steps {
    take_step(edit heap, edit blocks, step)
    expect heap.used == plain_used(blocks)
    for block in blocks {
      if block.bytes is some(bytes) { expect heap.load_bytes(block.address, bytes.size) == bytes }
    }
  }
}
