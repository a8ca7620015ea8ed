// How many bytes after each block are kept for it to grow into. Most blocks have none.

// `sizes` covers just the blocks from the first that was given any to the last.
internal type SpareRoom { first: Size = 0, sizes: List<u32> = [] }

internal spec fn SpareRoom.at(self, index: Int) -> Int {
  if @first <= index < @first + @sizes.size { Int(@sizes[index - @first]) } else { 0 }
}

// No block outside these indexes has been given any.
internal spec fn SpareRoom.is_within(self, start: Int, end: Int) -> Bool {
  @sizes.is_empty() or (start <= @first and @first + @sizes.size <= end)
}

internal fn SpareRoom.new() -> SpareRoom { SpareRoom {} }

internal inline fn SpareRoom.of(self, index: Size) -> u32 {
  claim result == @at(index)

  @sizes.get(index - @first) else 0
}

// Gives spare room to a block that's newer than all those that have been given any.
internal inline fn SpareRoom.give(edit self, index: Size, size: u32) {
  proved require @is_within(0, index)
  claim every other: Int {
    @at(other) == if other == index { size } else { (old self).at(other) }
  }

  if size == 0 { return }
  if @sizes.is_empty() { @first = index }
  @sizes.grow_to(index - @first, 0)
  @sizes.push(size)
}

internal inline fn SpareRoom.take_back(edit self, index: Size) {
  claim every other: Int {
    @at(other) == if other == index { 0 } else { (old self).at(other) }
  }

  if edit @sizes.get(index - @first) is some(size) { size = 0 }
}

internal fn SpareRoom.clear(edit self) { @sizes.clear() }

test "a block has just the spare room that it was given, until that's taken back" {
  var spare = SpareRoom.new()
  for (index, size) in [(1, 0), (2, 7), (4, 9)] { spare.give(index, u32(size)) }
  expect List.filled_by(6, index => spare.of(index)) == [0, 0, 7, 0, 9, 0]

  for index in [0, 2, 5] { spare.take_back(index) }
  expect List.filled_by(6, index => spare.of(index)) == [0, 0, 0, 0, 9, 0]

  spare.clear()
  spare.give(0, 3)
  expect List.filled_by(6, index => spare.of(index)) == [3, 0, 0, 0, 0, 0]
}
