// The calls that allocate, free and resize blocks.

part of heap

// Returns a new block of `size` bytes of junk. The label names it in reports.
pub inline fn TestHeap.allocate(edit self, size: Size, label: Str) -> Address fails OutOfMemory {
  claim @has_counted_request(old self, size, label)
  claim if fails and not @was_refused() {
    @tally.has_added(old @tally, :heap_full, @stage)
  } else {
    identical(@tally, old @tally)
  }

  claim succeeds == @was_granted(old self, size)
  claim if succeeds {
    @has_new_block(old self, result, size, label)
      and @marks == old @marks + [@mark_for_new_block()]
      and @has_stored(old self, result, repeated_byte(junk, size))
  } else {
    @marks == old @marks and @has_bytes_of(old self)
  }

  label_index = @labels.number(label)
  @add_block(size, label_index)
}

fn TestHeap.add_block(edit self, size: Size, label_index: u32) -> Address fails OutOfMemory {
  proved require label_index < @labels.texts.size

  @request(size, label_index)
  start = @take_room(size)
  mark: Mark = if @stage is :operation { :must_be_freed } else { :kept }
  @record_block(start, Block { size: u32(size), label: label_index }, mark)
}

// Gives the next address to a block whose bytes are in place already.
inline fn TestHeap.record_block(edit self, start: u32, block: Block, mark: Mark) -> Address {
  proved require block.label < @labels.texts.size and mark is not :freed
  proved require block.size <= @capacity - @used and @is_vacant(start, start + block.size)

  index = @blocks.size
  @blocks.push(block)
  @spans.push(Span { start, size: block.size })
  @marks.push(mark)
  if mark is :root { @roots.push(index) }
  @used += block.size
  address_of(index)
}

// Counts an allocation, and fails if it's refused or doesn't fit.
inline fn TestHeap.request(edit self, size: Size, label_index: u32) fails OutOfMemory {
  proved require label_index < @labels.texts.size

  if @stage is :operation {
    @log.request_count += 1
    if @fault.number() != some(@log.requests.size) {
      @log.requests.push(Request { size, label: label_index })
    }

    if @fault.refuses(@log.request_count) {
      if @log.blocks_at_failure is none { @log.blocks_at_failure = @blocks.size }
      fail OutOfMemory {}
    }
  }

  if size > @capacity - @used {
    @report_full(size, label_index)
    fail OutOfMemory {}
  }
}

// Frees a block, and does nothing for null. A bad free is recorded and frees nothing. It doesn't
// fail, so that the rest of the caller's cleanup still runs.
pub fn TestHeap.free(edit self, address: Address) {
  claim if (old self).index_at(address) is some(index) {
    @marks == (old @marks).with_item_at(index, :freed)
      and @differs_only_at(old self, address, @blocks[index].size)
  } else {
    @marks == old @marks and @has_bytes_of(old self)
  }

  claim if address == null or (old self).index_at(address) is not none {
    identical(@tally, old @tally)
  } else {
    @has_reported_bad_free(old self)
  }

  if address == null { return }
  if @index_at(address) is some(index) { @release(index) } else { _ = @report_bad_free(address) }
}

// Gives a block another size and label, and a new address, to expose code that keeps the old one.
// It keeps as much of its contents as fits, and any new bytes are junk. This counts as an
// allocation, so both sizes have to fit, and if it fails the block stays as it was. With null, this
// is `allocate`.
pub fn TestHeap.resize(edit self, address: Address, size: Size, label: Str) -> Address
    fails OutOfMemory | BadAccess {
  claim if address == null or (old self).index_at(address) is not none {
    @has_counted_request(old self, size, label) and succeeds == @was_granted(old self, size)
  } else {
    fails BadAccess
      and @has_reported_bad_free(old self)
      and @log.request_count == old @log.request_count
      and @log.requests == old @log.requests
  }

  claim if address == null or (old self).index_at(address) is not none {
    if fails and not @was_refused() {
      @tally.has_added(old @tally, :heap_full, @stage)
    } else {
      identical(@tally, old @tally)
    }
  }

  claim if fails { @marks == old @marks and @has_bytes_of(old self) }
  claim if succeeds { @has_new_block(old self, result, size, label) }
  claim if succeeds and address == null {
    @marks == old @marks + [@mark_for_new_block()]
      and @has_stored(old self, result, repeated_byte(junk, size))
  }

  // The new block takes over the old one's mark, and as much of its contents as fits.
  claim if succeeds and (old self).index_at(address) is some(index) {
    @marks == (old @marks).with_item_at(index, :freed) + [(old @marks)[index]]
      and every offset in 0..size {
        @byte_at(result + offset) == ((old self).byte_at(address + offset) else junk)
      }
  }

  // No other block changes.
  claim every other: Address {
    if succeeds
        and (old self).is_in_one_block(other, 1)
        and block_index(other) != block_index(address) {
      @byte_at(other) == (old self).byte_at(other)
    }
  }

  if address == null { return @allocate(size, label) }
  index = @index_at(address) else fail BadAccess { kind: @report_bad_free(address) }
  label_index = @labels.number(label)
  @request(size, label_index)
  block = Block { size: u32(size), label: label_index }

  // It's still the same block to its owner, so the new one takes over the old one's mark. A resize
  // then neither makes a leak nor excuses one.
  mark = @marks[index]

  // The checkpoint's blocks have to stay as they are for a restore. The setup's resizes always
  // copy, since `pages_restored` shows where its blocks lie.
  may_reuse = @stage is not :setup and index >= @saved.block_count

  // A block stays in its room while it fits there, and fills at least half of it.
  var resized = null
  if may_reuse and size <= @room_of(index) <= 2 * size {
    resized = @resize_in_place(index, block, mark)
  } else {
    old_size = Int(@blocks[index].size)
    start = @take_room(size)
    resized = @record_block(start, block, mark)

    // With room for half as much again, a block that grows in small steps is seldom copied.
    if may_reuse and size > old_size { @widen_last_room(old_size + old_size / 2) }
    @move_bytes(address, resized, min(size, old_size))
    @release(index)
  }

  if @log.notes_moves {
    @log.moves.push(Move { from: u32(index), to: u32(@marks.size - 1) })
  }

  resized
}

// Frees a block, and adds one that takes over its room and the bytes that are there.
inline fn TestHeap.resize_in_place(edit self, index: Size, block: Block, mark: Mark) -> Address {
  proved require @saved.block_count <= index < @marks.size and @marks[index] is not :freed
  proved require block.size <= @room_of(index) and block.size <= @capacity - @used
  proved require block.label < @labels.texts.size and mark is not :freed

  (span, room) = (@spans[index], @room_of(index))
  if block.size > span.size {
    added = block.size - span.size
    @pages.write(Int(span.start) + span.size, added, (edit bytes) => bytes.fill(junk))
  }

  @mark_freed(index)
  @slack.spare.take_back(index)
  @slack.first_reused = min(index, @slack.first_reused else index)
  address = @record_block(span.start, block, mark)
  @slack.spare.give(@spans.size - 1, u32(room - block.size))
  address
}

// Frees a block, and leaves its room for `compact`, unless that belongs to the checkpoint.
fn TestHeap.release(edit self, index: Size) {
  proved require index < @marks.size and @marks[index] is not :freed

  if index < @saved.block_count {
    @changes.remarked.push(index)
  } else {
    @slack.garbage += @room_of(index)
  }

  @mark_freed(index)
}

inline fn TestHeap.mark_freed(edit self, index: Size) {
  proved require index < @marks.size and @marks[index] is not :freed
  proved require index >= @saved.block_count or @changes.remarked.has(index)

  @used -= @spans[index].size
  @spans[index].size = 0
  @marks[index] = :freed
}
