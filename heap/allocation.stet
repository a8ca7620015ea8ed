// The calls that allocate, free and resize blocks.

part of heap

// Returns a new block of `size` bytes of junk. The label names it in reports.
pub inline fn TestHeap.allocate(edit self, size: Size, label: Str) -> Address fails OutOfMemory {
  claim @has_counted_request(old self, size, label)
  claim if fails and not @was_refused() {
    @tally.has_added(old @tally, :heap_full, @stage)
  } else {
    identical(@tally, old @tally)
  }

  claim succeeds == @was_granted(old self, size)
  claim if succeeds {
    @has_new_block(old self, result, size, label)
      and @marks == old @marks + [@mark_for_new_block()]
      and @has_stored(old self, result, repeated_byte(junk, size))
  } else {
    @marks == old @marks and @has_bytes_of(old self)
  }

  label_index = @labels.number(label)
  @add_block(size, label_index)
}

fn TestHeap.add_block(edit self, size: Size, label_index: u32) -> Address fails OutOfMemory {
  proved require label_index < @labels.texts.size

  @request(size, label_index)
  if @should_compact() or @pages.bytes.size + size > @max_position { @compact() }
  @blocks.push(Block { size: u32(size), label: label_index })
  @spans.push(Span { start: u32(@pages.bytes.size), size: u32(size) })
  @marks.push(if @stage is :operation { :must_be_freed } else { :kept })
  @pages.grow_by(size, junk)
  @used += size
  address_of(@blocks.size - 1)
}

// Counts an allocation, and fails if it's refused or doesn't fit.
inline fn TestHeap.request(edit self, size: Size, label_index: u32) fails OutOfMemory {
  proved require label_index < @labels.texts.size

  if @stage is :operation {
    @log.request_count += 1
    if @fault.number() != some(@log.requests.size) {
      @log.requests.push(Request { size, label: label_index })
    }

    if @fault.refuses(@log.request_count) {
      if @log.blocks_at_failure is none { @log.blocks_at_failure = @blocks.size }
      fail OutOfMemory {}
    }
  }

  if size > @capacity - @used {
    @report_full(size, label_index)
    fail OutOfMemory {}
  }
}

// Frees a block, and does nothing for null. A bad free is recorded and frees nothing. It doesn't
// fail, so that the rest of the caller's cleanup still runs.
pub fn TestHeap.free(edit self, address: Address) {
  claim if (old self).index_at(address) is some(index) {
    @marks == (old @marks).with_item_at(index, :freed)
      and @differs_only_at(old self, address, @blocks[index].size)
  } else {
    @marks == old @marks and @has_bytes_of(old self)
  }

  claim if address == null or (old self).index_at(address) is not none {
    identical(@tally, old @tally)
  } else {
    @has_reported_bad_free(old self)
  }

  if address == null { return }
  if @index_at(address) is some(index) { @release(index) } else { _ = @report_bad_free(address) }
}

// Moves a block's contents to a new block of another size, and frees the old one. This counts as an
// allocation, so both have to fit, and if it fails the old block stays as it was. The address
// always changes, to expose code that keeps the old one. With null, this is `allocate`.
pub fn TestHeap.resize(edit self, address: Address, size: Size, label: Str) -> Address
    fails OutOfMemory | BadAccess {
  claim if address == null or (old self).index_at(address) is not none {
    @has_counted_request(old self, size, label) and succeeds == @was_granted(old self, size)
  } else {
    fails BadAccess
      and @has_reported_bad_free(old self)
      and @log.request_count == old @log.request_count
      and @log.requests == old @log.requests
  }

  claim if address == null or (old self).index_at(address) is not none {
    if fails and not @was_refused() {
      @tally.has_added(old @tally, :heap_full, @stage)
    } else {
      identical(@tally, old @tally)
    }
  }

  claim if fails { @marks == old @marks and @has_bytes_of(old self) }
  claim if succeeds { @has_new_block(old self, result, size, label) }
  claim if succeeds and address == null {
    @marks == old @marks + [@mark_for_new_block()]
      and @has_stored(old self, result, repeated_byte(junk, size))
  }

  // The new block takes over the old one's mark, and as much of its contents as fits.
  claim if succeeds and (old self).index_at(address) is some(index) {
    @marks == (old @marks).with_item_at(index, :freed) + [(old @marks)[index]]
      and every offset in 0..size {
        @byte_at(result + offset) == ((old self).byte_at(address + offset) else junk)
      }
  }

  // No other block changes.
  claim every other: Address {
    if succeeds
        and (old self).is_in_one_block(other, 1)
        and block_index(other) != block_index(address) {
      @byte_at(other) == (old self).byte_at(other)
    }
  }

  if address == null { return @allocate(size, label) }
  index = @index_at(address) else fail BadAccess { kind: @report_bad_free(address) }
  label_index = @labels.number(label)
  mark = @marks[index]

  // The checkpoint's blocks have to stay as they are for a restore. The setup's resizes always
  // copy, since `pages_restored` shows where its blocks lie.
  may_reuse = @stage is not :setup and index >= @saved.block_count

  // A block stays in its room while it fits there, and fills at least half of it.
  var moved = null
  if may_reuse and size <= @room_of(index) <= 2 * size {
    @request(size, label_index)
    moved = @resize_in_place(index, size, label_index)
  } else {
    old_size = Int(@blocks[index].size)
    moved = @add_block(size, label_index)

    // With room for half as much again, a block that grows in small steps is seldom copied.
    if may_reuse and size > old_size { @widen_last_room(old_size + old_size / 2) }
    @move_bytes(address, moved, min(size, old_size))
    @release(index)
  }

  // It's still the same block to its owner, so moving it neither makes a leak nor excuses one.
  @marks[@marks.size - 1] = mark
  if mark is :root { @roots.push(@marks.size - 1) }
  if @log.notes_moves {
    @log.moves.push(Move { from: u32(index), to: u32(@marks.size - 1) })
  }

  moved
}

// Frees a block, and adds one that takes over its room and the bytes that are there.
fn TestHeap.resize_in_place(edit self, index: Size, size: Size, label_index: u32) -> Address {
  proved require @saved.block_count <= index < @marks.size and @marks[index] is not :freed
  proved require size <= @room_of(index) and size <= @capacity - @used
  proved require label_index < @labels.texts.size

  (span, room) = (@spans[index], @room_of(index))
  if size > span.size {
    @pages.write(Int(span.start) + span.size, size - span.size, (edit bytes) => bytes.fill(junk))
  }

  @slack.spare.take_back(index)
  @spans[index].size = 0
  @marks[index] = :freed
  @slack.first_reused = min(index, @slack.first_reused else index)

  @slack.spare.give(@spans.size, u32(room - size))
  @blocks.push(Block { size: u32(size), label: label_index })
  @spans.push(Span { start: span.start, size: u32(size) })
  @marks.push(:kept)
  @used += size - span.size
  address_of(@blocks.size - 1)
}

fn TestHeap.release(edit self, index: Size) {
  proved require index < @marks.size and @marks[index] is not :freed

  size = @blocks[index].size
  room = @room_of(index)
  @marks[index] = :freed
  @spans[index].size = 0
  @used -= size
  if index < @saved.block_count { @changes.remarked.push(index) } else { @slack.garbage += room }
}
