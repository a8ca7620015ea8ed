// The words that the heap's claims use. They describe it as its user sees it, by addresses, and go
// by a block's own size and mark and not by the shortcuts that the code takes.

part of heap

// Returns the byte at an address, or none if that's in no live block.
spec fn TestHeap.byte_at(self, address: Int) -> u8? {
  if not @is_in_one_block(address, 1) { return none }
  @pages.bytes.get(@spans[block_index(address)].start + address % addresses_per_block)
}

spec fn block_index(address: Int) -> Int { address / addresses_per_block - 1 }

// These bytes are all inside one live block.
spec fn TestHeap.is_in_one_block(self, address: Int, count: Int) -> Bool {
  index = block_index(address)
  count > 0
    and 0 <= index < @blocks.size
    and @marks[index] is not :freed
    and address % addresses_per_block + count <= @blocks[index].size
}

spec fn TestHeap.holds(self, address: Int, values: [u8]) -> Bool {
  every offset, value in values { @byte_at(address + offset) == value }
}

spec fn TestHeap.has_bytes_of(self, other: TestHeap) -> Bool { @differs_only_at(other, 0, 0) }

// Outside these bytes, the two heaps have the same live addresses, and the same contents.
spec fn TestHeap.differs_only_at(self, other: TestHeap, start: Int, count: Int) -> Bool {
  every address: Address {
    start <= address < start + count or @byte_at(address) == other.byte_at(address)
  }
}

// This is what `before` becomes when these values are stored, and nothing else happens to it.
spec fn TestHeap.has_stored(self, before: TestHeap, address: Int, values: [u8]) -> Bool {
  @holds(address, values) and @differs_only_at(before, address, values.size)
}

// There's one more block than before, at an address that was never given out.
spec fn TestHeap.has_new_block(
  self,
  before: TestHeap,
  address: Int,
  size: Int,
  label: Str,
) -> Bool {
  index = before.blocks.size
  address == (index + 1) * addresses_per_block
    and @blocks.size == index + 1
    and @blocks[..index] == before.blocks
    and @blocks[index].size == size
    and @labels.texts[@blocks[index].label] == label
}

// Only a block that the operation allocates can become a leak.
spec fn TestHeap.mark_for_new_block(self) -> Mark {
  if @stage is :operation { :must_be_freed } else { :kept }
}

// The request that has just been made fits in the heap, and isn't one that the run's fault refuses.
spec fn TestHeap.was_granted(self, before: TestHeap, size: Int) -> Bool {
  before.used + size <= @capacity and not @was_refused()
}

spec fn TestHeap.was_refused(self) -> Bool {
  @stage is :operation and @fault.refuses(@log.request_count)
}

// A request takes the next number if it's the operation's, and any that's listed has its size and
// its label.
spec fn TestHeap.has_counted_request(self, before: TestHeap, size: Int, label: Str) -> Bool {
  @log.request_count == before.log.request_count + (if @stage is :operation { 1 } else { 0 })
    and before.log.requests.is_prefix_of(@log.requests)
    and every request in @log.requests[before.log.requests.size..] {
      request.size == size and @labels.texts[request.label] == label
    }
}

spec fn TestHeap.has_reported_bad_free(self, before: TestHeap) -> Bool {
  @tally.has_added(before.tally, :double_free, @stage)
    or @tally.has_added(before.tally, :interior_free, @stage)
    or @tally.has_added(before.tally, :wild_free, @stage)
}

spec fn TestHeap.has_reported_bad_access(self, before: TestHeap) -> Bool {
  @tally.has_added(before.tally, :use_after_free, @stage)
    or @tally.has_added(before.tally, :out_of_bounds, @stage)
    or @tally.has_added(before.tally, :wild_access, @stage)
}

// The heap has the other's blocks, labels, layouts, roots and contents. None of its blocks can
// become a leak, and just those that the roots reach can be cut off.
internal spec fn TestHeap.starts_like(self, start: TestHeap) -> Bool {
  @capacity == start.capacity
    and @used == start.used
    and @blocks == start.blocks
    and start.labels.texts.is_prefix_of(@labels.texts)
    and @layouts == start.layouts
    and @marks.size == start.marks.size
    and (every index, mark in start.marks {
      @marks[index]
        == if mark is :freed | :root {
          mark
        } else if @graph().reaches(index) {
          Mark.must_be_reached
        } else {
          Mark.kept
        }
    })
    and @has_bytes_of(start)
}

internal spec fn TestHeap.is_at_checkpoint(self) -> Bool {
  @used == @saved.used
    and @blocks == @saved.blocks
    and @spans == @saved.spans
    and @marks == @saved.marks
    and @layouts == @saved.layouts
    and @pages.bytes == @pages.saved
}

// A restore would take both heaps to the same state, in which the labels' numbers mean the same.
internal spec fn TestHeap.has_checkpoint_of(self, earlier: TestHeap) -> Bool {
  @capacity == earlier.capacity
    and identical(@saved, earlier.saved)
    and @pages.saved == earlier.pages.saved
    and earlier.labels.texts.is_prefix_of(@labels.texts)
}
