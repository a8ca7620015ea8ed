// Where the blocks' bytes lie, and how the freed ones are dropped.

part of heap

// Going through a block's records takes about as long as copying this many bytes.
const bytes_per_record = 32

// How the bytes differ from having just the live blocks, in order and with no gaps.
type Slack {
  // A block that's resized in a run may keep spare room for its next resize.
  spare: SpareRoom = SpareRoom.new(),

  // The blocks lie in the order of their indexes, until a resize leaves one in its old place. This
  // is the lowest index whose place was taken over in that way.
  first_reused: Size? = none,

  // How many bytes of freed blocks `compact` would get back.
  garbage: Size = 0,
}

inline fn Slack.clear(edit self) {
  @spare.clear()
  @first_reused = none
  @garbage = 0
}

// Each span ends before the next begins, and by `end`.
spec fn lie_in_order(spans: [Span], end: Int) -> Bool {
  every later in 0..spans.size {
    spans[later].start + spans[later].size <= end and every earlier in 0..later {
      spans[earlier].start + spans[earlier].size <= spans[later].start
    }
  }
}

// Each block's room ends before any later block begins. From `first_reused` on, it may instead
// begin after that one's room ends.
spec fn TestHeap.has_rooms_apart(self) -> Bool {
  every later in 0..@spans.size {
    @room_end(later) <= @pages.bytes.size and every earlier in 0..later {
      @room_end(earlier) <= @spans[later].start
        or (@slack.first_reused is some(first)
          and earlier >= first
          and @room_end(later) <= @spans[earlier].start)
    }
  }
}

// A new block could lie at these positions, and the rooms would still be apart.
spec fn TestHeap.is_vacant(self, start: Int, end: Int) -> Bool {
  @pages.saved_size <= start and end <= @pages.bytes.size and every earlier in 0..@spans.size {
    @room_end(earlier) <= start
      or (@slack.first_reused is some(first) and earlier >= first and end <= @spans[earlier].start)
  }
}

spec fn TestHeap.room_end(self, index: Int) -> Int {
  @spans[index].start + @spans[index].size + @slack.spare.at(index)
}

// Each span holds the same bytes in both layouts.
spec fn have_same_bytes(spans: [Span], bytes: [u8], old_spans: [Span], old_bytes: [u8]) -> Bool {
  spans.size == old_spans.size and every index in 0..spans.size {
    spans[index].size == old_spans[index].size and every offset in 0..spans[index].size {
      bytes.get(spans[index].start + offset) == old_bytes.get(old_spans[index].start + offset)
    }
  }
}

// How many positions a live block has taken.
inline fn TestHeap.room_of(self, index: Size) -> Size {
  Int(@spans[index].size) + @slack.spare.of(index)
}

// Adds this many bytes of junk after all the blocks, and returns where they start.
inline fn TestHeap.take_room(edit self, size: Size) -> u32 {
  proved require size <= @capacity - @used

  if @should_compact() or @pages.bytes.size + size > @max_position { @compact() }
  start = u32(@pages.bytes.size)
  @pages.grow_by(size, junk)
  start
}

// Gives this much room to the block that has just been added, unless it has that already or the
// positions would run out.
fn TestHeap.widen_last_room(edit self, room: Size) {
  proved require @saved.block_count < @spans.size and @slack.spare.is_within(0, @spans.size - 1)
  proved require every index in 0..@spans.size - 1 {
    @room_end(index) <= @spans[@spans.size - 1].start
  }

  span = @spans[@spans.size - 1]
  end = span.start + room
  if end <= @pages.bytes.size or end > @max_position { return }
  @pages.grow_by(end - @pages.bytes.size, junk)
  @slack.spare.give(@spans.size - 1, u32(room - span.size))
}

// The checkpoint's blocks aren't moved, so they don't count, however large they are.
fn TestHeap.should_compact(self) -> Bool {
  new_bytes = @pages.bytes.size - @pages.saved_size
  is_wasteful(@slack.garbage, new_bytes - @slack.garbage, @blocks.size - @saved.block_count)
}

// Dropping freed bytes looks at every block and may move every live byte, so it waits until there
// are enough to pay for that.
fn is_wasteful(freed_bytes: Int, live_bytes: Int, block_count: Int) -> Bool {
  freed_bytes > live_bytes + bytes_per_record * block_count + 4096
}

// Slides the live blocks down over the freed ones and the spare room, and puts them back in order.
// Their addresses don't change. The checkpoint's blocks stay where they are, so this touches no
// page that would have to be restored.
fn TestHeap.compact(edit self) {
  claim have_same_bytes(@spans, @pages.bytes, old @spans, old @pages.bytes)
  claim @pages.bytes.size <= @pages.saved_size + @used

  // Sliding the blocks that are out of order could overwrite one, so they're set aside meanwhile.
  ordered = @slack.first_reused else @spans.size
  aside = packed(@pages.bytes, edit @spans[ordered..])
  slide_down(edit @pages, edit @spans[..ordered], @saved.block_count)
  end = u32(@pages.bytes.size)
  for edit span in @spans[ordered..] { span.start += end }
  @pages.extend(aside.bytes)
  @slack.clear()
}

// Moves the spans from `first` on, so that they follow the saved bytes with no gaps.
fn slide_down(edit pages: Pages, edit spans: [Span], first: Size) {
  proved require first <= spans.size and lie_in_order(spans, pages.bytes.size)
  proved require every index, span in spans {
    if index < first {
      span.start + span.size <= pages.saved_size
    } else {
      span.start >= pages.saved_size
    }
  }

  claim have_same_bytes(spans, pages.bytes, old spans, old pages.bytes)
  claim lie_in_order(spans, pages.bytes.size) and total_size(spans) == total_size(old spans)
  claim pages.bytes.size <= pages.saved_size + total_size(spans)
  claim every index, span in spans {
    if index < first { span == (old spans)[index] } else { span.start >= pages.saved_size }
  }

  claim pages.saved == old pages.saved and pages.saved_size == old pages.saved_size

  var end: Size = pages.saved_size
  for index in first..spans.size {
    // `end` lies between the spans that have moved and the rest, so a move overwrites none of them.
    invariant every other in 0..spans.size {
      if other < index {
        spans[other].start + spans[other].size <= end
      } else {
        end <= spans[other].start
      }
    }

    invariant end <= pages.saved_size + total_size((old spans)[..index])

    span = spans[index]
    if span.size > 0 { pages.move_bytes(span.start, end, span.size) }
    spans[index].start = u32(end)
    end += span.size
  }

  pages.truncate(end)
}

// Returns a duplicate that's rid of the freed bytes.
fn TestHeap.packed_copy(self) -> TestHeap {
  claim have_same_bytes(result.spans, result.pages.bytes, @spans, @pages.bytes)
  claim result.pages.bytes.size == @used

  var spans = copy @spans
  pages = packed(@pages.bytes, edit spans)
  TestHeap {
    ..copy self,
    pages,
    spans,
    slack: Slack {},
    saved: Checkpoint {},
    changes: Changes { has_new_layouts: true },
    no_copy: none,
  }
}

// Returns the bytes of these spans in order and with no gaps, and moves the spans to match.
fn packed(bytes: [u8], edit spans: [Span]) -> Pages {
  proved require every span in spans { span.start + span.size <= bytes.size }
  claim have_same_bytes(spans, result.bytes, old spans, bytes)
  claim lie_in_order(spans, result.bytes.size) and result.saved_size == 0
  claim result.bytes.size == total_size(old spans) and total_size(spans) == total_size(old spans)

  var pages = Pages.new()
  for index in 0..spans.size {
    span = spans[index]
    spans[index].start = u32(pages.bytes.size)
    if span.size > 0 { pages.extend(bytes[span.start..Int(span.start) + span.size]) }
  }

  pages
}
