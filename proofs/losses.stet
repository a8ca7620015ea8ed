// The words that the claims about losses use, and the steps of their proofs.

part of heap

// The block has this label, and the roots don't reach it, although it was the operation's to free
// (a leak) or they reached it at the start (cut off).
spec fn TestHeap.is_lost(self, index: Int, kind: Kind, label: Str) -> Bool {
  0 <= index < @blocks.size
    and (kind, @marks[index]) is (:leak, :must_be_freed) | (:cut_off, :must_be_reached)
    and not @graph().reaches(index)
    and @labels.texts[@blocks[index].label] == label
}

// This and the other words that end in `_before` look at just the first `end` blocks.
spec fn TestHeap.lost_count_before(self, kind: Kind, label: Str, end: Int) -> Int {
  range_list(0, end).count(index => @is_lost(index, kind, label))
}

spec fn TestHeap.lost_bytes_before(self, kind: Kind, label: Str, end: Int) -> Int {
  range_list(0, end)
    .sum(index => if @is_lost(index, kind, label) { Int(@blocks[index].size) } else { 0 })
}

internal spec fn TestHeap.has_reported_all_losses(self) -> Bool {
  every label: Text {
    @has_reported_losses(:leak, label) and @has_reported_losses(:cut_off, label)
  }
}

// The label is reported just if some of its blocks were lost, with their count and their bytes.
spec fn TestHeap.has_reported_losses(self, kind: Kind, label: Text) -> Bool {
  count = @lost_count_before(kind, label, @blocks.size)
  problem = @tally.find(kind, label, :operation) else return count == 0
  problem.count == count and every loss: Loss {
    if loss.count == count and loss.bytes == @lost_bytes_before(kind, label, @blocks.size) {
      problem.detail == loss.describe()
    }
  }
}

spec fn TestHeap.lost_origins_before(self, kind: Kind, label: Str, end: Int) -> [Size] {
  range_list(0, end)
    .filter(index => @is_lost(index, kind, label))
    .map(index => origin_of(index, @log.moves))
}

// The origins of all the blocks that were lost in this way, and how many bytes those have.
internal spec fn TestHeap.lost_origins(self, kind: Kind, label: Str) -> [Size] {
  claim result.size == @lost_count_before(kind, label, @blocks.size)

  @lost_origins_before(kind, label, @blocks.size)
}

internal spec fn TestHeap.lost_bytes(self, kind: Kind, label: Str) -> Int {
  @lost_bytes_before(kind, label, @blocks.size)
}

// Follows a block back through its resizes.
spec fn origin_of(index: Size, moves: [Move]) -> Size {
  last = moves.last() else return index
  origin_of(if last.to == index { last.from } else { index }, moves[..moves.size - 1])
}

// These are the heap's losses, and all of them.
internal spec fn TestHeap.has_lost(self, losses: Losses, with_origins: Bool) -> Bool {
  @has_summed(losses, with_origins, @blocks.size)
}

// Each label has its losses among the first `end` blocks, and is left out if there are none.
spec fn TestHeap.has_summed(self, losses: Losses, with_origins: Bool, end: Int) -> Bool {
  (every (kind, number), loss in losses {
    kind is :leak | :cut_off and number < @labels.texts.size and loss.count > 0
  })
    and every key: (Kind, u32) {
      (kind, number) = key
      if @labels.texts.get(number) is some(label) {
        loss = losses.get(key) else Loss {}
        loss.count == @lost_count_before(kind, label, end)
          and loss.bytes == @lost_bytes_before(kind, label, end)
          and (not with_origins or loss.origins == @lost_origins_before(kind, label, end))
      }
    }
}

// The list is in order, and has just the lost blocks among the first `end`.
spec fn TestHeap.lists_lost(self, lost: [u32], end: Int) -> Bool {
  (every later, index in lost {
    index < end and @is_lost_at(index) and every earlier in lost[..later] { earlier < index }
  })
    and every index in 0..end {
      not @is_lost_at(index) or any listed in lost { listed == index }
    }
}

spec fn TestHeap.is_lost_at(self, index: Int) -> Bool {
  @marks.get(index) is some(:must_be_freed | :must_be_reached) and not @graph().reaches(index)
}

// The first lost block that's still to come, after this many of the list, or else the heap's end.
spec fn TestHeap.lost_from(self, lost: [u32], done: Int) -> Int {
  if lost.get(done) is some(index) { Int(index) } else { @blocks.size }
}

// A label that has no loss under its number has lost nothing, and nor has one with no number.
internal proof fn TestHeap.lists_each_loss(self, losses: Losses, kind: Kind, label: Text) {
  require @has_lost(losses, with_origins: false)
  require every (listed, number), _ in losses { listed != kind or @labels.texts[number] != label }
  claim @lost_count_before(kind, label, @blocks.size) == 0

  if @labels.find(label) is some(number) { prove not losses.has((kind, number)) }
}

proof fn TestHeap.loses_none_between(self, start: Int, end: Int) {
  require 0 <= start <= end, every index in start..end { not @is_lost_at(index) }
  decreases end - start
  claim every key: (Kind, Text) {
    (kind, label) = key
    @lost_count_before(kind, label, end) == @lost_count_before(kind, label, start)
      and @lost_bytes_before(kind, label, end) == @lost_bytes_before(kind, label, start)
      and @lost_origins_before(kind, label, end) == @lost_origins_before(kind, label, start)
  }

  if start < end { @loses_none_between(start, end - 1) }
}
