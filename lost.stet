// Lists the blocks that a run lost, so that they can be compared with another run's.

part of heap

// `origin` is the index that the block had before the run resized it, if it did.
internal data LostBlock { origin: Size, size: Size }

// A run does just what the clean one did until its failure, so this many blocks are the same in
// both.
internal fn TestHeap.shared_block_count(self) -> Size { @blocks_at_failure else @blocks.size }

// The blocks of a finding, among the first `end`.
spec fn TestHeap.lost_before(self, kind: Kind, label: Str, end: Int) -> [LostBlock] {
  range_list(0, end)
    .filter(index => @is_lost(index, kind, label))
    .map(index => LostBlock { origin: origin_of(index, @moves), size: @blocks[index].size })
}

internal spec fn TestHeap.lost(self, kind: Kind, label: Str) -> [LostBlock] {
  claim result.size == @lost_count(kind, label, @blocks.size)

  @lost_before(kind, label, @blocks.size)
}

// Follows a block back through its resizes.
spec fn origin_of(index: Size, moves: [Move]) -> Size {
  last = moves.last() else return index
  origin_of(if last.to == index { last.from } else { index }, moves[..moves.size - 1])
}

// Returns the blocks of each leak or cut-off finding of the run that ended with this walk.
internal fn TestHeap.lost_blocks(self, walk: Walk) -> Map<(Kind, Text), List<LostBlock>> {
  proved require @is_walked(walk)
  claim every key: (Kind, Text) { (result.get(key) else []) == @lost(key.0, key.1) }
  claim every _, blocks in result { not blocks.is_empty() }

  var by_number = @lost_by_number(walk)
  spec listed = by_number
  var by_label = Map<(Kind, Text), List<LostBlock>>()
  for (kind, number), edit blocks in by_number {
    invariant every key, done in by_label { done == @lost(key.0, key.1) and not done.is_empty() }

    invariant every key, _ in listed {
      _rest.has(key) or by_label.has((key.0, @labels.texts[key.1]))
    }

    by_label[(kind, @labels.texts[number])] = replace(edit blocks, [])
  }

  prove every key: (Kind, Text) { by_label.has(key) or @lost(key.0, key.1).size == 0 } by {
    prove by_label.has(key) or every index in 0..@blocks.size { not @is_lost(index, key.0, key.1) }
  }

  by_label
}

// A label's number is quicker to look up than its text.
fn TestHeap.lost_by_number(self, walk: Walk) -> Map<(Kind, u32), List<LostBlock>> {
  proved require @is_walked(walk)
  claim @has_listed(result, @blocks.size)
  claim every index, mark in @marks {
    if mark is :must_be_freed | :must_be_reached and not @graph().reaches(index) {
      result.has((if mark is :must_be_freed { :leak } else { :cut_off }, @blocks[index].label))
    }
  }

  origins = origins_after(@moves)
  var by_number = Map<(Kind, u32), List<LostBlock>>()
  indexes = @lost_indexes(walk)
  for done, index in indexes {
    invariant @has_listed(by_number, @lost_from(indexes, done))

    block = @blocks[index]
    lost = LostBlock { origin: origins.get(index) else index, size: block.size }
    by_number.get_or_insert((@kind_of_loss(index), block.label), []).push(lost)
    prove @has_listed(by_number, index + 1)
    proof @loses_none_between(index + 1, @lost_from(indexes, done + 1))
  }

  by_number
}

// Each label has its lost blocks among the first `end`, and is left out if there are none.
spec fn TestHeap.has_listed(self, lists: Map<(Kind, u32), List<LostBlock>>, end: Int) -> Bool {
  (every (_, number), blocks in lists { number < @labels.texts.size and blocks.size > 0 })
    and every key: (Kind, u32) {
      if @labels.texts.get(key.1) is some(label) {
        (lists.get(key) else []) == @lost_before(key.0, label, end)
      }
    }
}

// Returns the first index of each block that has moved, by its later ones.
fn origins_after(moves: [Move]) -> Map<Size, Size> {
  claim every index: Size { (result.get(index) else index) == origin_of(index, moves) }

  var origins = Map<Size, Size>()
  for move in moves { origins[move.to] = origins.get(move.from) else move.from }
  origins
}

// Searching this many statuses takes about as long as looking at one live block.
const statuses_per_look = 16

// Lists the blocks that are leaks or are cut off, in order.
fn TestHeap.lost_indexes(self, walk: Walk) -> List<u32> {
  proved require @is_walked(walk)
  claim @lists_lost(result, @blocks.size)

  live = @saved.live
  is_mostly_freed = @saved.block_count > statuses_per_look * live.size
  first = if is_mostly_freed { walk.sure_count } else { walk.first_unreached() }

  var lost = List<u32>()
  rest = live[live.partition_point(each => each < first)..]
  for done, index in rest {
    invariant @lists_lost(lost, if done < rest.size { Int(rest[done]) } else { @saved.block_count })

    if @is_lost_in(walk, index) { lost.push(index) }
  }

  for index in max(first, @saved.block_count)..@marks.size {
    invariant @lists_lost(lost, index)

    if @is_lost_in(walk, index) { lost.push(u32(index)) }
  }

  lost
}

// The list is in order, and has just the lost blocks among the first `end`.
spec fn TestHeap.lists_lost(self, lost: [u32], end: Int) -> Bool {
  (every later, index in lost {
    index < end and @is_lost_at(index) and every earlier in lost[..later] { earlier < index }
  })
    and every index in 0..end {
      not @is_lost_at(index) or any listed in lost { listed == index }
    }
}

spec fn TestHeap.is_lost_at(self, index: Int) -> Bool {
  @marks.get(index) is some(:must_be_freed | :must_be_reached) and not @graph().reaches(index)
}

// The first lost block that's still to come, after this many of the list, or else the heap's end.
spec fn TestHeap.lost_from(self, lost: [u32], done: Int) -> Int {
  if lost.get(done) is some(index) { Int(index) } else { @blocks.size }
}

proof fn TestHeap.loses_none_between(self, start: Int, end: Int) {
  require 0 <= start <= end, every index in start..end { not @is_lost_at(index) }
  decreases end - start
  claim every key: (Kind, Text) {
    (kind, label) = key
    @lost_count(kind, label, end) == @lost_count(kind, label, start)
      and @lost_bytes(kind, label, end) == @lost_bytes(kind, label, start)
      and @lost_before(kind, label, end) == @lost_before(kind, label, start)
  }

  if start < end { @loses_none_between(start, end - 1) }
}

inline fn TestHeap.is_lost_in(self, walk: Walk, index: Size) -> Bool {
  @marks[index] is :must_be_freed | :must_be_reached and not walk.has_reached(index)
}

inline fn TestHeap.kind_of_loss(self, index: Size) -> Kind {
  if @marks[index] is :must_be_freed { :leak } else { :cut_off }
}
