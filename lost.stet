// Lists the blocks that a run lost, so that they can be compared with another run's.

part of heap

// `origin` is the index that the block had before the run resized it, if it did.
internal data LostBlock { origin: Size, size: Size }

// A run does just what the clean one did until its failure, so this many blocks are the same in
// both.
internal fn TestHeap.shared_block_count(self) -> Size { @blocks_at_failure else @blocks.size }

// This saves time in the runs that follow, whose lost blocks then can't be compared.
internal fn TestHeap.stop_noting_moves(edit self) { @notes_moves = false }

// The blocks of a finding, among the first `end`.
spec fn TestHeap.lost_before(self, kind: Kind, label: Str, end: Int) -> [LostBlock] {
  range_list(0, end)
    .filter(index => @is_lost(index, kind, label))
    .map(index => LostBlock { origin: origin_of(index, @moves), size: @blocks[index].size })
}

internal spec fn TestHeap.lost(self, kind: Kind, label: Str) -> [LostBlock] {
  claim result.size == @lost_count(kind, label, @blocks.size)

  @lost_before(kind, label, @blocks.size)
}

// Follows a block back through its resizes.
spec fn origin_of(index: Size, moves: [Move]) -> Size {
  last = moves.last() else return index
  origin_of(if last.to == index { last.from } else { index }, moves[..moves.size - 1])
}

// Returns the blocks of each leak or cut-off finding of the run that ended with this walk.
internal fn TestHeap.lost_blocks(self, walk: Walk) -> Map<(Kind, Text), List<LostBlock>> {
  proved require @is_walked(walk)
  claim every key: (Kind, Text) { (result.get(key) else []) == @lost(key.0, key.1) }
  claim every _, blocks in result { not blocks.is_empty() }

  var by_number = @lost_by_number(walk)
  spec listed = by_number
  var by_label = Map<(Kind, Text), List<LostBlock>>()
  for (kind, number), edit blocks in by_number {
    invariant every key, done in by_label { done == @lost(key.0, key.1) and not done.is_empty() }

    invariant every key, _ in listed {
      _rest.has(key) or by_label.has((key.0, @labels.texts[key.1]))
    }

    by_label[(kind, @labels.texts[number])] = replace(edit blocks, [])
  }

  prove every key: (Kind, Text) { by_label.has(key) or @lost(key.0, key.1).size == 0 } by {
    prove by_label.has(key) or every index in 0..@blocks.size { not @is_lost(index, key.0, key.1) }
  }

  by_label
}

// A label's number is quicker to look up than its text.
fn TestHeap.lost_by_number(self, walk: Walk) -> Map<(Kind, u32), List<LostBlock>> {
  proved require @is_walked(walk)
  claim @has_listed(result, @blocks.size)
  claim every index, mark in @marks {
    if mark is :must_be_freed | :must_be_reached and not @graph().reaches(index) {
      result.has((if mark is :must_be_freed { :leak } else { :cut_off }, @blocks[index].label))
    }
  }

  origins = origins_after(@moves)
  var by_number = Map<(Kind, u32), List<LostBlock>>()
  for index in walk.first_unreached()..@marks.size {
    invariant @has_listed(by_number, index)

    kind = @loss_at(index, walk) else continue
    block = @blocks[index]
    lost = LostBlock { origin: origins.get(index) else index, size: block.size }
    by_number.get_or_insert((kind, block.label), []).push(lost)
  }

  by_number
}

// Each label has its lost blocks among the first `end`, and is left out if there are none.
spec fn TestHeap.has_listed(self, lists: Map<(Kind, u32), List<LostBlock>>, end: Int) -> Bool {
  (every (_, number), blocks in lists { number < @labels.texts.size and blocks.size > 0 })
    and every key: (Kind, u32) {
      if @labels.texts.get(key.1) is some(label) {
        (lists.get(key) else []) == @lost_before(key.0, label, end)
      }
    }
}

// Returns the first index of each block that has moved, by its later ones.
fn origins_after(moves: [Move]) -> Map<Size, Size> {
  claim every index: Size { (result.get(index) else index) == origin_of(index, moves) }

  var origins = Map<Size, Size>()
  for move in moves { origins[move.to] = origins.get(move.from) else move.from }
  origins
}

// Says whether a block is a leak or is cut off, if it's either.
inline fn TestHeap.loss_at(self, index: Size, walk: Walk) -> Kind? {
  mark = @marks[index]
  if mark is not :must_be_freed | :must_be_reached or walk.has_reached(index) { return none }
  if mark is :must_be_freed { :leak } else { :cut_off }
}
