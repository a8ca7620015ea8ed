// Lists the blocks that a run lost, so that they can be compared with another run's.

part of heap

// `origin` is the index that the block had before the run resized it, if it did.
internal data LostBlock { origin: Size, size: Size }

// A run does just what the clean one did until its failure, so this many blocks are the same in
// both.
internal fn TestHeap.shared_block_count(self) -> Size { @blocks_at_failure else @blocks.size }

// Returns the blocks of each leak or cut-off finding of the run that ended with this walk.
internal fn TestHeap.lost_blocks(self, walk: Walk) -> Map<(Kind, Text), List<LostBlock>> {
  origins = origins_after(@moves)

  // A label's number is quicker to look up than its text.
  var by_number = Map<(Kind, u32), List<LostBlock>>()
  for index in walk.first_unreached()..@marks.size {
    kind = @loss_at(index, walk) else continue
    block = @blocks[index]
    lost = LostBlock { origin: origins.get(index) else index, size: block.size }
    by_number.get_or_insert((kind, block.label), []).push(lost)
  }

  var by_label = Map<(Kind, Text), List<LostBlock>>()
  for (kind, number), blocks in take by_number { by_label[(kind, @labels.texts[number])] = blocks }
  by_label
}

// Returns the first index of each block that has moved, by its later ones.
fn origins_after(moves: [Move]) -> Map<Size, Size> {
  var origins = Map<Size, Size>()
  for move in moves { origins[move.to] = origins.get(move.from) else move.from }
  origins
}

// Says whether a block is a leak or is cut off, if it's either.
inline fn TestHeap.loss_at(self, index: Size, walk: Walk) -> Kind? {
  mark = @marks[index]
  if mark is not :must_be_freed | :must_be_reached or walk.has_reached(index) { return none }
  if mark is :must_be_freed { :leak } else { :cut_off }
}
