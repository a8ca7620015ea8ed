// Finds the blocks that a run leaked or cut off, and reports them.

part of heap

// The blocks of one label that a run lost in one way.
//
// A block's origin is the index that it had before the run resized it, or else just its index.
// Origins take time and memory, so they're only listed if they'll be compared with another run's.
internal data Loss { count: Int = 0, bytes: Int = 0, origins: List<Size> = [] }

// All that a run lost, by kind and by the number of the label.
internal type Losses = Map<(Kind, u32), Loss>

// A run does just what the clean one did until its failure, so this many blocks are the same in
// both.
internal fn TestHeap.shared_block_count(self) -> Size { @log.blocks_at_failure else @blocks.size }

// Records a problem for each label whose blocks have leaked, and each whose blocks were cut off.
fn TestHeap.report_losses(edit self, losses: Losses) {
  proved require @stage is :setup and every key: (Kind, Text?) {
    (kind, label) = key
    kind is not :leak | :cut_off or @tally.find(kind, label, :operation) is none
  }

  proved require @has_lost(losses, with_origins: false)
  claim @has_reported_all_losses()
  claim @tally.has_all_of(old @tally) and @tally.differs_only_in(old @tally, :leak, :cut_off)

  for (kind, label), loss in losses {
    invariant @tally.has_all_of(old @tally) and @tally.differs_only_in(old @tally, :leak, :cut_off)
    invariant every key: (Kind, Text) {
      key.0 is not :leak | :cut_off
        or @tally.find(key.0, key.1, :operation) is none
        or @has_reported_losses(key.0, key.1)
    }

    invariant every key, _ in losses {
      _rest.has(key) == (@tally.find(key.0, @labels.texts[key.1], :operation) is none)
    }

    @tally.add(Problem {
      kind,
      label: @labels.texts[label],
      stage: :operation,
      count: loss.count,
      detail: loss.describe(),
    })
  }

  prove every key: (Kind, Text) {
    if key.0 is :leak | :cut_off and @tally.find(key.0, key.1, :operation) is none {
      @lost_count_before(key.0, key.1, @blocks.size) == 0
    }
  } by {
    @lists_each_loss(losses, key.0, key.1)
  }

  prove every label: Text { @has_reported_losses(:leak, label) }
  prove every label: Text { @has_reported_losses(:cut_off, label) }
}

fn Loss.describe(self) -> Text {
  "lost {@bytes.with_noun("byte", "bytes")} in {@count.with_noun("block", "blocks")}"
}

// Returns what the run that ended with this walk has lost.
fn TestHeap.find_losses(self, walk: Walk, with_origins: Bool) -> Losses {
  proved require @is_walked(walk)
  claim @has_lost(result, with_origins)

  var losses = Losses()
  lost = @lost_indexes(walk)
  if lost.is_empty() {
    proof @loses_none_between(0, @blocks.size)
    return losses
  }

  origins = origins_after(@log.moves)
  for done, index in lost {
    invariant @has_summed(losses, with_origins, @lost_from(lost, done))

    block = @blocks[index]
    edit loss = losses.get_or_insert_by((@kind_of_loss(index), block.label), () => Loss {})
    loss.count += 1
    loss.bytes += block.size
    if with_origins { loss.origins.push(origins.get(index) else index) }
    prove @has_summed(losses, with_origins, index + 1)
    proof @loses_none_between(index + 1, @lost_from(lost, done + 1))
  }

  losses
}

inline fn TestHeap.kind_of_loss(self, index: Size) -> Kind {
  if @marks[index] is :must_be_freed { :leak } else { :cut_off }
}

// Returns the first index of each block that has moved, by its later ones.
fn origins_after(moves: [Move]) -> Map<Size, Size> {
  claim every index: Size { (result.get(index) else index) == origin_of(index, moves) }

  var origins = Map<Size, Size>()
  for move in moves { origins[move.to] = origins.get(move.from) else move.from }
  origins
}

// Searching this many statuses takes about as long as looking at one live block.
const statuses_per_look = 16

// Lists the blocks that are leaks or are cut off, in order.
fn TestHeap.lost_indexes(self, walk: Walk) -> List<u32> {
  proved require @is_walked(walk)
  claim @lists_lost(result, @blocks.size)

  start = if walk.has_doubts { 0 } else { @saved.block_count }

  // A search skips ahead to the first block that isn't reached, but passes over the freed blocks'
  // statuses too. If nearly all of the checkpoint's are freed, it's quicker to look at each live
  // one.
  live = @saved.live
  is_mostly_freed = @saved.block_count > statuses_per_look * live.size
  first = if is_mostly_freed { start } else { walk.first_unreached(start) }

  var lost = List<u32>()
  rest = live[live.partition_point(each => each < first)..]
  for done, index in rest {
    invariant @lists_lost(lost, if done < rest.size { Int(rest[done]) } else { @saved.block_count })

    if @is_lost_in(walk, index) { lost.push(index) }
  }

  for index in max(first, @saved.block_count)..@marks.size {
    invariant @lists_lost(lost, index)

    if @is_lost_in(walk, index) { lost.push(u32(index)) }
  }

  lost
}

inline fn TestHeap.is_lost_in(self, walk: Walk, index: Size) -> Bool {
  @marks[index] is :must_be_freed | :must_be_reached and not walk.has_reached(index)
}
