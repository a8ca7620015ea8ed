// Saves the state that a drill's runs start from, and goes back to it between them.

part of heap

// What a restore needs apart from the bytes. The proof-only lists are for claims to compare with.
type Checkpoint {
  block_count: Size = 0,
  used: Size = 0,
  marks: List<Mark> = [],
  layouts: List<List<Field>> = [],
  root_count: Size = 0,

  // The indexes of the live blocks, so that a run needn't go through the freed ones.
  live: List<u32> = [],

  // There's none without roots. It can be large, so the heap's duplicates share it.
  route: Frozen<Route>? = none,

  blocks: ProofOnly<List<Block>> = proof_only([]),
  spans: ProofOnly<List<Span>> = proof_only([]),
}

// What a restore has to undo, apart from the bytes and the new blocks.
type Changes {
  // The checkpoint's blocks whose marks have changed.
  remarked: List<Size> = [],

  // Whether any layout may have changed.
  has_new_layouts: Bool = false,
}

inline fn Changes.clear(edit self) {
  @remarked.clear()
  @has_new_layouts = false
}

// The list is in order, and has each of the first `count` blocks that's live.
spec fn lists_live(live: [u32], count: Int, marks: [Mark]) -> Bool {
  count <= marks.size
    and (every later, index in live {
      index < count and every earlier in live[..later] { earlier < index }
    })
    and every index in 0..count {
      marks[index] is :freed or any listed in live { listed == index }
    }
}

// Makes this the state that runs start from.
fn TestHeap.checkpoint(edit self) {
  proved require @pages.bytes.size <= @max_position / 2 and @slack.first_reused is none
  claim @is_at_checkpoint() and @starts_like(old self)

  spec before = @graph()
  roots = @roots.filter(index => @marks[index] is :root)
  route: Frozen<Route>? = if roots.is_empty() { none } else { Frozen.of(Route.of(@graph(), roots)) }
  @pages.checkpoint()
  for index, edit mark in @marks {
    if mark is :freed | :root { continue }
    mark = if route is some(found) and found.statuses[index] is :presumed {
      :must_be_reached
    } else {
      :kept
    }
  }

  spec after = Graph { ..before, marks: @marks }
  proof if route is some(found) { found.is_of_like(before, after) } else { after.reaches_nothing() }
  @roots = roots
  @saved = Checkpoint {
    block_count: @blocks.size,
    used: @used,
    marks: @marks,
    layouts: @layouts,
    root_count: @roots.size,
    live: live_indexes(@marks),
    route,
    blocks: proof_only(@blocks),
    spans: proof_only(@spans),
  }

  @slack.clear()
  @changes.clear()
}

fn live_indexes(marks: [Mark]) -> List<u32> {
  proved require marks.size < 1 << 31
  claim lists_live(result, marks.size, marks)

  var live = List<u32>()
  for index, mark in marks {
    if mark is not :freed { live.push(u32(index)) }
  }

  live
}

// Returns a heap to make runs on, which has this one's blocks as its checkpoint.
internal fn TestHeap.copy_for_runs(self) -> TestHeap {
  claim result.is_at_checkpoint() and result.starts_like(self)
  claim result.tally.has_setup_of(@tally)

  // Its bytes are in proportion to what's live, however much was freed before.
  claim result.pages.bytes.size <= 2 * @used + 32 * @blocks.size + 4096

  // A run can't compact the checkpoint's bytes, so this is the last chance to drop the freed ones,
  // and they have to leave it enough positions. Its blocks also have to lie in order.
  should_pack = is_wasteful(@pages.bytes.size - @used, @used, @blocks.size)
    or @pages.bytes.size > @max_position / 2
    or @slack.first_reused is not none

  var heap = if should_pack { @packed_copy() } else { @duplicate() }
  heap.checkpoint()
  heap
}

// Goes back to the checkpoint, and returns how many pages that took. The labels stay, so that their
// indexes mean the same in every run.
internal fn TestHeap.restore(edit self) -> Size {
  claim @is_at_checkpoint()

  @blocks.truncate(@saved.block_count)
  @spans.truncate(@saved.block_count)
  @marks.truncate(@saved.block_count)
  @slack.clear()
  for done, index in @changes.remarked {
    invariant every other in 0..@saved.block_count {
      @spans[other].start == @saved.spans[other].start
        and ((@marks[other] == @saved.marks[other]
            and @spans[other].size == @saved.spans[other].size)
          or @changes.remarked[done..].has(other))
    }

    @marks[index] = @saved.marks[index]
    @spans[index].size = @blocks[index].size
  }

  @roots.truncate(@saved.root_count)
  if @changes.has_new_layouts { @layouts = @saved.layouts }
  @changes.clear()
  @used = @saved.used
  @pages.restore()
}
