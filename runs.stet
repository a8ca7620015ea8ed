// What a drill does to the heap before, during and after a run.

part of heap

// Says that a block is meant to outlive the operation, so it isn't a leak or cut off. Call this in
// the operation or in the check, for each such block that no root reaches. It covers just that
// block, and does nothing for null.
pub inline fn TestHeap.declare_result(edit self, address: Address) {
  claim @marks
    == if (old self).index_at(address) is some(index) and (old @marks)[index] is not :root {
      (old @marks).with_item_at(index, :kept)
    } else {
      old @marks
    }

  claim if address == null or (old self).index_at(address) is not none {
    identical(@tally, old @tally)
  } else {
    @tally.has_added(old @tally, :bad_result, @stage)
  }

  // A check may come here for each block, so the usual case takes just one look at its mark.
  index = (address >> 32) - 1
  if 0 <= index < @marks.size
      and offset_of(address) == 0
      and @marks[index] is :must_be_freed | :kept {
    @marks[index] = :kept
  } else if address != null {
    @declare(address, :kept)
  }
}

// Gives a block this mark, unless it's a root already.
fn TestHeap.declare(edit self, address: Address, mark: Mark) {
  proved require mark is :kept | :root

  if @index_at(address) is some(index) {
    if @marks[index] is :root { return }
    @marks[index] = mark
    if mark is :root { @roots.push(index) }
    if index < @saved.block_count { @remarked.push(index) }
  } else if @index_near(address) is some(index) {
    offset = address - address_of(index)
    @report_block(:bad_result, @blocks[index], "declared offset {offset} of {@describe(index)}")
  } else {
    @report(:bad_result, none, "declared {describe_wild(address)}")
  }
}

// Makes this the state that runs start from.
fn TestHeap.checkpoint(edit self) {
  proved require @pages.bytes.size <= @max_position / 2 and @first_reused is none
  claim @is_at_checkpoint() and @starts_like(old self)

  spec before = @graph()
  roots = @roots.filter(index => @marks[index] is :root)
  route: Frozen<Route>? = if roots.is_empty() { none } else { Frozen.of(Route.of(@graph(), roots)) }
  @pages.checkpoint()
  for index, edit mark in @marks {
    if mark is :freed | :root { continue }
    mark = if route is some(found) and found.statuses[index] is :presumed {
      :must_be_reached
    } else {
      :kept
    }
  }

  spec after = Graph { ..before, marks: @marks }
  proof if route is some(found) { found.is_of_like(before, after) } else { after.reaches_nothing() }
  @roots = roots
  @saved = Checkpoint {
    block_count: @blocks.size,
    used: @used,
    marks: @marks,
    layouts: @layouts,
    root_count: @roots.size,
    live: live_indexes(@marks),
    route,
    blocks: proof_only(@blocks),
    spans: proof_only(@spans),
  }

  @rooms.clear()
  @remarked.clear()
  @has_new_layouts = false
  @garbage = 0
}

fn live_indexes(marks: [Mark]) -> List<u32> {
  proved require marks.size < 1 << 31
  claim lists_live(result, marks.size, marks)

  var live = List<u32>()
  for index, mark in marks {
    if mark is not :freed { live.push(u32(index)) }
  }

  live
}

// Returns a heap to make runs on, which has this one's blocks as its checkpoint.
internal fn TestHeap.copy_for_runs(self) -> TestHeap {
  claim result.is_at_checkpoint() and result.starts_like(self)
  claim result.tally.has_setup_of(@tally)

  // Its bytes are in proportion to what's live, however much was freed before.
  claim result.pages.bytes.size <= 2 * @used + 32 * @blocks.size + 4096

  // A run can't compact the checkpoint's bytes, so this is the last chance to drop the freed ones,
  // and they have to leave it enough positions. Its blocks also have to lie in order.
  should_pack = is_wasteful(@pages.bytes.size - @used, @used, @blocks.size)
    or @pages.bytes.size > @max_position / 2
    or @first_reused is not none

  var heap = if should_pack { @packed_copy() } else { @duplicate() }
  heap.checkpoint()
  heap
}

// Goes back to the checkpoint, and returns how many pages that took. The labels stay, so that their
// indexes mean the same in every run.
internal fn TestHeap.restore(edit self) -> Size {
  claim @is_at_checkpoint()

  @blocks.truncate(@saved.block_count)
  @spans.truncate(@saved.block_count)
  @marks.truncate(@saved.block_count)
  @rooms.clear()
  @first_reused = none
  for done, index in @remarked {
    invariant every other in 0..@saved.block_count {
      @spans[other].start == @saved.spans[other].start
        and ((@marks[other] == @saved.marks[other]
            and @spans[other].size == @saved.spans[other].size)
          or @remarked[done..].has(other))
    }

    @marks[index] = @saved.marks[index]
    @spans[index].size = @blocks[index].size
  }

  @remarked.clear()
  @roots.truncate(@saved.root_count)
  if @has_new_layouts { @layouts = @saved.layouts }
  @has_new_layouts = false
  @used = @saved.used
  @garbage = 0
  @pages.restore()
}

internal fn TestHeap.begin_operation(edit self, fault: Fault, notes_moves: Bool) {
  claim @fault == fault and @stage is :operation and @request_count == 0

  // The setup's problems stay. An earlier run's have been reported already, and none is left.
  claim every key: (Kind, Text?, Stage) {
    (kind, label, stage) = key
    @tally.find(kind, label, stage)
      == if stage is :setup { (old @tally).find(kind, label, stage) } else { none }
  }

  @tally.retain(problem => problem.stage is :setup)
  @fault = fault
  @request_count = 0
  @requests.clear()
  @blocks_at_failure = none
  @moves.clear()
  @notes_moves = notes_moves
  @stage = :operation
}

internal fn TestHeap.begin_check(edit self, fault: Fault) {
  claim @fault == fault and old @stage is :operation and @stage is :check

  if @stage is not :operation or @fault != fault {
    panic("the operation replaced its heap with another")
  }

  @stage = :check
}

// Returns what the run lost. Whatever uses the heap next is the setup for another run.
internal fn TestHeap.end_run(edit self, fault: Fault, with_origins: Bool) -> Losses {
  claim @fault == fault and @stage is :setup
  claim @has_reported_all_losses()
    and @has_reported_bad_pointers()
    and @has_lost(result, with_origins)

  if @stage is not :check or @fault != fault { panic("the check replaced its heap with another") }
  @stage = :setup
  walk = @follow_pointers()
  @report_bad_pointers(walk)
  losses = @find_losses(walk, with_origins)
  @report_losses(losses)
  losses
}

// The label of the first allocation that the fault refused, if the operation got that far.
internal fn TestHeap.failed_label(self) -> Text? {
  claim if @fault.number() is some(number) and number <= @request_count {
    result == @labels.texts[@requests[number - 1].label]
  } else {
    result is none
  }

  request = try @requests.get(try @fault.number() - 1)
  @labels.texts[request.label]
}
