// What a drill does to the heap before, during and after a run.

part of heap

// Says that a block is meant to outlive the operation, so it isn't a leak or cut off. Call this in
// the operation or in the check, for each such block that no root reaches. It covers just that
// block, and does nothing for null.
pub inline fn TestHeap.declare_result(edit self, address: Address) {
  claim @marks
    == if (old self).index_at(address) is some(index) and (old @marks)[index] is not :root {
      (old @marks).with_item_at(index, :kept)
    } else {
      old @marks
    }

  claim if address == null or (old self).index_at(address) is not none {
    identical(@tally, old @tally)
  } else {
    @tally.has_added(old @tally, :bad_result, @stage)
  }

  // A check may come here for each block, so the usual case takes just one look at its mark.
  index = (address >> 32) - 1
  if 0 <= index < @marks.size
      and offset_of(address) == 0
      and @marks[index] is :must_be_freed | :kept {
    @marks[index] = :kept
  } else if address != null {
    @declare(address, :kept)
  }
}

// Gives a block this mark, unless it's a root already.
fn TestHeap.declare(edit self, address: Address, mark: Mark) {
  proved require mark is :kept | :root

  if @index_at(address) is some(index) {
    if @marks[index] is :root { return }
    @marks[index] = mark
    if mark is :root { @roots.push(index) }
    if index < @saved.block_count { @remarked.push(index) }
  } else if @index_near(address) is some(index) {
    offset = address - address_of(index)
    @report_block(:bad_result, @blocks[index], "declared offset {offset} of {@describe(index)}")
  } else {
    @report(:bad_result, none, "declared {describe_wild(address)}")
  }
}

// Makes this the state that runs start from.
fn TestHeap.checkpoint(edit self) {
  proved require @pages.bytes.size <= @max_position / 2 and @first_reused is none
  claim @is_at_checkpoint() and @starts_like(old self)

  spec before = @graph()
  roots = @roots.filter(index => @marks[index] is :root)
  route: Frozen<Route>? = if roots.is_empty() { none } else { Frozen.of(Route.of(@graph(), roots)) }
  @pages.checkpoint()
  for index, edit mark in @marks {
    if mark is :freed | :root { continue }
    mark = if route is some(found) and found.statuses[index] is :presumed {
      :must_be_reached
    } else {
      :kept
    }
  }

  spec after = Graph { ..before, marks: @marks }
  proof if route is some(found) { found.is_of_like(before, after) } else { after.reaches_nothing() }
  @roots = roots
  @saved = Checkpoint {
    block_count: @blocks.size,
    used: @used,
    marks: @marks,
    layouts: @layouts,
    root_count: @roots.size,
    live: live_indexes(@marks),
    route,
    blocks: proof_only(@blocks),
    spans: proof_only(@spans),
  }

  @rooms.clear()
  @remarked.clear()
  @has_new_layouts = false
  @garbage = 0
}

fn live_indexes(marks: [Mark]) -> List<u32> {
  proved require marks.size < 1 << 31
  claim lists_live(result, marks.size, marks)

  var live = List<u32>()
  for index, mark in marks {
    if mark is not :freed { live.push(u32(index)) }
  }

  live
}

// Returns a heap to make runs on, which has this one's blocks as its checkpoint.
internal fn TestHeap.copy_for_runs(self) -> TestHeap {
  claim result.is_at_checkpoint() and result.starts_like(self)
  claim result.tally.has_setup_of(@tally)

  // Its bytes are in proportion to what's live, however much was freed before.
  claim result.pages.bytes.size <= 2 * @used + 32 * @blocks.size + 4096

  // A run can't compact the checkpoint's bytes, so this is the last chance to drop the freed ones,
  // and they have to leave it enough positions. Its blocks also have to lie in order.
  should_pack = is_wasteful(@pages.bytes.size - @used, @used, @blocks.size)
    or @pages.bytes.size > @max_position / 2
    or @first_reused is not none

  var heap = if should_pack { @packed_copy() } else { @duplicate() }
  heap.checkpoint()
  heap
}

// Returns a duplicate that's rid of the freed bytes.
fn TestHeap.packed_copy(self) -> TestHeap {
  claim have_same_bytes(result.spans, result.pages.bytes, @spans, @pages.bytes)
  claim result.pages.bytes.size == @used

  var spans = copy @spans
  pages = packed(@pages.bytes, edit spans)
  TestHeap {
    ..copy self,
    pages,
    spans,
    rooms: [],
    first_reused: none,
    saved: Checkpoint {},
    has_new_layouts: true,
    remarked: [],
    garbage: 0,
    no_copy: none,
  }
}

// Returns the bytes of these spans in order and with no gaps, and moves the spans to match.
fn packed(bytes: [u8], edit spans: [Span]) -> Pages {
  proved require every span in spans { span.start + span.size <= bytes.size }
  claim have_same_bytes(spans, result.bytes, old spans, bytes)
  claim lie_in_order(spans, result.bytes.size) and result.saved_size == 0
  claim result.bytes.size == total_size(old spans) and total_size(spans) == total_size(old spans)

  var pages = Pages.new()
  for index in 0..spans.size {
    span = spans[index]
    spans[index].start = u32(pages.bytes.size)
    if span.size > 0 { pages.extend(bytes[span.start..Int(span.start) + span.size]) }
  }

  pages
}

// Goes back to the checkpoint, and returns how many pages that took. The labels stay, so that their
// indexes mean the same in every run.
internal fn TestHeap.restore(edit self) -> Size {
  claim @is_at_checkpoint()

  @blocks.truncate(@saved.block_count)
  @spans.truncate(@saved.block_count)
  @marks.truncate(@saved.block_count)
  @rooms.clear()
  @first_reused = none
  for done, index in @remarked {
    invariant every other in 0..@saved.block_count {
      @spans[other].start == @saved.spans[other].start
        and ((@marks[other] == @saved.marks[other]
            and @spans[other].size == @saved.spans[other].size)
          or @remarked[done..].has(other))
    }

    @marks[index] = @saved.marks[index]
    @spans[index].size = @blocks[index].size
  }

  @remarked.clear()
  @roots.truncate(@saved.root_count)
  if @has_new_layouts { @layouts = @saved.layouts }
  @has_new_layouts = false
  @used = @saved.used
  @garbage = 0
  @pages.restore()
}

internal fn TestHeap.begin_operation(edit self, fault: Fault, notes_moves: Bool) {
  claim @fault == fault and @stage is :operation and @request_count == 0

  // The setup's problems stay. An earlier run's have been reported already, and none is left.
  claim every key: (Kind, Text?, Stage) {
    (kind, label, stage) = key
    @tally.find(kind, label, stage)
      == if stage is :setup { (old @tally).find(kind, label, stage) } else { none }
  }

  @tally.retain(problem => problem.stage is :setup)
  @fault = fault
  @request_count = 0
  @requests.clear()
  @blocks_at_failure = none
  @moves.clear()
  @notes_moves = notes_moves
  @stage = :operation
}

internal fn TestHeap.begin_check(edit self, fault: Fault) {
  claim @fault == fault and old @stage is :operation and @stage is :check

  if @stage is not :operation or @fault != fault {
    panic("the operation replaced its heap with another")
  }

  @stage = :check
}

// Returns what the roots reach. Whatever uses the heap next is the setup for another run.
internal fn TestHeap.end_run(edit self, fault: Fault) -> Walk {
  claim @fault == fault and @stage is :setup
  claim @has_reported_all_losses() and @has_reported_bad_pointers() and @is_walked(result)

  if @stage is not :check or @fault != fault { panic("the check replaced its heap with another") }
  @stage = :setup
  walk = @follow_pointers()
  @report_bad_pointers(walk)
  @report_losses(walk)
  walk
}

// The label of the first allocation that the fault refused, if the operation got that far.
internal fn TestHeap.failed_label(self) -> Text? {
  claim if @fault.number() is some(number) and number <= @request_count {
    result == @labels.texts[@requests[number - 1].label]
  } else {
    result is none
  }

  request = try @requests.get(try @fault.number() - 1)
  @labels.texts[request.label]
}

// Records a problem for each label whose blocks have leaked, and each whose blocks were cut off.
fn TestHeap.report_losses(edit self, walk: Walk) {
  proved require @stage is :setup and every key: (Kind, Text?) {
    (kind, label) = key
    kind is not :leak | :cut_off or @tally.find(kind, label, :operation) is none
  }

  proved require @is_walked(walk)
  claim @has_reported_all_losses()
  claim @tally.has_all_of(old @tally) and @tally.differs_only_in(old @tally, :leak, :cut_off)

  losses = @losses_by_label(walk)
  for (kind, label), loss in losses {
    invariant @tally.has_all_of(old @tally) and @tally.differs_only_in(old @tally, :leak, :cut_off)
    invariant every key: (Kind, Text) {
      key.0 is not :leak | :cut_off
        or @tally.find(key.0, key.1, :operation) is none
        or @has_reported_losses(key.0, key.1)
    }

    invariant every key, _ in losses {
      _rest.has(key) == (@tally.find(key.0, @labels.texts[key.1], :operation) is none)
    }

    @tally.add(Problem {
      kind,
      label: @labels.texts[label],
      stage: :operation,
      count: loss.count,
      detail: loss.describe(),
    })
  }

  prove every key: (Kind, Text) {
    if key.0 is :leak | :cut_off and @tally.find(key.0, key.1, :operation) is none {
      @lost_count(key.0, key.1, @blocks.size) == 0
    }
  } by {
    prove every index in 0..@blocks.size { not @is_lost(index, key.0, key.1) }
  }

  prove every label: Text { @has_reported_losses(:leak, label) }
  prove every label: Text { @has_reported_losses(:cut_off, label) }
}

// The block has this label, and the roots don't reach it, although it was the operation's to free
// (a leak) or they reached it at the start (cut off).
spec fn TestHeap.is_lost(self, index: Int, kind: Kind, label: Str) -> Bool {
  0 <= index < @blocks.size
    and (kind, @marks[index]) is (:leak, :must_be_freed) | (:cut_off, :must_be_reached)
    and not @graph().reaches(index)
    and @labels.texts[@blocks[index].label] == label
}

spec fn TestHeap.lost_count(self, kind: Kind, label: Str, end: Int) -> Int {
  range_list(0, end).count(index => @is_lost(index, kind, label))
}

spec fn TestHeap.lost_bytes(self, kind: Kind, label: Str, end: Int) -> Int {
  range_list(0, end)
    .sum(index => if @is_lost(index, kind, label) { Int(@blocks[index].size) } else { 0 })
}

internal spec fn TestHeap.has_reported_all_losses(self) -> Bool {
  every label: Text {
    @has_reported_losses(:leak, label) and @has_reported_losses(:cut_off, label)
  }
}

// The label is reported just if some of its blocks were lost, with their count and their bytes.
spec fn TestHeap.has_reported_losses(self, kind: Kind, label: Text) -> Bool {
  count = @lost_count(kind, label, @blocks.size)
  problem = @tally.find(kind, label, :operation) else return count == 0
  problem.count == count and every loss: Loss {
    if loss.count == count and loss.bytes == @lost_bytes(kind, label, @blocks.size) {
      problem.detail == loss.describe()
    }
  }
}

type Loss { count: Int = 0, bytes: Int = 0 }

fn Loss.describe(self) -> Text {
  "lost {@bytes.with_noun("byte", "bytes")} in {@count.with_noun("block", "blocks")}"
}

fn TestHeap.losses_by_label(self, walk: Walk) -> Map<(Kind, u32), Loss> {
  proved require @is_walked(walk)

  // A label is named for a leak only if a block that's newer than the checkpoint was never
  // declared.
  claim every (kind, label), _ in result {
    kind is :cut_off or any index in @saved.block_count..@blocks.size {
      kind is :leak and @blocks[index].label == label and @marks[index] is :must_be_freed
    }
  }

  // No lost block in the whole heap is left out.
  claim every index, mark in @marks {
    if mark is :must_be_freed | :must_be_reached and not @graph().reaches(index) {
      result.has((if mark is :must_be_freed { :leak } else { :cut_off }, @blocks[index].label))
    }
  }

  claim every (_, label), loss in result { label < @labels.texts.size and loss.count > 0 }
  claim @has_summed(result, @blocks.size)

  var losses = Map<(Kind, u32), Loss>()
  lost = @lost_indexes(walk)
  for done, index in lost {
    invariant @has_summed(losses, @lost_from(lost, done))

    block = @blocks[index]
    edit loss = losses.get_or_insert((@kind_of_loss(index), block.label), Loss {})
    loss.count += 1
    loss.bytes += block.size
    prove @has_summed(losses, index + 1)
    proof @loses_none_between(index + 1, @lost_from(lost, done + 1))
  }

  losses
}

// Each label has the totals of its losses among the first `end` blocks.
spec fn TestHeap.has_summed(self, losses: Map<(Kind, u32), Loss>, end: Int) -> Bool {
  every key: (Kind, u32) {
    (kind, number) = key
    if @labels.texts.get(number) is some(label) {
      loss = losses.get(key) else Loss {}
      loss.count == @lost_count(kind, label, end) and loss.bytes == @lost_bytes(kind, label, end)
    }
  }
}
