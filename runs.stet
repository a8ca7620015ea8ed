// What a drill does to the heap before, during and after a run.

part of heap

// Says that a block is meant to outlive the operation, so it isn't a leak. Call this in the
// operation or in the check, for each such block that no root reaches. It covers just that block,
// and does nothing for null.
pub inline fn TestHeap.declare_result(edit self, address: Address) {
  claim @marks
    == if (old self).index_at(address) is some(index) and (old @marks)[index] is not :root {
      (old @marks).with_item_at(index, :kept)
    } else {
      old @marks
    }

  claim if address == null or (old self).index_at(address) is not none {
    identical(@tally, old @tally)
  } else {
    @tally.has_added(old @tally, :bad_result, @stage)
  }

  if @index_at(address) is some(index) {
    if @marks[index] is :must_be_freed { @marks[index] = :kept }
  } else if address != null {
    @report_bad_result(address)
  }
}

fn TestHeap.report_bad_result(edit self, address: Address) {
  if @index_near(address) is some(index) {
    offset = address - address_of(index)
    @report_block(:bad_result, @blocks[index], "declared offset {offset} of {@describe(index)}")
  } else {
    @report(:bad_result, none, "declared {describe_wild(address)}")
  }
}

// Makes this the state that runs start from.
fn TestHeap.checkpoint(edit self) {
  proved require @pages.bytes.size <= @max_position / 2
  claim @is_at_checkpoint() and @starts_like(old self)

  @pages.checkpoint()
  for edit mark in @marks {
    if mark is :must_be_freed { mark = :kept }
  }

  @roots.retain(index => @marks[index] is :root)
  @saved = Checkpoint {
    block_count: @blocks.size,
    used: @used,
    marks: @marks,
    layouts: @layouts,
    root_count: @roots.size,
    blocks: proof_only(@blocks),
    spans: proof_only(@spans),
  }

  @remarked.clear()
  @has_new_layouts = false
  @garbage = 0
}

// Returns a heap to make runs on, which has this one's blocks as its checkpoint.
internal fn TestHeap.copy_for_runs(self) -> TestHeap {
  claim result.is_at_checkpoint() and result.starts_like(self)
  claim result.tally.has_setup_of(@tally)

  // Its bytes are in proportion to what's live, however much was freed before.
  claim result.pages.bytes.size <= 2 * @used + 32 * @blocks.size + 4096

  // A run can't compact the checkpoint's bytes, so this is the last chance to drop the freed ones,
  // and they have to leave it enough positions.
  should_pack = is_wasteful(@pages.bytes.size - @used, @used, @blocks.size)
    or @pages.bytes.size > @max_position / 2

  var heap = if should_pack { @packed_copy() } else { @duplicate() }
  heap.checkpoint()
  heap
}

// Returns a duplicate that's rid of the freed bytes.
fn TestHeap.packed_copy(self) -> TestHeap {
  claim have_same_bytes(result.spans, result.pages.bytes, @spans, @pages.bytes)
  claim result.pages.bytes.size == @used

  var spans = copy @spans
  pages = packed(@pages.bytes, edit spans)
  TestHeap {
    ..copy self,
    pages,
    spans,
    saved: Checkpoint {},
    remarked: [],
    garbage: 0,
    no_copy: none,
  }
}

// Returns the bytes of these spans with no gaps between them, and moves the spans to match.
fn packed(bytes: [u8], edit spans: [Span]) -> Pages {
  proved require lie_in_order(spans, bytes.size)
  claim have_same_bytes(spans, result.bytes, old spans, bytes)
  claim lie_in_order(spans, result.bytes.size) and result.saved_size == 0
  claim result.bytes.size == total_size(old spans) and total_size(spans) == total_size(old spans)

  var pages = Pages.new()
  for index in 0..spans.size {
    invariant pages.saved_size == 0 and pages.bytes.size == total_size((old spans)[..index])

    span = spans[index]
    start = pages.bytes.size
    pages.grow_by(span.size, junk)
    if span.size > 0 {
      contents = bytes[span.start..Int(span.start) + span.size]
      pages.write(start, span.size, (edit target) => target.copy_from(contents))
    }

    spans[index].start = u32(start)
  }

  pages
}

// Goes back to the checkpoint, and returns how many pages that took. The labels stay, so that their
// indexes mean the same in every run.
internal fn TestHeap.restore(edit self) -> Size {
  claim @is_at_checkpoint()

  @blocks.truncate(@saved.block_count)
  @spans.truncate(@saved.block_count)
  @marks.truncate(@saved.block_count)
  for done, index in @remarked {
    invariant every other in 0..@saved.block_count {
      @spans[other].start == @saved.spans[other].start
        and ((@marks[other] == @saved.marks[other]
            and @spans[other].size == @saved.spans[other].size)
          or @remarked[done..].has(other))
    }

    @marks[index] = @saved.marks[index]
    @spans[index].size = @blocks[index].size
  }

  @remarked.clear()
  @roots.truncate(@saved.root_count)
  if @has_new_layouts { @layouts = @saved.layouts }
  @has_new_layouts = false
  @used = @saved.used
  @garbage = 0
  @pages.restore()
}

internal fn TestHeap.begin_operation(edit self, fault: Fault) {
  claim @fault == fault and @stage is :operation and @request_count == 0

  // The setup's problems stay. An earlier run's have been reported already, and none is left.
  claim every key: (Kind, Text?, Stage) {
    (kind, label, stage) = key
    @tally.find(kind, label, stage)
      == if stage is :setup { (old @tally).find(kind, label, stage) } else { none }
  }

  @tally.retain(problem => problem.stage is :setup)
  @fault = fault
  @request_count = 0
  @requests.clear()
  @stage = :operation
}

internal fn TestHeap.begin_check(edit self, fault: Fault) {
  claim @fault == fault and old @stage is :operation and @stage is :check

  if @stage is not :operation or @fault != fault {
    panic("the operation replaced its heap with another")
  }

  @stage = :check
}

// Whatever uses the heap next is the setup for another run.
internal fn TestHeap.end_run(edit self, fault: Fault) {
  claim @fault == fault and @stage is :setup
  claim @has_reported_all_leaks()

  if @stage is not :check or @fault != fault { panic("the check replaced its heap with another") }
  @stage = :setup
  walk = @follow_pointers()
  @report_bad_pointers(walk)
  @report_leaks(walk)
}

// The label of the first allocation that the fault refused, if the operation got that far.
internal fn TestHeap.failed_label(self) -> Text? {
  claim if @fault.number() is some(number) and number <= @request_count {
    result == @labels.texts[@requests[number - 1].label]
  } else {
    result is none
  }

  request = try @requests.get(try @fault.number() - 1)
  @labels.texts[request.label]
}

// Records a problem for each label whose blocks have leaked.
fn TestHeap.report_leaks(edit self, walk: Walk) {
  proved require @stage is :setup
    and every label: Text? { @tally.find(:leak, label, :operation) is none }
  claim @has_reported_all_leaks()
  claim @tally.has_all_of(old @tally)

  leaks = @leaks_by_label(walk)
  for label, leak in leaks {
    invariant @tally.has_all_of(old @tally)
    invariant every text: Text {
      @tally.find(:leak, text, :operation) is none or @has_reported_leaks(text)
    }

    invariant every number, _ in leaks {
      _rest.has(number) == (@tally.find(:leak, @labels.texts[number], :operation) is none)
    }

    @tally.add(Problem {
      kind: :leak,
      label: @labels.texts[label],
      stage: :operation,
      count: leak.count,
      detail: leak.describe(),
    })
  }
}

// The block has this label, and it's live although it was the operation's to free.
spec fn TestHeap.is_leak(self, index: Int, label: Str) -> Bool {
  0 <= index < @blocks.size
    and @marks[index] is :must_be_freed
    and @labels.texts[@blocks[index].label] == label
}

spec fn TestHeap.leak_count(self, label: Str, end: Int) -> Int {
  range_list(0, end).count(index => @is_leak(index, label))
}

spec fn TestHeap.leaked_bytes(self, label: Str, end: Int) -> Int {
  range_list(0, end).sum(index => if @is_leak(index, label) { Int(@blocks[index].size) } else { 0 })
}

internal spec fn TestHeap.has_reported_all_leaks(self) -> Bool {
  every label: Text { @has_reported_leaks(label) }
}

// The label is reported just if some of its blocks have leaked, with their count and their bytes.
spec fn TestHeap.has_reported_leaks(self, label: Text) -> Bool {
  count = @leak_count(label, @blocks.size)
  problem = @tally.find(:leak, label, :operation) else return count == 0
  problem.count == count and every leak: Leak {
    if leak.count == count and leak.bytes == @leaked_bytes(label, @blocks.size) {
      problem.detail == leak.describe()
    }
  }
}

type Leak { count: Int = 0, bytes: Int = 0 }

fn Leak.describe(self) -> Text {
  "lost {@bytes.with_noun("byte", "bytes")} in {@count.with_noun("block", "blocks")}"
}

fn TestHeap.leaks_by_label(self, walk: Walk) -> Map<u32, Leak> {
  // A label is named only for a block that's newer than the checkpoint and was never declared.
  claim every label, _ in result {
    any index in @saved.block_count..@blocks.size {
      @blocks[index].label == label and @marks[index] is :must_be_freed
    }
  }

  // No leak in the whole heap is left out.
  claim every index, mark in @marks {
    if mark is :must_be_freed { result.has(@blocks[index].label) }
  }

  claim every _, leak in result { leak.count > 0 }
  claim @has_summed(result, @blocks.size)

  var leaks = Map<u32, Leak>()
  for index in @saved.block_count..@marks.size {
    invariant @has_summed(leaks, index)

    if @marks[index] is not :must_be_freed or walk.has_reached(index) { continue }
    block = @blocks[index]
    edit leak = leaks.get_or_insert(block.label, Leak {})
    leak.count += 1
    leak.bytes += block.size
  }

  leaks
}

// Each label has the totals of its leaks among the first `end` blocks.
spec fn TestHeap.has_summed(self, leaks: Map<u32, Leak>, end: Int) -> Bool {
  every number: u32 {
    if @labels.texts.get(number) is some(label) {
      leak = leaks.get(number) else Leak {}
      leak.count == @leak_count(label, end) and leak.bytes == @leaked_bytes(label, end)
    }
  }
}
