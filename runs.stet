// What a drill does to the heap before, during and after a run.

part of heap

// Says that a block is meant to outlive the operation, so it isn't a leak. Call this in the
// operation or in the check, for each such block. It does nothing for null.
pub fn TestHeap.declare_result(edit self, address: Address) {
  if address == null { return }
  if @index_at(address) is some(index) {
    @blocks[index].is_kept = true
  } else if @index_near(address) is some(index) {
    block = @blocks[index]
    offset = address - address_of(index)
    @report_block(:bad_result, block, "declared offset {offset} of {block.describe()}")
  } else {
    @report(:bad_result, none, "declared {describe_wild(address)}")
  }
}

// Makes this the state that runs start from.
internal fn TestHeap.checkpoint(edit self) {
  for edit block in @blocks { block.is_kept = true }
  @pages.checkpoint()
  @saved = Checkpoint { block_count: @blocks.size, used: @used }
  @released.clear()
  @garbage = 0
}

// Goes back to the checkpoint, and returns how many pages that took. The labels stay, so that their
// indexes mean the same in every run.
internal fn TestHeap.restore(edit self) -> Size {
  @blocks.truncate(@saved.block_count)
  for index in @released { @blocks[index].is_live = true }
  @released.clear()
  @used = @saved.used
  @garbage = 0
  @pages.restore()
}

internal fn TestHeap.begin_operation(edit self, fault: Fault) {
  // Problems of the setup belong to the clean run, so that they're reported just once. Those of an
  // earlier run have been reported already.
  @tally.retain(problem => problem.stage is :setup and fault is :clean)
  @fault = fault
  @request_count = 0
  @requests.clear()
  @stage = :operation
}

internal fn TestHeap.begin_check(edit self) {
  if @stage is not :operation { panic("the operation replaced its heap with another") }
  @stage = :check
}

// Whatever uses the heap next is the setup for another run.
internal fn TestHeap.end_run(edit self) {
  if @stage is not :check { panic("the check replaced its heap with another") }
  @report_leaks()
  @stage = :setup
}

// The label of the first allocation that the fault refused, if the operation got that far.
internal fn TestHeap.failed_label(self) -> Text? {
  @labels[try @requests.get(try @fault.number() - 1)]
}

// Records a problem for each label whose blocks have leaked.
fn TestHeap.report_leaks(edit self) {
  var leaks = Map<u32, (Int, Int)>()
  for block in @blocks[@saved.block_count..] {
    if not block.is_live or block.is_kept { continue }
    edit leak = leaks.get_or_insert(block.label, (0, 0))
    leak = (leak.0 + 1, leak.1 + block.size)
  }

  for label, (count, bytes) in leaks {
    detail = "lost {bytes.with_noun("byte", "bytes")} in {count.with_noun("block", "blocks")}"
    @tally.add(Problem { kind: :leak, label: @labels[label], stage: :operation, count, detail })
  }
}
