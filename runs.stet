// What a drill does to the heap before, during and after a run.

part of heap

// Says that a block is meant to outlive the operation, so it isn't a leak. Call this in the
// operation or in the check, for each such block. It does nothing for null.
pub fn TestHeap.declare_result(edit self, address: Address) {
  claim if (old self).index_at(address) is some(index) { @blocks[index].is_kept }

  if address == null { return }
  if @index_at(address) is some(index) {
    @blocks[index].is_kept = true
  } else if @index_near(address) is some(index) {
    block = @blocks[index]
    offset = address - address_of(index)
    @report_block(:bad_result, block, "declared offset {offset} of {block.describe()}")
  } else {
    @report(:bad_result, none, "declared {describe_wild(address)}")
  }
}

// Makes this the state that runs start from.
internal fn TestHeap.checkpoint(edit self) {
  claim @saved.blocks == @blocks and @saved.used == @used and @pages.saved == @pages.bytes

  @pages.checkpoint()
  for edit block in @blocks { block.is_kept = true }
  @saved = Checkpoint { block_count: @blocks.size, used: @used, blocks: proof_only(@blocks) }
  @released.clear()
  @garbage = 0
}

// Goes back to the checkpoint, and returns how many pages that took. The labels stay, so that their
// indexes mean the same in every run.
internal fn TestHeap.restore(edit self) -> Size {
  claim @blocks == old @saved.blocks
    and @used == old @saved.used
    and @pages.bytes == old @pages.saved

  @blocks.truncate(@saved.block_count)
  for done, index in @released {
    invariant every other, block in @saved.blocks {
      @blocks[other] == block
        or (@blocks[other] == Block { ..block, is_live: false } and @released[done..].has(other))
    }

    @blocks[index].is_live = true
  }

  @released.clear()
  @used = @saved.used
  @garbage = 0
  @pages.restore()
}

internal fn TestHeap.begin_operation(edit self, fault: Fault) {
  // Problems of the setup belong to the clean run, so that they're reported just once. Those of an
  // earlier run have been reported already.
  @tally.retain(problem => problem.stage is :setup and fault is :clean)
  @fault = fault
  @request_count = 0
  @requests.clear()
  @stage = :operation
}

internal fn TestHeap.begin_check(edit self) {
  if @stage is not :operation { panic("the operation replaced its heap with another") }
  @stage = :check
}

// Whatever uses the heap next is the setup for another run.
internal fn TestHeap.end_run(edit self) {
  if @stage is not :check { panic("the check replaced its heap with another") }
  @report_leaks()
  @stage = :setup
}

// The label of the first allocation that the fault refused, if the operation got that far.
internal fn TestHeap.failed_label(self) -> Text? {
  @labels[try @requests.get(try @fault.number() - 1)]
}

// Records a problem for each label whose blocks have leaked.
fn TestHeap.report_leaks(edit self) {
  for label, leak in @leaks_by_label() {
    bytes = leak.bytes.with_noun("byte", "bytes")
    detail = "lost {bytes} in {leak.count.with_noun("block", "blocks")}"
    @tally.add(Problem {
      kind: :leak,
      label: @labels[label],
      stage: :operation,
      count: leak.count,
      detail,
    })
  }
}

type Leak { count: Int = 0, bytes: Int = 0 }

fn TestHeap.leaks_by_label(self) -> Map<u32, Leak> {
  // A label is named only for a block that's newer than the checkpoint and was never declared.
  claim every label, _ in result {
    any index in @saved.block_count..@blocks.size {
      @blocks[index].label == label and @blocks[index].is_live and not @blocks[index].is_kept
    }
  }

  // No leak in the whole heap is left out.
  claim every block in @blocks {
    if block.is_live and not block.is_kept { result.has(block.label) }
  }

  var leaks = Map<u32, Leak>()
  for block in @blocks[@saved.block_count..] {
    if not block.is_live or block.is_kept { continue }
    edit leak = leaks.get_or_insert(block.label, Leak {})
    leak.count += 1
    leak.bytes += block.size
  }

  leaks
}
