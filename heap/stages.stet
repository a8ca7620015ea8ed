// Takes a heap through the stages of a run: the operation, the check and the end.

part of heap

// An allocation that an operation asked for. It needn't fit, so its size may be past a u32's.
internal data Request { size: Size, label: u32 }

// A resize, by the indexes of the old block and the new one.
type Move { from: u32, to: u32 }

// What the latest run has done, for comparing it with another.
internal type RunLog {
  // How many allocations the operation has asked for, granted or not, and a list of them. The list
  // stops at the first that's made to fail, or else a loop that retries would fill real memory.
  request_count: Int = 0,
  internal readonly requests: List<Request> = [],

  // How many blocks there were when the run's fault first refused an allocation, once it has.
  blocks_at_failure: Size? = none,

  // The run's resizes, in order. They're only noted if its losses may be compared with another's.
  moves: List<Move> = [],
  notes_moves: Bool = false,
}

// The lists keep their memory, so that the next run seldom has to grow them.
inline fn RunLog.restart(edit self, notes_moves: Bool) {
  @request_count = 0
  @requests.clear()
  @blocks_at_failure = none
  @moves.clear()
  @notes_moves = notes_moves
}

internal fn TestHeap.begin_operation(edit self, fault: Fault, notes_moves: Bool) {
  claim @fault == fault and @stage is :operation and @log.request_count == 0

  // The setup's problems stay. An earlier run's have been reported already, and none is left.
  claim every key: (Kind, Text?, Stage) {
    (kind, label, stage) = key
    @tally.find(kind, label, stage)
      == if stage is :setup { (old @tally).find(kind, label, stage) } else { none }
  }

  @tally.retain(problem => problem.stage is :setup)
  @fault = fault
  @log.restart(notes_moves)
  @stage = :operation
}

internal fn TestHeap.begin_check(edit self, fault: Fault) {
  claim @fault == fault and old @stage is :operation and @stage is :check

  if @stage is not :operation or @fault != fault {
    panic("the operation replaced its heap with another")
  }

  @stage = :check
}

// Returns what the run lost. Whatever uses the heap next is the setup for another run.
internal fn TestHeap.end_run(edit self, fault: Fault, with_origins: Bool) -> Losses {
  claim @fault == fault and @stage is :setup
  claim @has_reported_all_losses()
    and @has_reported_bad_pointers()
    and @has_lost(result, with_origins)

  if @stage is not :check or @fault != fault { panic("the check replaced its heap with another") }
  @stage = :setup
  walk = @follow_pointers()
  @report_bad_pointers(walk)
  losses = @find_losses(walk, with_origins)
  @report_losses(losses)
  losses
}

// The label of the first allocation that the fault refused, if the operation got that far.
internal fn TestHeap.failed_label(self) -> Text? {
  claim if @fault.number() is some(number) and number <= @log.request_count {
    result == @labels.texts[@log.requests[number - 1].label]
  } else {
    result is none
  }

  request = try @log.requests.get(try @fault.number() - 1)
  @labels.texts[request.label]
}
