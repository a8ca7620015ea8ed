// One run of an operation and its check.

import ./fault { Fault }
import ./heap { Losses, Request, TestHeap }
import ./repeats { CleanLosses }

// What a drill's clean run tells the other runs and the report: the allocations that it asked for,
// the blocks that it lost, and the text of the operation's failure, if it failed.
internal data CleanRun { requests: List<Request>, losses: CleanLosses, failure: Text? }

// What a run is for. A drill's failure runs are compared with its clean run, and a replay with
// none.
internal type Role = replay | clean_run | failure_run(read CleanRun)

// Whether the run's lost blocks may have to be told from another run's, which takes time.
fn Role.compares_losses(self) -> Bool {
  match self {
    :replay => false
    :clean_run => true
    :failure_run(clean) => not clean.losses.is_empty()
  }
}

// What a run gives back, apart from the problems that it leaves on the heap. Only a drill's clean
// run puts its `failure` into words, since most of the others fail as a matter of course.
internal data Outcome { losses: Losses, failure: Text? }

internal fn run<R: Owned, E: Shown>(
  edit heap: TestHeap,
  fault: Fault,
  role: Role,
  operation: fn(edit TestHeap) -> R fails E,
  check: fn(edit TestHeap, R?) -> Bool fails E,
) -> Outcome {
  proved require heap.is_at_checkpoint()
  claim heap.fault == fault and heap.has_reported_all_losses() and heap.has_reported_bad_pointers()
  claim heap.has_lost(result.losses, with_origins: role.compares_losses())

  // If the allocation that was to fail never came, or the run strayed before it, that's reported.
  claim before TestHeap.begin_check(ended, _) {
    if has_strayed(fault, ended.log.requests, role) {
      ended.tally.count_of(:not_repeatable, ended.stage) > 0
    }
  } except [operation, check]

  // A check that returns false or fails is reported.
  claim call_check returned true or heap.tally.count_of(:broken_data, :check) > 0 except [
    operation,
    check,
  ]

  heap.begin_operation(fault, notes_moves: role.compares_losses())
  var failure: Text? = none
  result: R? = some(operation(edit heap)) catch e {
    if role is :clean_run { failure = "{e}" }
    none
  }

  if deviation(fault, heap.log.requests, role) is some(how) {
    heap.report(:not_repeatable, none, how)
  }

  heap.begin_check(fault)

  ending = if result is none { "failed" } else { "succeeded" }
  objection: Text? = (if call_check(edit heap, result, check) {
    none
  } else {
    "it returned false"
  }) catch e {
    "it failed ({e})"
  }

  if objection is some(why) {
    heap.report(:broken_data, none, "{why}, after the operation {ending}")
  }

  // Leaks are looked for last, since the check may declare results or free them.
  Outcome { losses: heap.end_run(fault, with_origins: role.compares_losses()), failure }
}

// A claim can't ask what a closure returned, but it can ask about this.
fn call_check<R: Owned, E>(
  edit heap: TestHeap,
  result: R?,
  check: fn(edit TestHeap, R?) -> Bool fails E,
) -> Bool fails E {
  check(edit heap, result)
}

// Up to its first failure, a deterministic operation does just what it did in the clean run. If it
// doesn't, the allocation that this run was meant to fail has missed its turn.
spec fn has_strayed(fault: Fault, requests: [Request], role: Role) -> Bool {
  number = fault.number() else return false
  requests.size < number
    or (role is :failure_run(clean)
      and any at in 0..number { clean.requests.get(at) != requests[at] })
}

// Says how the run strayed, if it did.
fn deviation(fault: Fault, requests: [Request], role: Role) -> Text? {
  claim (result is not none) == has_strayed(fault, requests, role)

  number = try fault.number()
  if requests.size < number { return "it never reached allocation {number}" }
  :failure_run(clean) = role else return none
  if requests[..number] == clean.requests[..number] { return none }
  "by allocation {number}, its sizes or labels weren't those of the clean run"
}
