// One run of an operation and its check.

import ./fault { Fault }
import ./heap { Request, TestHeap, Walk }
import ./problem { Problem }

// A problem, and the run that had it. Pass `fault` to `replay` to see it again. `failed_label` is
// the label of the first allocation that was made to fail, or none if none was.
pub data Finding { fault: Fault, failed_label: Text?, problem: Problem }

// Leaves the problems recorded on the heap, and returns what the roots reach. `clean_requests` is
// what the clean run asked for, if that's known.
internal fn run<R: Owned, E: Shown>(
  edit heap: TestHeap,
  fault: Fault,
  clean_requests: [Request]?,
  operation: fn(edit TestHeap) -> R fails E,
  check: fn(edit TestHeap, R?) -> Bool fails E,
) -> Walk {
  proved require heap.is_at_checkpoint()
  claim heap.fault == fault and heap.has_reported_all_losses() and heap.has_reported_bad_pointers()
  claim heap.is_walked(result)

  // If the allocation that was to fail never came, or the run strayed before it, that's reported.
  claim before TestHeap.begin_check(ended, _) {
    if has_strayed(fault, ended.requests, clean_requests) {
      ended.tally.count_of(:not_repeatable, ended.stage) > 0
    }
  } except [operation, check]

  // A check that returns false or fails is reported.
  claim call_check returned true or heap.tally.count_of(:broken_data, :check) > 0 except [
    operation,
    check,
  ]

  heap.begin_operation(fault)
  result: R? = some(operation(edit heap)) catch _ { none }
  if deviation(fault, heap.requests, clean_requests) is some(how) {
    heap.report(:not_repeatable, none, how)
  }

  heap.begin_check(fault)

  outcome = if result is none { "failed" } else { "succeeded" }
  objection: Text? = (if call_check(edit heap, result, check) {
    none
  } else {
    "it returned false"
  }) catch e {
    "it failed ({e})"
  }

  if objection is some(why) {
    heap.report(:broken_data, none, "{why}, after the operation {outcome}")
  }

  // Leaks are looked for last, since the check may declare results or free them.
  heap.end_run(fault)
}

// A claim can't ask what a closure returned, but it can ask about this.
fn call_check<R: Owned, E>(
  edit heap: TestHeap,
  result: R?,
  check: fn(edit TestHeap, R?) -> Bool fails E,
) -> Bool fails E {
  check(edit heap, result)
}

// Each problem on a heap whose run has ended, with the fault that replays it. Those of the setup
// belong to the clean run, so that a drill reports them just once.
internal spec fn findings_in(heap: TestHeap) -> [Finding] {
  heap.tally.all()
    .filter(problem => heap.fault is :clean or problem.stage is not :setup)
    .map(problem => Finding { fault: heap.fault, failed_label: heap.failed_label(), problem })
}

internal fn findings_of(heap: TestHeap) -> List<Finding> {
  claim result == findings_in(heap)

  failed_label = heap.failed_label()
  problems = if heap.fault is :clean { heap.problems() } else { heap.tally.list_after_setup() }
  problems.map(problem => Finding { fault: heap.fault, failed_label, problem })
}

// Up to its first failure, a deterministic operation does just what it did in the clean run. If it
// doesn't, the allocation that this run was meant to fail has missed its turn.
spec fn has_strayed(fault: Fault, requests: [Request], clean_requests: [Request]?) -> Bool {
  number = fault.number() else return false
  requests.size < number
    or (clean_requests is some(clean) and any at in 0..number { clean.get(at) != requests[at] })
}

// Says how the run strayed, if it did.
fn deviation(fault: Fault, requests: [Request], clean_requests: [Request]?) -> Text? {
  claim (result is not none) == has_strayed(fault, requests, clean_requests)

  number = try fault.number()
  if requests.size < number { return "it never reached allocation {number}" }
  if requests[..number] == (try clean_requests)[..number] { return none }
  "by allocation {number}, its sizes or labels weren't those of the clean run"
}
