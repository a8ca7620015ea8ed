// One run of an operation and its check.

import ./fault { Fault }
import ./heap { TestHeap }
import ./problem { Problem }

// A problem, and the run that had it. Pass `fault` to `replay` to see it again. `failed_label` is
// the label of the first allocation that was made to fail, or none if none was.
pub data Finding { fault: Fault, failed_label: Text?, problem: Problem }

// Expects a heap that's at its checkpoint, and leaves the problems recorded on it.
internal fn run<R: Owned, E: Shown>(
  edit heap: TestHeap,
  fault: Fault,
  operation: fn(edit TestHeap) -> R fails E,
  check: fn(edit TestHeap, R?) -> Bool fails E,
) {
  heap.begin_operation(fault)
  result: R? = some(operation(edit heap)) catch _ { none }
  heap.begin_check()

  outcome = if result is none { "failed" } else { "succeeded" }
  objection: Text? = (if check(edit heap, result) { none } else { "returned false" }) catch e {
    "failed with: {e}"
  }

  if objection is some(why) {
    heap.report(:broken_data, none, "the operation {outcome}, and the check {why}")
  }

  // This comes last, since the check may declare results or free them.
  heap.report_leaks()
}

internal fn findings_of(heap: TestHeap) -> List<Finding> {
  failed_label = heap.failed_label()
  heap.problems().map(problem => Finding { fault: heap.fault, failed_label, problem })
}
