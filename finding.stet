// A run's problems, as a report or a replay gives them.

import ./fault { Fault }
import ./heap { TestHeap }
import ./problem { Problem }

// A problem, and the run that had it. Pass `fault` to `replay` to see it again. `failed_label` is
// the label of the first allocation that was made to fail, or none if none was.
pub data Finding { fault: Fault, failed_label: Text?, problem: Problem }

// Each problem on a heap whose run has ended, with the fault that replays it. Those of the setup
// belong to the clean run, so that a drill reports them just once.
internal spec fn findings_in(heap: TestHeap) -> [Finding] {
  heap.tally.all()
    .filter(problem => heap.fault is :clean or problem.stage is not :setup)
    .map(problem => Finding { fault: heap.fault, failed_label: heap.failed_label(), problem })
}

internal fn findings_of(heap: TestHeap) -> List<Finding> {
  claim result == findings_in(heap)

  if heap.tally.is_empty() { return [] }
  failed_label = heap.failed_label()
  problems = if heap.fault is :clean { heap.problems() } else { heap.tally.list_after_setup() }
  problems.map(problem => Finding { fault: heap.fault, failed_label, problem })
}
