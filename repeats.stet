// Tells which of a failure run's leaks and cut-off blocks only repeat the clean run's.
//
// Equal labels and counts aren't enough, since a recovery path may lose one block while the clean
// run loses another like it. So the blocks themselves are compared.

import ./finding { Finding, findings_in, findings_of }
import ./heap { Loss, Losses, TestHeap }
import ./problem { Kind, Problem }

internal spec fn new_findings_in(ended: TestHeap, clean: TestHeap?) -> [Finding] {
  findings_in(ended)
    .filter(finding => not (clean is some(heap) and is_repeat(finding.problem, ended, heap)))
}

// The problem of the run that left `ended` only repeats a loss of the run that left `clean`. The
// two runs have only their first blocks in common.
internal spec fn is_repeat(problem: Problem, ended: TestHeap, clean: TestHeap) -> Bool {
  kind = problem.kind
  label = problem.label else return false
  (ours, theirs) = (ended.lost_origins(kind, label), clean.lost_origins(kind, label))
  ours.size > 0
    and theirs.size > 0
    and ended.lost_bytes(kind, label) <= clean.lost_bytes(kind, label)
    and every origin in ours { origin < ended.shared_block_count() and theirs.has(origin) }
}

// One of the clean run's losses. It may have millions of blocks, however short the other runs are,
// so they're kept in a set.
type CleanLoss { origins: Set<Size>, bytes: Int }

// The two runs part after their first `shared` blocks, so a later block is never the clean run's,
// whatever its index is.
fn CleanLoss.covers(self, loss: Loss, shared: Size) -> Bool {
  loss.bytes <= @bytes and loss.origins.all(origin => origin < shared and @origins.has(origin))
}

// What the clean run lost. `clean` is the heap as it left it.
internal type CleanLosses {
  by_label: Map<(Kind, Text), CleanLoss>,
  internal readonly clean: ProofOnly<TestHeap>,
}
  claim are_losses_of(@by_label, @clean)

spec fn are_losses_of(losses: Map<(Kind, Text), CleanLoss>, heap: TestHeap) -> Bool {
  every key: (Kind, Text) {
    if losses.get(key) is some(loss) {
      loss.is_of(heap, key.0, key.1)
    } else {
      heap.lost_origins(key.0, key.1).size == 0
    }
  }
}

spec fn CleanLoss.is_of(self, heap: TestHeap, kind: Kind, label: Str) -> Bool {
  origins = heap.lost_origins(kind, label)
  origins.size > 0
    and @bytes == heap.lost_bytes(kind, label)
    and every origin: Size { @origins.has(origin) == origins.has(origin) }
}

internal fn CleanLosses.is_empty(self) -> Bool { @by_label.is_empty() }

internal fn CleanLosses.of(heap: TestHeap, losses: Losses) -> CleanLosses {
  proved require heap.has_lost(losses, with_origins: true)
  claim identical(result.clean, heap)

  var by_label = Map<(Kind, Text), CleanLoss>()
  for (kind, number), loss in losses {
    invariant every key, done in by_label { done.is_of(heap, key.0, key.1) }

    label = heap.labels.texts[number]
    by_label[(kind, label)] = CleanLoss { origins: Set.of(loss.origins), bytes: loss.bytes }
  }

  prove every key: (Kind, Text) {
    by_label.has(key) or heap.lost_origins(key.0, key.1).size == 0
  } by {
    if not by_label.has(key) { heap.lists_each_loss(losses, key.0, key.1) }
  }

  CleanLosses { by_label, clean: proof_only(heap) }
}

// Returns the findings of the run that has just ended on this heap, without the repeats.
internal fn CleanLosses.new_findings(self, heap: TestHeap, losses: Losses) -> List<Finding> {
  proved require heap.has_lost(losses, with_origins: not @is_empty())
  claim result == new_findings_in(heap, some(@clean))

  findings = findings_of(heap)
  if @is_empty() or findings.is_empty() { return findings }

  var kept = List<Finding>()
  for finding in findings {
    if not @covers(finding.problem, heap, losses) { kept.push(finding) }
  }

  kept
}

fn CleanLosses.covers(self, problem: Problem, heap: TestHeap, losses: Losses) -> Bool {
  proved require heap.has_lost(losses, with_origins: true)
  claim result == is_repeat(problem, heap, @clean)

  label = problem.label else return false
  @by_label.get((problem.kind, label)) is some(clean)
    and heap.labels.find(label) is some(number)
    and losses.get((problem.kind, number)) is some(loss)
    and clean.covers(loss, heap.shared_block_count())
}
