// Tells which of a failure run's leaks and cut-off blocks only repeat the clean run's.
//
// Equal labels and counts aren't enough, since a recovery path may lose one block while the clean
// run loses another like it. So the blocks themselves are compared.

import ./finding { Finding, findings_in, findings_of }
import ./heap { LostBlock, TestHeap, Walk }
import ./problem { Kind, Problem }

internal spec fn new_findings_in(ended: TestHeap, clean: TestHeap?) -> [Finding] {
  findings_in(ended)
    .filter(finding => not (clean is some(heap) and is_repeat(finding.problem, ended, heap)))
}

// The problem of the run that left `ended` only repeats a loss of the run that left `clean`.
internal spec fn is_repeat(problem: Problem, ended: TestHeap, clean: TestHeap) -> Bool {
  label = problem.label else return false
  (ours, theirs) = (ended.lost(problem.kind, label), clean.lost(problem.kind, label))
  ours.size > 0 and theirs.size > 0 and are_among(ours, theirs, ended.shared_block_count())
}

// Each of our blocks is one of theirs. The two runs have only their first `shared` blocks in
// common.
spec fn are_among(ours: [LostBlock], theirs: [LostBlock], shared: Int) -> Bool {
  ours.sum(block => block.size) <= theirs.sum(block => block.size) and every block in ours {
    block.origin < shared and any other in theirs { other.origin == block.origin }
  }
}

// The blocks of one of the clean run's findings. There may be millions, however short the other
// runs are, so the list is only here for the claims.
type CleanLoss { origins: Set<Size>, bytes: Int, blocks: ProofOnly<List<LostBlock>> }
  claim @bytes == @blocks.sum(block => block.size)
  claim every origin: Size {
    @origins.has(origin) == any block in @blocks { block.origin == origin }
  }

fn CleanLoss.of(blocks: [LostBlock]) -> CleanLoss {
  origins = Set.of(blocks.map(block => block.origin))
  bytes = blocks.sum(block => block.size)
  CleanLoss { origins, bytes, blocks: proof_only(blocks) }
}

// The two runs part after their first `shared` blocks, so a later block is never the clean run's,
// whatever its index is.
fn CleanLoss.covers(self, lost: [LostBlock], shared: Size) -> Bool {
  claim result == are_among(lost, @blocks, shared)

  lost.sum(block => block.size) <= @bytes
    and lost.all(block => block.origin < shared and @origins.has(block.origin))
}

// What the clean run lost. `clean` is the heap as it left it.
internal type CleanLosses {
  by_label: Map<(Kind, Text), CleanLoss>,
  internal readonly clean: ProofOnly<TestHeap>,
}
  claim are_losses_of(@by_label, @clean)

spec fn are_losses_of(losses: Map<(Kind, Text), CleanLoss>, heap: TestHeap) -> Bool {
  every key: (Kind, Text) {
    blocks = heap.lost(key.0, key.1)
    if losses.get(key) is some(loss) {
      loss.blocks == blocks and blocks.size > 0
    } else {
      blocks.size == 0
    }
  }
}

internal fn CleanLosses.is_empty(self) -> Bool { @by_label.is_empty() }

internal fn CleanLosses.of(heap: TestHeap, walk: Walk) -> CleanLosses {
  proved require heap.is_walked(walk) and heap.has_reported_all_losses()
  claim identical(result.clean, heap)

  var by_label = Map<(Kind, Text), CleanLoss>()
  if not heap.tally.is_empty() {
    lost = heap.lost_blocks(walk)
    for key, blocks in lost {
      invariant every other: (Kind, Text) {
        if by_label.get(other) is some(loss) {
          lost.get(other) == loss.blocks
        } else {
          _rest.has(other) or not lost.has(other)
        }
      }

      by_label[key] = CleanLoss.of(blocks)
    }
  }

  CleanLosses { by_label, clean: proof_only(heap) }
}

// Returns the findings of the run that has just ended on this heap, without the repeats.
internal fn CleanLosses.new_findings(self, heap: TestHeap, walk: Walk) -> List<Finding> {
  proved require heap.is_walked(walk)
  claim result == new_findings_in(heap, some(@clean))

  findings = findings_of(heap)
  if @is_empty() or findings.is_empty() { return findings }

  lost = heap.lost_blocks(walk)
  var kept = List<Finding>()
  for finding in findings {
    is_covered = @covers(finding.problem, lost, heap.shared_block_count())
    prove is_covered == is_repeat(finding.problem, heap, @clean)
    if not is_covered { kept.push(finding) }
  }

  kept
}

fn CleanLosses.covers(
  self,
  problem: Problem,
  lost: Map<(Kind, Text), List<LostBlock>>,
  shared: Size,
) -> Bool {
  key = (problem.kind, problem.label else return false)
  @by_label.get(key) is some(clean)
    and lost.get(key) is some(blocks)
    and clean.covers(blocks, shared)
}
