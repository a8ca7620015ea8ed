// Tells which of a failure run's leaks and cut-off blocks only repeat the clean run's.
//
// Equal labels and counts aren't enough, since a recovery path may lose one block while the clean
// run loses another like it. So the blocks themselves are compared.

import ./heap { LostBlock, TestHeap, Walk }
import ./problem { Kind, Problem }
import ./run { Finding }

// The blocks of one of the clean run's findings.
type CleanLoss { blocks: List<LostBlock>, origins: Set<Size>, bytes: Int }

fn CleanLoss.of(take blocks: List<LostBlock>) -> CleanLoss {
  origins = Set.of(blocks.map(block => block.origin))
  bytes = blocks.sum(block => block.size)
  CleanLoss { blocks, origins, bytes }
}

// The two runs have the same first `shared` blocks. They part there, so a later block can only be
// paired with one of the clean run's later ones that has its size.
fn CleanLoss.covers(self, lost: [LostBlock], shared: Size) -> Bool {
  if lost.sum(block => block.size) > @bytes { return false }
  if lost.any(block => block.origin < shared and not @origins.has(block.origin)) { return false }

  ours = later_sizes(lost, shared)
  if ours.is_empty() { return true }
  theirs = later_sizes(@blocks, shared)
  ours.all((size, count) => count <= (theirs.get(size) else 0))
}

// Counts the blocks of each size, apart from the shared ones.
fn later_sizes(blocks: [LostBlock], shared: Size) -> Map<Size, Int> {
  var counts = Map<Size, Int>()
  for block in blocks {
    if block.origin >= shared { counts.increment(block.size) }
  }

  counts
}

internal type CleanLosses { by_label: Map<(Kind, Text), CleanLoss> = Map() }

// There's nothing for the clean run itself to repeat.
internal fn CleanLosses.empty() -> CleanLosses { CleanLosses {} }

internal fn CleanLosses.of(heap: TestHeap, walk: Walk) -> CleanLosses {
  var losses = CleanLosses {}
  for key, blocks in take heap.lost_blocks(walk) { losses.by_label[key] = CleanLoss.of(blocks) }
  losses
}

// Returns the findings of the run that has just ended on this heap, without the repeats.
internal fn CleanLosses.new_findings(self, heap: TestHeap, walk: Walk) -> List<Finding> {
  var findings = run.findings_of(heap)
  if @by_label.is_empty() or findings.is_empty() { return findings }

  lost = heap.lost_blocks(walk)
  findings.retain(finding => not @covers(finding.problem, lost, heap.shared_block_count()))
  findings
}

fn CleanLosses.covers(
  self,
  problem: Problem,
  lost: Map<(Kind, Text), List<LostBlock>>,
  shared: Size,
) -> Bool {
  key = (problem.kind, problem.label else return false)
  @by_label.get(key) is some(clean)
    and lost.get(key) is some(blocks)
    and clean.covers(blocks, shared)
}
