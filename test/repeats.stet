// Drills thousands of runs that repeat the clean run's leak, with several cores sharing them.

import oomdrill { TestHeap }

fn lose_items(edit heap: TestHeap) {
  for _ in 0..2000 { _ = heap.allocate(8, "item") }
}

fn main() -> u8 {
  start = TestHeap.new(16_000)
  report = oomdrill.drill_in_parallel(start, lose_items, (edit _, _) => true)
  Console.print("{report}")

  is_right = report.runs == 4001
    and report.findings.map(finding => finding.problem.detail)
      == ["lost 16,000 bytes in 2,000 blocks"]
    and report == oomdrill.drill(start, lose_items, (edit _, _) => true)

  if is_right { 0 } else { 1 }
}
