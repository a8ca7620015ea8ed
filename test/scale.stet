// Drills thousands of allocations on a large heap, with one leak planted near the end.

import oomdrill { Address, TestHeap, null }

const allocations = 3000
const leaky_allocation = 2900
const table_size = 32 << 20

// Pushes nodes onto eight chains, whose heads are far apart.
fn fill_table(edit heap: TestHeap, slots: Address) {
  var previous = null
  for number in 1..=allocations {
    slot = slots + number % 8 * (table_size / 8)
    node = heap.allocate(16, "node") catch e {
      // The leak: this one recovery path forgets that the previous node is still undeclared.
      if number != leaky_allocation { heap.declare_result(previous) }
      fail e
    }

    heap.store_int(node, heap.load_int(slot))
    heap.store_int(slot, node)
    heap.declare_result(previous)
    previous = node
  }

  heap.declare_result(previous)
}

fn main() -> u8 {
  var start = TestHeap.new(2 * table_size)
  slots = start.allocate(table_size, "table")
  report = oomdrill.drill(start, (edit heap) => fill_table(edit heap, slots), (edit _, _) => true)
  Console.print("{report}\n{report.pages_restored} pages were restored.")

  // A test's parallel loops run in order, so this is where several cores really share a drill.
  shared_report = oomdrill.drill_in_parallel(
    start,
    (edit heap) => fill_table(edit heap, slots),
    (edit _, _) => true,
  )

  faults = report.findings.map(finding => finding.fault)
  is_right = faults == [:once(leaky_allocation), :permanent(leaky_allocation)]
    and report.runs == 2 * allocations + 1
    and report.pages_restored <= 8 * report.runs
    and shared_report == report

  if is_right { 0 } else { 1 }
}
