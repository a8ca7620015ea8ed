// Drills a list of a million nodes, which is too deep for a walk that recurses.

import oomdrill { Address, TestHeap, null }

const length = 1_000_000

fn push(edit heap: TestHeap, list: Address) {
  node = heap.allocate(24, "node")
  name = heap.allocate(5, "name") catch e {
    heap.free(node)
    fail e
  }

  heap.store_int(node, heap.load_int(list))
  heap.store_int(node + 8, name)
  heap.store_int(list, node)
}

fn main() -> u8 {
  var start = TestHeap.new(32 * length)
  start.set_layout("list", [:single(0)])
  start.set_layout("node", [:single(0), :single(8)])
  list = start.allocate(8, "list")
  start.store_int(list, null)
  start.declare_root(list)
  for _ in 0..length { push(edit start, list) }

  began = Clock.monotonic()
  report = oomdrill.drill(start, (edit heap) => push(edit heap, list), (edit _, _) => true)
  time = Clock.monotonic() - began
  Console.print("{report} That took {time}.")

  // This drops the whole list if an allocation fails, and several cores share the runs.
  careless = oomdrill.drill_in_parallel(
    start,
    (edit heap) => push(edit heap, list) catch _ { heap.store_int(list, null) },
    (edit _, _) => true,
  )

  Console.print("{careless}")
  is_right = "{report}" == "Drilled 2 of 2 allocations in 5 runs: no problems."
    and careless.findings.size == 8
    and careless.findings.all(finding => {
      finding.problem.kind is :cut_off and finding.problem.count == length
    })

  if is_right and time < 10s { 0 } else { 1 }
}
