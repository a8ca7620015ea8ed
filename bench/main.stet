// Times drills of thousands of runs, beside a replay of each run, which copies the whole heap.

import oomdrill { Address, Fault, TestHeap, null }

// Puts a node at the front of each of `count` scattered chains of a hash table.
fn insert_nodes(edit heap: TestHeap, buckets: Address, bucket_count: Int, count: Int) {
  for key in 0..count {
    bucket = buckets + key * 40_503 % bucket_count * 8
    node = heap.allocate(16, "node")
    heap.store_int(node, heap.load_int(bucket))
    heap.store_int(node + 8, key)
    heap.store_int(bucket, node)
    heap.declare_result(node)
  }
}

fn measure(heap_size: oomdrill.Capacity, allocations: Size, should_replay: Bool) {
  var start = TestHeap.new(heap_size)
  table_size = heap_size - 16 * allocations
  buckets = start.allocate(table_size, "buckets")
  start.fill(buckets, table_size, 0)

  began = Clock.monotonic()
  report = oomdrill.drill(
    start,
    (edit heap) => insert_nodes(edit heap, buckets, table_size / 8, allocations),
    (edit _, _) => true,
  )
  Console.print(
    "{heap_size >> 20} MiB: {report} {report.pages_restored} pages, {Clock.monotonic() - began}"
  )
  if not should_replay { return }

  replays_began = Clock.monotonic()
  var findings = 0
  for number in 1..=allocations {
    for fault in [Fault.once(number), :permanent(number)] {
      findings += oomdrill.replay(
        start,
        fault,
        (edit heap) => insert_nodes(edit heap, buckets, table_size / 8, allocations),
        (edit _, _) => true,
      ).findings.size
    }
  }

  Console.print("  as replays: {findings} findings, {Clock.monotonic() - replays_began}")
}

fn main() {
  measure(1 << 20, 1000, true)
  measure(16 << 20, 100, true)
  measure(16 << 20, 1000, false)
  measure(1 << 20, 10_000, false)
  measure(1 << 30, 1000, false)
}
