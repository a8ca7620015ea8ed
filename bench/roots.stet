// Times drills that have roots, beside drills whose checks walk and declare the same blocks.

import oomdrill { Address, Report, TestHeap, null }

// A list points at its first node. A node has the next node, a name and the node before it, which
// is only set in a list that's linked both ways.
const name_field = 8
const previous_field = 16

type Change = push(Size) | pop | unlink_second | drop_name

fn push(edit heap: TestHeap, list: Address) {
  node = heap.allocate(24, "node")
  name = heap.allocate(5, "name") catch e {
    heap.free(node)
    fail e
  }

  next = heap.load_int(list)
  heap.store_int(node, next)
  heap.store_int(node + name_field, name)
  heap.store_int(node + previous_field, null)
  heap.store_int(list, node)
}

fn link_backward(edit heap: TestHeap, list: Address) {
  var node = heap.load_int(list), previous = null
  while node != null {
    heap.store_int(node + previous_field, previous)
    (previous, node) = (node, heap.load_int(node))
  }
}

// Frees the node that `slot` points at, and returns the one that takes its place.
fn unlink(edit heap: TestHeap, slot: Address) -> Address {
  node = heap.load_int(slot)
  next = heap.load_int(node)
  heap.store_int(slot, next)
  heap.free(heap.load_int(node + name_field))
  heap.free(node)
  next
}

fn apply(edit heap: TestHeap, list: Address, change: Change) {
  match change {
    :push(count) => {
      for _ in 0..count { push(edit heap, list) }
      return
    }
    :pop => _ = unlink(edit heap, list)
    :unlink_second => {
      first = heap.load_int(list)
      heap.store_int(unlink(edit heap, first) + previous_field, first)
    }
    :drop_name => heap.store_int(heap.load_int(list) + name_field, null)
  }

  // This gives the change 201 runs.
  for _ in 0..100 { heap.free(heap.allocate(8, "scratch")) }
}

fn declare_all(edit heap: TestHeap, list: Address) -> Bool {
  var node = heap.load_int(list)
  while node != null {
    heap.declare_result(node)
    heap.declare_result(heap.load_int(node + name_field))
    node = heap.load_int(node)
  }

  true
}

fn best_time(drill: fn() -> Report) -> Duration {
  var best = 1h
  for _ in 0..5 {
    began = Clock.monotonic()
    _ = drill()
    best = min(best, Clock.monotonic() - began)
  }

  best
}

fn measure(length: Size, change: Change) {
  var start = TestHeap.new(1 << 26)
  list = start.allocate(8, "list")
  start.store_int(list, null)
  for _ in 0..length { push(edit start, list) }
  if change is :unlink_second { link_backward(edit start, list) }

  declaring = best_time(
    () => oomdrill.drill(
      start,
      (edit heap) => apply(edit heap, list, change),
      (edit heap, _) => declare_all(edit heap, list),
    )
  )

  start.set_layout("list", [:single(0)])
  start.set_layout("node", [:single(0), :single(name_field), :single(previous_field)])
  start.declare_root(list)
  following = best_time(
    () => oomdrill.drill(start, (edit heap) => apply(edit heap, list, change), (edit _, _) => true)
  )

  Console.print("{length} nodes, {change}: {following} with roots, {declaring} declaring")
}

fn main() {
  measure(1_000_000, :push(1))
  measure(10_000, :push(300))
  measure(0, :push(1000))
  measure(10_000, :pop)
  measure(10_000, :unlink_second)
  measure(10_000, :drop_name)
}
