// Times a run beside 2 million blocks that the setup freed, wherever those lie and whatever the run
// does. test/speed.sh runs this.

import oomdrill { Address, TestHeap, null }
import ../test/borrow { borrow }

const freed_count = 2_000_000
const node_count = 100

// README.md's price is 0.05 ms for a million blocks. This allows ten times that, for a slow
// machine.
const limit = 1ms

type Placement = first | last | between_nodes
type Rooting = in_setup | in_operation | not_at_all
type Change = nothing | fill | set_layout | free_node | cut_off_node | leak

// Returns a heap with an array of nodes, and a block that nothing points at.
fn starting_heap(placement: Placement) -> (TestHeap, Address) {
  var heap = TestHeap.new(1 << 20)
  heap.set_layout("array", [:repeating(0, 8)])
  if placement is :first { borrow(edit heap, "scratch", freed_count) }
  _ = heap.allocate(8, "spare")
  array = heap.allocate(8192, "array")
  for slot in 0..node_count {
    heap.store_int(array + 8 * slot, heap.allocate(8, "node"))
    if placement is :between_nodes { borrow(edit heap, "scratch", freed_count / node_count) }
  }

  if placement is :last { borrow(edit heap, "scratch", freed_count) }
  (heap, array)
}

fn apply(edit heap: TestHeap, array: Address, change: Change) {
  match change {
    :nothing => {}
    :fill => heap.fill(array + 1024, 7168, 0)
    :set_layout => heap.set_layout("scratch", [:single(0)])
    :free_node => {
      heap.free(heap.load_int(array))
      heap.store_int(array, null)
    }
    :cut_off_node => heap.store_int(array, null)
    :leak => _ = heap.allocate(8, "log")
  }
}

// Returns the time of the quickest run, which a busy machine hardly changes.
fn time_of_a_run(start: TestHeap, array: Address, rooting: Rooting, change: Change) -> Duration {
  var starts = List<MonotonicTime>()
  _ = oomdrill.drill(
    start,
    (edit heap) => {
      if heap.fault.number() != 1 { starts.push(Clock.monotonic()) }
      if rooting is :in_operation { heap.declare_root(array) }
      apply(edit heap, array, change)
      borrow(edit heap, "scratch", 20)
    },
    (edit _, _) => true,
  )

  var best = 1h
  for run in 1..starts.size { best = min(best, starts[run] - starts[run - 1]) }
  best
}

fn main() -> u8 {
  var is_fast = true
  for placement in Placement.all {
    for rooting in Rooting.all {
      var (start, array) = starting_heap(placement)
      if rooting is :in_setup { start.declare_root(array) }
      for change in Change.all {
        time = time_of_a_run(start, array, rooting, change)
        Console.print("freed {placement}, rooted {rooting}, {change}: {time}")
        if time > limit { is_fast = false }
      }
    }
  }

  if is_fast { 0 } else { 1 }
}
