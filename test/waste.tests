// Freed bytes cost memory, and time whenever a heap is copied, so they mustn't pile up.

import oomdrill { Address, TestHeap, null, replay }
import sim
import ../heap { positions_taken }

test "a chain of replays doesn't pile up the bytes that each one freed" {
  var heap = TestHeap.new(10_000)
  for _ in 0..20 {
    heap = replay(
      heap,
      :clean,
      (edit own) => own.free(own.allocate(10_000, "scratch")),
      (edit _, _) => true,
    ).heap
  }

  expect positions_taken(heap) <= 30_000
}

test "a large earlier block doesn't stop a run from reusing the bytes that it frees" {
  var start = TestHeap.new(2 << 20)
  _ = start.allocate(1 << 20, "earlier")
  ended = replay(
    start,
    :clean,
    (edit heap) => {
      for _ in 0..50 { heap.free(heap.allocate(10_000, "scratch")) }
    },
    (edit _, _) => true,
  )

  expect positions_taken(ended.heap) - positions_taken(start) <= 30_000
}

// A live block, and the run that allocated it.
data Held { address: Address, size: Size, run: Int }

// Frees and allocates at random, and ends by allocating, which is when a heap may compact.
fn turn_over(edit heap: TestHeap, edit live: List<Held>, run: Int) {
  for _ in 0..=Sim.below(12) {
    while not live.is_empty() and Sim.below(2) == 1 {
      heap.free(live.remove(Sim.below(live.size)).address)
    }

    size = [0, 100, 3000, 20_000, 100_000][Sim.below(5)]
    live.push(Held { address: heap.allocate(size, "block"), size, run })
  }
}

test "a heap's bytes stay in proportion to its live blocks, whatever came before" (_round: u8) {
  // This allows for a few KB that aren't worth compacting, and for the records of 78 blocks.
  slack = 8192
  var heap = TestHeap.new(1 << 24), live = List<Held>()
  turn_over(edit heap, edit live, 0)
  for run in 1..=5 {
    heap = replay(
      heap,
      :clean,
      (edit own) => {
        at_start = positions_taken(own)
        expect at_start <= 2 * own.used + slack

        turn_over(edit own, edit live, run)
        added = live.sum(held => if held.run == run { held.size } else { 0 })
        expect positions_taken(own) - at_start <= 2 * added + slack
      },
      (edit _, _) => true,
    ).heap
  }
}

test "the spare room of blocks that a run resizes doesn't pile up" (_round: u8) {
  ended = replay(
    TestHeap.new(1 << 24),
    :clean,
    (edit heap) => {
      var blocks = List.filled(4, null), sizes = List.filled(4, 0)
      for _ in 0..100 {
        slot = Sim.below(4)
        size = sizes[slot]
        sizes[slot] = sim.one_of([size + 1, size + 5000, size * 5 / 4, size * 3 / 5, size / 8])
        blocks[slot] = heap.resize(blocks[slot], sizes[slot], "block")

        // A heap only compacts when it adds a block. The slack also covers 200 blocks' records.
        heap.free(heap.allocate(0, "nothing"))
        expect positions_taken(heap) <= 4 * heap.used + 12_000
      }

      for block in blocks { heap.free(block) }
    },
    (edit _, _) => true,
  )

  expect ended.findings == []
}
