// Drilled code that takes its heap away, and leaves another in its place. test/no_copy.sh has the
// ways that don't compile.

import oomdrill { TestHeap, drill, drill_in_parallel, replay }
import runtime
import sim
import tasks

type Entry = serial | parallel | replayed
type Swap = new_heap | earlier_duplicate | finished_replay | other_run

// Makes a mistake, and then swaps the heap that recorded it for one that didn't.
fn cover_up(edit heap: TestHeap, how: Swap) {
  var before = heap.duplicate()
  block = heap.allocate(8, "block") catch _ { oomdrill.null }
  heap.free(block)
  heap.free(block)
  match how {
    :new_heap => heap = TestHeap.new(64)
    :earlier_duplicate => heap = before
    :finished_replay => heap = replay(before, heap.fault, (edit _) => {}, (edit _, _) => true).heap
    :other_run => {
      _ = replay(before, :once(9), (edit inner) => swap(edit inner, edit heap), (edit _, _) => true)
    }
  }
}

// Returns the message of the panic that ends the call, if one does.
fn panic_of(
  entry: Entry,
  operation: pure fn(edit TestHeap),
  check: pure fn(edit TestHeap),
) -> Text? {
  sim.allow_panics(1)
  tasks.isolated(() => {
    start = TestHeap.new(64)
    match entry {
      :serial => _ = drill(start, operation, (edit heap, _) => {
        check(edit heap)
        true
      })
      :parallel => {
        _ = drill_in_parallel(start, operation, (edit heap, _) => {
          check(edit heap)
          true
        })
      }
      :replayed => {
        _ = replay(start, :clean, operation, (edit heap, _) => {
          check(edit heap)
          true
        })
      }
    }
  }) catch _ {
    return runtime.last_stop()?.message
  }

  none
}

test "an operation that swaps its heap panics" {
  (entry, how) = (each(Entry.all), each(Swap.all))
  expect panic_of(entry, (edit heap) => cover_up(edit heap, how), (edit _) => {})
    == "the operation replaced its heap with another"
}

test "a check that swaps its heap panics" {
  entry = each(Entry.all)
  how = each(Swap.new_heap, :earlier_duplicate, :finished_replay)
  expect panic_of(entry, (edit _) => {}, (edit heap) => cover_up(edit heap, how))
    == "the check replaced its heap with another"
}

test "an operation that only swaps its heap on a recovery path panics" {
  message = panic_of(
    each(Entry.serial, :parallel),
    (edit heap) => {
      before = heap.duplicate()
      heap.free(heap.allocate(8, "block")) catch _ { heap = before }
    },
    (edit _) => {},
  )

  expect message == "the operation replaced its heap with another"
}

test "a duplicate has the same blocks, and is no part of the run" {
  report = drill(
    TestHeap.new(64),
    (edit heap) => {
      block = heap.allocate(8, "block")
      heap.store_int(block, 1)
      var other = heap.duplicate()
      expect other.load_int(block) == 1 and other.allocate(8, "extra") succeeds
      other.store_int(block, 2)
      expect heap.load_int(block) == 1
      heap.free(block)
    },
    (edit _, _) => true,
  )

  expect "{report}" == "Drilled 1 of 1 allocation in 3 runs: no problems."
}
