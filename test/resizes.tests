// A resize looks as if it always moves its block, but in a run it mustn't cost that much.

import oomdrill { Address, BadAccess, OutOfMemory, TestHeap, junk, null, replay }
import ../heap { position_of }

fn shrink_and_regrow(edit heap: TestHeap, small_size: Size) {
  first = heap.allocate(32, "block")
  heap.fill(first, 32, 1)
  second = heap.resize(first, small_size, "block")
  third = heap.resize(second, 32, "block")
  expect first != second and second != third and first != third
  for stale in [first, second] {
    expect heap.load8(stale) fails BadAccess { kind: :use_after_free }
  }

  contents = List.filled(small_size, u8(1)) + List.filled(32 - small_size, junk)
  expect heap.load_bytes(third, 32) == contents

  expect heap.resize(third, 69, "block") fails OutOfMemory {}
  expect heap.problems().map(problem => problem.kind) == [:use_after_free, :heap_full]
  expect heap.load_bytes(third, 32) == contents and heap.used == 32
}

test "a resize gives a new address and new junk, and needs room for both sizes" {
  small_size = each(8, 24)
  var heap = TestHeap.new(100)
  shrink_and_regrow(edit heap, small_size)

  ended = replay(
    TestHeap.new(100),
    :clean,
    (edit own) => shrink_and_regrow(edit own, small_size),
    (edit _, result) => result is not none,
  )

  expect ended.findings.map(finding => finding.problem.kind) == [:use_after_free, :heap_full, :leak]
}

// A program has three buffers, and may allocate other blocks between their resizes.
type Slot = Int where 0 <= it <= 2
type Length = Int where 0 <= it <= 80
type Step = grow(Slot, Length) | shrink(Slot, Length) | borrow(Length) | keep(Length)
type Round = List<Step> where it.size <= 6

data Buffer { address: Address, size: Size }

// Returns how many bytes the step added or dropped.
fn take_step(edit heap: TestHeap, edit buffers: [Buffer], step: Step) -> Size {
  match step {
    :grow(slot, length) | :shrink(slot, length) => {
      edit buffer = buffers[slot]
      size = if step is :grow(_, _) { buffer.size + length } else { max(0, buffer.size - length) }
      buffer = Buffer { address: heap.resize(buffer.address, size, "buffer"), size }
      length
    }
    :borrow(length) | :keep(length) => {
      line = heap.allocate(length, "line")
      if step is :borrow(_) { heap.free(line) } else { heap.declare_result(line) }
      length
    }
  }
}

test "a run moves bytes in proportion to those that it adds and drops" (round: Round, size: u8) {
  var start = TestHeap.new(1 << 20)
  first_size = 16 * Int(size)
  earlier = List.filled_by(3, _ => Buffer {
    address: start.allocate(first_size, "buffer"),
    size: first_size,
  })

  var changed = 3 * first_size, moved = 0
  ended = replay(
    start,
    :clean,
    (edit heap) => {
      var buffers = copy earlier
      for _ in 0..200 {
        for step in round {
          before = buffers.map(buffer => position_of(heap, buffer.address))
          changed += take_step(edit heap, edit buffers, step)
          for slot, buffer in buffers {
            if position_of(heap, buffer.address) != before[slot] { moved += buffer.size }
          }
        }
      }
    },
    (edit _, result) => result is not none,
  )

  expect ended.findings == []
  expect moved <= 8 * changed
}

test "a replay's heap can be drilled, although its resizes left its blocks out of order" {
  var list = null
  start = replay(
    TestHeap.new(4096),
    :clean,
    (edit heap) => {
      heap.set_layout("list", [:single(0)])
      list = heap.allocate(16, "list")
      _ = heap.allocate(1000, "spacer")
      heap.store_int(list, heap.allocate(8, "node"))
      list = heap.resize(list, 8, "list")
      heap.declare_root(list)
    },
    (edit _, _) => true,
  ).heap

  report = oomdrill.drill(start, (edit heap) => heap.store_int(list, null), (edit _, _) => true)
  expect report.findings.map(finding => (finding.problem.kind, finding.problem.label))
    == [(:cut_off, "node")]
}
