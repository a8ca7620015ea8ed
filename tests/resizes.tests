// A resize looks as if it always moves its block, but in a run it mustn't cost that much.

import oomdrill { Address, BadAccess, OutOfMemory, TestHeap, junk, replay }

fn shrink_and_regrow(edit heap: TestHeap, small_size: Size) {
  first = heap.allocate(32, "block")
  heap.fill(first, 32, 1)
  second = heap.resize(first, small_size, "block")
  third = heap.resize(second, 32, "block")
  expect first != second and second != third and first != third
  for stale in [first, second] {
    expect heap.load8(stale) fails BadAccess { kind: :use_after_free }
  }

  contents = List.filled(small_size, u8(1)) + List.filled(32 - small_size, junk)
  expect heap.load_bytes(third, 32) == contents

  expect heap.resize(third, 69, "block") fails OutOfMemory {}
  expect heap.problems().map(problem => problem.kind) == [:use_after_free, :heap_full]
  expect heap.load_bytes(third, 32) == contents and heap.used == 32
}

test "a resize gives a new address and new junk, and needs room for both sizes" {
  small_size = each(8, 24)
  var heap = TestHeap.new(100)
  shrink_and_regrow(edit heap, small_size)

  ended = replay(
    TestHeap.new(100),
    :clean,
    (edit own) => shrink_and_regrow(edit own, small_size),
    (edit _, result) => result is not none,
  )

  expect ended.findings.map(finding => finding.problem.kind) == [:use_after_free, :heap_full, :leak]
}
