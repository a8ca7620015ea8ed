// If the operation fails in the clean run, the report says how.

import oomdrill { Report, TestHeap, drill, drill_in_parallel }

data BadLine { number: Int }

BadLine is Shown {
  fn text(self) -> Text { "line {@number} is bad" }
}

// Returns a drill's report, once a parallel drill has agreed with it.
fn drilled<E: Shown>(operation: pure fn(edit TestHeap) fails E) -> Report {
  report = drill(TestHeap.new(64), operation, (edit _, _) => true)
  expect drill_in_parallel(TestHeap.new(64), operation, (edit _, _) => true) == report
  report
}

test "a failure before any allocation is shown, and is no problem" {
  report = drilled((edit _) => fail BadLine { number: 3 })
  expect report.is_clean()
  expect "{report}" == """
    Drilled 0 of 0 allocations in 1 run: no problems.
    The operation failed in the clean run: line 3 is bad
    """
}

test "it comes ahead of the problems" {
  report = drilled((edit heap) => {
    _ = heap.allocate(8, "log")
    fail BadLine { number: 3 }
  })

  expect "{report}" == """
    Drilled 1 of 1 allocation in 3 runs: 1 problem.
    The operation failed in the clean run: line 3 is bad

    leak: "log", with no failure
      lost 8 bytes in 1 block
      replay :clean
    """
}

test "a failure in the other runs alone isn't shown" {
  report = drilled((edit heap) => heap.free(heap.allocate(8, "a")))
  expect "{report}" == "Drilled 1 of 1 allocation in 3 runs: no problems."
}
