// If the operation fails in the clean run, the report says how.

import oomdrill { Options, TestHeap, drill, null }
import ./helpers { drilled }

data BadLine { number: Int }

BadLine is Shown {
  fn text(self) -> Text { "line {@number} is bad" }
}

test "a failure before any allocation is shown, and is no problem" {
  report = drilled((edit _) => fail BadLine { number: 3 })
  expect report.is_clean() and report.clean_failure == "line 3 is bad"
  expect "{report}" == """
    Drilled 0 of 0 allocations in 1 run: no problems.
    The operation failed in the clean run: line 3 is bad
    """
}

test "the clean run's failure is printed ahead of the problems" {
  report = drilled((edit heap) => {
    _ = heap.allocate(8, "log")
    fail BadLine { number: 3 }
  })

  expect "{report}" == """
    Drilled 1 of 1 allocation in 3 runs: 1 problem.
    The operation failed in the clean run: line 3 is bad

    leak: "log", with no failure
      lost 8 bytes in 1 block
      replay :clean
    """
}

test "a failure in the other runs alone isn't shown" {
  report = drilled((edit heap) => heap.free(heap.allocate(8, "a")))
  expect report.clean_failure is none
  expect "{report}" == "Drilled 1 of 1 allocation in 3 runs: no problems."
}

// A step can fail with the operation's own error, with a full heap or with a bad access.
type Step = allocate(u8) | try_to_allocate(u8) | free | read | reject(u8)

fn execute(edit heap: TestHeap, steps: [Step]) {
  var block = null
  for step in steps {
    match step {
      :allocate(size) => block = heap.allocate(size, "block")
      :try_to_allocate(size) => block = heap.allocate(size, "block") catch _ { null }
      :free => heap.free(block)
      :read => _ = heap.load8(block)
      :reject(number) => fail BadLine { number }
    }
  }
}

test "a report has the failure that the operation has outside a drill, and no other" (
  steps: List<Step>,
  options: Options,
  check_fails: Bool,
) {
  var alone = TestHeap.new(300)
  failure: Text? = {
    execute(edit alone, steps)
    none
  } catch e {
    "{e}"
  }

  report = drill(
    TestHeap.new(300),
    (edit heap) => execute(edit heap, steps),
    (edit _, _) => if check_fails { fail BadLine { number: -1 } } else { true },
    options,
  )

  expect report.clean_failure == failure

  heading = "{report}".cut_text("\n\n").0.lines()
  expect heading.get(1) == failure.map(text => "The operation failed in the clean run: {text}")
  expect heading.size <= 2
}
