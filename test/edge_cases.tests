// Odd operations, each with the exact answer that it gets.

import oomdrill { Report, TestHeap, null, replay }
import ./borrow { borrow }
import ./helpers { drilled_from, lines_of }

data Refusal { message: Text }

Refusal is Shown {
  fn text(self) -> Text { @message }
}

test "the clean run's failure is printed as it is, even if it's empty or has several lines" {
  message = each("bad\ninput", "")
  report = drilled_from(TestHeap.new(4096), (edit _) => fail Refusal { message })
  expect report.is_clean() and report.clean_failure == message
  expect "{report}" == """
    Drilled 0 of 0 allocations in 1 run: no problems.
    The operation failed in the clean run: {message}
    """
}

test "a resize of a bad address is a bad free, and doesn't count as an allocation" {
  report = drilled_from(TestHeap.new(4096), (edit heap) => {
    _ = heap.resize(heap.allocate(8, "text") + 4, 16, "text")
  })

  expect "{report}" == """
    Drilled 1 of 1 allocation in 3 runs: 2 problems.
    The operation failed in the clean run: free at the wrong offset

    free at the wrong offset: "text", with no failure
      freed offset 4 of a block of size 8
      replay :clean

    leak: "text", with no failure
      lost 8 bytes in 1 block
      replay :clean
    """
}

test "a replay that never reaches its failure isn't repeatable" {
  ended =
    replay(TestHeap.new(4096), :once(3), (edit heap) => borrow(edit heap, "a"), (edit _, _) => true)
  expect lines_of(ended.findings) == ["once(3): not_repeatable -, it never reached allocation 3"]
  expect ended.findings[0].failed_label is none
}

test "misuse inside a replay's run stays on its heap, but a drill of that doesn't report it" {
  ended = replay(
    TestHeap.new(4096),
    :clean,
    (edit heap) => {
      block = heap.allocate(8, "a")
      heap.free(block)
      heap.free(block)
    },
    (edit _, _) => true,
  )

  expect ended.findings.map(finding => finding.problem.kind) == [:double_free]
  expect ended.heap.problems() == [ended.findings[0].problem]
  expect "{drilled_from(ended.heap, (edit _) => {})}"
    == "Drilled 0 of 0 allocations in 1 run: no problems."
}

// Drills an operation that frees the node of a root "list", with a layout for this label.
fn free_listed_node(layout_label: Str) -> List<Text> {
  var start = TestHeap.new(4096)
  start.set_layout(layout_label, [:single(0)])
  list = start.allocate(8, "list")
  start.declare_root(list)
  node = start.allocate(8, "node")
  start.store_int(list, node)
  lines_of(drilled_from(start, (edit heap) => heap.free(node)).findings)
}

test "a layout whose label is mistyped checks nothing" {
  expect free_listed_node("List") == []
  expect free_listed_node("list") == [
    "clean: dangling_pointer list, the field at offset 0 points to offset 0 of a freed block of size 8",
  ]
}

test "a bad pointer is told from the oldest block, and a resize makes a block the newest" {
  var start = TestHeap.new(4096)
  start.set_layout("pair", [:single(0), :single(8)])
  pairs = [(null, 7), (9, null)].map(((first, second)) => {
    pair = start.allocate(16, "pair")
    start.store_int(pair, first)
    start.store_int(pair + 8, second)
    start.declare_root(pair)
    pair
  })

  expect "{drilled_from(start, (edit heap) => _ = heap.resize(pairs[0], 16, "pair"))}" == """
    Drilled 1 of 1 allocation in 3 runs: 2 problems.

    wild pointer: "pair", with no failure
      the field at offset 0 points to null + 9 (first of 2 times)
      replay :clean

    wild pointer: "pair", when "pair" fails
      the field at offset 8 points to null + 7 (first of 2 times)
      replay :once(1) (first of 2 runs)
    """
}

// Drills an operation that gives a root a pointer this far from the start of an empty block.
fn point_near_empty_block(offset: Int) -> Report {
  var start = TestHeap.new(4096)
  start.set_layout("list", [:single(0)])
  list = start.allocate(8, "list")
  start.store_int(list, null)
  start.declare_root(list)
  drilled_from(start, (edit heap) => heap.store_int(list, heap.allocate(0, "name") + offset))
}

test "only a pointer to its very start reaches an empty block" {
  expect "{point_near_empty_block(0)}" == "Drilled 1 of 1 allocation in 3 runs: no problems."
  expect lines_of(point_near_empty_block(1).findings) == [
    "clean: wild_pointer list, the field at offset 0 points to offset 1 of a block of size 0",
    "clean: leak name, lost 0 bytes in 1 block",
  ]
}
