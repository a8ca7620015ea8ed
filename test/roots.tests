// Drills data that has layouts and roots.

import oomdrill { Address, Fault, Field, Kind, TestHeap, drill, null, replay }
import sim
import tasks
import ./helpers { drilled_from, drilled_with_check, every_fault, lines_of }

const next_field = 0
const name_field = 8
const number_field = 16

// A list that points at one node, which has a name.
data Start { heap: TestHeap, list: Address, node: Address, name: Address }

fn unrooted_start() -> Start {
  var heap = TestHeap.new(4096)
  heap.set_layout("list", [:single(0)])
  heap.set_layout("node", [:single(next_field), :single(name_field)])
  list = heap.allocate(8, "list")
  name = heap.allocate(5, "name")
  node = new_node(edit heap, null, name)
  heap.store_int(list, node)
  Start { heap, list, node, name }
}

fn rooted_start() -> Start {
  var start = unrooted_start()
  start.heap.declare_root(start.list)
  start
}

fn new_node(edit heap: TestHeap, next: Address, name: Address) -> Address {
  node = heap.allocate(24, "node")
  heap.store_int(node + next_field, next)
  heap.store_int(node + name_field, name)
  node
}

fn push(edit heap: TestHeap, list: Address) {
  node = new_node(edit heap, heap.load_int(list), null)
  name = heap.allocate(5, "name") catch e {
    heap.free(node)
    fail e
  }

  heap.store_int(node + name_field, name)
  heap.store_int(list, node)
}

// Returns what a drill finds, once a parallel drill and a replay of each run have agreed with it.
// So no failure run may repeat a loss of the clean run.
fn found<E: Shown>(
  start: TestHeap,
  operation: pure fn(edit TestHeap) fails E,
  check: pure fn(edit TestHeap) -> Bool fails E,
) -> List<Text> {
  report = drilled_with_check(start, operation, (edit heap, _) => check(edit heap))
  expect report.findings == every_fault(report.allocations).flat_map(fault => {
    replay(start, fault, operation, (edit heap, _) => check(edit heap)).findings
  })

  lines_of(report.findings)
}

fn approve(edit _heap: TestHeap) -> Bool { true }

test "blocks that the roots reach aren't leaks" {
  start = rooted_start()
  report = drill(start.heap, (edit heap) => push(edit heap, start.list), (edit _, _) => true)
  expect "{report}" == "Drilled 2 of 2 allocations in 5 runs: no problems."
}

test "blocks that the roots reach aren't leaks, even if the check objects at once" {
  start = rooted_start()
  should_fail = each(false, true)
  report = drill(
    start.heap,
    (edit heap) => push(edit heap, start.list),
    (edit _, _) => if should_fail { fail oomdrill.OutOfMemory {} } else { false },
  )

  expect report.findings.map(finding => finding.problem.kind) == [Kind.broken_data; 5]
}

test "layouts do nothing without a root" {
  start = unrooted_start()
  expect found(start.heap, (edit heap) => push(edit heap, start.list), approve)
    == ["clean: leak node, lost 24 bytes in 1 block", "clean: leak name, lost 5 bytes in 1 block"]
}

fn lose_cycle(edit heap: TestHeap, start: Start) {
  first = new_node(edit heap, null, null)
  second = new_node(edit heap, first, null)
  heap.store_int(first + next_field, second)
  heap.store_int(start.node + number_field, first)
}

test "a cycle is a leak, even if a number holds its address" {
  start = rooted_start()
  report = drilled_from(start.heap, (edit heap) => lose_cycle(edit heap, start))
  expect lines_of(report.findings) == ["clean: leak node, lost 48 bytes in 2 blocks"]

  fault = each(Fault.once(2), :permanent(2))
  again =
    replay(start.heap, fault, (edit heap) => lose_cycle(edit heap, start), (edit _, _) => true)
  expect lines_of(again.findings) == ["{fault}: leak node, lost 24 bytes in 1 block"]
}

test "a cycle that the roots reach is followed once" {
  start = rooted_start()
  expect found(start.heap, (edit heap) => {
    heap.store_int(start.node + next_field, new_node(edit heap, start.node, null))
  }, approve) == []
}

test "a declared result covers only itself" {
  start = rooted_start()
  ended = replay(
    start.heap,
    :clean,
    (edit heap) => {
      heap.declare_result(new_node(edit heap, null, heap.allocate(5, "name")))
    },
    (edit _, _) => true,
  )

  expect ended.findings.map(finding => finding.problem.label) == ["name"]
}

// Stores a new block's address at an offset of a 40-byte root, and says whether that reaches it.
fn is_followed(fields: List<Field>, offset: Int) -> Bool {
  var start = TestHeap.new(64)
  holder = start.allocate(40, "holder")
  start.fill(holder, 40, 0)
  start.declare_root(holder)
  start.set_layout("holder", [:single(16)])
  start.set_layout("holder", fields)
  report = drill(
    start,
    (edit heap) => heap.store_int(holder + offset, heap.allocate(1, "held")),
    (edit _, _) => true,
  )

  not report.findings.any(finding => finding.problem.kind is :leak)
}

test is_followed {
  [:single(3)], 3                             => true
  [:single(32)], 32                           => true
  [:single(33), :single(Int.max_value())], 32 => false
  [:single(8)], 16                            => false
  [], 16                                      => false
  [:repeating(2, 10)], 2                      => true
  [:repeating(2, 10)], 32                     => true
  [:repeating(2, 10)], 16                     => false
  [:repeating(16, 8)], 8                      => false
  [:repeating(8, Int.max_value())], 8         => true
  [:repeating(Int.max_value(), Int.max_value())], 8 => false
}

test "a negative offset, or a step under 8, is refused" {
  (offset, step) = each((-1, 8), (0, 7), (0, 0), (0, -8))
  sim.allow_panics(1)
  expect tasks.isolated(() => {
    var heap = TestHeap.new(0)
    heap.set_layout("array", [if step == 8 { :single(offset) } else { :repeating(offset, step) }])
  }) fails _
}

test "a root has to be null or a live block's start" {
  start = rooted_start()
  expect found(start.heap, (edit heap) => {
    for address in [null, start.node + 8, 12_345] { heap.declare_root(address) }
  }, approve)
    == [
      "clean: bad_result node, declared offset 8 of a block of size 24",
      "clean: bad_result -, declared address 0x0000000000003039",
    ]
}

test "a root stays one when it's resized or declared as a result" {
  start = rooted_start()
  expect found(start.heap, (edit heap) => {
    heap.declare_result(start.list)
    push(edit heap, heap.resize(start.list, 16, "list"))
  }, approve) == []
}

test "the operation or the check may give the roots and the layouts" {
  is_in_check = each(false, true)
  report = drill(
    TestHeap.new(64),
    (edit heap) => {
      list = heap.allocate(8, "list")
      heap.store_int(list, null)
      if not is_in_check { describe_list(edit heap, list) }
      push(edit heap, list) catch _ {}
      list
    },
    (edit heap, list) => {
      if is_in_check { describe_list(edit heap, list else null) }
      true
    },
  )

  expect report.is_clean() and report.runs == 7
}

fn describe_list(edit heap: TestHeap, list: Address) {
  heap.declare_root(list)
  heap.set_layout("list", [:single(0)])
  heap.set_layout("node", [:single(next_field), :single(name_field)])
}

test "a run's roots and layouts don't carry into the next" {
  var start = unrooted_start()
  if each(false, true) {
    start.heap.declare_root(start.list)
    start.heap.set_layout("list", [])
  }

  expect found(start.heap, (edit heap) => {
    if heap.fault is :clean { describe_list(edit heap, start.list) }
    push(edit heap, start.list)
    heap.free(heap.allocate(1, "scratch"))
  }, approve).map(line => line.cut(',').0)
    == [
      "once(3): leak node",
      "once(3): leak name",
      "permanent(3): leak node",
      "permanent(3): leak name",
    ]
}

test "a duplicate and a replay's heap keep their roots and layouts" {
  start = unrooted_start()
  ended =
    replay(start.heap, :clean, (edit heap) => heap.declare_root(start.list), (edit _, _) => true)
  expect found(ended.heap.duplicate(), (edit heap) => push(edit heap, start.list), approve) == []
}

// What the two runs that fail allocation 2 each find.
fn at_second_failure(problems: List<Text>) -> List<Text> {
  problems.map(problem => "once(2): {problem}") + problems.map(problem => "permanent(2): {problem}")
}

// Links a node in before it has a name.
fn link_unnamed(edit heap: TestHeap, start: Start) -> Address {
  node = heap.allocate(24, "node")
  heap.store_int(node + next_field, start.node)
  heap.store_int(start.list, node)
  node
}

test "a single field that was never set is wild" {
  start = rooted_start()
  problems = found(start.heap, (edit heap) => {
    node = link_unnamed(edit heap, start)
    heap.store_int(node + name_field, heap.allocate(5, "name"))
  }, approve)

  expect problems == at_second_failure([
    "wild_pointer node, the field at offset 8 points to address 0xa5a5a5a5a5a5a5a5",
  ])
}

// Gives the node a new name, but stores an address that's this far from its start.
fn rename(offset: Int) -> List<Text> {
  start = rooted_start()
  found(start.heap, (edit heap) => {
    name = heap.allocate(5, "name")
    heap.free(start.name)
    heap.store_int(start.node + name_field, name + offset)
  }, approve)
}

test "a pointer reaches a block from its start to just past its end" {
  expect rename(each(0..=5)) == []
}

test "a pointer that's before a block's start, or more than just past its end, is wild" {
  offset = each(6, -1)
  expect rename(offset) == [
    "clean: wild_pointer node, the field at offset 8 points to offset {offset} of a block of size 5",
    "clean: leak name, lost 5 bytes in 1 block",
  ]
}

test "a pointer dangles if reading there would be a use after free" {
  start = rooted_start()
  offset = each(0, 6, -1)
  problems = found(start.heap, (edit heap) => {
    heap.free(start.name)
    heap.store_int(start.node + name_field, start.name + offset)
  }, approve)

  target = "offset {offset} of a freed block of size 5"
  expect problems == ["clean: dangling_pointer node, the field at offset 8 points to {target}"]
}

// Drills a root that has null, two slots of junk and two small numbers, with this layout.
fn wild_slots(fields: List<Field>) -> Text {
  var start = TestHeap.new(64)
  array = start.allocate(40, "array")
  for (offset, number) in [(0, null), (24, 7), (32, 9)] { start.store_int(array + offset, number) }
  start.declare_root(array)
  start.set_layout("array", fields)
  "{drill(start, (edit _) => {}, (edit _, _) => true)}"
}

test "junk is skipped in a repeating field, and a field that's named twice counts once" {
  expect wild_slots([:single(32), :repeating(0, 8), :repeating(8, 16), :single(32)]) == """
    Drilled 0 of 0 allocations in 1 run: 1 problem.

    wild pointer: "array", with no failure
      the field at offset 24 points to null + 7 (first of 2 times)
      replay :clean
    """
}

test "junk in a repeating field is wild if a single field names it too" {
  expect wild_slots([:repeating(0, 8), :single(16)])
    .contains("offset 16 points to address 0xa5a5a5a5a5a5a5a5 (first of 3 times)")
}

test "the fields of a block that isn't reached aren't judged" {
  start = rooted_start()
  expect found(start.heap, (edit heap) => heap.declare_result(heap.allocate(24, "node")), approve)
    == []
}

const cut_off_node = "cut_off node, lost 24 bytes in 1 block"
const cut_off_name = "cut_off name, lost 5 bytes in 1 block"

test "freeing a node that's still linked cuts off the rest" {
  start = rooted_start()
  problems = found(start.heap, (edit heap) => {
    node = link_unnamed(edit heap, start)
    heap.store_int(node + name_field, heap.allocate(5, "name")) catch e {
      heap.free(node)
      fail e
    }
  }, approve)

  expect problems == at_second_failure([
    "dangling_pointer list, the field at offset 0 points to offset 0 of a freed block of size 24",
    cut_off_name,
    cut_off_node,
  ])
}

test "blocks that the roots no longer reach are cut off, unless that run declares them" {
  var start = rooted_start()
  _ = start.heap.allocate(8, "spare")
  start.heap.declare_result(start.name)
  (result, root, expected) = each<(Address, Address, List<Text>)>(
    (null, null, ["clean: {cut_off_name}", "clean: {cut_off_node}"]),
    (start.node, null, ["clean: {cut_off_name}"]),
    (null, start.node, []),
  )

  expect expected == found(
    start.heap,
    (edit heap) => heap.store_int(start.list, null),
    (edit heap) => {
      heap.declare_result(result)
      heap.declare_root(root)
      true
    },
  )
}

test "freeing a root, or dropping its layout, cuts off what it reached" {
  start = rooted_start()
  should_free = each(false, true)
  problems = found(start.heap, (edit heap) => {
    if should_free { heap.free(start.list) } else { heap.set_layout("list", []) }
  }, approve)

  expect problems == ["clean: {cut_off_name}", "clean: {cut_off_node}"]
}

test "a resized block is cut off under its new label and size" {
  var start = TestHeap.new(4096)
  start.set_layout("vector", [:single(0)])
  start.set_layout("items", [:repeating(0, 8)])
  vector = start.allocate(8, "vector")
  items = start.allocate(32, "items")
  start.store_int(vector, items)
  start.store_int(items, start.allocate(5, "name"))
  start.declare_root(vector)

  label = each("items", "more items")
  start.set_layout(label, [:repeating(0, 8)])
  problems = found(start, (edit heap) => {
    moved = heap.resize(items, 64, label)
    heap.store_int(moved + 8, heap.allocate(5, "name"))
    heap.store_int(vector, moved)
  }, approve)

  expect problems == at_second_failure([
    "dangling_pointer vector, the field at offset 0 points to offset 0 of a freed block of size 32",
    cut_off_name,
    "cut_off {label}, lost 64 bytes in 1 block",
  ])
}

test "what the clean run declares doesn't excuse the later runs" {
  start = rooted_start()
  is_root = each(true, false)
  problems = found(start.heap, (edit heap) => {
    heap.store_int(start.list, null)
    heap.free(heap.allocate(8, "scratch"))
    if is_root {
      heap.declare_root(start.node)
    } else {
      for block in [start.node, start.name] { heap.declare_result(block) }
    }
  }, approve)

  expect problems == [
    "once(1): {cut_off_name}",
    "once(1): {cut_off_node}",
    "permanent(1): {cut_off_name}",
    "permanent(1): {cut_off_node}",
  ]
}

test "blocks that one replay cut off are spare in a drill of its heap" {
  start = rooted_start()
  ended =
    replay(start.heap, :clean, (edit heap) => heap.store_int(start.list, null), (edit _, _) => true)
  expect ended.findings.size == 2 and found(ended.heap, (edit _) => {}, approve) == []
}

test "the report counts the blocks that were cut off, and doesn't call them leaks" {
  var start = rooted_start()
  push(edit start.heap, start.list)
  report = drill(start.heap, (edit heap) => heap.store_int(start.list, null), (edit _, _) => true)
  expect "{report.groups()[1]}"
    == "cut off: \"node\", with no failure\n  lost 48 bytes in 2 blocks\n  replay :clean"
}

// Four nodes in a list, with a page between each two, so that a write to one leaves the others out
// of the run's walk. The last two point at each other, and a second root may point at the third.
fn spread_out_start(has_second_root: Bool) -> (TestHeap, List<Address>) {
  var heap = TestHeap.new(4096)
  heap.set_layout("node", [:single(next_field), :single(name_field)])
  nodes = List.filled_by(5, _ => {
    _ = heap.allocate(512, "spacer")
    new_node(edit heap, null, null)
  })

  for (from, to) in [(0, 1), (1, 2), (2, 3), (3, 2), (4, 2)] {
    heap.store_int(nodes[from], nodes[to])
  }

  heap.declare_root(nodes[0])
  if has_second_root { heap.declare_root(nodes[4]) }
  (heap, nodes)
}

test "a cycle that's cut off doesn't keep itself reached, even if the run wrote to it" {
  (start, nodes) = spread_out_start(false)
  written = each(1, 2, 3)
  problems = found(start, (edit heap) => {
    heap.store_int(nodes[0] + next_field, null)
    heap.store_int(nodes[written] + number_field, 1)
  }, approve)

  expect problems == ["clean: cut_off node, lost 72 bytes in 3 blocks"]
}

test "a pointer that the run didn't touch still reaches a block, or dangles" {
  (start, nodes) = spread_out_start(true)
  expect found(start, (edit heap) => heap.store_int(nodes[4] + next_field, null), approve) == []
  expect found(start, (edit heap) => heap.free(nodes[3]), approve) == [
    "clean: dangling_pointer node, the field at offset 0 points to offset 0 of a freed block of size 24",
  ]
}

test "a pointer that's wild at the start is judged by each run's blocks" {
  var (start, nodes) = spread_out_start(false)
  var trial = start.duplicate()
  start.store_int(nodes[3] + name_field, trial.allocate(5, "name"))
  expect found(start, (edit heap) => _ = heap.allocate(5, "name"), approve)
      .map(line => line.cut(',').0)
    == ["once(1): wild_pointer node", "permanent(1): wild_pointer node"]
}
