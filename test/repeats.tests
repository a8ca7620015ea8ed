// A failure run's losses are left out of a drill's report if they only repeat the clean run's.

import oomdrill { Address, Modes, Options, TestHeap, drill, null, replay }
import ./borrow { borrow }
import ./helpers { drilled, drilled_from, lines_of }

fn one_leak(fault: oomdrill.Fault, label: Str) -> Text {
  "{fault}: leak {label}, lost 8 bytes in 1 block"
}

fn lose(edit heap: TestHeap, label: Str, count: Size = 1) {
  for _ in 0..count { _ = heap.allocate(8, label) }
}

fn lose_log(edit heap: TestHeap) {
  lose(edit heap, "log")
  borrow(edit heap, "a")
  borrow(edit heap, "b")
}

test "a leak that needs no failure is reported once" {
  report = drilled(lose_log)
  expect lines_of(report.findings) == [one_leak(:clean, "log")]
  expect "{report}" == """
    Drilled 3 of 3 allocations in 7 runs: 1 problem.

    leak: "log", with no failure
      lost 8 bytes in 1 block
      replay :clean
    """
}

test "a replay shows a leak that a drill leaves out as a repeat" {
  again = replay(TestHeap.new(64), :once(2), lose_log, (edit _, _) => true)
  expect lines_of(again.findings) == [one_leak(:once(2), "log")]
}

test "a repeat may be smaller, in any mode and under a limit" {
  (modes, limit, runs) =
    each<(Modes, Size?, Int)>((:both, none, 7), (:both, 2, 5), (:once, none, 4), (:permanent, 2, 3))

  report = drilled((edit heap) => lose(edit heap, "item", 3), Options { modes, limit })
  expect lines_of(report.findings) == ["clean: leak item, lost 24 bytes in 3 blocks"]
  expect report.runs == runs and report.allocations == 3
}

test "thousands of repeats leave one finding" {
  set_time_limit(120s)
  report = drilled((edit heap) => lose(edit heap, "item", 2000))
  expect lines_of(report.findings) == ["clean: leak item, lost 16,000 bytes in 2,000 blocks"]
  expect report.runs == 4001
}

// Loses a log, and also the key if the value fails.
fn forget_key(edit heap: TestHeap, key_label: Str) {
  lose(edit heap, "log")
  key = heap.allocate(8, key_label)
  borrow(edit heap, "value")
  heap.free(key)
}

test "a recovery path's own leak stays" {
  report = drilled((edit heap) => forget_key(edit heap, "key"))
  expect report.groups().size == 2
  expect lines_of(report.findings)
    == [one_leak(:clean, "log"), one_leak(:once(3), "key"), one_leak(:permanent(3), "key")]
}

test "a finding with a new block stays whole" {
  expect lines_of(drilled((edit heap) => forget_key(edit heap, "log")).findings) == [
    one_leak(:clean, "log"),
    "once(3): leak log, lost 16 bytes in 2 blocks",
    "permanent(3): leak log, lost 16 bytes in 2 blocks",
  ]
}

test "a leak of another block stays, although its label and its size are the clean run's" {
  report = drilled((edit heap) => {
    first = heap.allocate(8, "buffer")
    lose(edit heap, "buffer")
    heap.free(first)
  })

  expect lines_of(report.findings)
    == [one_leak(:clean, "buffer"), one_leak(:once(2), "buffer"), one_leak(:permanent(2), "buffer")]
}

test "a recovery path's own leak stays, although it looks like a later one of the clean run" {
  report = drilled((edit heap) => {
    borrow(edit heap, "scratch") catch e {
      lose(edit heap, "message")
      fail e
    }

    borrow(edit heap, "row", 3)
    lose(edit heap, "message")
  })

  expect report.runs == 11
  expect lines_of(report.findings) == [one_leak(:clean, "message"), one_leak(:once(1), "message")]
}

test "a run that goes on tells a later leak again" {
  report = drilled((edit heap) => {
    borrow(edit heap, "a") catch _ {}
    lose(edit heap, "log")
  })

  expect report.runs == 5
  expect lines_of(report.findings) == [one_leak(:clean, "log"), one_leak(:once(1), "log")]
}

test "a run that goes on tells a later leak again, however many allocations it makes on the way" {
  extra = each(0, 1, 2, 3)
  report = drilled((edit heap) => {
    {
      borrow(edit heap, "a")
      borrow(edit heap, "b")
    } catch _ {
      borrow(edit heap, "fallback", extra)
    }

    lose(edit heap, "log")
  })

  expect lines_of(report.findings)
    == [one_leak(:clean, "log"), one_leak(:once(1), "log"), one_leak(:once(2), "log")]
}

test "a run that retries its failed allocation tells the clean run's leak again" {
  report = drilled((edit heap) => {
    for _ in 0..3 {
      lose(edit heap, "item") catch _ { lose(edit heap, "item") }
    }
  })

  expect lines_of(report.findings) == ["clean", "once(1)", "once(2)", "once(3)"].map(fault => {
    "{fault}: leak item, lost 24 bytes in 3 blocks"
  })
}

test "a block from before the failure is still itself if it's resized after it" {
  report = drilled((edit heap) => {
    log = heap.allocate(8, "log")
    borrow(edit heap, "a") catch _ {}
    _ = heap.resize(log, 16, "log")
  })

  expect report.runs == 7
  expect lines_of(report.findings) == ["clean: leak log, lost 16 bytes in 1 block"]
}

test "a block that a recovery path makes isn't taken for an earlier one of the clean run" {
  report = drilled((edit heap) => {
    text = heap.allocate(8, "text")
    borrow(edit heap, "a") catch _ {
      heap.free(text)
      lose(edit heap, "text")
    }
  })

  expect lines_of(report.findings) == [one_leak(:clean, "text"), one_leak(:once(2), "text")]
}

test "a recovery path's own leak stays, although it has fewer bytes than the clean run's" {
  (size, count) = each<(Size, Size)>((4, 1), (8, 2))
  report = drilled((edit heap) => {
    borrow(edit heap, "a") catch e {
      for _ in 0..count { _ = heap.allocate(size, "text") }
      fail e
    }

    lose(edit heap, "text")
    _ = heap.allocate(100, "text")
  })

  expect report.findings.map(finding => (finding.fault, finding.problem.count))
    == [(:clean, 2), (:once(1), count)]
}

// Resizes one block to each size in turn, and never frees it.
fn lose_resized(edit heap: TestHeap, sizes: [Size]) {
  var block = null
  for size in sizes { block = heap.resize(block, size, "items") }
}

test "a resized block is the same block" {
  report = drilled((edit heap) => lose_resized(edit heap, [8, 16, 32, 64]))
  expect lines_of(report.findings) == ["clean: leak items, lost 64 bytes in 1 block"]
}

test "losing more bytes of a resized block than the clean run did isn't a repeat" {
  expect lines_of(drilled((edit heap) => lose_resized(edit heap, [9, 8])).findings) == [
    one_leak(:clean, "items"),
    "once(2): leak items, lost 9 bytes in 1 block",
    "permanent(2): leak items, lost 9 bytes in 1 block",
  ]
}

test "losing a resized block under another label than the clean run did isn't a repeat" {
  report = drilled((edit heap) => _ = heap.resize(heap.allocate(8, "draft"), 8, "final"))
  expect lines_of(report.findings)
    == [one_leak(:clean, "final"), one_leak(:once(2), "draft"), one_leak(:permanent(2), "draft")]
}

test "a problem that isn't a loss is reported however often it repeats" {
  report = drill(TestHeap.new(64), lose_log, (edit _, _) => false)
  expect report.groups().size == 5
  expect lines_of(report.findings).map(line => line.cut(',').0) == [
    "clean: broken_data -",
    "clean: leak log",
    "once(1): broken_data -",
    "permanent(1): broken_data -",
    "once(2): broken_data -",
    "permanent(2): broken_data -",
    "once(3): broken_data -",
    "permanent(3): broken_data -",
  ]
}

test "a bad free is reported in each run, even under the label of a repeated leak" {
  report = drilled((edit heap) => {
    heap.free(heap.allocate(8, "log") + 1)
    borrow(edit heap, "a")
  })

  expect lines_of(report.findings).map(line => line.cut(',').0) == [
    "clean: interior_free log",
    "clean: leak log",
    "once(2): interior_free log",
    "permanent(2): interior_free log",
  ]
}

// A root with a pointer to each of some nodes.
fn list_of(count: Size) -> (TestHeap, Address) {
  var heap = TestHeap.new(256)
  heap.set_layout("list", [:repeating(0, 8)])
  list = heap.allocate(8 * count, "list")
  heap.declare_root(list)
  for slot in 0..count { heap.store_int(list + 8 * slot, heap.allocate(8, "node")) }
  (heap, list)
}

const cut_off_node = "cut_off node, lost 8 bytes in 1 block"

test "a block that's cut off with no failure is reported once" {
  (start, list) = list_of(1)
  report = drilled_from(start, (edit heap) => {
    heap.store_int(list, null)
    borrow(edit heap, "scratch")
  })

  expect report.runs == 3 and lines_of(report.findings) == ["clean: {cut_off_node}"]
}

test "a block that's cut off with no failure is reported once, even if it's resized" {
  (start, list) = list_of(1)
  report = drilled_from(start, (edit heap) => {
    node = heap.load_int(list)
    heap.store_int(list, null)
    _ = heap.resize(heap.resize(node, 8, "node"), 8, "node")
  })

  expect lines_of(report.findings) == ["clean: {cut_off_node}"]
}

// Takes the first node out of the list, and puts it back unless the allocation fails.
fn unlink_briefly(edit heap: TestHeap, list: Address) {
  node = heap.load_int(list)
  heap.store_int(list, null)
  borrow(edit heap, "scratch")
  heap.store_int(list, node)
}

const cut_off_by_failure: List<Text> = ["once(1): {cut_off_node}", "permanent(1): {cut_off_node}"]

test "a block that only a failure cuts off is reported in each such run" {
  (start, list) = list_of(1)
  report = drilled_from(start, (edit heap) => unlink_briefly(edit heap, list))
  expect lines_of(report.findings) == cut_off_by_failure
}

test "a block that a failure cuts off is reported, even if the clean run cuts off another like it" {
  (start, list) = list_of(2)
  report = drilled_from(start, (edit heap) => {
    unlink_briefly(edit heap, list)
    heap.store_int(list + 8, null)
  })

  expect lines_of(report.findings) == ["clean: {cut_off_node}"] + cut_off_by_failure
}

test "a block that a failure cuts off is reported, even if the clean run leaks another like it" {
  (start, list) = list_of(1)
  report = drilled_from(start, (edit heap) => {
    unlink_briefly(edit heap, list)
    lose(edit heap, "node")
  })

  expect lines_of(report.findings) == [one_leak(:clean, "node")] + cut_off_by_failure
}
