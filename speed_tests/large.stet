// Large drills, each with the time that it may take. test/speed.sh runs this.

import oomdrill { Address, Options, Report, TestHeap, null }
import ../test/borrow { borrow }

data Wrong { name: Text }

// Fails unless the drill is done in time, and its report begins with this line.
fn expect_drill(name: Str, limit: Duration, headline: Str, drill: fn() -> Report) -> Report {
  began = Clock.monotonic()
  report = drill()
  time = Clock.monotonic() - began
  line = "{report}".lines()[0]
  Console.print("{name}: {line} That took {time}, and may take {limit}.")
  if line != headline or time > limit { fail Wrong { name } }
  report
}

// Leaks 5 million strings, or stops at a failure and leaks one more.
fn load_strings(edit heap: TestHeap) {
  for _ in 0..5_000_000 {
    _ = heap.allocate(8, "string") catch e {
      _ = heap.allocate(32, "string")
      fail e
    }
  }
}

fn drill_under_a_limit() {
  report = expect_drill(
    "leaked strings",
    5s,
    "Drilled 5,000 of 5,000,000 allocations in 10,001 runs: 2 problems.",
    () => oomdrill.drill(TestHeap.new(1 << 30), load_strings, (edit _, _) => true, Options {
      limit: 5000,
    }),
  )

  if report.findings.size != 5001 { fail Wrong { name: "the count of findings" } }
}

// Builds 400 KB of text, with a resize for each line.
fn append_lines(edit heap: TestHeap) {
  var text = null
  for line in 0..5000 {
    text = heap.resize(text, (line + 1) * 80, "text") catch e {
      heap.free(text)
      fail e
    }

    heap.fill(text + line * 80, 80, 'x')
  }

  heap.free(text)
}

fn drill_resizes() {
  _ = expect_drill(
    "a growing buffer",
    10s,
    "Drilled 5,000 of 5,000 allocations in 10,001 runs: no problems.",
    () => oomdrill.drill(TestHeap.new(1 << 20), append_lines, (edit _, _) => true),
  )
}

fn drill_beside_freed_blocks() {
  var start = TestHeap.new(1 << 20)
  buffer = start.allocate(4096, "buffer")
  start.declare_root(buffer)
  borrow(edit start, "scratch", 5_000_000)

  // This drill pays just README.md's price, which depends on the speed of the machine's memory.
  began = Clock.monotonic()
  _ = drill_filling(start, buffer, 2048, sets_layout: false)
  limit = max(5s, (Clock.monotonic() - began) * 2)

  headline = "Drilled 5,000 of 5,000 allocations in 10,001 runs: no problems."
  _ = expect_drill(
    "a filled root",
    limit,
    headline,
    () => drill_filling(start, buffer, 4096, sets_layout: false),
  )
  _ = expect_drill(
    "a new layout",
    limit,
    headline,
    () => drill_filling(start, buffer, 8, sets_layout: true),
  )
}

fn drill_filling(start: TestHeap, buffer: Address, count: Size, sets_layout: Bool) -> Report {
  oomdrill.drill(
    start,
    (edit heap) => {
      heap.fill(buffer, count, 0)
      if sets_layout { heap.set_layout("scratch", [:single(0)]) }
      borrow(edit heap, "scratch", 5000)
    },
    (edit _, _) => true,
  )
}

fn main() {
  drill_under_a_limit()
  drill_resizes()
  drill_beside_freed_blocks()
}
