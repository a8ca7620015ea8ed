// Large drills, each with the time that it may take. test/speed.sh runs this.

import oomdrill { Options, Report, TestHeap, null }

data Wrong { name: Text }

// Fails unless the drill is done in time, and its report begins with this line.
fn expect_drill(name: Str, limit: Duration, headline: Str, drill: fn() -> Report) -> Report {
  began = Clock.monotonic()
  report = drill()
  time = Clock.monotonic() - began
  line = "{report}".lines()[0]
  Console.print("{name}: {line} That took {time}, and may take {limit}.")
  if line != headline or time > limit { fail Wrong { name } }
  report
}

// Leaks 5 million strings, or stops at a failure and leaks one more.
fn load_strings(edit heap: TestHeap) {
  for _ in 0..5_000_000 {
    _ = heap.allocate(8, "string") catch e {
      _ = heap.allocate(32, "string")
      fail e
    }
  }
}

fn drill_under_a_limit() {
  report = expect_drill(
    "leaked strings",
    5s,
    "Drilled 5,000 of 5,000,000 allocations in 10,001 runs: 2 problems.",
    () => oomdrill.drill(TestHeap.new(1 << 30), load_strings, (edit _, _) => true, Options {
      limit: 5000,
    }),
  )

  if report.findings.size != 5001 { fail Wrong { name: "the count of findings" } }
}

// Builds 400 KB of text, with a resize for each line.
fn append_lines(edit heap: TestHeap) {
  var text = null
  for line in 0..5000 {
    text = heap.resize(text, (line + 1) * 80, "text") catch e {
      heap.free(text)
      fail e
    }

    heap.fill(text + line * 80, 80, 'x')
  }

  heap.free(text)
}

fn drill_resizes() {
  _ = expect_drill(
    "a growing buffer",
    10s,
    "Drilled 5,000 of 5,000 allocations in 10,001 runs: no problems.",
    () => oomdrill.drill(TestHeap.new(1 << 20), append_lines, (edit _, _) => true),
  )
}

// The operation fills a root, or just its first word and sets a layout.
fn drill_beside_freed_blocks(sets_layout: Bool) {
  var start = TestHeap.new(1 << 20)
  buffer = start.allocate(4096, "buffer")
  start.declare_root(buffer)
  borrow(edit start, 5_000_000)

  _ = expect_drill(
    if sets_layout { "a new layout" } else { "a filled root" },
    5s,
    "Drilled 5,000 of 5,000 allocations in 10,001 runs: no problems.",
    () => oomdrill.drill(
      start,
      (edit heap) => {
        heap.fill(buffer, if sets_layout { 8 } else { 4096 }, 0)
        if sets_layout { heap.set_layout("scratch", [:single(0)]) }
        borrow(edit heap, 5000)
      },
      (edit _, _) => true,
    ),
  )
}

fn borrow(edit heap: TestHeap, count: Size) {
  for _ in 0..count { heap.free(heap.allocate(8, "scratch")) }
}

fn main() {
  drill_under_a_limit()
  drill_resizes()
  for sets_layout in [false, true] { drill_beside_freed_blocks(sets_layout) }
}
