// Large drills, each with the time that it may take. test/speed.sh runs this.

import oomdrill { Options, Report, TestHeap }

data Wrong { name: Text }

// Fails unless the drill is done in time, and its report begins with this line.
fn expect_drill(name: Str, limit: Duration, headline: Str, drill: fn() -> Report) -> Report {
  began = Clock.monotonic()
  report = drill()
  time = Clock.monotonic() - began
  line = "{report}".lines()[0]
  Console.print("{name}: {line} That took {time}, and may take {limit}.")
  if line != headline or time > limit { fail Wrong { name } }
  report
}

// Leaks 5 million strings, or stops at a failure and leaks one more.
fn load_strings(edit heap: TestHeap) {
  for _ in 0..5_000_000 {
    _ = heap.allocate(8, "string") catch e {
      _ = heap.allocate(32, "string")
      fail e
    }
  }
}

fn drill_under_a_limit() {
  report = expect_drill(
    "leaked strings",
    5s,
    "Drilled 5,000 of 5,000,000 allocations in 10,001 runs: 2 problems.",
    () => oomdrill.drill(TestHeap.new(1 << 30), load_strings, (edit _, _) => true, Options {
      limit: 5000,
    }),
  )

  if report.findings.size != 5001 { fail Wrong { name: "the count of findings" } }
}

fn main() { drill_under_a_limit() }
