import sim

fn summary(findings: [Finding]) -> List<Text> {
  findings.map(finding => {
    problem = finding.problem
    "{finding.fault} {finding.failed_label else "-"}: {problem.kind} {problem.label else "-"}"
  })
}

// Frees nothing if the second allocation fails.
fn leaky_pair(edit heap: TestHeap) {
  first = heap.allocate(8, "first")
  second = heap.allocate(16, "second")
  heap.declare_result(first)
  heap.declare_result(second)
}

fn accept<R>(edit _heap: TestHeap, _result: R?) -> Bool { true }

test "a fault fails just one allocation, or all from there on" {
  (fault, expected) =
    each((Fault.clean, "++++"), (Fault.once(2), "+-++"), (Fault.permanent(2), "+---"))

  var seen = ""
  _ = replay(TestHeap.new(64), fault, (edit heap) => {
    for _ in 0..4 {
      address = heap.allocate(1, "byte") catch _ { null }
      seen.add(if address == null { "-" } else { "+" })
    }
  }, accept)

  expect seen == expected
}

test "a leak names its block and the allocation that failed" {
  found = replay(TestHeap.new(64), :once(2), leaky_pair, accept)
  expect summary(found.findings) == ["once(2) second: leak first"]
  expect found.findings[0].problem.detail == "lost 8 bytes in 1 block" and found.heap.used == 8
}

test "earlier blocks and declared results aren't leaks, even if they're resized" {
  var start = TestHeap.new(256)
  _ = start.allocate(8, "untouched")
  earlier = start.allocate(8, "earlier")
  found = replay(start, each(Fault.clean, :once(1), :once(2), :once(3)), (edit heap) => {
    _ = heap.resize(earlier, 16, "earlier")
    result = heap.allocate(8, "result")
    heap.declare_result(result)
    _ = heap.resize(result, 16, "result")
  }, accept)

  expect found.findings == []
}

test "resizing doesn't excuse a leak" {
  found = replay(
    TestHeap.new(64),
    :clean,
    (edit heap) => heap.allocate(8, "small"),
    (edit heap, result) => { heap.resize(result else null, 16, "large") != null },
  )

  expect summary(found.findings) == ["clean -: leak large"]
}

test "the check may declare a result or free it" {
  should_free = each(false, true)
  found = replay(
    TestHeap.new(64),
    :clean,
    (edit heap) => heap.allocate(8, "result"),
    (edit heap, result) => {
      address = result else return false
      if should_free { heap.free(address) } else { heap.declare_result(address) }
      true
    },
  )

  expect found.findings == []
}

test "the check's own allocations don't fail, and aren't leaks" {
  found = replay(TestHeap.new(64), :permanent(1), leaky_pair, (edit heap, _) => {
    heap.allocate(8, "scratch") != null
  })

  expect found.findings == []
}

test "a result has to be a live block" {
  found = replay(TestHeap.new(64), :clean, (edit heap) => {
    address = heap.allocate(8, "result")
    heap.free(address)
    for declared in [address, null, 12_345] { heap.declare_result(declared) }
  }, accept)

  expect summary(found.findings) == ["clean -: bad_result result", "clean -: bad_result -"]
}

data Unsorted { position: Int }

test "a check objects by returning false, or by failing" {
  start = TestHeap.new(64)
  refused = replay(start, :once(1), leaky_pair, (edit _, result) => result is not none)
  expect summary(refused.findings) == ["once(1) first: broken_data -"]
  expect refused.findings[0].problem.detail == "it returned false, after the operation failed"

  failed = replay(start, :clean, leaky_pair, (edit _, _) => fail Unsorted { position: 3 })
  expect failed.findings[0].problem.detail
    == "it failed (Unsorted \{ position: 3 }), after the operation succeeded"
}

test "catching a bad access doesn't hide it" {
  found = replay(TestHeap.new(64), :clean, (edit heap) => heap.load8(null) catch _ { 0 }, accept)
  expect summary(found.findings) == ["clean -: wild_access -"]
}

test "a mistake in the setup is reported with the clean run" {
  var start = TestHeap.new(64)
  start.free(1)
  findings = replay(start, :clean, leaky_pair, accept).findings
  expect findings.map(finding => finding.problem.stage) == [:setup]
  expect replay(start, :once(1), leaky_pair, accept).findings == []
}

test "a mistake in the setup is still reported if a replay with a failure came between" {
  var start = TestHeap.new(64)
  start.free(1)
  after_failure = replay(start, :once(1), leaky_pair, accept).heap
  report = drill(after_failure, (edit _) => {}, accept)
  expect summary(report.findings) == ["clean -: wild_free -"]
}

// Returns the fault of each run, as the operation saw it.
fn faults_tried(allocations: Size, options: Options) -> List<Fault> {
  var faults = List<Fault>()
  report = drill(TestHeap.new(64), (edit heap) => {
    faults.push(heap.fault)
    for _ in 0..allocations { heap.free(heap.allocate(8, "scratch")) }
  }, accept, options)

  expect report.is_clean() and report.allocations == allocations and report.runs == faults.size
  faults
}

test faults_tried {
  0, Options {}                    => [:clean]
  2, Options {}                    => [:clean, :once(1), :permanent(1), :once(2), :permanent(2)]
  2, Options { modes: :once }      => [:clean, :once(1), :once(2)]
  2, Options { modes: :permanent } => [:clean, :permanent(1), :permanent(2)]
  2, Options { limit: 1 }          => [:clean, :once(1), :permanent(1)]
  2, Options { limit: 0 }          => [:clean]
  1, Options { limit: 9 }          => [:clean, :once(1), :permanent(1)]
}

test "only a permanent failure reaches a fallback's own recovery path" {
  report = drill(TestHeap.new(64), (edit heap) => {
    lock = heap.allocate(1, "lock")
    buffer = heap.allocate(32, "large") catch _ { heap.allocate(4, "small") }
    heap.free(buffer)
    heap.free(lock)
  }, accept)

  expect summary(report.findings) == ["permanent(2) large: leak lock"]
}

test "each run starts with the bytes and the blocks that were passed in" {
  var start = TestHeap.new(1 << 20)
  large = start.allocate(500_000, "large")
  doomed = start.allocate(8, "doomed")
  start.store_int(large + 300_000, 7)
  report = drill(start, (edit heap) => {
    expect heap.used == 500_008 and heap.load_int(large + 300_000) == 7
    heap.store_int(large + 300_000, 8)
    heap.free(doomed)
    for _ in 0..50 { heap.free(heap.allocate(20_000, "scratch")) }
  }, accept)

  expect report.is_clean() and report.runs == 101 and report.pages_restored == 100
}

test "a single finding is enough for a report not to be clean" {
  report = drill(TestHeap.new(64), leaky_pair, accept, Options { modes: :once })
  expect report.findings.size == 1 and not report.is_clean()
}

test "a heap that's too small for the clean run doesn't pass quietly" {
  report = drill(TestHeap.new(4), leaky_pair, accept)
  expect summary(report.findings) == ["clean -: heap_full first"]
}

test "an operation that stops allocating after its first run is reported" {
  var is_cached = false
  report = drill(
    TestHeap.new(64),
    (edit heap) => {
      if not is_cached { heap.free(heap.allocate(8, "entry")) }
      is_cached = true
    },
    accept,
    Options { modes: :once },
  )

  expect summary(report.findings) == ["once(1) -: not_repeatable -"]
}

test "an operation that allocates under another label after its first run is reported" {
  var label = "cold"
  report = drill(
    TestHeap.new(64),
    (edit heap) => {
      heap.free(heap.allocate(8, label))
      label = "warm"
    },
    accept,
    Options { modes: :once },
  )

  expect summary(report.findings) == ["once(1) warm: not_repeatable -"]
}

test "an operation that asks for other sizes after its first run is reported" {
  var is_cached = false
  report = drill(
    TestHeap.new(256),
    (edit heap) => {
      if is_cached {
        for _ in 0..2 { heap.free(heap.allocate(8, "buffer")) }
        return
      }

      // Only the clean run comes here, so no run shows that this can leak `small`.
      is_cached = true
      small = heap.allocate(8, "buffer")
      heap.free(heap.allocate(100, "buffer"))
      heap.free(small)
    },
    accept,
    Options { modes: :once },
  )

  expect summary(report.findings) == ["once(2) buffer: not_repeatable -"]
}

data Ask { size: Size, label: Text }

// The last two sizes don't fit, and are alike in their low 32 bits.
fn any_ask() -> Ask {
  Ask { size: [0, 1, 8, 1 << 32, 1 << 33][Sim.below(5)], label: ["a", "b"][Sim.below(2)] }
}

test "a run is reported just if it strays from the clean one by its failure" (_round: u8) {
  clean = List.filled_by(Sim.below(6), _ => any_ask())
  later = List.filled_by(Sim.below(7), at => {
    if at < clean.size and Sim.below(4) > 0 { clean[at] } else { any_ask() }
  })

  is_resize = each(false, true)
  report = drill(TestHeap.new(64), (edit heap) => {
    var block = null
    for ask in if heap.fault is :clean { clean } else { later } {
      block = (if is_resize {
        heap.resize(block, ask.size, ask.label)
      } else {
        heap.allocate(ask.size, ask.label)
      }) catch _ {
        block
      }
    }
  }, accept)

  var expected = List<Fault>()
  for number in 1..=clean.size {
    if later.first_items(number) != clean[..number] {
      expected.extend([:once(number), :permanent(number)])
    }
  }

  strays = report.findings.filter(finding => finding.problem.kind is :not_repeatable)
  expect strays.map(finding => finding.fault) == expected
}

test "a replay's leaks count as earlier blocks in a drill of its heap" {
  var heap = replay(TestHeap.new(64), :once(2), (edit heap) => {
    leaked = heap.allocate(8, "leaked")
    _ = heap.allocate(8, "refused") catch _ { null }
    leaked
  }, accept).heap

  expect drill(heap, (edit _) => {}, accept).is_clean()
}

test "the report groups problems by the labels involved" {
  report = drill(
    TestHeap.new(256),
    (edit heap) => {
      heap.declare_result(heap.allocate(8, "header"))
      for _ in 0..3 {
        name = heap.allocate(5, "name")
        entry = heap.allocate(8, "entry")
        heap.declare_result(name)
        heap.declare_result(entry)
      }
    },
    (edit heap, result) => {
      if heap.used == 0 and result is none {
        for _ in 0..2 { heap.free(16) }
      }

      true
    },
  )

  expect report.groups().map(group => group.faults) == [
    [:once(1), :permanent(1)],
    [:once(3), :permanent(3), :once(5), :permanent(5), :once(7), :permanent(7)],
  ]

  expect "{report}" == """
    Drilled 7 of 7 allocations in 15 runs: 2 problems.

    wild free, when "header" fails
      in the check: freed null + 16 (first of 2 times)
      replay :once(1) (first of 2 runs)

    leak: "name", when "entry" fails
      lost 5 bytes in 1 block
      replay :once(3) (first of 6 runs)
    """
}

test "leaks of one label are kept apart if different allocations cause them" {
  report = drill(TestHeap.new(64), (edit heap) => {
    // The clean run frees this lock and loses another, so the failure runs don't repeat its leak.
    lock = heap.allocate(8, "lock")
    heap.free(heap.allocate(8, "key"))
    heap.free(heap.allocate(8, "value"))
    _ = heap.allocate(8, "lock") catch _ { null }
    heap.free(lock)
  }, accept)

  expect report.groups().map(group => group.first.failed_label) == [none, "key", "value"]
  expect "{report.groups()[0]}"
    == "leak: \"lock\", with no failure\n  lost 8 bytes in 1 block\n  replay :clean"
}

test "a run counts once in a group, even if its operation and its check both had the problem" {
  report = drill(
    TestHeap.new(64),
    (edit heap) => heap.free(1),
    (edit heap, _) => {
      heap.free(1)
      true
    },
  )

  expect report.findings.size == 2 and report.groups().map(group => group.faults) == [[:clean]]
}

test "the report counts a lone problem, and says if it's the setup's" {
  var start = TestHeap.new(64)
  start.free(1)
  expect "{drill(start, (edit _) => {}, accept)}" == """
    Drilled 0 of 0 allocations in 1 run: 1 problem.

    wild free, with no failure
      in the setup: freed null + 1
      replay :clean
    """
}

test "the report says how much a limit left out" {
  report = drill(TestHeap.new(64), leaky_pair, accept, Options { limit: 1 })
  expect "{report}" == "Drilled 1 of 2 allocations in 3 runs: no problems."
}

test "retrying a refused allocation doesn't make the heap's records grow" {
  found = replay(TestHeap.new(64), :permanent(1), (edit heap) => {
    for _ in 0..1000 {
      _ = heap.allocate(8, "retry") catch _ { null }
    }
  }, accept)

  expect found.heap.log.requests.size == 1 and found.heap.used == 0
}
