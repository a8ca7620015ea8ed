// The runs of a drill so far, and what they found.

part proofs/history

import parallel
import ./fault { Fault, Options, planned_faults }
import ./finding { Finding, findings_in, findings_of }
import ./heap { TestHeap }
import ./repeats { CleanLosses, is_repeat, new_findings_in }
import ./report { Report }
import ./run { CleanRun }

// The heap as a run got it, and as the run left it. `clean` is the heap as the clean run left it,
// or none if this is that run.
spec data Run { before: TestHeap, after: TestHeap, clean: TestHeap? }

internal type History {
  run_count: Int = 0,
  findings: List<Finding> = [],
  pages_restored: Int = 0,
  runs: ProofOnly<List<Run>> = proof_only([]),
}
  claim @run_count == @runs.size
  claim @findings == @runs.flat_map(each => new_findings_in(each.after, each.clean))
  claim every each in @runs {
    each.before.is_at_checkpoint()
      and each.after.has_reported_all_losses()
      and each.after.has_reported_bad_pointers()
  }

internal spec fn History.faults(self) -> [Fault] { @runs.map(each => each.after.fault) }

// No operation or check swapped its heap for that of another run. No call on a heap does that, and
// most swaps panic (README.md).
internal spec fn History.has_no_swaps(self) -> Bool {
  every each in @runs { each.after.has_checkpoint_of(each.before) }
}

internal spec fn History.began_at_checkpoint_of(self, heap: TestHeap) -> Bool {
  every each in @runs { each.before.has_checkpoint_of(heap) }
}

internal spec fn History.was_compared_with(self, clean: CleanRun) -> Bool {
  every each in @runs { identical(each.clean, some(clean.losses.clean)) }
}

// This is what a drill has to do, and the report that it has to give.
internal spec fn History.is_drill_of(
  self,
  start: TestHeap,
  options: Options,
  report: Report,
) -> Bool {
  clean = @runs.first() else return false

  // It makes the clean run, and then each planned one, once and in order.
  @faults() == [Fault.clean] + planned_faults(clean.after.log.requests.size, options)
    // Each starts from the heap that was passed in.
    and (not @has_no_swaps() or every each in @runs { each.before.starts_like(start) })
    // The report has each problem of each run, under that run's fault, and nothing else. It leaves
    // out just those of the later runs that repeat the clean run's losses.
    and clean.clean is none
    and (every each in @runs[1..] { identical(each.clean, some(clean.after)) })
    and report.findings == @findings
    and report.runs == @runs.size
    and report.allocations == clean.after.log.requests.size
    and report.drilled == min(report.allocations, options.limit else report.allocations)
}

// Makes the clean run, and also returns what that tells the others.
internal fn History.begin<R: Owned, E: Shown>(
  edit heap: TestHeap,
  operation: fn(edit TestHeap) -> R fails E,
  check: fn(edit TestHeap, R?) -> Bool fails E,
) -> (History, CleanRun) {
  proved require heap.is_at_checkpoint()
  claim result.0.runs.size == 1
    and identical(result.0.runs[0], Run { before: old heap, after: heap, clean: none })
  claim identical(result.1.losses.clean, heap) and result.1.requests == heap.log.requests
  claim heap.fault is :clean

  spec before = heap
  outcome = run.run(edit heap, :clean, :clean_run, operation, check)
  history = History {
    run_count: 1,
    findings: findings_of(heap),
    runs: proof_only([Run { before, after: heap, clean: none }]),
  }

  losses = CleanLosses.of(heap, outcome.losses)
  (history, CleanRun { requests: heap.log.requests, losses, failure: take outcome.failure })
}

// Makes a run for each fault, with a restore before it.
internal fn History.of_runs<R: Owned, E: Shown>(
  edit heap: TestHeap,
  faults: [Fault],
  clean: CleanRun,
  operation: fn(edit TestHeap) -> R fails E,
  check: fn(edit TestHeap, R?) -> Bool fails E,
) -> History {
  claim result.faults() == faults and result.was_compared_with(clean)
  claim if result.has_no_swaps() { result.began_at_checkpoint_of(old heap) }

  var history = History {}
  for done, fault in faults {
    invariant history.faults() == faults[..done] and history.was_compared_with(clean)
    invariant if history.has_no_swaps() {
      history.began_at_checkpoint_of(old heap) and heap.has_checkpoint_of(old heap)
    }

    history.pages_restored += heap.restore()
    history.add_run(edit heap, fault, clean, operation, check)
  }

  history
}

// Later runs take longer, so it takes several batches for each core to keep them all busy.
const most_batches = 64

// The closures may take far longer than any copy of the heap, so the runs are always shared out.
const fewest_batches = 8

// Copying this much takes about as long as a short run.
const bytes_copied_per_run = 16_384

// Each batch copies the heap, so it should have enough runs to pay for that.
fn runs_per_batch(heap: TestHeap, runs: Size) -> Size {
  // No batch has more than an eighth of the runs, rounded up, however large the heap is.
  claim 1 <= result <= max(1, runs.ceil_div(8))

  // The heap is copied more than 8 times only if that costs each run of a batch under 16 KiB.
  claim runs <= 8 * result or heap.copy_cost() < result * 16_384

  worth_a_copy = max(runs.ceil_div(most_batches), 16 + heap.copy_cost() / bytes_copied_per_run)
  min(worth_a_copy, max(1, runs.ceil_div(fewest_batches)))
}

// Makes the same runs as `of_runs`, in batches that the cores share. `heap` is as the clean run
// left it.
internal fn History.of_parallel_runs<R: Owned, E: Shown>(
  heap: TestHeap,
  faults: [Fault],
  clean: CleanRun,
  operation: pure fn(edit TestHeap) -> R fails E,
  check: pure fn(edit TestHeap, R?) -> Bool fails E,
) -> History {
  claim result.faults() == faults and result.was_compared_with(clean)
  claim if result.has_no_swaps() { result.began_at_checkpoint_of(heap) }

  batch_size = runs_per_batch(heap, faults.size)
  batches = parallel.filled_by(faults.size.ceil_div(batch_size), number => {
    start = number * batch_size
    end = min(start + batch_size, faults.size)
    History.of_batch(heap, faults, start, end, clean, operation, check)
  })

  prove every number, batch in batches {
    batch.faults() == faults[number * batch_size..min((number + 1) * batch_size, faults.size)]
  }

  prove every batch in batches {
    if batch.has_no_swaps() { batch.began_at_checkpoint_of(heap) }
  }

  prove every batch in batches { batch.was_compared_with(clean) }

  var history = History {}
  history.findings.reserve_exact(batches.sum(batch => batch.findings.size))
  for done, batch in take batches {
    invariant history.faults() == faults[..min(done * batch_size, faults.size)]
    invariant history.was_compared_with(clean)
    invariant if history.has_no_swaps() { history.began_at_checkpoint_of(heap) }

    history.append(batch)
  }

  history
}

fn History.of_batch<R: Owned, E: Shown>(
  heap: TestHeap,
  faults: [Fault],
  start: Size,
  end: Size,
  clean: CleanRun,
  operation: fn(edit TestHeap) -> R fails E,
  check: fn(edit TestHeap, R?) -> Bool fails E,
) -> History {
  require start <= end <= faults.size
  claim result.faults() == faults[start..end] and result.was_compared_with(clean)
  claim if result.has_no_swaps() { result.began_at_checkpoint_of(heap) }

  // This copy is as large as the clean run left it, so its lists seldom have to grow.
  var own = heap.duplicate()

  // A serial drill restores once between each two runs, so each of those is counted just once.
  if start > 0 { _ = own.restore() }
  var history = History.of_runs(edit own, faults[start..end], clean, operation, check)
  if end < faults.size { history.pages_restored += own.restore() }
  history
}

fn History.add_run<R: Owned, E: Shown>(
  edit self,
  edit heap: TestHeap,
  fault: Fault,
  clean: CleanRun,
  operation: fn(edit TestHeap) -> R fails E,
  check: fn(edit TestHeap, R?) -> Bool fails E,
) {
  proved require heap.is_at_checkpoint()
  claim identical(
    @runs,
    old @runs + [Run { before: old heap, after: heap, clean: some(clean.losses.clean) }],
  )
  claim heap.fault == fault

  spec before = heap
  outcome = run.run(edit heap, fault, :failure_run(clean), operation, check)
  @findings.append(clean.losses.new_findings(heap, outcome.losses))
  @run_count += 1
  @runs = proof_only(@runs + [Run { before, after: heap, clean: some(clean.losses.clean) }])
}

internal fn History.append(edit self, take later: History) {
  claim identical(@runs, old @runs + later.runs)

  @runs = proof_only(@runs + later.runs)
  @run_count += later.run_count
  @pages_restored += later.pages_restored
  @findings.append(take later.findings)
}

internal fn History.into_report(take self, take clean: CleanRun, options: Options) -> Report {
  allocations = clean.requests.size
  Report {
    allocations,
    drilled: options.drilled_count(allocations),
    runs: @run_count,
    pages_restored: @pages_restored,
    findings: take @findings,
    clean_failure: take clean.failure,
  }
}
