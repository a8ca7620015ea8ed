// Drills generated programs, and compares the findings with those of a plain model, which has no
// addresses, pages or restores, and works each run out from nothing.

import oomdrill { Address, Fault, Finding, Kind, Options, TestHeap, drill, null, replay }
import ./helpers { drilled_with_check, every_fault }

// A program keeps its pointers in three slots. At the start, the first two hold earlier blocks.
type Slot = Int where 0 <= it <= 2
type Label = red | green

type Action = allocate(Label) | resize(Label) | free | free_inside | declare | write(u8) | give_up

// An action that's `only_in_recovery` is skipped until some allocation has failed.
data Step { action: Action, slot: Slot, only_in_recovery: Bool }
type Program = List<Step> where it.size <= 24

// Blocks are large, so that a few frees make the heap compact. A write goes to a block's last byte.
const block_size = 3000
const last_byte = block_size - 1

data GaveUp {}

fn starting_heap() -> (TestHeap, [Address; 3]) {
  var heap = TestHeap.new(30 * block_size)
  slots = [
    heap.allocate(block_size, "earlier") catch _ { null },
    heap.allocate(block_size, "guarded") catch _ { null },
    null,
  ]
  (heap, slots)
}

fn execute(edit heap: TestHeap, program: Program, starting_slots: [Address; 3]) {
  var slots = starting_slots, is_recovering = false
  for step in program {
    if step.only_in_recovery and not is_recovering { continue }
    address = slots[step.slot]
    {
      match step.action {
        :allocate(label) => slots[step.slot] = heap.allocate(block_size, label.name)
        :resize(label) => slots[step.slot] = heap.resize(address, block_size, label.name)
        :free => heap.free(address)
        :free_inside => heap.free(address + 1)
        :declare => heap.declare_result(address)
        :write(byte) => heap.store8(address + last_byte, byte)
        :give_up => fail GaveUp {}
      }
    } catch oomdrill.OutOfMemory(_) {
      is_recovering = true
    }
  }
}

// The check of every program: a failed operation has to leave the guarded block alone.
fn is_sound(edit heap: TestHeap, guarded: Address, has_succeeded: Bool) -> Bool {
  has_succeeded or heap.load8(guarded + last_byte) == oomdrill.junk
}

// The model.

// `number` is that of the allocation that first made the block, or 0 for an earlier block.
data PlainBlock {
  label: Text,
  is_excused: Bool,
  number: Int = 0,
  is_freed: Bool = false,
  is_changed: Bool = false,
}

data PlainRun {
  blocks: List<PlainBlock>,
  requests: List<Text> = [],
  problems: List<(Kind, Text?)> = [],
}

fn plain_run(program: Program, should_fail: fn(Int) -> Bool) -> PlainRun {
  var run = PlainRun {
    blocks: ["earlier", "guarded"].map(label => PlainBlock { label, is_excused: true }),
  }

  if not run.operate(program, should_fail) {
    if run.blocks[1].is_freed { run.problems.push((:use_after_free, "guarded")) }
    if run.blocks[1].is_freed or run.blocks[1].is_changed {
      run.problems.push((:broken_data, none))
    }
  }

  for block in run.leaked() { run.problems.push((:leak, block.label)) }
  run
}

fn PlainRun.leaked(self) -> List<PlainBlock> {
  @blocks.filter(block => not block.is_freed and not block.is_excused)
}

// The clean run leaked each block that this run, which failed from `failure`, leaked with this
// label.
fn PlainRun.repeats(self, clean: PlainRun, failure: Int, label: Text?) -> Bool {
  theirs = clean.leaked().filter(block => block.label == label)
  ours = @leaked().filter(block => block.label == label)
  ours.all(block => block.number < failure and theirs.any(other => other.number == block.number))
}

// Returns whether the program ran to its end.
fn PlainRun.operate(edit self, program: Program, should_fail: fn(Int) -> Bool) -> Bool {
  var slots: [Int?; 3] = [0, 1, none], is_recovering = false
  for step in program {
    if step.only_in_recovery and not is_recovering { continue }
    held = slots[step.slot]
    if @mistake(step.action, held) is some(kind) {
      @problems.push((kind, held.map(index => @blocks[index].label)))
      if step.action is :write(_) | :resize(_) { return false }
      continue
    }

    match step.action {
      :allocate(label) | :resize(label) => {
        @requests.push(label.name)
        if should_fail(@requests.size) {
          is_recovering = true
          continue
        }

        var block = PlainBlock { label: label.name, is_excused: false, number: @requests.size }
        if step.action is :resize(_) and held is some(index) {
          (block.is_excused, block.number) = (@blocks[index].is_excused, @blocks[index].number)
          @blocks[index].is_freed = true
        }

        slots[step.slot] = @blocks.size
        @blocks.push(block)
      }
      :free | :free_inside => if held is some(index) { @blocks[index].is_freed = true }
      :declare => if held is some(index) { @blocks[index].is_excused = true }
      :write(byte) => if held is some(index) { @blocks[index].is_changed = byte != oomdrill.junk }
      :give_up => return false
    }
  }

  true
}

fn PlainRun.mistake(self, action: Action, held: Int?) -> Kind? {
  is_stale = held is some(index) and @blocks[index].is_freed
  match action {
    :free | :resize(_) if is_stale => :double_free
    :free_inside => if held is none { :wild_free } else { :interior_free }
    :declare if is_stale => :bad_result
    :write(_) if is_stale => :use_after_free
    :write(_) if held is none => :wild_access
    else => none
  }
}

// Has a line for each time that something goes wrong, in each run.
fn plain_drill(program: Program, limit: Size?, has_repeats: Bool = false) -> List<Text> {
  clean = plain_run(program, _ => false)
  var lines = clean.problems.map(((kind, label)) => line(:clean, none, kind, label))
  for index, failed_label in clean.requests {
    number = index + 1
    if limit is some(most) and number > most { break }
    for fault in [Fault.once(number), :permanent(number)] {
      run = plain_run(program, n => if fault is :once(_) { n == number } else { n >= number })
      for (kind, label) in run.problems {
        if not has_repeats and kind is :leak and run.repeats(clean, number, label) { continue }
        lines.push(line(fault, failed_label, kind, label))
      }
    }
  }

  lines.sorted()
}

fn line(fault: Fault, failed_label: Text?, kind: Kind, label: Text?) -> Text {
  "{fault} {failed_label else "-"}: {kind} {label else "-"}"
}

fn sorted_lines(findings: [Finding]) -> List<Text> {
  findings
    .flat_map(finding => {
      problem = finding.problem
      List.filled(
        problem.count,
        line(finding.fault, finding.failed_label, problem.kind, problem.label),
      )
    })
    .sorted()
}

test "a drill finds just what the model does" (program: Program, limit: u8?) {
  (start, slots) = starting_heap()
  options = Options { limit: limit.map(most => Size(most)) }
  report = drill(
    start,
    (edit heap) => execute(edit heap, program, slots),
    (edit heap, result) => is_sound(edit heap, slots[1], result is not none),
    options,
  )

  expect sorted_lines(report.findings) == plain_drill(program, options.limit)
}

test "a parallel drill gives the same report" (
  program: Program,
  modes: oomdrill.Modes,
  limit: u8?,
) {
  (start, slots) = starting_heap()
  options = Options { modes, limit: limit.map(most => Size(most)) }
  _ = drilled_with_check(
    start,
    (edit heap) => execute(edit heap, program, slots),
    (edit heap, result) => is_sound(edit heap, slots[1], result is not none),
    options,
  )
}

test "a replay finds just what its run of the drill did, and the repeats too" (program: Program) {
  (start, slots) = starting_heap()
  report = drill(
    start,
    (edit heap) => execute(edit heap, program, slots),
    (edit heap, result) => is_sound(edit heap, slots[1], result is not none),
  )

  var replayed = List<Finding>()
  for fault in every_fault(report.allocations) {
    again = replay(
      start,
      fault,
      (edit heap) => execute(edit heap, program, slots),
      (edit heap, result) => is_sound(edit heap, slots[1], result is not none),
    )
    replayed.extend(again.findings)
  }

  expect sorted_lines(replayed) == plain_drill(program, none, has_repeats: true)
  expect report.findings == replayed.filter(finding => report.findings.has(finding))
  expect sorted_lines(report.findings) == plain_drill(program, none)
}
