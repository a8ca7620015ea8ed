// Drills heaps that run out of positions, so that they're packed before a drill and compacted in
// its runs. They're too small for anything else to compact them. slow/huge.stet has the real size.

import oomdrill { Address, Report, TestHeap, drill, drill_in_parallel, null, replay }
import sim
import ../heap { cramped_heap, positions_taken }

const capacity = 64

fn text_block(edit heap: TestHeap, text: Str) -> Address {
  block = heap.allocate(text.size, text)
  heap.store_bytes(block, text)
  block
}

// Takes 120 positions, and leaves them all free.
fn churn(edit heap: TestHeap) {
  for _ in 0..3 { heap.free(heap.allocate(40, "scratch")) }
}

test "a heap that's packed, and then compacted in each run, keeps its blocks" {
  var start = cramped_heap(capacity)
  churn(edit start)
  earlier = text_block(edit start, "earlier")
  expect positions_taken(start) == 127

  var runs = 0
  report = drill(
    start,
    (edit heap) => {
      expect positions_taken(heap) == 7 and heap.load_bytes(earlier, 7) == "earlier".bytes
      runs += 1
      heap.store_bytes(earlier, "changed")
      heap.free(heap.allocate(40, "gap"))
      newer = text_block(edit heap, "newer")
      churn(edit heap) catch _ {}
      expect positions_taken(heap) <= 2 * capacity and heap.load_bytes(newer, 5) == "newer".bytes
      heap.free(newer)
    },
    (edit heap, _) => heap.load_bytes(earlier, 7) == "changed".bytes,
  )

  expect report.is_clean() and runs == 11 and report.pages_restored == 10
}

// A program keeps its blocks in four slots. Each step frees what a slot holds and allocates again,
// or resizes it, and then writes the new block's last byte.
data Step { slot: Size, size: Size, is_resize: Bool, byte: u8 }
data Held { address: Address = null, size: Size = 0 }

fn any_steps(count: Size) -> List<Step> {
  List.filled_by(count, _ => Step {
    slot: Sim.below(4),
    size: Sim.below(24),
    is_resize: Sim.below(3) == 0,
    byte: u8(Sim.below(256)),
  })
}

fn execute(edit heap: TestHeap, steps: [Step], take slots: [Held; 4]) -> [Held; 4] {
  for step in steps {
    edit held = slots[step.slot]
    if not step.is_resize {
      heap.free(held.address)
      held = Held {}
    }

    address = heap.resize(held.address, step.size, "slot {step.slot}") catch _ { continue }
    held = Held { address, size: step.size }
    if step.size > 0 { heap.store8(address + step.size - 1, step.byte) }
  }

  slots
}

// This always objects, and so puts all that the blocks hold in the report.
data Contents { blocks: List<List<u8>> }

fn show_contents(edit heap: TestHeap, result: [Held; 4]?) -> Bool {
  slots = result else return false
  fail Contents { blocks: slots.map(held => heap.load_bytes(held.address, held.size)) }
}

test "running out of positions changes no finding of a drill or a replay" (_round: u8) {
  (setup, steps) = (any_steps(Sim.below(16)), any_steps(16))
  var roomy = TestHeap.new(capacity), cramped = cramped_heap(capacity)
  slots = execute(edit roomy, setup, [Held {}; 4])
  expect execute(edit cramped, setup, [Held {}; 4]) == slots

  expected = drill(roomy, (edit heap) => execute(edit heap, steps, slots), show_contents)
  report = drill(cramped, (edit heap) => execute(edit heap, steps, slots), show_contents)
  expect Report { ..report, pages_restored: expected.pages_restored } == expected
  expect report
    == drill_in_parallel(cramped, (edit heap) => execute(edit heap, steps, slots), show_contents)

  for fault in [oomdrill.Fault.clean, :once(3), :permanent(9)] {
    again = replay(cramped, fault, (edit heap) => execute(edit heap, steps, slots), show_contents)
    expect again.findings
      == replay(
        roomy,
        fault,
        (edit heap) => execute(edit heap, steps, slots),
        show_contents,
      ).findings

    // The drill leaves out the leaks that repeat the clean run's. model.tests checks which those
    // are.
    reported = expected.findings.filter(finding => finding.fault == fault)
    expect reported == again.findings.filter(finding => {
      fault is :clean or finding.problem.kind is not :leak or reported.has(finding)
    })

    expect positions_taken(again.heap) <= 2 * capacity
  }
}
