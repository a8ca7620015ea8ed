// This file is only here for its proofs, and the package's users can't import it.
//
// A drill's runs are proved to start from the heap that was passed in, provided that none swaps its
// heap for another. This shows that a run meets that condition whatever calls its code makes.

import ../fault { Fault }
import ../heap { Address, TestHeap }
import ../layout { Field }
import ../run

pub type Call =
  | allocate(Size, Text)
  | resize(Address, Size, Text)
  | free(Address)
  | declare_result(Address)
  | declare_root(Address)
  | set_layout(Text, List<Field>)
  | load(Address)
  | store(Address, u64)
  | load_bytes(Address, Int)
  | store_bytes(Address, List<u8>)
  | fill(Address, Int, u8)
  | move_bytes(Address, Address, Int)

// The operation and the check may look at the heap, and choose each next call as they like.
pub fn run_any_calls(
  edit heap: TestHeap,
  fault: Fault,
  role: run.Role,
  operation: fn(TestHeap) -> Call?,
  check: fn(TestHeap) -> Call?,
) {
  claim heap.has_checkpoint_of(old heap)

  _ = heap.restore()
  _ = run.run(
    edit heap,
    fault,
    role,
    (edit own) => make_calls(edit own, operation),
    (edit own, _) => {
      make_calls(edit own, check)
      true
    },
  )
}

fn make_calls(edit heap: TestHeap, next_call: fn(TestHeap) -> Call?) {
  claim heap.has_checkpoint_of(old heap)

  while next_call(heap) is some(call) {
    make_call(edit heap, call) catch _ {}
  }
}

fn make_call(edit heap: TestHeap, call: Call) {
  claim heap.has_checkpoint_of(old heap)

  match call {
    :allocate(size, label) => _ = heap.allocate(size, label)
    :resize(address, size, label) => _ = heap.resize(address, size, label)
    :free(address) => heap.free(address)
    :declare_result(address) => heap.declare_result(address)
    :declare_root(address) => heap.declare_root(address)
    :set_layout(label, fields) => heap.set_layout(label, fields)
    :load(address) => _ = heap.load64(address)
    :store(address, value) => heap.store64(address, value)
    :load_bytes(address, count) => _ = heap.load_bytes(address, count)
    :store_bytes(address, values) => heap.store_bytes(address, values)
    :fill(address, count, value) => heap.fill(address, count, value)
    :move_bytes(source, target, count) => heap.move_bytes(source, target, count)
  }
}
