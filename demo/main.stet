// Drills two ways of adding to a linked list of contacts. Both work while there's enough memory.

import oomdrill { Address, Report, TestHeap, null }

// The list's header has its length and its first node. A node has the next node, a name and a phone
// number. Each field takes 8 bytes, and each text is a block of its own.
const header_size = 16
const length_field = 0
const first_field = 8

const node_size = 24
const next_field = 0
const name_field = 8
const phone_field = 16

fn new_list(edit heap: TestHeap) -> Address {
  list = heap.allocate(header_size, "header")
  heap.store_int(list + length_field, 0)
  heap.store_int(list + first_field, null)

  // Whatever the list reaches is meant to stay.
  heap.set_layout("header", [:single(first_field)])
  heap.set_layout("node", [:single(next_field), :single(name_field), :single(phone_field)])
  heap.declare_root(list)
  list
}

fn new_text(edit heap: TestHeap, text: Str, label: Str) -> Address {
  address = heap.allocate(text.size, label)
  heap.store_bytes(address, text)
  address
}

fn count_one_more(edit heap: TestHeap, list: Address) {
  heap.store_int(list + length_field, heap.load_int(list + length_field) + 1)
}

fn link(edit heap: TestHeap, list: Address, node: Address) {
  heap.store_int(node + next_field, heap.load_int(list + first_field))
  heap.store_int(list + first_field, node)
}

fn free_node(edit heap: TestHeap, node: Address) {
  heap.free(heap.load_int(node + name_field))
  heap.free(heap.load_int(node + phone_field))
  heap.free(node)
}

// This has three bugs. Can you find them before the drill does?
fn add_carelessly(edit heap: TestHeap, list: Address, name: Str, phone: Str) {
  node = heap.allocate(node_size, "node")
  heap.store_int(node + name_field, new_text(edit heap, name, "name"))
  count_one_more(edit heap, list)
  heap.store_int(node + phone_field, new_text(edit heap, phone, "phone")) catch e {
    free_node(edit heap, node)
    fail e
  }

  link(edit heap, list, node)
}

// Gets all of its memory before it changes the list.
fn add_carefully(edit heap: TestHeap, list: Address, name: Str, phone: Str) {
  node = heap.allocate(node_size, "node")
  heap.fill(node, node_size, 0)
  {
    heap.store_int(node + name_field, new_text(edit heap, name, "name"))
    heap.store_int(node + phone_field, new_text(edit heap, phone, "phone"))
  } catch e {
    free_node(edit heap, node)
    fail e
  }

  count_one_more(edit heap, list)
  link(edit heap, list, node)
}

// The check.
fn has_length(edit heap: TestHeap, list: Address, expected: Int) -> Bool {
  var node = heap.load_int(list + first_field), nodes = 0
  while node != null and nodes <= expected {
    node = heap.load_int(node + next_field)
    nodes += 1
  }

  nodes == expected and heap.load_int(list + length_field) == expected
}

fn drill_adding(
  add: fn(edit TestHeap, Address, Str, Str) fails oomdrill.OutOfMemory | oomdrill.BadAccess,
) -> Report {
  var start = TestHeap.new(4096)
  list = new_list(edit start)
  add(edit start, list, "Ada", "555-0100")

  oomdrill.drill(
    start,
    (edit heap) => add(edit heap, list, "Grace", "555-0199"),
    (edit heap, result) => has_length(edit heap, list, if result is none { 1 } else { 2 }),
  )
}

fn main() {
  Console.print("== add_carelessly\n{drill_adding(add_carelessly)}\n")
  Console.print("== add_carefully\n{drill_adding(add_carefully)}")
}
