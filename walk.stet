// Finds the blocks that the roots reach, and the bad pointers in those.

part of heap

import hint

const junk_pointer: Address = Int.wrap(u64(junk) * 0x0101_0101_0101_0101)

// All that a walk needs to know of a heap.
type Graph { bytes: [u8], blocks: [Block], spans: [Span], marks: [Mark], layouts: [List<Field>] }

fn Graph.fields_of(self, index: Size) -> [Field] {
  label = @blocks[index].label
  if label < @layouts.size { @layouts[label] } else { [] }
}

// An `unseen_leaf` only has to be marked when it's reached, since it has no fields to read. A block
// is `presumed` to be reached if it was at the start, and is only read if it may have changed.
type Status = freed | unseen | presumed_changed | unseen_leaf | presumed | reached

// One block's pointer to another.
type Link { holder: u32, target: u32 }

// A walk goes breadth first, so a long list takes no stack.
type Walk {
  statuses: List<Status> = [],

  // The reached blocks whose fields have to be read, and how many of them have been.
  visits: List<u32> = [],
  done: Size = 0,

  // The address of each field that holds a bad pointer, as often as its layout names it.
  bad_fields: List<Address> = [],

  // Each good pointer, in the order that they were read. Only the starting heap's are kept.
  links: List<Link> = [],
  keeps_links: Bool = false,

  // None of the blocks before this index is lost.
  sure_count: Size = 0,
}

fn Walk.of_all(graph: Graph, roots: [Size], keeps_links: Bool = false) -> Walk {
  var walk = Walk { keeps_links }
  walk.add_new_blocks(graph)
  for root in roots { walk.reach(root) }
  walk.spread(graph)
  walk
}

// Gives a status to each block that has none yet.
fn Walk.add_new_blocks(edit self, graph: Graph) {
  first = @statuses.size
  @statuses.grow_to(graph.marks.size, :freed)
  for index in first..graph.marks.size {
    if graph.marks[index] is :freed { continue }
    @statuses[index] = if graph.fields_of(index).is_empty() { :unseen_leaf } else { :unseen }
  }
}

fn Walk.has_reached(self, index: Size) -> Bool {
  @statuses.get(index) is some(:presumed | :reached)
}

// Nearly every block is reached as a rule, and a search passes over those faster than a loop can.
fn Walk.first_unreached(self) -> Size {
  rest = @statuses.last_items(max(0, @statuses.size - @sure_count))
  @sure_count + min(rest.find(:unseen) else rest.size, rest.find(:unseen_leaf) else rest.size)
}

inline fn Walk.reach(edit self, index: Size) {
  status = @statuses[index]
  if status is :freed { return }
  @statuses[index] = :reached
  if status is :unseen | :presumed_changed { @visits.push(u32(index)) }
}

// Reads the fields of each block that's waiting, and of each that those lead to.
fn Walk.spread(edit self, graph: Graph) {
  while @done < @visits.size {
    holder = @visits[@done]
    span = graph.spans[holder]
    contents = graph.bytes[span.start..Int(span.start) + span.size]
    for field in graph.fields_of(holder) {
      match field {
        :single(offset) => if offset <= contents.size - 8 {
          @follow(graph, holder, offset, Int.wrap(contents.load_le64(offset)))
        }
        :repeating(first, step) => @follow_array(graph, holder, contents, first, step)
      }
    }

    @done += 1
  }
}

fn Walk.follow_array(
  edit self,
  graph: Graph,
  holder: Size,
  contents: [u8],
  first: layout.Offset,
  step: layout.Step,
) {
  hint.no_inline()
  for offset in first..contents.size - 7 by step {
    // An array has spare slots, which were never written.
    pointer = Int.wrap(contents.load_le64(offset))
    if pointer != junk_pointer { @follow(graph, holder, offset, pointer) }
  }
}

inline fn Walk.follow(edit self, graph: Graph, holder: Size, offset: Size, pointer: Address) {
  if pointer == null { return }
  index = (pointer >> 32) - 1
  if 0 <= index < @statuses.size
      and @statuses[index] is not :freed
      and (offset_of(pointer) == 0 or offset_of(pointer) <= graph.spans[index].size) {
    if @keeps_links {
      @links.push(Link { holder: u32(holder), target: u32(index) })
    }

    @reach(index)
  } else {
    hint.cold_path()
    @bad_fields.push(address_of(holder) + offset)
  }
}
