// Finds the blocks that the roots reach, and the bad pointers in those.

part of heap

const junk_pointer: Address = Int.wrap(u64(junk) * 0x0101_0101_0101_0101)

claim u64.wrap(junk_pointer).le_bytes() == [junk; 8]

// All that a walk needs to know of a heap.
type Graph { bytes: [u8], blocks: [Block], spans: [Span], marks: [Mark], layouts: [List<Field>] }
  claim @spans.size == @blocks.size and @marks.size == @blocks.size and @blocks.size < 1 << 31
  claim every span in @spans { span.start + span.size <= @bytes.size }

fn Graph.fields_of(self, index: Size) -> [Field] {
  label = @blocks[index].label
  if label < @layouts.size { @layouts[label] } else { [] }
}

// An `unseen_leaf` only has to be marked when it's reached, since it has no fields to read. A block
// is `presumed` to be reached if it was at the start, and is only read if it may have changed.
type Status = freed | unseen | presumed_changed | unseen_leaf | presumed | reached

// One block's pointer to another.
type Link { holder: u32, target: u32 }

// A walk goes breadth first, so a long list takes no stack.
type Walk {
  statuses: List<Status> = [],

  // The reached blocks whose fields have to be read, and how many of them have been.
  visits: List<u32> = [],
  done: Size = 0,

  // The address of each field that holds a bad pointer, as often as its layout names it.
  bad_fields: List<Address> = [],

  // Each good pointer, in the order that they were read. Only the starting heap's are kept.
  links: List<Link> = [],
  keeps_links: Bool = false,

  // Whether a block that the roots reached at the start may have been freed or cut off. A walk has
  // no doubts only if it kept to the whole of a route, or there are no roots.
  has_doubts: Bool,
}

// Reads every block that the roots reach, starting from each block's first status.
fn Walk.of_all(
  graph: Graph,
  roots: [Size],
  take statuses: List<Status>,
  keeps_links: Bool,
) -> Walk {
  proved require are_roots(roots, graph.marks) and graph.may_start_with(statuses)
  claim result.is_complete(graph) and result.has_doubts
  claim result.is_sound(graph) and result.has_found_all(graph) and result.keeps_links == keeps_links
  claim every index, status in result.statuses {
    status is not :presumed | :presumed_changed
      and (status is not :reached or result.has_read(graph, index))
  }

  var walk = Walk { statuses, keeps_links, has_doubts: true }
  if keeps_links { walk.links.reserve(graph.marks.size) }
  walk.reach_roots(graph, roots)
  prove every index, status in walk.statuses {
    status is not :reached or walk.has_read(graph, index)
  }

  proof graph.reaches_only(walk.statuses.map(status => status is :reached))
  walk
}

fn Walk.reach_roots(edit self, graph: Graph, roots: [Size]) {
  proved require are_roots(roots, graph.marks) and @is_ready(graph)
  claim @is_ready(graph) and @extends(old self)
  claim every index, status in @statuses { status is :reached or not graph.is_root(index) }

  for root in roots { @reach(root) }
  @spread(graph)
}

fn Graph.first_statuses(self) -> List<Status> {
  claim @may_start_with(result)

  List.filled_by(@marks.size, index => @first_status(index))
}

// The same for the end of a run. Of the checkpoint's blocks, it looks at only those that were live.
fn Graph.first_statuses_since(self, saved: Checkpoint) -> List<Status> {
  proved require lists_live(saved.live, saved.block_count, @marks)
  claim @may_start_with(result)

  var statuses = List<Status>()
  statuses.reserve(@marks.size)
  statuses.grow_to(saved.block_count, :freed)
  for index in saved.live { statuses[index] = @first_status(index) }
  @add_first_statuses(edit statuses)
  statuses
}

// Gives a status to each block that has none yet.
fn Graph.add_first_statuses(self, edit statuses: List<Status>) {
  proved require statuses.size <= @marks.size
  claim statuses.size == @marks.size and (old statuses).is_prefix_of(statuses)
  claim every index in (old statuses).size..statuses.size { @may_start_as(index, statuses[index]) }

  first = statuses.size
  statuses.grow_to(@marks.size, :freed)
  for index in first..@marks.size { statuses[index] = @first_status(index) }
}

inline fn Graph.first_status(self, index: Size) -> Status {
  if @marks[index] is :freed { return :freed }
  if @fields_of(index).is_empty() { :unseen_leaf } else { :unseen }
}

fn Walk.has_reached(self, index: Size) -> Bool {
  @statuses.get(index) is some(:presumed | :reached)
}

// Returns the first block from `start` on that may be live and not reached. Nearly every block is
// reached as a rule, and a search passes over those faster than a loop can.
fn Walk.first_unreached(self, start: Size) -> Size {
  rest = @statuses.last_items(max(0, @statuses.size - start))
  start + min(rest.find(:unseen) else rest.size, rest.find(:unseen_leaf) else rest.size)
}

inline fn Walk.reach(edit self, index: Size) {
  status = @statuses[index]
  if status is :freed { return }
  @statuses[index] = :reached
  if status is :unseen | :presumed_changed { @visits.push(u32(index)) }
}

// Reads the fields of each block that's waiting, and of each that those lead to.
fn Walk.spread(edit self, graph: Graph) {
  proved require @is_sound(graph) and @has_found_all(graph) and @has_read_visits(graph)
  claim @is_ready(graph) and @extends(old self)

  while @done < @visits.size {
    invariant @is_sound(graph) and @has_found_all(graph) and @has_read_visits(graph)

    @read_block(graph, @visits[@done])
    @done += 1
  }
}

inline fn Walk.read_block(edit self, graph: Graph, holder: Size) {
  proved require @is_sound(graph)
    and @has_found_all(graph)
    and @statuses.get(holder) is some(:reached)
  claim @is_sound(graph) and @has_found_all(graph) and @extends(old self) and @done == old @done
  claim @has_read(graph, holder)

  span = graph.spans[holder]
  contents = graph.bytes[span.start..Int(span.start) + span.size]
  for done, field in graph.fields_of(holder) {
    invariant every earlier in graph.layout_of(holder)[..done] {
      @has_read_field(graph, holder, earlier)
    }

    match field {
      :single(offset) => if offset <= contents.size - 8 {
        pointer = Int.wrap(contents.load_le64(offset))
        @follow(graph, holder, offset, pointer)
      }
      :repeating(first, step) => @follow_array(graph, holder, contents, first, step)
    }
  }
}

fn Walk.follow_array(
  edit self,
  graph: Graph,
  holder: Size,
  contents: [u8],
  first: layout.Offset,
  step: layout.Step,
) {
  proved require @is_sound(graph)
    and @has_found_all(graph)
    and @statuses.get(holder) is some(:reached)
  proved require graph.layout_of(holder).has(:repeating(first, step))
  proved require contents
    == graph.bytes[graph.spans[holder].start..graph.spans[holder].start + graph.spans[holder].size]
  claim @is_sound(graph) and @has_found_all(graph) and @extends(old self) and @done == old @done
  claim @has_read_field(graph, holder, :repeating(first, step))

  for offset in first..contents.size - 7 by step {
    invariant every earlier in 0..offset {
      if graph.has_pointer_in(holder, :repeating(first, step), earlier) {
        @has_followed(graph, holder, earlier)
      }
    }

    prove every later in offset + 1..offset + step { (later - first) % step != 0 } by {
      lies_between_steps(offset - first, later - first, step)
    }

    // An array has spare slots, which were never written.
    pointer = Int.wrap(contents.load_le64(offset))
    if pointer != junk_pointer { @follow(graph, holder, offset, pointer) }
  }
}

inline fn Walk.follow(edit self, graph: Graph, holder: Size, offset: Size, pointer: Address) {
  proved require @is_sound(graph)
    and @has_found_all(graph)
    and @statuses.get(holder) is some(:reached)
  proved require pointer == graph.pointer_at(holder, offset)
  proved require pointer == null or graph.has_pointer(holder, offset)
  claim @is_sound(graph) and @has_found_all(graph) and @extends(old self) and @done == old @done
  claim pointer == null or @has_followed(graph, holder, offset)

  if pointer == null { return }
  index = index_of(pointer)
  if 0 <= index < @statuses.size
      and @statuses[index] is not :freed
      and (offset_of(pointer) == 0 or offset_of(pointer) <= graph.spans[index].size) {
    proof graph.reaches_next(holder, index)
    if @keeps_links {
      @links.push(Link { holder: u32(holder), target: u32(index) })
    }

    @reach(index)
  } else {
    @bad_fields.push(address_of(holder) + offset)
  }
}
