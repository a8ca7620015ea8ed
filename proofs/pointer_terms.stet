// The words that the claims about pointers use. They go by the rules in README.md, and not by the
// route that a walk takes.

part of heap

spec fn Graph.is_live(self, index: Int) -> Bool {
  0 <= index < @marks.size and @marks[index] is not :freed
}

spec fn Graph.is_root(self, index: Int) -> Bool { @marks.get(index) is some(:root) }

// The 8 bytes at an offset of a block, or null if they don't fit in it.
spec fn Graph.pointer_at(self, holder: Int, offset: Int) -> Int {
  if not @is_live(holder) or offset < 0 or offset + 8 > @spans[holder].size { return null }
  Int.wrap(@bytes.load_le64(@spans[holder].start + offset))
}

spec fn Graph.layout_of(self, holder: Int) -> [Field] {
  if @is_live(holder) { layout_in(@layouts, @blocks[holder].label) } else { [] }
}

spec fn layout_in(layouts: [List<Field>], label: Int) -> [Field] {
  if layouts.get(label) is some(fields) { fields } else { [] }
}

// The field names this offset, and what's there is neither null nor a spare slot's junk.
spec fn Graph.has_pointer_in(self, holder: Int, field: Field, offset: Int) -> Bool {
  pointer = @pointer_at(holder, offset)
  pointer != null and match field {
    :single(only) => offset == only
    :repeating(first, step) =>
      offset >= first and (offset - first) % step == 0 and pointer != junk_pointer
  }
}

spec fn Graph.has_pointer(self, holder: Int, offset: Int) -> Bool {
  any field in @layout_of(holder) { @has_pointer_in(holder, field, offset) }
}

// The pointer is anywhere from a live block's start to just past its end.
spec fn Graph.is_good(self, pointer: Int) -> Bool {
  @is_live(block_index(pointer))
    and pointer % addresses_per_block <= @spans[block_index(pointer)].size
}

spec fn Graph.points_at(self, holder: Int, target: Int) -> Bool {
  any offset: Int {
    pointer = @pointer_at(holder, offset)
    @has_pointer(holder, offset) and @is_good(pointer) and block_index(pointer) == target
  }
}

spec data Hops { count: Int }

// Some chain of pointers leads from a root to this block.
spec fn Graph.reaches(self, index: Int) -> Bool {
  opaque
  any hops: Hops { @reaches_within(index, hops.count) }
}

spec fn Graph.reaches_within(self, index: Int, hops: Int) -> Bool {
  decreases hops

  @is_root(index)
    or (hops > 0 and any holder in 0..@marks.size {
      @points_at(holder, index) and @reaches_within(holder, hops - 1)
    })
}

// This address is that of a reached block's field, whose pointer reaches no live block.
spec fn Graph.is_bad_field(self, field: Int) -> Bool {
  (holder, offset) = (block_index(field), field % addresses_per_block)
  @reaches(holder) and @has_pointer(holder, offset) and not @is_good(@pointer_at(holder, offset))
}

// The walk has reached just the blocks that the roots reach, and has just their bad pointers.
spec fn Walk.is_complete(self, graph: Graph) -> Bool {
  (every index: Size { @has_reached(index) == graph.reaches(index) })
    and @statuses.size <= graph.marks.size
    and (every index, status in @statuses {
      status is not :presumed_changed and (status is :freed) != graph.is_live(index)
    })
    and every field: Address { @bad_fields.has(field) == graph.is_bad_field(field) }
}

spec fn TestHeap.saved_graph(self) -> Graph {
  Graph {
    bytes: @pages.saved,
    blocks: @saved.blocks,
    spans: @saved.spans,
    marks: @saved.marks,
    layouts: @saved.layouts,
  }
}

// The field has a bad pointer of this kind, and is in a block with this label.
spec fn TestHeap.has_bad_pointer(self, field: Int, kind: Kind, label: Str) -> Bool {
  holder = block_index(field)
  pointer = @graph().pointer_at(holder, field % addresses_per_block)
  is_stale = any index, mark in @marks {
    mark is :freed and -(1 << 31) <= pointer - (index + 1) * addresses_per_block < 1 << 31
  }

  @graph().is_bad_field(field)
    and @labels.texts[@blocks[holder].label] == label
    and kind == if is_stale { Kind.dangling_pointer } else { Kind.wild_pointer }
}

// A kind of bad pointer is reported under a label just if some field has one.
internal spec fn TestHeap.has_reported_bad_pointers(self) -> Bool {
  every key: (Kind, Text) {
    (kind, label) = key
    if kind is :dangling_pointer | :wild_pointer {
      (@tally.find(kind, label, :operation) is not none)
        == any field: Address { @has_bad_pointer(field, kind, label) }
    }
  }
}

// The walk is complete, and unless it has doubts, none of the checkpoint's blocks has been lost.
spec fn TestHeap.is_walked(self, walk: Walk) -> Bool {
  walk.is_complete(@graph()) and every index, mark in @marks {
    if mark is :must_be_freed | :must_be_reached and not walk.has_reached(index) {
      walk.has_doubts or index >= @saved.block_count
    }
  }
}
