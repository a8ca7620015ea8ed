// Why retracing a route reaches the same blocks as a whole walk.

part of heap

spec fn Route.has(self, index: Int) -> Bool { @statuses.get(index) is some(:presumed) }

// The block's links are just its pointers in this heap. Each is good unless its target is freed.
spec fn Route.describes(self, graph: Graph, holder: Int) -> Bool {
  opaque
  @has(holder)
    and (every link in @links {
      if link.holder == holder and graph.is_live(link.target) {
        graph.points_at(holder, link.target)
      }
    })
    and every offset: Int {
      pointer = graph.pointer_at(holder, offset)
      if graph.has_pointer(holder, offset) {
        has_link(@links, holder, block_index(pointer))
          and (graph.is_good(pointer) or not graph.is_live(block_index(pointer)))
      }
    }
}

// The route is still right for this heap, apart from the blocks that have changed.
spec fn Route.fits(self, graph: Graph, changed: [Size]) -> Bool {
  @statuses.size <= graph.marks.size
    and (every index in changed { index < @statuses.size })
    and every index, status in @statuses {
      if not graph.is_live(index) {
        status is :freed or changed.has(index)
      } else if status is :presumed {
        is_found_by(graph, @links, index, @ranges[index].first)
          and (changed.has(index) or @describes(graph, index))
      } else {
        graph.may_start_as(index, status)
      }
    }
}

// What's true of each block while the route is retraced.
spec fn Route.is_tracked(self, walk: Walk, graph: Graph) -> Bool {
  walk.is_ready(graph)
    and not walk.keeps_links
    and @statuses.size <= walk.statuses.size
    and (every index, status in walk.statuses {
      match status {
        :presumed => @has(index) and @describes(graph, index)
        :presumed_changed => @has(index)
        :reached => walk.has_queued(index)
          or graph.layout_of(index).is_empty()
          or (@has(index) and @describes(graph, index))
        :unseen_leaf => not @has(index)
        :unseen | :freed => walk.has_doubts or not @has(index)
      }
    })
    and every index, status in walk.statuses {
      status is not :presumed | :presumed_changed
        or is_found_by(graph, @links, index, @ranges[index].first)
    }
}

spec fn Walk.has_reached_roots(self, graph: Graph) -> Bool {
  every index, status in @statuses { status is :reached or not graph.is_root(index) }
}

// The link at this position is one of those that the walk presumes its target by.
spec fn Route.supports(self, walk: Walk, at: Int) -> Bool {
  @links.get(at) is some(link)
    and walk.statuses.get(link.target) is some(:presumed | :presumed_changed)
    and at < @ranges[link.target].first
}

// A block is presumed only by unchanged blocks that count as reached, or by those still to be seen
// to.
spec fn Route.is_supported(self, walk: Walk, graph: Graph, pending: [Size]) -> Bool {
  (every at, link in @links {
    if @supports(walk, at) {
      pending.has(link.holder) or (walk.has_reached(link.holder) and @describes(graph, link.holder))
    }
  })
    and every index, status in walk.statuses {
      status is not :presumed_changed or pending.has(index)
    }
}

// A presumed block that comes before all the pending ones really is reached.
proof fn Route.presumes_rightly(self, walk: Walk, graph: Graph, pending: [Size], index: Size) {
  require @is_tracked(walk, graph),
    walk.has_reached_roots(graph),
    @is_supported(walk, graph, pending)
  require walk.statuses.get(index) is some(:presumed | :presumed_changed)
  require every other in pending {
    other < @ranges.size and @ranges[index].first <= @ranges[other].first
  }

  decreases @ranges[index].first
  claim graph.reaches(index)

  prove every at, link in @links {
    if link.target == index and at < @ranges[index].first { graph.reaches(index) }
  } by {
    if walk.statuses[link.holder] is :presumed {
      @presumes_rightly(walk, graph, pending, link.holder)
    }

    graph.reaches_next(link.holder, index)
  }
}

// Each link from a block that counts as reached, but wasn't read, leads to another that does.
spec fn Route.has_no_loose_ends(self, walk: Walk) -> Bool {
  every link in @links {
    not walk.has_reached(link.holder)
      or walk.has_queued(link.holder)
      or walk.has_reached(link.target)
  }
}

proof fn Route.is_retraced(self, walk: Walk, graph: Graph) {
  require @is_tracked(walk, graph), walk.has_reached_roots(graph), @has_no_loose_ends(walk)
  require every index, status in walk.statuses { status is not :presumed or graph.reaches(index) }
  require not walk.statuses.has(:presumed_changed)
  claim walk.is_complete(graph)

  prove every holder: Size {
    every offset: Int {
      pointer = graph.pointer_at(holder, offset)
      if walk.has_reached(holder) and graph.has_pointer(holder, offset) {
        if graph.is_good(pointer) {
          walk.has_reached(block_index(pointer))
        } else {
          walk.has_followed(graph, holder, offset)
        }
      }
    }
  }

  graph.reaches_only(walk.statuses.map(status => status is :presumed | :reached))
}

// Since `earlier`, all that's happened is that some presumed blocks have been doubted.
spec fn Walk.has_only_doubted(self, earlier: Walk) -> Bool {
  identical(self, Walk { ..earlier, statuses: @statuses, has_doubts: @has_doubts })
    and (@has_doubts or not earlier.has_doubts)
    and @statuses.size == earlier.statuses.size
    and every index, status in earlier.statuses {
      @statuses[index] == status
        or (status is :presumed | :presumed_changed and @statuses[index] is :unseen and @has_doubts)
    }
}

// This is the route that a walk of the heap takes.
spec fn Route.is_of(self, start: Graph) -> Bool {
  opaque
  @statuses.size == start.marks.size
    and (every link in @links { start.points_at(link.holder, link.target) })
    and (every field: Address { @bad_fields.has(field) == start.is_bad_field(field) })
    and every index, status in @statuses {
      if status is :presumed {
        start.is_live(index)
          and start.reaches(index)
          and is_found_by(start, @links, index, @ranges[index].first)
          and every target: Int {
            if start.points_at(index, target) { has_link(@links, index, target) }
          }
      } else {
        start.may_start_as(index, status) and not start.reaches(index)
      }
    }
}

proof fn Route.is_of_like(self, graph: Graph, other: Graph) {
  require @is_of(graph), graph.is_like(other)
  claim @is_of(other)
  claim every index in 0..other.marks.size { @has(index) == other.reaches(index) }

  graph.reads_like(other)
  graph.reaches_like(other)
  other.reaches_like(graph)
}

// The block is live in both heaps or in neither, and has the same bytes.
spec fn Graph.is_unchanged(self, start: Graph, index: Int) -> Bool {
  @is_live(index) == start.is_live(index)
    and every at in start.spans[index].start..start.spans[index].start + start.spans[index].size {
      @bytes.get(at) == start.bytes[at]
    }
}

// A run has led from `start` to this heap, and left the layouts alone.
spec fn Graph.comes_from(self, start: Graph) -> Bool {
  @layouts == start.layouts
    and start.blocks.is_prefix_of(@blocks)
    and every index, mark in start.marks {
      if @is_live(index) {
        mark is not :freed
          and @spans[index] == start.spans[index]
          and (mark is not :root or @is_root(index))
      }
    }
}

// The list has each block that has changed since the start, or had a bad pointer then.
spec fn Route.lists_changes(self, start: Graph, graph: Graph, changed: [Size]) -> Bool {
  (every index in changed { index < start.marks.size })
    and (every index in 0..start.marks.size {
      changed.has(index) or graph.is_unchanged(start, index)
    })
    and every field in @bad_fields {
      any index in changed { index == block_index(field) }
    }
}

proof fn Route.still_fits(self, start: Graph, graph: Graph, changed: [Size]) {
  require @is_of(start), graph.comes_from(start), @lists_changes(start, graph, changed)
  claim @fits(graph, changed)

  prove every index in 0..@statuses.size {
    if @has(index) and not changed.has(index) { @describes(graph, index) }
  } by {
    prove every offset: Int {
      graph.pointer_at(index, offset) == start.pointer_at(index, offset)
    }

    prove every offset: Int {
      graph.has_pointer(index, offset) == start.has_pointer(index, offset)
    }

    prove every offset: Int {
      if start.has_pointer(index, offset) {
        pointer = start.pointer_at(index, offset)
        start.is_good(pointer) and start.points_at(index, block_index(pointer))
      }
    } by {
      spec field = (index + 1) * addresses_per_block + offset
      prove not @bad_fields.has(field)
    }
  }
}
