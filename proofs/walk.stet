// What's true of a walk while it's under way.

part of heap

// All that the walk has found so far is right.
spec fn Walk.is_sound(self, graph: Graph) -> Bool {
  @statuses.size == graph.marks.size
    and (every index, status in @statuses {
      (status is :freed) == (graph.marks[index] is :freed)
        and (status is not :unseen_leaf or graph.layout_of(index).is_empty())
        and (status is not :reached or graph.reaches(index))
    })
    and (every visit in @visits { @statuses.get(visit) is some(:reached) })
    and (every field in @bad_fields { graph.is_bad_field(field) })
    and (@keeps_links or @links.is_empty())
    and every at, link in @links {
      @statuses.get(link.holder) is some(:reached)
        and @statuses.get(link.target) is some(:reached)
        and graph.points_at(link.holder, link.target)
        and is_found_by(graph, @links, link.holder, at)
    }
}

// The block is a root, or one of the first `end` links leads to it.
spec fn is_found_by(graph: Graph, links: [Link], index: Int, end: Int) -> Bool {
  graph.is_root(index) or any at in 0..min(end, links.size) { links[at].target == index }
}

spec fn has_link(links: [Link], holder: Int, target: Int) -> Bool {
  any link in links { link.holder == holder and link.target == target }
}

spec fn Walk.has_found_all(self, graph: Graph) -> Bool {
  not @keeps_links or every index, status in @statuses {
    status is not :reached or is_found_by(graph, @links, index, @links.size)
  }
}

spec fn Walk.has_followed(self, graph: Graph, holder: Int, offset: Int) -> Bool {
  pointer = graph.pointer_at(holder, offset)
  if graph.is_good(pointer) {
    @statuses.get(block_index(pointer)) is some(:reached)
      and (not @keeps_links or has_link(@links, holder, block_index(pointer)))
  } else {
    @bad_fields.has((holder + 1) * addresses_per_block + offset)
  }
}

spec fn Walk.has_read_field(self, graph: Graph, holder: Int, field: Field) -> Bool {
  every offset: Int {
    if graph.has_pointer_in(holder, field, offset) { @has_followed(graph, holder, offset) }
  }
}

spec fn Walk.has_read(self, graph: Graph, holder: Int) -> Bool {
  every offset: Int {
    if graph.has_pointer(holder, offset) { @has_followed(graph, holder, offset) }
  }
}

spec fn Walk.has_read_visits(self, graph: Graph) -> Bool {
  @done <= @visits.size and every at in 0..@done { @has_read(graph, @visits[at]) }
}

// Since `earlier`, the walk has only reached more blocks, and queued those that have to be read.
spec fn Walk.extends(self, earlier: Walk) -> Bool {
  @statuses.size == earlier.statuses.size
    and (every index, status in earlier.statuses {
      @statuses[index] == status
        or (@statuses[index] is :reached
          and (status is :unseen_leaf | :presumed or @has_queued(index)))
    })
    and earlier.visits.is_prefix_of(@visits)
    and earlier.bad_fields.is_prefix_of(@bad_fields)
    and earlier.links.is_prefix_of(@links)
    and @keeps_links == earlier.keeps_links
    and @has_doubts == earlier.has_doubts
}

spec fn Walk.has_queued(self, index: Int) -> Bool {
  any visit in @visits { visit == index }
}

// The walk is right so far, and no block is waiting to be read.
spec fn Walk.is_ready(self, graph: Graph) -> Bool {
  @is_sound(graph) and @has_found_all(graph) and @has_read_visits(graph) and @done == @visits.size
}

spec fn Graph.may_start_as(self, index: Int, status: Status) -> Bool {
  match status {
    :freed => not @is_live(index)
    :unseen => @is_live(index)
    :unseen_leaf => @is_live(index) and @layout_of(index).is_empty()
    else => false
  }
}

spec fn Graph.may_start_with(self, statuses: [Status]) -> Bool {
  statuses.size == @marks.size and every index, status in statuses { @may_start_as(index, status) }
}

proof fn lies_between_steps(stop: Int, between: Int, step: Int) {
  require 0 <= stop < between < stop + step, stop % step == 0
  claim between % step != 0
}
