// A walk that knows nothing of the data is slower than a check that was written for it. So the
// starting heap is walked once, and a run's walk only reads the blocks that the run has changed.

part of heap

// The positions in a route's links of those that one block holds. A block that holds none has an
// empty range at the end.
type LinkRange { first: u32, end: u32 }

// What the walk of the starting heap found. The blocks that it reached are `presumed`.
type Route {
  statuses: List<Status>,
  links: List<Link>,
  ranges: List<LinkRange>,
  bad_fields: List<Address>,
}

fn Route.of(graph: Graph, roots: [Size]) -> Route {
  Walk { statuses, links, bad_fields, .. } = Walk.of_all(graph, roots, keeps_links: true)
  var ranges =
    List.filled(statuses.size, LinkRange { first: u32(links.size), end: u32(links.size) })
  for at, link in links {
    edit range = ranges[link.holder]
    range = LinkRange { first: min(range.first, u32(at)), end: u32(at + 1) }
  }

  Route {
    statuses: statuses.map(status => if status is :reached { Status.presumed } else { status }),
    links,
    ranges,
    bad_fields,
  }
}

// Reaches the same blocks as `Walk.of_all`. The layouts have to be the route's, and `changed` has
// to list each of its blocks that may have been written or freed.
fn Route.retrace(self, graph: Graph, roots: [Size], take changed: List<Size>) -> Walk {
  var walk = Walk { statuses: copy @statuses, sure_count: @statuses.size }
  walk.add_new_blocks(graph)

  // A bad pointer has to be judged again, since a new block may have its address.
  for field in @bad_fields { changed.push((field >> 32) - 1) }
  for index in changed {
    if graph.marks[index] is :freed {
      walk.statuses[index] = :freed
      walk.sure_count = 0
    } else if walk.statuses[index] is :presumed {
      walk.statuses[index] = :presumed_changed
    }
  }

  for root in roots { walk.reach(root) }
  walk.spread(graph)

  // In the route's order, a block comes after those that first led to it. So if it's still presumed
  // at its turn, it really is reached.
  changed.sort_by_int(index => Int(@ranges[index].first))
  changed.dedup()
  for index in changed {
    if walk.statuses[index] is :presumed_changed {
      walk.reach(index)
      walk.spread(graph)
    }

    @doubt_targets(edit walk, index)
  }

  if walk.sure_count == 0 { @reread_holders(edit walk, graph) }
  walk
}

// Stops presuming the blocks that a changed one led to, if nothing has been seen to point at them.
fn Route.doubt_targets(self, edit walk: Walk, changed: Size) {
  var doubted = List<Size>(), holder = changed
  loop {
    for at in Int(@ranges[holder].first)..@ranges[holder].end {
      target = @links[at].target

      // A block whose own links come first was reached some other way.
      if walk.statuses[target] is :presumed | :presumed_changed and at < @ranges[target].first {
        walk.statuses[target] = :unseen
        walk.sure_count = 0
        doubted.push(target)
      }
    }

    holder = doubted.pop() else return
  }
}

// A block that hasn't changed may still point at one that's been doubted or freed.
fn Route.reread_holders(self, edit walk: Walk, graph: Graph) {
  for link in @links {
    if walk.statuses[link.target] is :unseen | :freed
        and walk.statuses[link.holder] is :presumed | :reached {
      if walk.visits.last() != link.holder { walk.visits.push(link.holder) }
    }
  }

  walk.spread(graph)
}
