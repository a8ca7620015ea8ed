// A walk that knows nothing of the data is slower than a check that was written for it. So the
// starting heap is walked once, and a run's walk only reads the blocks that the run has changed.

part of heap

// The positions in a route's links of those that one block holds. A block that holds none has an
// empty range at the end.
type LinkRange { first: u32, end: u32 }

// What the walk of the starting heap found. The blocks that it reached are `presumed`.
type Route {
  statuses: List<Status>,
  links: List<Link>,
  ranges: List<LinkRange>,
  bad_fields: List<Address>,
}
  claim @ranges.size == @statuses.size
  claim every status in @statuses { status is not :presumed_changed | :reached }
  claim every range in @ranges { range.first <= range.end <= @links.size }
  claim every at, link in @links {
    @statuses.get(link.holder) is some(:presumed)
      and @statuses.get(link.target) is some(:presumed)
      and @ranges[link.holder].first <= at < @ranges[link.holder].end
  }

fn Route.of(graph: Graph, roots: [Size]) -> Route {
  proved require are_roots(roots, graph.marks)
  claim result.is_of(graph)

  Walk { statuses, links, bad_fields, .. } =
    Walk.of_all(graph, roots, graph.first_statuses(), keeps_links: true)
  var ranges =
    List.filled(statuses.size, LinkRange { first: u32(links.size), end: u32(links.size) })
  for at, link in links {
    invariant every earlier, other in links[..at] {
      ranges[other.holder].first <= earlier < ranges[other.holder].end
    }

    edit range = ranges[link.holder]
    range = LinkRange { first: min(range.first, u32(at)), end: u32(at + 1) }
  }

  Route {
    statuses: statuses.map(status => if status is :reached { Status.presumed } else { status }),
    links,
    ranges,
    bad_fields,
  }
}

// Reaches the same blocks as `Walk.of_all`. The layouts have to be the route's, and `changed` has
// to list each block that may have been written or freed, or that had a bad pointer.
fn Route.retrace(self, graph: Graph, roots: [Size], take changed: List<Size>) -> Walk {
  proved require are_roots(roots, graph.marks) and @fits(graph, changed)
  claim result.is_complete(graph)
  claim result.has_doubts
    or every index in 0..@statuses.size { not @has(index) or result.has_reached(index) }

  // In the route's order, a block comes after those that first led to it. So if it's still presumed
  // at its turn, it really is reached.
  changed.sort_by_int(index => Int(@ranges[index].first))
  changed.dedup()

  var walk = @presume(graph, changed)
  walk.reach_roots(graph, roots)
  for done, index in changed {
    invariant @is_tracked(walk, graph) and walk.has_reached_roots(graph)
    invariant @is_supported(walk, graph, changed[done..])

    if walk.statuses[index] is :presumed_changed {
      proof @presumes_rightly(walk, graph, changed[done..], index)
      walk.reach(index)
      walk.spread(graph)
    }

    @doubt_targets(edit walk, index)
  }

  // Every changed block has had its turn, so whatever is still presumed is reached.
  prove every index, status in walk.statuses {
    if status is :presumed { graph.reaches(index) }
  } by {
    // This goes by induction along the route.
    @presumes_rightly(walk, graph, [], index)
  }

  if walk.has_doubts { @reread_holders(edit walk, graph) }
  proof @is_retraced(walk, graph)
  walk
}

// Starts a walk that presumes all of the route's live blocks.
fn Route.presume(self, graph: Graph, changed: [Size]) -> Walk {
  proved require @fits(graph, changed)
  claim @is_tracked(result, graph) and @is_supported(result, graph, changed)

  var walk = Walk { has_doubts: false }
  walk.statuses.reserve(graph.marks.size)
  walk.statuses.extend(@statuses)
  for done, index in changed {
    invariant every other, status in @statuses {
      if not changed[..done].has(other) {
        walk.statuses[other] == status
      } else if graph.is_live(other) {
        walk.statuses[other] == if status is :presumed { Status.presumed_changed } else { status }
      } else {
        walk.statuses[other] is :freed and (status is not :presumed or walk.has_doubts)
      }
    }

    if graph.marks[index] is :freed {
      if @statuses[index] is :presumed { walk.has_doubts = true }
      walk.statuses[index] = :freed
    } else if walk.statuses[index] is :presumed {
      walk.statuses[index] = :presumed_changed
    }
  }

  graph.add_first_statuses(edit walk.statuses)
  walk
}

// Stops presuming the blocks that a changed one led to, if nothing has been seen to point at them.
fn Route.doubt_targets(self, edit walk: Walk, changed: Size) {
  proved require changed < @statuses.size <= walk.statuses.size
  claim walk.has_only_doubted(old walk)
  claim every at, link in @links {
    if @supports(walk, at) {
      link.holder != changed and walk.statuses[link.holder] == (old walk).statuses[link.holder]
    }
  }

  var doubted = List<Size>(), holder = changed
  loop {
    // As a rule there's nothing to doubt, and this search is faster than the loop.
    (first, end) = (Int(@ranges[holder].first), Int(@ranges[holder].end))
    unsure = @links[first..end].find_where(link => walk.statuses[link.target] is not :reached)
    for at in first + (unsure else end - first)..end {
      invariant every other, link in @links {
        if @supports(walk, other)
            and (link.holder != holder or other < at)
            and not doubted.has(link.holder) {
          link.holder != changed and walk.statuses[link.holder] == (old walk).statuses[link.holder]
        }
      }

      target = @links[at].target

      // A block whose own links come first was reached some other way.
      if walk.statuses[target] is :presumed | :presumed_changed and at < @ranges[target].first {
        walk.statuses[target] = :unseen
        walk.has_doubts = true
        doubted.push(target)
      }
    }

    holder = doubted.pop() else return
  }
}

// A block that hasn't changed may still point at one that's been doubted or freed.
fn Route.reread_holders(self, edit walk: Walk, graph: Graph) {
  proved require @is_tracked(walk, graph)
  proved require every index, status in walk.statuses {
    status is not :presumed_changed and (status is not :presumed or graph.reaches(index))
  }

  claim @is_tracked(walk, graph) and @has_no_loose_ends(walk) and walk.extends(old walk)

  for done, link in @links {
    invariant walk.is_sound(graph) and walk.has_read_visits(graph) and walk.extends(old walk)
    invariant every earlier in @links[..done] {
      not walk.has_reached(earlier.holder)
        or walk.has_queued(earlier.holder)
        or walk.has_reached(earlier.target)
    }

    if walk.statuses[link.target] is :unseen | :freed
        and walk.has_reached(link.holder)
        and walk.visits.last() != link.holder {
      walk.statuses[link.holder] = :reached
      walk.visits.push(link.holder)
    }
  }

  walk.spread(graph)
}
