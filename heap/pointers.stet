// Follows the pointers at the end of a run, and reports the bad ones.

part of heap

fn TestHeap.graph(self) -> Graph {
  // The claims about pointers look at the heap through this too, so a slip here would fool them.
  claim result.bytes == @pages.bytes and result.blocks == @blocks and result.spans == @spans
  claim result.marks == @marks and result.layouts == @layouts

  Graph { bytes: @pages.bytes, blocks: @blocks, spans: @spans, marks: @marks, layouts: @layouts }
}

fn TestHeap.follow_pointers(self) -> Walk {
  claim @is_walked(result)

  if @roots.is_empty() {
    proof @graph().reaches_nothing()
    return Walk { has_doubts: false }
  }

  // Retracing a page's blocks takes about as long as following 16 pointers.
  if @saved.route is some(route)
      and not @changes.has_new_layouts
      and @pages.touched.size + @changes.remarked.size <= 8 + route.links.size / 16 {
    changed = @changed_blocks(route)
    proof route.still_fits(@saved_graph(), @graph(), changed)
    return route.retrace(@graph(), @roots, changed)
  }

  Walk.of_all(@graph(), @roots, @graph().first_statuses_since(@saved), keeps_links: false)
}

// Lists the checkpoint's blocks that have been freed since, or that lie on a page that was written.
fn TestHeap.changed_blocks(self, route: Route) -> List<Size> {
  proved require route.is_of(@saved_graph())
  claim route.lists_changes(@saved_graph(), @graph(), result)

  var changed = @changes.remarked.filter(index => @marks[index] is :freed)

  // A bad pointer has to be judged again, since a new block may have its address.
  for field in route.bad_fields { changed.push(index_of(field)) }

  spans = @spans[..@saved.block_count]
  spec listed = changed
  for done, page in @pages.touched {
    invariant listed.is_prefix_of(changed) and every index in changed { index < spans.size }
    invariant every earlier in @pages.touched[..done] {
      every index, span in spans {
        changed.has(index)
          or span.size == 0
          or span.start + span.size <= earlier * page_size
          or span.start >= (earlier + 1) * page_size
      }
    }

    // Each block is searched for, since any number of freed ones may lie at one position.
    var at = page * page_size
    spec before = changed
    loop {
      invariant before.is_prefix_of(changed) and every index in changed { index < spans.size }
      invariant every index, span in spans {
        changed.has(index)
          or span.size == 0
          or span.start + span.size <= page * page_size
          or span.start + span.size > at
      }

      index = spans.partition_point(span => Int(span.start) + span.size <= at)
      if index == spans.size or spans[index].start >= (page + 1) * page_size { break }
      changed.push(index)
      at = Int(spans[index].start) + spans[index].size
    }
  }

  changed
}

// The fields that have one kind of bad pointer, in blocks of one label.
type BadFields { first: Address, count: Int = 0 }

// Records a problem for each kind of bad pointer, and each label whose blocks hold one.
fn TestHeap.report_bad_pointers(edit self, walk: Walk) {
  proved require walk.is_complete(@graph())
  proved require @stage is :setup and every key: (Kind, Text?) {
    key.0 is not :dangling_pointer | :wild_pointer or @tally.find(key.0, key.1, :operation) is none
  }

  claim @has_reported_bad_pointers()
  claim @tally.has_all_of(old @tally)
    and @tally.differs_only_in(old @tally, :dangling_pointer, :wild_pointer)

  if walk.bad_fields.is_empty() { return }

  groups = @bad_fields_by_label(walk)
  for (kind, label), group in groups {
    invariant every key: (Kind, Text) {
      key.0 is not :dangling_pointer | :wild_pointer
        or @tally.find(key.0, key.1, :operation) is none
        or any field: Address { @has_bad_pointer(field, key.0, key.1) }
    }

    invariant every key, _ in groups {
      _rest.has(key) or @tally.find(key.0, @labels.texts[key.1], :operation) is not none
    }

    spec before = @tally
    target = @describe_place(@pointer_in(group.first))
    @tally.add(Problem {
      kind,
      label: @labels.texts[label],
      stage: :operation,
      count: group.count,
      detail: "the field at offset {offset_of(group.first)} points to {target}",
    })

    // This group is now reported, and the earlier ones still are.
    prove @tally.find(kind, @labels.texts[label], :operation) is not none
      and every key: (Kind, Text?) {
        before.find(key.0, key.1, :operation) is none
          or @tally.find(key.0, key.1, :operation) is not none
      }
  }
}

fn TestHeap.bad_fields_by_label(self, walk: Walk) -> Map<(Kind, u32), BadFields> {
  proved require walk.is_complete(@graph())
  claim @are_bad_groups(result)
  claim every field in walk.bad_fields { @has_group_of(result, field) }

  // Sorting also keeps the report from depending on the route that the walk took.
  var fields = walk.bad_fields.sorted()
  fields.dedup()

  var groups = Map<(Kind, u32), BadFields>()
  for done, field in fields {
    invariant @are_bad_groups(groups)
    invariant every earlier in fields[..done] { @has_group_of(groups, earlier) }

    prove @graph().is_bad_field(field)
    key = (@bad_pointer_kind(@pointer_in(field)), @blocks[index_of(field)].label)
    prove @has_bad_pointer(field, key.0, @labels.texts[key.1])
    groups.get_or_insert(key, BadFields { first: field }).count += 1
  }

  groups
}

spec fn TestHeap.are_bad_groups(self, groups: Map<(Kind, u32), BadFields>) -> Bool {
  every (kind, label), group in groups {
    group.count > 0
      and label < @labels.texts.size
      and @has_bad_pointer(group.first, kind, @labels.texts[label])
  }
}

spec fn TestHeap.has_group_of(self, groups: Map<(Kind, u32), BadFields>, field: Int) -> Bool {
  any (kind, label), _ in groups {
    @has_bad_pointer(field, kind, @labels.texts.get(label) else "")
  }
}

fn TestHeap.pointer_in(self, field: Address) -> Address {
  Int.wrap(@pages.bytes.load_le64(@spans[index_of(field)].start + offset_of(field)))
}

fn TestHeap.bad_pointer_kind(self, pointer: Address) -> Kind {
  is_stale = @index_near(pointer) is some(index) and @marks[index] is :freed
  if is_stale { :dangling_pointer } else { :wild_pointer }
}
