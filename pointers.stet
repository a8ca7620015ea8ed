// Layouts and roots, which say where a heap's pointers are.

part of heap

// Says where the pointers are in each block that has this label, old or new. This replaces any
// earlier layout of the label. A label without a layout holds no pointers.
pub fn TestHeap.set_layout(edit self, label: Str, fields: [Field]) {
  number = @labels.number(label)
  if @layouts.get(number) is some(earlier) and earlier == fields { return }
  @layouts.grow_to(Int(number) + 1, [])
  @layouts[number] = fields
  @has_new_layouts = true
}

// Says that pointers are to be followed from this block, for as long as it's live. No block that
// they reach is a leak. It does nothing for null.
pub fn TestHeap.declare_root(edit self, address: Address) {
  if @index_at(address) is some(index) {
    if @marks[index] is :root { return }
    @marks[index] = :root
    @roots.push(index)
    if index < @saved.block_count { @remarked.push(index) }
  } else if address != null {
    @report_bad_result(address)
  }
}

fn TestHeap.graph(self) -> Graph {
  Graph { bytes: @pages.bytes, blocks: @blocks, spans: @spans, marks: @marks, layouts: @layouts }
}

fn TestHeap.follow_pointers(self) -> Walk {
  if @roots.is_empty() { return Walk { sure_count: @saved.block_count } }

  // Retracing a page's blocks takes about as long as following 16 pointers.
  if @saved.route is some(route)
      and not @has_new_layouts
      and @pages.touched.size + @remarked.size <= 8 + route.links.size / 16 {
    return route.retrace(@graph(), @roots, @changed_blocks())
  }

  Walk.of_all(@graph(), @roots)
}

// Lists the checkpoint's blocks that have been freed since, or that lie on a page that was written.
fn TestHeap.changed_blocks(self) -> List<Size> {
  var changed = @remarked.filter(index => @marks[index] is :freed)
  spans = @spans[..@saved.block_count]
  for page in @pages.touched {
    first = spans.partition_point(span => Int(span.start) + span.size <= page * page_size)
    for index in first..spans.size {
      if spans[index].start >= (page + 1) * page_size { break }
      changed.push(index)
    }
  }

  changed
}

// The fields that have one kind of bad pointer, in blocks of one label.
type BadFields { first: Address, count: Int = 0 }

// Records a problem for each kind of bad pointer, and each label whose blocks hold one.
fn TestHeap.report_bad_pointers(edit self, walk: Walk) {
  if walk.bad_fields.is_empty() { return }

  // Sorting also keeps the report from depending on the route that the walk took.
  var fields = walk.bad_fields.sorted()
  fields.dedup()

  var groups = Map<(Kind, u32), BadFields>()
  for field in fields {
    key = (@bad_pointer_kind(@pointer_in(field)), @blocks[(field >> 32) - 1].label)
    groups.get_or_insert(key, BadFields { first: field }).count += 1
  }

  for (kind, label), group in groups {
    target = @describe_place(@pointer_in(group.first))
    @tally.add(Problem {
      kind,
      label: @labels.texts[label],
      stage: :operation,
      count: group.count,
      detail: "the field at offset {offset_of(group.first)} points to {target}",
    })
  }
}

fn TestHeap.pointer_in(self, field: Address) -> Address {
  Int.wrap(@pages.bytes.load_le64(@spans[(field >> 32) - 1].start + offset_of(field)))
}

fn TestHeap.bad_pointer_kind(self, pointer: Address) -> Kind {
  is_stale = @index_near(pointer) is some(index) and @marks[index] is :freed
  if is_stale { :dangling_pointer } else { :wild_pointer }
}

fn TestHeap.describe_place(self, address: Address) -> Text {
  index = @index_near(address) else return describe_wild(address)
  "offset {address - address_of(index)} of {@describe(index)}"
}
