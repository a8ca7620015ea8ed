// Layouts and roots, which say where a heap's pointers are.

part of heap

// Says where the pointers are in each block that has this label, old or new. This replaces any
// earlier layout of the label. A label without a layout holds no pointers.
pub fn TestHeap.set_layout(edit self, label: Str, fields: [Field]) {
  number = @labels.number(label)
  @layouts.grow_to(Int(number) + 1, [])
  @layouts[number] = fields
  @has_new_layouts = true
}

// Says that pointers are to be followed from this block, for as long as it's live. No block that
// they reach is a leak. It does nothing for null.
pub fn TestHeap.declare_root(edit self, address: Address) {
  if @index_at(address) is some(index) {
    if @marks[index] is :root { return }
    @marks[index] = :root
    @roots.push(index)
    if index < @saved.block_count { @remarked.push(index) }
  } else if address != null {
    @report_bad_result(address)
  }
}

fn TestHeap.graph(self) -> Graph {
  Graph { bytes: @pages.bytes, blocks: @blocks, spans: @spans, marks: @marks, layouts: @layouts }
}

fn TestHeap.follow_pointers(self) -> Walk {
  if @roots.is_empty() { Walk {} } else { Walk.of_all(@graph(), @roots) }
}
