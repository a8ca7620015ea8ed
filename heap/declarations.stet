// The calls that say which blocks are meant to stay, and where the pointers are.

part of heap

// Says where the pointers are in each block that has this label, old or new. This replaces any
// earlier layout of the label. A label without a layout holds no pointers.
pub fn TestHeap.set_layout(edit self, label: Str, fields: [Field]) {
  claim @labels.texts.has(label)
  claim every number, text in @labels.texts {
    layout_in(@layouts, number)
      == if text == label { fields } else { layout_in(old @layouts, number) }
  }

  number = @labels.number(label)
  if @layouts.get(number) is some(earlier) and earlier == fields { return }
  @layouts.grow_to(Int(number) + 1, [])
  @layouts[number] = fields
  @changes.has_new_layouts = true
}

// Says that pointers are to be followed from this block, for as long as it's live. No block that
// they reach is a leak. It does nothing for null.
pub fn TestHeap.declare_root(edit self, address: Address) {
  claim @marks
    == if (old self).index_at(address) is some(index) {
      (old @marks).with_item_at(index, :root)
    } else {
      old @marks
    }

  claim if address == null or (old self).index_at(address) is not none {
    identical(@tally, old @tally)
  } else {
    @tally.has_added(old @tally, :bad_result, @stage)
  }

  if address != null { @declare(address, :root) }
}

// Says that a block is meant to outlive the operation, so it isn't a leak or cut off. Call this in
// the operation or in the check, for each such block that no root reaches. It covers just that
// block, and does nothing for null.
pub inline fn TestHeap.declare_result(edit self, address: Address) {
  claim @marks
    == if (old self).index_at(address) is some(index) and (old @marks)[index] is not :root {
      (old @marks).with_item_at(index, :kept)
    } else {
      old @marks
    }

  claim if address == null or (old self).index_at(address) is not none {
    identical(@tally, old @tally)
  } else {
    @tally.has_added(old @tally, :bad_result, @stage)
  }

  // A check may come here for each block, so the usual case takes just one look at its mark.
  index = index_of(address)
  if 0 <= index < @marks.size
      and offset_of(address) == 0
      and @marks[index] is :must_be_freed | :kept {
    @marks[index] = :kept
  } else if address != null {
    @declare(address, :kept)
  }
}

// Gives a block this mark, unless it's a root already.
fn TestHeap.declare(edit self, address: Address, mark: Mark) {
  proved require mark is :kept | :root

  if @index_at(address) is some(index) {
    if @marks[index] is :root { return }
    @marks[index] = mark
    if mark is :root { @roots.push(index) }
    if index < @saved.block_count { @changes.remarked.push(index) }
  } else if @index_near(address) is some(index) {
    offset = address - address_of(index)
    @report_block(:bad_result, @blocks[index], "declared offset {offset} of {@describe(index)}")
  } else {
    @report(:bad_result, none, "declared {describe_wild(address)}")
  }
}
