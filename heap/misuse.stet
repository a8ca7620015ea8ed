// Records the mistakes that calls on a heap make, and puts them into words.

part of heap

internal fn TestHeap.report(edit self, kind: Kind, take label: Text?, take detail: Text) {
  proved require kind is not :leak | :cut_off | :dangling_pointer | :wild_pointer
  claim @tally.has_added(old @tally, kind, @stage) and @tally.count_of(kind, @stage) > 0

  @tally.add(Problem { kind, label, stage: @stage, count: 1, detail })
}

fn TestHeap.report_block(edit self, kind: Kind, block: Block, take detail: Text) {
  proved require kind is not :leak | :cut_off | :dangling_pointer | :wild_pointer

  @report(kind, @labels.texts[block.label], detail)
}

fn TestHeap.report_full(edit self, size: Size, label_index: u32) {
  detail = "asked for {size} bytes, with {@used} of {@capacity} in use"
  @report(:heap_full, @labels.texts[label_index], detail)
}

fn TestHeap.report_bad_free(edit self, address: Address) -> Kind {
  index = @index_near(address) else {
    @report(:wild_free, none, "freed {describe_wild(address)}")
    return :wild_free
  }

  block = @blocks[index]
  offset = address - address_of(index)
  if offset == 0 {
    @report_block(:double_free, block, "freed a block of size {block.size} again")
    return :double_free
  }

  @report_block(:interior_free, block, "freed offset {offset} of {@describe(index)}")
  :interior_free
}

table Access | verb: Str {
  load       | "read"
  store      | "wrote"
}

fn TestHeap.report_bad_access(edit self, address: Address, count: Int, access: Access) -> Kind {
  action = "{access.verb} {count.with_noun("byte", "bytes")} at"
  index = @index_near(address) else {
    @report(:wild_access, none, "{action} {describe_wild(address)}")
    return :wild_access
  }

  block = @blocks[index]
  kind: Kind = if @marks[index] is :freed { :use_after_free } else { :out_of_bounds }
  @report_block(kind, block, "{action} offset {address - address_of(index)} of {@describe(index)}")
  kind
}

fn TestHeap.describe_place(self, address: Address) -> Text {
  index = @index_near(address) else return describe_wild(address)
  "offset {address - address_of(index)} of {@describe(index)}"
}

fn TestHeap.describe(self, index: Size) -> Text {
  size = @blocks[index].size
  if @marks[index] is :freed { "a freed block of size {size}" } else { "a block of size {size}" }
}

fn describe_wild(address: Address) -> Text {
  if address == null { return "null" }
  if -4096 < address < 4096 { return "null + {address}" }
  "address 0x{u64.wrap(address).hex(16)}"
}
