// The words that the claims about pointers use. They go by the rules in README.md, and not by the
// route that a walk takes.

part of heap

spec fn Graph.is_live(self, index: Int) -> Bool {
  0 <= index < @marks.size and @marks[index] is not :freed
}

// This field of the block's layout names the offset, and it fits.
spec fn Graph.has_field(self, holder: Int, field: Field, offset: Int) -> Bool {
  @is_live(holder)
    and (@layouts.get(@blocks[holder].label) is some(fields) and fields.has(field))
    and offset + 8 <= @spans[holder].size
    and match field {
      :single(only) => offset == only
      :repeating(first, step) => offset >= first and (offset - first) % step == 0
    }
}

spec fn Graph.pointer_at(self, holder: Int, offset: Int) -> Int {
  Int.wrap(@bytes.load_le64(@spans[holder].start + offset))
}

// The pointer is anywhere from a live block's start to just past its end.
spec fn Graph.leads_to(self, pointer: Int, target: Int) -> Bool {
  @is_live(target) and 0 <= pointer - (target + 1) * addresses_per_block <= @spans[target].size
}

spec fn Graph.points_at(self, holder: Int, target: Int) -> Bool {
  any field: Field {
    any offset: Int {
      @has_field(holder, field, offset) and @leads_to(@pointer_at(holder, offset), target)
    }
  }
}

spec data Hops { count: Int }

spec fn Graph.reaches(self, index: Int) -> Bool {
  any hops: Hops { @reaches_within(index, hops.count) }
}

spec fn Graph.reaches_within(self, index: Int, hops: Int) -> Bool {
  decreases hops

  @marks.get(index) is some(:root)
    or (hops > 0 and any holder in 0..@marks.size {
      @points_at(holder, index) and @reaches_within(holder, hops - 1)
    })
}
