// Lemmas about which blocks the roots reach.

part of heap

proof fn Graph.reaches_in(self, index: Int, hops: Hops) {
  require @reaches_within(index, hops.count)
  claim @reaches(index)
}

proof fn Graph.reaches_next(self, holder: Int, target: Int) {
  require @reaches(holder), @points_at(holder, target)
  claim @reaches(target)

  prove every hops: Hops {
    if @reaches_within(holder, hops.count) { @reaches(target) }
  } by {
    if hops.count < 0 {
      prove @reaches_within(holder, 0)
      @reaches_in(target, Hops { count: 1 })
    } else {
      @reaches_in(target, Hops { count: hops.count + 1 })
    }
  }
}

// These blocks include the roots, and each block that one of them points at.
spec fn Graph.is_closed(self, is_in: [Bool]) -> Bool {
  is_in.size == @marks.size and every index in 0..is_in.size {
    (is_in[index] or not @is_root(index)) and every target in 0..is_in.size {
      if is_in[index] and @points_at(index, target) { is_in[target] }
    }
  }
}

proof fn Graph.reaches_only(self, is_in: [Bool]) {
  require @is_closed(is_in)
  claim every index: Int {
    if @reaches(index) { is_in.get(index) == true }
  }

  prove every index: Int {
    if @reaches(index) { is_in.get(index) == true }
  } by {
    prove every hops: Hops {
      if @reaches_within(index, hops.count) { is_in.get(index) == true }
    } by {
      @reaches_only_within(is_in, index, hops.count)
    }
  }
}

proof fn Graph.reaches_only_within(self, is_in: [Bool], index: Int, hops: Int) {
  require @is_closed(is_in), @reaches_within(index, hops)
  decreases hops
  claim is_in.get(index) == true

  if not @is_root(index) {
    prove every holder in 0..@marks.size {
      if @points_at(holder, index) and @reaches_within(holder, hops - 1) { is_in[holder] }
    } by {
      @reaches_only_within(is_in, holder, hops - 1)
    }
  }
}

// The two heaps differ at most in which of their blocks are kept.
spec fn Graph.is_like(self, other: Graph) -> Bool {
  @bytes == other.bytes
    and @blocks == other.blocks
    and @spans == other.spans
    and @layouts == other.layouts
    and every index, mark in @marks {
      (mark is :freed) == (other.marks[index] is :freed)
        and (mark is :root) == (other.marks[index] is :root)
    }
}

proof fn Graph.reads_like(self, other: Graph) {
  require @is_like(other)
  claim every holder: Int {
    every offset: Int {
      @pointer_at(holder, offset) == other.pointer_at(holder, offset)
        and @has_pointer(holder, offset) == other.has_pointer(holder, offset)
    }
  }

  claim every holder: Int {
    every target: Int {
      @points_at(holder, target) == other.points_at(holder, target)
    }
  }
}

proof fn Graph.reaches_like(self, other: Graph) {
  require @is_like(other)
  claim every index: Int { other.reaches(index) or not @reaches(index) }

  // The other heap reaches this one's roots.
  prove every index in 0..@marks.size {
    if @is_root(index) { other.reaches(index) }
  }

  // What the other heap reaches is closed under this one's pointers.
  prove every holder in 0..@marks.size {
    every target in 0..@marks.size {
      if other.reaches(holder) and @points_at(holder, target) { other.reaches(target) }
    }
  } by {
    other.reaches_next(holder, target)
  }

  // So it includes all that this one reaches.
  @reaches_only(range_list(0, @marks.size).map(index => other.reaches(index)))
}

proof fn Graph.reaches_nothing(self) {
  require not @marks.has(:root)
  claim every index: Int { not @reaches(index) }

  @reaches_only(@marks.map(_ => false))
}
