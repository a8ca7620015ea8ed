// The test allocator's state, and the claims that every call on it keeps. The calls themselves are
// in heap/. The words that their claims use, and the steps of their proofs, are in proofs/.

part heap/access, heap/addresses, heap/allocation, heap/checkpoint, heap/declarations, heap/losses
part heap/misuse, heap/placement, heap/pointers, heap/route, heap/stages, heap/walk
part proofs/heap_terms, proofs/losses, proofs/pointer_terms, proofs/reach, proofs/route, proofs/walk

import ./fault { Fault }
import ./labels { Labels }
import ./layout { Field }
import ./pages { Pages, page_size }
import ./problem { Kind, Problem, Stage, Tally }
import ./spare_room { SpareRoom }

// Add to an address to reach a block's later bytes. It takes 8 bytes to store one.
pub type Address = Int

pub const null: Address = 0

// An offset is a signed 32-bit number. This limit leaves a gigabyte of addresses after any block.
pub type Capacity = Int where 0 <= it <= 1 << 30

// New blocks are full of this byte. Eight of them make an address that's in no block.
pub const junk: u8 = 0xa5

pub data OutOfMemory {}

OutOfMemory is Shown {
  fn text(self) -> Text { "out of memory" }
}

// Stops code at a bad read, write or resize, where a real machine might have crashed. The heap has
// recorded the problem already, so catching this doesn't hide it.
pub data BadAccess { kind: Kind }

BadAccess is Shown {
  fn text(self) -> Text { @kind.title }
}

// A block is spread over three lists, so that each call reads as little memory as it can.
//
// This is all that a read or a write needs. `start` is a position in the heap's bytes. A freed
// block's `size` is 0, so one comparison catches a stale address too.
type Span { start: u32, size: u32 }

// The list has each root, and otherwise only blocks that have been freed.
spec fn are_roots(roots: [Size], marks: [Mark]) -> Bool {
  (every root in roots { marks.get(root) is some(:root | :freed) })
    and every index, mark in marks { mark is not :root or roots.has(index) }
}

spec fn total_size(spans: [Span]) -> Int { spans.sum(span => Int(span.size)) }

// This is all that a declaration needs. If the roots don't reach it at the end of a run, a block
// that `must_be_freed` is a leak, and one that `must_be_reached` is cut off. With the first two
// cases in this place, `declare_result` tests for both in one comparison.
type Mark = must_be_freed | kept | must_be_reached | root | freed

// A block can be declared or freed, and neither is ever taken back in the same run.
spec fn may_become(earlier: Mark, later: Mark) -> Bool {
  later == earlier or match later {
    :freed => true
    :root => earlier is not :freed
    :kept => earlier is :must_be_freed | :must_be_reached
    :must_be_freed | :must_be_reached => false
  }
}

// This is for reports. `label` is a position in the heap's list of labels.
type Block { size: u32, label: u32 }

// This keeps a heap from being copied. If drilled code could put back an earlier copy, that would
// erase its allocations and its mistakes, and leave nothing to notice it by.
//
// A seal on a type that owns memory has no `copy`. A `unique type` wouldn't do, since test code
// may copy one, and drills are mostly written in tests.
sealed NoCopy

pub type TestHeap {
  // How many bytes the live blocks may hold in all, and how many they do.
  pub readonly capacity: Capacity,
  pub readonly used: Size = 0,

  // The run that's under way. An operation that panics can log this to say which run it was in.
  pub readonly fault: Fault = :clean,
  internal readonly stage: Stage = :setup,
  internal readonly log: RunLog = RunLog {},

  pages: Pages = Pages.new(),
  slack: Slack = Slack {},

  // The furthest that a span can end. A checkpoint's bytes take half of this at most, and so do the
  // live blocks, so compacting always makes room. Only tests set it lower.
  max_position: u32 = u32.max_value(),

  // The block at index i has the number i + 1, since null has the number 0. Freed blocks stay here.
  blocks: List<Block> = [],
  spans: List<Span> = [],
  marks: List<Mark> = [],

  // Each label's pointer fields, by its number. The list stops at the last label to be given any.
  layouts: List<List<Field>> = [],

  // The blocks that are marked as roots, so that a walk needn't search. Some may have been freed.
  roots: List<Size> = [],

  saved: Checkpoint = Checkpoint {},
  changes: Changes = Changes {},

  internal readonly labels: Labels = Labels.new(),
  internal readonly tally: Tally = Tally.new(),
  no_copy: NoCopy<Text>? = none,
}
  claim @spans.size == @blocks.size and @marks.size == @blocks.size and @blocks.size < 1 << 31
  claim @saved.block_count <= @blocks.size and @saved.blocks.size == @saved.block_count
  claim @saved.spans.size == @saved.block_count and @saved.marks.size == @saved.block_count
  claim every block in @blocks { block.label < @labels.texts.size }
  claim every request in @log.requests { request.label < @labels.texts.size }
  claim @log.requests.size == min(@log.request_count, @fault.number() else @log.request_count)
  claim every index in @changes.remarked {
    index < @saved.block_count and @saved.marks[index] is not :freed
  }

  // Nothing can be read or written through a freed block, and all of a live one can.
  claim every index in 0..@blocks.size {
    @spans[index].size == if @marks[index] is :freed { 0 } else { @blocks[index].size }
  }

  claim every index in 0..@saved.block_count {
    @saved.spans[index].size == if @saved.marks[index] is :freed { 0 } else { @blocks[index].size }
  }

  // Live blocks don't overlap, and the checkpoint's don't either, so that it's safe to go back.
  claim @slack.spare.is_within(@saved.block_count, @spans.size)
  claim if @slack.first_reused is some(index) { @saved.block_count <= index < @spans.size }
  claim @has_rooms_apart() and lie_in_order(@saved.spans, @pages.saved_size)
  claim every index in @saved.block_count..@spans.size { @spans[index].start >= @pages.saved_size }

  // Only the end of a run reports lost blocks and bad pointers.
  claim @stage is :setup or every key: (Kind, Text?) {
    key.0 is not :leak | :cut_off | :dangling_pointer | :wild_pointer
      or @tally.find(key.0, key.1, :operation) is none
  }

  // The list of roots agrees with the marks, and its first part with the checkpoint's.
  claim are_roots(@roots, @marks) and @saved.root_count <= @roots.size
  claim are_roots(@roots[..@saved.root_count], @saved.marks)
  claim @changes.has_new_layouts or @layouts == @saved.layouts

  claim lists_live(@saved.live, @saved.block_count, @saved.marks)

  // The route is the checkpoint's, and has each block that can be cut off.
  claim if @saved.route is some(route) { @saved.root_count > 0 and route.is_of(@saved_graph()) }
  claim every index, mark in @saved.marks {
    mark is not :must_be_reached or (@saved.route is some(route) and route.has(index))
  }

  // The count of bytes in use is right, and positions stay within their limit.
  claim @used == total_size(@spans) and @used <= @capacity
  claim @saved.used == total_size(@saved.spans) and @saved.used <= @capacity
  claim 2 * @capacity <= @max_position and @pages.saved_size <= @max_position / 2
  claim @pages.bytes.size <= @max_position

  // All that can happen to one of the checkpoint's blocks is that its mark changes, and that's
  // noted.
  claim every index in 0..@saved.block_count {
    @saved.marks[index] is not :must_be_freed
      and @blocks[index] == @saved.blocks[index]
      and @spans[index].start == @saved.spans[index].start
      and may_become(@saved.marks[index], @marks[index])
      and (@marks[index] == @saved.marks[index] or @changes.remarked.has(index))
  }

  // A declaration, of a result or of a root, lasts until the block is freed or the heap is
  // restored.
  claim every pub method except [restore] {
    every index, mark in old @marks { index < @marks.size and may_become(mark, @marks[index]) }
  }

  // Drilled code can't change its fault or its stage, and only its allocations are counted.
  claim every pub method except [begin_operation, begin_check, end_run] {
    @fault == old @fault and @stage == old @stage
  }

  claim every pub method except [allocate, resize, begin_operation] {
    @log.request_count == old @log.request_count and @log.requests == old @log.requests
  }

  // Nothing that drilled code calls can take a problem back.
  claim every pub method except [begin_operation] { @tally.has_all_of(old @tally) }

  // Nothing at all takes back one of the setup's, since no clean run may have reported it yet.
  claim every pub method { @tally.has_setup_of(old @tally) }

  // A read or a write is reported just if it fails, so catching that doesn't hide it.
  claim every pub method except [
    allocate,
    resize,
    free,
    declare_result,
    declare_root,
    report,
    begin_operation,
    end_run,
  ] {
    if fails { @has_reported_bad_access(old self) } else { identical(@tally, old @tally) }
  }

  // A block keeps its size and its label, and a label keeps its layout until it's given another.
  claim every pub method except [restore, set_layout] { @layouts == old @layouts }
  claim every pub method except [restore] { (old @blocks).is_prefix_of(@blocks) }

  // The methods that are left out say for themselves what they do to the marks and the contents.
  claim every pub method except [allocate, resize, free, restore, declare_result, declare_root] {
    @marks == old @marks and @blocks == old @blocks
  }

  claim every pub method except [
    allocate,
    resize,
    free,
    restore,
    store8,
    store16,
    store32,
    store64,
    store_int,
    store_bytes,
    fill,
    move_bytes,
  ] { @has_bytes_of(old self) }

  // No call changes what a restore goes back to.
  claim every pub method { @has_checkpoint_of(old self) }

pub fn TestHeap.new(capacity: Capacity) -> TestHeap { TestHeap { capacity } }

// Returns a separate heap with the same blocks at the same addresses. It's part of no run, so none
// of its allocations is made to fail, and it can't take the place of a run's heap.
pub fn TestHeap.duplicate(self) -> TestHeap {
  TestHeap { ..copy self, stage: :setup, no_copy: none }
}

// About how many bytes `duplicate` has to copy. Freed blocks count too.
internal fn TestHeap.copy_cost(self) -> Int { @pages.bytes.size + bytes_per_record * @blocks.size }

// Returns what has gone wrong on this heap so far.
pub fn TestHeap.problems(self) -> List<Problem> { @tally.list() }
