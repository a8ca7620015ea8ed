// The test allocator.
//
// An address isn't a position in the heap's bytes. Its high half is a block's number, and its low
// half is an offset from that block's start. No number is used twice, so an address that's stale,
// or strays by under 2 GiB, never lands in a neighbor, and is pinned on the block it was meant for.

part heap/losses
part access, memory, pointers, reach, route, runs, walk
part proofs/losses, proofs/reach, proofs/route, proofs/walk

import ./fault { Fault }
import ./labels { Labels }
import ./layout { Field }
import ./pages { Pages, page_size }
import ./problem { Kind, Problem, Stage, Tally }

// Add to an address to reach a block's later bytes. It takes 8 bytes to store one.
pub type Address = Int

pub const null: Address = 0

// An offset is a signed 32-bit number. This limit leaves a gigabyte of addresses after any block.
pub type Capacity = Int where 0 <= it <= 1 << 30

// New blocks are full of this byte. Eight of them make an address that's in no block.
pub const junk: u8 = 0xa5

const addresses_per_block = 1 << 32

// Going through a block's records takes about as long as copying this many bytes.
const bytes_per_record = 32

pub data OutOfMemory {}

OutOfMemory is Shown {
  fn text(self) -> Text { "out of memory" }
}

// Stops code at a bad read, write or resize, where a real machine might have crashed. The heap has
// recorded the problem already, so catching this doesn't hide it.
pub data BadAccess { kind: Kind }

BadAccess is Shown {
  fn text(self) -> Text { @kind.title }
}

// A block is spread over three lists, so that each call reads as little memory as it can.
//
// This is all that a read or a write needs. `start` is a position in the heap's bytes. A freed
// block's `size` is 0, so one comparison catches a stale address too.
type Span { start: u32, size: u32 }

// Each span ends before the next begins, and by `end`.
spec fn lie_in_order(spans: [Span], end: Int) -> Bool {
  every later in 0..spans.size {
    spans[later].start + spans[later].size <= end and every earlier in 0..later {
      spans[earlier].start + spans[earlier].size <= spans[later].start
    }
  }
}

// The list has each root, and otherwise only blocks that have been freed.
spec fn are_roots(roots: [Size], marks: [Mark]) -> Bool {
  (every root in roots { marks.get(root) is some(:root | :freed) })
    and every index, mark in marks { mark is not :root or roots.has(index) }
}

// The list is in order, and has each of the first `count` blocks that's live.
spec fn lists_live(live: [u32], count: Int, marks: [Mark]) -> Bool {
  count <= marks.size
    and (every later, index in live {
      index < count and every earlier in live[..later] { earlier < index }
    })
    and every index in 0..count {
      marks[index] is :freed or any listed in live { listed == index }
    }
}

spec fn total_size(spans: [Span]) -> Int { spans.sum(span => Int(span.size)) }

// This is all that a declaration needs. If the roots don't reach it at the end of a run, a block
// that `must_be_freed` is a leak, and one that `must_be_reached` is cut off. With the first two
// cases in this place, `declare_result` tests for both in one comparison.
type Mark = must_be_freed | kept | must_be_reached | root | freed

// A block can be declared or freed, and neither is ever taken back in the same run.
spec fn may_become(earlier: Mark, later: Mark) -> Bool {
  later == earlier or match later {
    :freed => true
    :root => earlier is not :freed
    :kept => earlier is :must_be_freed | :must_be_reached
    :must_be_freed | :must_be_reached => false
  }
}

// This is for reports. `label` is a position in the heap's list of labels.
type Block { size: u32, label: u32 }

// An allocation that an operation asked for. It needn't fit, so its size may be past a u32's.
internal data Request { size: Size, label: u32 }

// A resize, by the indexes of the old block and the new one.
type Move { from: u32, to: u32 }

// What a restore needs apart from the bytes. The proof-only lists are for claims to compare with.
type Checkpoint {
  block_count: Size = 0,
  used: Size = 0,
  marks: List<Mark> = [],
  layouts: List<List<Field>> = [],
  root_count: Size = 0,

  // The indexes of the live blocks, so that a run needn't go through the freed ones.
  live: List<u32> = [],

  // There's none without roots. It can be large, so the heap's duplicates share it.
  route: Frozen<Route>? = none,

  blocks: ProofOnly<List<Block>> = proof_only([]),
  spans: ProofOnly<List<Span>> = proof_only([]),
}

// This keeps a heap from being copied. If drilled code could put back an earlier copy, that would
// erase its allocations and its mistakes, and leave nothing to notice it by.
//
// A seal on a type that owns memory has no `copy`. A `unique type` wouldn't do, since test code
// may copy one, and drills are mostly written in tests.
sealed NoCopy

pub type TestHeap {
  // How many bytes the live blocks may hold in all, and how many they do.
  pub readonly capacity: Capacity,
  pub readonly used: Size = 0,

  // The run that's under way. An operation that panics can log this to say which run it was in.
  pub readonly fault: Fault = :clean,
  internal readonly stage: Stage = :setup,

  // How many allocations the operation has asked for, granted or not, and a list of them. The list
  // stops at the first that's made to fail, or else a loop that retries would fill real memory.
  request_count: Int = 0,
  internal readonly requests: List<Request> = [],

  // How many blocks there were when the run's fault first refused an allocation, once it has.
  blocks_at_failure: Size? = none,

  // The run's resizes, in order. They're only noted if its losses may be compared with another's.
  moves: List<Move> = [],
  notes_moves: Bool = false,

  pages: Pages = Pages.new(),

  // The furthest that a span can end. A checkpoint's bytes take half of this at most, and so do the
  // live blocks, so compacting always makes room. Only tests set it lower.
  max_position: u32 = u32.max_value(),

  // The block at index i has the number i + 1, since null has the number 0. Freed blocks stay here.
  blocks: List<Block> = [],
  spans: List<Span> = [],
  marks: List<Mark> = [],

  // A block that's resized in a run may keep spare room for its next resize. This has the room of
  // each block after the checkpoint's, or 0 if that's just its size, and stops at the last to have
  // any.
  rooms: List<u32> = [],

  // The blocks lie in the order of their indexes, until a resize leaves one in its old place. This
  // is the lowest index whose place was taken over in that way.
  first_reused: Size? = none,

  // Each label's pointer fields, by its number. The list stops at the last label to be given any.
  layouts: List<List<Field>> = [],

  // The blocks that are marked as roots, so that a walk needn't search. Some may have been freed.
  roots: List<Size> = [],

  saved: Checkpoint = Checkpoint {},

  // The checkpoint's blocks whose marks have changed since, and whether any layout may have.
  remarked: List<Size> = [],
  has_new_layouts: Bool = false,

  // How many bytes of freed blocks `compact` would get back.
  garbage: Size = 0,

  internal readonly labels: Labels = Labels.new(),
  internal readonly tally: Tally = Tally.new(),
  no_copy: NoCopy<Text>? = none,
}
  claim @spans.size == @blocks.size and @marks.size == @blocks.size and @blocks.size < 1 << 31
  claim @saved.block_count <= @blocks.size and @saved.blocks.size == @saved.block_count
  claim @saved.spans.size == @saved.block_count and @saved.marks.size == @saved.block_count
  claim every block in @blocks { block.label < @labels.texts.size }
  claim every request in @requests { request.label < @labels.texts.size }
  claim @requests.size == min(@request_count, @fault.number() else @request_count)
  claim every index in @remarked {
    index < @saved.block_count and @saved.marks[index] is not :freed
  }

  // Nothing can be read or written through a freed block, and all of a live one can.
  claim every index in 0..@blocks.size {
    @spans[index].size == if @marks[index] is :freed { 0 } else { @blocks[index].size }
  }

  claim every index in 0..@saved.block_count {
    @saved.spans[index].size == if @saved.marks[index] is :freed { 0 } else { @blocks[index].size }
  }

  // Live blocks don't overlap, and the checkpoint's don't either, so that it's safe to go back.
  claim @saved.block_count + @rooms.size <= @spans.size
  claim if @first_reused is some(index) { @saved.block_count <= index < @spans.size }
  claim @has_rooms_apart() and lie_in_order(@saved.spans, @pages.saved_size)
  claim every index in @saved.block_count..@spans.size { @spans[index].start >= @pages.saved_size }

  // Only the end of a run reports lost blocks and bad pointers.
  claim @stage is :setup or every key: (Kind, Text?) {
    key.0 is not :leak | :cut_off | :dangling_pointer | :wild_pointer
      or @tally.find(key.0, key.1, :operation) is none
  }

  // The list of roots agrees with the marks, and its first part with the checkpoint's.
  claim are_roots(@roots, @marks) and @saved.root_count <= @roots.size
  claim are_roots(@roots[..@saved.root_count], @saved.marks)
  claim @has_new_layouts or @layouts == @saved.layouts

  claim lists_live(@saved.live, @saved.block_count, @saved.marks)

  // The route is the checkpoint's, and has each block that can be cut off.
  claim if @saved.route is some(route) { @saved.root_count > 0 and route.is_of(@saved_graph()) }
  claim every index, mark in @saved.marks {
    mark is not :must_be_reached or (@saved.route is some(route) and route.has(index))
  }

  // The count of bytes in use is right, and positions stay within their limit.
  claim @used == total_size(@spans) and @used <= @capacity
  claim @saved.used == total_size(@saved.spans) and @saved.used <= @capacity
  claim 2 * @capacity <= @max_position and @pages.saved_size <= @max_position / 2
  claim @pages.bytes.size <= @max_position

  // All that can happen to one of the checkpoint's blocks is that its mark changes, and that's
  // noted.
  claim every index in 0..@saved.block_count {
    @saved.marks[index] is not :must_be_freed
      and @blocks[index] == @saved.blocks[index]
      and @spans[index].start == @saved.spans[index].start
      and may_become(@saved.marks[index], @marks[index])
      and (@marks[index] == @saved.marks[index] or @remarked.has(index))
  }

  // A declaration, of a result or of a root, lasts until the block is freed or the heap is
  // restored.
  claim every pub method except [restore] {
    every index, mark in old @marks { index < @marks.size and may_become(mark, @marks[index]) }
  }

  // Drilled code can't change its fault or its stage, and only its allocations are counted.
  claim every pub method except [begin_operation, begin_check, end_run] {
    @fault == old @fault and @stage == old @stage
  }

  claim every pub method except [allocate, resize, begin_operation] {
    @request_count == old @request_count and @requests == old @requests
  }

  // Nothing that drilled code calls can take a problem back.
  claim every pub method except [begin_operation] { @tally.has_all_of(old @tally) }

  // Nothing at all takes back one of the setup's, since no clean run may have reported it yet.
  claim every pub method { @tally.has_setup_of(old @tally) }

  // A read or a write is reported just if it fails, so catching that doesn't hide it.
  claim every pub method except [
    allocate,
    resize,
    free,
    declare_result,
    declare_root,
    report,
    begin_operation,
    end_run,
  ] {
    if fails { @has_reported_bad_access(old self) } else { identical(@tally, old @tally) }
  }

  // A block keeps its size and its label, and a label keeps its layout until it's given another.
  claim every pub method except [restore, set_layout] { @layouts == old @layouts }
  claim every pub method except [restore] { (old @blocks).is_prefix_of(@blocks) }

  // The methods that are left out say for themselves what they do to the marks and the contents.
  claim every pub method except [allocate, resize, free, restore, declare_result, declare_root] {
    @marks == old @marks and @blocks == old @blocks
  }

  claim every pub method except [
    allocate,
    resize,
    free,
    restore,
    store8,
    store16,
    store32,
    store64,
    store_int,
    store_bytes,
    fill,
    move_bytes,
  ] { @has_bytes_of(old self) }

  // No call changes what a restore goes back to.
  claim every pub method { @has_checkpoint_of(old self) }

// Each block's room ends before any later block begins. From `first_reused` on, it may instead
// begin after that one's room ends.
spec fn TestHeap.has_rooms_apart(self) -> Bool {
  every later in 0..@spans.size {
    @room_end(later) <= @pages.bytes.size and every earlier in 0..later {
      @room_end(earlier) <= @spans[later].start
        or (@first_reused is some(first)
          and earlier >= first
          and @room_end(later) <= @spans[earlier].start)
    }
  }
}

spec fn TestHeap.room_end(self, index: Int) -> Int {
  @spans[index].start + max(@spans[index].size, @rooms.get(index - @saved.block_count) else 0)
}

pub fn TestHeap.new(capacity: Capacity) -> TestHeap { TestHeap { capacity } }

// Returns a separate heap with the same blocks at the same addresses. It's part of no run, so none
// of its allocations is made to fail, and it can't take the place of a run's heap.
pub fn TestHeap.duplicate(self) -> TestHeap {
  TestHeap { ..copy self, stage: :setup, no_copy: none }
}

// About how many bytes `duplicate` has to copy. Freed blocks count too.
internal fn TestHeap.copy_cost(self) -> Int { @pages.bytes.size + bytes_per_record * @blocks.size }

// Returns what has gone wrong on this heap so far.
pub fn TestHeap.problems(self) -> List<Problem> { @tally.list() }

// Returns a new block of `size` bytes of junk. The label names it in reports.
pub inline fn TestHeap.allocate(edit self, size: Size, label: Str) -> Address fails OutOfMemory {
  claim @has_counted_request(old self, size, label)
  claim if fails and not @was_refused() {
    @tally.has_added(old @tally, :heap_full, @stage)
  } else {
    identical(@tally, old @tally)
  }

  claim succeeds == @was_granted(old self, size)
  claim if succeeds {
    @has_new_block(old self, result, size, label)
      and @marks == old @marks + [@mark_for_new_block()]
      and @has_stored(old self, result, repeated_byte(junk, size))
  } else {
    @marks == old @marks and @has_bytes_of(old self)
  }

  label_index = @labels.number(label)
  @add_block(size, label_index)
}

fn TestHeap.add_block(edit self, size: Size, label_index: u32) -> Address fails OutOfMemory {
  proved require label_index < @labels.texts.size

  @request(size, label_index)
  if @should_compact() or @pages.bytes.size + size > @max_position { @compact() }
  @blocks.push(Block { size: u32(size), label: label_index })
  @spans.push(Span { start: u32(@pages.bytes.size), size: u32(size) })
  @marks.push(if @stage is :operation { :must_be_freed } else { :kept })
  @pages.grow_by(size, junk)
  @used += size
  address_of(@blocks.size - 1)
}

// Counts an allocation, and fails if it's refused or doesn't fit.
inline fn TestHeap.request(edit self, size: Size, label_index: u32) fails OutOfMemory {
  proved require label_index < @labels.texts.size

  if @stage is :operation {
    @request_count += 1
    if @fault.number() != some(@requests.size) {
      @requests.push(Request { size, label: label_index })
    }

    if @fault.refuses(@request_count) {
      if @blocks_at_failure is none { @blocks_at_failure = @blocks.size }
      fail OutOfMemory {}
    }
  }

  if size > @capacity - @used {
    @report_full(size, label_index)
    fail OutOfMemory {}
  }
}

fn TestHeap.report_full(edit self, size: Size, label_index: u32) {
  detail = "asked for {size} bytes, with {@used} of {@capacity} in use"
  @report(:heap_full, @labels.texts[label_index], detail)
}

// Frees a block, and does nothing for null. A bad free is recorded and frees nothing. It doesn't
// fail, so that the rest of the caller's cleanup still runs.
pub fn TestHeap.free(edit self, address: Address) {
  claim if (old self).index_at(address) is some(index) {
    @marks == (old @marks).with_item_at(index, :freed)
      and @differs_only_at(old self, address, @blocks[index].size)
  } else {
    @marks == old @marks and @has_bytes_of(old self)
  }

  claim if address == null or (old self).index_at(address) is not none {
    identical(@tally, old @tally)
  } else {
    @has_reported_bad_free(old self)
  }

  if address == null { return }
  if @index_at(address) is some(index) { @release(index) } else { _ = @report_bad_free(address) }
}

// Moves a block's contents to a new block of another size, and frees the old one. This counts as an
// allocation, so both have to fit, and if it fails the old block stays as it was. The address
// always changes, to expose code that keeps the old one. With null, this is `allocate`.
pub fn TestHeap.resize(edit self, address: Address, size: Size, label: Str) -> Address
    fails OutOfMemory | BadAccess {
  claim if address == null or (old self).index_at(address) is not none {
    @has_counted_request(old self, size, label) and succeeds == @was_granted(old self, size)
  } else {
    fails BadAccess
      and @has_reported_bad_free(old self)
      and @request_count == old @request_count
      and @requests == old @requests
  }

  claim if address == null or (old self).index_at(address) is not none {
    if fails and not @was_refused() {
      @tally.has_added(old @tally, :heap_full, @stage)
    } else {
      identical(@tally, old @tally)
    }
  }

  claim if fails { @marks == old @marks and @has_bytes_of(old self) }
  claim if succeeds { @has_new_block(old self, result, size, label) }
  claim if succeeds and address == null {
    @marks == old @marks + [@mark_for_new_block()]
      and @has_stored(old self, result, repeated_byte(junk, size))
  }

  // The new block takes over the old one's mark, and as much of its contents as fits.
  claim if succeeds and (old self).index_at(address) is some(index) {
    @marks == (old @marks).with_item_at(index, :freed) + [(old @marks)[index]]
      and every offset in 0..size {
        @byte_at(result + offset) == ((old self).byte_at(address + offset) else junk)
      }
  }

  // No other block changes.
  claim every other: Address {
    if succeeds
        and (old self).is_in_one_block(other, 1)
        and block_index(other) != block_index(address) {
      @byte_at(other) == (old self).byte_at(other)
    }
  }

  if address == null { return @allocate(size, label) }
  index = @index_at(address) else fail BadAccess { kind: @report_bad_free(address) }
  label_index = @labels.number(label)
  mark = @marks[index]

  // The checkpoint's blocks have to stay as they are for a restore. The setup's resizes always
  // copy, since `pages_restored` shows where its blocks lie.
  may_reuse = @stage is not :setup and index >= @saved.block_count

  // A block stays in its room while it fits there, and fills at least half of it.
  var moved = null
  if may_reuse and size <= @room_of(index) <= 2 * size {
    @request(size, label_index)
    moved = @resize_in_place(index, size, label_index)
  } else {
    old_size = Int(@blocks[index].size)
    moved = @add_block(size, label_index)

    // With room for half as much again, a block that grows in small steps is seldom copied.
    if may_reuse and size > old_size { @widen_last_room(old_size + old_size / 2) }
    @move_bytes(address, moved, min(size, old_size))
    @release(index)
  }

  // It's still the same block to its owner, so moving it neither makes a leak nor excuses one.
  @marks[@marks.size - 1] = mark
  if mark is :root { @roots.push(@marks.size - 1) }
  if @notes_moves {
    @moves.push(Move { from: u32(index), to: u32(@marks.size - 1) })
  }

  moved
}

// How many positions a block has taken.
inline fn TestHeap.room_of(self, index: Size) -> u32 {
  max(@spans[index].size, @rooms.get(index - @saved.block_count) else 0)
}

// Frees a block, and adds one that takes over its room and the bytes that are there.
fn TestHeap.resize_in_place(edit self, index: Size, size: Size, label_index: u32) -> Address {
  proved require @saved.block_count <= index < @marks.size and @marks[index] is not :freed
  proved require size <= @room_of(index) and size <= @capacity - @used
  proved require label_index < @labels.texts.size

  (span, room) = (@spans[index], @room_of(index))
  if size > span.size {
    @pages.write(Int(span.start) + span.size, size - span.size, (edit bytes) => bytes.fill(junk))
  }

  @rooms.grow_to(@spans.size - @saved.block_count, 0)
  @rooms[index - @saved.block_count] = 0
  @spans[index].size = 0
  @marks[index] = :freed
  @first_reused = min(index, @first_reused else index)

  @rooms.push(room)
  @blocks.push(Block { size: u32(size), label: label_index })
  @spans.push(Span { start: span.start, size: u32(size) })
  @marks.push(:kept)
  @used += size - span.size
  address_of(@blocks.size - 1)
}

// Gives this much room to the block that has just been added, unless it has that already or the
// positions would run out.
fn TestHeap.widen_last_room(edit self, room: Size) {
  proved require @saved.block_count + @rooms.size < @spans.size
  proved require every index in 0..@spans.size - 1 {
    @room_end(index) <= @spans[@spans.size - 1].start
  }

  end = @spans[@spans.size - 1].start + room
  if end <= @pages.bytes.size or end > @max_position { return }
  @pages.grow_by(end - @pages.bytes.size, junk)
  @rooms.grow_to(@spans.size - 1 - @saved.block_count, 0)
  @rooms.push(u32(room))
}

fn TestHeap.release(edit self, index: Size) {
  proved require index < @marks.size and @marks[index] is not :freed

  size = @blocks[index].size
  room = if @rooms.is_empty() { size } else { @room_of(index) }
  @marks[index] = :freed
  @spans[index].size = 0
  @used -= size
  if index < @saved.block_count { @remarked.push(index) } else { @garbage += room }
}

// The checkpoint's blocks aren't moved, so they don't count, however large they are.
fn TestHeap.should_compact(self) -> Bool {
  new_bytes = @pages.bytes.size - @pages.saved_size
  is_wasteful(@garbage, new_bytes - @garbage, @blocks.size - @saved.block_count)
}

// Dropping freed bytes looks at every block and may move every live byte, so it waits until there
// are enough to pay for that.
fn is_wasteful(freed_bytes: Int, live_bytes: Int, block_count: Int) -> Bool {
  freed_bytes > live_bytes + bytes_per_record * block_count + 4096
}

// Slides the live blocks down over the freed ones and the spare room, and puts them back in order.
// Their addresses don't change. The checkpoint's blocks stay where they are, so this touches no
// page that would have to be restored.
fn TestHeap.compact(edit self) {
  claim have_same_bytes(@spans, @pages.bytes, old @spans, old @pages.bytes)
  claim @pages.bytes.size <= @pages.saved_size + @used

  // Sliding the blocks that are out of order could overwrite one, so they're set aside meanwhile.
  ordered = @first_reused else @spans.size
  aside = packed(@pages.bytes, edit @spans[ordered..])
  slide_down(edit @pages, edit @spans[..ordered], @saved.block_count)
  end = u32(@pages.bytes.size)
  for edit span in @spans[ordered..] { span.start += end }
  @pages.extend(aside.bytes)
  @rooms.clear()
  @first_reused = none
  @garbage = 0
}

// Moves the spans from `first` on, so that they follow the saved bytes with no gaps.
fn slide_down(edit pages: Pages, edit spans: [Span], first: Size) {
  proved require first <= spans.size and lie_in_order(spans, pages.bytes.size)
  proved require every index, span in spans {
    if index < first {
      span.start + span.size <= pages.saved_size
    } else {
      span.start >= pages.saved_size
    }
  }

  claim have_same_bytes(spans, pages.bytes, old spans, old pages.bytes)
  claim lie_in_order(spans, pages.bytes.size) and total_size(spans) == total_size(old spans)
  claim pages.bytes.size <= pages.saved_size + total_size(spans)
  claim every index, span in spans {
    if index < first { span == (old spans)[index] } else { span.start >= pages.saved_size }
  }

  claim pages.saved == old pages.saved and pages.saved_size == old pages.saved_size

  var end: Size = pages.saved_size
  for index in first..spans.size {
    // `end` lies between the spans that have moved and the rest, so a move overwrites none of them.
    invariant every other in 0..spans.size {
      if other < index {
        spans[other].start + spans[other].size <= end
      } else {
        end <= spans[other].start
      }
    }

    invariant end <= pages.saved_size + total_size((old spans)[..index])

    span = spans[index]
    if span.size > 0 { pages.move_bytes(span.start, end, span.size) }
    spans[index].start = u32(end)
    end += span.size
  }

  pages.truncate(end)
}

// Each span holds the same bytes in both layouts.
spec fn have_same_bytes(spans: [Span], bytes: [u8], old_spans: [Span], old_bytes: [u8]) -> Bool {
  spans.size == old_spans.size and every index in 0..spans.size {
    spans[index].size == old_spans[index].size and every offset in 0..spans[index].size {
      bytes.get(spans[index].start + offset) == old_bytes.get(old_spans[index].start + offset)
    }
  }
}

// Returns the index of the live block that starts at `address`, if there is one.
inline fn TestHeap.index_at(self, address: Address) -> Size? {
  claim every index, mark in @marks {
    (result == some(index)) == (mark is not :freed and address == (index + 1) * addresses_per_block)
  }

  index = (address >> 32) - 1
  if 0 <= index < @marks.size and offset_of(address) == 0 and @marks[index] is not :freed {
    return index
  }

  none
}

fn TestHeap.report_bad_free(edit self, address: Address) -> Kind {
  index = @index_near(address) else {
    @report(:wild_free, none, "freed {describe_wild(address)}")
    return :wild_free
  }

  block = @blocks[index]
  offset = address - address_of(index)
  if offset == 0 {
    @report_block(:double_free, block, "freed a block of size {block.size} again")
    return :double_free
  }

  @report_block(:interior_free, block, "freed offset {offset} of {@describe(index)}")
  :interior_free
}

fn address_of(index: Size) -> Address { (index + 1) * addresses_per_block }

inline fn offset_of(address: Address) -> Size { address & (addresses_per_block - 1) }

fn TestHeap.describe(self, index: Size) -> Text {
  size = @blocks[index].size
  if @marks[index] is :freed { "a freed block of size {size}" } else { "a block of size {size}" }
}

// Returns the index of the block, live or freed, whose start is within 2 GiB of `address`.
inline fn TestHeap.index_near(self, address: Address) -> Size? {
  index = ((address >> 31) - 1) >> 1
  if 0 <= index < @blocks.size { index } else { none }
}

fn describe_wild(address: Address) -> Text {
  if address == null { return "null" }
  if -4096 < address < 4096 { return "null + {address}" }
  "address 0x{u64.wrap(address).hex(16)}"
}

internal fn TestHeap.report(edit self, kind: Kind, take label: Text?, take detail: Text) {
  proved require kind is not :leak | :cut_off | :dangling_pointer | :wild_pointer
  claim @tally.has_added(old @tally, kind, @stage) and @tally.count_of(kind, @stage) > 0

  @tally.add(Problem { kind, label, stage: @stage, count: 1, detail })
}

fn TestHeap.report_block(edit self, kind: Kind, block: Block, take detail: Text) {
  proved require kind is not :leak | :cut_off | :dangling_pointer | :wild_pointer

  @report(kind, @labels.texts[block.label], detail)
}
