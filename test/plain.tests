// Compares the heap and the drill with a plain version, call by call and word for word. The plain
// heap has a list of bytes for each block, and is copied whole for each run.

import codec
import oomdrill { Address, Fault, Field, Finding, Kind, Problem, Stage, TestHeap, junk, null }
import sim

// A pointer is a block's address, or null if there's none, with something added to it. The block is
// one of the last five, unless it `may_be_old`.
type Nudge = exact | inside(u8) | before | far(Int)
data Pointer { age: u8, nudge: Nudge, may_be_old: Bool = false }
type Width = Int where 0 <= it <= 3

type Call =
  | allocate(u8, u8)
  | resize(Pointer, u8, u8)
  | free(Pointer)
  | declare(Pointer)
  | declare_root(Pointer)
  | set_layout(u8, List<Field>)
  | link(Pointer, Pointer)
  | load(Pointer, Width)
  | store(Pointer, Width, u64)
  | load_bytes(Pointer, i8)
  | store_bytes(Pointer, u8)
  | fill(Pointer, i8, u8)
  | move_bytes(Pointer, Pointer, i8)

type Program = List<Call> where it.size <= 16

const capacity = 20_000

// The small sizes put words across the ends of pages, and the large ones make the heap compact.
const sizes = [0, 1, 8, 12, 40, 250, 253, 300, 9000, 7000]

// Some of these differ only in the middle, or only in their length.
const labels: List<Text> = [
  "a", "", "key", "kay", "a\0", "first label of two", "first lapel of two",
]

fn size_of(pick: u8) -> Size { sizes[Int(pick) % sizes.size] }
fn label_of(pick: u8) -> Text { labels[Int(pick) % labels.size] }

fn Pointer.address(self, known: [Address]) -> Address {
  ages = if @may_be_old { known.size + 1 } else { 5 }
  base = known.get(known.size - 1 - Int(@age) % ages) else null
  match @nudge {
    :exact => base
    :inside(offset) => base + offset
    :before => base - 1
    :far(offset) => base +% offset
  }
}

// Makes the calls, carrying on after each failure, and logs what each one returned.
fn perform(edit heap: TestHeap, calls: [Call], edit known: List<Address>, edit log: List<Text>) {
  for call in calls {
    answer = perform_one(edit heap, call, edit known) catch e { "{e}" }
    log.push("{answer}, {heap.used} used")
  }
}

fn perform_one(edit heap: TestHeap, call: Call, edit known: List<Address>) -> Text {
  match call {
    :allocate(size, label) => known.push(heap.allocate(size_of(size), label_of(label)))
    :resize(at, size, label) => {
      known.push(heap.resize(at.address(known), size_of(size), label_of(label)))
    }
    :free(at) => heap.free(at.address(known))
    :declare(at) => heap.declare_result(at.address(known))
    :declare_root(at) => heap.declare_root(at.address(known))
    :set_layout(label, fields) => heap.set_layout(label_of(label), fields)
    :link(at, target) => heap.store_int(at.address(known), target.address(known))
    :load(at, width) => {
      address = at.address(known)
      number: u64 = match width {
        0 => heap.load8(address)
        1 => heap.load16(address)
        2 => heap.load32(address)
        else => heap.load64(address)
      }

      return codec.hex(number.le_bytes()[..1 << width])
    }
    :store(at, width, number) => match width {
      0 => heap.store8(at.address(known), u8.wrap(number))
      1 => heap.store16(at.address(known), u16.wrap(number))
      2 => heap.store32(at.address(known), u32.wrap(number))
      else => heap.store64(at.address(known), number)
    }
    :load_bytes(at, count) => return codec.hex(heap.load_bytes(at.address(known), count))
    :store_bytes(at, count) => heap.store_bytes(at.address(known), counting_bytes(count))
    :fill(at, count, value) => heap.fill(at.address(known), 5 * Int(count), value)
    :move_bytes(source, target, count) => {
      heap.move_bytes(source.address(known), target.address(known), count)
    }
  }

  "{known.last() else null}"
}

fn counting_bytes(count: u8) -> List<u8> { List.filled_by(count, i => u8(i)) }

// The plain version.

// `start` is where the block would be if all were packed in one list, which decides its pages.
// `number` counts the operation's allocations up to its first. The setup's count down from 0.
data PlainBlock {
  number: Int,
  bytes: List<u8>,
  start: Int,
  label: Text,
  is_live: Bool = true,
  is_new: Bool,
  is_result: Bool = false,
  is_root: Bool = false,
  was_reached: Bool = false,
}

data Stopped { why: Text }

data PlainHeap {
  blocks: List<PlainBlock> = [],
  layouts: Map<Text, List<Field>> = Map(),
  problems: List<Problem> = [],
  stage: Stage = :setup,
  fault: Fault = :clean,
  requests: List<Text> = [],
  earlier_blocks: Size = 0,
  touched_pages: Set<Int> = Set(),
  end: Int = 0,
  garbage: Int = 0,
  lost: List<PlainBlock> = [],
}

fn PlainHeap.used(self) -> Int {
  @blocks.sum(block => if block.is_live { block.bytes.size } else { 0 })
}

fn PlainHeap.perform(edit self, calls: [Call], edit known: List<Address>, edit log: List<Text>) {
  for call in calls {
    answer = @perform_one(call, edit known) catch e { e.why }
    log.push("{answer}, {@used()} used")
  }
}

fn PlainHeap.perform_one(edit self, call: Call, edit known: List<Address>) -> Text {
  match call {
    :allocate(size, label) => known.push(@allocate(size_of(size), label_of(label)))
    :resize(at, size, label) =>
      known.push(@resize(at.address(known), size_of(size), label_of(label)))
    :free(at) => if at.address(known) != null {
      @release(@freeable(at.address(known))) catch _ {}
    }
    :declare(at) => if @declarable(at.address(known)) is some(index) {
      @blocks[index].is_result = true
    }
    :declare_root(at) => if @declarable(at.address(known)) is some(index) {
      @blocks[index].is_root = true
    }
    :set_layout(label, fields) => @layouts[label_of(label)] = fields
    :link(at, target) => {
      @store(at.address(known), 8, i => u64.wrap(target.address(known)).le_bytes()[i])
    }
    :load(at, width) => return codec.hex(@load(at.address(known), 1 << width))
    :store(at, width, number) => {
      @store(at.address(known), 1 << width, i => number.le_bytes()[i])
    }
    :load_bytes(at, count) => return codec.hex(@load(at.address(known), count))
    :store_bytes(at, count) => @store(at.address(known), count, i => u8(i))
    :fill(at, count, value) => @store(at.address(known), 5 * Int(count), _ => value)
    :move_bytes(source, target, count) => {
      bytes = @load(source.address(known), count)
      @store(target.address(known), count, i => bytes[i])
    }
  }

  "{known.last() else null}"
}

fn PlainHeap.allocate(edit self, size: Size, label: Str) -> Address {
  if @stage is :operation {
    @requests.push(label)
    if @fault == :once(@requests.size) or (@fault is :permanent(n) and n <= @requests.size) {
      fail Stopped { why: "out of memory" }
    }
  }

  if @used() + size > capacity {
    @report(:heap_full, label, "asked for {size} bytes, with {@used()} of {capacity} in use")
    fail Stopped { why: "out of memory" }
  }

  @pack_if_wasteful()
  is_new = @stage is :operation
  number = if @stage is :setup { -@blocks.size } else { @requests.size }
  @blocks.push(PlainBlock { number, bytes: List.filled(size, junk), start: @end, label, is_new })
  @end += size
  @blocks.size << 32
}

// Only the setup's layout shows, in the count of pages.
fn PlainHeap.pack_if_wasteful(edit self) {
  if @stage is :setup and @garbage > @used() + 32 * @blocks.size + 4096 {
    (@end, @garbage) = (0, 0)
    for edit block in @blocks {
      block.start = @end
      if block.is_live { @end += block.bytes.size }
    }
  }
}

fn PlainHeap.resize(edit self, address: Address, size: Size, label: Str) -> Address {
  if address == null { return @allocate(size, label) }
  index = @freeable(address)
  moved = @allocate(size, label)
  before = copy @blocks[index]
  @store(moved, min(size, before.bytes.size), i => before.bytes[i])
  edit block = @blocks[@blocks.size - 1]
  block = PlainBlock { ..before, bytes: block.bytes, start: block.start, label }

  @release(index)
  moved
}

fn PlainHeap.release(edit self, index: Size) {
  @blocks[index].is_live = false
  @garbage += @blocks[index].bytes.size
}

// Returns the index of the block that's within 2 GiB of an address, and the offset from its start.
fn PlainHeap.near(self, address: Address) -> (Size, Int)? {
  for index in 0..@blocks.size {
    start = (index + 1) << 32
    if start - (1 << 31) <= address < start + (1 << 31) { return (index, address - start) }
  }

  none
}

fn PlainHeap.freeable(edit self, address: Address) -> Size {
  (index, offset) = @near(address) else fail @stop(:wild_free, none, "freed {wild(address)}")
  block = copy @blocks[index]
  if offset != 0 {
    fail @stop(:interior_free, block.label, "freed {block.place(offset)}")
  }

  if block.is_live { return index }
  fail @stop(:double_free, block.label, "freed a block of size {block.bytes.size} again")
}

fn PlainHeap.declarable(edit self, address: Address) -> Size? {
  if address == null { return none }
  (index, offset) = @near(address) else {
    @report(:bad_result, none, "declared {wild(address)}")
    return none
  }

  block = copy @blocks[index]
  if offset == 0 and block.is_live { return index }
  @report(:bad_result, block.label, "declared {block.place(offset)}")
  none
}

fn PlainHeap.locate(edit self, address: Address, count: Int, verb: Str) -> (Size, Int) {
  action = "{verb} {count.with_noun("byte", "bytes")} at"
  (index, offset) = @near(address) else fail @stop(:wild_access, none, "{action} {wild(address)}")
  block = copy @blocks[index]
  if block.is_live and block.bytes.slice(offset, offset + count) is not none {
    return (index, offset)
  }

  kind: Kind = if block.is_live { :out_of_bounds } else { :use_after_free }
  fail @stop(kind, block.label, "{action} {block.place(offset)}")
}

fn PlainHeap.load(edit self, address: Address, count: Int) -> List<u8> {
  if count == 0 { return [] }
  (index, offset) = @locate(address, count, "read")
  copy @blocks[index].bytes[offset..offset + count]
}

fn PlainHeap.store(edit self, address: Address, count: Int, byte_at: fn(Int) -> u8) {
  if count == 0 { return }
  (index, offset) = @locate(address, count, "wrote")
  for i in 0..count {
    @blocks[index].bytes[offset + i] = byte_at(i)
    if index < @earlier_blocks {
      @touched_pages.add((@blocks[index].start + offset + i) / 256)
    }
  }
}

fn PlainBlock.place(self, offset: Int) -> Text {
  "offset {offset} of a {if @is_live { "" } else { "freed " }}block of size {@bytes.size}"
}

fn wild(address: Address) -> Text {
  if address == null { return "null" }
  if -4096 < address < 4096 { "null + {address}" } else { "address 0x{u64.wrap(address).hex(16)}" }
}

fn PlainHeap.report(edit self, kind: Kind, take label: Text?, take detail: Text) {
  stage = @stage
  if edit @problems.first_where(p => (p.kind, p.label, p.stage) == (kind, label, stage))
      is some(p) {
    p.count += 1
  } else {
    @problems.push(Problem { kind, label, stage, count: 1, detail })
  }
}

fn PlainHeap.stop(edit self, kind: Kind, take label: Text?, take detail: Text) -> Stopped {
  @report(kind, label, detail)
  Stopped { why: kind.title }
}

// Returns the offset and the value of each of a block's pointers that isn't null or a spare slot.
fn PlainHeap.pointers_in(self, block: PlainBlock) -> List<(Int, Address)> {
  fields = @layouts.get(block.label) else return []
  var pointers = List<(Int, Address)>()
  for offset in 0..block.bytes.size - 7 {
    bytes = block.bytes[offset..offset + 8]
    is_pointer = fields.any(field => match field {
      :single(at) => at == offset
      :repeating(from, step) =>
        offset >= from and (offset - from) % step == 0 and bytes != [junk; 8]
    })

    if is_pointer and bytes != [0; 8] { pointers.push((offset, Int.wrap(bytes.load_le64(0)))) }
  }

  pointers
}

fn PlainHeap.target_of(self, pointer: Address) -> Size? {
  (index, offset) = try @near(pointer)
  if @blocks[index].is_live and 0 <= offset <= @blocks[index].bytes.size { index } else { none }
}

fn PlainHeap.reached(self) -> Set<Size> {
  var reached = Set<Size>()
  for index, block in @blocks {
    if block.is_live and block.is_root { @reach(index, edit reached) }
  }

  reached
}

fn PlainHeap.reach(self, index: Size, edit reached: Set<Size>) {
  if reached.has(index) { return }
  reached.add(index)
  for (_, pointer) in @pointers_in(@blocks[index]) {
    if @target_of(pointer) is some(target) { @reach(target, edit reached) }
  }
}

fn PlainHeap.report_bad_pointers(edit self, block: PlainBlock) {
  for (offset, pointer) in @pointers_in(block) {
    if @target_of(pointer) is not none { continue }
    (is_freed, place) = if @near(pointer) is some((index, distance)) {
      (not @blocks[index].is_live, @blocks[index].place(distance))
    } else {
      (false, wild(pointer))
    }

    kind: Kind = if is_freed { :dangling_pointer } else { :wild_pointer }
    @report(kind, block.label, "the field at offset {offset} points to {place}")
  }
}

// Returns the heap as a run leaves it.
fn PlainHeap.after_run(
  self,
  fault: Fault,
  script: Script,
  start_known: [Address],
  edit log: List<Text>,
) -> PlainHeap {
  var heap = PlainHeap { ..self, fault, stage: :operation, earlier_blocks: @blocks.size }
  var known = copy start_known
  if fault is not :clean { heap.problems.clear() }
  reached_at_start = @reached()
  for index, edit block in heap.blocks {
    (block.was_reached, block.is_result) = (reached_at_start.has(index), false)
  }

  heap.perform(script.operation, edit known, edit log)
  heap.stage = :check
  heap.perform(script.check, edit known, edit log)

  heap.stage = :operation
  reached = heap.reached()
  var lost = List<PlainBlock>()
  for index, block in copy heap.blocks {
    if reached.has(index) {
      heap.report_bad_pointers(block)
    } else if block.is_live and not block.is_result and (block.is_new or block.was_reached) {
      lost.push(block)
    }
  }

  for (is_new, label), blocks in lost.group_by(block => (block.is_new, block.label)) {
    bytes = blocks.sum(block => block.bytes.size).with_noun("byte", "bytes")
    detail = "lost {bytes} in {blocks.size.with_noun("block", "blocks")}"
    heap.problems.push(Problem {
      kind: if is_new { :leak } else { :cut_off },
      label,
      stage: :operation,
      count: blocks.size,
      detail,
    })
  }

  heap.lost = lost
  heap
}

fn PlainHeap.blocks_of(self, problem: Problem) -> List<PlainBlock> {
  @lost.filter(block => {
    block.label == problem.label and problem.kind == if block.is_new { :leak } else { :cut_off }
  })
}

// Says whether a problem of this run only repeats what the clean run lost.
fn PlainHeap.repeats(self, clean: PlainHeap, problem: Problem) -> Bool {
  failure = @fault.number() else return false
  if problem.kind is not :leak | :cut_off { return false }
  theirs = clean.blocks_of(problem)
  ours = @blocks_of(problem)
  if ours.sum(block => block.bytes.size) > theirs.sum(block => block.bytes.size) { return false }
  ours.all(block => block.number < failure and theirs.any(other => other.number == block.number))
}

data Script { setup: List<Call>, operation: List<Call>, check: List<Call> }

fn expect_same_drill(script: Script) {
  var start = TestHeap.new(capacity), start_known = List<Address>(), log = List<Text>()
  perform(edit start, script.setup, edit start_known, edit log)

  // The check goes on with the addresses that the operation returns.
  report = oomdrill.drill(
    start,
    (edit heap) => {
      var known = copy start_known, lines = List<Text>()
      perform(edit heap, script.operation, edit known, edit lines)
      (known, lines)
    },
    (edit heap, result) => {
      (returned, lines) = result else return false
      var known = copy returned
      log.extend(lines)
      perform(edit heap, script.check, edit known, edit log)
      true
    },
  )

  var plain = PlainHeap {}, plain_known = List<Address>(), plain_log = List<Text>()
  plain.perform(script.setup, edit plain_known, edit plain_log)
  plain.pack_if_wasteful()
  var runs: List<PlainHeap> = [plain.after_run(:clean, script, plain_known, edit plain_log)]
  for number in 1..=runs[0].requests.size {
    for fault in [Fault.once(number), :permanent(number)] {
      runs.push(plain.after_run(fault, script, plain_known, edit plain_log))
    }
  }

  expect log == plain_log and report.runs == runs.size
  expect report.pages_restored == runs[..runs.size - 1].sum(run => run.touched_pages.size)
  expect report.findings == runs.flat_map(run => {
    failed_label = run.fault.number().map(number => run.requests[number - 1])
    run.problems
      .filter(problem => not run.repeats(runs[0], problem))
      .map(problem => Finding { fault: run.fault, failed_label, problem })
  })
}

test "any calls at all get the plain version's answers" (
  setup: Program,
  operation: Program,
  check: Program,
) {
  expect_same_drill(Script { setup, operation, check })
}

// Few of the calls above are valid, so these mostly aim at live blocks and at the ends of pages.
fn likely_call() -> Call {
  at = likely_pointer()
  pick = u8(Sim.below(256))
  match Sim.below(12) {
    0..=2 => :allocate(pick, u8(Sim.below(256)))
    3 => :resize(Pointer { ..at, nudge: :exact }, pick, pick)
    4 => :free(Pointer { ..at, nudge: :exact })
    5 => :declare(Pointer { ..at, nudge: :exact })
    6 => :load(at, Sim.below(4))
    7 | 8 => :store(at, Sim.below(4), 0x0101_0101_0101_0101 * u64(pick))
    9 => :store_bytes(at, pick % 40)
    10 => :fill(at, i8(Sim.below(70)), pick)
    else => :move_bytes(likely_pointer(), at, i8(Sim.below(40)))
  }
}

fn likely_pointer() -> Pointer {
  offset = if Sim.below(3) == 0 { 240 + Sim.below(16) } else { Sim.below(5) }
  Pointer { age: u8(Sim.below(5)), nudge: :inside(u8(offset)) }
}

test "calls that are mostly valid get the plain version's answers" (_round: u8) {
  reads = List.filled_by(5, age => Call.load_bytes(Pointer { age: u8(age), nudge: :exact }, 8))
  expect_same_drill(Script {
    setup: List.filled_by(16, _ => likely_call()),
    operation: List.filled_by(16, _ => likely_call()),
    check: List.filled_by(4, _ => likely_call()) + reads,
  })
}

// Few of those give a root anything to reach. These build a tree of nodes with five slots each, and
// then change it.
fn any_block() -> Pointer {
  Pointer { age: u8(Sim.below(256)), nudge: :exact, may_be_old: true }
}

fn any_slot() -> Pointer {
  Pointer { ..any_block(), nudge: :inside(u8(8 * Sim.below(5))) }
}

fn any_label() -> u8 { sim.one_of([0, 0, 0, 1, 1, 2]) }

fn any_layout() -> List<Field> {
  List.filled_by(Sim.below(4), _ => {
    offset = sim.one_of([0, 0, 8, 16, 32, 3, 33])
    if Sim.below(2) == 0 { :single(offset) } else { :repeating(offset, sim.one_of([8, 16, 9])) }
  })
}

const newest = Pointer { age: 0, nudge: :exact }

// A node has 40 bytes or 250, so a write may or may not touch its neighbors' pages.
fn new_node() -> List<Call> {
  [:allocate(sim.one_of([4, 5]), any_label()), :fill(newest, 8, 0)]
}

fn any_change() -> List<Call> {
  match Sim.below(14) {
    0..=2 => new_node() + [:link(any_slot(), newest)]
    3 => new_node() + [:link(newest, any_block()), :link(any_slot(), newest)]
    4 | 5 => [:link(any_slot(), any_block())]
    6 => [:link(any_slot(), Pointer { ..any_block(), nudge: :inside(u8(39 + Sim.below(3))) })]
    7 => [:fill(any_slot(), 2, sim.one_of([0, junk]))]
    8 => [:move_bytes(any_slot(), any_slot(), 8)]
    9 => [:free(any_block())]
    10 => [:resize(any_block(), u8(Sim.below(8)), any_label()), :link(any_slot(), newest)]
    11 => [:declare(any_block())]
    12 => [:declare_root(any_block())]
    else => [:set_layout(any_label(), any_layout())]
  }
}

fn any_changes(most: Size) -> List<Call> {
  var calls = List<Call>()
  for _ in 0..Sim.below(most + 1) { calls.append(any_change()) }
  calls
}

test "changes to data that has roots get the plain version's answers" (_round: u16) {
  var setup = new_node() + [:declare_root(newest), :set_layout(0, [:repeating(0, 8)])]
  setup.push(:set_layout(1, [:single(0), :single(8), :single(16), :single(24)]))
  for earlier in 1..Sim.below(24) {
    slot = Pointer { ..any_slot(), age: u8(1 + Sim.below(earlier)) }
    setup.append(new_node() + [:link(slot, newest)])
  }

  setup.append(any_changes(3))
  expect_same_drill(Script { setup, operation: any_changes(4), check: any_changes(1) })
}
