// Drills 2,000 insertions into a chained hash table that has 3,000 entries already. It
// uses every core, unless it's given the argument `serial`. With the argument `roots`, the table is
// a root, and there's no check to walk it.

import oomdrill { Address, Report, TestHeap, null }

// The table's header has its bucket array, the number of buckets and the number of entries.
const header_size = 24
const buckets_field = 0
const bucket_count_field = 8
const count_field = 16

const entry_size = 32
const next_field = 0
const key_field = 8
const key_size_field = 16
const value_field = 24

const value_size = 40

fn new_table(edit heap: TestHeap) -> Address {
  header = heap.allocate(header_size, "table")
  heap.store_int(header + buckets_field, new_buckets(edit heap, 16))
  heap.store_int(header + bucket_count_field, 16)
  heap.store_int(header + count_field, 0)
  header
}

fn new_buckets(edit heap: TestHeap, count: Int) -> Address {
  buckets = heap.allocate(8 * count, "buckets")
  heap.fill(buckets, 8 * count, 0)
  buckets
}

// FNV-1a.
fn hash_key(edit heap: TestHeap, entry: Address) -> u64 {
  key = heap.load_int(entry + key_field)
  var hash: u64 = 0xcbf2_9ce4_8422_2325
  for i in 0..heap.load_int(entry + key_size_field) {
    hash = (hash ^ u64(heap.load8(key + i))) *% 0x100_0000_01b3
  }

  hash
}

fn link(edit heap: TestHeap, buckets: Address, bucket_count: Int, entry: Address) {
  bucket = buckets + 8 * Int(hash_key(edit heap, entry) & u64(bucket_count - 1))
  heap.store_int(entry + next_field, heap.load_int(bucket))
  heap.store_int(bucket, entry)
}

fn double_buckets(edit heap: TestHeap, header: Address) {
  old_buckets = heap.load_int(header + buckets_field)
  old_count = heap.load_int(header + bucket_count_field)
  buckets = new_buckets(edit heap, 2 * old_count)
  for i in 0..old_count {
    var entry = heap.load_int(old_buckets + 8 * i)
    while entry != null {
      next = heap.load_int(entry + next_field)
      link(edit heap, buckets, 2 * old_count, entry)
      entry = next
    }
  }

  heap.store_int(header + buckets_field, buckets)
  heap.store_int(header + bucket_count_field, 2 * old_count)
  heap.free(old_buckets)
}

fn insert(edit heap: TestHeap, header: Address, name: Str) {
  count = heap.load_int(header + count_field)
  if count >= heap.load_int(header + bucket_count_field) { double_buckets(edit heap, header) }

  entry = heap.allocate(entry_size, "entry")
  key = heap.allocate(name.size, "key") catch e {
    heap.free(entry)
    fail e
  }

  value = heap.allocate(value_size, "value") catch e {
    heap.free(entry)  // The bug: this path forgets the key.
    fail e
  }

  heap.store_bytes(key, name)
  heap.fill(value, value_size, u8.wrap(count))
  heap.store_int(entry + key_field, key)
  heap.store_int(entry + key_size_field, name.size)
  heap.store_int(entry + value_field, value)

  buckets = heap.load_int(header + buckets_field)
  link(edit heap, buckets, heap.load_int(header + bucket_count_field), entry)
  heap.store_int(header + count_field, count + 1)
}

fn insert_all(edit heap: TestHeap, header: Address, names: [Text]) {
  for name in names { insert(edit heap, header, name) }
}

fn is_sound(edit heap: TestHeap, header: Address) -> Bool {
  buckets = heap.load_int(header + buckets_field)
  heap.declare_result(header)
  heap.declare_result(buckets)

  var entries = 0
  for i in 0..heap.load_int(header + bucket_count_field) {
    var entry = heap.load_int(buckets + 8 * i)
    while entry != null {
      heap.declare_result(entry)
      heap.declare_result(heap.load_int(entry + key_field))
      heap.declare_result(heap.load_int(entry + value_field))
      entries += 1
      entry = heap.load_int(entry + next_field)
    }
  }

  entries == heap.load_int(header + count_field)
}

// Most of these have 12 bytes.
fn key_names(count: Size) -> List<Text> {
  List.filled_by(count, i => "user:{i * 7919 % 10_000_019}")
}

fn table_of(names: [Text]) -> (TestHeap, Address) {
  var heap = TestHeap.new(16 << 20)
  header = new_table(edit heap)
  insert_all(edit heap, header, names)
  (heap, header)
}

fn describe_table(edit heap: TestHeap, header: Address) {
  heap.set_layout("table", [:single(buckets_field)])
  heap.set_layout("buckets", [:repeating(0, 8)])
  heap.set_layout("entry", [:single(next_field), :single(key_field), :single(value_field)])
  heap.declare_root(header)
}

fn drill_table(earlier: Size, added: Size, is_serial: Bool, has_roots: Bool = false) -> Report {
  names = key_names(earlier + added)
  var (start, header) = table_of(names[..earlier])
  if has_roots { describe_table(edit start, header) }
  if is_serial {
    return oomdrill.drill(
      start,
      (edit heap) => insert_all(edit heap, header, names[earlier..]),
      (edit heap, _) => has_roots or is_sound(edit heap, header),
    )
  }

  oomdrill.drill_in_parallel(
    start,
    (edit heap) => insert_all(edit heap, header, names[earlier..]),
    (edit heap, _) => has_roots or is_sound(edit heap, header),
  )
}

fn main() {
  args = Env.args()
  report =
    drill_table(3000, 2000, args.any(arg => arg == "serial"), args.any(arg => arg == "roots"))
  Console.print("{report}\n{report.pages_restored.with_commas()} pages were restored.")
}
