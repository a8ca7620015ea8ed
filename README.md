# Out of Memory Drills

`oomdrill` is a test allocator for Stet. Give it an operation and a check of your data. It runs the operation once cleanly, and then again with its first allocation failing, its second, and so on. It reports the leaks, bad frees and half-finished changes on those recovery paths.

Add it to your project with `stet add PATH/TO/THIS/FOLDER local/oomdrill`.

```stet
import local/oomdrill { TestHeap }

// Stores a new pair of blocks in `slot`. It forgets the key if the value can't be allocated.
fn set_pair(edit heap: TestHeap, slot: oomdrill.Address) {
  key = heap.allocate(8, "key")
  value = heap.allocate(32, "value")
  heap.store_int(slot, key)
  heap.store_int(slot + 8, value)
}

// Whatever the slot holds is meant to stay. It has to be full just if the operation succeeded.
fn is_sound(edit heap: TestHeap, slot: oomdrill.Address, has_succeeded: Bool) -> Bool {
  pair = [heap.load_int(slot), heap.load_int(slot + 8)]
  for block in pair { heap.declare_result(block) }
  pair.all(block => (block != oomdrill.null) == has_succeeded)
}

fn main() {
  var start = TestHeap.new(4096)
  slot = start.allocate(16, "slot")
  start.fill(slot, 16, 0)

  report = oomdrill.drill(
    start,
    (edit heap) => set_pair(edit heap, slot),
    (edit heap, result) => is_sound(edit heap, slot, result is not none),
  )

  Console.print("{report}")
}
```
```text
Drilled 2 of 2 allocations in 5 runs: 1 problem.

leak: "key", when "value" fails
  lost 8 bytes in 1 block
  replay :once(2) (first of 2 runs)
```

In a test, write `expect report.is_clean()`, or `expect report.groups() == []` to be shown what was found. demo/main.stet drills a buggy linked list and a mended one.

## Drills

| Call | What it does |
|-|-|
| `drill(start, operation, check, options)` | Makes every run from a copy of `start`, and returns a `Report`. |
| `drill_in_parallel(…)` | Takes the same arguments and returns the same report, sharing the runs among the cores. The closures can't change a captured variable or use a port, such as `Log`. |
| `Options { modes, limit }` | `modes` is `:once` (only allocation n fails), `:permanent` (so do all later ones) or, by default, `:both`. `limit` drills only the first so many allocations. |
| `replay(start, fault, operation, check)` | Makes one run, such as `:once(2)`, `:permanent(2)` or `:clean`. Returns its findings, and the heap as it ended. |
| `report.findings` | Each problem, with the `fault` that replays it. |
| `report.groups()` | The findings, grouped by kind, by the label of the block, and by the label of the allocation that failed. |

The check gets the operation's result, or none if it failed. It objects by returning false or by failing. The report prints its failure, so the failure types of both closures have to be printable (`Shown`). The check may use the heap freely, and its allocations are never made to fail.

A block is a **leak** if the operation allocated it, and after the check it's neither freed nor declared with `declare_result`. Declare each block that's meant to stay, since pointers aren't followed. The check is usually the best place, as it walks the data anyway.

## The heap

| Call | What it does |
|-|-|
| `TestHeap.new(capacity)` | A heap whose live blocks may hold `capacity` bytes in all, up to 1 GiB. |
| `allocate(size, label)`, `resize(address, size, label)` | Return an address, or fail with `OutOfMemory`. New bytes are `0xa5`, so a pointer that was never set is wild. |
| `free(address)`, `declare_result(address)` | Take a block's start, or `null`. |
| `load8`, `load16`, `load32`, `load64`, `load_int`, `load_bytes`, and a `store` for each | Read and write, little-endian. An address is an Int, so store one with `store_int`. |
| `fill(address, count, value)`, `move_bytes(source, target, count)` | Like `memset` and `memmove`. |
| `duplicate()` | A separate heap with the same blocks. Use it in place of `copy`, which a heap doesn't have. |

Addresses are never reused, so a stale one is caught however old it is. A bad read, write or resize fails with `BadAccess`, and is reported even if you catch that. Blocks are 4 GiB apart, so an address that strays by 2 GiB or more is taken for another block's, and isn't caught if it lands inside a live one.

| A problem's `kind` | Meaning |
|-|-|
| `leak`, `broken_data` | A leak, or a half-finished change that the check objected to |
| `double_free`, `interior_free`, `wild_free` | A free of a freed block, of an address past or before a block's start, or of one in no block |
| `use_after_free`, `out_of_bounds`, `wild_access` | The same three, for a read or a write |
| `bad_result` | A declared address wasn't the start of a live block |
| `heap_full` | The heap really ran out, so the drill may have missed allocations. Give it more capacity |
| `not_repeatable` | A run didn't ask for the clean run's sizes and labels, as far as its failure. The operation probably keeps state outside the heap, which isn't restored |

A drill only sees the calls that are made on the heap that it passes in. An operation or a check that leaves some other heap in its place, such as an earlier duplicate, panics.

A panic in your code ends the whole drill, and an operation that retries forever never returns from a permanent failure. Log `heap.fault` at its start to see which run it was in. Use `modes: :once` if retrying is what it should do.

## Speed

Between runs, only the 256-byte pages that were written are copied back, so the heap's size hardly matters. The work grows with the square of the number of allocations. The check's own work counts too, since it follows every run.

bench/table.stet adds 2,000 entries to a hash table of 3,000, and walks the whole table after each of its 12,003 runs. That takes 4.5 s and 4 MB with `drill`, or 1.4 s and 9 MB with `drill_in_parallel` on four cores. These times for `drill` are from bench/main.stet, which has no check:

| Heap | Allocations | Runs | Time |
|-|-|-|-|
| 16 MiB | 100 | 201 | 5 ms, against 1.2 s for a replay of each run |
| 16 MiB | 1,000 | 2,001 | 0.06 s |
| 1 GiB | 1,000 | 2,001 | 0.35 s |
| 1 MiB | 10,000 | 20,001 | 5 s |

A drill keeps one more copy of the starting bytes, a backup of each page that some run has written, and about 80 bytes for each allocation of a run. A parallel drill also keeps those for each core.

The report has a finding for each label that leaks in each run, so label a kind of block (`"node"`) and not each block (`"node {i}"`). With a label each, 2,000 leaked blocks make 4 million findings and take 1.8 GB to print.

A parallel drill splits its runs into at most 64 batches, and copies the heap for each. A large heap gets only 8, so it uses 8 cores at most. If the heap is large and the runs are short, `drill` is the faster one.

## What's proved, and what's tested

Proved of `drill`, `drill_in_parallel` and `replay`:
- A drill makes the clean run, and then one run for each allocation within the limit in each chosen mode, once and in order. A replay makes one run, with the fault that it's given.
- Every run starts with the blocks, labels and bytes of the heap that you passed in, even if that had to be packed. For a drill, this is provided that no run swaps its heap for another. No call on a heap does that.
- The copy that the runs start from has at most twice the live bytes, plus 32 for each block ever allocated, plus 4 KiB.
- The report has each problem that was on a run's heap at its end, under that run's fault, and nothing else. Those of the setup are listed under the clean run alone. Its counts of runs, allocations and drilled allocations are right. `groups()` loses no finding, and has one group for each kind and pair of labels. `is_clean()` is true just if there are no groups.
- A run ends by reporting just the labels that are on leaked blocks, each with its count of blocks and of bytes.
- A check that returns false or fails is recorded, and so is an operation that never reaches the allocation that was to fail, or asks for other sizes or labels on the way.

Proved of each call on a heap, whatever came before it:
- The operation's allocations are numbered in order. One fails just if it doesn't fit or the run's fault refuses it. A fault refuses its own allocation and no earlier one, and later ones just if it's permanent.
- A new block is full of junk, has the size and the label that it was given, and overlaps no live block. `used` is the sum of the live blocks' sizes, and their positions fit in 32 bits.
- A read or a write succeeds just if it's of 0 bytes or lies inside one live block. A read returns what's there, and a write changes just its own bytes. A resize keeps as much as fits. Nothing else changes a live block, even when the heap is compacted.
- Only a block that the operation allocates can be a leak, and not once it's declared or freed. A resized block is a leak just if the old one would have been.
- A bad free, read, write or declaration is recorded, and so is a full heap, even if you catch the failure. No later call takes that back, and a good call records nothing.
- A restore brings back every byte, every block and the count of bytes in use, with no condition.

The proofs are about calls that return. Stet proves the three generic functions for the closures that this package passes them, and their claims rely on nothing about those.

Checked at run time:
- That an operation or a check hasn't left another heap in place of its own. That misses one swap, between two runs that are nested (NOTES.md). The compiler refuses a `copy` of a heap.
- The heap's own indexes and sums, where they aren't proved.

Only tested, on examples and by comparing generated programs with plain models:
- That a replay gives the same findings as its run of the drill, and a parallel drill the same report as a serial one. The proofs only say that their runs start alike.
- That a run calls the operation and then the check, once each, hands on the result and doesn't restore the heap before it looks for leaks, and that the sizes and labels that it's compared with are the clean run's.
- Which kind and label a bad free or a bad access is given.
- That a run reuses the bytes that it frees.
- `pages_restored`, and the wording of the report.

The tests pack and compact heaps that have only 128 positions. slow/huge.stet does it at the real size, and is run by hand.
