# Out of Memory Drills

`oomdrill` is a test allocator for Stet. Give it an operation and a check of your data. It runs the operation once cleanly, and then again with its first allocation failing, its second, and so on. It reports the leaks, bad frees and half-finished changes on those recovery paths.

Add it to your project with `stet add PATH/TO/THIS/FOLDER local/oomdrill`.

```stet
import local/oomdrill { TestHeap }

// Stores a new pair of blocks in `slot`. It forgets the key if the value can't be allocated.
fn set_pair(edit heap: TestHeap, slot: oomdrill.Address) {
  key = heap.allocate(8, "key")
  value = heap.allocate(32, "value")
  heap.store_int(slot, key)
  heap.store_int(slot + 8, value)
}

// Whatever the slot holds is meant to stay. It has to be full just if the operation succeeded.
fn is_sound(edit heap: TestHeap, slot: oomdrill.Address, has_succeeded: Bool) -> Bool {
  pair = [heap.load_int(slot), heap.load_int(slot + 8)]
  for block in pair { heap.declare_result(block) }
  pair.all(block => (block != oomdrill.null) == has_succeeded)
}

fn main() {
  var start = TestHeap.new(4096)
  slot = start.allocate(16, "slot")
  start.fill(slot, 16, 0)

  report = oomdrill.drill(
    start,
    (edit heap) => set_pair(edit heap, slot),
    (edit heap, result) => is_sound(edit heap, slot, result is not none),
  )

  Console.print("{report}")
}
```
```text
Drilled 2 of 2 allocations in 5 runs: 1 problem.

leak: "key", when "value" fails
  lost 8 bytes in 1 block
  replay :once(2) (first of 2 runs)
```

In a test, write `expect report.is_clean()`, or `expect report.groups() == []` to be shown what was found. demo/main.stet drills a buggy linked list and a mended one.

## Drills

| Call | What it does |
|-|-|
| `drill(start, operation, check, options)` | Makes every run from a copy of `start`, and returns a `Report`. |
| `drill_in_parallel(…)` | Takes the same arguments and returns the same report, using every core. The closures can't change a captured variable or use a port, such as `Log`. |
| `Options { modes, limit }` | `modes` is `:once` (only allocation n fails), `:permanent` (so do all later ones) or, by default, `:both`. `limit` drills only the first so many allocations. |
| `replay(start, fault, operation, check)` | Makes one run, such as `:once(2)`, `:permanent(2)` or `:clean`. Returns its findings, and the heap as it ended. |
| `report.findings` | Each problem, with the `fault` that replays it. |
| `report.groups()` | The findings, grouped by kind, by the label of the block, and by the label of the allocation that failed. |

The check gets the operation's result, or none if it failed. It objects by returning false or by failing. The report prints its failure, so the failure types of both closures have to be printable (`Shown`). The check may use the heap freely, and its allocations are never made to fail.

A block is a **leak** if the operation allocated it, and after the check it's neither freed nor declared with `declare_result`. Declare each block that's meant to stay, since pointers aren't followed. The check is usually the best place, as it walks the data anyway.

## The heap

| Call | What it does |
|-|-|
| `TestHeap.new(capacity)` | A heap whose live blocks may hold `capacity` bytes in all, up to 1 GiB. |
| `allocate(size, label)`, `resize(address, size, label)` | Return an address, or fail with `OutOfMemory`. New bytes are `0xa5`, so a pointer that was never set is wild. |
| `free(address)`, `declare_result(address)` | Take a block's start, or `null`. |
| `load8`, `load16`, `load32`, `load64`, `load_int`, `load_bytes`, and a `store` for each | Read and write, little-endian. An address is an Int, so store one with `store_int`. |
| `fill(address, count, value)`, `move_bytes(source, target, count)` | Like `memset` and `memmove`. |
| `duplicate()` | A separate heap with the same blocks. Use it in place of `copy`, which a heap doesn't have. |

Addresses are never reused, so a stale one is caught however old it is. A bad read, write or resize fails with `BadAccess`, and is reported even if you catch that.

| A problem's `kind` | Meaning |
|-|-|
| `leak`, `broken_data` | A leak, or a half-finished change that the check objected to |
| `double_free`, `interior_free`, `wild_free` | A free of a freed block, of an address past or before a block's start, or of one in no block |
| `use_after_free`, `out_of_bounds`, `wild_access` | The same three, for a read or a write |
| `bad_result` | A declared address wasn't the start of a live block |
| `heap_full` | The heap really ran out, so the drill may have missed allocations. Give it more capacity |
| `not_repeatable` | A run didn't follow the clean one as far as its failure. The operation probably keeps state outside the heap, which isn't restored |

A drill only sees the calls that are made on the heap that it passes in. An operation or a check that leaves some other heap in its place, such as an earlier duplicate, panics.

A panic in your code ends the whole drill, and an operation that retries forever never returns from a permanent failure. Log `heap.fault` at its start to see which run it was in. Use `modes: :once` if retrying is what it should do.

## Speed

Between runs, only the 256-byte pages that were written are copied back, so the heap's size hardly matters. The work grows with the square of the number of allocations. The check's own work counts too, since it follows every run.

bench/table.stet adds 2,000 entries to a hash table of 3,000, and walks the whole table after each of its 12,003 runs. That takes 4.5 s and 4 MB with `drill`, or 1.2 s and 7.5 MB with `drill_in_parallel` on four cores. These times for `drill` are from bench/main.stet, which has no check:

| Heap | Allocations | Runs | Time |
|-|-|-|-|
| 16 MiB | 100 | 201 | 5 ms, against 1.2 s for a replay of each run |
| 16 MiB | 1,000 | 2,001 | 0.06 s |
| 1 GiB | 1,000 | 2,001 | 0.35 s |
| 1 MiB | 10,000 | 20,001 | 5 s |

A drill keeps one more copy of the starting bytes, a backup of each page that some run has written, and about 20 bytes for each allocation of a run. A parallel drill also keeps those for each core.

## What's proved, and what's tested

Proved:
- The list of runs has each allocation within the limit exactly once in each chosen mode, and nothing else. A run's fault refuses its own allocation and no earlier one, and later ones just if it's permanent.
- Restoring brings back every byte, every block and the count of bytes in use, whatever calls were made on the heap since its starting state was saved.
- The search for leaks names a label just if it's on a live block that's newer than the starting state and isn't marked to be kept. Declaring a block marks it, and during a run it stays marked until it's freed.

Only tested, on examples and by comparing generated programs with plain models:
- That a drill makes those runs, numbers their allocations, and restores the heap between them.
- That a parallel drill gives the same report.
- That a replay gives the same findings as its run of the drill.
- That bad frees, bad accesses and a check's objections are reported, that a resize passes on the mark, and the report's counts, groups and text.
- That blocks keep their contents while others are allocated and freed, and that each gets the label that it was given.

The heap's own indexes and sums are checked at run time where they aren't proved.
