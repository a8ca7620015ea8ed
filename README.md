# Out of Memory Drills

Code that handles a failed allocation seldom runs until it matters. `oomdrill` is a test allocator for Stet that makes it run. It's for low-level code that allocates and frees its own memory, such as a list or a hash table.

You give it an operation and a check of your data. It runs the operation once with no failures, which is the *clean run*. It then runs it again with its first allocation failing, then its second, and so on, each time from the same starting heap. It reports the leaks, bad frees, bad pointers, cut-off data and half-finished changes that it finds, and says how to replay each one.

## A first drill

Make a project, and add this package to it:

```sh
stet new first-drill tool empty
cd first-drill
stet add PATH/TO/THIS/FOLDER local/oomdrill
```

Replace src/main.stet with this program:

```stet
import local/oomdrill { Address, TestHeap, null }

// Puts a named node at the front of a list. It has a bug: it links the node in too early.
fn push(edit heap: TestHeap, list: Address) {
  node = heap.allocate(16, "node")
  heap.store_int(node, heap.load_int(list))
  heap.store_int(list, node)
  name = heap.allocate(5, "name") catch e {
    heap.free(node)
    fail e
  }

  heap.store_int(node + 8, name)
}

fn main() {
  // Say once where the pointers are, and where to follow them from.
  var start = TestHeap.new(4096)
  start.set_layout("list", [:single(0)])
  start.set_layout("node", [:single(0), :single(8)])
  list = start.allocate(8, "list")
  start.store_int(list, null)
  start.declare_root(list)
  push(edit start, list)

  // The check: the list has a new first node only if the operation succeeded.
  first = start.load_int(list)
  report = oomdrill.drill(
    start,
    (edit heap) => push(edit heap, list),
    (edit heap, result) => result is not none or heap.load_int(list) == first,
  )

  Console.print("{report}")
}
```

Run it with `stet run`, and it prints this report:

```text
Drilled 2 of 2 allocations in 5 runs: 4 problems.

half-finished change, when "name" fails
  in the check: it returned false, after the operation failed
  replay :once(2) (first of 2 runs)

dangling pointer: "list", when "name" fails
  the field at offset 0 points to offset 0 of a freed block of size 16
  replay :once(2) (first of 2 runs)

cut off: "node", when "name" fails
  lost 16 bytes in 1 block
  replay :once(2) (first of 2 runs)

cut off: "name", when "name" fails
  lost 5 bytes in 1 block
  replay :once(2) (first of 2 runs)
```

The operation makes two allocations. Each of them fails in two runs, once by itself and once along with all the later ones, so there are five runs with the clean one. All four problems come from one bug: when `"name"` fails, the list still points at the node that was freed. To step through that run, pass `:once(2)` to `oomdrill.replay`. To mend the bug, move the line `heap.store_int(list, node)` to the end of `push`. The report then says "no problems".

When you put a drill in a test, expect two things of its report:

```stet
expect report.clean_failure == none
expect report.groups() == []
```

The second line asks the same as `report.is_clean()`, but shows you what was found. Don't leave out the first, because an operation that fails early with an error of its own never reaches its recovery paths, and its report is still clean. If yours is meant to fail, expect that failure's text instead.

For a longer example, run `stet run demo/main.stet` in this folder. It drills a buggy linked list and a mended one.

## What's proved, and what's tested

In short, it's proved that a drill gives each allocation its turn to fail, that each run starts from your heap, and that the report has the problems that the runs found. It's also proved that the heap keeps your data, and finds exactly the blocks that were lost. It's only tested that a replay or a parallel drill agrees with a serial drill, and that drills are fast. The lists below give the exact promises and their conditions.

These things are proved of `drill`, `drill_in_parallel` and `replay`:
- A drill makes the clean run, and then one run for each allocation within the limit in each chosen mode, once and in order. A replay makes one run, with the fault that it's given.
- Every run starts with the blocks, labels, layouts, roots and bytes of the heap that you passed in. For a drill, this is provided that no run swaps its heap for another, which no call on a heap does.
- Freed bytes don't pile up in the copy that the runs start from. Its contents take at most twice the live bytes, plus 32 for each block ever allocated, plus 4 KiB. Its records of blocks and pointers are extra.
- The report has each problem that a run ended with, under that run's fault, and nothing else. It leaves out the failure runs' repeats and no other finding, and lists the setup's problems under the clean run alone. Its counts of runs, allocations and drilled allocations are right.
- A finding is left out only if the report has a leak or a cut-off finding of the clean run with the same kind and label. So a report is never clean if some run had a problem.
- `groups()` has one group for each kind and pair of labels that was found, and that lists every run with such a finding. `is_clean()` is true exactly when there are no groups.
- A run reports every block that leaked or was cut off, and no other, with a count of blocks and of bytes for each label. A block is neither if a chain of pointer fields leads to it from a root, and numbers outside those fields don't count. Only a block that was reached at the run's start can be cut off.
- A run reports a dangling or a wild pointer under a label exactly when a reached block with that label has one. Following pointers changes no block and no byte.
- A check that returns false or fails is recorded. So is an operation that never reaches the allocation that was to fail.
- In a drill, an operation that asks for other sizes or labels on the way to its failure is recorded too. A replay has no clean run to compare with, so it doesn't notice that.

These things are proved of each call on a heap, whatever came before it:
- The operation's allocations are numbered in order. One fails exactly when it doesn't fit or the run's fault refuses it. A fault refuses its own allocation and no earlier one. A permanent fault refuses all the later ones too, and no other fault does.
- A new block is full of junk, has the size and the label that it was given, and overlaps no live block. `used` is the sum of the live blocks' sizes.
- A read or a write succeeds exactly when it's of 0 bytes or lies inside one live block, which needn't be the block that you meant. A read returns what's there, and a write changes only its own bytes. A resize keeps as much as fits. Nothing else changes a live block, even when the heap reuses freed bytes.
- Only a block that the operation allocates can be a leak. None is a leak or cut off once it's declared or freed. A resize doesn't change whether a block can be a leak or be cut off.
- A root stays one until it's freed, even if it's resized. `set_layout` changes its label's layout and no other, and no other call changes any.
- A bad free, read, write or declaration is recorded, and so is a full heap, even if you catch the failure. No later call takes that back, and a good call records nothing.
- The restore between two runs brings back every byte, block, layout and root, and the count of bytes in use.

The proofs are about calls that return, so they don't rule out a panic or an endless loop. Stet proves `drill`, `drill_in_parallel` and `replay` with this package's own closures, but the claims assume nothing about what those do.

Two things are checked at run time, and panic if they're wrong:
- An operation or a check hasn't left another heap in place of its own. That check misses one swap, which is listed under [Limits](#limits). The compiler refuses a `copy` of a heap.
- The heap's own indexes and sums are in range, where that isn't proved.

The rest is only tested, on examples and by comparing generated programs with plain models:
- A replay of a deterministic operation gives the findings of its run of the drill, and the repeats too. A parallel drill gives the same report as a serial one. The proofs only say that their runs start alike.
- A run calls the operation and then the check, once each, gives the check the operation's result, and takes the check's answer. It looks for leaks before the heap is restored.
- A check that approves is never reported as a half-finished change, or a deterministic operation as not repeatable. The sizes and labels that a run is compared with are the clean run's.
- The right blocks count as the same in two runs, through resizes and on either side of the failure. The proof about repeats trusts the heap's notes on that.
- A bad free or a bad access is given the right kind and label.
- A problem counts the right number of bad pointers, and tells the right one's offset.
- `clean_failure` is the operation's failure in the clean run.
- A run reuses the bytes that it frees, and seldom copies a block to resize it.
- Large drills finish in time. The tests try a limit, a growing buffer and a setup that freed millions of blocks.
- `pages_restored` and the wording of the report are right. That includes putting a loss's counts into its `detail`, which is the only place where you see its bytes.
- A heap has 4 GiB for its live and freed bytes together, and drops the freed ones before it runs out. The tests try that with only 128 bytes. slow/huge.stet does it at the real size, and is run by hand.

## Drills

The code that prepares the starting heap is called the *setup*.

| Call | What it does |
|-|-|
| `drill(start, operation, check, options)` | Makes every run from a copy of `start`, and returns a `Report`. |
| `drill_in_parallel(…)` | Takes the same arguments and returns the same report, sharing the runs among the cores. The closures can't change a captured variable or use a port, such as `Log`. |
| `Options { modes, limit }` | `modes` is `:once` (only allocation n fails), `:permanent` (so do all later ones) or, by default, `:both`. `limit` drills only the first so many allocations. |
| `replay(start, fault, operation, check)` | Makes one run, such as `:once(2)`, `:permanent(2)` or `:clean`. Returns all of its findings, and the heap as it ended. |
| `report.findings` | Each problem, with the `fault` that replays it, apart from the repeats below. |
| `report.clean_failure` | The text of the operation's failure in the clean run, whatever its cause, or none. The report prints it on its second line. It's no finding and no problem. |
| `report.groups()` | The findings, grouped by kind, by the label of the block, and by the label of the allocation that failed. |

The check gets the operation's result, or none if it failed. It objects by returning false or by failing. The report prints its failure, and the operation's in the clean run, so the failure types of both closures have to be printable (`Shown`). The check may use the heap freely, and its allocations are never made to fail and are never leaks.

### The clean run's losses are told once

A leak that needs no failure would show up again in most failure runs. So a failure run's leak or cut-off finding is left out of the report, with its groups, its text and its count of problems, if it only repeats what the clean run lost. **A replay still shows it.** Every other kind of problem is reported however often it happens.

A finding is a repeat if the clean run has one of the same kind and label, with at least as many bytes, and that one has each of its blocks:

- A block from the starting heap, or from before the failure, has to be the very same block, even if it's been resized since. So a recovery path that forgets one `"buffer"` is still reported, although the clean run loses another.
- A block that's first allocated after the failure is never a repeat.

A finding with any other block stays as it is, and counts the repeated blocks too.

## The heap

| Call | What it does |
|-|-|
| `TestHeap.new(capacity)` | A heap whose live blocks may hold `capacity` bytes in all. A capacity over 1 GiB doesn't compile, or panics if it's worked out at run time. |
| `allocate(size, label)`, `resize(address, size, label)` | Return an address, or fail with `OutOfMemory`. New bytes are `0xa5`, so a pointer that was never set is wild. |
| `free(address)`, `declare_result(address)` | Take a block's start, or `null`. |
| `load8`, `load16`, `load32`, `load64`, `load_int`, `load_bytes`, and a `store` for each | Read and write, little-endian. An address is an Int, so store one with `store_int`. |
| `fill(address, count, value)`, `move_bytes(source, target, count)` | Like `memset` and `memmove`. |
| `duplicate()` | A separate heap with the same blocks. Use it in place of `copy`, which a heap doesn't have. |

Addresses are never reused, so a stale one is caught however old it is. A bad read, write or resize fails with `BadAccess`, and is reported even if you catch that.

| A problem's `kind` | Meaning |
|-|-|
| `leak`, `broken_data` | A leak, or a half-finished change that the check objected to |
| `cut_off`, `dangling_pointer`, `wild_pointer` | Found by following pointers, as below. They count as the operation's |
| `double_free`, `interior_free`, `wild_free` | A free of a freed block, of an address past or before a block's start, or of one in no block |
| `use_after_free`, `out_of_bounds`, `wild_access` | The same three, for a read or a write |
| `bad_result` | A declared result or root wasn't the start of a live block |
| `heap_full` | The heap really ran out, so the drill may have missed allocations. Give it more capacity |
| `not_repeatable` | A run didn't ask for the clean run's sizes and labels, as far as its failure. The operation probably keeps state outside the heap, which isn't restored |

## Layouts and roots

Say once where your pointers are, and every run follows them. The check then needn't walk your data or declare anything, and may be just `(edit _, _) => true`.

| Call | What it does |
|-|-|
| `heap.set_layout(label, fields)` | Lists the 8-byte pointer fields of each block with this label, old or new, in place of any earlier list. A label without a layout holds no pointers. |
| `:single(offset)` | A field with one pointer. |
| `:repeating(offset, step)` | A field with a pointer at that offset, and after each step to the block's end, such as `:repeating(0, 8)` for an array. |
| `heap.declare_root(address)` | Makes a block a root until it's freed, even if it's resized. Takes a block's start, or `null`. |

Offsets needn't be aligned, and one that's named twice counts once. A field that doesn't fit wholly in a block is skipped. A negative offset or a step under 8 doesn't compile, or panics if it's worked out at run time.

You can give layouts and roots in the setup, the operation or the check. They belong to the heap, so a duplicate and a replay's heap keep them, but those from one run of a drill don't carry into the next.

After each run's check, even one that objected or failed, pointers are followed from the roots. A pointer reaches a live block anywhere from its start to just past its end, so one can reach an empty block. The blocks are then judged by these rules:

- A block is a **leak** if the operation allocated it, and it's live, isn't reached, and wasn't declared as a result.
- A block is **cut off** if the starting heap's roots reached it, and it's live, isn't reached, and wasn't declared as a result in that run. A resized block is still the same block.
- A reached block's field is bad if it's neither null nor reaches a live block. It's a **dangling pointer** if reading there would be a use after free, and otherwise a **wild pointer**. The problem has the label of the block that holds the field.

A single field that was never written is wild. In a repeating field, a slot that was never written is skipped.

For a block that's meant to stay although no root reaches it, call `declare_result` in the operation or the check. That covers just the block itself, and not what it points at.

## Limits

A drill can miss these bugs:
- **A layout whose label is mistyped checks nothing.** If you give a layout for `"List"` and label the blocks `"list"`, nothing tells you that it matched no block.
- **A root is never a leak.** So a drill doesn't notice a constructor that declares its new block as a root, and then fails without freeing it.
- **Allocations that only a recovery path makes get no turn of their own.** Only the clean run's allocations are drilled. A permanent failure refuses all of a recovery path's allocations, so no run fails just its second.
- The heap doesn't know an array's length. A spare slot that still holds an address keeps its block from being called a leak, and dangles once that's freed, so store `null` in a slot when you vacate it. A slot that's in use but was never written is skipped.
- A declared result's pointers are followed and judged only if a root reaches it.
- If an operation resizes one of the setup's blocks and loses the new address, the block is cut off if the roots had reached it. Otherwise only the check can notice.
- If a recovery path loses the very block that the clean run loses, that shows only once the clean run is mended. So drill again after you've mended it.
- Blocks are 4 GiB apart, so an address that strays by 2 GiB or more is blamed on another block. If it lands inside a live one, as it can when a 32-bit index wraps, it reads, writes or reaches that block unreported.
- A drill only sees the calls that are made on the heap that it passes in. Leaving some other heap in its place, such as an earlier duplicate, panics, with one exception. If a drill or a replay is inside another, and you swap their heaps while both runs are at the same stage and have the same fault, the outer run's problems end up in the inner run's findings.

A drill can report more than you'd want:
- A run that goes on after its failure may tell a later leak of the clean run again.
- A pointer field may only hold null or an address, so a marker such as 1 for a deleted slot is a wild pointer.
- A request that doesn't fit in the heap is reported as `heap_full`, even if your code recovers well.
- Only the heap is restored. An operation that keeps state outside it may be reported as not repeatable.

A drill can end early, or take a long time:
- A panic in your code ends the whole drill, and so does passing a negative size to `allocate`. Log `heap.fault` at the operation's start to see which run it was in.
- An operation that retries forever never returns from a permanent failure. Use `modes: :once` if retrying is what it should do.
- **A hash of an address's low bits puts every block in one slot,** because the low 32 bits of every block's start are 0. Hash `address >> 32` instead.
- A report has a finding for each label that leaks in each run, apart from repeats. So label a kind of block (`"node"`) and not each block (`"node {i}"`), or 2,000 leaked blocks can make 4 million findings.

## Speed

The work grows with the square of the number of allocations. A drill of 1,000 small allocations takes about 0.06 s, and one of 10,000 takes about 5 s, plus the time of your check in each run. `Options { limit }` keeps a large drill short.

- The size of the setup's blocks hardly matters, because only the 256-byte pages that a run wrote are copied back. But a new block is filled with junk, so it costs time for each of its bytes in each run, even if you never touch them.
- A resize in a run usually costs time for just the bytes that it adds or drops. It copies the block if that's from the starting heap, or outgrows its spare room, or shrinks to under half of its room. The setup's resizes always copy. With its spare room, a block may take up to twice its size in real memory.
- With roots, the starting heap is walked once, and each run rereads the blocks that it changed. That's usually faster than a check that walks your data, but can be up to three times slower if a run changes a layout or cuts off most of the data. So give layouts in the setup if you can. Each run also takes about 0.05 ms for each million blocks that were ever allocated, or several times that where memory is slow.
- If the clean run loses blocks, each run's lost blocks are looked up among those, so mending that leak also speeds the drill up.
- A drill keeps one more copy of the starting heap, and about 80 bytes for each allocation of a run. A parallel drill keeps those for each core, so if the heap is large and the runs are short, `drill` is the faster one.

## Working on the package

Run `stet test --fix` after an edit. A change is finished when `stet prove --thorough` and `stet test --thorough --scripts` pass. NOTES.md has the rules that must always hold, and the finer ones that this page leaves out.

| Where | What's there |
|-|-|
| oomdrill.stet | All that callers import. A drill's runs are made in history.stet, and one run in run.stet. |
| heap.stet, heap/ | The heap's state and its claims, and then its calls, with a file for each job. |
| proofs/ | The words that the claims use, and the lemmas and saved searches that prove them. |
| test/ | The tests and scripts of the whole package. A single module's tests are beside it. |
| speed_tests/ | Timed drills that pass or fail. test/speed.sh runs them. |
| bench/ | Programs that only print times or reports. Build one with `stet build` to time it. |
| slow/ | A test that needs too much memory to run with the others. |
