# Reviews

Each review describes the commit that it names. The three slow drills below, and gaps 1 and 18, have since been mended. Gap 4's rule has changed: a block from after the failure is now never a repeat.

## 2027-01-07, at 562934c

I called the package from a separate project, and found one bug, which is of speed. I saw no wrong report.

Tried: README.md's example, also as a release; bench/table.stet with five different broken links, with and without roots; leaks that are resized, shrunk, grown by hand or allocated after the failure; extreme addresses, counts, sizes, offsets, steps and limits; empty blocks, odd labels and an optional result; a check that recurses a million deep; a drill inside a caller's test; and times against 505e9de, from before repeats were left out. Each parallel drill that I compared matched the serial one, and each replay of a deterministic finding had it again.

### Bug: a limit no longer keeps a large drill short, if a recovery path loses a block with a label that the clean run leaks

The operation loads 5 million strings and never frees or declares them. When an allocation fails, it allocates an error message, which is a "string" too, and stops.

```stet
fn load(edit heap: TestHeap) {
  for _ in 0..5_000_000 {
    _ = heap.allocate(8, "string") catch e {
      _ = heap.allocate(32, "string")
      fail e
    }
  }
}

report = oomdrill.drill(TestHeap.new(1 << 30), load, (edit _, _) => true, Options { limit: 5000 })
```

- **Right:** a second or two. No failure run makes more than 5,001 allocations, and README.md says that comparing takes 7 to 30 ns for each block that a run lost. The same drill took 0.7 s at 505e9de, and takes 1.6 s today if the message is labelled "message".
- **Seen:** the right report, after 107 s, and 115 s in another try (`stet build`). With 1 million strings and a limit of 1,000, it takes 3.8 s, where it took 0.07 s.

### For the owner to decide

README.md or NOTES.md gives each of these as a rule or a gap, or an earlier closing note does. I tried each, and it could hurt a user.

A recovery path's bug that goes unreported until the clean run is mended:
1. The operation borrows a "key", and then leaks an 8-byte "message". If the key fails, it leaks a "message" of its own and stops, so it never gets to the other. Only the clean run's leak is reported. This is the second open question in NOTES.md.
2. In bench/table.stet, remove the line that stores an entry in its bucket. The clean run then loses every key, and the planted bug, a key that's forgotten when "value" fails, drops out of the report. The printed report never says that anything was left out.

One leak that needs no failure, and is still told under each label that fails. Each of these gives 4 problems, where the ticket seems to want 1:

3. Allocate a 64-byte "buffer", borrow an "a" and a "b", shrink the buffer to 10 bytes, and never free it. It's the very same block in every run, but the early stops lose more bytes of it.
4. Try an "a", a "b" and a "c", skipping any that fails, and then leak a "log" with 8 bytes for each that worked. The failure runs lose 16 bytes and the clean run 24. The ticket says that a repeat may be smaller, but a block from after the failure has to match in size.
5. Grow a leaked "log" by allocating a larger one and freeing the old, with an "a" and a "b" borrowed in between. With `resize`, a growing log is told once.

A drill that says "no problems":

6. An item is stored in a root array's spare slot, and then a failure stops the operation before it raises the length. The item is lost, but the slot still reaches it.
7. With no roots, the operation resizes a block from the setup and loses its new address.
8. A fallback allocates two blocks, and would leak the first if the second failed. Only a recovery path makes those allocations, so they get no turn of their own, and a permanent failure stops at the first.
9. A store that's 4 GiB past its block, as from a 32-bit index that wrapped, changes the next block.
10. An operation frees a block twice, and then swaps heaps with a replay inside it that has the same fault. This takes a deliberate swap.

No report, or half of one:

11. A recovery path passes a size that it never wrote to `allocate`. Junk is negative as an Int, so that panics, and the whole drill ends without naming the run.
12. An operation that retries until it gets its block hangs the drill, under the default modes.
13. If the setup and the operation each make a wild free, the clean run's group prints only the setup's. `report.findings` has both.

## 2027-01-07, second review, at 8e75a3f

I looked where the review above didn't, and found two bugs, both of speed. I saw no wrong report. The code hasn't changed since that review, so its bug and its list still stand.

Tried, from a separate project:
- 50,000 generated drills, of 360,000 runs, against a model that I wrote in Python. They had up to 300 linked blocks of up to 9,000 bytes, resizes under new labels, leaks on recovery paths, layouts and roots given at every stage, and chains in which a replay's heap starts the next drill. The findings, their order and their counts all matched, and so did each parallel drill. Of the details, I compared only those of losses.
- Parallel drills inside one another, 64 at once, and with a check that recurses a million deep. Also failure types of the caller's own, and the memory that a 1,000 MiB heap takes, which is as README.md says.
- Times, changing one thing at a time: block sizes, resizes, pages written, freed blocks in the setup, layouts and bad pointers. All are from `stet build`.

### Bug 1: a buffer that's resized for each line takes minutes to drill

The operation builds 400 KB of text in a 1 MiB heap, from 5,000 lines.

```stet
fn append_lines(edit heap: TestHeap) {
  var text = null
  for line in 0..5000 {
    text = heap.resize(text, (line + 1) * 80, "text") catch e {
      heap.free(text)
      fail e
    }

    heap.fill(text + line * 80, 80, 'x')
  }

  heap.free(text)
}

report = oomdrill.drill(TestHeap.new(1 << 20), append_lines, (edit _, _) => true)
```

- **Right:** a few seconds. README.md says that the work grows with the square of the number of allocations, and gives 5 s for 10,000 in this heap. Writing each line to a scratch block of its own takes 0.6 s, and the same runs take 0.3 s with C's `realloc`. NOTES.md says that a resize always moves its block, but a caller sees only the new address, and nothing warns of this cost.
- **Seen:** the right report, after 314 s. The time grows with the cube: 2.3 s for 1,000 lines, and 18 s for 2,000.

### Bug 2: with a root, writing a few pages makes each run pay 20 times README.md's price for the setup's freed blocks

The heap has one live block, and no layouts or pointers.

```stet
var start = TestHeap.new(1 << 20)
buffer = start.allocate(4096, "buffer")
start.declare_root(buffer)
for _ in 0..5_000_000 { start.free(start.allocate(8, "scratch")) }
report = oomdrill.drill(start, (edit heap) => {
  heap.fill(buffer, 4096, 0)
  for _ in 0..5000 { heap.free(heap.allocate(8, "scratch")) }
}, (edit _, _) => true)
```

- **Right:** about 3 s. README.md says that the blocks ever allocated cost a run "0.05 ms for a million, however few the roots reach". Without the root, this takes 0.5 s.
- **Seen:** the right report, after 59 s, and 62 s in another try. That's 1.2 ms for a million. It takes 5.5 s if the operation fills only 2,048 bytes, and the tenfold jump comes between 2,048 and 2,304. An operation that sets a layout pays about as much.

### For the owner to decide

These go on from the list above. Each follows from a rule in README.md or NOTES.md. I tried each, and it could hurt a user.

A drill that says "no problems":

14. An operation raises a root array's length, and then fails to allocate the item. The slot that's now in use was never written, so it's skipped as a spare one.
15. A constructor returns a record, which the check declares as a result. A recovery path frees the record's name and leaves the pointer to it. The record has a layout, but no root reaches it, so its dangling pointer isn't seen.
16. A constructor declares its new table as a root, fails to allocate the buckets, and stops without freeing or returning the table. A root is never a leak.
17. A layout is given for "List", and the blocks are labelled "list". The operation frees a node that the root still points at. Nothing says that a layout matched no block.
18. The operation fails in the clean run with an error of its own, before it allocates, and the check is README.md's `(edit _, _) => true`. The report is "0 of 0 allocations", `is_clean()` is true, and the error is never shown.
19. A replay's operation frees a block twice, and that replay's heap is then drilled. Its `problems()` has the double free, but the drill drops it. NOTES.md says that a drill of a replay's heap reports "misuse of the heap before the drill", which holds only for misuse outside a run. The replay's own findings do have it.

Problems on recovery paths that have nothing wrong with them:

20. A hash table marks a deleted slot with the number 1, and the operation borrows an "a", a "b" and a "c". That gives 4 wild pointer problems, one for the clean run and one for each label. A layout can't allow such a marker, and repeated bad pointers aren't left out.
21. An operation asks for more than the heap's capacity, and correctly falls back to a small block. That gives 2 "heap full" problems.

Slow drills:

22. An operation reserves a 64 MiB arena that it never touches, and makes 1,000 small allocations. That takes 23 s, against 0.07 s with 1 MiB. New bytes are junk, and README.md's "the heap's size hardly matters" holds only for the setup's blocks.
23. Blocks are 4 GiB apart, so a table that's keyed by `(address >> 4) & mask` hashes every block to one slot. With 3,000 blocks it takes 13 s, against 0.2 s with `address >> 32`.
