# Reviews

## 2027-01-07, at 562934c

I called the package from a separate project, and found one bug, which is of speed. I saw no wrong report.

Tried: README.md's example, also as a release; bench/table.stet with five different broken links, with and without roots; leaks that are resized, shrunk, grown by hand or allocated after the failure; extreme addresses, counts, sizes, offsets, steps and limits; empty blocks, odd labels and an optional result; a check that recurses a million deep; a drill inside a caller's test; and times against 505e9de, from before repeats were left out. Each parallel drill that I compared matched the serial one, and each replay of a deterministic finding had it again.

### Bug: a limit no longer keeps a large drill short, if a recovery path loses a block with a label that the clean run leaks

The operation loads 5 million strings and never frees or declares them. When an allocation fails, it allocates an error message, which is a "string" too, and stops.

```stet
fn load(edit heap: TestHeap) {
  for _ in 0..5_000_000 {
    _ = heap.allocate(8, "string") catch e {
      _ = heap.allocate(32, "string")
      fail e
    }
  }
}

report = oomdrill.drill(TestHeap.new(1 << 30), load, (edit _, _) => true, Options { limit: 5000 })
```

- **Right:** a second or two. No failure run makes more than 5,001 allocations, and README.md says that comparing takes 7 to 30 ns for each block that a run lost. The same drill took 0.7 s at 505e9de, and takes 1.6 s today if the message is labelled "message".
- **Seen:** the right report, after 107 s, and 115 s in another try (`stet build`). With 1 million strings and a limit of 1,000, it takes 3.8 s, where it took 0.07 s.

### For the owner to decide

README.md or NOTES.md gives each of these as a rule or a gap, or an earlier closing note does. I tried each, and it could hurt a user.

A recovery path's bug that goes unreported until the clean run is mended:
1. The operation borrows a "key", and then leaks an 8-byte "message". If the key fails, it leaks a "message" of its own and stops, so it never gets to the other. Only the clean run's leak is reported. This is the second open question in NOTES.md.
2. In bench/table.stet, remove the line that stores an entry in its bucket. The clean run then loses every key, and the planted bug, a key that's forgotten when "value" fails, drops out of the report. The printed report never says that anything was left out.

One leak that needs no failure, and is still told under each label that fails. Each of these gives 4 problems, where the ticket seems to want 1:

3. Allocate a 64-byte "buffer", borrow an "a" and a "b", shrink the buffer to 10 bytes, and never free it. It's the very same block in every run, but the early stops lose more bytes of it.
4. Try an "a", a "b" and a "c", skipping any that fails, and then leak a "log" with 8 bytes for each that worked. The failure runs lose 16 bytes and the clean run 24. The ticket says that a repeat may be smaller, but a block from after the failure has to match in size.
5. Grow a leaked "log" by allocating a larger one and freeing the old, with an "a" and a "b" borrowed in between. With `resize`, a growing log is told once.

A drill that says "no problems":

6. An item is stored in a root array's spare slot, and then a failure stops the operation before it raises the length. The item is lost, but the slot still reaches it.
7. With no roots, the operation resizes a block from the setup and loses its new address.
8. A fallback allocates two blocks, and would leak the first if the second failed. Only a recovery path makes those allocations, so they get no turn of their own, and a permanent failure stops at the first.
9. A store that's 4 GiB past its block, as from a 32-bit index that wrapped, changes the next block.
10. An operation frees a block twice, and then swaps heaps with a replay inside it that has the same fault. This takes a deliberate swap.

No report, or half of one:

11. A recovery path passes a size that it never wrote to `allocate`. Junk is negative as an Int, so that panics, and the whole drill ends without naming the run.
12. An operation that retries until it gets its block hangs the drill, under the default modes.
13. If the setup and the operation each make a wild free, the clean run's group prints only the setup's. `report.findings` has both.
