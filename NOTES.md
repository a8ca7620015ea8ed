# Notes

## Open questions about the spec
- **Does declaring a result cover the blocks that it points to?** We say no. The heap can't tell a pointer from a number, and a wrong guess would hide a leak. Each block is declared by itself, by the operation or by the check.
- **Is "once or permanently" the caller's choice, or are both tried?** Both, unless the caller picks one. So a run is named by its failure number together with its mode.
- **What does the limit count?** Allocations, from the first, and not runs. A limit of 10 with both modes makes 20 runs and the clean one.
- **Is a resized block the same block?** For leaks, yes: if it existed beforehand or was declared, it's still not a leak at its new address. So if an operation resizes an earlier block and loses the new address, only the check can notice.
- **May a heap be copied?** Only by `duplicate()`. Putting back a plain copy would undo a run's allocations and mistakes without a trace, which breaks rules 1 and 4. One swap still doesn't panic: that of two heaps whose runs are both under way, at the same stage and with the same fault, which takes a drill or a replay inside another. Telling those apart would take a unique id, and so a port, which `drill_in_parallel` can't use. After such a swap, the outer run's problems are in the inner run's findings.
- **Does an address that strays by gigabytes have to be caught?** We say only up to 2 GiB. Past that, it's blamed on another block, and at about a multiple of 4 GiB it can read or write that block unreported. A 32-bit index that wraps can do this. Scattering the blocks' addresses would make it unlikely, but would slow every access.

## Rules that must always hold
1. Every allocation that my operation reaches in the clean run gets its turn to fail, unless I set a limit. If one didn't, the report says so. An allocation is known by its number, its size and its label.
2. Every run starts from the heap that I passed in, whatever the runs before it did.
3. A block that existed beforehand, or that I declared as a result, is never called a leak.
4. No leak, bad free or failed check goes unreported, even if my code catches every failure.
5. If my operation is deterministic, a finding's failure number gives me that finding again.
6. The heap never damages my data: a block holds what I last stored in it until I free it.

## Other rules
- A bad free frees nothing, and the code goes on. A resize of a bad address is reported as a bad free, and stops the code with `BadAccess`.
- A resize always moves its block, counts as an allocation even if it shrinks, and needs room for both sizes.
- An allocation of 0 bytes counts, can be made to fail, and gets an address of its own.
- A read, write, fill or move of 0 bytes is fine at any address. A negative count is a bad access.
- An operation may fail in the clean run, or succeed despite a failure. Only the check says whether that's wrong.
- Blocks that the check allocates are never leaks. Leaks are still looked for after a bad access or an objection, so a block that the check didn't get to declare shows up as one.
- Misuse of the heap before the drill is reported with the clean run. It stays on the heap, so `problems()` shows it in every run, and a drill of a replay's heap reports it too.
- A run has one finding for each kind of problem, label and stage (setup, operation or check), with a count.
- A duplicate that's made during a run is no part of it: its allocations aren't counted or made to fail, and its problems aren't reported.
- `pages_restored` counts pages of the starting bytes as they lie, freed ones included. If those pass 2 GiB, or the bound in README.md (about twice the live bytes), the drill first packs the live blocks together, and counts the packed pages.
