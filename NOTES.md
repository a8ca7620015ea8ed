# Notes

## Open questions about the spec
- **May `pages_restored` change for a drill of a replay's heap, if that replay resized blocks?** We say yes. A replay resizes in place, as a drill does, so its heap's bytes lie differently than if each resize had copied them. No finding depends on that. The setup's resizes do copy, so the count for an ordinary starting heap is unaffected.

## Rules that must always hold
1. Every allocation that my operation reaches in the clean run gets its turn to fail, unless I set a limit. If one didn't, the report says so. An allocation is known by its number, its size and its label.
2. Every run starts from the heap that I passed in, with its layouts and its roots, whatever the runs before it did.
3. A block that existed beforehand, or that I declared as a result, is never called a leak.
4. No leak, bad free or failed check goes unreported, even if my code catches every failure.
5. If my operation is deterministic, a finding's failure number gives me that finding again.
6. The heap never damages my data: a block holds what I last stored in it until I free it.
7. A block that my roots reach is never called a leak or cut off.
8. No leak, cut-off block or bad pointer goes unreported, whatever numbers I store outside my pointer fields.
9. Leaving out repeats never makes a drill pass: if any run has a problem, so does the report. For rules 4 and 8, a block that the clean run loses too is reported with the clean run.
10. A parallel drill gives the same report as a serial one.
11. A failure run's loss is left out of the report only if the clean run lost those very blocks. Another block with the same label is no repeat, and nor is any block that's first allocated after the run's failure.
12. A resize keeps my bytes, gives me junk in the new ones, and leaves the old address stale.

## Other rules
- A repeat has the kind and the label of one of the clean run's findings, and no more blocks or bytes. So a block that the clean run also lost is reported again if a resize there gave it another label, or made that finding smaller than this one.
- Blocks from before a failure are told apart by the order that they were allocated in, even in a run that's reported as not repeatable.
- A finding that has any new loss stays whole, and counts its repeated blocks too.
- A bad layout is refused by its types, as a bad capacity is, and not by a failure that an operation could catch.
- Junk at an offset that both a single and a repeating field name is wild, and counts once.
- A bad pointer that the setup left is reported in every run that still has it, as the operation's.
- A declared result covers only itself. Its pointers are followed and judged only if a root reaches it.
- Only a declaration in the same run keeps a block from being cut off. One in the setup, or in the replay that the heap came from, doesn't.
- A bad pointer's problem tells the lowest offset in the oldest block that has one. A resize makes a block new.
- A pointer just past a block's end reaches it, so a pointer to an empty block does. One before its start is wild, or dangling if the block is freed.
- Both modes are tried unless the caller picks one, so a run is named by its failure number together with its mode.
- The limit counts allocations, from the first, and not runs. A limit of 10 with both modes makes 20 runs and the clean one.
- A resized block is the same block: if it existed beforehand or was declared, it's still not a leak at its new address. If an operation resizes an earlier block and loses the new address, it's cut off if the roots had reached it, and otherwise only the check can notice.
- A heap is copied only by `duplicate()`, since putting back a plain copy would undo a run's mistakes without a trace. One swap doesn't panic: that of two heaps whose runs are both under way, at the same stage and with the same fault, which takes a drill or a replay inside another. The outer run's problems are then in the inner run's findings.
- An address is caught if it strays by under 2 GiB. Past that, it's blamed on another block, and at about a multiple of 4 GiB it can read, write or reach that block unreported. A 32-bit index that wraps can do this.
- A bad free frees nothing, and the code goes on. A resize of a bad address is reported as a bad free, and stops the code with `BadAccess`.
- A resize always changes its block's address, counts as an allocation even if it shrinks, and needs room for both sizes.
- An allocation of 0 bytes counts, can be made to fail, and gets an address of its own.
- A read, write, fill or move of 0 bytes is fine at any address. A negative count is a bad access.
- An operation may fail in the clean run, or succeed despite a failure. Only the check says whether that's wrong. The clean run's failure is printed as it is, even if its text is empty or has several lines.
- Blocks that the check allocates are never leaks. Leaks are still looked for after a bad access or an objection, so a block that no root reaches, and that the check didn't get to declare, shows up as one.
- Misuse of the heap before the drill is reported with the clean run. It stays on the heap, so `problems()` shows it in every run, and a drill of a replay's heap reports it too.
- A run has one finding for each kind of problem, label and stage (setup, operation or check), with a count.
- A duplicate that's made during a run is no part of it: its allocations aren't counted or made to fail, and its problems aren't reported.
- `pages_restored` counts pages of the starting bytes as they lie, freed ones included. If those pass 2 GiB, or the bound in README.md (about twice the live bytes), the drill first packs the live blocks together, and counts the packed pages. It also packs a heap that came from a run, if a resize there left a block's bytes in place. The spare room that a run's resizes took counts as freed bytes.
