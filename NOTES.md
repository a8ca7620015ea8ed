# Notes

No question about the spec is open.

## Rules that must always hold
1. Every allocation that my operation reaches in the clean run gets its turn to fail, unless I set a limit. If one didn't, the report says so. An allocation is known by its number, its size and its label.
2. Every run starts from the heap that I passed in, with its layouts and its roots, whatever the runs before it did.
3. A block that existed beforehand, or that I declared as a result, is never called a leak. A block that my roots reach is never called a leak or cut off.
4. No leak, cut-off block, bad free, bad pointer or failed check goes unreported, even if my code catches every failure, and whatever numbers I store outside my pointer fields.
5. If my operation is deterministic, a finding's failure number gives me that finding again.
6. The heap never damages my data: a block holds what I last stored in it until I free it. A resize keeps my bytes, gives me junk in the new ones, and leaves the old address stale.
7. A failure run's loss is left out of the report only if the clean run lost those very blocks, and they're then reported with the clean run. Another block with the same label is no repeat, and nor is any block that's first allocated after the run's failure. So if any run has a problem, so does the report.
8. A parallel drill gives the same report as a serial one.

## Other rules
- An allocation of 0 bytes counts, can be made to fail, and gets an address of its own.
- A read, write, fill or move of 0 bytes is fine at any address. A negative count is a bad access.
- A bad free frees nothing, and the code goes on. A resize of a bad address is reported as a bad free, and doesn't count as an allocation.
- Any other resize counts as an allocation even if it shrinks, and needs room for both sizes.
- A resized block is the same block: if it existed beforehand or was declared, it's still not a leak at its new address.
- A block that the clean run also lost is reported again if a resize there gave it another label, or made that finding smaller than this one.
- Blocks from before a failure are told apart by the order that they were allocated in, even in a run that's reported as not repeatable.
- A run has one finding for each kind of problem, label and stage (setup, operation or check), with a count.
- A bad pointer's problem tells the lowest offset in the oldest block that has one. For this, a resize makes a block new.
- Junk at an offset that both a single and a repeating field name is wild, and counts once.
- A bad pointer that the setup left is reported in every run that still has it, as the operation's.
- Misuse of a heap outside a run is reported with the clean run. It stays on the heap, so `problems()` shows it in every run, and a drill of a replay's heap reports it too. Misuse inside a replay's run is in that replay's findings and in its heap's `problems()`, but a drill of that heap doesn't report it.
- An operation may fail in the clean run, or succeed despite a failure. Only the check says whether that's wrong. The clean run's failure is printed as it is, even if its text is empty or has several lines.
- Leaks are still looked for after a bad access or an objection, so a block that no root reaches, and that the check didn't get to declare, shows up as one.
- A duplicate that's made during a run is no part of it: its allocations aren't counted or made to fail, and its problems aren't reported.
- `pages_restored` counts pages of the starting bytes as they lie, freed ones included. If those pass 2 GiB, or the bound in README.md (about twice the live bytes), the drill first packs the live blocks together, and counts the packed pages.
- `pages_restored` may differ for a drill of a replay's heap, if that replay resized blocks. The spare room that its resizes took counts as freed bytes, and the drill packs the heap if a resize left a block's bytes in place. No finding depends on that, and the setup's resizes always copy.
