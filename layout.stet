// Where a block's pointers are.

// An offset needn't be aligned.
pub type Offset = Int where it >= 0

// A pointer takes 8 bytes, so a shorter step would make a field overlap itself.
pub type Step = Int where it >= 8

// `:single(offset)` is one pointer. `:repeating(offset, step)` is one at that offset, and another
// after each step, as far as the block's end. One that doesn't fit wholly in a block is skipped.
pub type Field = single(Offset) | repeating(Offset, Step)
