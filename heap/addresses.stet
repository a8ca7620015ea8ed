// An address isn't a position in the heap's bytes. Its high half is a block's number, and its low
// half is an offset from that block's start. No number is used twice, so an address that's stale,
// or strays by under 2 GiB, never lands in a neighbor, and is pinned on the block it was meant for.

part of heap

const addresses_per_block = 1 << 32

fn address_of(index: Size) -> Address { (index + 1) * addresses_per_block }

// Takes an address apart. The index may be no block's, such as -1 for null, so check it before use.
inline fn index_of(address: Address) -> Int { (address >> 32) - 1 }

inline fn offset_of(address: Address) -> Size { address & (addresses_per_block - 1) }

// Returns the index of the live block that starts at `address`, if there is one.
inline fn TestHeap.index_at(self, address: Address) -> Size? {
  claim every index, mark in @marks {
    (result == some(index)) == (mark is not :freed and address == (index + 1) * addresses_per_block)
  }

  index = index_of(address)
  if 0 <= index < @marks.size and offset_of(address) == 0 and @marks[index] is not :freed {
    return index
  }

  none
}

// Returns the index of the block, live or freed, whose start is within 2 GiB of `address`.
inline fn TestHeap.index_near(self, address: Address) -> Size? {
  // This is `index_of(address + (1 << 31))`, which rounds to the nearest start. That sum could
  // overflow, so this counts in units of 2 GiB: it adds one, takes off null's two, and halves.
  index = ((address >> 31) - 1) >> 1
  if 0 <= index < @blocks.size { index } else { none }
}
