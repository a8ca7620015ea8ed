// Returns a heap that runs out of positions as soon as it may. A real one takes gigabytes to.
pub fn cramped_heap(capacity: Capacity) -> TestHeap {
  TestHeap { capacity, max_position: u32(2 * capacity) }
}

// How many positions the heap has taken, with those of freed blocks.
pub fn positions_taken(heap: TestHeap) -> Size { heap.pages.bytes.size }

// Where a block's bytes are now.
pub fn position_of(heap: TestHeap, block: Address) -> Size { heap.spans[index_of(block)].start }
