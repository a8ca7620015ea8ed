// Reads and writes. Each has to lie wholly inside one live block, and needs no alignment. Numbers
// are little-endian. Reads take `edit self` because a bad one is recorded.

part of heap

pub inline fn TestHeap.load8(edit self, address: Address) -> u8 fails BadAccess {
  claim succeeds == @is_in_one_block(address, 1)
  claim if succeeds { @holds(address, [result]) }

  start = @locate(address, 1, :load)
  @pages.bytes[start]
}

pub inline fn TestHeap.load16(edit self, address: Address) -> u16 fails BadAccess {
  claim succeeds == @is_in_one_block(address, 2)
  claim if succeeds { @holds(address, result.le_bytes()) }

  start = @locate(address, 2, :load)
  @pages.bytes.load_le16(start)
}

pub inline fn TestHeap.load32(edit self, address: Address) -> u32 fails BadAccess {
  claim succeeds == @is_in_one_block(address, 4)
  claim if succeeds { @holds(address, result.le_bytes()) }

  start = @locate(address, 4, :load)
  @pages.bytes.load_le32(start)
}

pub inline fn TestHeap.load64(edit self, address: Address) -> u64 fails BadAccess {
  claim succeeds == @is_in_one_block(address, 8)
  claim if succeeds { @holds(address, result.le_bytes()) }

  start = @locate(address, 8, :load)
  @pages.bytes.load_le64(start)
}

// Reads 8 bytes as an Int, such as an address or a size.
pub inline fn TestHeap.load_int(edit self, address: Address) -> Int fails BadAccess {
  claim succeeds == @is_in_one_block(address, 8)
  claim if succeeds { @holds(address, u64.wrap(result).le_bytes()) }

  Int.wrap(@load64(address))
}

// Returns a copy of `count` bytes. As in the other calls on many bytes, a count of 0 is fine at any
// address, since an empty buffer is often null.
pub fn TestHeap.load_bytes(edit self, address: Address, count: Int) -> List<u8> fails BadAccess {
  claim succeeds == (count == 0 or @is_in_one_block(address, count))
  claim if succeeds { result.size == count and @holds(address, result) }

  if count == 0 { return [] }
  start = @locate(address, count, :load)
  copy @pages.bytes[start..start + count]
}

pub inline fn TestHeap.store8(edit self, address: Address, value: u8) fails BadAccess {
  claim succeeds == @is_in_one_block(address, 1)
  claim if succeeds { @has_stored(old self, address, [value]) } else { @has_bytes_of(old self) }

  start = @locate(address, 1, :store)
  @pages.write(start, 1, (edit bytes) => { bytes[0] = value })
}

pub inline fn TestHeap.store16(edit self, address: Address, value: u16) fails BadAccess {
  claim succeeds == @is_in_one_block(address, 2)
  claim if succeeds {
    @has_stored(old self, address, value.le_bytes())
  } else {
    @has_bytes_of(old self)
  }

  start = @locate(address, 2, :store)
  @pages.write(start, 2, (edit bytes) => bytes.store_le16(0, value))
}

pub inline fn TestHeap.store32(edit self, address: Address, value: u32) fails BadAccess {
  claim succeeds == @is_in_one_block(address, 4)
  claim if succeeds {
    @has_stored(old self, address, value.le_bytes())
  } else {
    @has_bytes_of(old self)
  }

  start = @locate(address, 4, :store)
  @pages.write(start, 4, (edit bytes) => bytes.store_le32(0, value))
}

pub inline fn TestHeap.store64(edit self, address: Address, value: u64) fails BadAccess {
  claim succeeds == @is_in_one_block(address, 8)
  claim if succeeds {
    @has_stored(old self, address, value.le_bytes())
  } else {
    @has_bytes_of(old self)
  }

  start = @locate(address, 8, :store)
  @pages.write(start, 8, (edit bytes) => bytes.store_le64(0, value))
}

// Writes an Int, such as an address or a size, as 8 bytes.
pub inline fn TestHeap.store_int(edit self, address: Address, value: Int) fails BadAccess {
  claim succeeds == @is_in_one_block(address, 8)
  claim if succeeds {
    @has_stored(old self, address, u64.wrap(value).le_bytes())
  } else {
    @has_bytes_of(old self)
  }

  @store64(address, u64.wrap(value))
}

pub inline fn TestHeap.store_bytes(edit self, address: Address, values: [u8]) fails BadAccess {
  claim succeeds == (values.is_empty() or @is_in_one_block(address, values.size))
  claim if succeeds { @has_stored(old self, address, values) } else { @has_bytes_of(old self) }

  if values.is_empty() { return }
  start = @locate(address, values.size, :store)
  @pages.write(start, values.size, (edit bytes) => bytes.copy_from(values))
}

pub inline fn TestHeap.fill(edit self, address: Address, count: Int, value: u8) fails BadAccess {
  claim succeeds == (count == 0 or @is_in_one_block(address, count))
  claim if succeeds {
    @has_stored(old self, address, repeated_byte(value, count))
  } else {
    @has_bytes_of(old self)
  }

  if count == 0 { return }
  start = @locate(address, count, :store)
  @pages.write(start, count, (edit bytes) => bytes.fill(value))
}

// Copies `count` bytes. The source and the target may overlap.
pub fn TestHeap.move_bytes(edit self, source: Address, target: Address, count: Int)
    fails BadAccess {
  claim succeeds
    == (count == 0 or (@is_in_one_block(source, count) and @is_in_one_block(target, count)))
  claim @differs_only_at(old self, target, if succeeds { count } else { 0 })
  claim if succeeds {
    every offset in 0..count {
      @byte_at(target + offset) == (old self).byte_at(source + offset)
    }
  }

  if count == 0 { return }
  source_start = @locate(source, count, :load)
  target_start = @locate(target, count, :store)
  @pages.move_bytes(source_start, target_start, count)
}

// Returns where the `count` bytes at `address` are in the heap's bytes. A count may have been read
// from damaged data, so a negative one is a bad access too.
inline fn TestHeap.locate(edit self, address: Address, count: Int, access: Access) -> Size {
  claim succeeds == @is_in_one_block(address, count)
  claim if fails { @has_reported_bad_access(old self) } else { identical(@tally, old @tally) }
  claim if succeeds {
    result == @spans[block_index(address)].start + address % addresses_per_block
  }

  index = index_of(address)
  if 0 <= index < @spans.size {
    span = @spans[index]
    offset = offset_of(address)
    if count > 0 and offset <= Int(span.size) - count { return Int(span.start) + offset }
  }

  fail BadAccess { kind: @report_bad_access(address, count, access) }
}
