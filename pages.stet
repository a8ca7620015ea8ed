// Bytes that can be put back as they were at a checkpoint, at a cost that depends on how many pages
// were written since then, and not on how many there are.

// Drilled code mostly writes a few scattered words, so small pages mean less to copy back.
internal const page_size = 256

internal type Pages {
  internal readonly bytes: List<u8> = [],

  // How many bytes there were at the checkpoint. Those that were added since need no tracking,
  // since a restore just drops them.
  internal readonly saved_size: Size = 0,

  // The bytes at the checkpoint. They're only here for the claims to compare with.
  internal readonly saved: ProofOnly<List<u8>> = proof_only([]),

  // The saved pages that have been written, as a flag for each page and as a list.
  is_touched: List<Bool> = [],
  internal readonly touched: List<Size> = [],

  // A page is backed up just before it's first written, and that serves every later restore. Each
  // page has its backup's number, counting from 1, or 0 if it has none.
  backups: List<[u8; page_size]> = [],
  backup_numbers: List<u32> = [],
}
  claim @saved.size == @saved_size
  claim @saved_size <= @bytes.size and @is_touched.size == @saved_size.ceil_div(page_size)
  claim @backup_numbers.size == @is_touched.size
  claim every number in @backup_numbers { number <= @backups.size }
  claim every page in @touched { page < @is_touched.size and @backup_numbers[page] > 0 }
  claim every page in 0..@is_touched.size {
    if @is_touched[page] { @touched.has(page) }
  }

  // No write goes unnoticed.
  claim every at in 0..@saved_size { @is_touched[at / page_size] or @bytes[at] == @saved[at] }

  // A backup has its page's bytes from the checkpoint.
  claim every at in 0..@saved_size {
    number = @backup_numbers[at / page_size]
    number == 0 or @backups[number - 1][at % page_size] == @saved[at]
  }

  claim every method except [checkpoint] { @saved == old @saved and @saved_size == old @saved_size }

internal fn Pages.new() -> Pages { Pages {} }

// Makes the current bytes the ones that `restore` goes back to.
internal fn Pages.checkpoint(edit self) {
  claim @saved == old @bytes and @bytes == old @bytes

  @saved = proof_only(@bytes)
  @saved_size = @bytes.size
  @is_touched = List.filled(@bytes.size.ceil_div(page_size), false)
  @touched.clear()
  @backups.clear()
  @backup_numbers = List.filled(@is_touched.size, u32(0))
}

// Goes back to the checkpoint, and returns how many pages it had to copy.
internal fn Pages.restore(edit self) -> Size {
  claim @bytes == old @saved

  @bytes.truncate(@saved_size)
  for done, page in @touched {
    // Each byte is back already, or its page is still to come.
    invariant every at in 0..@saved_size {
      @bytes[at] == @saved[at] or @touched[done..].has(at / page_size)
    }

    start = page * page_size
    end = min(start + page_size, @saved_size)
    @bytes[start..end].copy_from(@backups[@backup_numbers[page] - 1][..end - start])
    @is_touched[page] = false
  }

  copied = @touched.size
  @touched.clear()
  copied
}

internal fn Pages.grow_by(edit self, count: Size, byte: u8) { @bytes.grow_by(count, byte) }

internal fn Pages.extend(edit self, bytes: [u8]) { @bytes.extend(bytes) }

// Drops the bytes from `size` on. Those that the checkpoint has can't be dropped.
internal fn Pages.truncate(edit self, size: Size) {
  require size >= @saved_size

  @bytes.truncate(size)
}

// Lets `change` write the `count` bytes at `start`.
internal inline fn Pages.write(edit self, start: Size, count: Size, change: fn(edit [u8])) {
  require start + count <= @bytes.size

  @touch(start, count)
  change(edit @bytes[start..start + count])
}

// Copies bytes from one place to another. The two may overlap.
internal fn Pages.move_bytes(edit self, source: Size, target: Size, count: Size) {
  require source + count <= @bytes.size, target + count <= @bytes.size
  claim @bytes.size == old @bytes.size
  claim every at in 0..@bytes.size {
    @bytes[at]
      == (old @bytes)[if target <= at < target + count { at - target + source } else { at }]
  }

  @touch(target, count)
  @bytes.copy_items(source, target, count)
}

inline fn Pages.touch(edit self, start: Size, count: Size) {
  claim @bytes == old @bytes
  claim every at in start..min(start + count, @saved_size) { @is_touched[at / page_size] }

  end = min(start + count, @saved_size)
  if start >= end { return }
  for page in start / page_size..(end - 1) / page_size + 1 {
    if not @is_touched[page] { @note_first_write(page) }
  }
}

fn Pages.note_first_write(edit self, page: Size) {
  proved require page < @is_touched.size and not @is_touched[page]

  if @backup_numbers[page] == 0 { @back_up(page) }
  @is_touched[page] = true
  @touched.push(page)
}

fn Pages.back_up(edit self, page: Size) {
  proved require page < @is_touched.size and not @is_touched[page]
  claim @backup_numbers[page] > 0

  start = page * page_size
  end = min(start + page_size, @saved_size)
  var backup: [u8; page_size] = [0; page_size]
  backup[..end - start].copy_from(@bytes[start..end])
  @backups.push(backup)
  @backup_numbers[page] = u32(@backups.size)
}
