fn saved_zeros(size: Size) -> Pages {
  var pages = Pages.new()
  pages.grow_by(size, 0)
  pages.checkpoint()
  pages
}

test "a restore copies only the pages that were written" {
  var pages = saved_zeros(100 * page_size)
  pages.write(5, 1, (edit bytes) => bytes.fill(1))
  pages.write(6, 1, (edit bytes) => bytes.fill(2))
  pages.write(8 * page_size - 1, 2, (edit bytes) => bytes.fill(3))
  pages.write(20 * page_size, page_size, (edit bytes) => bytes.fill(4))
  zeros = List.filled(100 * page_size, u8(0))
  expect pages.restore() == 4
  expect pages.bytes == zeros
  expect pages.restore() == 0
}

test "only the pages that are written are backed up, and each just once" {
  var pages = saved_zeros(100 * page_size + 5)
  for byte in 1..=3 {
    pages.write(100 * page_size - 1, 6, (edit bytes) => bytes.fill(u8(byte)))
    expect pages.restore() == 2 and pages.backups.size == 2 and pages.bytes.all(each => each == 0)
  }
}

test "bytes that were added after the checkpoint are dropped, and not copied" {
  var pages = saved_zeros(10)
  pages.grow_by(5000, 1)
  pages.write(10, 5000, (edit bytes) => bytes.fill(2))
  expect pages.restore() == 0 and pages.bytes.size == 10
}

type Span = Int where 0 <= it <= 700
type Step = grow(Span) | fill(u16, Span, u8) | move(u16, u16, Span) | checkpoint | restore

test "pages agree with a list that's copied whole" (steps: List<Step>) {
  var pages = saved_zeros(1000), bytes = List.filled(1000, u8(0)), saved = bytes
  for step in steps {
    match step {
      :grow(count) => {
        pages.grow_by(count, 7)
        bytes.grow_by(count, 7)
      }
      :fill(pick, count, byte) => {
        start = Int(pick) % (bytes.size - count + 1)
        pages.write(start, count, (edit part) => part.fill(byte))
        for i in 0..count { bytes[start + i] = byte }
      }
      :move(source_pick, target_pick, count) => {
        source = Int(source_pick) % (bytes.size - count + 1)
        target = Int(target_pick) % (bytes.size - count + 1)
        pages.move_bytes(source, target, count)
        moved = copy bytes[source..source + count]
        for i, byte in moved { bytes[target + i] = byte }
      }
      :checkpoint => {
        pages.checkpoint()
        saved = bytes
      }
      :restore => {
        _ = pages.restore()
        bytes = saved
      }
    }

    expect pages.bytes == bytes
  }
}
