// Turns over more bytes than a span can reach, in the setup and in each run. It takes about 5 GB of
// memory, so run it by hand: `stet build slow/huge.stet -o tmp/huge && tmp/huge`.

import oomdrill { Address, TestHeap }

const large = 1000 << 20

// Allocates and frees `count` large blocks, and returns a small one that comes after them.
fn churn(edit heap: TestHeap, count: Int) -> Address {
  for _ in 0..count { heap.free(heap.allocate(large, "large")) }
  word = heap.allocate(8, "word")
  heap.store_int(word, count)
  heap.declare_result(word)
  word
}

fn main() -> u8 {
  // A replay's heap keeps the bytes of the earlier blocks that it frees, until it's packed.
  var start = TestHeap.new(1 << 30), words = List<Address>()
  for _ in 0..6 {
    block = start.allocate(large, "earlier")
    words.push(churn(edit start, 0))
    start =
      oomdrill.replay(start, :clean, (edit heap) => heap.free(block), (edit _, _) => true).heap
  }

  report = oomdrill.drill(
    start,
    (edit heap) => churn(edit heap, 5),
    (edit heap, result) => {
      words.all(word => heap.load_int(word) == 0)
        and (result is not some(word) or heap.load_int(word) == 5)
    },
    oomdrill.Options { limit: 1 },
  )

  Console.print("{report}")
  if report.is_clean() and report.runs == 3 { 0 } else { 1 }
}
