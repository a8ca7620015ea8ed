// Times a short failure run after a clean run that lost a million blocks, whatever each of them
// loses. test/speed.sh runs this.

import oomdrill { Address, Options, TestHeap, null }

const string_count = 1_000_000

// A run takes a few microseconds. Going through the clean run's blocks would take over 1 ms.
const limit = 200us

type Loading = plain | resized | in_many_sizes
type Recovery = stop | leak_alike | leak_larger | leak_message | resize_last

fn load_strings(edit heap: TestHeap, loading: Loading, recovery: Recovery) {
  var last = null
  for number in 0..string_count {
    {
      last = heap.allocate(if loading is :in_many_sizes { 8 + number % 64 } else { 8 }, "string")
      if loading is :resized { last = heap.resize(last, 12, "string") }
    } catch e {
      recover(edit heap, last, recovery)
      fail e
    }
  }
}

fn recover(edit heap: TestHeap, last: Address, recovery: Recovery) {
  match recovery {
    :stop => {}
    :leak_alike => _ = heap.allocate(8, "string")
    :leak_larger => _ = heap.allocate(100, "string")
    :leak_message => _ = heap.allocate(8, "message")
    :resize_last => _ = heap.resize(last, 100, "string")
  }
}

// Returns the time of the middle run, which a busy machine hardly changes.
fn time_of_a_run(loading: Loading, recovery: Recovery) -> Duration {
  var starts = List<MonotonicTime>()
  _ = oomdrill.drill(
    TestHeap.new(1 << 30),
    (edit heap) => {
      starts.push(Clock.monotonic())
      load_strings(edit heap, loading, recovery)
    },
    (edit _, _) => true,
    Options { modes: :once, limit: 20 },
  )

  times = List.filled_by(starts.size - 1, run => starts[run + 1] - starts[run])
  times.sorted()[times.size / 2]
}

fn main() -> u8 {
  var is_fast = true
  for loading in Loading.all {
    for recovery in Recovery.all {
      time = time_of_a_run(loading, recovery)
      Console.print("{loading} strings, {recovery}: {time}")
      if time > limit { is_fast = false }
    }
  }

  if is_fast { 0 } else { 1 }
}
