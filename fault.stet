// Which allocations a run fails.

// An operation's allocations are numbered from 1, in the order that it asks for them.
pub type FailureNumber = Int where it >= 1

// `:once(n)` fails only allocation n, and `:permanent(n)` fails it and every later one.
pub type Fault = clean | once(FailureNumber) | permanent(FailureNumber)

// The first allocation that fails, or none for the clean run.
pub fn Fault.number(self) -> FailureNumber? {
  match self {
    :clean => none
    :once(first) | :permanent(first) => first
  }
}

internal fn Fault.refuses(self, number: Int) -> Bool {
  // Nothing fails ahead of its turn, so a run follows the clean one as far as its own number.
  claim if result { @number() is some(first) and number >= first }
  claim if @number() == some(number) { result }
  claim if @number() is some(first) and number > first { result == (self is :permanent(_)) }

  match self {
    :clean => false
    :once(only) => number == only
    :permanent(first) => number >= first
  }
}

pub type Modes = once | permanent | both

// `limit` is how many allocations to fail, counting from the first. With none, all of them are.
pub data Options { modes: Modes = :both, limit: Size? = none }

// The runs that follow the clean one, in order.
internal spec fn planned_faults(allocations: Int, options: Options) -> [Fault] {
  last = min(allocations, options.limit else allocations)
  range_list(0, last).flat_map(earlier => match options.modes {
    :once => [Fault.once(earlier + 1)]
    :permanent => [Fault.permanent(earlier + 1)]
    :both => [Fault.once(earlier + 1), Fault.permanent(earlier + 1)]
  })
}

// Lists the runs for an operation whose clean run made this many allocations.
internal fn schedule(allocations: Size, options: Options) -> List<Fault> {
  spec last = if options.limit is some(limit) and limit < allocations { limit } else { allocations }

  // Each allocation within the limit has one run in each chosen mode, and there are no other runs.
  claim every number: FailureNumber {
    result.has(:once(number)) == (number <= last and options.modes is :once | :both)
  }

  claim every number: FailureNumber {
    result.has(:permanent(number)) == (number <= last and options.modes is :permanent | :both)
  }

  claim result == planned_faults(allocations, options)
  claim result.size == if options.modes is :both { 2 * last } else { last }

  var faults = List<Fault>()
  for earlier in 0..options.drilled_count(allocations) {
    invariant faults.size == if options.modes is :both { 2 * earlier } else { earlier }

    if options.modes is not :permanent { faults.push(:once(earlier + 1)) }
    if options.modes is not :once { faults.push(:permanent(earlier + 1)) }
  }

  faults
}

// How many of these allocations are to be failed.
internal fn Options.drilled_count(self, allocations: Size) -> Size {
  min(allocations, @limit else allocations)
}
