// Which allocations a run fails.

// An operation's allocations are numbered from 1, in the order that it asks for them.
pub type FailureNumber = Int where it >= 1

// `:once(n)` fails only allocation n, and `:permanent(n)` fails it and every later one.
pub type Fault = clean | once(FailureNumber) | permanent(FailureNumber)

// The first allocation that fails, or none for the clean run.
pub fn Fault.number(self) -> FailureNumber? {
  match self {
    :clean => none
    :once(first) | :permanent(first) => first
  }
}

internal fn Fault.refuses(self, number: Int) -> Bool {
  match self {
    :clean => false
    :once(only) => number == only
    :permanent(first) => number >= first
  }
}
