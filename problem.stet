// What can go wrong in a run.

pub table Kind   | title: Str {
  double_free    | "double free"
  interior_free  | "free of an address that isn't a block's start"
  wild_free      | "free of an address in no block"
  use_after_free | "use after free"
  out_of_bounds  | "access outside a block"
  wild_access    | "access to an address in no block"
  heap_full      | "heap too small"
}

// All that went wrong in one way, with blocks of one label.
//
// - `label`: the label of the blocks involved, or none if no block was.
// - `count`: how many times it happened.
// - `detail`: a description for people. If it happened several times, this is about the first.
pub data Problem { kind: Kind, label: Text?, count: Int, detail: Text }

// Collects problems, and counts the repeats, so that a bug in a loop is still one problem.
internal type Tally { problems: Map<(Kind, Text?), Problem> = Map() }

internal fn Tally.new() -> Tally { Tally {} }

internal fn Tally.add(edit self, kind: Kind, take label: Text?, take detail: Text) {
  @problems.get_or_insert((kind, label), Problem { kind, label, count: 0, detail }).count += 1
}

// Returns the problems in the order that they first happened.
internal fn Tally.list(self) -> List<Problem> { @problems.values() }
