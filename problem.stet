// What can go wrong in a run.

pub table Kind   | title: Str {
  leak           | "leak"
  broken_data    | "half-finished change"
  double_free    | "double free"
  interior_free  | "free at the wrong offset"
  wild_free      | "wild free"
  use_after_free | "use after free"
  out_of_bounds  | "access out of bounds"
  wild_access    | "wild access"
  bad_result     | "bad result"
  heap_full      | "heap full"
  not_repeatable | "not repeatable"
}

// Whose code was running. The setup is whatever used the heap before the drill.
pub type Stage = setup | operation | check

// All that went wrong in one way, with blocks of one label.
//
// - `label`: the label of the blocks involved, or none if no block was.
// - `count`: how many times it happened.
// - `detail`: a description for people. If it happened several times, this is about the first.
pub data Problem { kind: Kind, label: Text?, stage: Stage, count: Int, detail: Text }

internal fn Problem.describe(self) -> Text {
  // A leak's detail has its count already.
  repeats = if @count > 1 and @kind is not :leak {
    " (first of {@count.with_commas()} times)"
  } else {
    ""
  }

  if @stage is :operation { "{@detail}{repeats}" } else { "in the {@stage}: {@detail}{repeats}" }
}

// Collects problems, and counts the repeats, so that a bug in a loop is still one problem.
internal type Tally { problems: Map<(Kind, Text?, Stage), Problem> = Map() }

internal fn Tally.new() -> Tally { Tally {} }

internal fn Tally.add(edit self, problem: Problem) {
  key = (problem.kind, problem.label, problem.stage)
  @problems.get_or_insert(key, Problem { ..problem, count: 0 }).count += problem.count
}

internal fn Tally.retain(edit self, keep: fn(Problem) -> Bool) {
  @problems.retain((_, problem) => keep(problem))
}

// Returns the problems in the order that they first happened.
internal fn Tally.list(self) -> List<Problem> { @problems.values() }
