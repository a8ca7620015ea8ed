// What can go wrong in a run.

pub table Kind     | title: Str {
  leak             | "leak"
  broken_data      | "half-finished change"
  double_free      | "double free"
  interior_free    | "free at the wrong offset"
  wild_free        | "wild free"
  use_after_free   | "use after free"
  out_of_bounds    | "access out of bounds"
  wild_access      | "wild access"
  bad_result       | "bad result"
  heap_full        | "heap full"
  not_repeatable   | "not repeatable"
  dangling_pointer | "dangling pointer"
  wild_pointer     | "wild pointer"
  cut_off          | "cut off"
}

// Whose code was running. The setup is whatever used the heap before the drill.
pub type Stage = setup | operation | check

// All that went wrong in one way, with blocks of one label.
//
// - `label`: the label of the blocks involved, or none if no block was.
// - `count`: how many times it happened.
// - `detail`: a description for people. If it happened several times, this is about the first.
pub data Problem { kind: Kind, label: Text?, stage: Stage, count: Int, detail: Text }

internal fn Problem.describe(self) -> Text {
  // The detail of a leak, or of blocks that were cut off, has its count already.
  times = if @count > 1 and @kind is not :leak | :cut_off {
    " (first of {@count.with_commas()} times)"
  } else {
    ""
  }

  if @stage is :operation { "{@detail}{times}" } else { "in the {@stage}: {@detail}{times}" }
}

// Collects problems, and counts how often each happens, so that a bug in a loop is still one
// problem.
internal type Tally { problems: Map<(Kind, Text?, Stage), Problem> = Map() }
  claim every key, problem in @problems {
    key == (problem.kind, problem.label, problem.stage) and problem.count > 0
  }

internal spec fn Tally.all(self) -> [Problem] { @problems.values() }

internal spec fn Tally.find(self, kind: Kind, label: Text?, stage: Stage) -> Problem? {
  @problems.get((kind, label, stage))
}

// How many times this kind of problem has happened in this stage.
internal spec fn Tally.count_of(self, kind: Kind, stage: Stage) -> Int {
  claim result >= 0

  @problems.values().sum(problem => problem.count_as(kind, stage))
}

spec fn Problem.count_as(self, kind: Kind, stage: Stage) -> Int {
  if @kind == kind and @stage == stage { @count } else { 0 }
}

// Since `before`, this kind of problem has happened once more in this stage, and nothing else has.
internal spec fn Tally.has_added(self, before: Tally, added: Kind, during: Stage) -> Bool {
  every kind: Kind {
    every stage: Stage {
      @count_of(kind, stage)
        == before.count_of(kind, stage) + (if kind == added and stage == during { 1 } else { 0 })
    }
  }
}

// No count has gone down since `earlier`.
internal spec fn Tally.has_all_of(self, earlier: Tally) -> Bool {
  every kind: Kind {
    every stage: Stage { @count_of(kind, stage) >= earlier.count_of(kind, stage) }
  }
}

// Since `earlier`, only the operation's problems of these two kinds can have changed.
internal spec fn Tally.differs_only_in(self, earlier: Tally, one: Kind, other: Kind) -> Bool {
  every key: (Kind, Text?, Stage) {
    (kind, label, stage) = key
    ((kind == one or kind == other) and stage is :operation)
      or @find(kind, label, stage) == earlier.find(kind, label, stage)
  }
}

// Each problem that `earlier` has from the setup is still here.
internal spec fn Tally.has_setup_of(self, earlier: Tally) -> Bool {
  every key: (Kind, Text?) {
    (kind, label) = key
    earlier.find(kind, label, :setup) is none or @find(kind, label, :setup) is not none
  }
}

internal fn Tally.new() -> Tally { Tally {} }

internal fn Tally.is_empty(self) -> Bool { @problems.is_empty() }

internal fn Tally.add(edit self, take problem: Problem) {
  proved require problem.count > 0
  claim if (old self).find(problem.kind, problem.label, problem.stage) is none {
    @find(problem.kind, problem.label, problem.stage) == problem
  }

  claim every other: (Kind, Text?, Stage) {
    other == (problem.kind, problem.label, problem.stage)
      or @problems.get(other) == (old @problems).get(other)
  }

  claim every kind: Kind {
    every stage: Stage {
      @count_of(kind, stage) == (old self).count_of(kind, stage) + problem.count_as(kind, stage)
    }
  }

  key = (problem.kind, problem.label, problem.stage)
  count = problem.count
  @problems.get_or_insert(key, Problem { ..take problem, count: 0 }).count += count
}

internal fn Tally.retain(edit self, keep: fn(Problem) -> Bool) {
  @problems.retain((_, problem) => keep(problem))
}

// Returns the problems in the order that they first happened.
internal fn Tally.list(self) -> List<Problem> {
  claim result == @all()

  @problems.values()
}

// The same without the setup's, which aren't even copied, since this follows every run.
internal fn Tally.list_after_setup(self) -> List<Problem> {
  claim result == @all().filter(problem => problem.stage is not :setup)

  var problems = List<Problem>()
  for _, problem in @problems {
    if problem.stage is not :setup { problems.push(problem) }
  }

  problems
}
