// How a user declares that an aggregate can be merged.
import ./number { Number }

// A state is a list of numbers, which can stand for a few totals, a set or a histogram. Answers
// only stay the same however the rows are divided if `combine` gives the same state in any order
// and any grouping, and combining with `empty` changes nothing.
pub data Merge {
  name: Text,
  // The state of no rows.
  empty: List<Number>,
  // Returns the state of one row, given the aggregate's arguments there.
  of_row: fn([Number]) -> List<Number>,
  // Merges the second state into the first.
  combine: fn(edit List<Number>, [Number]),
}

internal fn Merge.add_row(self, edit state: List<Number>, arguments: [Number]) {
  claim state == @combined(old state, @of_row(arguments))

  @combine(edit state, @of_row(arguments))
}

// A law that a Merge broke, with the states that show it.
pub type BrokenLaw =
  | empty_changes(List<Number>)
  | order_matters(List<Number>, List<Number>)
  | grouping_matters(List<Number>, List<Number>, List<Number>)

pub BrokenLaw is Shown {
  fn text(self) -> Text {
    match self {
      :empty_changes(a) => "combining {a} with the empty state changes it"
      :order_matters(a, b) => "combining {a} and {b} depends on their order"
      :grouping_matters(a, b, c) => "combining {a}, {b} and {c} depends on their grouping"
    }
  }
}

// Tries the laws on some rows' arguments. It's for your tests, since a plan takes a Merge on trust.
// Give it a few rows that differ, as its time grows with the cube of their number.
pub fn Merge.check(self, rows: [List<Number>]) fails BrokenLaw {
  // Some faults only show in a state of several rows, so each run from the first row is tried too.
  var states = Set.of([@empty]), running = copy @empty
  for row in rows {
    @add_row(edit running, row)
    states.add(@of_row(row))
    states.add(running)
  }

  for a in states {
    if @combined(a, @empty) != a or @combined(@empty, a) != a { fail :empty_changes(a) }
  }

  for a in states {
    for b in states {
      both = @combined(a, b)
      if both != @combined(b, a) { fail :order_matters(a, b) }
      for c in states {
        if @combined(both, c) != @combined(a, @combined(b, c)) { fail :grouping_matters(a, b, c) }
      }
    }
  }
}

internal fn Merge.combined(self, left: [Number], right: [Number]) -> List<Number> {
  var state = copy left
  @combine(edit state, right)
  state
}
