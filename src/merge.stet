// How a user declares that an aggregate can be merged.
import ./number { Number }

// A state is a list of numbers, which can stand for a few totals, a set or a histogram. Answers
// only stay the same however the rows are divided if `combine` gives the same state in any order
// and any grouping, and combining with `empty` changes nothing.
pub data Merge {
  name: Text,
  // The state of no rows.
  empty: List<Number>,
  // Returns the state of one row, given the aggregate's arguments there.
  of_row: fn([Number]) -> List<Number>,
  // Merges the second state into the first.
  combine: fn(edit List<Number>, [Number]),
}

pub fn Merge.add_row(self, edit state: List<Number>, arguments: [Number]) {
  @combine(edit state, @of_row(arguments))
}
