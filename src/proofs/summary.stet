// What a partial value should be for some rows, and what merging two should give. This is for
// claims, and none of it is compiled.
import ../graph { Step }
import ../number { Number }
import ../reduction
import ./meaning { present }
import ./rational { Rational }

// A partial value, with numbers as their values. Claims say nothing about what's in the state of a
// user's Merge.
pub spec type Summary = reduced(Rational?) | state | raw([[Rational]])

pub spec fn values_of(numbers: [Number]) -> [Rational] { numbers.map(number => number.rational()) }

pub spec fn raw_values_of(rows: [List<Number>]) -> [[Rational]] { rows.map(row => values_of(row)) }

// A step's partial value for some rows. Each row is the values that the step's inputs have there.
pub spec fn of_rows(step: Step, rows: [[Rational?]]) -> Summary {
  opaque

  match step {
    :reduce(reduction, _) => :reduced(reduction.of_rows(rows.map(row => only(row))))
    :collect(_) => :raw(complete(rows))
    else => :state
  }
}

pub spec fn of_one_row(step: Step, row: [Rational?]) -> Summary {
  match step {
    :reduce(reduction, _) => :reduced(reduction.of_one_row(only(row)))
    :collect(_) => :raw(if row.has(none) { [] } else { [present(row)] })
    else => :state
  }
}

pub spec fn only(row: [Rational?]) -> Rational? { try row.first() }

// Leaves out the rows where any value is missing.
pub spec fn complete(rows: [[Rational?]]) -> [[Rational]] {
  rows.filter(row => not row.has(none)).map(row => present(row))
}

pub spec fn merged(step: Step, left: Summary, right: Summary) -> Summary {
  if step is :reduce(reduction, _) and left is :reduced(a) and right is :reduced(b) {
    return :reduced(reduction.merged(a, b))
  }

  if left is :raw(a) and right is :raw(b) { :raw(a + b) } else { left }
}

// Whether this could be the step's partial value.
pub spec fn fits(step: Step, summary: Summary) -> Bool {
  match step {
    :reduce(reduction, _) => summary is :reduced(value) and reduction.is_possible(value)
    :collect(inputs) => summary is :raw(rows) and every row in rows { row.size == inputs.size }
    else => summary is :state
  }
}

pub spec fn is_same_kind(a: Summary, b: Summary) -> Bool {
  (a is :reduced(_)) == (b is :reduced(_)) and (a is :raw(_)) == (b is :raw(_))
}

pub proof fn empty_changes_nothing(step: Step, summary: Summary) {
  require fits(step, summary)
  claim is_same_kind(of_rows(step, []), summary)
  claim merged(step, of_rows(step, []), summary) == summary

  if step is :reduce(kind, _) and summary is :reduced(value) {
    reduction.empty_changes_nothing(kind, value)
  }
}

pub proof fn merging_fits(step: Step, a: Summary, b: Summary) {
  require fits(step, a), fits(step, b)
  claim fits(step, merged(step, a, b))

  if step is :reduce(kind, _) and a is :reduced(x) and b is :reduced(y) {
    reduction.merging_is_possible(kind, x, y)
  }
}

pub proof fn grouping_is_ignored(step: Step, a: Summary, b: Summary, c: Summary) {
  require is_same_kind(b, c)
  claim merged(step, merged(step, a, b), c) == merged(step, a, merged(step, b, c))

  if step is :reduce(kind, _) and a is :reduced(x) and b is :reduced(y) and c is :reduced(z) {
    reduction.grouping_is_ignored(kind, x, y, z)
  }
}

pub proof fn row_is_added(step: Step, rows: [[Rational?]], row: [Rational?]) {
  claim of_rows(step, rows + [row]) == merged(step, of_rows(step, rows), of_one_row(step, row))

  if step is :reduce(kind, _) {
    reduction.row_is_added(kind, rows.map(each => only(each)), only(row))
  }
}

pub proof fn shards_merge(step: Step, a: [[Rational?]], b: [[Rational?]]) {
  claim merged(step, of_rows(step, a), of_rows(step, b)) == of_rows(step, a + b)

  if step is :reduce(kind, _) {
    reduction.shards_merge(kind, a.map(row => only(row)), b.map(row => only(row)))
  }
}

pub proof fn rows_fit(step: Step, rows: [[Rational?]]) {
  require if step is :collect(inputs) {
    every row in rows { row.size == inputs.size }
  }

  claim fits(step, of_rows(step, rows))

  if step is :reduce(kind, _) {
    reduction.rows_are_possible(kind, rows.map(row => only(row)))
  }
}

pub proof fn all_are_present(row: [Rational?]) {
  require not row.has(none)
  claim present(row).size == row.size and every at, value in row { value == present(row)[at] }
}
