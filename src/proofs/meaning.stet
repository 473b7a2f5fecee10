// What a formula means on all the rows in one place, with no shards, rounds or rewriting. Plans are
// proved against this, so it shares no code with them. None of it is compiled.
import ../formula { Builtin, Formula }
import ../number { Number, value_of }
import ../operators { Binary, Unary }
import ./rational { Rational, integer }
import ./statistics

// A row keeps the names of its columns, since each shard may have them in another order.
pub spec data Row { columns: [Text], values: [Number?] }

pub spec fn Row.value(self, column: Text) -> Rational? {
  value_of(try @values.get(try @columns.find(column)))
}

// A formula's value on one row, where there are no keys, so each aggregate is over all of `rows`.
// It says nothing true of the user's own aggregates, so claims only use it on a formula that
// `is_built_in`.
pub spec fn meaning(formula: Formula, row: Row, rows: [Row]) -> Rational? {
  match formula {
    :constant(number) => value_of(number)
    :column(name) => row.value(name)
    :unary(operator, a) => unary(operator, meaning(a, row, rows))
    :binary(operator, a, b) => binary(operator, meaning(a, row, rows), meaning(b, row, rows))
    :choice(condition, a, b) => {
      if holds(meaning(condition, row, rows)) {
        meaning(a, row, rows)
      } else {
        meaning(b, row, rows)
      }
    }
    :aggregate(builtin, a) => aggregate(builtin, present(rows.map(each => meaning(a, each, rows))))
    :own(_, _) => none
    :over_all_rows(a) => meaning(a, row, rows)
  }
}

// Whether a formula has none of the user's own aggregates.
pub spec fn is_built_in(formula: Formula) -> Bool {
  match formula {
    :constant(_) | :column(_) => true
    :unary(_, a) | :aggregate(_, a) | :over_all_rows(a) => is_built_in(a)
    :binary(_, a, b) => is_built_in(a) and is_built_in(b)
    :choice(condition, a, b) => is_built_in(condition) and is_built_in(a) and is_built_in(b)
    :own(_, _) => false
  }
}

pub spec fn unary(operator: Unary, a: Rational?) -> Rational? {
  match operator {
    :negate => (try a).negated()
    :absolute => if (try a).is_below(integer(0)) { (try a).negated() } else { a }
    :is_false => bit((try a) == integer(0))
    :is_missing => bit(a is none)
  }
}

pub spec fn binary(operator: Binary, a: Rational?, b: Rational?) -> Rational? {
  match operator {
    :add => (try a).plus(try b)
    :subtract => (try a).minus(try b)
    :multiply => (try a).times(try b)
    :divide => (try a).over(try b)
    :below => bit((try a).is_below(try b))
    :at_most => bit((try a).is_below(try b) or a == b)
    :equal => bit((try a) == (try b))
    :both if holds(a) and holds(b) => bit(true)
    :both => if a == integer(0) or b == integer(0) { bit(false) } else { none }
    :either if a == integer(0) and b == integer(0) => bit(false)
    :either => if holds(a) or holds(b) { bit(true) } else { none }
    :or_else => if a is none { b } else { a }
  }
}

pub spec fn aggregate(builtin: Builtin, values: [Rational]) -> Rational? {
  match builtin {
    :count => integer(values.size)
    :sum => statistics.total(values)
    :minimum => statistics.least(values)
    :maximum => statistics.greatest(values)
    :mean => statistics.mean(values)
    :population_variance => statistics.variance(values, divisor: values.size)
    :sample_variance => statistics.variance(values, divisor: values.size - 1)
  }
}

// The values of an aggregate's arguments on each row, where `rows` are those that it's over.
pub spec fn on_each_row(arguments: [Formula], rows: [Row]) -> [[Rational?]] {
  rows.map(row => on_row(arguments, row, rows))
}

pub spec fn on_row(formulas: [Formula], row: Row, rows: [Row]) -> [Rational?] {
  formulas.map(formula => meaning(formula, row, rows))
}

// Leaves out the missing values.
pub spec fn present(values: [Rational?]) -> [Rational] { values.filter_map(value => value) }

pub spec fn holds(condition: Rational?) -> Bool { condition is some(known) and known != integer(0) }

pub spec fn bit(is_true: Bool) -> Rational {
  integer(if is_true { 1 } else { 0 })
}
