// Claims that each method which builds a formula means what its name says, on any row.
import ../formula { Formula }
import ../number { Number }
import ./meaning { Row, bit, holds, meaning, present }
import ./ratio { whole_ratio }
import ./rational { Rational, integer }
import ./statistics

pub proof fn arithmetic_and_comparisons(a: Formula, b: Formula, row: Row, rows: [Row]) {
  claim if meaning(a, row, rows) is some(x) and meaning(b, row, rows) is some(y) {
    meaning(a.plus(b), row, rows) == x.plus(y)
      and meaning(a.minus(b), row, rows) == x.minus(y)
      and meaning(a.times(b), row, rows) == x.times(y)
      and meaning(a.over(b), row, rows) == x.over(y)
      and meaning(a.equals(b), row, rows) == bit(x == y)
      and meaning(a.is_below(b), row, rows) == bit(x.is_below(y))
      and meaning(a.is_above(b), row, rows) == bit(y.is_below(x))
      and meaning(a.is_at_most(b), row, rows) == bit(not y.is_below(x))
      and meaning(a.is_at_least(b), row, rows) == bit(not x.is_below(y))
  }

  claim if meaning(a, row, rows) is some(x) {
    meaning(a.negated(), row, rows) == x.negated()
      and meaning(a.absolute(), row, rows) == if x.is_below(integer(0)) { x.negated() } else { x }
  }

  if meaning(a, row, rows) is some(x) and meaning(b, row, rows) is some(y) {
    rational.order_is_total(x, y)
  }
}

pub proof fn conditions(a: Formula, b: Formula, row: Row, rows: [Row]) {
  spec x = meaning(a, row, rows)
  spec y = meaning(b, row, rows)
  claim meaning(a.is_missing(), row, rows) == bit(x is none)
  claim meaning(a.is_false(), row, rows) == if x is none { none } else { some(bit(not holds(x))) }
  claim holds(meaning(a.both(b), row, rows)) == (holds(x) and holds(y))
  claim holds(meaning(a.either(b), row, rows)) == (holds(x) or holds(y))
}

pub proof fn choices(condition: Formula, a: Formula, b: Formula, row: Row, rows: [Row]) {
  spec is_true = holds(meaning(condition, row, rows))
  spec x = meaning(a, row, rows)
  spec y = meaning(b, row, rows)
  claim meaning(condition.choose(a, b), row, rows) == if is_true { x } else { y }
  claim meaning(a.only_if(condition), row, rows) == if is_true { x } else { none }
  claim meaning(a.or_else(b), row, rows) == if x is none { y } else { x }
}

pub proof fn aggregates(a: Formula, row: Row, rows: [Row]) {
  spec values = present(rows.map(each => meaning(a, each, rows)))
  claim meaning(a.count(), row, rows) == integer(values.size)
  claim meaning(a.sum(), row, rows) == statistics.total(values)
  claim meaning(a.minimum(), row, rows) == statistics.least(values)
  claim meaning(a.maximum(), row, rows) == statistics.greatest(values)
  claim meaning(a.mean(), row, rows) == statistics.mean(values)
  claim meaning(a.population_variance(), row, rows) == statistics.variance(values, values.size)
  claim meaning(a.sample_variance(), row, rows) == statistics.variance(values, values.size - 1)
}

pub proof fn true_rows_are_counted(a: Formula, row: Row, rows: [Row]) {
  claim meaning(a.count_true(), row, rows)
    == integer(rows.count(each => holds(meaning(a, each, rows))))

  spec ones = Formula.constant(Number(1)).only_if(a)
  prove every each in rows {
    (meaning(ones, each, rows) is not none) == holds(meaning(a, each, rows))
  }

  present_are_counted(rows.map(each => meaning(ones, each, rows)))
}

proof fn present_are_counted(values: [Rational?]) {
  claim present(values).size == values.count(value => value is not none)
}
