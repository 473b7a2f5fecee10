// The textbook definitions of the built-in aggregates, for claims. None of this is compiled.
import ./rational { Rational, integer }

pub spec fn total(values: [Rational]) -> Rational {
  last = values.last() else return integer(0)
  total(values[..values.size - 1]).plus(last)
}

pub spec fn least(values: [Rational]) -> Rational? {
  last = try values.last()
  before = least(values[..values.size - 1]) else return last
  if last.is_below(before) { last } else { before }
}

pub spec fn greatest(values: [Rational]) -> Rational? {
  last = try values.last()
  before = greatest(values[..values.size - 1]) else return last
  if before.is_below(last) { last } else { before }
}

pub spec fn mean(values: [Rational]) -> Rational? { total(values).over(integer(values.size)) }

// This is none if there are no values, or if the divisor is 0.
pub spec fn variance(values: [Rational], divisor: Int) -> Rational? {
  total(squared_deviations(values, try mean(values))).over(integer(divisor))
}

spec fn squared_deviations(values: [Rational], center: Rational) -> [Rational] {
  values.map(value => value.minus(center).times(value.minus(center)))
}

// The least and the greatest are among the values, and none of the others goes beyond them.
pub proof fn extremes_are_extreme(values: [Rational]) {
  claim (least(values) is none) == (values.size == 0)
    and (greatest(values) is none) == (values.size == 0)
  claim if least(values) is some(low) {
    values.has(low) and every value in values { not value.is_below(low) }
  }

  claim if greatest(values) is some(high) {
    values.has(high) and every value in values { not high.is_below(value) }
  }

  if values.last() is some(last) {
    before = values[..values.size - 1]
    extremes_are_extreme(before)
    rational.order_is_total(last, last)
    if least(before) is some(low) and greatest(before) is some(high) {
      prove every value in before { not (value.is_below(last) and last.is_below(low)) } by {
        rational.order_is_transitive(value, last, low)
      }

      prove every value in before { not (high.is_below(last) and last.is_below(value)) } by {
        rational.order_is_transitive(high, last, value)
      }
    }
  }
}
