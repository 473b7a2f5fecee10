// The textbook definitions of the built-in aggregates, for claims. None of this is compiled.
import ./rational { Rational, integer }

pub spec fn total(values: [Rational]) -> Rational {
  last = values.last() else return integer(0)
  total(values[..values.size - 1]).plus(last)
}

pub spec fn least(values: [Rational]) -> Rational? {
  last = try values.last()
  before = least(values[..values.size - 1]) else return last
  if last.is_below(before) { last } else { before }
}

pub spec fn greatest(values: [Rational]) -> Rational? {
  last = try values.last()
  before = greatest(values[..values.size - 1]) else return last
  if before.is_below(last) { last } else { before }
}

pub spec fn mean(values: [Rational]) -> Rational? { total(values).over(integer(values.size)) }

// This is none if there are no values, or if the divisor is 0.
pub spec fn variance(values: [Rational], divisor: Int) -> Rational? {
  total(squared_deviations(values, try mean(values))).over(integer(divisor))
}

pub spec fn squared_deviations(values: [Rational], center: Rational) -> [Rational] {
  values.map(value => value.minus(center).times(value.minus(center)))
}

// The least and the greatest are among the values, and none of the others goes beyond them.
pub proof fn extremes_are_extreme(values: [Rational]) {
  claim (least(values) is none) == (values.size == 0)
    and (greatest(values) is none) == (values.size == 0)
  claim if least(values) is some(low) {
    values.has(low) and every value in values { not value.is_below(low) }
  }

  claim if greatest(values) is some(high) {
    values.has(high) and every value in values { not high.is_below(value) }
  }

  if values.last() is some(last) {
    before = values[..values.size - 1]
    extremes_are_extreme(before)
    rational.order_is_total(last, last)
    if least(before) is some(low) and greatest(before) is some(high) {
      prove every value in before { not (value.is_below(last) and last.is_below(low)) } by {
        rational.order_is_transitive(value, last, low)
      }

      // The greatest is the same argument, the other way round.
      prove every value in before { not (high.is_below(last) and last.is_below(value)) } by {
        rational.order_is_transitive(high, last, value)
      }
    }
  }
}

pub spec fn squares(values: [Rational]) -> [Rational] { values.map(value => value.times(value)) }

// This is why a variance takes one round, and not a second after the mean is known.
pub proof fn deviations_from_sums(values: [Rational]) {
  claim if mean(values) is some(center) {
    total(squared_deviations(values, center))
      == total(squares(values)).minus(total(values).times(center))
  }

  if mean(values) is some(center) {
    (sum, count) = (total(values), integer(values.size))
    deviations_expand(values, center)

    // The deviations themselves add up to 0.
    rational.over_is_undone(sum, count)
    rational.negation_moves_out(center, count)
    rational.minus_itself(sum)
    prove shifted(sum, count, center) == integer(0)  // So the second term drops out.

    rational.multiplying_by_zero_and_one(center.negated())
    rational.adding_zero(shifted(total(squares(values)), sum, center))
    rational.negation_moves_out(center, sum)
  }
}

// This is a - c b.
spec fn shifted(a: Rational, b: Rational, c: Rational) -> Rational { a.plus(c.negated().times(b)) }

// For any center c, the sum of (x - c)² is the sum of x (x - c), less c times the sum of x - c.
proof fn deviations_expand(values: [Rational], c: Rational) {
  decreases values.size
  claim total(squared_deviations(values, c)) == shifted(
    shifted(total(squares(values)), total(values), c),
    shifted(total(values), integer(values.size), c),
    c,
  )

  if values.last() is some(x) {
    before = values[..values.size - 1]
    (squared, sum, count) = (total(squares(before)), total(before), integer(before.size))
    deviations_expand(before, c)
    prove squared_deviations(values, c)[..before.size] == squared_deviations(before, c)
    prove squares(values)[..before.size] == squares(before)
    rational.integers_add(before.size, 1)
    shifts_add(squared, x.times(x), sum, x, c)
    shifts_add(sum, x, count, integer(1), c)
    shifts_add(
      shifted(squared, sum, c),
      shifted(x.times(x), x, c),
      shifted(sum, count, c),
      shifted(x, integer(1), c),
      c,
    )
    square_expands(x, c)
  } else {
    rational.multiplying_by_zero_and_one(c.negated())
    rational.adding_zero(integer(0))
  }
}

proof fn shifts_add(a: Rational, more_a: Rational, b: Rational, more_b: Rational, c: Rational) {
  claim shifted(a.plus(more_a), b.plus(more_b), c)
    == shifted(a, b, c).plus(shifted(more_a, more_b, c))

  (scaled, more_scaled) = (c.negated().times(b), c.negated().times(more_b))
  rational.multiplying_distributes(c.negated(), b, more_b)
  rational.adding_associates(a, more_a, scaled.plus(more_scaled))
  rational.adding_commutes(more_a, scaled)
  rational.adding_associates(a, scaled, more_a.plus(more_scaled))
}

proof fn square_expands(x: Rational, c: Rational) {
  claim x.minus(c).times(x.minus(c))
    == shifted(shifted(x.times(x), x, c), shifted(x, integer(1), c), c)

  rational.multiplying_by_zero_and_one(c.negated())
  rational.multiplying_distributes(x.minus(c), x, c.negated())
  rational.multiplying_distributes(x, x, c.negated())
}
