// Rational numbers for claims. Each has only one form, so `==` compares values, and a proof can put
// one in place of another. None of this is compiled.
import ./ratio { Ratio, whole_ratio }

pub spec type Rational { ratio: Ratio }
  claim lowest_terms(@ratio) == @ratio

pub spec fn Rational.of(ratio: Ratio) -> Rational {
  opaque

  proof has_one_lowest_form(lowest_terms(ratio), ratio)

  Rational { ratio: lowest_terms(ratio) }
}

pub spec fn integer(whole: Int) -> Rational { Rational.of(whole_ratio(whole)) }

pub spec fn Rational.plus(self, other: Rational) -> Rational {
  opaque
  Rational.of(@ratio.plus(other.ratio))
}

pub spec fn Rational.negated(self) -> Rational {
  opaque
  Rational.of(@ratio.negated())
}

pub spec fn Rational.minus(self, other: Rational) -> Rational { @plus(other.negated()) }

pub spec fn Rational.times(self, other: Rational) -> Rational {
  opaque
  Rational.of(@ratio.times(other.ratio))
}

// This is none if the divisor is 0.
pub spec fn Rational.over(self, divisor: Rational) -> Rational? {
  if divisor == integer(0) { none } else { @times(divisor.inverse()) }
}

pub spec fn Rational.inverse(self) -> Rational {
  opaque
  Rational.of(@ratio.inverse())
}

pub spec fn Rational.is_below(self, other: Rational) -> Bool {
  opaque
  @ratio.is_below(other.ratio)
}

pub spec fn Rational.is_whole(self) -> Bool {
  opaque
  @ratio.top % @ratio.bottom == 0
}

pub spec fn Rational.whole_part(self) -> Int {
  opaque
  @ratio.top / @ratio.bottom
}

// These say that any form of a fraction can be used to work with it.

pub proof fn forms_compare(a: Ratio, b: Ratio) {
  claim (Rational.of(a) == Rational.of(b)) == a.equals(b)
  claim Rational.of(a).is_below(Rational.of(b)) == a.is_below(b)

  form_is_equal(a)
  form_is_equal(b)
  if a.equals(b) { has_one_lowest_form(a, b) }
}

pub proof fn forms_add(a: Ratio, b: Ratio) {
  claim Rational.of(a).plus(Rational.of(b)) == Rational.of(a.plus(b))

  form_is_equal(a)
  form_is_equal(b)
  forms_compare(Rational.of(a).ratio.plus(Rational.of(b).ratio), a.plus(b))
}

pub proof fn forms_multiply(a: Ratio, b: Ratio) {
  claim Rational.of(a).times(Rational.of(b)) == Rational.of(a.times(b))

  form_is_equal(a)
  form_is_equal(b)
  forms_compare(Rational.of(a).ratio.times(Rational.of(b).ratio), a.times(b))
}

pub proof fn forms_negate(a: Ratio) {
  claim Rational.of(a).negated() == Rational.of(a.negated())

  form_is_equal(a)
  forms_compare(Rational.of(a).ratio.negated(), a.negated())
}

pub proof fn forms_invert(a: Ratio) {
  claim Rational.of(a).inverse() == Rational.of(a.inverse())

  form_is_equal(a)
  forms_compare(Rational.of(a).ratio.inverse(), a.inverse())
}

pub proof fn forms_are_whole(a: Ratio) {
  claim Rational.of(a).is_whole() == (a.top % a.bottom == 0)

  stays_whole(Rational.of(a).ratio, a)
}

pub proof fn integer_is_its_whole_part(whole: Int) { claim integer(whole).whole_part() == whole }

proof fn stays_whole(a: Ratio, b: Ratio) {
  require a.equals(b)
  claim if a.top % a.bottom == 0 { b.top % b.bottom == 0 }
}

proof fn form_is_equal(a: Ratio) { claim Rational.of(a).ratio.equals(a) }

proof fn is_its_form(a: Rational) { claim Rational.of(a.ratio) == a }

// The usual laws.

pub proof fn adding_commutes(a: Rational, b: Rational) { claim a.plus(b) == b.plus(a) }

pub proof fn adding_zero(a: Rational) { claim a.plus(integer(0)) == a and integer(0).plus(a) == a }

pub proof fn adding_associates(a: Rational, b: Rational, c: Rational) {
  claim a.plus(b).plus(c) == a.plus(b.plus(c))

  is_its_form(a)
  is_its_form(c)
  forms_add(a.ratio.plus(b.ratio), c.ratio)
  forms_add(a.ratio, b.ratio.plus(c.ratio))
}

pub proof fn integers_add(a: Int, b: Int) {
  claim integer(a).plus(integer(b)) == integer(a + b)

  forms_add(whole_ratio(a), whole_ratio(b))
}

pub proof fn counts_add(a: Rational, b: Rational) {
  require a.is_whole(), b.is_whole(), not a.is_below(integer(0)), not b.is_below(integer(0))
  claim a.plus(b).is_whole() and not a.plus(b).is_below(integer(0))

  (x, y) = (a.ratio.top / a.ratio.bottom, b.ratio.top / b.ratio.bottom)
  is_its_form(b)
  forms_compare(a.ratio, whole_ratio(x))
  forms_compare(b.ratio, whole_ratio(y))
  integers_add(x, y)
}

pub proof fn integers_subtract(a: Int, b: Int) {
  claim integer(a).minus(integer(b)) == integer(a - b)

  forms_negate(whole_ratio(b))
  integers_add(a, -b)
}

pub proof fn over_is_undone(a: Rational, b: Rational) {
  claim if a.over(b) is some(quotient) { quotient.times(b) == a }

  is_its_form(a)
  is_its_form(b)
  forms_compare(b.ratio, whole_ratio(0))
  forms_multiply(a.ratio, b.ratio.inverse())
  forms_multiply(a.ratio.times(b.ratio.inverse()), b.ratio)
  forms_compare(a.ratio.times(b.ratio.inverse()).times(b.ratio), a.ratio)
}

pub proof fn minus_itself(a: Rational) {
  claim a.minus(a) == integer(0)

  forms_add(a.ratio, a.ratio.negated())
  forms_compare(a.ratio.plus(a.ratio.negated()), whole_ratio(0))
}

pub proof fn multiplying_by_zero_and_one(a: Rational) {
  claim a.times(integer(0)) == integer(0) and a.times(integer(1)) == a

  is_its_form(a)
  forms_multiply(a.ratio, whole_ratio(1))
  forms_compare(a.ratio.times(whole_ratio(0)), whole_ratio(0))
}

pub proof fn negation_moves_out(a: Rational, b: Rational) {
  claim a.negated().times(b) == a.times(b).negated()

  is_its_form(b)
  forms_multiply(a.ratio.negated(), b.ratio)
  forms_negate(a.ratio.times(b.ratio))
}

pub proof fn multiplying_distributes(a: Rational, b: Rational, c: Rational) {
  claim a.times(b.plus(c)) == a.times(b).plus(a.times(c))

  (x, y, z) = (a.ratio, b.ratio, c.ratio)
  is_its_form(a)
  forms_multiply(x, y.plus(z))
  forms_add(x.times(y), x.times(z))
  forms_compare(x.times(y.plus(z)), x.times(y).plus(x.times(z)))
}

pub proof fn order_is_total(a: Rational, b: Rational) {
  claim a.is_below(b) or a == b or b.is_below(a)
  claim not (a.is_below(b) and b.is_below(a))

  forms_compare(a.ratio, b.ratio)
}

pub proof fn order_is_transitive(a: Rational, b: Rational, c: Rational) {
  claim if a.is_below(b) and b.is_below(c) { a.is_below(c) }
}

// Euclid's algorithm: take out the whole part, and reduce the inverse of what's left.
spec fn lowest_terms(ratio: Ratio) -> Ratio {
  opaque

  decreases ratio.bottom
  claim result.equals(ratio)

  whole = ratio.top.floor_div(ratio.bottom)
  rest = ratio.top - whole * ratio.bottom
  if rest == 0 { return whole_ratio(whole) }
  inverse = lowest_terms(Ratio { top: ratio.bottom, bottom: rest })
  Ratio { top: whole * inverse.top + inverse.bottom, bottom: inverse.top }
}

proof fn has_one_lowest_form(a: Ratio, b: Ratio) {
  require a.equals(b)
  decreases a.bottom
  claim lowest_terms(a) == lowest_terms(b)

  whole = a.top.floor_div(a.bottom)
  rest_of_a = a.top - whole * a.bottom
  rest_of_b = b.top - whole * b.bottom
  prove rest_of_a * b.bottom == rest_of_b * a.bottom
  prove 0 <= rest_of_b < b.bottom
  prove b.top.floor_div(b.bottom) == whole
  unfold lowest_terms(a)
  unfold lowest_terms(b)
  if rest_of_a != 0 {
    has_one_lowest_form(
      Ratio { top: a.bottom, bottom: rest_of_a },
      Ratio { top: b.bottom, bottom: rest_of_b },
    )
  }
}
