// Exact fractions of any size. Adding them gives the same total in any order, which floats don't.
part long_sum, number_conversions

import big { Integer }
import ./proofs/ratio { Ratio, whole_ratio }
import ./proofs/rational { Rational, integer }

// A number has only one form, so `==` compares values: it's in lowest terms, and it's large only if
// it can't be small. Arithmetic on small numbers doesn't allocate.
pub type Number { form: Form }
Number is Equal

type Form = small(Small) | large(Frozen<Large>)

// The least Int is left out, so that a small number can always be negated.
data Small { top: Int, bottom: Int } where top > Int.min_value() and bottom > 0
data Large { top: Integer, bottom: Integer } where not bottom.negative and not bottom.is_zero()

// The number's value, for use in claims.
pub spec fn Number.value(self) -> Ratio {
  match @form {
    :small(small) => small.value()
    :large(large) => Ratio { top: large.top.value(), bottom: large.bottom.value() }
  }
}

// The same value, in the one form that it has.
pub spec fn Number.rational(self) -> Rational {
  opaque
  Rational.of(@value())
}

// The value of a number that may be missing.
pub spec fn value_of(number: Number?) -> Rational? { (try number).rational() }

spec fn Small.value(self) -> Ratio { Ratio { top: @top, bottom: @bottom } }
spec fn Large.value(self) -> Ratio { Ratio { top: @top.value(), bottom: @bottom.value() } }

pub fn Number.new(whole: Int) -> Number {
  claim result.value().equals(whole_ratio(whole))
  claim result.rational() == integer(whole)

  reduced(whole, 1) else packed(Integer.from_int(whole), Integer.from_int(1))
}

// Returns none if the denominator is 0.
pub fn Number.fraction(numerator: Int, denominator: Int) -> Number? {
  Number(numerator).over(Number(denominator))
}

pub fn Number.from_integer(take whole: Integer) -> Number { packed(whole, Integer.from_int(1)) }

pub fn Number.numerator(self) -> Integer {
  claim result.value() == @value().top

  match @form {
    :small(small) => Integer.from_int(small.top)
    :large(large) => large.top
  }
}

// This is always positive, and has no factor in common with the numerator.
pub fn Number.denominator(self) -> Integer {
  claim result.value() == @value().bottom

  match @form {
    :small(small) => Integer.from_int(small.bottom)
    :large(large) => large.bottom
  }
}

// Returns -1, 0 or 1.
pub fn Number.sign(self) -> Int {
  claim result == if @value().top < 0 { -1 } else if @value().top == 0 { 0 } else { 1 }
  claim (result == 0) == (@rational() == integer(0))
      and (result < 0) == @rational().is_below(integer(0)) by {
    rational.forms_compare(@value(), whole_ratio(0))
  }

  match @form {
    :small(small) => small.top.sign()
    :large(large) => large.top.sign()
  }
}

internal fn Number.is_whole(self) -> Bool {
  claim result == (@value().top % @value().bottom == 0)
  claim result == @rational().is_whole() by { rational.forms_are_whole(@value()) }

  match @form {
    :small(small) => small.top % small.bottom == 0
    :large(large) => large.top.div_rem_truncated(large.bottom)?.remainder.is_zero() == true
  }
}

pub fn Number.negated(self) -> Number {
  claim result.value() == @value().negated()
  claim result.rational() == @rational().negated() by { rational.forms_negate(@value()) }

  match @form {
    :small(small) => Number { form: :small(Small { top: -small.top, bottom: small.bottom }) }
    :large(large) => packed(large.top.neg(), copy large.bottom)
  }
}

pub fn Number.plus(self, other: Number) -> Number {
  claim result.value().equals(@value().plus(other.value()))
  claim result.rational() == @rational().plus(other.rational()) by {
    rational.forms_add(@value(), other.value())
    rational.forms_compare(result.value(), @value().plus(other.value()))
  }

  if @form is :small(a) and other.form is :small(b) and small_sum(a, b) is some(sum) { return sum }
  (left, right) = (@widened(), other.widened())
  large_sum(left, right, canceled(left.bottom, right.bottom))
}

pub fn Number.minus(self, other: Number) -> Number {
  claim result.value().equals(@value().plus(other.value().negated()))
  claim result.rational() == @rational().minus(other.rational())

  @plus(other.negated())
}

pub fn Number.times(self, other: Number) -> Number {
  claim result.value().equals(@value().times(other.value()))
  claim result.rational() == @rational().times(other.rational()) by {
    rational.forms_multiply(@value(), other.value())
    rational.forms_compare(result.value(), @value().times(other.value()))
  }

  if @form is :small(a) and other.form is :small(b) and small_product(a, b) is some(product) {
    return product
  }

  large_product(@widened(), other.widened())
}

// Divides, or returns none if the divisor is 0.
pub fn Number.over(self, divisor: Number) -> Number? {
  claim (result is none) == (divisor.value().top == 0)
  claim if result is some(quotient) { quotient.value().times(divisor.value()).equals(@value()) }
  claim value_of(result) == @rational().over(divisor.rational())

  inverse = try divisor.reciprocal()
  quotient = @times(inverse)
  proof ratio.inverse_divides(@value(), divisor.value(), inverse.value(), quotient.value())
  quotient
}

// Returns -1, 0 or 1, as this number is less than, equal to or greater than the other.
pub fn Number.compare(self, other: Number) -> Int {
  claim result
    == if @value().is_below(other.value()) {
      -1
    } else if @value().equals(other.value()) {
      0
    } else {
      1
    }

  claim (result == 0) == (@rational() == other.rational())
      and (result < 0) == @rational().is_below(other.rational())
      and (result > 0) == other.rational().is_below(@rational()) by {
    rational.forms_compare(@value(), other.value())
    rational.forms_compare(other.value(), @value())
  }

  if @form is :small(a) and other.form is :small(b) {
    left = i128(a.top) * b.bottom
    right = i128(b.top) * a.bottom
    return if left < right { -1 } else if left == right { 0 } else { 1 }
  }

  @numerator().mul(other.denominator()).compare(other.numerator().mul(@denominator()))
}

fn Number.reciprocal(self) -> Number? {
  claim (result is none) == (@value().top == 0)
  claim if result is some(inverse) { inverse.value().times(@value()).equals(whole_ratio(1)) }
  claim (result is none) == (@rational() == integer(0))
  claim if result is some(inverse) { inverse.rational() == @rational().inverse() } by {
    rational.forms_invert(@value())
  }

  sign = @sign()
  if sign == 0 { return none }
  match @form {
    :small(small) => {
      Number { form: :small(Small { top: sign * small.bottom, bottom: sign * small.top }) }
    }
    :large(large) => packed(large.bottom.mul_int(sign), large.top.mul_int(sign))
  }
}

fn Number.widened(self) -> Large { Large { top: @numerator(), bottom: @denominator() } }

// These three return none if a step doesn't fit in an Int.
fn small_sum(a: Small, b: Small) -> Number? {
  claim if result is some(sum) { sum.value().equals(a.value().plus(b.value())) }

  if a.bottom == b.bottom { return reduced(try a.top.checked_add(b.top), a.bottom) }
  left = try a.top.checked_mul(b.bottom)
  right = try b.top.checked_mul(a.bottom)
  reduced(try left.checked_add(right), try a.bottom.checked_mul(b.bottom))
}

fn small_product(a: Small, b: Small) -> Number? {
  claim if result is some(product) { product.value().equals(a.value().times(b.value())) }

  reduced(try a.top.checked_mul(b.top), try a.bottom.checked_mul(b.bottom))
}

fn reduced(top: Int, bottom: Int) -> Number? {
  require bottom > 0
  claim if result is some(number) { number.value().equals(Ratio { top, bottom }) }

  if top == Int.min_value() { return none }
  if bottom == 1 { return Number { form: :small(Small { top, bottom }) } }
  factor = top.gcd(bottom)
  Number { form: :small(Small { top: top / factor, bottom: bottom / factor }) }
}

// The denominator of a running total can grow very long. Canceling before multiplying (Knuth,
// 4.5.1) means that adding a short number to it never takes the gcd of two long ones.
fn large_sum(a: Large, b: Large, bottoms: Canceled) -> Number {
  proved require bottoms.is_of(a.bottom, b.bottom)
  claim result.value().equals(a.value().plus(b.value()))

  rest = canceled(a.top.mul(bottoms.right).add(b.top.mul(bottoms.left)), bottoms.factor)
  packed(rest.left, bottoms.left.mul(bottoms.right).mul(rest.right))
}

fn large_product(a: Large, b: Large) -> Number {
  claim result.value().equals(a.value().times(b.value()))

  first = canceled(a.top, b.bottom)
  second = canceled(b.top, a.bottom)
  packed(first.left.mul(second.left), first.right.mul(second.right))
}

// Two integers, each divided by their greatest common factor.
data Canceled { left: Integer, right: Integer, factor: Integer }

spec fn Canceled.is_of(self, left: Integer, right: Integer) -> Bool {
  @factor.value() > 0
    and @left.value() * @factor.value() == left.value()
    and @right.value() * @factor.value() == right.value()
}

fn canceled(left: Integer, right: Integer) -> Canceled {
  claim result.is_of(left, right)

  factor = left.magnitude.gcd(right.magnitude).to_integer()
  Canceled { left: exact_quotient(left, factor), right: exact_quotient(right, factor), factor }
}

fn exact_quotient(multiple: Integer, factor: Integer) -> Integer {
  division = multiple.div_rem_truncated(factor) else panic("a denominator is never 0")
  if not division.remainder.is_zero() { panic("a common factor leaves no remainder") }
  division.quotient
}

// Chooses the form for a fraction that's already in lowest terms.
fn packed(take top: Integer, take bottom: Integer) -> Number {
  claim result.value().top == (old top).value() and result.value().bottom == (old bottom).value()

  if top.to_int() is some(t) and t > Int.min_value() and bottom.to_int() is some(b) {
    return Number { form: :small(Small { top: t, bottom: b }) }
  }

  Number { form: :large(Frozen.of(Large { top, bottom })) }
}
