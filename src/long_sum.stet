// Adds fractions that have most of one long denominator in common, as do the distances of some rows
// from a mean of ratios. Putting such a sum in lowest terms takes a hundred times as long as the
// addition, so that's left until it's read.
part of number

// A sum that may not be in lowest terms, so `==` compares how it's written. Use `number` to read
// it.
pub type LongSum { fraction: Frozen<Large> }
LongSum is Equal

// Formats write it as "14/4", and read that back as it is.
pub LongSum is Shown, FromText {
  misfit = "must be a fraction with a positive denominator, such as -14/4"

  fn text(self) -> Text { "{@fraction.top}/{@fraction.bottom}" }

  fn read(text: Str) -> LongSum? {
    (above, some(below)) = text.cut('/') else return none
    (top, bottom) = (try parse_integer(above), try parse_integer(below))
    if bottom.sign() <= 0 { return none }
    LongSum { fraction: Frozen.of(Large { top, bottom }) }
  }
}

pub spec fn LongSum.rational(self) -> Rational { Rational.of(@fraction.value()) }

pub fn LongSum.number(self) -> Number {
  claim result.rational() == @rational()

  lowest = canceled(@fraction.top, @fraction.bottom)
  number = packed(lowest.left, lowest.right)
  proof rational.forms_compare(number.value(), @fraction.value())
  number
}

// A sum so far.
pub type Total = plain(Number) | long(LongSum)

pub spec fn Total.rational(self) -> Rational {
  match self {
    :plain(number) => number.rational()
    :long(sum) => sum.rational()
  }
}

// With a shorter denominator than this, it's about as quick to keep a sum in lowest terms.
const long_bits = 2048

internal fn Number.is_long(self) -> Bool {
  @form is :large(large) and bits_in(large.bottom) >= long_bits
}

internal fn Total.plus(self, other: Total) -> Total {
  claim result.rational() == @rational().plus(other.rational())

  (a, b) = (@fraction(), other.fraction())
  proof rational.forms_add(a.value(), b.value())
  bottoms = canceled(a.bottom, b.bottom)

  // Only the shared part of the denominators, or that of a LongSum, has to be canceled now. Later
  // it would be all of the sum's, so waiting only pays if that's not much longer.
  now = max(bits_in(bottoms.factor), max(@uncanceled_bits(), other.uncanceled_bits()))
  later = bits_in(a.bottom) + bits_in(bottoms.right)
  if now >= long_bits and later - now <= now / 3 { return :long(uncanceled_sum(a, b, bottoms)) }

  if self is :long(_) or other is :long(_) { return :plain(@number().plus(other.number())) }
  sum = large_sum(a, b, bottoms)
  proof rational.forms_compare(sum.value(), a.value().plus(b.value()))
  :plain(sum)
}

fn uncanceled_sum(a: Large, b: Large, bottoms: Canceled) -> LongSum {
  proved require bottoms.is_of(a.bottom, b.bottom)
  claim result.rational() == Rational.of(a.value().plus(b.value()))

  top = a.top.mul(bottoms.right).add(b.top.mul(bottoms.left))
  sum = Large { top, bottom: a.bottom.mul(bottoms.right) }
  prove sum.value().equals(a.value().plus(b.value()))
  proof rational.forms_compare(sum.value(), a.value().plus(b.value()))
  LongSum { fraction: Frozen.of(sum) }
}

fn Total.number(self) -> Number {
  claim result.rational() == @rational()

  match self {
    :plain(number) => number
    :long(sum) => sum.number()
  }
}

fn Total.fraction(self) -> Frozen<Large> {
  claim Rational.of(result.value()) == @rational()

  match self {
    :plain(number) => if number.form is :large(large) { large } else { Frozen.of(number.widened()) }
    :long(sum) => sum.fraction
  }
}

fn Total.uncanceled_bits(self) -> Int {
  if self is :long(sum) { bits_in(sum.fraction.bottom) } else { 0 }
}

fn bits_in(whole: Integer) -> Int { whole.magnitude.bit_length() }
