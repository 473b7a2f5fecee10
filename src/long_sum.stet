// Adds fractions that have most of one long denominator in common, as do the distances of some rows
// from a mean of ratios. Putting such a sum in lowest terms takes a hundred times as long as the
// addition, so that's left until it's read.
part of number

// A sum that may not be in lowest terms, so `==` compares how it's written. Use `number` to read
// it.
pub type LongSum { fraction: Frozen<Large> }
LongSum is Equal

// Formats write it as "14/4", and read that back as it is.
pub LongSum is Shown, FromText {
  misfit = "must be a fraction with a positive denominator, such as -14/4"

  fn text(self) -> Text { "{@fraction.top}/{@fraction.bottom}" }

  fn read(text: Str) -> LongSum? {
    (above, some(below)) = text.cut('/') else return none
    (top, bottom) = (try parse_integer(above), try parse_integer(below))
    if bottom.sign() <= 0 { return none }
    LongSum { fraction: Frozen.of(Large { top, bottom }) }
  }
}

pub spec fn LongSum.rational(self) -> Rational { Rational.of(@fraction.value()) }

pub fn LongSum.number(self) -> Number {
  claim result.rational() == @rational()

  lowest = canceled(@fraction.top, @fraction.bottom)
  number = packed(lowest.left, lowest.right)
  proof rational.forms_compare(number.value(), @fraction.value())
  number
}

// Any number can be written as one, so that it can be added to another.
internal fn Number.as_long_sum(self) -> LongSum {
  claim result.rational() == @rational()

  LongSum { fraction: if @form is :large(large) { large } else { Frozen.of(@widened()) } }
}

internal fn LongSum.denominator_bits(self) -> Int { bits_in(@fraction.bottom) }

// With a shorter denominator than this, it's about as quick to keep a sum in lowest terms.
const long_bits = 2048

internal fn Number.is_long(self) -> Bool {
  @form is :large(large) and bits_in(large.bottom) >= long_bits
}

// Two fractions to be added, and the factor that their denominators share. That's slow to find, so
// it's kept for whichever way they're then added.
internal type Addition { a: Frozen<Large>, b: Frozen<Large>, bottoms: Canceled }
  claim @bottoms.is_of(@a.bottom, @b.bottom)

internal spec fn Addition.rational(self) -> Rational { Rational.of(@a.value().plus(@b.value())) }

internal fn Addition.new(left: LongSum, right: LongSum) -> Addition {
  claim result.rational() == left.rational().plus(right.rational())

  (a, b) = (left.fraction, right.fraction)
  proof rational.forms_add(a.value(), b.value())
  Addition { a, b, bottoms: canceled(a.bottom, b.bottom) }
}

// Only the shared part of the denominators has to be canceled now, or all of one that was left
// uncanceled before. Later it would be all of the sum's, so waiting only pays if that's not much
// longer.
internal fn Addition.should_wait(self, uncanceled_bits: Int) -> Bool {
  now = max(bits_in(@bottoms.factor), uncanceled_bits)
  later = bits_in(@a.bottom) + bits_in(@bottoms.right)
  now >= long_bits and later - now <= now / 3
}

internal fn Addition.uncanceled(self) -> LongSum {
  claim result.rational() == @rational()

  top = @a.top.mul(@bottoms.right).add(@b.top.mul(@bottoms.left))
  sum = Large { top, bottom: @a.bottom.mul(@bottoms.right) }
  prove sum.value().equals(@a.value().plus(@b.value()))
  proof rational.forms_compare(sum.value(), @a.value().plus(@b.value()))
  LongSum { fraction: Frozen.of(sum) }
}

// This cancels just the shared factor, so both fractions have to have come from Numbers.
internal fn Addition.in_lowest_terms(self) -> Number {
  claim result.rational() == @rational()

  sum = large_sum(@a, @b, @bottoms)
  proof rational.forms_compare(sum.value(), @a.value().plus(@b.value()))
  sum
}

fn bits_in(whole: Integer) -> Int { whole.magnitude.bit_length() }
