// Schoolbook fractions, for the tests to compare the package's arithmetic with.
import big { Integer }
import ../src/number { Number }

// This is in lowest terms, with a positive bottom.
pub data Fraction { top: Integer, bottom: Integer }

pub fn Fraction.new(whole: Int) -> Fraction {
  Fraction { top: Integer.from_int(whole), bottom: Integer.from_int(1) }
}

pub fn Fraction.of(number: Number) -> Fraction {
  Fraction { top: number.numerator(), bottom: number.denominator() }
}

fn lowest_terms(top: Integer, bottom: Integer) -> Fraction {
  factor = top.magnitude.gcd(bottom.magnitude).to_integer().mul_int(bottom.sign())
  Fraction { top: quotient(top, factor), bottom: quotient(bottom, factor) }
}

fn quotient(a: Integer, b: Integer) -> Integer {
  a.div_rem_truncated(b)?.quotient else panic("a bottom is never 0")
}

pub fn Fraction.plus(self, other: Fraction) -> Fraction {
  lowest_terms(@top.mul(other.bottom).add(other.top.mul(@bottom)), @bottom.mul(other.bottom))
}

pub fn Fraction.minus(self, other: Fraction) -> Fraction {
  lowest_terms(@top.mul(other.bottom).sub(other.top.mul(@bottom)), @bottom.mul(other.bottom))
}

pub fn Fraction.times(self, other: Fraction) -> Fraction {
  lowest_terms(@top.mul(other.top), @bottom.mul(other.bottom))
}

pub fn Fraction.over(self, other: Fraction) -> Fraction? {
  if other.top.is_zero() { return none }
  lowest_terms(@top.mul(other.bottom), @bottom.mul(other.top))
}

pub fn Fraction.compare(self, other: Fraction) -> Int { @minus(other).top.sign() }
