import ../tests/fraction { Fraction }

fn ratio(top: Int, bottom: Int) -> Number { Number.fraction(top, bottom) else panic("not 0") }

expect ratio(1, 10).plus(ratio(2, 10)) == ratio(3, 10)
expect ratio(2, -4) == ratio(-1, 2)
expect Number.fraction(1, 0) is none

fn expect_schoolbook_answers(a: Number, b: Number) {
  (x, y) = (Fraction.of(a), Fraction.of(b))
  expect Fraction.of(a.plus(b)) == x.plus(y)
  expect Fraction.of(a.minus(b)) == x.minus(y)
  expect Fraction.of(a.times(b)) == x.times(y)
  expect a.over(b).map(Fraction.of) == x.over(y)
  expect a.compare(b) == x.compare(y)

  // A number that has been large and is small again still equals itself.
  expect a.plus(b).minus(b) == a
  if b.sign() != 0 { expect a.times(b).over(b) == a }
}

test "arithmetic is exact on both sides of an Int's limits" {
  edges = [0, 1, -1, 6, 1 << 32, Int.max_value(), -Int.max_value(), Int.min_value()]
  numbers = edges.flat_map(top => edges.filter_map(bottom => Number.fraction(top, bottom)))
  for a in numbers {
    for b in numbers { expect_schoolbook_answers(a, b) }
  }
}

fn product_of(factors: [(Int, Int)]) -> Number {
  var product = Number(1)
  for (top, bottom) in factors {
    if Number.fraction(top, bottom) is some(factor) { product = product.times(factor) }
  }

  product
}

test "arithmetic is exact at any size" (a: [(Int, Int); 3], b: [(Int, Int); 3]) {
  for size in 1..=3 {
    expect_schoolbook_answers(product_of(a), product_of(b[..size]))
  }
}

expect "{Number(3)} {ratio(14, -4)}" == "3 -7/2"
expect Number.parse("-2.50") == ratio(-5, 2)
expect Number.parse("-.5") == ratio(-1, 2)
expect Number.parse("+6/4") == ratio(3, 2)
expect Number.parse(each("", ".", "-", "1/0", "1/", "1.5/2", "1.2.3", ".-5", " 1")) is none

expect Number.parse(each("1e+05", "1E5")) == Number(100_000)
expect Number.parse("1.5e-3") == ratio(3, 2000)
expect Number.parse("-2.50e1") == Number(-25)
expect Number.parse(".5e1") == Number(5)
expect Number.parse("5.e1") == Number(50)
expect Number.parse("0e0") == Number(0)
expect Number.parse("1e9999").map(number => "{number}") == "1" + "0".repeat(9999)
expect Number.parse("1e-9999").map(number => "{number}") == "1/1" + "0".repeat(9999)
expect Number.parse(each("1e10000", "1e-10000", "1e99999999999999999999")) is none
expect Number.parse(each("1e", "e5", "1e+", "1e1.5", "1/2e3", "1e3/2")) is none

test "a number reads back from its text" (factors: [(Int, Int); 3]) {
  number = product_of(factors)
  expect Number.parse("{number}") == number
}

test "a very long number reads back" {
  number = Number.from_integer(Integer.from_int(7).pow(20_000))
  expect Number.parse("{number}") == number
}

expect Number.from_float(-0.375) == ratio(-3, 8)
expect Number.from_float(0.1) == ratio(3602879701896397, 1 << 55)
expect Number.from_float(F64.infinity()) is none
expect ratio(1, 3).to_float() == 1.0 / 3.0
expect Number(Int.min_value()).to_int() == Int.min_value()
expect ratio(1, 2).to_int() is none

test "a float converts without loss" (float: F64) {
  expect Number.from_float(float)?.to_float() == if float.is_finite() { some(float) } else { none }
}

test "the smallest and the largest floats convert without loss" {
  float = each(F64.from_bits(1), F64.max_value())
  expect Number.from_float(float)?.to_float() == float
}
