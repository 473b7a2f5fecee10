import ../tests/fraction { Fraction }

fn ratio(top: Int, bottom: Int) -> Number { Number.fraction(top, bottom) else panic("not 0") }

expect ratio(1, 10).plus(ratio(2, 10)) == ratio(3, 10)
expect ratio(2, -4) == ratio(-1, 2)
expect Number.fraction(1, 0) is none

fn expect_schoolbook_answers(a: Number, b: Number) {
  (x, y) = (Fraction.of(a), Fraction.of(b))
  expect Fraction.of(a.plus(b)) == x.plus(y)
  expect Fraction.of(a.minus(b)) == x.minus(y)
  expect Fraction.of(a.times(b)) == x.times(y)
  expect a.over(b).map(Fraction.of) == x.over(y)
  expect a.compare(b) == x.compare(y)

  // A number that has been large and is small again still equals itself.
  expect a.plus(b).minus(b) == a
  if b.sign() != 0 { expect a.times(b).over(b) == a }
}

test "arithmetic is exact on both sides of an Int's limits" {
  edges = [0, 1, -1, 6, 1 << 32, Int.max_value(), -Int.max_value(), Int.min_value()]
  numbers = edges.flat_map(top => edges.filter_map(bottom => Number.fraction(top, bottom)))
  for a in numbers {
    for b in numbers { expect_schoolbook_answers(a, b) }
  }
}

fn product_of(factors: [(Int, Int)]) -> Number {
  var product = Number(1)
  for (top, bottom) in factors {
    if Number.fraction(top, bottom) is some(factor) { product = product.times(factor) }
  }

  product
}

test "arithmetic is exact at any size" (a: [(Int, Int); 3], b: [(Int, Int); 3]) {
  for size in 1..=3 {
    expect_schoolbook_answers(product_of(a), product_of(b[..size]))
  }
}
