fn n(whole: Int) -> Number? { Number(whole) }

expect Binary.divide.apply(n(1), n(0)) is none
expect Binary.add.apply(n(1), none) is none
expect Binary.or_else.apply(none, n(2)) == n(2) and Binary.or_else.apply(n(0), n(2)) == n(0)
expect Binary.below.apply(n(2), n(2)) == n(0) and Binary.at_most.apply(n(2), n(2)) == n(1)
expect Unary.absolute.apply(n(each(-3, 3))) == n(3)
expect Unary.is_missing.apply(none) == n(1) and Unary.is_false.apply(none) is none
expect is_true(n(-2)) and not is_true(n(0)) and not is_true(none)

test "`and` and `or` follow SQL's three-valued logic" {
  values = [n(0), none, n(7)]
  expect values.flat_map(a => values.map(b => Binary.both.apply(a, b)))
    == [n(0), n(0), n(0), n(0), none, none, n(0), none, n(1)]
  expect values.flat_map(a => values.map(b => Binary.either.apply(a, b)))
    == [n(0), none, n(1), none, none, n(1), n(1), n(1), n(1)]
}

test "an operator is marked as commuting exactly if it does" {
  operator = each(Binary.all)
  values = [none, n(-1), n(0), n(1), n(2)]
  expect operator.commutes
    == values.all(a => values.all(b => operator.apply(a, b) == operator.apply(b, a)))
}
