fn reduce(reduction: Reduction, values: [Int?]) -> Number? {
  var partial = reduction.empty()
  for value in values {
    partial = reduction.merge(partial, reduction.of_row(value.map(Number.new)))
  }

  partial
}

test "each reduction skips missing values" {
  values: List<Int?> = [4, none, -2, 7]
  expect Reduction.all.map(reduction => reduce(reduction, values)?.to_int()) == [3, 9, -2, 7]
}

test "no values have a count and a sum, but no minimum or maximum" {
  expect Reduction.all.map(reduction => reduce(reduction, [none])?.to_int()) == [0, 0, none, none]
}

test "two shards merge to what one would give" (reduction: Reduction, a: [Int?], b: [Int?]) {
  expect reduction.merge(reduce(reduction, b), reduce(reduction, a)) == reduce(reduction, a + b)
}
