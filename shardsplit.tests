test "the methods build a plain tree" {
  x = column("x")
  expect x.is_above(x.mean()) == :binary(:below, :aggregate(:mean, :column("x")), :column("x"))
}
