import system { FakeLog, FakeStdout }

test "the demo prints its plan, and then the answers for all seven rows" {
  var stdout = FakeStdout.new()
  code = with Console = edit stdout, Log = FakeLog.new() { main() }
  printed = stdout.out.utf8_lossy()
  expect code == 0 and printed.starts_with("Round 1\n")
  expect printed.ends_with(
    "mean: 405/7\nvariance: 168080/21\nabove_mean: 2\nusers: 4\nmedian: 14\n"
  )
}

fn set_of(values: [u8]) -> List<Number> {
  Set.of(values).keys().sorted().map(value => Number(value))
}

test "a union has each value of either set once, in order" (a: List<u8>, b: List<u8>) {
  var set = set_of(a)
  union(edit set, set_of(b))
  expect set == set_of(a + b)
}
