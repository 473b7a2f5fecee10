import shardsplit { Number, Plan, Reply, Request, Table, Values, column, row_count, split }
import ./helpers { rows_above_mean, shard, shown, x }

fn summary() -> Plan {
  split([
    ("rows", row_count()),
    ("sum", x().sum()),
    ("mean", x().mean()),
    ("range", x().maximum().minus(x().minimum())),
    ("population", x().population_variance()),
    ("sample", x().sample_variance()),
    ("above", rows_above_mean()),
  ])
}

test "the mean is of the rows, and not of the shards' means" {
  expect shown(summary().run_on([shard([2, 4, 4, 4, 5, 5, 7]), shard([]), shard([9])]))
    == "rows=8 sum=40 mean=5 range=7 population=4 sample=32/7 above=2"
}

test "with no rows or no shards, only counts and sums have a value" {
  shards: List<Table> = each([], [shard([]), Table([])])
  expect shown(summary().run_on(shards))
    == "rows=0 sum=0 mean=missing range=missing population=missing sample=missing above=0"
}

test "a missing value is a row, but is left out of every aggregate of its column" {
  var table = shard([3])
  table.add_row([none])
  expect shown(summary().run_on([table]))
    == "rows=2 sum=3 mean=3 range=0 population=0 sample=missing above=0"
}

test "an amount that's written with an exponent is counted" {
  var table = Table(["x"])
  for text in ["50000", "1e+05", "150000"] { table.add_row([Number.parse(text)]) }
  expect shown(split([("count", x().count()), ("sum", x().sum())]).run_on([table]))
    == "count=3 sum=300000"
}

test "a tiny variance of huge values is exact" {
  top = Int.max_value()
  answers = summary().run_on([shard([top, top - 1]), shard([top - 2])])
  expect answers["sample"] == Number(1) and answers["mean"] == Number(top - 1)
}

test "shards can have their columns in any order, but must have those that are read" {
  plan = split([("sum", x().sum())])
  expect shown(plan.run_on([shard([1]), Table.of_ints(["y", "x"], [[10, 2]])])) == "sum=3"
  expect plan.run_on([Table.of_ints(["y"], [[1]])]) fails :missing_column("x")
}

test "rows that have no columns are still counted" {
  expect shown(split([("rows", row_count())]).run_on([Table.of_ints([], [[], []])])) == "rows=2"
}

fn request_for(round: Size, take values: List<Number?>) -> Request {
  Request { run: "tuesday", plan: summary().fingerprint, round, values: Values(values) }
}

test "a reply to another request is refused" {
  plan = summary()
  request = request_for(round: 1, values: [Number(5)])
  other = each(request_for(round: 0, values: []), request_for(round: 1, values: [Number(6)]))
  expect plan.merge(request, [plan.work(other, "a", shard([1]))]) fails :wrong_reply
  expect plan.merge(request, [
    Reply { request: request.quote(), shards: Set.of(["a"]), partials: [] },
  ]) fails :wrong_reply
}

test "a request that fits no round is refused" {
  request = each(request_for(round: 2, values: []), request_for(round: 1, values: []))
  expect summary().work(request, "a", shard([1])) fails :wrong_request
}

data Unreachable {}

test "the caller's own failure ends the run" {
  expect summary().run("tuesday", ["a"], _ => fail Unreachable {}) fails Unreachable {}
}

expect Table(["x", "x"]) fails :repeated_column("x")
expect Table.of_ints(["x"], [[1, 2]]) fails :wrong_width(2, 1)

test "tables are equal just if their columns, in order, and their rows are" {
  table = Table.of_ints(["x", "y"], [[1, 1]])
  expect table == Table.of_ints(["x", "y"], [[1, 1]])
  expect table != each(Table.of_ints(["y", "x"], [[1, 1]]), Table.of_ints(["x", "y"], [[1, 2]]))
}

test "a table of any width finds its columns, and refuses those that are text or aren't there" {
  numbers = List<Text>.filled_by(each(1, 15, 16, 100), at => "n{at}")
  var table = Table(numbers.map(name => name[..]), text_columns: ["t"])
  table.add_row(List.filled_by(numbers.size, at => some(Number(at))), texts: ["a"])
  for at, name in numbers {
    expect split([("a", column(name).sum())]).run_on([table])["a"] == Number(at)
    groups = split([], keys: [column("t"), column(name)]).run_by_group_on([table])
    expect groups[0].keys == [:text("a"), :number(Number(at))]
  }

  expect split([("a", column("t").sum())]).run_on([table]) fails :text_column("t")
  expect split([("a", x().sum())]).run_on([table]) fails :missing_column("x")
  expect split([], keys: [x()]).run_by_group_on([table]) fails :missing_column("x")
}
