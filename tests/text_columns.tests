import shardsplit { Number, Table, row_count, split }
import ./routes { ms, route, shards, table_of }

test "a text column that the plan doesn't read is ignored" {
  expect split([("mean", ms().mean())]).run_on(shards())["mean"] == Number.fraction(280, 3)
}

test "computing with a text column fails, and names it" {
  plan = split([("a", each(route().sum(), route().count(), route().is_missing().count_true()))])
  expect plan.run_on(shards()) fails :text_column("route")
  expect plan.run_on([table_of([(none, 1)])]) fails :text_column("route")
}

test "a shard with no rows refuses nothing" {
  expect split([("sum", route().sum())]).run_on([table_of([])])["sum"] == Number(0)
}

test "rows that have only text are counted" {
  var table = Table([], text_columns: ["route"])
  table.add_row([], texts: ["/home"])
  expect split([("rows", row_count())]).run_on([table])["rows"] == Number(1)
}

test "a row has to have a text for each text column" {
  var table = table_of([("/home", 10)])
  size = each(0, 2)
  expect table.add_row([Number(1)], List.filled(size, none)) fails :wrong_text_width(size, 1)
  expect table.add_row([], ["/cart"]) fails :wrong_width(0, 1)
  expect table.rows.size == 1 and table.texts == [["/home"]]
}

expect Table(["x"], text_columns: ["y", "x"]) fails :repeated_column("x")
expect Table(["x"], text_columns: ["y", "y"]) fails :repeated_column("y")
