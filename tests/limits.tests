// Whole runs of plans that have a limit.
import json
import shardsplit { Formula, Group, Number, Plan, Reply, Request, row_count, split, whole }
import ./examples { median, product }
import ./helpers { lines }
import ./routes {
  Visit, by_route, limited, ms, names, route, rows_above, run_with_change, table_of,
}

// These routes have 3, 2, 1 and 1 rows, and unlike those in routes.tests, every row has a time.
fn ranked_visits(name: Str) -> List<Visit> {
  match name {
    "a" => [("/home", 10), ("/home", 20), ("/home", 90), ("/pay", 50)]
    "c" => [("/cart", 100), ("/cart", 300), (none, 30)]
    else => []
  }
}

// Runs the plan with messages, and expects the same lines in memory.
fn report(plan: Plan) -> Text {
  groups = plan.run_by_group("tuesday", names, sent => {
    request = json.decode<Request>(json.encode(sent))
    replies = names.map(name => plan.work(request, name, table_of(ranked_visits(name))))
    replies.map(reply => json.decode<Reply>(json.encode(reply)))
  })

  expect plan.run_by_group_on(names.reversed().map(name => table_of(ranked_visits(name)))) == groups
  lines(groups).join(", ")
}

test "the largest groups are kept in their usual order, and the rest comes last" {
  expect limited(each(row_count(), ms().sum(), ms().maximum()), 2).rounds.size == 1
  expect report(limited(row_count(), 2)) == `["/cart"]: 2, ["/home"]: 3, [] rest of 2: 2`
  expect report(limited(ms().sum(), 2)) == `["/cart"]: 400, ["/home"]: 120, [] rest of 2: 80`
  expect report(limited(ms().maximum(), 2)) == `["/cart"]: 300, ["/home"]: 90, [] rest of 2: 50`
}

test "rows are counted even if no output counts them" {
  expect report(limited(ms().sum().over(ms().sum().overall()), 1))
    == `["/home"]: 1/5, [] rest of 3: 4/5`
  expect report(limited(whole(7), 1)) == `["/home"]: 7, [] rest of 3: 7`
}

test "a row counts even if its values are missing" {
  table = table_of([("/a", 1), ("/b", none), ("/b", none)])
  expect lines(limited(ms().count(), 1).run_by_group_on([table]))
    == [`["/b"]: 0`, "[] rest of 1: 1"]
}

test "a tie goes to the earlier group, and one group is enough for a rest" {
  expect report(limited(ms().sum(), 3))
    == `["/cart"]: 400, ["/home"]: 120, ["/pay"]: 50, [] rest of 1: 30`
}

test "there's no rest if every group is kept" {
  expect report(limited(ms().sum(), each(4, 1_000_000, Int.max_value())))
    == `["/cart"]: 400, ["/home"]: 120, ["/pay"]: 50, [missing]: 30`
}

test "with a limit of 0, the rest has all the rows" {
  expect report(limited(row_count(), 0)) == "[] rest of 4: 7"
  expect report(limited(ms().sum(), 0)) == "[] rest of 4: 600"
}

test "with no rows there are no lines" {
  plan = limited(each(ms().sum(), whole(7), rows_above(ms().mean())), each(0, 1, 1_000_000))
  expect plan.run_by_group_on([table_of(ranked_visits("b"))]).is_empty()
  expect plan.run_by_group("tuesday", [], _ => []).is_empty()
}

test "a limit works with two keys" {
  plan = split([("a", ms().sum())], keys: [route(), ms().is_above(whole(50))], limit: 2)
  expect report(plan) == `["/cart", 1]: 400, ["/home", 0]: 30, [] rest of 3: 170`
}

// The rest has the times 50, 100, 300 and 30, whose mean is 120.
test "an aggregate inside another is over the whole rest, and not over each group in it" {
  expect report(limited(ms().minus(ms().mean()).maximum(), 1)) == `["/home"]: 50, [] rest of 3: 180`
  expect report(limited(ms().minus(ms().mean()).maximum().overall(), 1))
    == `["/home"]: 180, [] rest of 3: 180`
  expect report(limited(rows_above(ms().mean().overall()), 1)) == `["/home"]: 1, [] rest of 3: 2`
}

test "the rest's answer can wait for a later round that's only overall" {
  expect report(limited(row_count().over(rows_above(ms().mean().overall()).overall()), 1))
    == `["/home"]: 1, [] rest of 3: 4/3`
}

test "the user's own aggregates are given all the rest's rows" {
  expect report(limited(product().of([ms()]), 1)) == `["/home"]: 18000, [] rest of 3: 45000000`
  expect report(limited(median().of([ms()]), 1)) == `["/home"]: 20, [] rest of 3: 100`
}

test "a run fails if a group comes or goes between rounds, even one in the rest" {
  formula = each(rows_above(ms().mean()), rows_above(ms().mean().overall()))
  plan = limited(formula, each(0..6))
  (held, new) = (ranked_visits("c"), List<Visit>.filled(1, ("/new", 5)))
  expect run_with_change(plan, ranked_visits, held) succeeds
  expect run_with_change(plan, ranked_visits, held + new) fails :new_group([:text("/new")])
  expect run_with_change(plan, ranked_visits, held[..2]) fails :lost_group([:missing])
  expect run_with_change(plan, ranked_visits, held[2..]) fails :lost_group([:text("/cart")])
}

fn run_with_size(size: Str) -> List<Group> {
  plan = limited(whole(7), 1)
  plan.run_by_group("tuesday", ["a"], request => {
    message = json.encode(plan.work(request, "a", table_of(ranked_visits("a"))))
    [json.decode<Reply>(message.replace(`"reduced":"1"`, "\"reduced\":\"{size}\""))]
  })
}

test "a group's size is refused if no rows could have it" {
  expect lines(run_with_size("9223372036854775807")) == [`["/pay"]: 7`, "[] rest of 1: 7"]
  expect run_with_size(each("-1", "1/2", "9223372036854775808")) fails :wrong_reply
}
