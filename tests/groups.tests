// Whole runs of plans with keys.
import json
import shardsplit {
  Formula, Group, KeyValue, Number, Plan, Reply, Request, Table, column, row_count, split, whole,
}
import ./examples { median, product }
import ./helpers { lines, number_text }
import ./routes {
  Visit, by_route, ms, names, route, rows_above, run_with_change, shards, table_of, visits_on,
}

fn sent_as_json(reply: Reply) -> Reply { json.decode<Reply>(json.encode(reply)) }

fn reply(plan: Plan, request: Request, name: Str) -> Reply {
  plan.work(request, name, table_of(visits_on(name)))
}

// Expects these answers for /cart, /home, /pay and missing, both in memory and with messages.
fn expect_answers(take formula: Formula, rounds: Size, expected: Str) {
  plan = by_route(formula)
  groups = plan.run_by_group_on(shards())
  expect plan.rounds.size == rounds
  expect groups.map(group => group.keys)
    == [[:text("/cart")], [:text("/home")], [:text("/pay")], [:missing]]
  expect groups.map(group => number_text(group.answers["a"])).join(" ") == expected

  expect groups == plan.run_by_group("tuesday", names, sent => {
    request = json.decode<Request>(json.encode(sent))
    batches = visits_on("c").map(visit => plan.work(request, "c", table_of([visit])))
    both =
      plan.merge(request, [plan.merge_batches(request, "c", batches), reply(plan, request, "a")])
    [sent_as_json(both), reply(plan, request, "b")]
  })
}

test "each group has its own counts, sums, means and variances" {
  expect_answers(row_count(), rounds: 1, "2 3 1 1")
  expect_answers(ms().sum(), rounds: 1, "400 120 0 40")
  expect_answers(ms().mean(), rounds: 1, "200 40 missing 40")
  expect_answers(ms().sample_variance(), rounds: 1, "20000 1900 missing missing")
}

test "an aggregate is over the row's own group, unless it's marked as overall" {
  expect_answers(rows_above(ms().mean()), rounds: 2, "1 1 0 0")
  expect_answers(rows_above(ms().mean().overall()), rounds: 2, "2 0 0 0")
  expect_answers(rows_above(ms().mean()).overall(), rounds: 2, "2 2 2 2")
  expect_answers(ms().sum().over(ms().sum().overall()), rounds: 1, "5/7 3/14 0 1/14")
}

test "a group's answer can wait for a later round that's only overall" {
  expect_answers(
    row_count().over(rows_above(ms().mean().overall()).overall()),
    rounds: 2,
    "1 3/2 1/2 1/2",
  )
}

fn last_request(plan: Plan) -> Request {
  var requests = List<Request>()
  _ = plan.run_by_group("tuesday", names, request => {
    requests.push(request)
    names.map(name => reply(plan, request, name))
  })

  requests[requests.size - 1]
}

test "a mean is sent back for each group, and an overall one just once" {
  own = last_request(by_route(rows_above(ms().mean())))
  expect own.values.numbers.is_empty()
    and own.groups is some(groups)
    and groups.values == Map.of_pairs([
      ([KeyValue.text("/cart")], [some(Number(200))]),
      ([:text("/home")], [Number(40)]),
      ([:text("/pay")], [none]),
      ([:missing], [Number(40)]),
    ])

  overall = last_request(by_route(rows_above(ms().mean().overall())))
  expect overall.values.numbers == [Number.fraction(280, 3)] and overall.groups is none
}

test "the user's own aggregates work by group" {
  expect_answers(product().of([ms()]), rounds: 1, "30000 18000 1 40")
  expect_answers(median().of([ms()]), rounds: 1, "300 20 missing 40")
  expect_answers(median().of([ms()]).overall(), rounds: 1, "90 90 90 90")
  expect by_route(median().of([ms()])).needs_raw_values() == ["median"]
}

test "a key can be a formula, and groups are ordered by each key in turn" {
  plan = split([("a", row_count())], keys: [route(), ms().is_above(whole(50))])
  expect lines(plan.run_by_group_on(shards())) == [
    `["/cart", 1]: 2`,
    `["/home", 0]: 2`,
    `["/home", 1]: 1`,
    `["/pay", missing]: 1`,
    `[missing, 0]: 1`,
  ]
}

test "two keys aren't run together" {
  var table = Table([], text_columns: ["x", "y"])
  table.add_row([], ["a,b", "c"])
  table.add_row([], ["a", "b,c"])
  plan = split([("a", row_count())], keys: [column("x"), column("y")])
  expect lines(plan.run_by_group_on([table])) == [`["a", "b,c"]: 1`, `["a,b", "c"]: 1`]
}

test "numbers come first, by value, and then text, and then missing" {
  var numbers = Table(["route"])
  for text in ["10", "9", "1/2", "0.5", "missing"] { numbers.add_row([Number.parse(text)]) }
  texts = table_of([("a", 1), ("B", 1), ("", 1), ("9", 1), ("10", 1), (none, 1)])

  plan = by_route(row_count())
  groups = plan.run_by_group("tuesday", ["a", "b"], request => [
    sent_as_json(plan.work(request, "a", numbers)),
    sent_as_json(plan.work(request, "b", texts)),
  ])

  expect lines(groups) == [
    `[1/2]: 2`,
    `[9]: 1`,
    `[10]: 1`,
    `[""]: 1`,
    `["10"]: 1`,
    `["9"]: 1`,
    `["B"]: 1`,
    `["a"]: 1`,
    `[missing]: 2`,
  ]
}

test "text is compared exactly, and ordered by code point" {
  paths = ["\u{0}", "A", "a", "a ", "e\u{301}", "\u{e9}", "\u{ffff}", "\u{10000}"]
  table = table_of(paths.reversed().map(path => (some(path), some(1))))
  expect by_route(row_count()).run_by_group_on([table]).map(group => group.keys[0])
    == paths.map(path => KeyValue.text(path))
}

test "a group exists just if it has a row, even if its outputs are constant" {
  expect_answers(whole(7), rounds: 1, "7 7 7 7")
  expect split([], keys: [route()]).run_by_group_on(shards()).size == 4
  expect lines(split([("a", row_count())], keys: [whole(1)]).run_by_group_on(shards()))
    == ["[1]: 7"]

  plan = by_route(each(whole(7), rows_above(ms().mean()), ms().sum().overall()))
  expect plan.run_by_group_on(each([], [shards()[1]])).is_empty()
  expect plan.run_by_group("tuesday", [], _ => []).is_empty()
}

expect by_route(route().sum()).run_by_group_on(shards()) fails :text_column("route")
expect split([("a", ms().sum())]).run_by_group_on(shards()) fails :no_keys

fn run_with(plan: Plan, senders: [Str]) -> List<Group> {
  plan.run_by_group("tuesday", names, request => senders.map(name => reply(plan, request, name)))
}

test "each shard has to reply just once, even one with no groups" {
  plan = by_route(each(ms().mean(), whole(7)))
  expect run_with(plan, ["a", "c"]) fails :missing_shard("b")
  expect run_with(plan, ["a", "b", "c", "a"]) fails :doubled_shard("a")
  expect run_with(plan, ["a", "b", "c", "d"]) fails :unlisted_shard("d")
  expect plan.run_by_group("tuesday", ["a", "a"], _ => panic("asked")) fails :listed_twice("a")
}

test "a run fails if a shard replies from a plan with another key" {
  (plan, other) = (by_route(ms().mean()), split([("a", ms().mean())], keys: [ms()]))
  expect plan.run_by_group("tuesday", names, request => [
    reply(plan, request, "a"),
    reply(plan, request, "b"),
    reply(other, Request { ..request, plan: other.fingerprint }, "c"),
  ]) fails :wrong_reply
}

test "a run fails if a reply has a group twice" {
  plan = by_route(ms().mean())
  expect plan.run_by_group("tuesday", names, request => [
    json.decode<Reply>(json.encode(reply(plan, request, "a")).replace("/cart", "/home")),
    reply(plan, request, "b"),
    reply(plan, request, "c"),
  ]) fails json.Error { .. }
}

test "a run fails if a group comes or goes between rounds" {
  // The last of these sends nothing for each group, so it's the coordinator that notices.
  plan = by_route(
    each(
      rows_above(ms().mean()),
      rows_above(ms().mean()).overall(),
      rows_above(ms().mean().overall()).over(row_count()),
    )
  )
  (kept, new) = (visits_on("c")[..3], List<Visit>.filled(1, ("/new", 5)))
  expect run_with_change(plan, visits_on, visits_on("c")) succeeds
  expect run_with_change(plan, visits_on, visits_on("c") + new) fails :new_group([:text("/new")])
  expect run_with_change(plan, visits_on, kept) fails :lost_group([:text("/pay")])
  expect run_with_change(plan, visits_on, kept + new) fails :new_group([:text("/new")])
}

test "having had no groups is remembered too" {
  plan =
    by_route(each(rows_above(ms().mean()), rows_above(ms().mean().overall()).over(row_count())))
  expect plan.run_by_group("tuesday", ["a"], request => [
    plan.work(request, "a", table_of(if request.round == 0 { [] } else { [("/new", 5)] })),
  ]) fails :new_group([:text("/new")])
}
