// What a shard replies to a plan with keys.
import json
import shardsplit { GroupValues, KeyValue, Number, Reply, Request, Table, split, whole }
import ./helpers { first_request }
import ./routes { by_route, limited, ms, route, rows_above, second_request, shards, table_of }

fn groups_in(reply: Reply) -> Text {
  json.parse(json.encode(reply)).at("groups").at("partials").json()
}

test "a shard replies for each group that it holds, and once for what's overall" {
  plan = by_route(ms().sum().over(ms().sum().overall()))
  reply = plan.work(first_request(plan), "a", shards()[0])
  expect reply.partials == [:reduced(Number(130))]
  expect groups_in(reply)
    == `[[[{"text":"/home"}],[{"reduced":"30"}]],[[{"text":"/cart"}],[{"reduced":"100"}]]]`
  expect json.decode<Reply>(json.encode(reply)) == reply
  expect groups_in(plan.work(first_request(plan), "b", each(shards()[1], Table([])))) == "[]"
}

test "a reply says nothing of the groups that its shard doesn't hold" {
  plan = by_route(rows_above(ms().mean()))
  request = json.decode<Request>(json.encode(second_request(plan, ["/home", "/pay"])))
  expect request == second_request(plan, ["/home", "/pay"])

  reply = plan.work(request, "a", table_of([("/home", 10), ("/home", 20)]))
  expect groups_in(reply) == `[[[{"text":"/home"}],[{"reduced":"1"}]]]`
  expect not json.encode(reply).contains("/pay")
}

test "a group that's in the rest uses the rest's values, and still replies for itself" {
  plan = limited(rows_above(ms().mean()), 1)
  values = Map<List<KeyValue>, List<Number?>>.of_pairs([
    ([:text("/home")], [Number(15)]),
    ([:text("/cart")], []),
    ([], [Number(5)]),
  ])

  sent = Request { ..first_request(plan), round: 1, groups: Frozen.of(GroupValues(values)) }
  request = json.decode<Request>(json.encode(sent))
  expect groups_in(plan.work(request, "a", table_of([("/home", 10), ("/cart", 10)])))
    == `[[[{"text":"/home"}],[{"reduced":"0"}]],[[{"text":"/cart"}],[{"reduced":"1"}]]]`
  expect plan.work(request, "a", table_of([("/new", 10)])) fails :new_group([:text("/new")])
  expect plan.work(
    second_request(plan, ["/home", "/cart"], []),
    "a",
    shards()[0],
  ) fails :wrong_request
}

test "a shard fails if it needs a group's value that wasn't sent" {
  plan = by_route(rows_above(ms().mean()))
  expect plan.work(second_request(plan, ["/home"]), "a", shards()[0]) fails :new_group([
    :text("/cart"),
  ])
}

test "a request has to have values for groups just if its round does, and as many" {
  plan = by_route(rows_above(ms().mean()))
  request = each(
    Request { ..first_request(plan), round: 1 },
    Request { ..second_request(plan, ["/home"]), round: 0 },
    second_request(plan, ["/home"], []),
    second_request(plan, ["/home"], [Number(1), Number(2)]),
  )
  expect plan.work(request, "a", table_of([("/home", 10)])) fails :wrong_request
}

test "a shard refuses a request from a plan with other keys" {
  other = split([("a", ms().sum())], keys: each([], [ms()], [route(), route()]))
  expect by_route(ms().sum()).work(first_request(other), "a", shards()[0]) fails :wrong_request
}

test "text can be a key, but can't be computed with, even for a key" {
  plan = each(
    by_route(route().sum()),
    split([], keys: [route().is_missing()]),
    split([], keys: [route(), route().or_else(whole(0))]),
  )
  expect plan.work(first_request(plan), "a", shards()[0]) fails :text_column("route")
  expect plan.work(first_request(plan), "b", shards()[1]) succeeds
}

test "a shard with rows needs its keys' columns, in a round that replies by group" {
  no_routes = Table.of_ints(["ms"], [[1]])
  plan = by_route(ms().mean())
  expect plan.work(first_request(plan), "a", no_routes) fails :missing_column("route")

  overall_first = by_route(rows_above(ms().mean().overall()))
  expect overall_first.work(first_request(overall_first), "a", no_routes).groups is none
}
