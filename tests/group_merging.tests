// Merging replies that have groups, and refusing those that can't be right.
import json
import shardsplit { GroupPartials, KeyValue, Number, Partial, Plan, Reply, Request, split }
import ./examples { median }
import ./helpers { first_request }
import ./routes { by_route, ms, rows_above, second_request, shards, table_of, visits_on }

fn mean() -> Plan { by_route(ms().mean()) }

test "merged replies are those of one shard with all their rows" {
  plan = by_route(ms().mean().over(ms().maximum().overall()))
  request = first_request(plan)
  batches = visits_on("c").map(visit => plan.work(request, "c", table_of([visit])))
  merged = plan.merge(request, [
    plan.work(request, "b", shards()[1]),
    plan.merge_batches(request, "c", batches),
    plan.work(request, "a", shards()[0]),
  ])

  together = plan.work(request, "all", table_of(visits_on("a") + visits_on("c")))
  expect merged == Reply { ..together, shards: Set.of(["a", "b", "c"]) }
  expect json.decode<Reply>(json.encode(merged)) == merged
}

test "merging nothing gives a reply with no groups, which is accepted" {
  plan = by_route(rows_above(ms().mean()))
  request = second_request(plan, ["/home"])
  nothing = plan.merge_batches(request, "b", [])
  expect nothing == plan.work(request, "b", table_of([]))
  expect plan.merge(request, [nothing, plan.merge(request, [])]) == nothing
}

// Merges a reply that has this group after a good one, at any place among good replies.
fn merge_with(
  plan: Plan,
  take keys: List<KeyValue>,
  take partials: List<Partial>,
  at: Size,
) -> Reply {
  request = first_request(plan)
  var groups = plan.work(request, "b", table_of([("/help", 1)])).groups?.partials else panic("none")
  groups[keys] = partials

  var replies = ["a", "c"].map(name => plan.work(request, name, table_of(visits_on(name))))
  odd = Reply {
    request: request.quote(),
    shards: Set.of(["b"]),
    partials: [],
    groups: Box.of(GroupPartials(none, groups)),
  }

  replies.insert(at, odd)
  plan.merge(request, replies)
}

fn reduced(texts: [Str]) -> List<Partial> { texts.map(text => :reduced(Number.parse(text))) }

test "each group has to have as many keys as the plan" {
  (size, at) = (each(0..3), each(0..3))
  keys = List.filled(size, KeyValue.missing)
  if size == 1 {
    expect merge_with(mean(), keys, reduced(["1", "5"]), at) succeeds
  } else {
    expect merge_with(mean(), keys, reduced(["1", "5"]), at) fails :wrong_reply
  }
}

test "each group has to have a possible count and sum, and nothing more" {
  (keys, at) = (each<List<KeyValue>>([:text("/home")], [:text("/new")]), each(0..3))
  expect merge_with(mean(), keys, reduced(["2", "-1/2"]), at) succeeds

  values: List<Str> =
    each(["-1", "5"], ["1/2", "5"], ["missing", "5"], ["1", "missing"], ["1"], ["1", "5", "5"])
  expect merge_with(mean(), keys, reduced(values), at) fails :wrong_reply
}

test "a group's partial value has to be of its step's kind and width" {
  plan = by_route(median().of([ms()]))
  expect merge_with(plan, [:missing], [:raw([[Number(1)]])], 1) succeeds

  partial: Partial = each(:raw([[]]), :state([]), :reduced(Number(1)))
  expect merge_with(plan, [:missing], [partial], 1) fails :wrong_reply
}

test "a reply has to have groups just if its round replies by group" {
  plan = mean()
  request = first_request(plan)
  reply = plan.work(request, "a", shards()[0])
  expect plan.merge(request, [Reply { ..reply, groups: none }]) fails :wrong_reply

  keyless = split([("a", ms().mean())])
  plain = keyless.work(first_request(keyless), "a", shards()[0])
  expect keyless.merge(first_request(keyless), [
    Reply { ..plain, groups: reply.groups },
  ]) fails :wrong_reply
}

test "a reply to a request with other values for the groups is refused" {
  plan = by_route(rows_above(ms().mean()))
  request = second_request(plan, ["/home"])
  other = each(second_request(plan, ["/home"], [Number(16)]), second_request(plan, ["/home", "/"]))
  reply = plan.work(json.decode<Request>(json.encode(other)), "a", table_of([("/home", 10)]))
  expect plan.merge(other, [reply]) succeeds
  expect plan.merge(request, [reply]) fails :wrong_reply
}

test "a message that has a group twice can't be read, even if it's spelled another way" {
  plan = split([], keys: [ms()])
  message = json.encode(plan.work(first_request(plan), "a", shards()[0]))
  expect json.decode<Reply>(message.replace(`"20"`, `"30"`)) succeeds
  expect json.decode<Reply>(message.replace(`"20"`, each(`"10"`, `"20/2"`))) fails json.Error { .. }
}

test "groups that one plan has merged are still checked by another, and after JSON" {
  (sums, counts) = (by_route(ms().sum()), by_route(ms().count()))
  request = first_request(sums)
  merged = sums.merge(request, [sums.work(request, "a", table_of([("/home", -1)]))])
  other = each(counts, split([("a", ms().sum())], keys: [ms(), ms()]))
  expect other.merge(first_request(other), [
    Reply { ..merged, request: first_request(other).quote() },
  ]) fails :wrong_reply

  message = json.encode(merged)
  expect message.ends_with(`"groups":{"partials":[[[{"text":"/home"}],[{"reduced":"-1"}]]]}}`)
  forged =
    message.replace(`"-1"}]]]`, `null}]]],"checked":{"key_count":1,"steps":[{"reduce":["sum",1]}]}`)
  expect sums.merge(request, [json.decode<Reply>(forged)]) fails :wrong_reply
}
