// Every round has to count each listed shard exactly once, and nothing else.
import json
import shardsplit { Number, Plan, Reply, Request, RunError, Values, split, whole }
import ./helpers { first_request, rows_above_mean, shard, shown, x }

const listed: List<Text> = ["a", "b", "c", "d"]

fn mean() -> Plan { split([("mean", x().mean())]) }

fn rows_on(name: Str) -> List<Int> {
  match name {
    "a" => [10]
    "b" => [20]
    "c" => [90]
    else => []
  }
}

fn reply(plan: Plan, request: Request, name: Str) -> Reply {
  plan.work(request, name, shard(rows_on(name)))
}

fn replies(plan: Plan, request: Request, names: [Str]) -> List<Reply> {
  names.map(name => reply(plan, request, name))
}

// Merges these shards' replies, and sends the result through JSON.
fn merged(plan: Plan, request: Request, names: [Str]) -> Reply {
  json.decode<Reply>(json.encode(plan.merge(request, replies(plan, request, names))))
}

// Runs the mean, with a reply from each of these shards.
fn mean_from(names: [Str]) -> Number? {
  plan = mean()
  plan.run("tuesday", listed, request => replies(plan, request, names))["mean"]
}

test "one reply from each shard gives the mean, in any order and grouping" {
  expect mean_from(["a", "b", "c", "d"]) == Number(40)

  plan = mean()
  answers = plan.run("tuesday", listed, request => [
    reply(plan, request, "d"),
    merged(plan, request, ["c", "a"]),
    reply(plan, request, "b"),
  ])

  expect answers["mean"] == Number(40)
}

test "a run that has lost a reply fails, even if its shard has no rows" {
  expect mean_from(["a", "b", "d"]) fails :missing_shard("c")
  expect mean_from(["a", "b", "c"]) fails :missing_shard("d")
}

test "a run that's given a reply twice fails, even in place of another" {
  expect mean_from(["a", "b", "c", "c", "d"]) fails :doubled_shard("c")
  expect mean_from(["a", "c", "c", "d"]) fails :missing_shard("b") | :doubled_shard("c")
}

test "a run that's given a reply from a shard that isn't listed fails" {
  expect mean_from(["a", "b", "c", "d", "e"]) fails :unlisted_shard("e")
}

test "a run that's given a reply to an earlier run fails" {
  plan = mean()
  var late = List<Reply>()
  _ = plan.run("monday", listed, request => {
    late.push(plan.work(request, "c", shard([0])))
    replies(plan, request, ["a", "b", "d"]) + late
  })

  expect plan.run("tuesday", listed, request => {
    replies(plan, request, ["a", "b", "d"]) + late
  }) fails :wrong_reply
}

test "every round is checked, and none is asked after one that fails" {
  plan = split([("above", rows_above_mean())])
  expect shown(plan.run("tuesday", listed, request => replies(plan, request, ["a", "b", "c", "d"])))
    == "above=1"

  lost_in = each(0, 1)
  var asked = 0
  expect plan.run("tuesday", listed, request => {
    asked += 1
    replies(
      plan,
      request,
      ["a", "b", "c", "d"].filter(name => name != "c" or request.round != lost_in),
    )
  }) fails :missing_shard("c")

  expect asked == lost_in + 1
}

test "an empty list, with no replies, gives the answers of no rows" {
  plan = split([("count", x().count()), ("mean", x().mean())])
  expect shown(plan.run("tuesday", [], _ => [])) == "count=0 mean=missing"
  expect plan.run("tuesday", [], request => replies(plan, request, ["d"])) fails :unlisted_shard(
    "d"
  )
}

test "a list that names a shard twice is refused before anything is asked" {
  plan = split([("a", each(x().mean(), whole(1)))])
  expect plan.run("tuesday", ["a", "b", "a"], _ => panic("asked")) fails :listed_twice("a")
}

test "a merged reply covers the shards of its parts, also after a trip through JSON" {
  plan = mean()
  expect merged(plan, first_request(plan), ["c", "a", "d"]).shards == Set.of(["a", "c", "d"])
  expect merged(plan, first_request(plan), []).shards.is_empty()
}

test "a shard is doubled even if one of its replies was merged with another's" {
  plan = mean()
  expect plan.run("tuesday", listed, request => {
    [merged(plan, request, ["a", "c"])] + replies(plan, request, ["b", "c", "d"])
  }) fails :doubled_shard("c")
}

test "merging on the way refuses a doubled shard" {
  plan = mean()
  request = first_request(plan)
  parts: List<Reply> = [merged(plan, request, ["a", "c"]), merged(plan, request, ["b", "c"])]
  expect plan.merge(request, parts) fails :doubled_shard("c")
  expect merged(plan, request, ["d", "d"]) fails :doubled_shard("d")
}

test "a message that names a shard twice can't be read as naming it once" {
  plan = mean()
  message = json.encode(merged(plan, first_request(plan), ["a", "c"]))
  expect json.decode<Reply>(message.replace(`"a"`, `"c"`)) fails json.Error { .. }
}

test "a shard can merge its batches, and two shards can have the same rows" {
  plan = split([("count", x().count()), ("sum", x().sum()), ("mean", x().mean())])
  answers = plan.run("tuesday", listed, request => {
    batches = [90, 30].map(row => plan.work(request, "c", shard([row])))
    [
      plan.work(request, "a", shard([10])),
      plan.work(request, "b", shard([10])),
      plan.merge_batches(request, "c", batches),
      plan.merge_batches(request, "d", []),
    ]
  })

  expect shown(answers) == "count=4 sum=140 mean=35"
}

test "another shard's rows, or another run's, can't pass as a batch" {
  plan = mean()
  request = first_request(plan)
  other = merged(plan, request, each<List<Str>>(["a"], ["c", "a"]))
  expect plan.merge_batches(request, "c", [other]) fails :unlisted_shard("a")

  late = plan.work(Request { ..request, run: "monday" }, "c", shard([0]))
  expect plan.merge_batches(request, "c", [late]) fails :wrong_reply
}

test "only a merge of batches reports an unlisted shard ahead of a reply to another run" {
  plan = split([("sum", x().sum())])
  request = Request { ..first_request(plan), run: "new" }
  late = reply(plan, Request { ..request, run: "old" }, "b")
  expect plan.merge_batches(request, "a", [late]) fails :unlisted_shard("b")
  expect plan.merge(request, [late]) fails :wrong_reply
  expect plan.run("new", ["a"], _ => [late]) fails :wrong_reply
}

test "a doubled shard is reported ahead of an unlisted one, and that ahead of a missing one" {
  plan = split([("sum", x().sum())])
  expect plan.run("tuesday", ["a", "b"], request => {
    replies(plan, request, ["a", "c"])
  }) fails :unlisted_shard("c")

  expect plan.run("tuesday", ["a", "b"], request => {
    replies(plan, request, ["c", "a", "a"])
  }) fails :doubled_shard("a")
}

test "a name that's listed twice is reported ahead of a plan that has to be run by group" {
  plan = split([("sum", x().sum())], keys: [x()])
  expect plan.run("tuesday", ["a", "a"], _ => panic("asked")) fails :listed_twice("a")
  expect plan.run("tuesday", ["a"], _ => panic("asked")) fails :has_keys
}

test "an error says what went wrong, and with which shard" {
  expect "{RunError.missing_shard("b")}" == "no reply covers the shard b"
  expect "{RunError.doubled_shard("a")}" == "two replies cover the shard a"
  expect "{RunError.listed_twice("a")}" == "the shard a is listed twice"
  expect "{RunError.wrong_reply}" == "a reply doesn't answer this request"
}
