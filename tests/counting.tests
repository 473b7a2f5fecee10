// Every round has to count each listed shard exactly once, and nothing else.
import json
import shardsplit { Number, Plan, Reply, Request, split }
import ./helpers { shard, shown, x }

fn mean() -> Plan { split([("mean", x().mean())]) }

fn rows_on(name: Str) -> List<Int> {
  match name {
    "a" => [10]
    "b" => [20]
    "c" => [90]
    else => []
  }
}

fn replies(plan: Plan, request: Request, names: [Str]) -> List<Reply> {
  names.map(name => plan.work(request, name, shard(rows_on(name))))
}

fn first_request(plan: Plan) -> Request {
  Request { run: "tuesday", plan: plan.fingerprint, round: 0, values: [] }
}

// Merges these shards' replies, and sends the result through JSON.
fn merged(plan: Plan, request: Request, names: [Str]) -> Reply {
  json.decode<Reply>(json.encode(plan.merge(request, replies(plan, request, names))))
}

test "one reply from each shard gives the mean" {
  plan = mean()
  expect plan.run("tuesday", request => replies(plan, request, ["a", "b", "c", "d"]))["mean"]
    == Number(40)
}

test "a run that has lost a reply fails" {
  plan = mean()
  expect plan.run("tuesday", request => replies(plan, request, ["a", "b", "d"])) fails _
}

test "a run that's given a reply twice fails" {
  plan = mean()
  expect plan.run("tuesday", request => replies(plan, request, [
    "a", "b", "c", "c", "d",
  ])) fails :doubled_shard("c")
}

test "a run that's given a reply to an earlier run fails" {
  plan = mean()
  var late = List<Reply>()
  _ = plan.run("monday", request => {
    late.push(plan.work(request, "c", shard([0])))
    replies(plan, request, ["a", "b", "d"]) + late
  })

  expect plan.run(
    "tuesday",
    request => replies(plan, request, ["a", "b", "d"]) + late,
  ) fails :wrong_reply
}

test "a merged reply covers the shards of its parts, also after a trip through JSON" {
  plan = mean()
  expect merged(plan, first_request(plan), ["c", "a", "d"]).shards == Set.of(["a", "c", "d"])
  expect merged(plan, first_request(plan), []).shards.is_empty()
}

test "a shard is doubled even if one of its replies was merged with another's" {
  plan = mean()
  expect plan.run("tuesday", request => {
    [merged(plan, request, ["a", "c"])] + replies(plan, request, ["b", "c", "d"])
  }) fails :doubled_shard("c")
}

test "merging on the way refuses a doubled shard" {
  plan = mean()
  request = first_request(plan)
  parts: List<Reply> = [merged(plan, request, ["a", "c"]), merged(plan, request, ["b", "c"])]
  expect plan.merge(request, parts) fails :doubled_shard("c")
  expect merged(plan, request, ["d", "d"]) fails :doubled_shard("d")
}

test "a message that names a shard twice can't be read as naming it once" {
  plan = mean()
  message = json.encode(merged(plan, first_request(plan), ["a", "c"]))
  expect json.decode<Reply>(message.replace(`"a"`, `"c"`)) fails json.Error { .. }
}

test "a shard can merge its batches, and two shards can have the same rows" {
  plan = split([("count", x().count()), ("sum", x().sum()), ("mean", x().mean())])
  answers = plan.run("tuesday", request => {
    batches = [90, 30].map(row => plan.work(request, "c", shard([row])))
    [
      plan.work(request, "a", shard([10])),
      plan.work(request, "b", shard([10])),
      plan.merge_batches(request, "c", batches),
      plan.merge_batches(request, "d", []),
    ]
  })

  expect shown(answers) == "count=4 sum=140 mean=35"
}

test "another shard's rows, or another run's, can't pass as a batch" {
  plan = mean()
  request = first_request(plan)
  other = merged(plan, request, each<List<Str>>(["a"], ["c", "a"]))
  expect plan.merge_batches(request, "c", [other]) fails :unlisted_shard("a")

  late = plan.work(Request { ..request, run: "monday" }, "c", shard([0]))
  expect plan.merge_batches(request, "c", [late]) fails :wrong_reply
}
