// Every round has to count each listed shard exactly once, and nothing else.
import shardsplit { Number, Plan, Reply, Request, split }
import ./helpers { shard, x }

fn mean() -> Plan { split([("mean", x().mean())]) }

fn rows_on(name: Str) -> List<Int> {
  match name {
    "a" => [10]
    "b" => [20]
    "c" => [90]
    else => []
  }
}

fn replies(plan: Plan, request: Request, names: [Str]) -> List<Reply> {
  names.map(name => plan.work(request, shard(rows_on(name))))
}

test "one reply from each shard gives the mean" {
  plan = mean()
  expect plan.run("tuesday", request => replies(plan, request, ["a", "b", "c", "d"]))["mean"]
    == Number(40)
}

test "a run that has lost a reply fails" {
  plan = mean()
  expect plan.run("tuesday", request => replies(plan, request, ["a", "b", "d"])) fails _
}

test "a run that's given a reply twice fails" {
  plan = mean()
  expect plan.run("tuesday", request => replies(plan, request, ["a", "b", "c", "c", "d"])) fails _
}

test "a run that's given a reply to an earlier run fails" {
  plan = mean()
  var late = List<Reply>()
  _ = plan.run("monday", request => {
    late.push(plan.work(request, shard([0])))
    replies(plan, request, ["a", "b", "d"]) + late
  })

  expect plan.run(
    "tuesday",
    request => replies(plan, request, ["a", "b", "d"]) + late,
  ) fails :wrong_reply
}
