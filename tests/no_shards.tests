// A reply that covers no shards stands for no rows, so it mustn't add anything to an answer.
import shardsplit { Number, Plan, Reply, Request, split }
import ./helpers { shard, x }
import ./routes { first_request }

fn reply_of_a(plan: Plan, request: Request) -> Reply { plan.work(request, "a", shard([60, 100])) }

fn with_copy(plan: Plan, request: Request) -> List<Reply> {
  reply = reply_of_a(plan, request)
  [reply, Reply { ..reply, shards: Set() }]
}

test "a run refuses a copy of a reply that covers no shards" {
  plan = split([("sum", x().sum())])
  expect plan.run("tuesday", ["a"], request => with_copy(plan, request)) fails :wrong_reply
}

test "so does a run by group" {
  plan = split([("sum", x().sum())], keys: [x()])
  expect plan.run_by_group("tuesday", ["a"], request => with_copy(plan, request)) fails :wrong_reply
}

test "so does a merge, of replies or of batches" {
  plan = split([("sum", x().sum())], keys: each([], [x()]))
  request = first_request(plan)
  expect plan.merge(request, with_copy(plan, request)) fails :wrong_reply
  expect plan.merge_batches(request, "a", with_copy(plan, request)) fails :wrong_reply
}

test "the merge of no replies is accepted, and adds nothing" {
  plan = split([("sum", x().sum())])
  answers =
    plan.run("tuesday", ["a"], request => [reply_of_a(plan, request), plan.merge(request, [])])
  expect answers["sum"] == Number(160)
}
