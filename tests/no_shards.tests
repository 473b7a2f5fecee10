// A reply that covers no shards stands for no rows, so it mustn't add anything to an answer.
import json
import shardsplit { Aggregate, Merge, Number, Plan, Reply, Request, split, whole }
import ./examples
import ./helpers { first_request, shard, x }

fn reply_of_a(plan: Plan, request: Request) -> Reply { plan.work(request, "a", shard([60, 100])) }

fn with_copy(plan: Plan, request: Request) -> List<Reply> {
  reply = reply_of_a(plan, request)
  [reply, Reply { ..reply, shards: Set() }]
}

test "a run refuses a copy of a reply that covers no shards" {
  plan = split([("sum", x().sum())])
  expect plan.run("tuesday", ["a"], request => with_copy(plan, request)) fails :wrong_reply
}

test "so does a run by group" {
  plan = split([("sum", x().sum())], keys: [x()])
  expect plan.run_by_group("tuesday", ["a"], request => with_copy(plan, request)) fails :wrong_reply
}

test "so does a merge, of replies or of batches" {
  plan = split([("sum", x().sum())], keys: each([], [x()]))
  request = first_request(plan)
  expect plan.merge(request, with_copy(plan, request)) fails :wrong_reply
  expect plan.merge_batches(request, "a", with_copy(plan, request)) fails :wrong_reply
}

test "the merge of no replies is accepted, and adds nothing" {
  plan = split([("sum", x().sum())])
  answers =
    plan.run("tuesday", ["a"], request => [reply_of_a(plan, request), plan.merge(request, [])])
  expect answers["sum"] == Number(160)
}

test "each kind of partial value has to be just what no rows give, wherever it is in the reply" {
  formulas = [
    x().count(),
    x().sum(),
    x().minimum(),
    x().maximum(),
    examples.median().of([x()]),
    examples.distinct().of([x()]),
    examples.product().of([x()]),
  ]

  names = List<Text>.filled_by(formulas.size, at => "{at}")
  plan = split(List.filled_by(names.size, at => (names[at][..], formulas[at])), examples.all())
  request = first_request(plan)
  var reply = json.decode<Reply>(json.encode(plan.merge(request, [])))
  expect plan.merge(request, [reply, reply]) == reply
  expect plan.merge_batches(request, "a", [reply]) == plan.work(request, "a", shard([]))

  // A row of 0 changes every one of them but the sum.
  at = each(0..formulas.size)
  reply.partials[at] = plan.work(request, "a", shard([Int(at == 1)])).partials[at]
  expect plan.merge(request, [reply]) fails :wrong_reply
  expect plan.merge_batches(request, "a", [reply]) fails :wrong_reply
}

test "it can't have a group, even one whose values are those of no rows" {
  plan = split([("a", each(whole(1), x().sum()))], keys: [x()])
  request = first_request(plan)
  reply = Reply { ..plan.work(request, "a", shard([0])), shards: Set() }
  expect plan.merge(request, [reply]) fails :wrong_reply
}

fn append(edit state: List<Number>, other: [Number]) { state.extend(other) }
fn no_answer(_state: [Number]) -> Number? { none }

test "a merge of such replies is accepted, even if combining empty states changes their form" {
  merge = Merge { name: "terms", empty: [Number(0)], of_row: examples.listed, combine: append }
  terms = Aggregate.mergeable("terms", merge, no_answer)
  plan = split([("a", terms.of([x()]))], [terms])
  request = first_request(plan)
  nothing = plan.merge(request, [])
  expect plan.merge(request, [plan.merge(request, [nothing, nothing])]) == nothing
}
