import json
import shardsplit { Formula, Number, Plan, Reply, Request, Values, column, row_count, split, whole }
import ./examples { distinct, median, second_largest }
import ./helpers { first_request, shard, x }

test "numbers travel as text, so that no JSON reader rounds them" {
  request = Request {
    run: "tuesday",
    plan: "f00d",
    round: 1,
    values: Values([Number.fraction(1, 3), none]),
  }

  expect json.encode(request) == `{"run":"tuesday","plan":"f00d","round":1,"values":["1/3",null]}`
  expect json.encode(Reply {
    request: request.quote(),
    shards: Set.of(["a"]),
    partials: [:reduced(Number(Int.max_value()))],
  })
    == `{"request":{"run":"tuesday","plan":"f00d","round":1,`
      + `"digest":"4ad11d9f820ddbea73547a6b06066b5e6c8b29b7bded136104872bea915f49a5"},`
      + `"shards":["a"],"partials":[{"reduced":"9223372036854775807"}]}`
}

expect json.encode_deep(x().mean()) == `{"aggregate":["mean",{"column":"x"}]}`
expect json.decode<Formula>(`{"constant":"1/0"}`) fails json.Error { .. }

// Returns the reply of a shard whose one row is 10, and whose JSON has `written` in place of that.
fn reply_with(plan: Plan, request: Request, name: Str, written: Str) -> Reply {
  message = json.encode(plan.work(request, name, shard([10])))
  expect message.contains(`"10"`)
  json.decode<Reply>(message.replace(`"10"`, json.quote(written)))
}

test "a partial value in a message is read as any other number is" {
  plan = split([("sum", x().sum())])
  answers = plan.run("tuesday", ["a", "b"], request => [
    reply_with(plan, request, "a", "1.5e2"),
    reply_with(plan, request, "b", "14/4"),
  ])

  expect answers["sum"] == Number.fraction(307, 2)
}

test "a key that two shards spell differently is one group" {
  plan = split([("rows", row_count())], keys: [x()])
  groups = plan.run_by_group("tuesday", ["a", "b"], request => [
    reply_with(plan, request, "a", "10"),
    reply_with(plan, request, "b", "1e1"),
  ])

  expect groups is [group]
    and group.keys == [:number(Number(10))]
    and group.answers["rows"] == Number(2)
}

test "fingerprints stay the same, so that machines with different releases can work together" {
  outputs = [("mean", x().mean())]
  expect split(outputs).fingerprint
    == "101e932d9c43fc8273286b5c05d9820e4a58d826fb4c28aaaec546828a0fc621"
  expect split(outputs, keys: [column("k")], limit: 2).fingerprint
    == "9527867a06338c4aa36d68d53ee1e2470aed2d7e85da782d3f3e8cd382801d3b"
}

test "a shard that was given other formulas refuses, though its replies would have fitted" {
  mine = split([("a", x().sum())])
  theirs = split([("a", each(x().maximum(), column("y").sum()))])
  expect mine.run("tuesday", ["a"], request => [
    theirs.work(request, "a", shard([1, 2])),
  ]) fails :wrong_request

  stray = theirs.work(first_request(theirs), "a", shard([]))
  expect mine.run("tuesday", ["a"], _ => [stray]) fails :wrong_reply
}

test "plans that differ in any one step have different fingerprints" {
  endings = [
    x().plus(whole(1)).sum(),
    x().plus(whole(2)).sum(),
    x().times(whole(2)).sum(),
    x().times(whole(2)).minimum(),
    x().minus(whole(2)).sum(),
    whole(2).minus(x()).sum(),
    x().negated().sum(),
    x().absolute().sum(),
    column("y").sum(),
    column("z").sum(),
    distinct().of([x()]),
    second_largest().of([x()]),
    median().of([x()]),
  ]

  // They all start with the same hundred steps.
  fingerprints = endings.map(
    ending => split([("same", nested(100).sum()), ("last", ending)], examples.all()).fingerprint
  )
  expect Set.of(fingerprints).size == endings.size
}

fn nested(operators: Size) -> Formula {
  var formula = x()
  for _ in 0..operators { formula = formula.plus(x()) }
  formula
}

test "a formula that's too deep for a JSON reader is refused when it's written" {
  expect json.decode<Formula>(json.encode_deep(nested(120))) == nested(120)
  expect json.encode_deep(nested(300)) fails TooDeep {}
}
