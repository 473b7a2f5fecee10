// A reply says which request it answers, without repeating the values that were sent.
import codec
import json
import random { Rng }
import sha256
import shardsplit { Formula, KeyValue, Number, Partial, Plan, Reply, Request, Round, split }
import ./helpers { first_request }
import ./routes { by_route, ms, route, rows_above, second_request, table_of }

// The second round is sent two values for all the rows, and with a key, two for each group too.
fn counting_plan(has_key: Bool) -> Plan {
  outputs: List<(Str, Formula)> = [
    ("a", rows_above(ms().minimum())),
    ("b", rows_above(ms().maximum())),
    ("c", rows_above(ms().minimum().overall())),
    ("d", rows_above(ms().maximum().overall())),
  ]

  split(outputs, keys: if has_key { [route()] } else { [] })
}

// Takes the two values for all, then two for "/home" and two for "/cart".
fn request_with(plan: Plan, values: [Text?]) -> Request {
  var message = `{"run":"tuesday","plan":"` + plan.fingerprint + `","round":1`
  message.add(`,"values":` + json.encode(copy values[..2]))
  if not plan.keys.is_empty() {
    message.add(`,"groups":[[[{"text":"/home"}],` + json.encode(copy values[2..4]))
    message.add(`],[[{"text":"/cart"}],` + json.encode(copy values[4..]) + "]]")
  }

  json.decode<Request>(message + "\}")
}

// The row is below every value, so its counts are the same for any of them.
fn reply_to(plan: Plan, request: Request) -> Reply {
  plan.work(request, "a", table_of([("/home", 0)]))
}

fn random_values(edit rng: Rng) -> List<Text?> {
  List.filled_by(6, _ => {
    if rng.below(6) == 0 { return none }
    "{rng.below(9) + 1}/{"7".repeat(rng.below(500) + 1)}"
  })
}

test "a reply's size doesn't depend on the values that were sent" (seed: u64, has_key: Bool) {
  var rng = random.new(seed)
  plan = counting_plan(has_key)
  sizes = [List<Text?>.filled(6, "1"), random_values(edit rng)].map(values => {
    request = request_with(plan, values)
    reply = reply_to(plan, request)
    replies = [reply, plan.merge(request, [reply]), plan.merge(request, [])]
    replies.map(each_reply => json.encode(each_reply).size)
  })

  expect sizes[0] == sizes[1]
}

test "a reply is accepted just if its request sent the same values" (seed: u64, has_key: Bool) {
  var rng = random.new(seed)
  plan = counting_plan(has_key)
  values = random_values(edit rng)
  var changed = copy values
  at = rng.below(6)
  match rng.below(3) {
    0 => changed[at] = none
    1 => changed[at] = (values[at] else "1") + "1"
    else => changed.swap(at, rng.below(6))
  }

  (request, other) = (request_with(plan, values), request_with(plan, changed))
  reply = json.decode<Reply>(json.encode(reply_to(plan, other)))
  if json.encode(request) == json.encode(other) {
    expect plan.merge(request, [reply]) succeeds
  } else {
    expect plan.merge(request, [reply]) fails :wrong_reply
    expect plan.merge_batches(request, "a", [reply]) fails :wrong_reply
  }
}

test "a reply that repeats the values, as replies once did, can't be read" {
  plan = counting_plan(each(false, true))
  request = each(first_request(plan), request_with(plan, List<Text?>.filled(6, "1")))
  message = json.encode(reply_to(plan, request))
  values = each("[]", `["1","1"]`, `["2","1"]`)
  old_form = message.replace(`"digest":"` + request.values.digest + `"`, `"values":` + values)
  expect json.decode<Reply>(old_form) fails json.Error { .. }
}

fn digest_in(message: Str, member: Str) -> Text {
  json.quote(codec.hex(sha256.sha256(json.parse(message).at(member).json())))
}

// Follows README.md, and calls nothing in the package. Every partial value is a count of 0.
fn foreign_reply(message: Str, round: Round) -> Text {
  request = json.parse(message)
  var reply = `{"request":{`
  for name in ["run", "plan", "round"] { reply.add("\"{name}\":{request.at(name).json()},") }
  reply.add(`"digest":` + digest_in(message, "values") + `},"shards":["a"]`)

  reply.add(`,"partials":` + zeros(round.partials.size))
  if round.replies_by_group {
    reply.add(`,"groups":{"digest":` + digest_in(message, "groups"))
    reply.add(`,"partials":[[[{"text":"/home"}],` + zeros(round.partials_by_group.size) + "]]\}")
  }

  reply + "\}"
}

fn zeros(count: Size) -> Text { "[" + List.filled(count, `{"reduced":"0"}`).join(",") + "]" }

test "a shard can make its reply from the request's JSON alone" (seed: u64, has_key: Bool) {
  var rng = random.new(seed)
  plan = counting_plan(has_key)
  request = request_with(plan, random_values(edit rng))
  reply = json.decode<Reply>(foreign_reply(json.encode(request), plan.rounds[1]))
  expect reply == reply_to(plan, request)
}

test "a key's text is written for the digest just as README.md says" {
  request = second_request(by_route(rows_above(ms().mean())), [
    "\"\\/\u{8}\t\n\u{c}\r\u{1f}\u{7f}\u{e9}\u{2028}",
  ])
  groups = `[[[{"text":"\"\\/\b\t\n\f\r\u001f` + "\u{7f}\u{e9}\u{2028}" + `"}],["15"]]]`
  expect json.encode(request).ends_with(`"groups":` + groups + "\}")
  expect request.groups?.digest == codec.hex(sha256.sha256(groups))
}

test "so are the other kinds of key and of partial value" {
  keys: List<KeyValue> = [:number(Number(7)), :missing]
  expect json.encode(keys) == `[{"number":"7"},"missing"]`

  partials: List<Partial> = [:reduced(none), :state([Number(1)]), :raw([[Number(1)], [Number(2)]])]
  reply = Reply { request: first_request(counting_plan(false)).quote(), shards: Set(), partials }
  expect json.encode(reply).ends_with(`[{"reduced":null},{"state":["1"]},{"raw":[["1"],["2"]]}]}`)
}
