// A reply says which request it answers, without repeating the values that were sent.
import json
import random { Rng }
import shardsplit { Formula, Plan, Reply, Request, split }
import ./routes { ms, route, rows_above, table_of }

// The second round is sent two values for all the rows, and with a key, two for each group too.
fn counting_plan(has_key: Bool) -> Plan {
  outputs: List<(Str, Formula)> = [
    ("a", rows_above(ms().minimum())),
    ("b", rows_above(ms().maximum())),
    ("c", rows_above(ms().minimum().overall())),
    ("d", rows_above(ms().maximum().overall())),
  ]

  split(outputs, keys: if has_key { [route()] } else { [] })
}

// Takes the two values for all, then two for "/home" and two for "/cart".
fn request_with(plan: Plan, values: [Text?]) -> Request {
  var message = `{"run":"tuesday","plan":"` + plan.fingerprint + `","round":1`
  message.add(`,"values":` + json.encode(copy values[..2]))
  if not plan.keys.is_empty() {
    message.add(`,"groups":[[[{"text":"/home"}],` + json.encode(copy values[2..4]))
    message.add(`],[[{"text":"/cart"}],` + json.encode(copy values[4..]) + "]]")
  }

  json.decode<Request>(message + "\}")
}

// The row is below every value, so its counts are the same for any of them.
fn reply_to(plan: Plan, request: Request) -> Reply {
  plan.work(request, "a", table_of([("/home", 0)]))
}

fn random_values(edit rng: Rng) -> List<Text?> {
  List.filled_by(6, _ => {
    if rng.below(6) == 0 { return none }
    "{rng.below(9) + 1}/{"7".repeat(rng.below(500) + 1)}"
  })
}

test "a reply's size doesn't depend on the values that were sent" (seed: u64, has_key: Bool) {
  var rng = random.new(seed)
  plan = counting_plan(has_key)
  sizes = [List<Text?>.filled(6, "1"), random_values(edit rng)].map(values => {
    request = request_with(plan, values)
    reply = reply_to(plan, request)
    replies = [reply, plan.merge(request, [reply]), plan.merge(request, [])]
    replies.map(each_reply => json.encode(each_reply).size)
  })

  expect sizes[0] == sizes[1]
}

test "a reply is accepted just if its request sent the same values" (seed: u64, has_key: Bool) {
  var rng = random.new(seed)
  plan = counting_plan(has_key)
  values = random_values(edit rng)
  var changed = copy values
  at = rng.below(6)
  match rng.below(3) {
    0 => changed[at] = none
    1 => changed[at] = (values[at] else "1") + "1"
    else => changed.swap(at, rng.below(6))
  }

  (request, other) = (request_with(plan, values), request_with(plan, changed))
  reply = json.decode<Reply>(json.encode(reply_to(plan, other)))
  if json.encode(request) == json.encode(other) {
    expect plan.merge(request, [reply]) succeeds
  } else {
    expect plan.merge(request, [reply]) fails :wrong_reply
    expect plan.merge_batches(request, "a", [reply]) fails :wrong_reply
  }
}
