// Runs a plan of two rounds over a network that loses, repeats, delays and misdirects replies, and
// merges them on the way in any order and grouping.
import json
import random { Rng }
import shardsplit { Number, Plan, Reply, Request, RunError, split }
import ./helpers { rows_above_mean, shard, x }

data Server { name: Text, rows: List<Int> }

// A reply that reaches the coordinator. A late one answers the same round of an earlier run.
data Delivery { from: Server, is_late: Bool = false }

// These differ in ways that a careless comparison would overlook.
const names: List<Text> = ["", " ", "a", "A", "a ", "a,b", "b", "1", "01", "\u{e9}", "e\u{301}"]

fn random_servers(edit rng: Rng) -> List<Server> {
  var servers =
    names.map(name => Server { name, rows: List.filled_by(rng.below(3), _ => rng.below(4)) })

  rng.shuffle(edit servers)
  servers
}

// Half of the rounds go well, and the rest have one or two mishaps.
fn random_deliveries(edit rng: Rng, listed: [Server], others: [Server]) -> List<Delivery> {
  var deliveries = listed.map(server => Delivery { from: server })
  for _ in 0..rng.below(2) * (rng.below(2) + 1) {
    rng.shuffle(edit deliveries)
    if deliveries.is_empty() or rng.below(5) == 0 {
      deliveries.push(Delivery { from: others[rng.below(others.size)] })
      continue
    }

    match rng.below(4) {
      0 => _ = deliveries.pop()
      1 => deliveries.push(deliveries[0])
      2 => deliveries.push(Delivery { ..deliveries[0], is_late: true })
      else => deliveries[0].is_late = true
    }
  }

  deliveries
}

fn delivered(edit rng: Rng, plan: Plan, request: Request, deliveries: [Delivery]) -> List<Reply> {
  earlier = Request { ..request, run: ["monday", "Tuesday", "tuesday ", ""][rng.below(4)] }
  var replies = deliveries.map(delivery => {
    answered = if delivery.is_late { earlier } else { request }
    plan.work(answered, delivery.from.name, shard(delivery.from.rows))
  })

  for _ in 0..rng.below(4) {
    rng.shuffle(edit replies)
    group = replies.split_off(rng.below(replies.size + 1))
    replies.push(json.decode<Reply>(json.encode(plan.merge(request, group))))
  }

  rng.shuffle(edit replies)
  replies
}

fn times_from(name: Str, deliveries: [Delivery]) -> Int {
  deliveries.count(delivery => delivery.from.name == name)
}

fn is_sound(deliveries: [Delivery], listed: [Server]) -> Bool {
  deliveries.size == listed.size
    and listed.all(server => times_from(server.name, deliveries) == 1)
    and not deliveries.any(delivery => delivery.is_late)
}

fn is_true_of(error: RunError, deliveries: [Delivery], listed: [Server]) -> Bool {
  names_listed = listed.map(server => server.name)
  match error {
    :missing_shard(name) => names_listed.has(name) and times_from(name, deliveries) == 0
    :doubled_shard(name) => times_from(name, deliveries) > 1
    :unlisted_shard(name) => not names_listed.has(name) and times_from(name, deliveries) > 0
    :wrong_reply => deliveries.any(delivery => delivery.is_late)
    else => false
  }
}

// Returns the first round that went wrong, if any did.
fn expect_right_answer_or_refusal(edit rng: Rng) -> Int? {
  var listed = random_servers(edit rng)
  others = listed.split_off(rng.below(7))
  rounds = List.filled_by(2, _ => random_deliveries(edit rng, listed, others))
  spoiled = rounds.find_where(deliveries => not is_sound(deliveries, listed))

  plan = split([("sum", x().sum()), ("above", rows_above_mean())])
  var asked = 0
  answers = plan.run("tuesday", listed.map(server => server.name), request => {
    asked += 1
    delivered(edit rng, plan, request, rounds[request.round])
  }) catch RunError(error) {
    expect spoiled == asked - 1 and is_true_of(error, rounds[asked - 1], listed)
    return spoiled
  }

  rows = listed.flat_map(server => server.rows)
  expect spoiled is none
  expect answers["sum"] == Number(rows.sum())
  expect answers["above"] == Number(rows.count(row => row * rows.size > rows.sum()))
  none
}

test "a run answers, and rightly, just if every round has one reply from each shard" (seed: u64) {
  var rng = random.new(seed)
  _ = expect_right_answer_or_refusal(edit rng)
}

test "the same holds for a fixed sample, which goes wrong in either round or in neither" {
  var rng = random.new(1)
  outcomes = List.filled_by(2000, _ => expect_right_answer_or_refusal(edit rng))
  kinds: List<Int?> = [0, 1, none]
  expect kinds.all(kind => outcomes.count(outcome => outcome == kind) >= 300)
}
