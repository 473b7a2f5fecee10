// Sums of fractions with long denominators, which aren't kept in lowest terms as they grow.
import big { Integer }
import json
import random { Rng }
import shardsplit { Formula, Number, Partial, Plan, Reply, Table, row_count, split }
import ./drawing { merged_at_random, pick, random_value }
import ./fraction { Fraction }
import ./helpers { first_request, shard, x }
import ./model

fn inverse_power(base: Int, power: Size) -> Number {
  Number(1).over(Number.from_integer(Integer.from_int(base).pow(power))) else panic("not 0")
}

// Most rows share the first denominator. The others are short, longer, or have nothing in common.
fn random_row(edit rng: Rng) -> Number? {
  (base, power) = pick(edit rng, [(6, 900), (6, 900), (6, 900), (6, 0), (6, 1400), (7, 900)])
  offset = Number.fraction(rng.below(3), rng.below(12) + 1) else panic("not 0")
  (try random_value(edit rng)).times(inverse_power(base, power)).plus(offset)
}

// Returns whether some shard replied with a sum that it hadn't put in lowest terms.
fn expect_agreement(edit rng: Rng) -> Bool {
  var shards = List.filled(rng.below(4) + 1, Table(["x"])), rows = List<model.Row>()
  for _ in 0..rng.below(12) {
    value = random_row(edit rng)
    rows.push(Map.of_pairs([("x", value.map(Fraction.of))]))
    home = rng.below(shards.size)
    shards[home].add_row([value])
  }

  deviation = x().minus(x().mean())
  outputs: List<(Str, Formula)> = [
    ("sum", x().sum()),
    ("range", x().maximum().minus(x().minimum())),
    ("zero", deviation.sum()),
    ("spread", deviation.absolute().mean()),
  ]

  plan = split(outputs)
  names = List<Text>.filled_by(shards.size, at => "{at}")
  var was_long = false
  answers = plan.run("tuesday", names, request => {
    replies = List.filled_by(shards.size, at => plan.work(request, names[at], shards[at]))
    expect json.decode<List<Reply>>(json.encode(replies)) == replies
    if replies.any(reply => reply.partials.any(partial => partial is :long_sum(_))) {
      was_long = true
    }

    merged_at_random(edit rng, plan, request, replies)
  })

  // The model's fractions are in lowest terms.
  for (name, formula) in outputs {
    expect answers[name].map(Fraction.of) == model.answer(formula, rows)
  }

  was_long
}

test "an answer is exact and in lowest terms, whichever denominators are added" (seed: u64) {
  var rng = random.new(seed)
  _ = expect_agreement(edit rng)
}

test "the same holds for a fixed sample, in which many replies have a long sum" {
  var rng = random.new(1)
  expect List.filled_by(100, _ => expect_agreement(edit rng)).count(was_long => was_long) >= 30
}

fn reply_for(plan: Plan, rows: [Int]) -> Reply { plan.work(first_request(plan), "a", shard(rows)) }

fn long_sum(text: Str) -> Partial {
  message = json.encode(reply_for(split([("a", x().sum())]), []))
  json.decode<Reply>(message.replace(`"reduced":"0"`, `"long_sum":` + json.quote(text))).partials[0]
}

test "a long sum can't be read without a positive denominator" {
  expect long_sum("-14/4") is :long_sum(sum) and sum.number() == Number.fraction(-7, 2)
  expect long_sum(each("14", "14/0", "14/-4", "1.5/2", "/4")) fails json.Error { .. }
}

// Runs a plan of one partial value, for which the second of two shards sends this.
fn answer_with(take formula: Formula, text: Str) -> Number? {
  plan = split([("a", formula)])
  plan.run("tuesday", ["a", "b"], _ => {
    reply = reply_for(plan, [3])
    [reply, Reply { ..reply, shards: Set.of(["b"]), partials: [long_sum(text)] }]
  })["a"]
}

test "a value in that form is checked and merged as the number that it is" {
  expect answer_with(x().sum(), "10/2") == Number(8)
  expect answer_with(x().maximum(), "10/2") == Number(5)
  expect answer_with(row_count(), "10/2") == Number(6)
  expect answer_with(row_count(), each("10/4", "-10/2")) fails :wrong_reply
}

test "a reply that covers no shards can't hide a value in that form" {
  plan = split([("a", x().sum())])
  reply = Reply { ..reply_for(plan, []), shards: Set(), partials: [long_sum("10/2")] }
  expect plan.merge(first_request(plan), [reply]) fails :wrong_reply
}
