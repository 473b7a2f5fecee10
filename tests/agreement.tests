// Compares plans with the model, on random formulas, rows, divisions and orders of merging.
import json
import random { Rng }
import shardsplit { Binary, Builtin, Formula, Number, Plan, Reply, Request, Table, Unary }
import ./examples
import ./fraction { Fraction }
import ./model

const columns: List<Text> = ["x", "y"]

fn pick<T: Copy + Owned>(edit rng: Rng, choices: [T]) -> T { choices[rng.below(choices.size)] }

// Most values are small, so that ties and zeros are common.
fn random_value(edit rng: Rng) -> Number? {
  match rng.below(12) {
    0 => none
    1 => Number(pick(edit rng, [Int.max_value(), Int.min_value(), 1 << 40]))
    2 | 3 => Number.fraction(rng.below(19) - 9, rng.below(6) + 1)
    else => Number(rng.below(7) - 2)
  }
}

// `nesting` limits how many aggregates are inside each other.
fn random_formula(edit rng: Rng, depth: Int, nesting: Int, is_per_row: Bool) -> Formula {
  kind = if depth == 0 { rng.below(3) } else { rng.below(9) }
  if kind == 0 and rng.below(2) == 0 { return :constant(random_value(edit rng)) }
  if kind <= 2 {
    if nesting == 0 or (is_per_row and kind != 2) { return :column(pick(edit rng, columns)) }
    if rng.below(3) == 0 {
      own = pick(edit rng, examples.all())
      return own.of(List.filled_by(own.arity, _ => random_formula(edit rng, 1, nesting - 1, true)))
    }

    argument = random_formula(edit rng, 2, nesting - 1, is_per_row: true)
    return :aggregate(pick(edit rng, Builtin.all), argument)
  }

  a = random_formula(edit rng, depth - 1, nesting, is_per_row)
  if kind == 3 { return :unary(pick(edit rng, Unary.all), a) }
  b = random_formula(edit rng, depth - 1, nesting, is_per_row)
  if kind == 4 {
    return :choice(a, b, random_formula(edit rng, depth - 1, nesting, is_per_row))
  }

  :binary(pick(edit rng, Binary.all), a, b)
}

fn merged_at_random(
  edit rng: Rng,
  plan: Plan,
  request: Request,
  take replies: List<Reply>,
) -> List<Reply> {
  for _ in 0..rng.below(4) {
    rng.shuffle(edit replies)
    group = replies.split_off(rng.below(replies.size + 1))
    replies.push(plan.merge(request, group))
  }

  replies
}

// A shard is sent, and computes, only what its round's partial values need.
fn expect_no_waste(plan: Plan) {
  for round in plan.rounds {
    inputs = (round.per_row + round.partials).flat_map(id => plan.steps[id].inputs())
    expect (round.sent + round.per_row).all(id => inputs.has(id))
  }
}

// Returns the number of rounds that the plan had.
fn expect_agreement(edit rng: Rng) -> Size {
  nesting = rng.below(3) + 1
  formulas = List.filled_by(3, _ => random_formula(edit rng, 2, nesting, is_per_row: false))
  outputs = [("0", formulas[0]), ("1", formulas[1]), ("2", formulas[2])]
  plan = shardsplit.split(outputs, examples.all())
  expect_no_waste(plan)

  // Everything that a shard is told, or replies with, goes through JSON.
  received = json.decode<List<(Text, Formula)>>(json.encode_deep(outputs))
  shards_plan =
    shardsplit.split(received.map(((name, formula)) => (name[..], formula)), examples.all())

  var shards = List.filled(rng.below(5) + 1, Table(["x", "y"])), rows = List<model.Row>()
  for _ in 0..rng.below(7) {
    values = columns.map(_ => random_value(edit rng))
    rows.push(Map.of_pairs([("x", values[0].map(Fraction.of)), ("y", values[1].map(Fraction.of))]))
    home = rng.below(shards.size)
    shards[home].add_row(values)
  }

  names = List<Text>.filled_by(shards.size, at => "{at}")
  answers = plan.run("tuesday", names, request => {
    asked = json.decode<Request>(json.encode(request))
    replies = List.filled_by(shards.size, at => {
      json.decode<Reply>(json.encode(shards_plan.work(asked, names[at], shards[at])))
    })

    merged_at_random(edit rng, plan, request, replies)
  })

  for at, formula in formulas {
    expect answers["{at}"].map(Fraction.of) == model.answer(formula, rows)
  }

  plan.rounds.size
}

test "a plan gives the original's answer however the rows are divided" (seed: u64) {
  var rng = random.new(seed)
  _ = expect_agreement(edit rng)
}

test "the same holds for a fixed sample, which has plans of one to three rounds" {
  set_time_limit(120s)
  var rng = random.new(1)
  round_counts = List.filled_by(2000, _ => expect_agreement(edit rng))
  expect [1, 2, 3].all(rounds => round_counts.count(count => count == rounds) >= 200)
}

test "it holds for shards that are large enough to be worked on by halves" {
  var rng = random.new(1), rows = List<model.Row>()
  var shards = List.filled(each(1, 3), Table(["x", "y"]))
  size = each(64, 65, 129, 300)
  for edit shard in shards {
    for _ in 0..size {
      (x, y) = (Number.fraction(rng.below(2000), 7), random_value(edit rng))
      rows.push(Map.of_pairs([("x", x.map(Fraction.of)), ("y", y.map(Fraction.of))]))
      shard.add_row([x, y])
    }
  }

  arguments = ["x", "y", "x"].map(name => shardsplit.column(name))
  formulas = examples.all().map(own => own.of(arguments[..own.arity]))
    + [Formula.aggregate(:sample_variance, arguments[0].over(arguments[1]))]
  for formula in formulas {
    answers = shardsplit.split([("a", formula)], examples.all()).run_on(shards)
    expect answers["a"].map(Fraction.of) == model.answer(formula, rows)
  }
}
