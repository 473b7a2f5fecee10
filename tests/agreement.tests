// Compares plans with the model, on random formulas, rows, divisions and orders of merging.
import json
import random { Rng }
import shardsplit { Formula, Number, Plan, Reply, Request, Table }
import ./drawing { columns, merged_at_random, random_formula, random_value }
import ./examples
import ./fraction { Fraction }
import ./helpers { expect_no_waste }
import ./model

// Returns the number of rounds that the plan had.
fn expect_agreement(edit rng: Rng) -> Size {
  nesting = rng.below(3) + 1
  formulas = List.filled_by(3, _ => random_formula(edit rng, 2, nesting, is_per_row: false))
  outputs = [("0", formulas[0]), ("1", formulas[1]), ("2", formulas[2])]
  plan = shardsplit.split(outputs, examples.all())
  expect_no_waste(plan)

  // Everything that a shard is told, or replies with, goes through JSON.
  received = json.decode<List<(Text, Formula)>>(json.encode_deep(outputs))
  shards_plan =
    shardsplit.split(received.map(((name, formula)) => (name[..], formula)), examples.all())

  var shards = List.filled(rng.below(5) + 1, Table(["x", "y"])), rows = List<model.Row>()
  for _ in 0..rng.below(7) {
    values = columns.map(_ => random_value(edit rng))
    rows.push(Map.of_pairs([("x", values[0].map(Fraction.of)), ("y", values[1].map(Fraction.of))]))
    home = rng.below(shards.size)
    shards[home].add_row(values)
  }

  names = List<Text>.filled_by(shards.size, at => "{at}")
  answers = plan.run("tuesday", names, request => {
    asked = json.decode<Request>(json.encode(request))
    replies = List.filled_by(shards.size, at => {
      json.decode<Reply>(json.encode(shards_plan.work(asked, names[at], shards[at])))
    })

    merged_at_random(edit rng, plan, request, replies)
  })

  for at, formula in formulas {
    expect answers["{at}"].map(Fraction.of) == model.answer(formula, rows)
  }

  plan.rounds.size
}

test "a plan gives the original's answer however the rows are divided" (seed: u64) {
  var rng = random.new(seed)
  _ = expect_agreement(edit rng)
}

test "the same holds for a fixed sample, which has plans of one to three rounds" {
  set_time_limit(120s)
  var rng = random.new(1)
  round_counts = List.filled_by(2000, _ => expect_agreement(edit rng))
  expect [1, 2, 3].all(rounds => round_counts.count(count => count == rounds) >= 200)
}

test "it holds for shards that are large enough to be worked on by halves" {
  var rng = random.new(1), rows = List<model.Row>()
  var shards = List.filled(each(1, 3), Table(["x", "y"]))
  size = each(64, 65, 129, 300)
  for edit shard in shards {
    for _ in 0..size {
      (x, y) = (Number.fraction(rng.below(2000), 7), random_value(edit rng))
      rows.push(Map.of_pairs([("x", x.map(Fraction.of)), ("y", y.map(Fraction.of))]))
      shard.add_row([x, y])
    }
  }

  arguments = ["x", "y", "x"].map(name => shardsplit.column(name))
  formulas = examples.all().map(own => own.of(arguments[..own.arity]))
    + [Formula.aggregate(:sample_variance, arguments[0].over(arguments[1]))]
  for formula in formulas {
    answers = shardsplit.split([("a", formula)], examples.all()).run_on(shards)
    expect answers["a"].map(Fraction.of) == model.answer(formula, rows)
  }
}
