import shardsplit { column, row_count, split, whole }
import ./helpers { rows_above_mean, x }

test "a mean is a count and a sum on the shards, and then a division" {
  plan = split([("mean", x().mean())])
  expect plan.steps == [:column("x"), :reduce(:count, 0), :reduce(:sum, 0), :binary(:divide, 2, 1)]
  expect plan.rounds
    == [shardsplit.Round { sent: [], per_row: [0], partials: [1, 2], finishing: [3] }]
  expect plan.outputs["mean"] == 3
}

test "counting the rows above the mean takes a second round, which is sent only the mean" {
  plan = split([("above", rows_above_mean()), ("mean", x().mean())])
  expect plan.rounds.map(round => round.sent) == [[], [plan.outputs["mean"]]]
  expect plan.rounds[1].partials == [plan.outputs["above"]]
}

test "an output that needs no second round is finished in the first" {
  plan = split([("above", rows_above_mean()), ("rows", row_count())])
  expect plan.rounds[0].partials.has(plan.outputs["rows"])
}

test "a value is sent again in each round that reads it" {
  deviation = x().minus(x().mean()).absolute()
  outliers = deviation.is_above(deviation.mean().times(whole(3))).count_true()
  limit = deviation.mean().times(whole(3))
  plan = split([("outliers", outliers), ("mean", x().mean()), ("limit", limit)])
  mean = plan.outputs["mean"]
  expect plan.rounds.map(round => round.sent) == [[], [mean], [mean, plan.outputs["limit"]]]
}

test "a formula of constants needs no rounds" {
  plan = split([("three", whole(1).plus(whole(2)))])
  expect plan.rounds.is_empty() and plan.constants == [0, 1, 2]
}

test "a column outside every aggregate is refused by name" {
  expect split([("odd", x().mean().minus(column("y")))]) fails :not_aggregated("odd", "y")
}

expect split([("a", row_count()), ("a", x().sum())]) fails :repeated_output("a")
