import shardsplit { Formula, Round, column, row_count, split, whole }
import ./examples { median }
import ./routes { by_route, ms, route, rows_above, shards }

test "a plan shows its keys, and which partial values are for each group" {
  plan = by_route(ms().sum().over(ms().sum().overall()))
  expect plan.keys == [0]
  expect plan.steps
    == [:column("route"), :column("ms"), :reduce(:sum, 1), :reduce(:sum, 1), :binary(:divide, 2, 3)]
  expect plan.rounds == [
    Round {
      sent: [],
      per_row: [1],
      partials: [3],
      finishing: [],
      partials_by_group: [2],
      finishing_by_group: [4],
      replies_by_group: true,
    },
  ]
}

test "a value is sent back for each group unless it's overall" {
  (own, overall) = (ms().mean(), ms().mean().overall())
  outputs = [("own", own), ("overall", overall), ("a", rows_above(own.plus(ms()).plus(overall)))]
  plan = split(outputs, keys: [route()])
  expect plan.rounds.map(round => round.sent_by_group) == [[], [plan.outputs["own"]]]
  expect plan.rounds.map(round => round.sent) == [[], [plan.outputs["overall"]]]
}

test "the mark reaches each outermost aggregate, and none inside those" {
  plan = by_route(rows_above(ms().mean()).over(row_count()).overall())
  expect plan.rounds.map(round => round.partials.size) == [1, 1]
  expect plan.rounds.map(round => round.partials_by_group.size) == [2, 0]
}

test "outputs share partial values, if both are by group or both are overall" {
  formulas = [ms().mean(), ms().sum(), ms().sample_variance()]
  outputs = [("a", formulas[0]), ("b", formulas[1]), ("c", formulas[2])]
  marked = [("d", formulas[0].overall()), ("e", formulas[1].overall())]
  round = split(outputs[..] + marked, keys: [route()]).rounds[0]
  expect round.partials_by_group.size == 3 and round.partials.size == 2
}

fn replies_by_group(take formula: Formula) -> List<Bool> {
  by_route(formula).rounds.map(round => round.replies_by_group)
}

test "a round replies by group only if it has to, and constants need one round" {
  expect replies_by_group(rows_above(ms().mean())) == [true, true]
  expect replies_by_group(rows_above(ms().mean().overall())) == [false, true]
  expect replies_by_group(rows_above(ms().mean()).overall()) == [true, true]
  expect replies_by_group(rows_above(ms().mean().overall()).overall()) == [true, false]
  expect replies_by_group(whole(7)) == [true]
}

test "a key can't have an aggregate in it" {
  key = each(ms().minus(ms().mean()), row_count(), ms().sum().overall(), median().of([ms()]))
  expect split([], [median()], keys: [route(), key]) fails :aggregate_in_key(1)
}

test "a column has to be inside an aggregate, even if it's a key" {
  expect by_route(route()) fails :not_aggregated("a", "route")
}

test "plans that differ only in their keys or their marks have different fingerprints" {
  (x, y) = (column("x"), column("y"))
  key_lists: List<List<Formula>> = [[], [x], [y], [x, y], [y, x], [x, x], [x, y, x], [x, y, y]]
  var fingerprints = Set<Text>()
  for keys in key_lists {
    expect fingerprints.add(split([("a", x.sum())], keys: keys).fingerprint)
    if not keys.is_empty() {
      expect fingerprints.add(split([("a", x.sum().overall())], keys: keys).fingerprint)
    }
  }
}

test "a printed plan shows its keys, and says how many there are of each value" {
  outputs = [
    ("a", rows_above(ms().mean()).overall()),
    ("b", ms().minus(ms().sum().overall()).sum()),
  ]
  expect "{split(outputs, keys: [route(), ms().is_above(whole(50))])}" == """
    Keys: route, #3
      For each row
        #3 = 50 < ms
    Round 1
      Each shard replies with, one for all
        #12 = sum(ms), merged by adding
      Each shard replies with, one for each group
        #4 = count(ms), merged by adding
        #5 = sum(ms), merged by adding
      Once merged, one for each group
        #6 = #5 / #4
    Round 2
      Sent back to the shards, one for all: #12
      Sent back to the shards, one for each group: #6
      For each row
        #7 = #6 < ms
        #10 = if #7 then 1 else missing
        #13 = ms - #12
      Each shard replies with, one for all
        #11 = count(#10), merged by adding
      Each shard replies with, one for each group
        #14 = sum(#13), merged by adding
    Outputs
      a = #11
      b = #14
    """

  expect "{by_route(whole(7))}" == """
    Keys: route
    Round 1
      Each shard replies with the keys of its groups
    Outputs
      a = 7
    """
}

expect by_route(ms().sum()).run_on(shards()) fails :has_keys
