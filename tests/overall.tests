import json
import shardsplit { Formula, Group, Number, Table, column, row_count, split, whole }
import ./examples { median }
import ./helpers { x }
import ./routes { ms, shards }

test "without keys, the mark changes nothing" {
  plan = split([("mean", ms().mean().overall())])
  expect plan.run_on(shards())["mean"] == Number.fraction(280, 3)

  inner = each(ms().mean(), ms().sample_variance(), median().of([ms()]))
  plain = split([("a", ms().is_above(inner).count_true()), ("b", inner)], [median()])
  marked =
    split([("a", ms().is_above(inner.overall()).count_true().overall()), ("b", inner)], [median()])
  expect "{marked}" == "{plain}" and marked.fingerprint == plain.fingerprint
}

test "the mark survives a trip through JSON" {
  expect json.decode<Formula>(json.encode_deep(ms().sum().overall())) == ms().sum().overall()
}

expect split([("a", ms().overall())]) fails :not_aggregated("a", "ms")

// Each row is a key and then x.
fn by_key(take formula: Formula, rows: [List<Int>], limit: Int? = none) -> List<Group> {
  plan = split([("a", formula)], keys: [column("k")], limit: limit)
  plan.run_by_group_on([Table.of_ints(["k", "x"], rows)])
}

fn answers_in(groups: [Group]) -> List<Number?> { groups.map(group => group.answers["a"]) }

test "an overall aggregate of a group's total counts that total once for each row" {
  rows: List<List<Int>> = [[1, 10], [1, 20], [1, 30], [2, 100]]
  expect answers_in(by_key(x().sum().mean().overall(), rows)) == [Number(70), Number(70)]

  group_count = whole(1).over(row_count()).sum().overall()
  expect answers_in(by_key(x().sum().overall().over(group_count), rows)) == [Number(80), Number(80)]
}

test "a limit can change an overall aggregate, since the rest is one group" {
  rows: List<List<Int>> = [[1, 100], [1, 100], [2, 90], [3, 90], [4, 90], [5, 90]]
  share = x().sum().over(x().sum().maximum().overall())
  expect answers_in(by_key(share, rows))
    == [some(Number(1))] + List.filled(4, Number.fraction(9, 20))

  groups = by_key(share, rows, limit: 1)
  expect answers_in(groups) == [Number.fraction(5, 9), Number(1)]
  expect groups[0].keys == [:number(Number(1))] and groups[1].rest_of == 4
}
