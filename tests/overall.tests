import json
import shardsplit { Formula, Number, split }
import ./examples { median }
import ./routes { ms, shards }

test "without keys, the mark changes nothing" {
  plan = split([("mean", ms().mean().overall())])
  expect plan.run_on(shards())["mean"] == Number.fraction(280, 3)

  inner = each(ms().mean(), ms().sample_variance(), median().of([ms()]))
  plain = split([("a", ms().is_above(inner).count_true()), ("b", inner)], [median()])
  marked =
    split([("a", ms().is_above(inner.overall()).count_true().overall()), ("b", inner)], [median()])
  expect "{marked}" == "{plain}" and marked.fingerprint == plain.fingerprint
}

test "the mark survives a trip through JSON" {
  expect json.decode<Formula>(json.encode_deep(ms().sum().overall())) == ms().sum().overall()
}

expect split([("a", ms().overall())]) fails :not_aggregated("a", "ms")
