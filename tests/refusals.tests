// Each refusal is tried from both sides, and with what it should accept.
import shardsplit { Number, Partial, Plan, Reply, Request, Table, Values, split }
import ./examples { distinct, earliest, median }
import ./helpers { first_request, rows_above_mean, shard, x }

// Merges a reply that has these partial values, between two good ones.
fn merge_with(plan: Plan, take partials: List<Partial>) -> Reply {
  request = first_request(plan)
  (first, last) = (plan.work(request, "a", shard([1])), plan.work(request, "c", shard([1])))
  plan.merge(request, [
    first,
    Reply { request: request.quote(), shards: Set.of(["b"]), partials },
    last,
  ])
}

test "a reply has to have as many partial values as its round" {
  plan = split([("mean", x().mean())])
  one = Partial.reduced(Number(1))
  expect merge_with(plan, List.filled(2, one)) succeeds
  expect merge_with(plan, List.filled(each(0, 1, 3), one)) fails :wrong_reply
}

test "a request has to have as many values as its round is sent" {
  plan = split([("above", rows_above_mean())])
  (round, size) = (each(0..2), each(0..3))
  request = Request {
    run: "tuesday",
    plan: plan.fingerprint,
    round,
    values: Values(List.filled(size, some(Number(1)))),
  }

  // The first round is sent nothing, and the second is sent the mean.
  rows = shard(each([], [1]))
  if size == round {
    expect plan.work(request, "a", rows) succeeds and plan.merge(request, []) succeeds
  } else {
    expect plan.work(request, "a", rows) fails :wrong_request
    expect plan.merge(request, []) fails :wrong_request
  }
}

test "merging refuses another plan's request, even if the replies answer it" {
  (mine, theirs) = (split([("a", x().sum())]), split([("a", x().maximum())]))
  request = first_request(theirs)
  expect mine.merge(request, [theirs.work(request, "a", shard([1]))]) fails :wrong_request
}

test "each raw row has to have as many numbers as the aggregate has arguments" {
  plan = split([("first", earliest().of([x(), x()]))], [earliest()])
  pair = List.filled(2, Number(1))
  expect merge_with(plan, [:raw([pair, pair, pair])]) succeeds

  var rows = List.filled(3, pair)
  rows[each(0..3)] = List.filled(each(0, 1, 3), Number(1))
  expect merge_with(plan, [:raw(rows)]) fails :wrong_reply
}

test "a partial value has to be of its step's kind" {
  formulas = [x().sum(), distinct().of([x()]), median().of([x()])]
  partials: List<Partial> = [:reduced(Number(1)), :state([Number(1)]), :raw([[Number(1)]])]
  (asked, given) = (each(0..3), each(0..3))
  plan = split([("a", formulas[asked])], examples.all())
  if asked == given {
    expect merge_with(plan, [partials[given]]) succeeds
  } else {
    expect merge_with(plan, [partials[given]]) fails :wrong_reply
  }
}

test "an aggregate has to be given as many arguments as it takes" {
  expect split([("a", earliest().of([x(), x()]))], [earliest()]) succeeds

  size = each(0, 1, 3)
  expect split([("a", earliest().of(List.filled(size, x())))], [earliest()]) fails :wrong_arity(
    "earliest",
    2,
    size,
  )
}

test "a row has to have a value for each column" {
  var table = Table.of_ints(["x", "y"], [[1, 2]])
  size = each(0, 1, 3)
  expect table.add_row(List.filled(size, none)) fails :wrong_width(size, 2)
  expect table.rows.size == 1
}

fn reduced(text: Str) -> List<Partial> { [:reduced(Number.parse(text))] }

test "a count has to be whole, and not negative or missing" {
  plan = split([("count", x().count())])
  huge = "100000000000000000000"
  expect merge_with(plan, reduced(each("0", "3", huge))) succeeds
  expect merge_with(
    plan,
    reduced(each("missing", "-1", "-2", "1/2", "7/2", "-{huge}", "{huge}/3")),
  ) fails :wrong_reply
}

test "a sum can be any number, but can't be missing" {
  plan = split([("sum", x().sum())])
  expect merge_with(plan, reduced(each("0", "-2", "1/2"))) succeeds
  expect merge_with(plan, [:reduced(none)]) fails :wrong_reply
}

test "a minimum or a maximum can be any number, or missing" {
  plan = split([("a", each(x().minimum(), x().maximum()))])
  expect merge_with(plan, reduced(each("missing", "0", "-2", "1/2"))) succeeds
}

test "a run whose only reply is impossible has no answer" {
  plan = split([("mean", x().mean())])
  (count, sum) = each<(Number?, Number?)>((Number(2), none), (Number(-2), Number(6)))
  expect plan.run("tuesday", ["a"], request => [
    Reply {
      request: request.quote(),
      shards: Set.of(["a"]),
      partials: [:reduced(count), :reduced(sum)],
    },
  ]) fails :wrong_reply
}
