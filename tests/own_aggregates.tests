import shardsplit {
  Aggregate, Merge, Number, Partial, Reply, Request, Table, Values, column, split, whole,
}
import ./examples { distinct, earliest, median, product, second_largest, volume }
import ./helpers { first_request, shard, shown, x }

test "an aggregate with no way to merge is flagged, and isn't a median of medians" {
  plan = split([("median", median().of([x()])), ("mean", x().mean())], examples.all())
  expect plan.needs_raw_values() == ["median"]
  expect shown(plan.run_on([shard([1, 2, 9]), shard([]), shard([3, 4, 9]), shard([9])]))
    == "median=4 mean=37/7"
}

expect split([("variance", x().sample_variance())], examples.all()).needs_raw_values().is_empty()

test "it's flagged even deep inside another aggregate" {
  above = x().is_above(median().of([x()]).plus(whole(1))).count_true()
  plan = split([("above", above)], [median()])
  expect plan.needs_raw_values() == ["median"] and plan.rounds.size == 2
  expect shown(plan.run_on([shard([1, 9]), shard([3, 4, 2])])) == "above=1"
}

fn rows_seen(rows: [List<Number>]) -> Number? { Number(rows.size) }

test "two aggregates share one copy of the raw values, which has every row" {
  seen = Aggregate.raw("seen", rows_seen)
  plan = split([("median", median().of([x()])), ("seen", seen.of([x()]))], [median(), seen])
  expect plan.rounds[0].partials.size == 1 and plan.needs_raw_values() == ["median", "seen"]

  many = shard(List.filled_by(50_000, at => at))
  expect shown(plan.run_on([many, many])) == "median=25000 seen=100000"
}

test "a partial value of the wrong shape is refused" {
  plan = split([("a", each(median(), distinct()).of([x()]))], examples.all())
  request = first_request(plan)
  partial: Partial = each(:raw([[]]), :reduced(Number(1)))
  expect plan.merge(request, [
    Reply { request: request.quote(), shards: Set.of(["a"]), partials: [partial] },
  ]) fails :wrong_reply
}

expect split([("a", median().of([x()]))]) fails :unknown("median")
expect split([("a", earliest().of([x()]))], [earliest()]) fails :wrong_arity("earliest", 2, 1)
expect split([], [median(), Aggregate.raw("median", rows_seen)]) fails :declared_twice("median")
expect split([], [median(), median()]).rounds.is_empty()

test "aggregates with one Merge share its state, and need no raw values" {
  outputs = [("distinct", distinct().of([x()])), ("second", second_largest().of([x()]))]
  plan = split(outputs, examples.all())
  expect plan.rounds[0].partials.size == 1 and plan.needs_raw_values().is_empty()
  expect shown(plan.run_on([shard([5, 1, 5]), shard([]), shard([3, 1])])) == "distinct=3 second=3"
  expect shown(plan.run_on([])) == "distinct=0 second=missing"
}

test "a long state is merged whole" {
  plan = split([("distinct", distinct().of([x()]))], [distinct()])
  shards = [0, 2000].map(start => shard(List.filled_by(3000, at => start + at)))
  expect shown(plan.run_on(shards)) == "distinct=5000"
}

test "a state starts as its Merge's empty one" {
  plan = split([("product", product().of([x()]))], [product()])
  expect shown(plan.run_on([shard([9, 2]), shard([]), shard([5])])) == "product=90"
  expect shown(plan.run_on([])) == "product=1"
  expect shown(plan.run("tuesday", [], _ => [])) == "product=1"
}

test "a Merge is given all of its arguments" {
  plan = split([("volume", volume().of([x(), column("y"), column("z")]))], [volume()])
  shards = [[1, 2, 3], [4, 5, 6]].map(row => Table.of_ints(["x", "y", "z"], [row]))
  expect shown(plan.run_on(shards)) == "volume=126"
}

fn difference(pair: [Number]) -> List<Number> { [pair[0].minus(pair[1])] }
fn first(state: [Number]) -> Number? { try state.first() }

test "a Merge is given its arguments in the order that they were written" {
  gap = Aggregate.mergeable(
    "gap",
    Merge { ..examples.value_set(), of_row: difference },
    first,
    arity: 2,
  )
  plan = split([("up", gap.of([x(), whole(1)])), ("down", gap.of([whole(1), x()]))], [gap])
  expect shown(plan.run_on([shard([5])])) == "up=4 down=-4"
}

fn nothing(_state: [Number]) -> Number? { none }

test "two different Merges can't have one name, since their states would be taken for one" {
  other =
    Aggregate.mergeable("other", Merge { ..examples.value_set(), empty: [Number(0)] }, nothing)
  expect split([], [distinct(), other]) fails :declared_twice("value_set")
}
