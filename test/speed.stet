// Checks that the obvious way to use the package is about as fast as the most careful way, on a
// million rows. Both are timed here, so the machine's speed doesn't matter.
import random
import shardsplit { Aggregate, Number, Plan, Reply, Request, RunError, Table, column, split }
import ./timing { Bound, exit_code, keeps_up, timed }
import ./workloads { row_count, running_total }

const bound = Bound { times: 5, slack: 1s }

// Makes tables of whole numbers from 1 to a million.
fn random_tables(rows_in_each: Size) -> List<Table> {
  var rng = random.new(1)
  List.filled_by(row_count / rows_in_each, _ => {
    rows = List<List<Int>>.filled_by(rows_in_each, _ => [
      rng.below(1_000_000) + 1,
      rng.below(1_000_000) + 1,
    ])
    Table.of_ints(["x", "y"], rows)
  })
}

fn obvious_way_keeps_up(
  name: Str,
  obvious: fn() -> Map<Text, Number?> fails RunError,
  careful: fn() -> Map<Text, Number?> fails RunError,
) -> Bool {
  var expected = Map<Text, Number?>(), answers = Map<Text, Number?>()
  best = timed(() => expected = careful())
  time = timed(() => answers = obvious())
  if answers != expected { panic("the answers differ") }
  keeps_up(name, time, best, bound)
}

fn lowest(sorted_rows: [List<Number>]) -> Number? { (try sorted_rows.first())[0] }

fn raw_values_keep_up() -> Bool {
  raw = Aggregate.raw("lowest", lowest)
  plan = split([("lowest", raw.of([column("x")]))], [raw])
  batches = random_tables(1000)
  obvious_way_keeps_up(
    "Merging raw values a batch at a time",
    obvious: () => plan.run("tuesday", ["a"], request => [running_total(plan, request, batches)]),
    careful: () => plan.run_on(batches),
  )
}

fn merged_in_pairs(plan: Plan, request: Request, batches: [Table]) -> List<Reply> {
  var replies = batches.map(batch => plan.work(request, "a", batch))
  while replies.size > 1 {
    replies = replies.chunks(2).map(pair => plan.merge_batches(request, "a", pair))
  }

  replies
}

// The sum's denominator grows to about a million bits.
fn ratios_keep_up() -> Bool {
  plan = split([("rate", column("x").over(column("y")).mean())])
  (shards, batches) = (random_tables(row_count / 2), random_tables(50))
  obvious_way_keeps_up(
    "A mean of ratios",
    obvious: () => plan.run_on(shards),
    careful: () => plan.run("tuesday", ["a"], request => merged_in_pairs(plan, request, batches)),
  )
}

// Counting 50,000 shards costs little beside their work, even if a running total gathers their
// names one at a time.
fn many_shards_keep_up(is_total_first: Bool) -> Bool {
  plan = split([("mean", column("x").mean())])
  shards = random_tables(20)
  names = List<Text>.filled_by(shards.size, at => "server-{at}")
  obvious_way_keeps_up(
    "Counting many shards",
    obvious: () => plan.run("tuesday", names, request => {
      var total = plan.merge(request, [])
      for at, shard in shards {
        var pair: List<Reply> = [total, plan.work(request, names[at], shard)]
        if not is_total_first { pair.reverse() }
        total = plan.merge(request, pair)
      }

      [total]
    }),
    careful: () => plan.run_on(shards),
  )
}

fn main() -> u8 {
  results = [
    raw_values_keep_up(),
    ratios_keep_up(),
    many_shards_keep_up(is_total_first: true),
    many_shards_keep_up(is_total_first: false),
  ]
  exit_code(results)
}
