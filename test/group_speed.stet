// Runs a million rows in 100,000 groups, in each way that the rows can be divided and merged. Each
// way is timed against the same rows in 10 groups, so the machine's speed doesn't matter.
import json
import shardsplit {
  Aggregate, Formula, Group, Number, Plan, Reply, Request, RunError, Table, column, split,
}

const row_count = 1_000_000

// Each table holds consecutive rows.
fn tables(group_count: Size, rows_in_each: Size) -> List<Table> {
  List.filled_by(row_count / rows_in_each, table => {
    rows = List<List<Int>>.filled_by(rows_in_each, at => {
      ms = table * rows_in_each + at
      [ms % group_count, ms]
    })

    Table.of_ints(["key", "ms"], rows)
  })
}

fn last(sorted_rows: [List<Number>]) -> Number? { (try sorted_rows.last())[0] }

fn highest() -> Aggregate { Aggregate.raw("highest", last) }

fn make_plan(take maximum: Formula) -> Plan {
  ms = column("ms")
  outputs = [
    ("mean", ms.mean()),
    ("above", ms.is_above(ms.mean()).count_true()),
    ("overall", maximum.overall()),
  ]

  split(outputs, [highest()], keys: [column("key")])
}

fn check(groups: [Group], group_count: Size) {
  if groups.size != group_count { panic("there are {groups.size} groups") }
  for key, group in groups {
    is_right = group.keys == [:number(Number(key))]
      and group.answers["mean"] == Number(key + (row_count - group_count) / 2)
      and group.answers["above"] == Number(row_count / group_count / 2)
      and group.answers["overall"] == Number(row_count - 1)
    if not is_right { panic("the group {key} is wrong") }
  }
}

fn keeps_up(
  name: Str,
  maximum: Formula,
  rows_in_each: Size,
  run: fn(Plan, [Table]) -> List<Group> fails RunError | json.Error,
) -> Bool {
  plan = make_plan(maximum)
  times = [10, 100_000].map(group_count => {
    shards = tables(group_count, rows_in_each)
    start = Clock.monotonic()
    check(run(plan, shards), group_count)
    Clock.monotonic() - start
  })

  Console.print("{name} took {times[1]}, against {times[0]}")

  // Time that grew as rows times groups would be thousands of times longer.
  times[1] <= times[0] * 50 + 5s
}

fn through_json(plan: Plan, shards: [Table]) -> List<Group> {
  names = List<Text>.filled_by(shards.size, at => "server-{at}")
  plan.run_by_group("tuesday", names, request => {
    message = json.encode(request)
    List.filled_by(shards.size, at => {
      reply = plan.work(json.decode<Request>(message), names[at], shards[at])
      json.decode<Reply>(json.encode(reply))
    })
  })
}

fn with_running_total(plan: Plan, batches: [Table]) -> List<Group> {
  plan.run_by_group("tuesday", ["a"], request => {
    var total = plan.merge_batches(request, "a", [])
    for batch in batches {
      total = plan.merge_batches(request, "a", [total, plan.work(request, "a", batch)])
    }

    [total]
  })
}

fn main() -> u8 {
  (built_in, raw) = (column("ms").maximum(), highest().of([column("ms")]))
  results = [
    keeps_up("Ten shards through JSON", built_in, 100_000, through_json),
    keeps_up(
      "100,000 shards, and raw values",
      raw,
      10,
      (plan, shards) => plan.run_by_group_on(shards),
    ),
    keeps_up("A running total of 100,000 batches", built_in, 10, with_running_total),
  ]
  if results.has(false) { 1 } else { 0 }
}
