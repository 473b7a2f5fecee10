// Runs a million rows in 100,000 groups, in each way that the rows can be divided and merged. Each
// way is timed against the same rows in 10 groups, so the machine's speed doesn't matter.
import json
import shardsplit { Formula, Group, Number, Plan, RunError, Table, column, split }
import ./timing { Bound, exit_code, keeps_up, timed }
import ./workloads { grouped_tables, highest, row_count, through_json, with_running_total }

// Time that grew as rows times groups would be thousands of times longer.
const bound = Bound { times: 50, slack: 5s }

fn make_plan(take maximum: Formula) -> Plan {
  ms = column("ms")
  outputs = [
    ("mean", ms.mean()),
    ("above", ms.is_above(ms.mean()).count_true()),
    ("overall", maximum.overall()),
  ]

  split(outputs, [highest()], keys: [column("key")])
}

fn check(groups: [Group], group_count: Size) {
  if groups.size != group_count { panic("there are {groups.size} groups") }
  for key, group in groups {
    is_right = group.keys == [:number(Number(key))]
      and group.answers["mean"] == Number(key + (row_count - group_count) / 2)
      and group.answers["above"] == Number(row_count / group_count / 2)
      and group.answers["overall"] == Number(row_count - 1)
    if not is_right { panic("the group {key} is wrong") }
  }
}

fn groups_keep_up(
  name: Str,
  maximum: Formula,
  rows_in_each: Size,
  run: fn(Plan, [Table]) -> List<Group> fails RunError | json.Error,
) -> Bool {
  plan = make_plan(maximum)
  times = [10, 100_000].map(group_count => {
    shards = grouped_tables(group_count, rows_in_each)
    timed(() => check(run(plan, shards), group_count))
  })

  keeps_up(name, times[1], times[0], bound)
}

fn main() -> u8 {
  (built_in, raw) = (column("ms").maximum(), highest().of([column("ms")]))
  results = [
    groups_keep_up("Ten shards through JSON", built_in, 100_000, through_json),
    groups_keep_up(
      "100,000 shards, and raw values",
      raw,
      10,
      (plan, shards) => plan.run_by_group_on(shards),
    ),
    groups_keep_up("A running total of 100,000 batches", built_in, 10, with_running_total),
  ]
  exit_code(results)
}
