// Keeps ten of 100,000 groups, from a million rows. Each plan is timed against the same rows in 20
// groups, so the machine's speed doesn't matter.
import shardsplit { Formula, Group, Number, column, split }
import ./timing { Bound, exit_code, keeps_up, timed }
import ./workloads { grouped_tables, highest, row_count, through_json }

// Time that grew as rows times groups would be thousands of times longer.
const bound = Bound { times: 50, slack: 5s }

const shard_count = 10
const limit = 10

// The groups all have equally many rows, so the first ten are kept.
fn rest_in(groups: [Group], group_count: Size) -> Group {
  if groups.size != limit + 1 { panic("there are {groups.size} lines") }
  for key, group in groups[..limit] {
    if group.keys != [:number(Number(key))] { panic("the group {key} wasn't kept") }
  }

  if groups[limit].rest_of != group_count - limit { panic("the rest has the wrong groups") }
  groups[limit]
}

// `expected` has the rest's answers when there are 100,000 groups.
fn rest_keeps_up(name: Str, outputs: [(Str, Formula)], expected: [Int]) -> Bool {
  plan = split(outputs, [highest()], keys: [column("key")], limit: limit)
  times = [20, 100_000].map(group_count => {
    shards = grouped_tables(group_count, row_count / shard_count)
    timed(() => {
      answers = rest_in(through_json(plan, shards), group_count).answers.values()
      if group_count == 100_000 and answers != expected.map(whole => some(Number(whole))) {
        panic("the rest's answers are wrong")
      }
    })
  })

  keeps_up(name, times[1], times[0], bound)
}

fn main() -> u8 {
  ms = column("ms")
  totals = [("rows", shardsplit.row_count()), ("sum", ms.sum())]
  nested = [("above", ms.is_above(ms.mean()).count_true()), ("highest", highest().of([ms]))]
  results = [
    rest_keeps_up("A count and a sum", totals, [999_900, 499_954_499_550]),
    rest_keeps_up("Two rounds, and raw values", nested, [499_950, 999_999]),
  ]
  exit_code(results)
}
