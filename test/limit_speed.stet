// Keeps ten of 100,000 groups, from a million rows. Each plan is timed against the same rows in 20
// groups, so the machine's speed doesn't matter.
import json
import shardsplit { Aggregate, Formula, Group, Number, Plan, Reply, Request, Table, column, split }

const row_count = 1_000_000
const shard_count = 10
const limit = 10

// Each table holds consecutive rows.
fn tables(group_count: Size) -> List<Table> {
  rows_in_each = row_count / shard_count
  List.filled_by(shard_count, table => {
    rows = List<List<Int>>.filled_by(rows_in_each, at => {
      ms = table * rows_in_each + at
      [ms % group_count, ms]
    })

    Table.of_ints(["key", "ms"], rows)
  })
}

fn through_json(plan: Plan, shards: [Table]) -> List<Group> {
  names = List<Text>.filled_by(shards.size, at => "server-{at}")
  plan.run_by_group("tuesday", names, request => {
    message = json.encode(request)
    List.filled_by(shards.size, at => {
      reply = plan.work(json.decode<Request>(message), names[at], shards[at])
      json.decode<Reply>(json.encode(reply))
    })
  })
}

fn last(sorted_rows: [List<Number>]) -> Number? { (try sorted_rows.last())[0] }

fn highest() -> Aggregate { Aggregate.raw("highest", last) }

// The groups all have equally many rows, so the first ten are kept.
fn rest_in(groups: [Group], group_count: Size) -> Group {
  if groups.size != limit + 1 { panic("there are {groups.size} lines") }
  for key, group in groups[..limit] {
    if group.keys != [:number(Number(key))] { panic("the group {key} wasn't kept") }
  }

  if groups[limit].rest_of != group_count - limit { panic("the rest has the wrong groups") }
  groups[limit]
}

// `expected` has the rest's answers when there are 100,000 groups.
fn keeps_up(name: Str, outputs: [(Str, Formula)], expected: [Int]) -> Bool {
  plan = split(outputs, [highest()], keys: [column("key")], limit: limit)
  times = [20, 100_000].map(group_count => {
    shards = tables(group_count)
    start = Clock.monotonic()
    answers = rest_in(through_json(plan, shards), group_count).answers.values()
    if group_count == 100_000 and answers != expected.map(whole => some(Number(whole))) {
      panic("the rest's answers are wrong")
    }

    Clock.monotonic() - start
  })

  Console.print("{name} took {times[1]}, against {times[0]}")

  // Time that grew as rows times groups would be thousands of times longer.
  times[1] <= times[0] * 50 + 5s
}

fn main() -> u8 {
  ms = column("ms")
  totals = [("rows", shardsplit.row_count()), ("sum", ms.sum())]
  nested = [("above", ms.is_above(ms.mean()).count_true()), ("highest", highest().of([ms]))]
  results = [
    keeps_up("A count and a sum", totals, [999_900, 499_954_499_550]),
    keeps_up("Two rounds, and raw values", nested, [499_950, 999_999]),
  ]
  if results.has(false) { 1 } else { 0 }
}
