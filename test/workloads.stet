// The rows, and the ways to run a plan on them, that several scripts time.
import json
import shardsplit { Aggregate, Group, Number, Plan, Reply, Request, Table }

pub const row_count = 1_000_000

// Each table holds consecutive rows, whose keys go round the groups in turn.
pub fn grouped_tables(group_count: Size, rows_in_each: Size) -> List<Table> {
  List.filled_by(row_count / rows_in_each, table => {
    rows = List<List<Int>>.filled_by(rows_in_each, at => {
      ms = table * rows_in_each + at
      [ms % group_count, ms]
    })

    Table.of_ints(["key", "ms"], rows)
  })
}

fn last(sorted_rows: [List<Number>]) -> Number? { (try sorted_rows.last())[0] }

pub fn highest() -> Aggregate { Aggregate.raw("highest", last) }

pub fn through_json(plan: Plan, shards: [Table]) -> List<Group> {
  names = List<Text>.filled_by(shards.size, at => "server-{at}")
  plan.run_by_group("tuesday", names, request => {
    message = json.encode(request)
    List.filled_by(shards.size, at => {
      reply = plan.work(json.decode<Request>(message), names[at], shards[at])
      json.decode<Reply>(json.encode(reply))
    })
  })
}

// Makes the reply of the shard a, by merging its batches one at a time.
pub fn running_total(plan: Plan, request: Request, batches: [Table]) -> Reply {
  var total = plan.merge_batches(request, "a", [])
  for batch in batches {
    total = plan.merge_batches(request, "a", [total, plan.work(request, "a", batch)])
  }

  total
}

pub fn with_running_total(plan: Plan, batches: [Table]) -> List<Group> {
  plan.run_by_group("tuesday", ["a"], request => [running_total(plan, request, batches)])
}
