// A state can grow with its rows, so it matters how often merging goes over it. These tests count
// that with a Merge, and so don't depend on a clock.
import shardsplit { Aggregate, Merge, Number, Plan, Reply, Request, split }
import ./helpers { shard, x }

fn one_row(_arguments: [Number]) -> List<Number> { [Number(1), Number(0)] }
fn cost(state: [Number]) -> Number? { state[1] }

// The state is how many rows it stands for, and what they've cost to merge.
fn metered_plan(take combine: fn(edit List<Number>, [Number])) -> Plan {
  merge = Merge { name: "meter", empty: [Number(0), Number(0)], of_row: one_row, combine }
  meter = Aggregate.mergeable("cost", merge, cost)
  split([("cost", meter.of([x()]))], [meter])
}

// This costs what appending one list to another would.
fn append(edit state: List<Number>, other: [Number]) {
  state = [state[0].plus(other[0]), state[1].plus(other[1]).plus(other[0])]
}

fn reply_of(request: Request, rows: u16) -> Reply {
  Reply {
    request: request.quote(),
    shards: Set.of(["a"]),
    partials: [:state([Number(rows), Number(0)])],
  }
}

// Starts from a total of so many rows, and merges each group of batches into it by one call.
fn cost_of_adding(rows_so_far: u16, groups: [List<u16>]) -> Number? {
  plan = metered_plan(append)
  plan.run("tuesday", ["a"], request => {
    var total = reply_of(request, rows_so_far)
    for group in groups {
      var replies: List<Reply> = [total]
      for rows in group { replies.push(reply_of(request, rows)) }
      total = plan.merge_batches(request, "a", replies)
    }

    [total]
  })["cost"]
}

test "the rows in a running total add nothing to the cost of merging more into it" (
  rows_so_far: u16,
  groups: List<List<u16>>,
) {
  expect cost_of_adding(rows_so_far, groups) == cost_of_adding(0, groups)
}

// This costs what adding two long fractions or uniting two sorted sets would.
fn rewrite(edit state: List<Number>, other: [Number]) {
  rows = state[0].plus(other[0])
  state = [rows, state[1].plus(other[1]).plus(rows)]
}

fn cost_per_row(shard_count: Size, rows_in_each: Size) -> Int {
  shards = List.filled(shard_count, shard(List.filled(rows_in_each, 0)))
  total = metered_plan(rewrite).run_on(shards)["cost"]?.to_int() else panic("a cost is whole")
  total / (shard_count * rows_in_each)
}

type RowCount = Int where 1 <= it <= 5000

// Merging everything into one total would cost each row about half the number of rows.
test "a row's share of the merging stays small, however the rows are divided" (
  rows: RowCount,
  shard_count: RowCount,
) {
  expect cost_per_row(shard_count, rows.ceil_div(shard_count)) <= 60
}

test "that holds for many rows on one shard, and for many shards of one row" {
  expect cost_per_row(1, 50_000) <= 60
  expect cost_per_row(50_000, 1) <= 60
}
