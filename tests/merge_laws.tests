import shardsplit { Merge, Number }
import ./examples { listed, value_set }

fn samples() -> List<List<Number>> { [1, 8, -3].map(value => [Number(value)]) }

test "a lawful Merge passes" (values: [Int; 4]) {
  expect value_set().check(values.map(value => [Number(value)])) succeeds
}

fn average(edit state: List<Number>, other: [Number]) {
  [b] = other else return
  state = if state is [a] { [a.plus(b).over(Number(2)) else panic("2 isn't 0")] } else { [b] }
}

test "averaging the averages is caught" {
  merge = Merge { name: "average", empty: [], of_row: listed, combine: average }
  expect merge.check(samples()) fails :grouping_matters(_, _, _)
}

fn append(edit state: List<Number>, other: [Number]) { state.extend(other) }

test "a state that remembers the order of its rows is caught" {
  merge = Merge { name: "list", empty: [], of_row: listed, combine: append }
  expect merge.check(samples()) fails :order_matters(_, _)
}

test "an empty state that an empty shard would add to the answer is caught" {
  expect Merge { ..value_set(), empty: [Number(0)] }.check(samples()) fails :empty_changes(_)
}

fn keep_first(edit _state: List<Number>, _other: [Number]) {}
fn keep_second(edit state: List<Number>, other: [Number]) { state = copy other }

test "an empty state that only changes nothing on one side is caught" {
  merge = Merge { ..value_set(), combine: keep_first }
  expect merge.check(samples()) fails :empty_changes(_)
  expect Merge { ..merge, combine: keep_second }.check(samples()) fails :empty_changes(_)
}

// This keeps the order of its rows, but only once there are too many for three rows to show it.
fn append_when_long(edit state: List<Number>, other: [Number]) {
  state.extend(other)
  if state.size <= 3 { state.sort_with((a, b) => a.compare(b) < 0) }
}

test "a fault that only shows in a state of several rows is caught" {
  merge = Merge { ..value_set(), combine: append_when_long }
  expect merge.check(samples()) fails :order_matters(_, _) | :grouping_matters(_, _, _)
}
