// Aggregates that a user might declare.
import shardsplit { Aggregate, Merge, Number }

pub fn all() -> List<Aggregate> {
  [median(), earliest(), distinct(), second_largest(), dot(), product(), volume()]
}

// Of two middle values, this is the higher.
pub fn median() -> Aggregate { Aggregate.raw("median", middle) }

fn middle(rows: [List<Number>]) -> Number? { (try rows.get(rows.size / 2))[0] }

// Takes a time and a value. It just picks the first row, and so relies on their being sorted.
pub fn earliest() -> Aggregate { Aggregate.raw("earliest", first_value, arity: 2) }

fn first_value(rows: [List<Number>]) -> Number? { (try rows.first())[1] }

// The state is the values that have been seen, in ascending order.
pub fn value_set() -> Merge {
  Merge { name: "value_set", empty: [], of_row: listed, combine: union }
}

pub fn listed(arguments: [Number]) -> List<Number> { copy arguments }

fn union(edit set: List<Number>, other: [Number]) {
  for value in other {
    at = set.partition_point(member => member.compare(value) < 0)
    if set.get(at) != value { set.insert(at, value) }
  }
}

pub fn distinct() -> Aggregate { Aggregate.mergeable("distinct", value_set(), size_of) }

fn size_of(set: [Number]) -> Number? { Number(set.size) }

pub fn second_largest() -> Aggregate {
  Aggregate.mergeable("second_largest", value_set(), next_to_last)
}

fn next_to_last(set: [Number]) -> Number? { try set.get(set.size - 2) }

fn sum_of_products() -> Merge {
  Merge { name: "products", empty: [Number(0)], of_row: multiplied, combine: add }
}

pub fn dot() -> Aggregate {
  Aggregate.mergeable("dot", sum_of_products(), only_item, arity: 2)
}

pub fn volume() -> Aggregate {
  Aggregate.mergeable("volume", sum_of_products(), only_item, arity: 3)
}

// This one's empty state isn't 0.
pub fn product() -> Aggregate {
  merge = Merge { name: "multiply", empty: [Number(1)], of_row: listed, combine: multiply }
  Aggregate.mergeable("product", merge, only_item)
}

fn multiplied(arguments: [Number]) -> List<Number> {
  var total: List<Number> = [Number(1)]
  for argument in arguments { multiply(edit total, [argument]) }
  total
}

fn multiply(edit total: List<Number>, other: [Number]) { total[0] = total[0].times(other[0]) }
fn add(edit total: List<Number>, other: [Number]) { total[0] = total[0].plus(other[0]) }
fn only_item(total: [Number]) -> Number? { total[0] }
