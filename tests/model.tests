// What a formula means, worked out directly on all the rows in one place. It shares no arithmetic
// and no rewriting with the package.
import shardsplit { Binary, Builtin, Formula, Unary }
import ./fraction { Fraction }

pub type Row = Map<Text, Fraction?>

pub type Cell = number(Fraction) | text(List<Char>) | missing

// A row, and the keys that it has.
pub data Keyed { keys: List<Cell>, row: Row }

pub fn answer(formula: Formula, rows: [Row]) -> Fraction? {
  group_answer(formula, [], rows.map(row => Keyed { keys: [], row }))
}

pub fn group_answer(formula: Formula, keys: [Cell], rows: [Keyed]) -> Fraction? {
  value(formula, Keyed { keys, row: Row() }, rows)
}

pub fn key(formula: Formula, row: Row) -> Cell {
  :number(value(formula, Keyed { keys: [], row }, []) else return :missing)
}

// The keys that some row has, in order.
pub fn groups(rows: [Keyed]) -> List<List<Cell>> {
  var found = List<List<Cell>>()
  for row in rows { found.push_unique(row.keys) }

  // A cell's rank is the number of cells, in any row, that are before it.
  cells = rows.flat_map(row => row.keys)
  found.sorted_by(keys => keys.map(cell => cells.count(other => is_before(other, cell))))
}

// The groups that a limit keeps, in order. One is kept unless that many others have more rows, or
// have equally many and come earlier.
pub fn kept_groups(rows: [Keyed], limit: Int) -> List<List<Cell>> {
  all = groups(rows)
  sizes = all.map(keys => rows.count(row => row.keys == keys))
  var kept = List<List<Cell>>()
  for at, size in sizes {
    ahead = sizes.count(other => other > size) + sizes[..at].count(other => other == size)
    if ahead < limit { kept.push(all[at]) }
  }

  kept
}

// The rows of all the other groups form one more, which has no keys.
pub fn with_rest(rows: [Keyed], kept: [List<Cell>]) -> List<Keyed> {
  rows.map(row => if kept.has(row.keys) { row } else { Keyed { ..row, keys: [] } })
}

fn is_before(a: Cell, b: Cell) -> Bool {
  match a {
    :number(x) => if b is :number(y) { x.compare(y) < 0 } else { true }
    :text(x) => if b is :text(y) { x < y } else { b is :missing }
    :missing => false
  }
}

fn value(formula: Formula, at: Keyed, rows: [Keyed], is_overall: Bool = false) -> Fraction? {
  match formula {
    :constant(number) => number.map(Fraction.of)
    :column(name) => at.row[name]
    :unary(operator, a) => unary(operator, value(a, at, rows, is_overall))
    :binary(operator, a, b) =>
      binary(operator, value(a, at, rows, is_overall), value(b, at, rows, is_overall))
    :choice(condition, a, b) => {
      chosen = if is_true(value(condition, at, rows, is_overall)) { a } else { b }
      value(chosen, at, rows, is_overall)
    }
    :aggregate(builtin, a) =>
      aggregate(builtin, scope(at, rows, is_overall).filter_map(other => value(a, other, rows)))
    :own(name, arguments) => {
      lists =
        scope(at, rows, is_overall).map(other => arguments.filter_map(a => value(a, other, rows)))
      own(name, lists.filter(list => list.size == arguments.size))
    }
    :over_all_rows(a) => value(a, at, rows, is_overall: true)
  }
}

// The rows that an aggregate is over.
fn scope(at: Keyed, rows: [Keyed], is_overall: Bool) -> List<Keyed> {
  rows.filter(other => is_overall or other.keys == at.keys)
}

fn is_true(a: Fraction?) -> Bool { a is not none and a != Fraction(0) }
fn is_false(a: Fraction?) -> Bool { a == Fraction(0) }

fn bit(holds: Bool) -> Fraction? {
  Fraction(if holds { 1 } else { 0 })
}

fn unary(operator: Unary, a: Fraction?) -> Fraction? {
  match operator {
    :negate => Fraction(0).minus(try a)
    :absolute => (try a).times(Fraction((try a).compare(Fraction(0))))
    :is_false => bit((try a) == Fraction(0))
    :is_missing => bit(a is none)
  }
}

fn binary(operator: Binary, a: Fraction?, b: Fraction?) -> Fraction? {
  match operator {
    :add => (try a).plus(try b)
    :subtract => (try a).minus(try b)
    :multiply => (try a).times(try b)
    :divide => (try a).over(try b)
    :below => bit((try a).compare(try b) == -1)
    :at_most => bit((try a).compare(try b) != 1)
    :equal => bit((try a) == (try b))
    :both if is_true(a) and is_true(b) => bit(true)
    :both => if is_false(a) or is_false(b) { bit(false) } else { none }
    :either if is_false(a) and is_false(b) => bit(false)
    :either => if is_true(a) or is_true(b) { bit(true) } else { none }
    :or_else => if a is none { b } else { a }
  }
}

fn aggregate(builtin: Builtin, values: [Fraction]) -> Fraction? {
  match builtin {
    :count => Fraction(values.size)
    :sum => total(values)
    :minimum => try values.first_where(a => values.all(b => a.compare(b) <= 0))
    :maximum => try values.first_where(a => values.all(b => a.compare(b) >= 0))
    :mean => mean(values)
    :population_variance => mean(try squared_deviations(values))
    :sample_variance => total(try squared_deviations(values)).over(Fraction(values.size - 1))
  }
}

// These are the aggregates that examples.tests declares.
fn own(name: Str, rows: [List<Fraction>]) -> Fraction? {
  firsts = rows.map(row => row[0])
  match name {
    "median" => try firsts.first_where(a => {
      below = firsts.count(b => b.compare(a) < 0)
      below <= firsts.size / 2 < below + firsts.count(b => b == a)
    })
    "earliest" => {
      time = try aggregate(:minimum, firsts)
      aggregate(:minimum, rows.filter(row => row[0] == time).map(row => row[1]))
    }
    "distinct" => Fraction(Set.of(firsts).size)
    "second_largest" => {
      largest = try aggregate(:maximum, firsts)
      aggregate(:maximum, firsts.filter(a => a != largest))
    }
    "dot" => total(rows.map(row => row[0].times(row[1])))
    "volume" => total(rows.map(row => row[0].times(row[1]).times(row[2])))
    "product" => {
      var product = Fraction(1)
      for factor in firsts { product = product.times(factor) }
      product
    }
    else => panic("the model has no aggregate named {name}")
  }
}

fn total(values: [Fraction]) -> Fraction {
  var sum = Fraction(0)
  for each_value in values { sum = sum.plus(each_value) }
  sum
}

fn mean(values: [Fraction]) -> Fraction? { total(values).over(Fraction(values.size)) }

fn squared_deviations(values: [Fraction]) -> List<Fraction>? {
  center = try mean(values)
  values.map(a => a.minus(center).times(a.minus(center)))
}
