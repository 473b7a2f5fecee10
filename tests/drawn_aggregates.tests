// Draws the user's own aggregates themselves, since a fixed few all have much in common. Whatever
// its empty state, its number of arguments and its answer, each has to be finished from what its
// own functions make of all the rows together.
import json
import random { Rng }
import shardsplit { Aggregate, Formula, Merge, Number, Plan, Reply, Request, Table, column, split }

type Rows = List<List<Number?>>

const columns: List<Text> = ["x", "y", "z"]

fn random_number(edit rng: Rng) -> Number {
  Number.fraction(rng.below(9) - 4, rng.below(2) + 1) else panic("the bottom isn't 0")
}

fn random_value(edit rng: Rng) -> Number? {
  if rng.below(10) == 0 { none } else { random_number(edit rng) }
}

// This is usually small, and is often 0.
fn random_size(edit rng: Rng, most: Size) -> Size {
  rng.below(if rng.below(6) == 0 { most + 1 } else { 5 })
}

// A number that shows how many arguments there were, their values and their order.
fn code_of(arguments: [Number]) -> Number {
  var code = Number(1)
  for argument in arguments { code = code.times(Number(100)).plus(argument) }
  code
}

// A state has a total for each number in the empty one, which starts from that number. It may go on
// with every row's code, in order.
fn state_of_row(arguments: [Number], empty: List<Number>, keeps_rows: Bool) -> List<Number> {
  code = code_of(arguments)
  var state = empty.map(start => start.plus(code))
  if keeps_rows { state.push(code) }
  state
}

fn combine(edit state: List<Number>, other: [Number], empty: List<Number>) {
  for at, start in empty { state[at] = state[at].plus(other[at]).minus(start) }
  var codes = state.split_off(empty.size)
  codes.extend(other[empty.size..])
  codes.sort_with((a, b) => a.compare(b) < 0)
  state.append(codes)
}

fn finish(state: [Number], expected: List<Number>, answer: Number?) -> Number? {
  if state != expected { panic("the state is {state}, and should be {expected}") }
  answer
}

fn compute(rows: [List<Number>], expected: List<List<Number>>, answer: Number?) -> Number? {
  if rows != expected { panic("the rows are {rows}, and should be {expected}") }
  answer
}

fn comes_before(a: List<Number>, b: List<Number>) -> Bool {
  for at, value in a {
    if value != b[at] { return value.compare(b[at]) < 0 }
  }

  false
}

data Output { aggregate: Aggregate, formula: Formula, answer: Number? }

fn random_output(edit rng: Rng, name: Str, rows: Rows) -> Output {
  positions = List.filled_by(random_size(edit rng, 40), _ => rng.below(columns.size))
  var arguments = rows
    .map(row => positions.filter_map(at => row[at]))
    .filter(present => present.size == positions.size)

  answer = random_value(edit rng)
  aggregate = if rng.below(3) == 0 {
    arguments.sort_with(comes_before)
    Aggregate.raw(name, compute(_, arguments, answer), arity: positions.size)
  } else {
    empty = List.filled_by(random_size(edit rng, 40), _ => random_number(edit rng))
    keeps_rows = rng.below(2) == 0
    merge = Merge {
      name: "{name}'s state",
      empty,
      of_row: state_of_row(_, empty, keeps_rows),
      combine: combine(_, _, empty),
    }

    merge.check(arguments.first_items(2))
    var state = copy empty
    for row in arguments {
      combine(edit state, state_of_row(row, empty, keeps_rows), empty)
    }

    Aggregate.mergeable(name, merge, finish(_, state, answer), arity: positions.size)
  }

  Output { formula: aggregate.of(positions.map(at => column(columns[at]))), aggregate, answer }
}

// Each shard merges its batches, and some of the shards are merged on the way.
fn replies(
  edit rng: Rng,
  plan: Plan,
  request: Request,
  shards: Map<Text, List<Table>>,
) -> List<Reply> {
  var all = shards.map((name, batches) => {
    plan.merge_batches(request, name, batches.map(batch => plan.work(request, name, batch)))
  })

  rng.shuffle(edit all)
  group = all.split_off(rng.below(all.size + 1))
  all.push(json.decode<Reply>(json.encode(plan.merge(request, group))))
  all
}

fn expect_own_answers(edit rng: Rng) {
  var shards = Map<Text, List<Table>>(), rows = Rows()
  for shard in 0..rng.below(4) {
    shards["{shard}"] = List.filled_by(rng.below(3), _ => {
      var batch = Table(["x", "y", "z"])
      for _ in 0..random_size(edit rng, 100) {
        batch.add_row(columns.map(_ => random_value(edit rng)))
      }

      rows.extend(batch.rows)
      batch
    })
  }

  outputs = ["first", "second"].map(name => random_output(edit rng, name, rows))
  plan = split(
    outputs.map(output => (output.aggregate.name[..], output.formula)),
    outputs.map(output => output.aggregate),
  )

  expected = Map.of(outputs, output => (output.aggregate.name, output.answer))
  expect plan.run_on(shards.values().flat_map(batches => batches)) == expected
  expect plan.run("tuesday", shards.keys(), request => replies(edit rng, plan, request, shards))
    == expected
}

test "any aggregate of the user's own gives its answer on all the rows together" (seed: u64) {
  var rng = random.new(seed)
  expect_own_answers(edit rng)
}

test "the same holds for a fixed sample" {
  var rng = random.new(1)
  for _ in 0..300 { expect_own_answers(edit rng) }
}
