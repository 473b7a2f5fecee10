// Compares plans that have keys with the model, on random keys, formulas, marks, limits, rows,
// divisions, batches and orders of merging.
import json
import random { Rng }
import shardsplit { Formula, Group, KeyValue, Number, Plan, Reply, Request, Table, column, split }
import ./drawing { marked_at_random, merged_at_random, pick, random_formula, random_value }
import ./examples
import ./fraction { Fraction }
import ./helpers { expect_no_waste }
import ./model { Cell, Keyed }

// The column `label` is text on even shards, and numbers on odd ones.
data Record { x: Number?, y: Number?, label: KeyValue, shard: Size }

const shard_count = 4

fn random_record(edit rng: Rng) -> Record {
  shard = rng.below(shard_count)
  label: KeyValue = match rng.below(4) {
    0 => :missing
    _ if shard % 2 == 0 => :text(pick(edit rng, ["", "1", "é"]))
    else => :number(Number.parse(["1", "1.0", "-1/2"][rng.below(3)]) else panic("a number"))
  }

  Record { x: random_value(edit rng), y: random_value(edit rng), label, shard }
}

fn random_key(edit rng: Rng) -> Formula {
  match rng.below(4) {
    0 => random_formula(edit rng, 1, nesting: 0, is_per_row: true)
    1 => column("x").is_below(column("y"))
    else => column("label")
  }
}

fn table_of(shard: Size, records: [Record]) -> Table {
  var table = if shard % 2 == 0 { Table(["x", "y"], ["label"]) } else { Table(["label", "y", "x"]) }
  for record in records {
    if shard % 2 == 0 {
      table.add_row([record.x, record.y], [if record.label is :text(text) { text } else { none }])
    } else {
      table.add_row([if record.label is :number(n) { n } else { none }, record.y, record.x])
    }
  }

  table
}

fn cell(key: KeyValue) -> Cell {
  match key {
    :number(number) => :number(Fraction.of(number))
    :text(text) => :text(text.char_list())
    :missing => :missing
  }
}

fn keyed(record: Record, keys: [Formula]) -> Keyed {
  row = Map<Text, Fraction?>.of_pairs([
    ("x", record.x.map(Fraction.of)),
    ("y", record.y.map(Fraction.of)),
  ])
  Keyed {
    keys: keys.map(key => if key == column("label") {
      cell(record.label)
    } else {
      model.key(key, row)
    }),
    row,
  }
}

// Each shard reads its rows in batches, and every message goes through JSON.
fn run_at_random(edit rng: Rng, plan: Plan, records: [Record]) -> List<Group> {
  names = List<Text>.filled_by(shard_count, at => "{at}")
  plan.run_by_group("tuesday", names, request => {
    asked = json.decode<Request>(json.encode(request))
    replies = List.filled_by(shard_count, at => {
      var held = records.filter(record => record.shard == at)
      rng.shuffle(edit held)
      batches = held.chunks(rng.below(held.size + 1) + 1)
        .map(batch => plan.work(asked, names[at], table_of(at, batch)))
      json.decode<Reply>(json.encode(plan.merge_batches(asked, names[at], batches)))
    })

    merged_at_random(edit rng, plan, request, replies)
  })
}

fn expect_agreement(
  edit rng: Rng,
  formulas: [Formula],
  keys: [Formula],
  records: [Record],
  limit: Int? = none,
) -> Plan {
  names = List<Text>.filled_by(formulas.size, at => "{at}")
  outputs = List.filled_by(formulas.size, at => (names[at][..], formulas[at]))
  plan = split(outputs, examples.all(), keys, limit)
  expect plan.rounds.size == max(split(outputs, examples.all()).rounds.size, 1)
  expect_no_waste(plan)

  groups = run_at_random(edit rng, plan, records)
  tables =
    List.filled_by(shard_count, at => table_of(at, records.filter(record => record.shard == at)))
  expect plan.run_by_group_on(tables) == groups

  original = records.map(record => keyed(record, keys))
  all = model.groups(original)
  kept = if limit is some(most) { model.kept_groups(original, most) } else { all }
  var lines: List<(List<Cell>, Size?)> = kept.map(cells => (cells, none))
  if kept.size < all.size { lines.push(([], all.size - kept.size)) }
  expect groups.map(group => (group.keys.map(key => cell(key)), group.rest_of)) == lines

  rows = model.with_rest(original, kept)
  for group in groups {
    cells = group.keys.map(key => cell(key))
    expect group.answers.values().map(answer => answer.map(Fraction.of))
      == formulas.map(formula => model.group_answer(formula, cells, rows))
  }

  plan
}

fn random_agreement(edit rng: Rng, limit: Int? = none) -> Plan {
  nesting = rng.below(3) + 1
  formulas = List.filled_by(rng.below(3) + 1, _ => {
    formula = random_formula(edit rng, 2, nesting, is_per_row: false)
    marked_at_random(edit rng, formula)
  })

  keys = List.filled_by(rng.below(2) + 1, _ => random_key(edit rng))
  records = List.filled_by(rng.below(9), _ => random_record(edit rng))
  expect_agreement(edit rng, formulas, keys, records, limit)
}

test "groups, their order and their answers are the model's, however the rows are divided" (
  seed: u64,
) {
  var rng = random.new(seed)
  _ = random_agreement(edit rng)
}

test "the same holds for a fixed sample, which has each kind of aggregate inside the other" {
  set_time_limit(120s)
  var rng = random.new(1)
  rounds = List.filled_by(1000, _ => random_agreement(edit rng)).flat_map(plan => plan.rounds)
  expect rounds.count(round => round.sent.size > 0 and round.partials_by_group.size > 0) >= 100
  expect rounds.count(round => round.sent_by_group.size > 0 and round.partials.size > 0) >= 100
  expect rounds.count(round => not round.replies_by_group) >= 30
}

test "the same holds with a limit" (seed: u64) {
  var rng = random.new(seed)
  _ = random_agreement(edit rng, limit: rng.below(5))
}

test "it holds with a limit for a fixed sample, in which the rest is often sent its values" {
  set_time_limit(120s)
  var rng = random.new(2)
  rounds = List
    .filled_by(1000, at => random_agreement(edit rng, limit: at % 4))
    .flat_map(plan => plan.rounds)
  expect rounds.count(round => round.sent_by_group.size > 0) >= 300
  expect rounds.count(round => not round.replies_by_group) >= 10
}

test "with any limit, the lines add up to the total" (seed: u64) {
  var rng = random.new(seed)
  outputs = [("rows", shardsplit.row_count()), ("x", column("x").sum())]
  plan = split(outputs, keys: [random_key(edit rng), column("y")], limit: rng.below(12))
  records = List.filled_by(rng.below(60), _ => random_record(edit rng))
  groups = run_at_random(edit rng, plan, records)
  for name, expected in split(outputs).run_on([table_of(0, records)]) {
    var total = Number(0)
    for group in groups {
      total = total.plus(group.answers[name] else panic("a count or a sum"))
    }

    expect total == expected
  }
}

test "it holds for groups that are large enough to be worked on by halves" {
  set_time_limit(120s)
  var rng = random.new(1)
  records =
    List.filled_by(400, _ => Record { ..random_record(edit rng), shard: 0, label: :missing })
  (x, y) = (column("x"), column("y"))
  formulas = [x.sample_variance(), examples.distinct().of([y]), y.sum().overall()]
  _ = expect_agreement(edit rng, formulas, [x.is_below(y)], records)
}

test "with no marks, a group's answers are those that its rows have without keys" (seed: u64) {
  var rng = random.new(seed)
  outputs = [
    ("a", random_formula(edit rng, 2, nesting: 3, is_per_row: false)),
    ("rows", shardsplit.row_count()),
  ]
  records = List.filled_by(rng.below(30), _ => random_record(edit rng))
  groups = run_at_random(edit rng, split(outputs, examples.all(), [column("label")]), records)
  for group in groups {
    its_rows = table_of(0, records.filter(record => record.label == group.keys[0]))
    expect group.answers == split(outputs, examples.all()).run_on([its_rows])
  }

  expect groups.sum(group => group.answers["rows"]?.to_int() else panic("a count")) == records.size
}

test "without keys, marks change nothing in the plan" (seed: u64) {
  var rng = random.new(seed)
  formula = random_formula(edit rng, 2, nesting: 3, is_per_row: false)
  marked = split([("a", marked_at_random(edit rng, formula))], examples.all())
  expect "{marked}" == "{split([("a", formula)], examples.all())}"
}
