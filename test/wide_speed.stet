// Times wide tables against as many cells in narrower ones, so the machine's speed doesn't matter.
import random
import shardsplit { Formula, Number, Table, column, split, whole }
import ./timing { Bound, exit_code, keeps_up, timed }

// A wide table fits less well in the processor's caches.
const bound = Bound { times: 10, slack: 2s }

fn names(column_count: Size) -> List<Text> {
  List.filled_by(column_count, at => "ENSG{at.zero_pad(11)}")
}

fn cell(row: Size, position: Size) -> Int { (31 * row + 17 * position) % 1000 }

// Each table holds consecutive rows, and every second one has its columns in reverse order.
fn tables(columns: [Text], shard_count: Size, rows_in_each: Size) -> List<Table> {
  List.filled_by(shard_count, shard => {
    var order = List<Size>.filled_by(columns.size, at => at)
    if shard % 2 == 1 { order.reverse() }
    rows =
      List.filled_by(rows_in_each, row => order.map(at => cell(shard * rows_in_each + row, at)))
    Table.of_ints(order.map(at => columns[at][..]), rows)
  })
}

fn means(columns: [Text]) -> List<(Str, Formula)> {
  columns.map(name => (name[..], column(name).mean()))
}

fn time_of_means(column_count: Size, row_count: Size) -> Duration {
  columns = names(column_count)
  shards = tables(columns, 100, row_count / 100)
  var answers = Map<Text, Number?>()
  time = timed(() => answers = split(means(columns)).run_on(shards))
  for at, name in columns {
    total = List.filled_by(row_count, row => cell(row, at)).sum()
    if answers[name] != Number.fraction(total, row_count) { panic("a column's mean is wrong") }
  }

  is_right = row_count != 200
    or (answers[columns[0]] == Number.fraction(979, 2)
      and answers[columns[column_count - 1]] == Number.fraction(985, 2))
  if not is_right { panic("the first or the last mean is wrong") }
  time
}

// Each has one row, and its own order of columns. The first half of the names are numbers, and the
// others are text.
fn shuffled_tables(columns: [Text], shard_count: Size) -> List<Table> {
  var rng = random.new(1), order = columns.map(name => name[..])
  half = columns.size / 2
  List.filled_by(shard_count, _ => {
    rng.shuffle(edit order[..half])
    rng.shuffle(edit order[half..])
    var table = Table(order[..half], text_columns: order[half..])
    table.add_row(List.filled(half, some(Number(1))), texts: List<Text?>.filled(half, "a"))
    table
  })
}

// Wherever a plan names a column, finding it mustn't take longer in a wider table.
type Use = aggregate | aggregate_by_group | number_key | text_key | computed_key

fn time_of(use: Use, column_count: Size) -> Duration {
  columns = names(column_count)
  (numbers, texts) = (columns[..column_count / 2], columns[column_count / 2..])
  plan = match use {
    :aggregate => split(means(numbers))
    :aggregate_by_group => split(means(numbers), keys: [whole(0)])
    :number_key => split([], keys: numbers.map(name => column(name)))
    :text_key => split([], keys: texts.map(name => column(name)))
    :computed_key => split([], keys: numbers.map(name => column(name).negated()))
  }

  shards = shuffled_tables(columns, 2_000_000 / column_count)
  timed(() => {
    if use == :aggregate {
      _ = plan.run_on(shards)
    } else if plan.run_by_group_on(shards).size != 1 {
      panic("the rows are all in one group")
    }
  })
}

fn main() -> u8 {
  var results: List<Bool> = [
    keeps_up("60,000 means", time_of_means(60_000, 200), time_of_means(6000, 2000), bound),
  ]
  for use in Use.all {
    results.push(
      keeps_up("Columns for each {use.name}", time_of(use, 40_000), time_of(use, 400), bound)
    )
  }

  exit_code(results)
}
