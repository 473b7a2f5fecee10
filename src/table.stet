// The rows that a shard holds.
import ./meaning { Row }
import ./number { Number }

pub type Table { pub readonly columns: List<Text>, pub readonly rows: List<List<Number?>> = [] }
  claim every row in @rows { row.size == @columns.size }

// The rows, for use in claims.
pub spec fn Table.named_rows(self) -> [Row] {
  @rows.map(values => Row { columns: @columns, values })
}

pub type TableError =
  | repeated_column(Text)
  // How many values a row has, and how many columns there are.
  | wrong_width(Size, Size)

pub TableError is Shown {
  fn text(self) -> Text {
    match self {
      :repeated_column(name) => "two columns are named {name}"
      :wrong_width(values, columns) => {
        "a row has {values.with_noun("value", "values")} for {columns.with_noun("column", "columns")}"
      }
    }
  }
}

pub fn Table.new(columns: [Str]) -> Table fails TableError {
  claim if succeeds { result.columns == columns and result.rows.size == 0 }
  claim fails == any at, name in columns { columns[..at].has(name) }

  var names = Set<Text>()
  for at, name in columns {
    invariant names.keys() == columns[..at]

    if names.has(name) { fail :repeated_column(name) }
    names.add(name)
  }

  Table { columns: names.keys() }
}

// Makes a table of whole numbers, none of which is missing.
pub fn Table.of_ints(columns: [Str], rows: [List<Int>]) -> Table fails TableError {
  var table = Table(columns)
  for row in rows { table.add_row(row.map(value => some(Number(value)))) }
  table
}

// Takes a value for each column, with none for one that's missing.
pub fn Table.add_row(edit self, take row: List<Number?>) fails TableError {
  claim fails == (row.size != @columns.size)
  claim @columns == old @columns and @rows == if succeeds { old @rows + [row] } else { old @rows }

  if row.size != @columns.size { fail :wrong_width(row.size, @columns.size) }
  @rows.push(row)
}
