// The rows that a shard holds.
import ./number { Number }
import ./proofs/meaning { Row }

pub type Table {
  // The columns of numbers, and each row's values for them.
  pub readonly columns: List<Text>,
  pub readonly rows: List<List<Number?>> = [],
  // The columns of text, and each one's values for the rows. Text can only be a key.
  pub readonly text_columns: List<Text>,
  pub readonly texts: List<List<Text?>>,
  // A wide table has its names again, so that one can be found without going through the others.
  index: Frozen<Index>?,
}
  claim if @index is some(index) {
    index.names.keys() == @columns and index.text_names.keys() == @text_columns
  }
  claim every row in @rows { row.size == @columns.size }
  claim @texts.size == @text_columns.size and every values in @texts { values.size == @rows.size }
  claim every name in @text_columns { not @columns.has(name) }

Table is Equal

data Index { names: Set<Text>, text_names: Set<Text> }

// With up to this many columns, it's quicker to go through them.
const narrow_width = 16

// The rows, for use in claims.
pub spec fn Table.named_rows(self) -> [Row] {
  @rows.map(values => Row { columns: @columns, values })
}

pub spec fn Table.rows_at(self, positions: [Size]) -> [Row] {
  positions.map(at => Row { columns: @columns, values: @rows.get(at) else [] })
}

pub spec fn Table.text_at(self, column: Text, row: Int) -> Text? {
  try (try @texts.get(try @text_columns.find(column))).get(row)
}

pub type TableError =
  | repeated_column(Text)
  // How many values a row has, and how many columns there are.
  | wrong_width(Size, Size)
  // The same, for texts and text columns.
  | wrong_text_width(Size, Size)

pub TableError is Shown {
  fn text(self) -> Text {
    match self {
      :repeated_column(name) => "two columns are named {name}"
      :wrong_width(values, columns) => {
        "a row has {values.with_noun("value", "values")} for {columns.with_noun("column", "columns")}"
      }
      :wrong_text_width(texts, columns) => {
        "a row has {texts.with_noun("text", "texts")} for "
          + columns.with_noun("text column", "text columns")
      }
    }
  }
}

pub fn Table.new(columns: [Str], text_columns: [Str] = []) -> Table fails TableError {
  claim if succeeds {
    result.columns == columns and result.text_columns == text_columns and result.rows.size == 0
  }

  claim fails
    == ((any at, name in columns { columns[..at].has(name) })
      or any at, name in text_columns { columns.has(name) or text_columns[..at].has(name) })

  names = distinct_names(columns)
  text_names = distinct_names(text_columns)
  for name in text_columns {
    if names.has(name) { fail :repeated_column(name) }
  }

  is_wide = columns.size + text_columns.size > narrow_width
  Table {
    columns: names.keys(),
    text_columns: text_names.keys(),
    texts: List.filled(text_columns.size, []),
    index: if is_wide { Frozen.of(Index { names, text_names }) } else { none },
  }
}

fn distinct_names(columns: [Str]) -> Set<Text> fails TableError {
  claim if succeeds { result.keys() == columns }
  claim fails == any at, name in columns { columns[..at].has(name) }

  var names = Set<Text>()
  for at, name in columns {
    invariant names.keys() == columns[..at]

    if names.has(name) { fail :repeated_column(name) }
    names.add(name)
  }

  names
}

internal fn Table.find_column(self, name: Text) -> Size? {
  claim result == @columns.find(name)

  if @index is some(index) { index.names.position(name) } else { @columns.find(name) }
}

internal fn Table.find_text_column(self, name: Text) -> Size? {
  claim result == @text_columns.find(name)

  if @index is some(index) { index.text_names.position(name) } else { @text_columns.find(name) }
}

// Makes a table of whole numbers, none of which is missing.
pub fn Table.of_ints(columns: [Str], rows: [List<Int>]) -> Table fails TableError {
  var table = Table(columns)
  for row in rows { table.add_row(row.map(value => some(Number(value)))) }
  table
}

// Takes a number for each of `columns` and a text for each of `text_columns`, with none for one
// that's missing.
pub fn Table.add_row(edit self, take row: List<Number?>, take texts: List<Text?> = [])
    fails TableError {
  claim fails == (row.size != @columns.size or (old texts).size != @text_columns.size)
  claim @columns == old @columns and @rows == if succeeds { old @rows + [row] } else { old @rows }
  claim @text_columns == old @text_columns and every at, values in @texts {
    values == if succeeds { (old @texts)[at] + [(old texts)[at]] } else { (old @texts)[at] }
  }

  if row.size != @columns.size { fail :wrong_width(row.size, @columns.size) }
  if texts.size != @text_columns.size { fail :wrong_text_width(texts.size, @text_columns.size) }
  @rows.push(row)
  for at, text in take texts { @texts[at].push(text) }
}
