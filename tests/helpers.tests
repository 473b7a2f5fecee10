import shardsplit { Formula, Number, Table, column }

pub fn x() -> Formula { column("x") }
pub fn rows_above_mean() -> Formula { x().is_above(x().mean()).count_true() }

// Makes a shard with the one column x.
pub fn shard(values: [Int]) -> Table { Table.of_ints(["x"], values.map(value => [value])) }

pub fn shown(answers: Map<Text, Number?>) -> Text {
  answers.map((name, value) => "{name}={value.map(number => "{number}") else "missing"}").join(" ")
}
