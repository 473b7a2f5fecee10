// What many of the tests need. routes.tests has rows and helpers for plans with keys.
import shardsplit { Formula, Group, Number, Plan, Request, Table, Values, column }

pub fn x() -> Formula { column("x") }
pub fn rows_above_mean() -> Formula { x().is_above(x().mean()).count_true() }

// Makes a shard with the one column x.
pub fn shard(values: [Int]) -> Table { Table.of_ints(["x"], values.map(value => [value])) }

pub fn first_request(plan: Plan) -> Request {
  Request { run: "tuesday", plan: plan.fingerprint, round: 0, values: Values([]) }
}

// A shard is sent, and computes, only what its round's partial values need.
pub fn expect_no_waste(plan: Plan) {
  for round in plan.rounds {
    computed = round.per_row + round.partials + round.partials_by_group
    inputs = computed.flat_map(id => plan.steps[id].inputs())
    expect (round.sent + round.sent_by_group + round.per_row).all(id => inputs.has(id))
  }
}

pub fn number_text(answer: Number?) -> Text { answer.map(number => "{number}") else "missing" }

// Shows each output's name and answer.
pub fn shown(answers: Map<Text, Number?>) -> Text {
  answers.map((name, answer) => "{name}={number_text(answer)}").join(" ")
}

// Shows each line's keys, whether it's the rest, and its answer for the output a.
pub fn lines(groups: [Group]) -> List<Text> {
  groups.map(group => {
    rest = group.rest_of.map(count => " rest of {count}") else ""
    "{group.keys}{rest}: {number_text(group.answers["a"])}"
  })
}
