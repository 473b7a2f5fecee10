// Proves that the coordinator's values are those of the steps' formulas on all the rows. None of
// this is compiled.
import ../formula { Formula }
import ../graph { Node, Step, StepId, formula_at, is_well_placed, is_written_out, written_out }
import ../number { Number }
import ../partial { value_at }
import ../reduction
import ../rounds { Round, is_round }
import ./meaning { Row, is_built_in, meaning, on_each_row, on_row }
import ./rational { Rational }
import ./shard_meaning { Given, is_computed }
import ./summary { complete, only }

// Whether these are a graph's nodes, and its steps.
pub spec fn is_graph(nodes: [Node], steps: [Step]) -> Bool {
  is_well_placed(nodes)
    and is_written_out(nodes)
    and steps.size == nodes.size
    and every id, node in nodes { steps[id] == node.step }
}

// Whether a value is a formula's answer on some rows.
pub spec fn is_answer(value: Rational?, formula: Formula, rows: [Row]) -> Bool {
  opaque

  if is_built_in(formula) {
    every row: Row { value == meaning(formula, row, rows) }
  } else {
    true
  }
}

// Whether the coordinator has the right value for each step that needs this many rounds, or fewer.
pub spec fn are_right(nodes: [Node], rounds: Int, values: [Number?], rows: [Row]) -> Bool {
  every id, node in nodes {
    if not node.is_per_row and node.rounds_needed <= rounds {
      is_answer(value_at(id, values), node.formula, rows)
    }
  }
}

// Whether a shard was sent the right values.
pub spec fn is_well_informed(given: Given, nodes: [Node], rows: [Row]) -> Bool {
  every at, id in given.sent {
    is_answer(value_at(at, given.values), formula_at(nodes, id), rows)
  }
}

// If it was, the steps that it computes have their formulas' values.
pub proof fn shard_value_is_right(
  nodes: [Node],
  given: Given,
  number: Int,
  round: Round,
  id: StepId,
  row: Row,
  rows: [Row],
) {
  require is_graph(nodes, given.steps), is_round(nodes, number, round), given.sent == round.sent
  require is_well_informed(given, nodes, rows)
  require id < nodes.size, is_built_in(nodes[id].formula)
  require round.per_row.has(id)
    or round.sent.has(id)
    or (not nodes[id].is_per_row and nodes[id].rounds_needed == 0)
  decreases id
  claim given.value(id, row) == meaning(nodes[id].formula, row, rows)

  step = nodes[id].step
  prove nodes[id].formula == written_out(step, nodes)
  if given.sent.find(id) is some(at) {
    prove is_answer(value_at(at, given.values), nodes[id].formula, rows)
  } else {
    prove not step.is_partial()
    if step is :unary(_, a) {
      prove step.reads(a)
      shard_value_is_right(nodes, given, number, round, a, row, rows)
    }

    if step is :binary(_, a, b) {
      prove step.reads(a) and step.reads(b)
      shard_value_is_right(nodes, given, number, round, a, row, rows)
      shard_value_is_right(nodes, given, number, round, b, row, rows)
    }

    if step is :choice(condition, a, b) {
      prove step.reads(condition) and step.reads(a) and step.reads(b)
      shard_value_is_right(nodes, given, number, round, condition, row, rows)
      shard_value_is_right(nodes, given, number, round, a, row, rows)
      shard_value_is_right(nodes, given, number, round, b, row, rows)
    }
  }
}

// So a merged count, sum, minimum or maximum is right, whatever order the rows were met in.
pub proof fn partial_is_right(
  nodes: [Node],
  given: Given,
  number: Int,
  round: Round,
  id: StepId,
  met: [Row],
  rows: [Row],
) {
  require is_graph(nodes, given.steps), is_round(nodes, number, round), given.sent == round.sent
  require is_well_informed(given, nodes, rows), is_permutation(met, rows), round.partials.has(id)
  claim if is_built_in(nodes[id].formula) {
    given.partial(nodes[id].step, met) is :reduced(value)
      and is_answer(value, nodes[id].formula, rows)
  }

  step = nodes[id].step
  if step is :reduce(kind, input) and is_built_in(nodes[id].formula) {
    argument = nodes[input].formula
    prove every row in met {
      only(given.inputs(step, row)) == meaning(argument, row, rows)
    } by {
      shard_value_is_right(nodes, given, number, round, input, row, rows)
    }

    prove met.map(row => given.inputs(step, row)).map(row => only(row))
      == met.map(row => meaning(argument, row, rows))
    reduction.row_order_is_ignored(
      kind,
      met.map(row => meaning(argument, row, rows)),
      rows.map(row => meaning(argument, row, rows)),
    )
  }
}

pub spec fn formulas_at(nodes: [Node], ids: [StepId]) -> [Formula] {
  ids.map(id => formula_at(nodes, id))
}

pub spec fn are_built_in(formulas: [Formula]) -> Bool {
  every formula in formulas { is_built_in(formula) }
}

// And merged raw values are the arguments' values on every row where none is missing.
pub proof fn raw_values_are_right(
  nodes: [Node],
  given: Given,
  number: Int,
  round: Round,
  id: StepId,
  met: [Row],
  rows: [Row],
) {
  require is_graph(nodes, given.steps), is_round(nodes, number, round), given.sent == round.sent
  require is_well_informed(given, nodes, rows), is_permutation(met, rows), round.partials.has(id)

  spec step = nodes[id].step
  spec arguments = formulas_at(nodes, step.operands())

  require are_built_in(arguments)

  claim if given.partial(step, met) is :raw(kept) {
    is_permutation(kept, complete(on_each_row(arguments, rows)))
  }

  prove every row in met { given.inputs(step, row) == on_row(arguments, row, rows) } by {
    prove every at, input in step.operands() {
      given.value(input, row) == meaning(arguments[at], row, rows)
    } by {
      shard_value_is_right(nodes, given, number, round, input, row, rows)
    }
  }

  prove met.map(row => given.inputs(step, row)) == met.map(row => on_row(arguments, row, rows))
}

// Whether each step that needs just this many rounds is right, or follows from its inputs.
pub spec fn are_right_or_computed(
  nodes: [Node],
  steps: [Step],
  number: Int,
  values: [Number?],
  rows: [Row],
) -> Bool {
  every id, node in nodes {
    if not node.is_per_row and node.rounds_needed == number {
      is_computed(steps, id, values) or is_answer(value_at(id, values), node.formula, rows)
    }
  }
}

pub proof fn round_is_right(
  nodes: [Node],
  steps: [Step],
  number: Int,
  values: [Number?],
  rows: [Row],
) {
  require is_graph(nodes, steps), are_right(nodes, number - 1, values, rows)
  require are_right_or_computed(nodes, steps, number, values, rows)
  claim are_right(nodes, number, values, rows)

  prove every id, node in nodes {
    if not node.is_per_row and node.rounds_needed <= number and is_built_in(node.formula) {
      every row: Row { value_at(id, values) == meaning(node.formula, row, rows) }
    }
  } by {
    prove every row: Row { value_at(id, values) == meaning(node.formula, row, rows) } by {
      value_is_right(nodes, steps, number, values, id, row, rows)
    }
  }
}

proof fn value_is_right(
  nodes: [Node],
  steps: [Step],
  number: Int,
  values: [Number?],
  id: Int,
  row: Row,
  rows: [Row],
) {
  require is_graph(nodes, steps), are_right(nodes, number - 1, values, rows)
  require are_right_or_computed(nodes, steps, number, values, rows)
  require 0 <= id < nodes.size,
    not nodes[id].is_per_row,
    nodes[id].rounds_needed <= number,
    is_built_in(nodes[id].formula)
  decreases id
  claim value_at(id, values) == meaning(nodes[id].formula, row, rows)

  step = nodes[id].step
  if not is_answer(value_at(id, values), nodes[id].formula, rows) {
    prove nodes[id].formula == written_out(step, nodes) and is_computed(steps, id, values)
    if step is :unary(_, a) {
      prove step.reads(a)
      value_is_right(nodes, steps, number, values, a, row, rows)
    }

    if step is :binary(_, a, b) {
      prove step.reads(a) and step.reads(b)
      value_is_right(nodes, steps, number, values, a, row, rows)
      value_is_right(nodes, steps, number, values, b, row, rows)
    }

    if step is :choice(condition, a, b) {
      prove step.reads(condition) and step.reads(a) and step.reads(b)
      value_is_right(nodes, steps, number, values, condition, row, rows)
      value_is_right(nodes, steps, number, values, a, row, rows)
      value_is_right(nodes, steps, number, values, b, row, rows)
    }
  }
}
