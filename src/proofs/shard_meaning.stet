// What a shard should reply to a request. This is for claims, and none of it is compiled.
import ../graph { Step, StepId }
import ../number { Number, value_of }
import ../partial { Partial, value_at, values_at }
import ../rounds { Round }
import ./meaning { Row, holds }
import ./rational { Rational }
import ./summary { Summary }

// What a shard has to go on, besides its rows: the plan's steps, and the values of those that were
// sent to it.
pub spec data Given { steps: [Step], sent: [StepId], values: [Number?] }

// A step's value on one row.
pub spec fn Given.value(self, id: StepId, row: Row) -> Rational? {
  decreases id

  step = try @steps.get(id)
  if @sent.find(id) is some(at) { return value_at(at, @values) }
  match step {
    :constant(number) => value_of(number)
    :column(name) => row.value(name)
    :unary(operator, a) if a < id => meaning.unary(operator, @value(a, row))
    :binary(operator, a, b) if a < id and b < id =>
      meaning.binary(operator, @value(a, row), @value(b, row))
    :choice(condition, a, b) if condition < id and a < id and b < id => {
      if holds(@value(condition, row)) { @value(a, row) } else { @value(b, row) }
    }
    else => none
  }
}

pub spec fn Given.inputs(self, step: Step, row: Row) -> [Rational?] {
  step.operands().map(input => @value(input, row))
}

// The partial value that a step should have for some rows.
pub spec fn Given.partial(self, step: Step, rows: [Row]) -> Summary {
  summary.of_rows(step, rows.map(row => @inputs(step, row)))
}

pub spec fn are_partials_of(given: Given, ids: [StepId], partials: [Partial], rows: [Row]) -> Bool {
  partials.size == ids.size and every at, id in ids {
    id < given.steps.size and partials[at].summary() == given.partial(given.steps[id], rows)
  }
}

proof fn row_is_added(given: Given, step: Step, rows: [Row], row: Row) {
  claim given.partial(step, rows + [row]) == summary.merged(
    step,
    given.partial(step, rows),
    summary.of_one_row(step, given.inputs(step, row)),
  )

  summary.row_is_added(step, rows.map(each => given.inputs(step, each)), given.inputs(step, row))
}

pub proof fn shards_merge(given: Given, step: Step, a: [Row], b: [Row]) {
  claim summary.merged(step, given.partial(step, a), given.partial(step, b))
    == given.partial(step, a + b)

  summary.shards_merge(
    step,
    a.map(row => given.inputs(step, row)),
    b.map(row => given.inputs(step, row)),
  )
}

pub proof fn halves_merge(
  given: Given,
  round: Round,
  rows: [Row],
  start: Int,
  middle: Int,
  end: Int,
) {
  require 0 <= start <= middle <= end <= rows.size
  require every id in round.partials { id < given.steps.size }
  claim every id in round.partials {
    step = given.steps[id]
    given.partial(step, rows[start..end]) == summary.merged(
      step,
      given.partial(step, rows[start..middle]),
      given.partial(step, rows[middle..end]),
    )
  } by {
    shards_merge(given, given.steps[id], rows[start..middle], rows[middle..end])
  }
}

pub proof fn partial_fits(given: Given, step: Step, rows: [Row]) {
  claim summary.fits(step, given.partial(step, rows))

  summary.rows_fit(step, rows.map(row => given.inputs(step, row)))
}

// Whether a value is what an operator or a constant gives, when steps have these values.
pub spec fn follows(step: Step, values: [Number?], value: Rational?) -> Bool {
  match step {
    :constant(number) => value == value_of(number)
    :unary(operator, a) => value == meaning.unary(operator, value_at(a, values))
    :binary(operator, a, b) =>
      value == meaning.binary(operator, value_at(a, values), value_at(b, values))
    :choice(condition, a, b) =>
      value == value_at(if holds(value_at(condition, values)) { a } else { b }, values)
    else => false
  }
}

pub spec fn is_computed(steps: [Step], id: Int, values: [Number?]) -> Bool {
  steps.get(id) is some(step) and follows(step, values, value_at(id, values))
}

// Whether a shard's slots have the constants, and the values that it was sent.
pub spec fn Given.is_loaded(self, constants: [StepId], values: [Number?]) -> Bool {
  values.size == @steps.size
    and (every id in constants { is_computed(@steps, id, values) })
    and every at, id in @sent { value_at(id, values) == value_at(at, @values) }
}

// Whether this is where a step's column is, or is none for a step that isn't a column.
pub spec fn is_position(position: Size?, step: Step, columns: [Text]) -> Bool {
  if step is :column(name) {
    position is not none and position == columns.find(name)
  } else {
    position is none
  }
}

pub spec fn are_positions(
  steps: [Step],
  round: Round,
  positions: [Size?],
  columns: [Text],
) -> Bool {
  positions.size == round.per_row.size and every at, id in round.per_row {
    id < steps.size and is_position(positions[at], steps[id], columns)
  }
}

pub spec fn is_filled(
  steps: [Step],
  id: StepId,
  position: Size?,
  row: [Number?],
  values: [Number?],
) -> Bool {
  if position is some(at) {
    value_at(id, values) == value_at(at, row)
  } else {
    is_computed(steps, id, values)
  }
}

pub spec fn is_computed_on(row: Row, steps: [Step], id: Int, values: [Number?]) -> Bool {
  if steps.get(id) is some(:column(name)) {
    value_at(id, values) == row.value(name)
  } else {
    is_computed(steps, id, values)
  }
}

// If each slot follows from the slots that it reads, it has its step's value on the row.
pub proof fn slot_is_right(
  given: Given,
  round: Round,
  constants: [StepId],
  row: Row,
  values: [Number?],
  id: StepId,
) {
  require round.is_runnable(given.steps, constants), given.sent == round.sent
  require given.is_loaded(constants, values)
  require every each in round.per_row { is_computed_on(row, given.steps, each, values) }
  require constants.has(id) or round.sent.has(id) or round.per_row.has(id)
  decreases id
  claim value_at(id, values) == given.value(id, row)

  if not round.sent.has(id) {
    step = given.steps[id]
    prove every input in step.operands() { step.reads(input) }
    prove every input in step.operands() {
      input < id and value_at(input, values) == given.value(input, row)
    } by {
      slot_is_right(given, round, constants, row, values, input)
    }

    if step is :choice(c, a, b) {
      prove c == step.operands()[0] and a == step.operands()[1] and b == step.operands()[2]
    }
  }
}

proof fn inputs_are_right(
  given: Given,
  round: Round,
  constants: [StepId],
  row: Row,
  values: [Number?],
  id: StepId,
) {
  require round.is_runnable(given.steps, constants), given.sent == round.sent
  require given.is_loaded(constants, values)
  require every each in round.per_row { is_computed_on(row, given.steps, each, values) }
  require round.partials.has(id)
  claim id < given.steps.size
    and values_at(given.steps[id].operands(), values) == given.inputs(given.steps[id], row)

  prove every input in given.steps[id].operands() {
    value_at(input, values) == given.value(input, row)
  } by {
    slot_is_right(given, round, constants, row, values, input)
  }
}

pub proof fn row_is_computed(
  given: Given,
  round: Round,
  constants: [StepId],
  positions: [Size?],
  row: Row,
  before: [Number?],
  values: [Number?],
) {
  require round.is_runnable(given.steps, constants), given.sent == round.sent
  require given.is_loaded(constants, before), values.size == before.size
  require every id in 0..values.size { round.per_row.has(id) or values[id] == before[id] }
  require positions.size == round.per_row.size
  require every at, id in round.per_row {
    is_position(positions[at], given.steps[id], row.columns)
      and is_filled(given.steps, id, positions[at], row.values, values)
  }

  claim given.is_loaded(constants, values)
  claim every id in round.per_row { is_computed_on(row, given.steps, id, values) }

  prove every id in constants { value_at(id, values) == value_at(id, before) }
}

pub proof fn row_is_counted(
  given: Given,
  round: Round,
  constants: [StepId],
  values: [Number?],
  rows: [Row],
  row: Row,
) {
  require round.is_runnable(given.steps, constants), given.sent == round.sent
  require given.is_loaded(constants, values)
  require every each in round.per_row { is_computed_on(row, given.steps, each, values) }
  claim every id in round.partials {
    step = given.steps[id]
    given.partial(step, rows + [row]) == summary.merged(
      step,
      given.partial(step, rows),
      summary.of_one_row(step, values_at(step.operands(), values)),
    )
  } by {
    inputs_are_right(given, round, constants, row, values, id)
    row_is_added(given, given.steps[id], rows, row)
  }
}

// Writing one slot doesn't disturb a step that doesn't read it.
pub proof fn others_are_kept(steps: [Step], before: [Number?], after: [Number?], written: StepId) {
  require after.size == before.size,
    every id in 0..before.size { id == written or after[id] == before[id] }
  claim every id: StepId { id == written or value_at(id, after) == value_at(id, before) }
  claim every id, step in steps {
    if id != written and not step.reads(written) and is_computed(steps, id, before) {
      is_computed(steps, id, after)
    }
  }

  claim if steps.get(written) is some(step)
      and not step.reads(written)
      and follows(step, before, value_at(written, after)) {
    is_computed(steps, written, after)
  }
}
