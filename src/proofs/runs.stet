// What claims say of a whole run, and the proof that each round keeps the coordinator's values
// right. None of this is compiled.
part of plan

// Any rows, such as a whole run's or one group's. A claim can range over these, however many there
// are.
pub spec data RowList { rows: [Row] }

// Some rows, divided into a share for each shard, batch or reply.
pub spec data Division { shares: [[Row]] }

pub spec fn divided(shards: [Table]) -> Division {
  Division { shares: shards.map(shard => shard.named_rows()) }
}

pub spec fn rows_of(shards: [Table]) -> [Row] { joined(divided(shards).shares) }

// Whether a shard has rows, but doesn't have one of the plan's columns as numbers.
pub spec fn Plan.may_lack_column(self, shard: Table) -> Bool {
  shard.rows.size > 0
    and any step in @steps { step is :column(name) and not shard.columns.has(name) }
}

// Whether there's a way to divide the rows, with each in just one share, so that each reply is the
// right one for its share.
pub spec fn Plan.covers(self, request: Request, replies: [Reply], rows: [Row]) -> Bool {
  any division: Division {
    @are_replies_for(request, replies, division.shares)
      and is_permutation(joined(division.shares), rows)
  }
}

proof fn one_reply_covers(plan: Plan, request: Request, reply: Reply, rows: [Row]) {
  require plan.is_reply_for(request, reply, rows)
  claim every all: RowList {
    if is_permutation(rows, all.rows) { plan.covers(request, [reply], all.rows) }
  }

  division = Division { shares: [rows] }
  prove plan.are_replies_for(request, [reply], division.shares) and joined(division.shares) == rows
}

// Whether the replies covered these rows in each round that has been concluded.
pub spec fn Plan.has_covered(self, rows: [Row]) -> Bool {
  every Plan.conclude_round(_, request, _, replies, _) returned _ {
    @covers(request, replies, rows)
  }
}

// Whether each output has its formula's answer on these rows.
pub spec fn Plan.are_answers(self, answers: Map<Text, Number?>, rows: [Row]) -> Bool {
  opaque

  every name, id in @outputs {
    answers.get(name) is some(answer)
      and is_answer(value_of(answer), graph.formula_at(@nodes, id), rows)
      and @is_raw_answer(id, answer, rows)
  }
}

// If a step finishes an aggregate that can't be merged, and its arguments are built in, that was
// handed their values on every row.
spec fn Plan.is_raw_answer(self, id: StepId, answer: Number?, rows: [Row]) -> Bool {
  opaque

  some(:finish(name, input)) = @steps.get(id) else return true
  gathering = @steps.get(input) else return true
  arguments = step_values.formulas_at(@nodes, gathering.operands())
  not @catalog.is_raw(name)
    or not step_values.are_built_in(arguments)
    or is_handed(
      @catalog.aggregates[name],
      summary.complete(meaning.on_each_row(arguments, rows)),
      answer,
    )
}

// Whether the coordinator's slots are right after this many rounds.
spec fn Plan.is_right_after(self, done: Int, values: [Number?], rows: [Row]) -> Bool {
  opaque

  values.size == @steps.size
    and are_right(@nodes, done, values, rows)
    and every id, node in @nodes {
      if not node.is_per_row and node.rounds_needed <= done { @is_raw_answer(id, values[id], rows) }
    }
}

// Whether each aggregate that the plan calls is one of these, and it knows which are raw.
pub spec fn Plan.declares(self, aggregates: [Aggregate]) -> Bool {
  (every name: Text { @catalog.is_raw(name) == is_declared_raw(aggregates, name) })
    and every _, known in @catalog.aggregates {
      any aggregate in aggregates { identical(known, aggregate) }
    }
}

pub proof fn raw_answer_is_the_originals(
  plan: Plan,
  aggregates: [Aggregate],
  given: Map<Text, Number?>,
  output: Str,
  name: Text,
  arguments: List<Formula>,
  rows: [Row],
) {
  require plan.computes(output, :own(name, arguments)),
    plan.declares(aggregates),
    plan.are_answers(given, rows)
  require is_declared_raw(aggregates, name), step_values.are_built_in(arguments)
  claim given.get(output) is some(answer) and any declared in aggregates {
    declared.name == name
      and is_handed(declared, summary.complete(meaning.on_each_row(arguments, rows)), answer)
  }

  id = plan.outputs[output]
  prove plan.is_raw_answer(id, given[output], rows)
  if graph.finishes(plan.nodes, id, name) is some(inputs) {
    rewritten = step_values.formulas_at(plan.nodes, inputs)
    rewriting.arguments_are_replaced(rewritten, arguments, rows)
  }
}

// Whether a request sends the values that are in the coordinator's slots.
spec fn Plan.is_request_from(self, request: Request, values: [Number?]) -> Bool {
  @could_send(request)
    and values.size == @steps.size
    and every at, id in @rounds[request.round].sent {
      value_at(at, request.values.numbers) == value_at(id, values)
    }
}

// The coordinator can go down each list once, and writes no slot twice.
spec fn Plan.is_in_order(self, round: Round) -> Bool {
  rounds.is_ascending(round.partials)
    and rounds.is_ascending(round.finishing)
    and (every id in round.partials { id < @steps.size })
    and every id in round.finishing { id < @steps.size and not round.partials.has(id) }
}

// What `finish_round` does to the coordinator's slots.
spec fn is_round_finished(
  steps: [Step],
  round: Round,
  merged: [Partial],
  before: [Number?],
  values: [Number?],
) -> Bool {
  values.size == before.size
    and (every id in 0..values.size {
      round.partials.has(id) or round.finishing.has(id) or values[id] == before[id]
    })
    and (every at, id in round.partials {
      if merged.get(at) is some(partial) and partial.summary() is :reduced(number) {
        value_at(id, values) == number
      }
    })
    and every id in round.finishing {
      steps.get(id) is some(:finish(_, _)) or is_computed(steps, id, values)
    }
}

// If a step finishes an aggregate that can't be merged, that was handed all the merged raw values.
spec fn Plan.is_handed_over(
  self,
  round: Round,
  merged: [Partial],
  id: StepId,
  answer: Number?,
) -> Bool {
  if @steps.get(id) is some(:finish(name, input)) and @catalog.is_raw(name) {
    round.partials.find(input) is some(at)
      and at < merged.size
      and merged[at].summary() is :raw(rows)
      and is_handed(@catalog.aggregates[name], rows, answer)
  } else {
    true
  }
}

spec fn Plan.are_handed_over(self, round: Round, merged: [Partial], values: [Number?]) -> Bool {
  every id in round.finishing {
    id < values.size and @is_handed_over(round, merged, id, values[id])
  }
}

spec fn Plan.has_constants(self, values: [Number?]) -> Bool {
  values.size == @steps.size and every id in @constants { is_computed(@steps, id, values) }
}

// Whether each output's answer is the value in its slot.
spec fn Plan.are_read_from(self, given: Map<Text, Number?>, values: [Number?]) -> Bool {
  every name, id in @outputs {
    given.get(name) is some(answer) and id < values.size and answer == values[id]
  }
}

proof fn read_answers_are_right(
  plan: Plan,
  given: Map<Text, Number?>,
  values: [Number?],
  rows: [Row],
) {
  require plan.are_read_from(given, values), plan.is_right_after(plan.rounds.size, values, rows)
  claim plan.are_answers(given, rows)

  // Spelled out for an importer, whose search for the proof is shorter than ours.
  prove every name, id in plan.outputs {
    is_answer(value_of(given[name]), graph.formula_at(plan.nodes, id), rows)
      and plan.is_raw_answer(id, given[name], rows)
  } by {
    prove not plan.nodes[id].is_per_row and plan.nodes[id].rounds_needed <= plan.rounds.size
    prove plan.is_raw_answer(id, values[id], rows)
        and is_answer(value_at(id, values), plan.nodes[id].formula, rows) by {
      unfold plan.is_right_after(plan.rounds.size, values, rows)
    }

    prove identical(given[name], values[id])
  }
}

proof fn constants_are_right(plan: Plan, values: [Number?]) {
  require plan.has_constants(values)
  claim every all: RowList { plan.is_right_after(0, values, all.rows) } by {
    step_values.round_is_right(plan.nodes, plan.steps, 0, values, all.rows)
  }
}

proof fn round_is_concluded(
  plan: Plan,
  request: Request,
  replies: [Reply],
  merged: Reply,
  before: [Number?],
  values: [Number?],
) {
  require plan.keys.size == 0, plan.is_request_from(request, before)
  require plan.fits(request, merged), plan.is_merge_of(merged, replies)

  spec round = plan.rounds[request.round]

  require is_round_finished(plan.steps, round, merged.partials, before, values)
  require plan.are_handed_over(round, merged.partials, values)

  claim every all: RowList {
    if plan.covers(request, replies, all.rows)
        and plan.is_right_after(request.round, before, all.rows) {
      plan.is_right_after(request.round + 1, values, all.rows)
    }
  } by {
    prove every division: Division {
      if plan.are_replies_for(request, replies, division.shares)
          and is_permutation(joined(division.shares), all.rows) {
        plan.is_right_after(request.round + 1, values, all.rows)
      }
    } by {
      right_replies_merge(plan, request, replies, division.shares)
      rounds.round_without_keys(plan.nodes, request.round + 1, round)
      ending = Ending {
        done: request.round,
        round,
        given: plan.given(request),
        merged: merged.partials,
        before,
        values,
      }

      slots_stay_right(plan, ending, joined(division.shares), all.rows)
    }
  }
}

// The end of a round: how many came before it, what the shards were given and replied, and the
// coordinator's slots before and after.
spec data Ending {
  done: Size,
  round: Round,
  given: Given,
  merged: [Partial],
  before: [Number?],
  values: [Number?],
}

// Whether the shards were sent what was in the slots, and the slots were then filled from the
// partial values of these rows.
spec fn Plan.is_ending(self, ending: Ending, rows: [Row]) -> Bool {
  (round, given) = (ending.round, ending.given)
  rounds.is_round(@nodes, ending.done + 1, round)
    and ending.before.size == @steps.size
    and given.steps == @steps
    and given.sent == round.sent
    and (every at, id in round.sent { value_at(at, given.values) == value_at(id, ending.before) })
    and are_partials_of(given, round.partials, ending.merged, rows)
    and is_round_finished(@steps, round, ending.merged, ending.before, ending.values)
    and @are_handed_over(round, ending.merged, ending.values)
}

proof fn slots_stay_right(plan: Plan, ending: Ending, met: [Row], rows: [Row]) {
  require plan.is_ending(ending, met), is_permutation(met, rows)
  require plan.is_right_after(ending.done, ending.before, rows)
  claim plan.is_right_after(ending.done + 1, ending.values, rows)

  values_stay_right(plan, ending, met, rows)
  raw_answers_stay_right(plan, ending, met, rows)
}

proof fn values_stay_right(plan: Plan, ending: Ending, met: [Row], rows: [Row]) {
  require plan.is_ending(ending, met), is_permutation(met, rows)
  require are_right(plan.nodes, ending.done, ending.before, rows)
  claim are_right(plan.nodes, ending.done + 1, ending.values, rows)

  (nodes, number, values) = (plan.nodes, ending.done + 1, ending.values)
  prove every id in ending.round.partials {
    is_answer(value_at(id, values), nodes[id].formula, rows)
  } by {
    step_values.partial_is_right(nodes, ending.given, number, ending.round, id, met, rows)
  }

  step_values.round_is_right(nodes, plan.steps, number, values, rows)
}

proof fn raw_answers_stay_right(plan: Plan, ending: Ending, met: [Row], rows: [Row]) {
  require plan.is_ending(ending, met), is_permutation(met, rows)
  require plan.is_right_after(ending.done, ending.before, rows)
  claim every id, node in plan.nodes {
    if not node.is_per_row and node.rounds_needed <= ending.done + 1 {
      plan.is_raw_answer(id, ending.values[id], rows)
    }
  }

  prove every id in ending.round.finishing { plan.is_raw_answer(id, ending.values[id], rows) } by {
    raw_answer_is_right(plan, ending, id, ending.values[id], met, rows)
  }
}

proof fn raw_answer_is_right(
  plan: Plan,
  ending: Ending,
  id: StepId,
  answer: Number?,
  met: [Row],
  rows: [Row],
) {
  require plan.is_ending(ending, met),
    is_permutation(met, rows),
    step_values.is_well_informed(ending.given, plan.nodes, rows)
  require plan.is_handed_over(ending.round, ending.merged, id, answer)

  claim plan.is_raw_answer(id, answer, rows)

  if plan.steps.get(id) is some(:finish(name, input))
      and plan.catalog.is_raw(name)
      and ending.round.partials.find(input) is some(at) {
    arguments = step_values.formulas_at(plan.nodes, plan.steps[input].operands())
    if step_values.are_built_in(arguments) and ending.merged[at].summary() is :raw(kept) {
      step_values.raw_values_are_right(
        plan.nodes,
        ending.given,
        ending.done + 1,
        ending.round,
        input,
        met,
        rows,
      )
      partial.handed_in_any_order(
        plan.catalog.aggregates[name],
        kept,
        summary.complete(meaning.on_each_row(arguments, rows)),
        answer,
      )
    }
  }
}
