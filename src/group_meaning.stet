// What claims say of groups, and the proofs that a group's rows are treated as all the rows would
// be without keys. None of this is compiled.
part of plan

// Whether these are the keys of the row at a position.
pub spec fn Plan.are_keys_of(self, keys: Keys, shard: Table, at: Int) -> Bool {
  keys.size == @keys.size and every position, id in @keys {
    is_key(keys[position], graph.formula_at(@nodes, id), shard, at)
  }
}

// A key is text just if its formula is a column that has text there, and is a number just if its
// formula has a value there. Otherwise it's missing.
pub spec fn is_key(key: KeyValue, formula: Formula, shard: Table, at: Int) -> Bool {
  row = shard.named_rows().get(at) else return false
  text = if formula is :column(name) { shard.text_at(name, at) } else { none }
  (if key is :text(given) { text == given } else { text is none })
    and if meaning.is_built_in(formula) {
      value = meaning.meaning(formula, row, [])
      if key is :number(given) { value == given.rational() } else { value is none }
    }
}

spec fn is_source(source: KeySource, id: StepId, step: Step, shard: Table) -> Bool {
  match source {
    :texts(column) => step is :column(name) and shard.text_columns.find(name) == column
    :numbers(column) => step is :column(name) and shard.columns.find(name) == column
    :computed(computed) => computed == id and step is not :column(_)
  }
}

proof fn keys_are_computed(plan: Plan, keying: Round, row: Row, values: [Number?]) {
  spec given = Given { steps: plan.steps, sent: [], values: [] }

  require keying == Round { sent: [], per_row: plan.key_steps, partials: [], finishing: [] }
  require given.is_loaded(plan.constants, values)
  require every id in plan.key_steps { shard_meaning.is_computed_on(row, plan.steps, id, values) }

  claim every id in plan.keys {
    formula = plan.nodes[id].formula
    if plan.steps[id] is not :column(_) and meaning.is_built_in(formula) {
      value_at(id, values) == meaning.meaning(formula, row, [])
    }
  } by {
    if plan.steps[id] is not :column(_) and meaning.is_built_in(plan.nodes[id].formula) {
      shard_meaning.slot_is_right(given, keying, plan.constants, row, values, id)

      // Finding the keys is like a round that comes before all the others.
      answers.shard_value_is_right(plan.nodes, given, -1, keying, id, row, [])
    }
  }
}

// The keys that a shard gives each of its rows. `keys_of_rows` claims that they're the right ones.
pub spec fn Plan.labels(self, shard: Table) -> [Keys] {
  opaque

  if shard.rows.size > 0 and @keys_of_rows(shard) returns found { found } else { [] }
}

// The positions of the rows that have these keys.
spec fn positions_of(keys: Keys, labels: [Keys]) -> [Size] {
  claim every at in result { at < labels.size and labels[at] == keys }

  last = labels.last() else return []
  before = positions_of(keys, labels[..labels.size - 1])
  if last == keys and Size.of(labels.size - 1) is some(at) { before + [at] } else { before }
}

// A shard's rows in one group.
pub spec fn Plan.rows_in(self, keys: Keys, shard: Table) -> [Row] {
  shard.rows_at(positions_of(keys, @labels(shard)))
}

// What a shard has to go on for one group: the values for all, and then the group's own.
spec fn Plan.given_for(self, request: Request, keys: Keys) -> Given {
  round = @rounds.get(request.round) else return @given(request)
  Given {
    steps: @steps,
    sent: round.sent + round.sent_by_group,
    values: request.values + request.sent_for(keys),
  }
}

spec fn Request.sent_for(self, keys: Keys) -> [Number?] {
  if @groups is some(groups) and groups.values.get(keys) is some(sent) { sent } else { [] }
}

// Whether a group is there just if it has rows, with the partial values that those should give.
pub spec fn Plan.has_group_for(
  self,
  request: Request,
  groups: PartialsByGroup,
  keys: Keys,
  rows: [Row],
) -> Bool {
  round = @rounds.get(request.round) else return false
  partials = groups.get(keys) else return rows.size == 0
  rows.size > 0
    and are_partials_of(@given_for(request, keys), round.partials_by_group, partials, rows)
}

proof fn row_is_in_its_group(keys: Keys, labels: [Keys]) {
  require labels.size <= Size.max_items()
  decreases labels.size
  claim every at in 0..labels.size {
    positions_of(keys, labels).count_of(at) == Int(labels[at] == keys)
  }

  if labels.size > 0 { row_is_in_its_group(keys, labels[..labels.size - 1]) }
}

// A group's partial values for the whole round are the overall ones, followed by its own.
proof fn partials_divide(given: Given, round: Round, both: [Partial], rows: [Row]) {
  spec split = round.partials.size

  require are_partials_of(given, round.partials + round.partials_by_group, both, rows)

  claim all_fit(given.steps, round.partials, both[..split])
  claim all_fit(given.steps, round.partials_by_group, both[split..])
  claim are_partials_of(given, round.partials_by_group, both[split..], rows)

  ids = round.partials + round.partials_by_group
  prove every at, id in round.partials { ids[at] == id }
  prove every at, id in round.partials_by_group { ids[split + at] == id }
  right_values_fit(given, round.partials, both[..split], rows)
  right_values_fit(given, round.partials_by_group, both[split..], rows)
}
