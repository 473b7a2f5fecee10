// What claims say of groups, and the proofs that a group's rows are treated as all the rows would
// be without keys. None of this is compiled.
part of plan

// Whether these are the keys of the row at a position.
pub spec fn Plan.are_keys_of(self, keys: Keys, shard: Table, at: Int) -> Bool {
  keys.size == @keys.size and every position, id in @keys {
    is_key(keys[position], graph.formula_at(@nodes, id), shard, at)
  }
}

// A key is text just if its formula is a column that has text there, and is a number just if its
// formula has a value there. Otherwise it's missing.
pub spec fn is_key(key: KeyValue, formula: Formula, shard: Table, at: Int) -> Bool {
  row = shard.named_rows().get(at) else return false
  text = if formula is :column(name) { shard.text_at(name, at) } else { none }
  (if key is :text(given) { text == given } else { text is none })
    and if meaning.is_built_in(formula) {
      value = meaning.meaning(formula, row, [])
      if key is :number(given) { value == given.rational() } else { value is none }
    }
}

spec fn is_source(source: KeySource, id: StepId, step: Step, shard: Table) -> Bool {
  match source {
    :texts(column) => step is :column(name) and shard.text_columns.find(name) == column
    :numbers(column) => step is :column(name) and shard.columns.find(name) == column
    :computed(computed) => computed == id and step is not :column(_)
  }
}

proof fn keys_are_computed(plan: Plan, keying: Round, row: Row, values: [Number?]) {
  spec given = Given { steps: plan.steps, sent: [], values: [] }

  require keying == Round { sent: [], per_row: plan.key_steps, partials: [], finishing: [] }
  require given.is_loaded(plan.constants, values)
  require every id in plan.key_steps { shard_meaning.is_computed_on(row, plan.steps, id, values) }

  claim every id in plan.keys {
    formula = plan.nodes[id].formula
    if plan.steps[id] is not :column(_) and meaning.is_built_in(formula) {
      value_at(id, values) == meaning.meaning(formula, row, [])
    }
  } by {
    if plan.steps[id] is not :column(_) and meaning.is_built_in(plan.nodes[id].formula) {
      shard_meaning.slot_is_right(given, keying, plan.constants, row, values, id)

      // Finding the keys is like a round that comes before all the others.
      step_values.shard_value_is_right(plan.nodes, given, -1, keying, id, row, [])
    }
  }
}

// The keys that a shard gives each of its rows. `keys_of_rows` claims that they're the right ones.
pub spec fn Plan.labels(self, shard: Table) -> [Keys] {
  opaque

  if shard.rows.size > 0 and @keys_of_rows(shard) returns found { found } else { [] }
}

// Whether every one of a shard's rows has been given its keys.
pub spec fn Plan.is_labeled(self, shard: Table) -> Bool {
  opaque

  @labels(shard).size == shard.rows.size
    and every at, keys in @labels(shard) { @are_keys_of(keys, shard, at) }
}

// A plan's keys are those of the formulas that it was given.
pub proof fn keys_are_the_originals(
  plan: Plan,
  formulas: [Formula],
  keys: Keys,
  shard: Table,
  at: Int,
) {
  require plan.has_keys(formulas), plan.are_keys_of(keys, shard, at)
  claim keys.size == formulas.size and every position, formula in formulas {
    formula is :over_all_rows(_) or is_key(keys[position], formula, shard, at)
  }
}

// The positions of the rows that have these keys.
spec fn positions_of(keys: Keys, labels: [Keys]) -> [Size] {
  claim every at in result { at < labels.size and labels[at] == keys }

  last = labels.last() else return []
  before = positions_of(keys, labels[..labels.size - 1])
  if last == keys and Size.of(labels.size - 1) is some(at) { before + [at] } else { before }
}

// A shard's rows in one group.
pub spec fn Plan.rows_in(self, keys: Keys, shard: Table) -> [Row] {
  shard.rows_at(positions_of(keys, @labels(shard)))
}

// The group's rows on all of these shards.
pub spec fn Plan.rows_with(self, keys: Keys, shards: [Table]) -> [Row] {
  opaque

  joined(shards.map(shard => @rows_in(keys, shard)))
}

// What a shard has to go on for one group: the values for all, and then the group's own.
spec fn Plan.given_for(self, request: Request, keys: Keys) -> Given {
  round = @rounds.get(request.round) else return @given(request)
  Given {
    steps: @steps,
    sent: round.sent + round.sent_by_group,
    values: request.values.numbers + request.sent_for(keys),
  }
}

spec fn Request.sent_for(self, keys: Keys) -> [Number?] {
  groups = @groups else return []
  own = groups.values.get(keys) else return []
  if own.size == 0 and groups.values.get(rest_keys) is some(shared) { shared } else { own }
}

// Whether a group is there just if it has rows, with the partial values that those should give.
pub spec fn Plan.has_group_for(
  self,
  request: Request,
  groups: PartialsByGroup,
  keys: Keys,
  rows: [Row],
) -> Bool {
  opaque

  round = @rounds.get(request.round) else return false
  partials = groups.get(keys) else return rows.size == 0
  rows.size > 0
    and are_partials_of(@given_for(request, keys), round.partials_by_group, partials, rows)
}

proof fn row_is_in_its_group(keys: Keys, labels: [Keys]) {
  require labels.size <= Size.max_items()
  decreases labels.size
  claim every at in 0..labels.size {
    positions_of(keys, labels).count_of(at) == Int(labels[at] == keys)
  }

  if labels.size > 0 { row_is_in_its_group(keys, labels[..labels.size - 1]) }
}

// A group's partial values for the whole round are the overall ones, followed by its own.
proof fn partials_divide(given: Given, round: Round, both: [Partial], rows: [Row]) {
  spec split = round.partials.size

  require are_partials_of(given, round.partials + round.partials_by_group, both, rows)

  claim all_fit(given.steps, round.partials, both[..split])
  claim all_fit(given.steps, round.partials_by_group, both[split..])
  claim are_partials_of(given, round.partials_by_group, both[split..], rows)

  right_values_fit(given, round.partials, both[..split], rows)
}

// Whether each reply is right about one group, for the rows of it that are at the same position.
pub spec fn Plan.have_group_for(
  self,
  request: Request,
  replies: [Reply],
  keys: Keys,
  shares: [[Row]],
) -> Bool {
  replies.size == shares.size
    and every at, reply in replies { @has_group_for(request, reply.by_group(), keys, shares[at]) }
}

// Merging such replies gives one that's right for all those rows. That can be merged again, so this
// covers batches, and a tree of any shape.
pub proof fn merging_joins_groups(
  plan: Plan,
  request: Request,
  replies: [Reply],
  merged: PartialsByGroup,
  keys: Keys,
  shares: [[Row]],
) {
  require plan.merges_groups(request, merged, replies),
    plan.have_group_for(request, replies, keys, shares)
  claim plan.has_group_for(request, merged, keys, joined(shares))

  round = plan.rounds[request.round]
  all = groups_in(replies)
  prove is_merged(plan.steps, round, merged.get(keys), lists_for(keys, all))
  group_is_held(keys, all, shares)
  prove every at, id in round.partials_by_group {
    merge_of(plan.steps[id], at, lists_for(keys, all))
      == plan.given_for(request, keys).partial(plan.steps[id], joined(shares))
  } by {
    group_partial_merges(plan.given_for(request, keys), plan.steps[id], at, keys, all, shares)
  }
}

proof fn group_is_held(keys: Keys, all: [PartialsByGroup], shares: [[Row]]) {
  require all.size == shares.size,
    every at, groups in all { groups.has(keys) == (shares[at].size > 0) }
  decreases all.size
  claim (lists_for(keys, all).size > 0) == (joined(shares).size > 0)

  if all.size > 0 {
    group_is_held(keys, all[..all.size - 1], shares[..all.size - 1])
  }
}

proof fn group_partial_merges(
  given: Given,
  step: Step,
  at: Int,
  keys: Keys,
  all: [PartialsByGroup],
  shares: [[Row]],
) {
  require all.size == shares.size
  require every index, groups in all {
    if groups.get(keys) is some(list) {
      list.get(at) is some(partial) and partial.summary() == given.partial(step, shares[index])
    } else {
      shares[index].size == 0
    }
  }

  decreases all.size
  claim merge_of(step, at, lists_for(keys, all)) == given.partial(step, joined(shares))

  if shares.last() is some(last) {
    before = shares.size - 1
    group_partial_merges(given, step, at, keys, all[..before], shares[..before])
    shard_meaning.shards_merge(given, step, joined(shares[..before]), last)
  }
}
