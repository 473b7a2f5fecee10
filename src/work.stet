// A shard's part of a round: the partial values of its rows.
part of plan

// Does a shard's part of a round. `name` is the one that the coordinator knows the shard by.
pub fn Plan.work(self, request: Request, name: Str, shard: Table) -> Reply fails RunError {
  claim if request.plan != @fingerprint { fails }
  claim if succeeds { result.is_to(request) and result.shards.keys() == [name] }
  claim if succeeds and not @is_by_group(request) {
    @is_reply_for(request, result, shard.named_rows())
  }

  claim if succeeds and @is_by_group(request) {
    @fits(request, result) and @is_labeled(shard) and every keys: Keys {
      @has_group_for(request, result.by_group(), keys, @rows_in(keys, shard))
    }
  }

  // A group's value is never guessed.
  claim if succeeds and request.groups is some(sent) {
    every keys, _ in result.by_group() { sent.values.has(keys) }
  }

  claim if not @could_send(request) {
    fails :wrong_request
  } else if @is_by_group(request) {
    if @lacks_column(request, shard) { fails }
  } else {
    fails == @lacks_column(request, shard) and not fails :wrong_request and not fails :wrong_reply
  }

  round = @round_of(request)
  shards = Set<Text>.of([name])

  // A shard that has never had a row may not know its columns.
  if shard.rows.is_empty() { return @empty_reply(request, shards) }

  if round.replies_by_group {
    (partials, by_group) = @work_by_group(request, shard)
    groups = Box.of(GroupPartials(request.groups_digest(), by_group))
    return Reply { request: request.quote(), shards, partials, groups }
  }

  var values = @constant_values()
  @load(round, request.values.numbers, edit values)
  positions = round.per_row.map(id => column_position(@steps[id], shard))
  partials = @work_by_halves(
    round,
    request.values.numbers,
    positions,
    shard,
    none,
    0,
    shard.rows.size,
    edit values,
  )
  Reply { request: request.quote(), shards, partials }
}

// The reply for no rows.
fn Plan.empty_reply(self, request: Request, take shards: Set<Text>) -> Reply {
  proved require @could_send(request)
  claim @fits(request, result)
    and identical(result.shards, old shards)
    and result.by_group().size == 0
  claim are_partials_of(@given(request), @rounds[request.round].partials, result.partials, [])

  round = @rounds[request.round]
  prove every id in round.partials {
    summary.fits(@steps[id], summary.of_rows(@steps[id], []))
  } by {
    summary.rows_fit(@steps[id], [])
  }

  var reply = Reply { request: request.quote(), shards, partials: @empty_partials(round) }
  if round.replies_by_group {
    reply.groups = Box.of(GroupPartials(request.groups_digest(), Map()))
  }

  reply
}

fn Plan.empty_partials(self, round: Round) -> List<Partial> {
  round.partials.map(id => partial.empty(@steps[id], @catalog))
}

// Up to this many rows are added one at a time, which is quickest while partial values are small.
const block_size = 64

// Returns the partial values of a range of a shard's rows, or of a group's, if `members` has their
// positions. A sum of fractions or a user's state can grow with its rows, and adding every row to
// one total would then take quadratic time.
fn Plan.work_by_halves(
  self,
  round: Round,
  sent: [Number?],
  positions: [Size?],
  shard: Table,
  members: [Size]?,
  start: Size,
  end: Size,
  edit values: [Number?],
) -> List<Partial> {
  spec given = Given { steps: @steps, sent: round.sent, values: sent }
  spec rows = if members is some(listed) { shard.rows_at(listed) } else { shard.named_rows() }
  proved require round.is_runnable(@steps, @constants) and start <= end <= rows.size
  proved require are_positions(@steps, round, positions, shard.columns)
  proved require given.is_loaded(@constants, values)
  decreases end - start
  claim given.is_loaded(@constants, values)
  claim are_partials_of(given, round.partials, result, rows[start..end])

  if end - start > block_size {
    middle = start + (end - start) / 2
    var partials =
      @work_by_halves(round, sent, positions, shard, members, start, middle, edit values)
    later = @work_by_halves(round, sent, positions, shard, members, middle, end, edit values)
    @merge_partials(round.partials, edit partials, later)
    proof halves_merge(given, round, rows, start, middle, end)
    return partials
  }

  var partials = @empty_partials(round)
  for at in start..end {
    invariant given.is_loaded(@constants, values)
    invariant are_partials_of(given, round.partials, partials, rows[start..at])

    row = shard.rows[if members is some(listed) { listed[at] } else { at }]
    spec before = values
    @compute_row(round, positions, row, edit values)
    proof row_is_computed(given, round, @constants, positions, rows[at], before, values)
    @add_row(round, values, edit partials)
    proof row_is_counted(given, round, @constants, values, rows[start..at], rows[at])
    prove rows[start..at + 1] == rows[start..at] + [rows[at]]
  }

  partials
}

// Fills the slots of the steps that a round is sent.
fn Plan.load(self, round: Round, sent: [Number?], edit values: [Number?]) {
  proved require round.is_runnable(@steps, @constants) and sent.size == round.sent.size
  proved require @has_constants(values)
  claim Given { steps: @steps, sent: round.sent, values: sent }.is_loaded(@constants, values)

  for at, id in round.sent {
    invariant every constant in @constants { is_computed(@steps, constant, values) }
    invariant every done in 0..at { value_at(round.sent[done], values) == value_at(done, sent) }

    values[id] = sent[at]
  }
}

// Returns where a step's value is in the shard's rows, or none if the step isn't a column.
fn column_position(step: Step, shard: Table) -> Size? fails RunError {
  claim if step is :column(name) and not shard.columns.has(name) {
    if shard.text_columns.has(name) {
      fails :text_column(name)
    } else {
      fails :missing_column(name)
    }
  } else {
    succeeds and is_position(result, step, shard.columns)
  }

  :column(name) = step else return none
  if shard.find_text_column(name) is not none { fail :text_column(name) }
  some(shard.find_column(name) else fail :missing_column(name))
}

// Fills the slots of the round's per-row steps, and leaves the others alone.
fn Plan.compute_row(
  self,
  round: Round,
  positions: [Size?],
  row: [Number?],
  edit values: [Number?],
) {
  proved require round.is_runnable(@steps, @constants)
  proved require positions.size == round.per_row.size and values.size == @steps.size
  claim every id in 0..values.size { round.per_row.has(id) or values[id] == (old values)[id] }
  claim every at, id in round.per_row { is_filled(@steps, id, positions[at], row, values) }

  for at, id in round.per_row {
    spec before = values
    values[id] = if positions[at] is some(position) {
      row[position]
    } else {
      computed(@steps[id], values)
    }

    proof others_are_kept(@steps, before, values, id)
  }
}

fn Plan.add_row(self, round: Round, values: [Number?], edit partials: [Partial]) {
  proved require partials.size == round.partials.size
    and every id in round.partials { id < @steps.size }
  claim every at, id in round.partials {
    partials[at].summary() == summary.merged(
      @steps[id],
      (old partials)[at].summary(),
      summary.of_one_row(@steps[id], partial.values_at(@steps[id].operands(), values)),
    )
  }

  for at, id in round.partials { partials[at].add_row(@steps[id], values, @catalog) }
}
