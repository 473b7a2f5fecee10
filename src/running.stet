// Carries out a plan: a shard's work, the merging of replies, and the coordinator's rounds.
part of plan

// Coordinates the rounds, and returns each output's value by name. `ask` is called once for each
// round, and the run fails unless its replies, in any order, cover each of the shards exactly once.
// Give each run a new name, since that's all that tells its replies from another run's.
pub fn Plan.run<E>(
  self,
  name: Str,
  shards: [Text],
  ask: fn(Request) -> List<Reply> fails RunError | E,
) -> Map<Text, Number?> fails RunError | E {
  // If each round's replies cover the rows, the answers are those of all the rows together.
  claim every all: AllRows {
    if succeeds and @has_covered(all.rows) { @are_answers(result, all.rows) }
  }

  listed = listed_shards(shards)
  if not @keys.is_empty() { fail :has_keys }
  var values = @constant_values()
  proof constants_are_right(self, values)
  for position in 0..@rounds.size {
    invariant values.size == @steps.size
    invariant every all: AllRows {
      if @has_covered(all.rows) { @is_right_after(position, values, all.rows) }
    }

    request = @request(name, position, values)
    _ = @conclude_round(request, listed, ask(request), edit values)
  }

  @answers(values)
}

// Returns a round's request, apart from any values for the groups.
fn Plan.request(self, name: Str, position: Size, values: [Number?]) -> Request {
  sent = @rounds[position].sent.map(id => values[id])
  Request { run: name, plan: @fingerprint, round: position, values: Values(sent) }
}

// Merges a round's replies, and fills the slots of the steps that were waiting for them. Returns
// the partial values of each group, if there are any.
fn Plan.conclude_round(
  self,
  request: Request,
  listed: Set<Text>,
  take replies: List<Reply>,
  edit values: [Number?],
) -> PartialsByGroup fails RunError {
  proved require @is_request_from(request, values)
  spec round = @rounds[request.round]
  claim if succeeds { @all_groups_fit(round, result) }
  claim if succeeds and round.replies_by_group { @merges_groups(request, result, old replies) }
  claim if succeeds and not round.replies_by_group { result.size == 0 }
  claim if round.partials.size == 0 and round.finishing.size == 0 { values == old values }
  claim succeeds
    == (@all_answer(request, old replies) and counts_each_once(old replies, listed.keys()))
  claim every name: Text {
    times = times_covered(name, old replies)
    (if fails :missing_shard(name) { listed.has(name) and times == 0 })
      and (if fails :doubled_shard(name) { times > 1 })
      and if fails :unlisted_shard(name) { not listed.has(name) and times > 0 }
  }

  claim if @all_answer(request, old replies) {
    succeeds or fails :missing_shard(_) | :doubled_shard(_) | :unlisted_shard(_)
  } else {
    fails :wrong_reply
  }

  claim every all: AllRows {
    if succeeds
        and @keys.size == 0
        and @covers(request, old replies, all.rows)
        and @is_right_after(request.round, old values, all.rows) {
      @is_right_after(request.round + 1, values, all.rows)
    }
  }

  spec before = values
  merged = @merge(request, replies)
  refuse_unlisted(merged.shards, listed)
  refuse_missing(merged.shards, listed)

  spec kept = merged
  @finish_round(@rounds[request.round], take merged.partials, edit values)
  proof if @keys.size == 0 {
    round_is_concluded(self, request, old replies, kept, before, values)
  }

  groups = take merged.groups else return Map()
  groups.into_partials()
}

fn Plan.finish_round(self, round: Round, take merged: List<Partial>, edit values: [Number?]) {
  proved require values.size == @steps.size
    and merged.size == round.partials.size
    and @is_in_order(round)
  claim is_finished(@steps, round, merged, old values, values)
  claim @are_handed_over(round, merged, values)

  var partials = Map<StepId, Partial>()
  for at, value in take merged {
    invariant every other in 0..values.size {
      round.partials.has(other) or values[other] == (old values)[other]
    }

    invariant every done in 0..at {
      if (old merged)[done].summary() is :reduced(number) {
        value_at(round.partials[done], values) == number
      }
    }

    invariant every id, _ in partials { round.partials[..at].has(id) }
    invariant every done in 0..at {
      partials.get(round.partials[done]) is some(sorted)
        and partial.is_sorting_of(sorted, (old merged)[done])
    }

    id = round.partials[at]
    if value.is_reduced() { values[id] = value.number() }
    partials.get_or_insert(id, value).sort()
  }

  spec stored = values
  for at, id in round.finishing {
    invariant every other in 0..values.size {
      round.finishing.has(other) or values[other] == stored[other]
    }

    invariant every done in round.finishing[..at] {
      @steps[done] is :finish(_, _) or is_computed(@steps, done, values)
    }

    invariant every done in round.finishing[..at] {
      @is_handed_over(round, old merged, done, values[done])
    }

    spec before = values
    values[id] = match @steps[id] {
      :finish(name, input) => partials[input].finish(@catalog.aggregates[name])
      else => computed(@steps[id], values)
    }

    proof if @steps[id] is :finish(name, input)
        and @catalog.is_raw(name)
        and round.partials.find(input) is some(position) {
      partial.sorted_rows_are_handed(
        @catalog.aggregates[name],
        partials[input],
        (old merged)[position],
        values[id],
      )
    }

    prove @is_handed_over(round, old merged, id, values[id])

    proof others_are_kept(@steps, before, values, id)
  }
}

fn Plan.answers(self, values: [Number?]) -> Map<Text, Number?> {
  claim @are_read_from(result, values)
  claim every all: AllRows {
    if @is_right_after(@rounds.size, values, all.rows) { @are_answers(result, all.rows) }
  } by {
    read_answers_are_right(self, result, values, all.rows)
  }

  var answers = Map<Text, Number?>()
  for name, id in @outputs { answers[name] = values[id] }
  answers
}

// Runs the plan on shards that are all in this program's memory. No reply can go astray there, so
// they need no names of their own, and are read as the batches of one shard. It has its own loop,
// since the proof of its claim isn't found reliably if the replies come from a closure.
pub fn Plan.run_on(self, shards: [Table]) -> Map<Text, Number?> fails RunError {
  claim every all: AllRows {
    if succeeds and is_permutation(rows_of(shards), all.rows) { @are_answers(result, all.rows) }
  }

  claim if fails and @keys.size == 0 {
    any shard in shards { @may_lack_column(shard) }
  }

  if not @keys.is_empty() { fail :has_keys }
  var values = @constant_values()
  proof constants_are_right(self, values)
  for position in 0..@rounds.size {
    invariant every all: AllRows {
      if is_permutation(rows_of(shards), all.rows) { @is_right_after(position, values, all.rows) }
    }

    request = @request("", position, values)
    reply = @work_on_all(request, shards)
    proof one_reply_covers(self, request, reply, rows_of(shards))
    _ = @conclude_round(request, Set.of([""]), [reply], edit values)
  }

  @answers(values)
}

fn Plan.work_on_all(self, request: Request, shards: [Table]) -> Reply fails RunError {
  claim if succeeds { @fits(request, result) and result.shards.keys() == [""] }
  claim if succeeds and not @is_by_group(request) {
    @is_reply_for(request, result, rows_of(shards))
  }

  claim every keys: Keys, all: AllRows {
    if succeeds and is_permutation(@rows_with(keys, shards), all.rows) {
      @covers_group(request, [result], keys, all.rows)
    }
  }

  claim if fails and @could_send(request) and not @is_by_group(request) {
    any shard in shards { @may_lack_column(shard) }
  }

  batches = shards.map(shard => @work(request, "", shard))
  proof if @could_send(request) and not @is_by_group(request) {
    right_replies_merge(self, request, batches, divided(shards).groups)
  }

  spec parts = batches
  merged = @merge_batches(request, "", batches)
  prove every keys: Keys, all: AllRows {
    if @is_by_group(request) and is_permutation(@rows_with(keys, shards), all.rows) {
      @covers_group(request, [merged], keys, all.rows)
    }
  } by {
    shares = shards.map(shard => @rows_in(keys, shard))
    merging_joins_groups(self, request, parts, merged.by_group(), keys, shares)
    one_reply_covers_group(self, request, merged, keys, joined(shares), all.rows)
  }

  merged
}

// Does a shard's part of a round. `name` is the one that the coordinator knows the shard by.
pub fn Plan.work(self, request: Request, name: Str, shard: Table) -> Reply fails RunError {
  claim if request.plan != @fingerprint { fails }
  claim if succeeds { result.is_to(request) and result.shards.keys() == [name] }
  claim if succeeds and not @is_by_group(request) {
    @is_reply_for(request, result, shard.named_rows())
  }

  claim if succeeds and @is_by_group(request) {
    @fits(request, result) and @is_labeled(shard) and every keys: Keys {
      @has_group_for(request, result.by_group(), keys, @rows_in(keys, shard))
    }
  }

  // A group's value is never guessed.
  claim if succeeds and request.groups is some(sent) {
    every keys, _ in result.by_group() { sent.values.has(keys) }
  }

  claim if not @could_send(request) {
    fails :wrong_request
  } else if @is_by_group(request) {
    if @lacks_column(request, shard) { fails }
  } else {
    fails == @lacks_column(request, shard) and not fails :wrong_request and not fails :wrong_reply
  }

  round = @round_of(request)
  shards = Set<Text>.of([name])

  // A shard that has never had a row may not know its columns.
  if shard.rows.is_empty() { return @empty_reply(request, shards) }

  if round.replies_by_group {
    (partials, by_group) = @work_by_group(request, shard)
    groups = Box.of(GroupPartials(request.groups_digest(), by_group))
    return Reply { request: request.quote(), shards, partials, groups }
  }

  var values = @constant_values()
  @load(round, request.values.numbers, edit values)
  positions = round.per_row.map(id => column_position(@steps[id], shard))
  partials = @work_by_halves(
    round,
    request.values.numbers,
    positions,
    shard,
    none,
    0,
    shard.rows.size,
    edit values,
  )
  Reply { request: request.quote(), shards, partials }
}

// The reply for no rows.
fn Plan.empty_reply(self, request: Request, take shards: Set<Text>) -> Reply {
  proved require @could_send(request)
  claim @fits(request, result)
    and identical(result.shards, old shards)
    and result.by_group().size == 0
  claim are_partials_of(@given(request), @rounds[request.round].partials, result.partials, [])

  round = @rounds[request.round]
  prove every id in round.partials {
    summary.fits(@steps[id], summary.of_rows(@steps[id], []))
  } by {
    summary.rows_fit(@steps[id], [])
  }

  var reply = Reply { request: request.quote(), shards, partials: @empty_partials(round) }
  if round.replies_by_group {
    reply.groups = Box.of(GroupPartials(request.groups_digest(), Map()))
  }

  reply
}

// Up to this many rows are added one at a time, which is quickest while partial values are small.
const block_size = 64

// Returns the partial values of a range of a shard's rows, or of a group's, if `members` has their
// positions. A sum of fractions or a user's state can grow with its rows, and adding every row to
// one total would then take quadratic time.
fn Plan.work_by_halves(
  self,
  round: Round,
  sent: [Number?],
  positions: [Size?],
  shard: Table,
  members: [Size]?,
  start: Size,
  end: Size,
  edit values: [Number?],
) -> List<Partial> {
  spec given = Given { steps: @steps, sent: round.sent, values: sent }
  spec rows = if members is some(listed) { shard.rows_at(listed) } else { shard.named_rows() }
  proved require round.is_runnable(@steps, @constants) and start <= end <= rows.size
  proved require are_positions(@steps, round, positions, shard.columns)
  proved require given.is_loaded(@constants, values)
  decreases end - start
  claim given.is_loaded(@constants, values)
  claim are_partials_of(given, round.partials, result, rows[start..end])

  if end - start > block_size {
    middle = start + (end - start) / 2
    var partials =
      @work_by_halves(round, sent, positions, shard, members, start, middle, edit values)
    later = @work_by_halves(round, sent, positions, shard, members, middle, end, edit values)
    @merge_partials(round.partials, edit partials, later)
    proof halves_merge(given, round, rows, start, middle, end)
    return partials
  }

  var partials = @empty_partials(round)
  for at in start..end {
    invariant given.is_loaded(@constants, values)
    invariant are_partials_of(given, round.partials, partials, rows[start..at])

    row = shard.rows[if members is some(listed) { listed[at] } else { at }]
    spec before = values
    @compute_row(round, positions, row, edit values)
    proof row_is_computed(given, round, @constants, positions, rows[at], before, values)
    @add_row(round, values, edit partials)
    proof row_is_counted(given, round, @constants, values, rows[start..at], rows[at])
    prove rows[start..at + 1] == rows[start..at] + [rows[at]]
  }

  partials
}

// Fills the slots of the steps that a round is sent.
fn Plan.load(self, round: Round, sent: [Number?], edit values: [Number?]) {
  proved require round.is_runnable(@steps, @constants) and sent.size == round.sent.size
  proved require @has_constants(values)
  claim Given { steps: @steps, sent: round.sent, values: sent }.is_loaded(@constants, values)

  for at, id in round.sent {
    invariant every constant in @constants { is_computed(@steps, constant, values) }
    invariant every done in 0..at { value_at(round.sent[done], values) == value_at(done, sent) }

    values[id] = sent[at]
  }
}

// Fills the slots of the round's per-row steps, and leaves the others alone.
fn Plan.compute_row(
  self,
  round: Round,
  positions: [Size?],
  row: [Number?],
  edit values: [Number?],
) {
  proved require round.is_runnable(@steps, @constants)
  proved require positions.size == round.per_row.size and values.size == @steps.size
  claim every id in 0..values.size { round.per_row.has(id) or values[id] == (old values)[id] }
  claim every at, id in round.per_row { is_filled(@steps, id, positions[at], row, values) }

  for at, id in round.per_row {
    spec before = values
    values[id] = if positions[at] is some(position) {
      row[position]
    } else {
      computed(@steps[id], values)
    }

    proof others_are_kept(@steps, before, values, id)
  }
}

fn Plan.add_row(self, round: Round, values: [Number?], edit partials: [Partial]) {
  proved require partials.size == round.partials.size
    and every id in round.partials { id < @steps.size }
  claim every at, id in round.partials {
    partials[at].summary() == summary.merged(
      @steps[id],
      (old partials)[at].summary(),
      summary.of_one_row(@steps[id], partial.values_at(@steps[id].operands(), values)),
    )
  }

  for at, id in round.partials { partials[at].add_row(@steps[id], values, @catalog) }
}

// Merges replies into the one that a single shard with all their rows would give. `run` does this
// itself, so it's only needed to merge on the way, as in a tree of servers. No two may cover
// the same shard. The others are merged into the first, so put a running total there.
pub fn Plan.merge(self, request: Request, take replies: List<Reply>) -> Reply fails RunError {
  claim if succeeds {
    every reply in old replies { reply.is_to(request) and @is_accounted_for(reply) }
  }

  claim if not @could_send(request) {
    fails :wrong_request
  } else if not @all_answer(request, old replies) {
    fails :wrong_reply
  } else if has_no_double(old replies) {
    succeeds and @fits(request, result) and @is_merge_of(result, old replies)
  } else {
    any name: Text {
      fails :doubled_shard(name) and times_covered(name, old replies) > 1
    }
  }

  claim if succeeds and @is_by_group(request) {
    @merges_groups(request, result.by_group(), old replies)
  }

  // The merged reply covers the shards that its parts did.
  claim if succeeds {
    every name: Text {
      Int(result.shards.has(name)) == times_covered(name, old replies)
    }
  }

  @refuse_wrong(request, replies)
  var shards = Set<Text>()
  for at, edit reply in replies {
    invariant every name: Text {
      Int(shards.has(name)) == times_covered(name, (old replies)[..at])
    }

    invariant shards.size > 0 or every done in 0..at { (old replies)[done].shards.size == 0 }

    add_shards(edit shards, replace(edit reply.shards, Set()))
  }

  // Combining a Merge's empty states could change their form, and the result would be refused.
  if shards.is_empty() {
    proof nothing_merges(self, request, old replies)
    return @empty_reply(request, shards)
  }

  @merge_values(request, shards, replies)
}

// Makes one shard's reply from what `work` gave for each batch of its rows. It's up to the shard
// that they hold each row once. As with `merge`, a running total should come first.
pub fn Plan.merge_batches(self, request: Request, name: Str, take batches: List<Reply>) -> Reply
    fails RunError {
  claim if succeeds { @fits(request, result) and result.shards.keys() == [name] }
  claim if succeeds { @is_merge_of(result, old batches) }
  claim if succeeds {
    every batch in old batches { @is_accounted_for(batch) }
  }

  claim if succeeds and @is_by_group(request) {
    @merges_groups(request, result.by_group(), old batches)
  }

  claim succeeds
    == (@could_send(request) and @all_answer(request, old batches) and are_from(name, old batches))

  shards = Set<Text>.of([name])
  for batch in batches { refuse_unlisted(batch.shards, shards) }
  @refuse_wrong(request, batches)
  @merge_values(request, shards, batches)
}

fn Plan.refuse_wrong(self, request: Request, replies: [Reply]) fails RunError {
  claim if not @could_send(request) {
    fails :wrong_request
  } else if @all_answer(request, replies) {
    succeeds
  } else {
    fails :wrong_reply
  }

  round = @round_of(request)
  quote = request.quote()
  for reply in replies {
    if reply.request != quote
        or not @accepts(round.partials, reply.partials)
        or not @accepts_groups(request, reply.groups)
        or (reply.shards.is_empty() and not @holds_nothing(round, reply)) {
      fail :wrong_reply
    }
  }
}

// Whether a reply has no groups, and just the partial values of no rows.
fn Plan.holds_nothing(self, round: Round, reply: Reply) -> Bool {
  proved require all_fit(@steps, round.partials, reply.partials)
  claim result == (reply.by_group().size == 0 and @are_of_no_rows(round.partials, reply.partials))

  for at, id in round.partials {
    if not reply.partials[at].is_empty(@steps[id], @catalog) { return false }
  }

  groups = reply.groups else return true
  groups.partials.is_empty()
}

// Makes the reply of these shards, from the values in some replies that have been accepted.
fn Plan.merge_values(
  self,
  request: Request,
  take shards: Set<Text>,
  take replies: List<Reply>,
) -> Reply {
  proved require @could_send(request) and shards.size > 0
  proved require every reply in replies { @values_fit(request, reply) }
  claim @fits(request, result) and identical(result.shards, old shards)
  claim @is_merge_of(result, old replies)
  claim if @is_by_group(request) { @merges_groups(request, result.by_group(), old replies) }

  if replies.is_empty() { return @empty_reply(request, shards) }

  round = @rounds[request.round]
  var partials = List<List<Partial>>(), by_group = List<PartialsByGroup>()
  for at, reply in take replies {
    invariant partials == partials_in((old replies)[..at])

    // Then every reply has groups, since it was accepted.
    invariant if round.replies_by_group {
      by_group.size == at
        and every done in 0..at { identical(by_group[done], (old replies)[done].by_group()) }
    }

    partials.push(take reply.partials)
    if take reply.groups is some(groups) { by_group.push(groups.into_partials()) }
  }

  var merged = Reply {
    request: request.quote(),
    shards,
    partials: @merge_by_halves(round.partials, partials),
  }

  if round.replies_by_group {
    prove identical(by_group, groups_in(old replies))
    groups = @merge_groups(round, by_group)
    merged.groups = Box.of(GroupPartials {
      digest: request.groups_digest(),
      partials: groups,
      checked: @layout(round),
    })
  }

  merged
}

// As with a shard's rows, this keeps many small values from each being added to one large total.
fn Plan.merge_by_halves(self, ids: [StepId], take lists: List<List<Partial>>) -> List<Partial> {
  proved require lists.size > 0 and every list in lists { all_fit(@steps, ids, list) }
  decreases lists.size
  claim are_merged(@steps, ids, result, old lists)
  claim all_fit(@steps, ids, result) by { merged_values_fit(@steps, ids, result, old lists) }

  if lists.size < 2 {
    proof one_list_is_its_merge(@steps, ids, lists)
    return lists.remove(0)
  }

  middle = lists.size / 2
  later = lists.split_off(middle)
  proof both_halves_merge(@steps, ids, lists, later)
  var partials = @merge_by_halves(ids, lists)
  @merge_partials(ids, edit partials, @merge_by_halves(ids, later))
  partials
}

// Whether partial values, which came from outside, can be those of these steps.
fn Plan.accepts(self, ids: [StepId], partials: [Partial]) -> Bool {
  proved require every id in ids { id < @steps.size }
  claim result == all_fit(@steps, ids, partials)

  if partials.size != ids.size { return false }
  for at, id in ids {
    if not partials[at].fits(@steps[id]) { return false }
  }

  true
}

fn Plan.empty_partials(self, round: Round) -> List<Partial> {
  round.partials.map(id => partial.empty(@steps[id], @catalog))
}

fn Plan.merge_partials(self, ids: [StepId], edit partials: [Partial], take others: List<Partial>) {
  proved require partials.size == ids.size
    and others.size == ids.size
    and every id in ids { id < @steps.size }
  claim every at, id in ids {
    partials[at].summary()
      == summary.merged(@steps[id], (old partials)[at].summary(), (old others)[at].summary())
  }

  for at, other in take others { partials[at].merge(@steps[ids[at]], other, @catalog) }
}

fn Plan.round_of(self, request: Request) -> read Round fails RunError {
  claim if @could_send(request) {
    succeeds and result == @rounds[request.round]
  } else {
    fails :wrong_request
  }

  round = @rounds.get(request.round) else fail :wrong_request
  if request.plan != @fingerprint or request.values.numbers.size != round.sent.size {
    fail :wrong_request
  }

  if (request.groups is none) != round.sent_by_group.is_empty() { fail :wrong_request }
  round
}

// Returns a slot for each step's value, with the constants filled in.
fn Plan.constant_values(self) -> List<Number?> {
  claim result.size == @steps.size and every id in @constants { is_computed(@steps, id, result) }

  var values = List<Number?>.filled(@steps.size, none)
  for at, id in @constants {
    invariant values.size == @steps.size
      and every done in 0..at { is_computed(@steps, @constants[done], values) }

    spec before = values
    values[id] = computed(@steps[id], values)
    proof others_are_kept(@steps, before, values, id)
  }

  values
}

// Returns where a step's value is in the shard's rows, or none if the step isn't a column.
fn column_position(step: Step, shard: Table) -> Size? fails RunError {
  claim if step is :column(name) and not shard.columns.has(name) {
    if shard.text_columns.has(name) {
      fails :text_column(name)
    } else {
      fails :missing_column(name)
    }
  } else {
    succeeds and is_position(result, step, shard.columns)
  }

  :column(name) = step else return none
  if shard.find_text_column(name) is not none { fail :text_column(name) }
  some(shard.find_column(name) else fail :missing_column(name))
}

fn computed(step: Step, values: [Number?]) -> Number? {
  claim follows(step, values, value_of(result))

  match step {
    :constant(value) => value
    :unary(operator, input) => operator.apply(values[input])
    :binary(operator, left, right) => operator.apply(values[left], values[right])
    :choice(condition, if_true, otherwise) => {
      values[if is_true(values[condition]) { if_true } else { otherwise }]
    }
    else => panic("any other step needs a row or a partial value")
  }
}
