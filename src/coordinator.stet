// The coordinator's rounds: asking the shards, and finishing the answers from their merged replies.
part of plan

// Coordinates the rounds, and returns each output's value by name. `ask` is called once for each
// round, and the run fails unless its replies, in any order, cover each of the shards exactly once.
// Give each run a new name, since that's all that tells its replies from another run's.
pub fn Plan.run<E>(
  self,
  name: Str,
  shards: [Text],
  ask: fn(Request) -> List<Reply> fails RunError | E,
) -> Map<Text, Number?> fails RunError | E {
  // If each round's replies cover the rows, the answers are those of all the rows together.
  claim every all: RowList {
    if succeeds and @has_covered(all.rows) { @are_answers(result, all.rows) }
  }

  listed = listed_shards(shards)
  if not @keys.is_empty() { fail :has_keys }
  var values = @constant_values()
  proof constants_are_right(self, values)
  for position in 0..@rounds.size {
    invariant values.size == @steps.size
    invariant every all: RowList {
      if @has_covered(all.rows) { @is_right_after(position, values, all.rows) }
    }

    request = @request(name, position, values)
    _ = @conclude_round(request, listed, ask(request), edit values)
  }

  @answers(values)
}

// Returns a round's request, apart from any values for the groups.
fn Plan.request(self, name: Str, position: Size, values: [Number?]) -> Request {
  sent = @rounds[position].sent.map(id => values[id])
  Request { run: name, plan: @fingerprint, round: position, values: Values(sent) }
}

// Merges a round's replies, and fills the slots of the steps that were waiting for them. Returns
// the partial values of each group, if there are any.
fn Plan.conclude_round(
  self,
  request: Request,
  listed: Set<Text>,
  take replies: List<Reply>,
  edit values: [Number?],
) -> PartialsByGroup fails RunError {
  proved require @is_request_from(request, values)
  spec round = @rounds[request.round]
  claim if succeeds { @all_groups_fit(round, result) }
  claim if succeeds and round.replies_by_group { @merges_groups(request, result, old replies) }
  claim if succeeds and not round.replies_by_group { result.size == 0 }
  claim if round.partials.size == 0 and round.finishing.size == 0 { values == old values }
  claim succeeds
    == (@all_answer(request, old replies) and counts_each_once(old replies, listed.keys()))
  claim every name: Text {
    times = times_covered(name, old replies)
    (if fails :missing_shard(name) { listed.has(name) and times == 0 })
      and (if fails :doubled_shard(name) { times > 1 })
      and if fails :unlisted_shard(name) { not listed.has(name) and times > 0 }
  }

  claim if @all_answer(request, old replies) {
    succeeds or fails :missing_shard(_) | :doubled_shard(_) | :unlisted_shard(_)
  } else {
    fails :wrong_reply
  }

  claim every all: RowList {
    if succeeds
        and @keys.size == 0
        and @covers(request, old replies, all.rows)
        and @is_right_after(request.round, old values, all.rows) {
      @is_right_after(request.round + 1, values, all.rows)
    }
  }

  spec before = values
  merged = @merge(request, replies)
  refuse_unlisted(merged.shards, listed)
  refuse_missing(merged.shards, listed)

  spec kept = merged
  @finish_round(@rounds[request.round], take merged.partials, edit values)
  proof if @keys.size == 0 {
    round_is_concluded(self, request, old replies, kept, before, values)
  }

  groups = take merged.groups else return Map()
  groups.into_partials()
}

fn Plan.finish_round(self, round: Round, take merged: List<Partial>, edit values: [Number?]) {
  proved require values.size == @steps.size
    and merged.size == round.partials.size
    and @is_in_order(round)
  claim is_round_finished(@steps, round, merged, old values, values)
  claim @are_handed_over(round, merged, values)

  var partials = Map<StepId, Partial>()
  for at, value in take merged {
    invariant every other in 0..values.size {
      round.partials.has(other) or values[other] == (old values)[other]
    }

    invariant every done in 0..at {
      if (old merged)[done].summary() is :reduced(number) {
        value_at(round.partials[done], values) == number
      }
    }

    invariant every id, _ in partials { round.partials[..at].has(id) }
    invariant every done in 0..at {
      partials.get(round.partials[done]) is some(sorted)
        and partial.is_sorting_of(sorted, (old merged)[done])
    }

    id = round.partials[at]
    if value.is_reduced() { values[id] = value.number() }
    partials.get_or_insert(id, value).sort()
  }

  spec stored = values
  for at, id in round.finishing {
    invariant every other in 0..values.size {
      round.finishing.has(other) or values[other] == stored[other]
    }

    invariant every done in round.finishing[..at] {
      @steps[done] is :finish(_, _) or is_computed(@steps, done, values)
    }

    invariant every done in round.finishing[..at] {
      @is_handed_over(round, old merged, done, values[done])
    }

    spec before = values
    values[id] = match @steps[id] {
      :finish(name, input) => partials[input].finish(@catalog.aggregates[name])
      else => computed(@steps[id], values)
    }

    proof if @steps[id] is :finish(name, input)
        and @catalog.is_raw(name)
        and round.partials.find(input) is some(position) {
      partial.sorted_rows_are_handed(
        @catalog.aggregates[name],
        partials[input],
        (old merged)[position],
        values[id],
      )
    }

    prove @is_handed_over(round, old merged, id, values[id])

    proof others_are_kept(@steps, before, values, id)
  }
}

fn Plan.answers(self, values: [Number?]) -> Map<Text, Number?> {
  claim @are_read_from(result, values)
  claim every all: RowList {
    if @is_right_after(@rounds.size, values, all.rows) { @are_answers(result, all.rows) }
  } by {
    read_answers_are_right(self, result, values, all.rows)
  }

  var answers = Map<Text, Number?>()
  for name, id in @outputs { answers[name] = values[id] }
  answers
}

// Runs the plan on shards that are all in this program's memory. No reply can go astray there, so
// they need no names of their own, and are read as the batches of one shard. It has its own loop,
// since the proof of its claim isn't found reliably if the replies come from a closure.
pub fn Plan.run_on(self, shards: [Table]) -> Map<Text, Number?> fails RunError {
  claim every all: RowList {
    if succeeds and is_permutation(rows_of(shards), all.rows) { @are_answers(result, all.rows) }
  }

  claim if fails and @keys.size == 0 {
    any shard in shards { @may_lack_column(shard) }
  }

  if not @keys.is_empty() { fail :has_keys }
  var values = @constant_values()
  proof constants_are_right(self, values)
  for position in 0..@rounds.size {
    invariant every all: RowList {
      if is_permutation(rows_of(shards), all.rows) { @is_right_after(position, values, all.rows) }
    }

    request = @request("", position, values)
    reply = @work_on_all(request, shards)
    proof one_reply_covers(self, request, reply, rows_of(shards))
    _ = @conclude_round(request, Set.of([""]), [reply], edit values)
  }

  @answers(values)
}

fn Plan.work_on_all(self, request: Request, shards: [Table]) -> Reply fails RunError {
  claim if succeeds { @fits(request, result) and result.shards.keys() == [""] }
  claim if succeeds and not @is_by_group(request) {
    @is_reply_for(request, result, rows_of(shards))
  }

  claim every keys: Keys, its: RowList {
    if succeeds and is_permutation(@rows_with(keys, shards), its.rows) {
      @covers_group(request, [result], keys, its.rows)
    }
  }

  claim if fails and @could_send(request) and not @is_by_group(request) {
    any shard in shards { @may_lack_column(shard) }
  }

  batches = shards.map(shard => @work(request, "", shard))
  proof if @could_send(request) and not @is_by_group(request) {
    right_replies_merge(self, request, batches, divided(shards).shares)
  }

  spec parts = batches
  merged = @merge_batches(request, "", batches)
  prove every keys: Keys, its: RowList {
    if @is_by_group(request) and is_permutation(@rows_with(keys, shards), its.rows) {
      @covers_group(request, [merged], keys, its.rows)
    }
  } by {
    shares = shards.map(shard => @rows_in(keys, shard))
    merging_joins_groups(self, request, parts, merged.by_group(), keys, shares)
    one_reply_covers_group(self, request, merged, keys, joined(shares), its.rows)
  }

  merged
}
