// The coordinator's rounds, in a plan with keys.
part of plan

// One line of a report: a value for each of the plan's keys, and each output's answer by name.
pub data Group {
  keys: List<KeyValue>,
  answers: Map<Text, Number?>,
  // If this line is the rest, how many groups went into it. It then has no keys.
  rest_of: Size? = none,
}

// Each group's slot for each step's value. It has a copy of the values that are one for all.
type GroupSlots = Map<Keys, List<Number?>>

// This is `run` for a plan with keys. The groups are in order of their first key, then their
// second, and so on: numbers rising, then text by code point, then missing. If a limit leaves any
// out, the rest comes last.
pub fn Plan.run_by_group<E>(
  self,
  name: Str,
  shards: [Text],
  ask: fn(Request) -> List<Reply> fails RunError | E,
) -> List<Group> fails RunError | E {
  claim if succeeds { are_in_order(keys_in(result)) and has_no_group_twice(result) }
  claim if succeeds { keeps_to(result, @limit) }

  // If each round's replies cover a group's rows, the result is right about that group.
  claim every keys: Keys, its: RowList {
    if succeeds and @has_covered_group(keys, its.rows) { @is_right_about(result, keys, its.rows) }
  }

  // If they cover the rows that some shards have in each group, it's right about the rest.
  claim every all: AllShards {
    if succeeds and @has_covered_groups(all.shards) { @has_right_rest(result, all.shards) }
  }

  listed = listed_shards(shards)
  if @keys.is_empty() { fail :no_keys }
  var values = @constant_values(), groups = GroupSlots(), rest = Rest {}
  for position in 0..@rounds.size {
    invariant @are_ready_for(position, values, groups, rest)
    invariant every all: AllShards {
      if @has_covered_groups(all.shards) {
        @is_rest_right_after(position, groups, rest, all.shards)
      }
    }

    invariant every keys: Keys, its: RowList {
      if @has_covered_group(keys, its.rows) {
        @is_group_right_after(position, groups, rest, keys, its.rows)
      }
    }

    request = @request_by_group(name, position, values, groups, rest)
    @conclude_by_group(request, listed, ask(request), edit values, edit groups, edit rest)
  }

  @answers_by_group(groups, rest)
}

// This is `run_on` for a plan with keys. It has its own loop, since the proof of its claim isn't
// found reliably if the replies come from a closure.
pub fn Plan.run_by_group_on(self, shards: [Table]) -> List<Group> fails RunError {
  claim if succeeds { are_in_order(keys_in(result)) and has_no_group_twice(result) }
  claim if succeeds { keeps_to(result, @limit) }

  // However a group's rows are divided or ordered, the result is right about that group.
  claim every keys: Keys, its: RowList {
    if succeeds and is_permutation(@rows_with(keys, shards), its.rows) {
      @is_right_about(result, keys, its.rows)
    }
  }

  claim if succeeds { @has_right_rest(result, shards) }

  if @keys.is_empty() { fail :no_keys }
  var values = @constant_values(), groups = GroupSlots(), rest = Rest {}
  for position in 0..@rounds.size {
    invariant @are_ready_for(position, values, groups, rest)
    invariant @is_rest_right_after(position, groups, rest, AllShards { shards }.shards)
    invariant every keys: Keys, its: RowList {
      if is_permutation(@rows_with(keys, shards), its.rows) {
        @is_group_right_after(position, groups, rest, keys, its.rows)
      }
    }

    request = @request_by_group("", position, values, groups, rest)
    reply = @work_on_all(request, shards)
    proof all_groups_are_covered(self, request, [reply], shards)
    @conclude_by_group(request, Set.of([""]), [reply], edit values, edit groups, edit rest)
  }

  @answers_by_group(groups, rest)
}

fn Plan.request_by_group(
  self,
  name: Str,
  position: Size,
  values: [Number?],
  groups: GroupSlots,
  rest: Rest,
) -> Request {
  proved require position < @rounds.size and values.size == @steps.size
  proved require @is_divided(groups, rest)
  claim result.run == name and result.round == position and @is_request_from(result, values)
  claim if result.groups is some(sent) { are_sent(@rounds[position], groups, rest, sent.values) }

  round = @rounds[position]
  var request = @request(name, position, values)
  if round.sent_by_group.is_empty() { return request }
  request.groups = Frozen.of(GroupValues(values_to_send(round, groups, rest)))
  request
}

fn values_to_send(round: Round, groups: GroupSlots, rest: Rest) -> Map<Keys, List<Number?>> {
  proved require not groups.has(rest_keys) and not rest.groups.has(rest_keys)
  proved require every keys in rest.groups { not groups.has(keys) }
  claim are_sent(round, groups, rest, result)

  var sent = Map<Keys, List<Number?>>()
  for keys, slots in groups {
    invariant every done, its_slots in groups {
      _rest.has(done) or (sent.get(done) is some(list) and is_sent(round, its_slots, list))
    }

    sent[keys] = sent_from(round, slots)
  }

  if rest.groups.is_empty() { return sent }
  spec own = sent
  for keys in rest.groups {
    invariant every done, _ in groups { sent.get(done) == own.get(done) }
    invariant every done in rest.groups {
      _rest.has(done) or (sent.get(done) is some(list) and list.size == 0)
    }

    sent[keys] = []
  }

  sent[rest_keys] = sent_from(round, rest.slots)
  prove every done, _ in groups { sent.get(done) == own.get(done) }
  sent
}

fn sent_from(round: Round, slots: [Number?]) -> List<Number?> {
  claim is_sent(round, slots, result)

  round.sent_by_group.map(id => slots[id])
}

// Concludes what's overall as a plan without keys would, and then finishes each group.
fn Plan.conclude_by_group(
  self,
  request: Request,
  listed: Set<Text>,
  take replies: List<Reply>,
  edit values: [Number?],
  edit groups: GroupSlots,
  edit rest: Rest,
) fails RunError {
  proved require @keys.size > 0 and @is_request_from(request, values)
  proved require if request.groups is some(sent) {
    are_sent(@rounds[request.round], groups, rest, sent.values)
  }

  proved require @are_ready_for(request.round, values, groups, rest)
  claim if succeeds { @are_ready_for(request.round + 1, values, groups, rest) }
  claim if succeeds {
    @all_answer(request, old replies) and counts_each_once(old replies, listed.keys())
  }

  // The groups are those of each round that replies by group, and never change once they're found.
  claim if succeeds {
    every keys: Keys {
      (if @is_by_group(request) {
        (groups.has(keys) or rest.groups.has(keys))
          == (lists_for(keys, groups_in(old replies)).size > 0)
      })
        and if @has_found_groups(request.round) {
          (old groups).has(keys) == groups.has(keys)
            and (old rest).groups.has(keys) == rest.groups.has(keys)
        }
    }
  }

  claim every keys: Keys, its: RowList {
    if succeeds
        and @covers_group(request, old replies, keys, its.rows)
        and @is_group_right_after(request.round, old groups, old rest, keys, its.rows) {
      @is_group_right_after(request.round + 1, groups, rest, keys, its.rows)
    }
  }

  claim every all: AllShards {
    if succeeds
        and @covers_groups(request, old replies, all.shards)
        and @is_rest_right_after(request.round, old groups, old rest, all.shards) {
      @is_rest_right_after(request.round + 1, groups, rest, all.shards)
    }
  }

  spec before = Progress { values, groups, rest }
  round = @rounds[request.round]
  merged = @conclude_round(request, listed, replies, edit values)
  if round.replies_by_group {
    @admit_groups(request.round, merged, values, edit groups, edit rest)
  }

  spec admitted = Progress { values, groups, rest }
  spec kept = merged
  @finish_rest(round, values, merged, edit rest)
  @finish_groups(round, values, merged, edit groups)

  spec after = Progress { values, groups, rest }
  prove @is_concluded(request, kept, before, admitted, after)
  proof groups_stay_ready(self, request, kept, before, admitted, after)
  proof every_group_stays_right(self, request, old replies, kept, before, admitted, after)
  proof rest_stays_right(self, request, old replies, kept, before, admitted, after)
}

// The first round that replies by group says which groups there are, and which are kept. If a later
// one has others, the rows have changed, and no answer would be right.
fn Plan.admit_groups(
  self,
  done: Size,
  merged: PartialsByGroup,
  values: [Number?],
  edit groups: GroupSlots,
  edit rest: Rest,
) fails RunError {
  proved require done < @rounds.size and (@has_found_groups(done) or groups.size == 0)
  proved require @all_groups_fit(@rounds[done], merged) and @keys.size > 0
  claim if succeeds { are_groups_of(merged, groups, rest) }
  claim if @has_found_groups(done) {
    identical(groups, old groups)
      and identical(rest, old rest)
      and succeeds == are_groups_of(merged, groups, rest)
  } else if succeeds {
    @are_chosen(@rounds[done], merged, Progress { values, groups, rest })
  }

  claim if not @has_found_groups(done) and @limit is none { succeeds }

  if not @rounds[..done].any(earlier => earlier.replies_by_group) {
    (kept, left_out) = @start_groups(@rounds[done], merged, values)
    groups = kept
    rest = left_out
    return
  }

  for keys, _ in merged {
    if not groups.has(keys) and not rest.groups.has(keys) { fail :new_group(keys) }
  }

  for keys, _ in groups {
    if not merged.has(keys) { fail :lost_group(keys) }
  }

  for keys in rest.groups {
    if not merged.has(keys) { fail :lost_group(keys) }
  }
}

fn Plan.finish_groups(
  self,
  round: Round,
  values: [Number?],
  take merged: PartialsByGroup,
  edit groups: GroupSlots,
) {
  proved require @rounds.has(round) and @all_groups_fit(round, merged)
  proved require if round.replies_by_group {
    every keys, _ in groups { merged.has(keys) }
  }

  proved require every _, slots in groups { slots.size == @steps.size }
  claim groups.keys() == (old groups).keys()
    and every _, slots in groups { slots.size == @steps.size }
  claim @are_groups_finished(round, old merged, old groups, groups)

  for at in 0..groups.size {
    invariant groups.keys() == (old groups).keys()
      and groups.size == (old groups).size
      and @all_groups_fit(round, merged)
    invariant every later in at..groups.size {
      keys = (old groups).key_at(later)
      identical(groups.value_at(later), (old groups).value_at(later))
        and identical(merged.get(keys), (old merged).get(keys))
    }

    // An importer's proof needs these two spelled out.
    invariant every done in 0..at { groups.value_at(done).size == @steps.size }
    invariant @are_finished_up_to(at, round, old merged, old groups, groups)

    spec earlier = groups
    partials = merged.swap_remove(groups.key_at(at))
    @finish_group(round, values, partials, edit groups.value_at(at))
    proof one_more_is_finished(self, at, round, old merged, old groups, earlier, groups)
  }
}

// `merged` is none if the round doesn't reply by group.
fn Plan.finish_group(
  self,
  round: Round,
  values: [Number?],
  take merged: List<Partial>?,
  edit slots: [Number?],
) {
  proved require @rounds.has(round) and slots.size == @steps.size
  proved require (merged else []).size == round.partials_by_group.size
  claim @is_group_finished(round, old merged, old slots, slots)

  for id in round.partials { slots[id] = values[id] }
  for id in round.finishing { slots[id] = values[id] }
  @finish_round(round.group_part(), merged else [], edit slots)
}

fn Plan.answers_by_group(self, groups: GroupSlots, rest: Rest) -> List<Group> {
  proved require @keys.size > 0 and @is_divided(groups, rest)
  claim are_in_order(keys_in(result)) and has_no_group_twice(result) and keeps_to(result, @limit)
  claim every keys: Keys, its: RowList {
    if @is_group_right_after(@rounds.size, groups, rest, keys, its.rows) {
      @is_right_about(result, keys, its.rows)
    }
  }

  claim every all: AllShards {
    if @is_rest_right_after(@rounds.size, groups, rest, all.shards) {
      @has_right_rest(result, all.shards)
    }
  }

  ordered = in_order(groups.keys())
  var lines = ordered.map(keys => @line(keys, groups[keys], none))
  if not rest.groups.is_empty() { lines.push(@line(rest_keys, rest.slots, rest.groups.size)) }

  proof lines_are_made(self, lines, ordered, groups, rest)
  proof lines_are_well_formed(self, lines, groups, rest)
  proof lines_are_right(self, lines, groups, rest)
  proof last_line_is_right(self, lines, groups, rest)
  lines
}

fn Plan.line(self, keys: Keys, slots: [Number?], rest_of: Size?) -> Group {
  claim @is_line(result, keys, slots, rest_of)

  Group { keys, answers: @answers(slots), rest_of }
}
