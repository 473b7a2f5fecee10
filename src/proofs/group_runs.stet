// What claims say of a whole run by group, and the proof that each round keeps every group's values
// right. None of this is compiled.
part of plan

// The last line, if that's the rest.
pub spec fn rest_in(groups: [Group]) -> Group? {
  last = try groups.last()
  if last.rest_of is none { none } else { last }
}

// All the other lines.
pub spec fn kept_in(groups: [Group]) -> [Group] {
  if rest_in(groups) is none { groups } else { groups[..groups.size - 1] }
}

pub spec fn keys_in(groups: [Group]) -> [Keys] { kept_in(groups).map(group => group.keys) }

pub spec fn has_no_group_twice(groups: [Group]) -> Bool {
  every keys in keys_in(groups) { keys_in(groups).count_of(keys) == 1 }
}

// Whether a group is there just if it has rows, though it may be left out if there's a rest. If
// nothing is overall, it has to have the answers that the outputs have, without keys, on just those
// rows.
pub spec fn Plan.is_right_about(self, groups: [Group], keys: Keys, rows: [Row]) -> Bool {
  opaque

  (if keys_in(groups).has(keys) {
    rows.size > 0
  } else {
    rows.size == 0 or rest_in(groups) is not none
  })
    and every group in kept_in(groups) {
      if group.keys == keys and @has_nothing_overall() { @are_answers(group.answers, rows) }
    }
}

// If a round replies by group, whether there's a way to divide one group's rows so that each reply
// is right about its share.
pub spec fn Plan.covers_group(
  self,
  request: Request,
  replies: [Reply],
  keys: Keys,
  rows: [Row],
) -> Bool {
  opaque

  not @is_by_group(request) or any division: Division {
    @have_group_for(request, replies, keys, division.shares)
      and is_permutation(joined(division.shares), rows)
  }
}

// Whether the replies covered the group's rows in each round that has been concluded.
pub spec fn Plan.has_covered_group(self, keys: Keys, rows: [Row]) -> Bool {
  every Plan.conclude_by_group(_, request, _, replies, _, _, _) returned _ {
    @covers_group(request, replies, keys, rows)
  }
}

spec fn Plan.has_found_groups(self, done: Int) -> Bool {
  any at, round in @rounds { at < done and round.replies_by_group }
}

// Whether the coordinator's slots can start the round that follows this many.
spec fn Plan.are_ready_for(
  self,
  done: Int,
  values: [Number?],
  groups: GroupSlots,
  rest: Rest,
) -> Bool {
  values.size == @steps.size
    and (done > 0 or @has_constants(values))
    and (@has_found_groups(done) or (groups.size == 0 and rest.groups.size == 0))
    and @is_divided(groups, rest)
    and (rest.groups.size == 0 or rest.slots.size == @steps.size)
    and every _, slots in groups { slots.size == @steps.size }
}

// Whether the coordinator is right about one group after this many rounds.
spec fn Plan.is_group_right_after(
  self,
  done: Int,
  groups: GroupSlots,
  rest: Rest,
  keys: Keys,
  rows: [Row],
) -> Bool {
  opaque

  if not @has_found_groups(done) { return true }
  slots = groups.get(keys) else return rest.groups.has(keys) == (rows.size > 0)
  rows.size > 0 and if @has_nothing_overall() { @is_right_after(done, slots, rows) }
}

// Whether each group is sent the values that are in its slots, or else is told to use the rest's.
spec fn are_sent(
  round: Round,
  groups: GroupSlots,
  rest: Rest,
  sent: Map<Keys, List<Number?>>,
) -> Bool {
  opaque

  (every keys, slots in groups { sent.get(keys) is some(own) and is_sent(round, slots, own) })
    and (rest.groups.size == 0
      or (sent.get(rest_keys) is some(shared) and is_sent(round, rest.slots, shared)))
    and every keys in rest.groups { sent.get(keys) is some(own) and own.size == 0 }
}

spec fn is_sent(round: Round, slots: [Number?], values: [Number?]) -> Bool {
  opaque

  values.size == round.sent_by_group.size
    and every at, id in round.sent_by_group { value_at(at, values) == value_at(id, slots) }
}

// What `finish_group` does to a group's slots, in a round that has nothing overall.
spec fn Plan.is_group_finished(
  self,
  round: Round,
  merged: List<Partial>?,
  before: [Number?],
  slots: [Number?],
) -> Bool {
  opaque

  if round.partials.size == 0 and round.finishing.size == 0 {
    is_round_finished(@steps, round.own_part(), merged else [], before, slots)
      and @are_handed_over(round.own_part(), merged else [], slots)
  } else {
    true
  }
}

spec fn Plan.are_groups_finished(
  self,
  round: Round,
  merged: PartialsByGroup,
  before: GroupSlots,
  groups: GroupSlots,
) -> Bool {
  groups.keys() == before.keys()
    and groups.size == before.size
    and @are_finished_up_to(groups.size, round, merged, before, groups)
}

spec fn Plan.are_finished_up_to(
  self,
  end: Int,
  round: Round,
  merged: PartialsByGroup,
  before: GroupSlots,
  groups: GroupSlots,
) -> Bool {
  opaque

  every at in 0..end {
    at < before.size
      and at < groups.size
      and @is_group_finished(
        round,
        merged.get(before.key_at(at)),
        before.value_at(at),
        groups.value_at(at),
      )
  }
}

// The coordinator's slots, for all, for each group and for the rest.
spec data Progress { values: [Number?], groups: GroupSlots, rest: Rest }

// What `conclude_by_group` does. `admitted` has the groups' slots before they're finished.
spec fn Plan.is_concluded(
  self,
  request: Request,
  merged: PartialsByGroup,
  before: Progress,
  admitted: Progress,
  after: Progress,
) -> Bool {
  opaque

  round = @rounds.get(request.round) else return false
  @keys.size > 0
    and @could_send(request)
    and @are_ready_for(request.round, before.values, before.groups, before.rest)
    and (if request.groups is some(sent) {
      are_sent(round, before.groups, before.rest, sent.values)
    })
    and admitted.values == after.values
    and after.values.size == before.values.size
    and (if round.partials.size == 0 and round.finishing.size == 0 {
      after.values == before.values
    })
    and (if round.replies_by_group {
      are_groups_of(merged, admitted.groups, admitted.rest)
    } else {
      merged.size == 0
    })
    and (if round.replies_by_group and not @has_found_groups(request.round) {
      @are_chosen(round, merged, admitted)
    } else {
      identical(admitted.groups, before.groups) and identical(admitted.rest, before.rest)
    })
    and @are_groups_finished(round, merged, admitted.groups, after.groups)
    and identical(after.rest.groups, admitted.rest.groups)
    and @is_rest_finished(round, merged, admitted.rest, after.rest.slots)
}

// Whether each group that was merged is either kept or in the rest, and no other is.
spec fn are_groups_of(merged: PartialsByGroup, groups: GroupSlots, rest: Rest) -> Bool {
  every keys: Keys {
    merged.has(keys) == (groups.has(keys) or rest.groups.has(keys))
  }
}

proof fn groups_stay_ready(
  plan: Plan,
  request: Request,
  merged: PartialsByGroup,
  before: Progress,
  admitted: Progress,
  after: Progress,
) {
  require plan.is_concluded(request, merged, before, admitted, after)
  claim plan.is_divided(after.groups, after.rest)
  claim plan.has_found_groups(request.round + 1)
    or (after.groups.size == 0 and after.rest.groups.size == 0)

  round_is_described(plan, request, merged, before, admitted, after)
}

// An importer proves most of this file again, with a search that's much shorter than ours. So each
// lemma is kept small, and has steps that `stet prove --prune` would drop. Run slow/importer.sh if
// you take any out. The next three say all that the others need from `is_concluded`.
proof fn round_is_described(
  plan: Plan,
  request: Request,
  merged: PartialsByGroup,
  before: Progress,
  admitted: Progress,
  after: Progress,
) {
  spec done = request.round

  require plan.is_concluded(request, merged, before, admitted, after)

  claim plan.could_send(request) and plan.is_divided(admitted.groups, admitted.rest)
  claim plan.has_found_groups(done + 1)
    == (plan.has_found_groups(done) or plan.is_by_group(request))
  claim plan.has_found_groups(done) or (before.groups.size == 0 and before.rest.groups.size == 0)
  claim if plan.is_by_group(request) {
    are_groups_of(merged, admitted.groups, admitted.rest)
  } else {
    merged.size == 0
  }

  claim if plan.is_by_group(request) and not plan.has_found_groups(done) {
    plan.are_chosen(plan.rounds[done], merged, admitted)
  } else {
    identical(admitted.groups, before.groups) and identical(admitted.rest, before.rest)
  }

  claim plan.are_groups_finished(plan.rounds[done], merged, admitted.groups, after.groups)
  claim after.groups.size == admitted.groups.size
    and every keys: Keys { after.groups.has(keys) == admitted.groups.has(keys) }
  claim identical(after.rest.groups, admitted.rest.groups)
    and plan.is_rest_finished(plan.rounds[done], merged, admitted.rest, after.rest.slots)
}

// If nothing is overall, the first round finds the groups, and starts each from the constants.
proof fn groups_start_right(
  plan: Plan,
  request: Request,
  merged: PartialsByGroup,
  before: Progress,
  admitted: Progress,
  after: Progress,
) {
  spec done = request.round

  require plan.is_concluded(request, merged, before, admitted, after), plan.has_nothing_overall()

  claim plan.has_found_groups(done) == (done > 0) and plan.has_found_groups(done + 1)
  claim if done == 0 {
    plan.is_by_group(request) and request.groups is none and plan.has_constants(admitted.values)
  }

  round = plan.rounds[done]
  rounds.round_without_marks(plan.nodes, done + 1, round)
  prove plan.rounds[0].replies_by_group
  prove admitted.values == before.values
  prove if round.sent_by_group.first() is some(id) { 0 < plan.nodes[id].rounds_needed <= done }
}

proof fn groups_are_sent(
  plan: Plan,
  request: Request,
  merged: PartialsByGroup,
  before: Progress,
  admitted: Progress,
  after: Progress,
) {
  require plan.is_concluded(request, merged, before, admitted, after), plan.has_nothing_overall()
  claim plan.could_send(request)
    and are_found_in(request, plan.rounds[request.round], admitted.groups, admitted.rest)

  groups_start_right(plan, request, merged, before, admitted, after)
  round_is_described(plan, request, merged, before, admitted, after)
  sent_values_are_found(request, plan.rounds[request.round], admitted.groups, admitted.rest)
}

// Whether a shard finds each group's values in a request, or the rest's for a group that's in it.
spec fn are_found_in(request: Request, round: Round, groups: GroupSlots, rest: Rest) -> Bool {
  (every keys, slots in groups { is_sent(round, slots, request.sent_for(keys)) })
    and (rest.groups.size == 0 or is_sent(round, rest.slots, request.sent_for(rest_keys)))
    and every keys in rest.groups { request.sent_for(keys) == request.sent_for(rest_keys) }
}

proof fn sent_values_are_found(request: Request, round: Round, groups: GroupSlots, rest: Rest) {
  require (request.groups is none) == (round.sent_by_group.size == 0)
  require if request.groups is some(sent) { are_sent(round, groups, rest, sent.values) }
  claim are_found_in(request, round, groups, rest)

  if request.groups is some(sent) {
    prove every keys, slots in groups { is_sent(round, slots, request.sent_for(keys)) } by {
      prove sent.values.get(keys) is some(own) and is_sent(round, slots, own)
      prove sent.values[keys].size > 0
    }
  }
}

// A round keeps the slots of one group right, or those of the rest.
proof fn line_stays_right(
  plan: Plan,
  request: Request,
  keys: Keys,
  partials: List<Partial>?,
  earlier: [Number?],
  slots: [Number?],
  met: [Row],
  rows: [Row],
) {
  require plan.has_nothing_overall(), plan.could_send(request), is_permutation(met, rows)

  spec round = plan.rounds[request.round]
  spec given = plan.given_for(request, keys)

  require plan.is_right_after(request.round, earlier, rows),
    is_sent(round, earlier, request.sent_for(keys))
  require are_partials_of(given, round.partials_by_group, partials else [], met)
  require plan.is_group_finished(round, partials, earlier, slots)

  claim plan.is_right_after(request.round + 1, slots, rows)

  part = round.own_part()
  rounds.round_without_marks(plan.nodes, request.round + 1, round)
  prove given.sent == part.sent and given.values == request.sent_for(keys)
  prove every at, id in part.sent { value_at(at, given.values) == value_at(id, earlier) } by {
    unfold is_sent(round, earlier, request.sent_for(keys))
  }

  ending = Ending {
    done: request.round,
    round: part,
    given,
    merged: partials else [],
    before: earlier,
    values: slots,
  }

  prove plan.is_ending(ending, met) by {
    unfold plan.is_group_finished(round, partials, earlier, slots)
  }

  slots_stay_right(plan, ending, met, rows)
}

// An importer's search doesn't find this by itself.
proof fn finished_alike(
  plan: Plan,
  round: Round,
  merged: List<Partial>?,
  before: [Number?],
  a: [Number?],
  b: [Number?],
) {
  require plan.is_group_finished(round, merged, before, a), identical(a, b)
  claim plan.is_group_finished(round, merged, before, b)
}

proof fn one_more_is_finished(
  plan: Plan,
  at: Size,
  round: Round,
  merged: PartialsByGroup,
  before: GroupSlots,
  earlier: GroupSlots,
  groups: GroupSlots,
) {
  require at < before.size, earlier.size == before.size, groups.size == before.size
  require plan.are_finished_up_to(at, round, merged, before, earlier)
  require every done in 0..at { identical(earlier.value_at(done), groups.value_at(done)) }
  require plan.is_group_finished(
    round,
    merged.get(before.key_at(at)),
    before.value_at(at),
    groups.value_at(at),
  )
  claim plan.are_finished_up_to(at + 1, round, merged, before, groups)

  prove every done in 0..at {
    plan.is_group_finished(
      round,
      merged.get(before.key_at(done)),
      before.value_at(done),
      groups.value_at(done),
    )
  } by {
    finished_alike(
      plan,
      round,
      merged.get(before.key_at(done)),
      before.value_at(done),
      earlier.value_at(done),
      groups.value_at(done),
    )
  }
}

proof fn group_is_finished(
  plan: Plan,
  round: Round,
  merged: PartialsByGroup,
  before: GroupSlots,
  groups: GroupSlots,
  keys: Keys,
) {
  require plan.are_groups_finished(round, merged, before, groups),
    before.has(keys),
    groups.has(keys)
  claim plan.is_group_finished(round, merged.get(keys), before[keys], groups[keys])

  if before.position(keys) is some(at) {
    prove groups.position(keys) == at
    prove identical(merged.get(before.key_at(at)), merged.get(keys))
    prove identical(before.value_at(at), before[keys])
      and identical(groups.value_at(at), groups[keys])
    prove plan.is_group_finished(
      round,
      merged.get(before.key_at(at)),
      before.value_at(at),
      groups.value_at(at),
    )
  }
}

proof fn constants_start_right(plan: Plan, values: [Number?], rows: [Row]) {
  require plan.has_constants(values)
  claim plan.is_right_after(0, values, rows)

  constants_are_right(plan, values)
  prove plan.is_right_after(0, values, RowList { rows }.rows)
}

proof fn one_reply_covers_group(
  plan: Plan,
  request: Request,
  reply: Reply,
  keys: Keys,
  met: [Row],
  rows: [Row],
) {
  require plan.has_group_for(request, reply.by_group(), keys, met), is_permutation(met, rows)
  claim plan.covers_group(request, [reply], keys, rows)

  division = Division { shares: [met] }
  prove plan.have_group_for(request, [reply], keys, division.shares)
    and joined(division.shares) == met
}

proof fn every_group_stays_right(
  plan: Plan,
  request: Request,
  replies: [Reply],
  merged: PartialsByGroup,
  before: Progress,
  admitted: Progress,
  after: Progress,
) {
  require plan.is_concluded(request, merged, before, admitted, after)
  require if plan.is_by_group(request) { plan.merges_groups(request, merged, replies) }
  claim every keys: Keys, its: RowList {
    if plan.covers_group(request, replies, keys, its.rows)
        and plan.is_group_right_after(request.round, before.groups, before.rest, keys, its.rows) {
      plan.is_group_right_after(request.round + 1, after.groups, after.rest, keys, its.rows)
    }
  } by {
    if plan.is_by_group(request) {
      prove every division: Division {
        if plan.have_group_for(request, replies, keys, division.shares)
            and is_permutation(joined(division.shares), its.rows) {
          plan.is_group_right_after(request.round + 1, after.groups, after.rest, keys, its.rows)
        }
      } by {
        merging_joins_groups(plan, request, replies, merged, keys, division.shares)
        one_group_stays_right(
          plan,
          request,
          merged,
          before,
          admitted,
          after,
          keys,
          joined(division.shares),
          its.rows,
        )
      }
    } else {
      one_group_stays_right(
        plan, request, merged, before, admitted, after, keys, its.rows, its.rows,
      )
    }
  }
}

proof fn one_group_stays_right(
  plan: Plan,
  request: Request,
  merged: PartialsByGroup,
  before: Progress,
  admitted: Progress,
  after: Progress,
  keys: Keys,
  met: [Row],
  rows: [Row],
) {
  spec done = request.round

  require plan.is_concluded(request, merged, before, admitted, after), is_permutation(met, rows)
  require if plan.is_by_group(request) { plan.has_group_for(request, merged, keys, met) }
  require plan.is_group_right_after(done, before.groups, before.rest, keys, rows)

  claim plan.is_group_right_after(done + 1, after.groups, after.rest, keys, rows)

  round_is_described(plan, request, merged, before, admitted, after)
  if plan.has_found_groups(done + 1) {
    prove (admitted.groups.has(keys) or admitted.rest.groups.has(keys)) == (rows.size > 0)
  }

  if plan.has_nothing_overall()
      and after.groups.get(keys) is some(slots)
      and admitted.groups.get(keys) is some(earlier) {
    round = plan.rounds[done]
    groups_start_right(plan, request, merged, before, admitted, after)
    groups_are_sent(plan, request, merged, before, admitted, after)
    if done == 0 { constants_start_right(plan, earlier, rows) }
    prove plan.is_right_after(done, earlier, rows)
    group_is_finished(plan, round, merged, admitted.groups, after.groups, keys)
    line_stays_right(plan, request, keys, merged.get(keys), earlier, slots, met, rows)
  }

  prove plan.is_group_right_after(done + 1, after.groups, after.rest, keys, rows) by {
    unfold plan.is_group_right_after(done + 1, after.groups, after.rest, keys, rows)
  }
}

spec fn Plan.is_line(self, line: Group, keys: Keys, slots: [Number?], rest_of: Size?) -> Bool {
  line.keys == keys and line.rest_of == rest_of and @are_read_from(line.answers, slots)
}

// What `answers_by_group` makes of the slots.
spec fn Plan.are_lines_of(self, lines: [Group], groups: GroupSlots, rest: Rest) -> Bool {
  opaque

  is_permutation(keys_in(lines), groups.keys())
    and (every line in kept_in(lines) {
      line.rest_of is none
        and groups.get(line.keys) is some(slots)
        and @are_read_from(line.answers, slots)
    })
    and if rest_in(lines) is some(line) {
      line.keys.size == 0
        and line.rest_of == rest.groups.size
        and rest.groups.size > 0
        and @are_read_from(line.answers, rest.slots)
    } else {
      rest.groups.size == 0
    }
}

proof fn lines_are_made(
  plan: Plan,
  lines: [Group],
  ordered: [Keys],
  groups: GroupSlots,
  rest: Rest,
) {
  require is_permutation(ordered, groups.keys()),
    lines.size == ordered.size + Int(rest.groups.size > 0)
  require every at, keys in ordered {
    groups.get(keys) is some(slots) and plan.is_line(lines[at], keys, slots, none)
  }

  require rest.groups.size == 0
    or plan.is_line(lines[ordered.size], rest_keys, rest.slots, rest.groups.size)
  claim keys_in(lines) == ordered and plan.are_lines_of(lines, groups, rest)

  prove (rest_in(lines) is none) == (rest.groups.size == 0)
  prove if rest_in(lines) is some(line) { identical(line, lines[ordered.size]) }
  prove identical(kept_in(lines), lines[..ordered.size])
  prove keys_in(lines) == ordered
  prove every at, line in kept_in(lines) {
    line.rest_of is none
      and groups.get(line.keys) is some(slots)
      and plan.are_read_from(line.answers, slots)
  } by {
    prove identical(line, lines[at]) and line.keys == ordered[at]
  }

  prove plan.are_lines_of(lines, groups, rest) by { unfold plan.are_lines_of(lines, groups, rest) }
}

proof fn lines_are_well_formed(plan: Plan, lines: [Group], groups: GroupSlots, rest: Rest) {
  require plan.are_lines_of(lines, groups, rest), plan.is_divided(groups, rest)
  claim has_no_group_twice(lines) and keeps_to(lines, plan.limit)

  each_is_there_once(groups.keys())
}

proof fn lines_are_right(plan: Plan, lines: [Group], groups: GroupSlots, rest: Rest) {
  require plan.keys.size > 0, plan.are_lines_of(lines, groups, rest)
  claim every keys: Keys, its: RowList {
    if plan.is_group_right_after(plan.rounds.size, groups, rest, keys, its.rows) {
      plan.is_right_about(lines, keys, its.rows)
    }
  } by {
    // Spelled out for an importer, whose search for the proof is shorter than ours.
    prove plan.has_found_groups(plan.rounds.size)
    prove keys_in(lines).has(keys) == groups.has(keys)
    prove (groups.has(keys) or rest.groups.has(keys)) == (its.rows.size > 0)
    if plan.has_nothing_overall() and groups.get(keys) is some(slots) {
      prove plan.is_right_after(plan.rounds.size, slots, its.rows)
      prove every group in kept_in(lines) {
        if group.keys == keys { plan.are_answers(group.answers, its.rows) }
      } by {
        read_answers_are_right(plan, group.answers, slots, its.rows)
      }
    }
  }
}
