// What claims say of a limit, and the proof that each round keeps the rest's values right. None of
// this is compiled.
part of plan

// A claim can range over these, however many there are.
pub spec data AllShards { shards: [Table] }

// Whether no more groups are kept than the limit allows, and there's only a rest if just that many
// are. It's then the last line, has no keys, and isn't empty.
pub spec fn keeps_to(lines: [Group], limit: Int?) -> Bool {
  opaque

  (every line in kept_in(lines) { line.rest_of is none })
    and if rest_in(lines) is some(rest) {
      limit is some(most)
        and kept_in(lines).size == most
        and rest.keys.size == 0
        and rest.rest_of != 0
    } else {
      if limit is some(most) { lines.size <= most }
    }
}

// Whether any rest says how many groups were left out. If nothing is overall, it also has to have
// the answers that the outputs have, without keys, on just their rows.
pub spec fn Plan.has_right_rest(self, lines: [Group], shards: [Table]) -> Bool {
  opaque

  rest = rest_in(lines) else return true
  any left_out: Set<Keys> {
    @are_left_out(left_out, keys_in(lines), shards)
      and rest.rest_of == left_out.size
      and if @has_nothing_overall() { @are_answers(rest.answers, @rows_with_any(left_out, shards)) }
  }
}

// Whether these are the groups that have rows but aren't kept, and none of them has more rows than
// one that is.
pub spec fn Plan.are_left_out(self, left_out: Set<Keys>, kept: [Keys], shards: [Table]) -> Bool {
  opaque

  (every keys: Keys {
    left_out.has(keys) == (@rows_with(keys, shards).size > 0 and not kept.has(keys))
  })
    and every large: Keys, small: Keys {
      if kept.has(large) and left_out.has(small) {
        @rows_with(small, shards).size <= @rows_with(large, shards).size
      }
    }
}

pub spec fn Plan.rows_with_any(self, groups: Set<Keys>, shards: [Table]) -> [Row] {
  joined(groups.keys().map(keys => @rows_with(keys, shards)))
}

// Whether a round's replies cover the rows that these shards have in each group.
pub spec fn Plan.covers_groups(self, request: Request, replies: [Reply], shards: [Table]) -> Bool {
  opaque

  every keys: Keys {
    @covers_group(request, replies, keys, @rows_with(keys, shards))
  }
}

// Whether they did in each round that has been concluded.
pub spec fn Plan.has_covered_groups(self, shards: [Table]) -> Bool {
  every Plan.conclude_by_group(_, request, _, replies, _, _, _) returned _ {
    @covers_groups(request, replies, shards)
  }
}

spec fn Plan.keeps_to_limit(self, kept: Int, left_out: Int) -> Bool {
  most = @limit else return left_out == 0
  kept == min(most, kept + left_out)
}

// Whether as many groups are kept as should be, none is also in the rest, and none has its keys.
spec fn Plan.is_divided(self, groups: GroupSlots, rest: Rest) -> Bool {
  opaque

  @keeps_to_limit(groups.size, rest.groups.size)
    and not groups.has(rest_keys)
    and not rest.groups.has(rest_keys)
    and every keys in rest.groups { not groups.has(keys) }
}

spec fn counted(partial: Partial) -> Int {
  if partial.summary() is :reduced(some(count)) { count.whole_part() } else { 0 }
}

// The count that a group has at one position in its partial values.
spec fn size_in(merged: PartialsByGroup, at: Int, keys: Keys) -> Int {
  if merged.get(keys) is some(partials) and partials.get(at) is some(partial) {
    counted(partial)
  } else {
    0
  }
}

// Whether no group that's left out has a larger count of rows than one that's kept.
spec fn Plan.are_largest_in(
  self,
  round: Round,
  merged: PartialsByGroup,
  kept: [Keys],
  left_out: [Keys],
) -> Bool {
  left_out.size == 0 or any at, id in round.partials_by_group {
    id == @size_step and every large in kept, small in left_out {
      size_in(merged, at, small) <= size_in(merged, at, large)
    }
  }
}

// What `admit_groups` does the first time.
spec fn Plan.are_chosen(self, round: Round, merged: PartialsByGroup, chosen: Progress) -> Bool {
  @is_divided(chosen.groups, chosen.rest)
    and @are_largest_in(round, merged, chosen.groups.keys(), chosen.rest.groups.keys())
    and chosen.rest.slots == chosen.values
    and every _, slots in chosen.groups { slots == chosen.values }
}

spec fn Rest.partials_in(self, merged: PartialsByGroup) -> [List<Partial>] {
  @groups.keys().map(keys => merged.get(keys) else [])
}

// What `finish_rest` does to the rest's slots.
spec fn Plan.is_rest_finished(
  self,
  round: Round,
  merged: PartialsByGroup,
  before: Rest,
  slots: [Number?],
) -> Bool {
  opaque

  before.groups.size == 0 or any partials: List<Partial> {
    are_merged(@steps, round.partials_by_group, partials, before.partials_in(merged))
      and @is_group_finished(round, partials, before.slots, slots)
  }
}

// Whether the coordinator is right about any rest after this many rounds.
spec fn Plan.is_rest_right_after(
  self,
  done: Int,
  groups: GroupSlots,
  rest: Rest,
  shards: [Table],
) -> Bool {
  opaque

  rest.groups.size == 0
    or (@are_left_out(rest.groups, groups.keys(), shards)
      and if @has_nothing_overall() {
        @is_right_after(done, rest.slots, @rows_with_any(rest.groups, shards))
      })
}

// Whether a group's merged values are right for its rows, in whatever order those were met.
spec fn Plan.has_merged_group(
  self,
  request: Request,
  merged: PartialsByGroup,
  keys: Keys,
  rows: [Row],
) -> Bool {
  opaque

  any met: RowList {
    is_permutation(met.rows, rows) and @has_group_for(request, merged, keys, met.rows)
  }
}

spec fn Plan.has_merged_groups(
  self,
  request: Request,
  merged: PartialsByGroup,
  shards: [Table],
) -> Bool {
  every keys: Keys {
    @has_merged_group(request, merged, keys, @rows_with(keys, shards))
  }
}

proof fn all_groups_are_covered(plan: Plan, request: Request, replies: [Reply], shards: [Table]) {
  require every keys: Keys, its: RowList {
    if is_permutation(plan.rows_with(keys, shards), its.rows) {
      plan.covers_group(request, replies, keys, its.rows)
    }
  }

  claim plan.covers_groups(request, replies, shards)
}

proof fn covered_group_is_merged(
  plan: Plan,
  request: Request,
  replies: [Reply],
  merged: PartialsByGroup,
  keys: Keys,
  rows: [Row],
) {
  require plan.is_by_group(request),
    plan.merges_groups(request, merged, replies),
    plan.covers_group(request, replies, keys, rows)
  claim plan.has_merged_group(request, merged, keys, rows)

  prove every division: Division {
    if plan.have_group_for(request, replies, keys, division.shares)
        and is_permutation(joined(division.shares), rows) {
      plan.has_merged_group(request, merged, keys, rows)
    }
  } by {
    merging_joins_groups(plan, request, replies, merged, keys, division.shares)
  }
}

proof fn parts_are_distinct(merged: PartialsByGroup, a: [Keys], b: [Keys]) {
  require is_permutation(a + b, merged.keys())
  claim not has_repeat(a) and not has_repeat(b) and every keys in b { not a.has(keys) }
  claim every keys: Keys { merged.has(keys) == (a.has(keys) or b.has(keys)) }
}

// The size step's value is the number of rows, whatever is in them.
proof fn rows_are_counted(
  plan: Plan,
  request: Request,
  keys: Keys,
  id: StepId,
  partial: Partial,
  rows: [Row],
) {
  spec given = plan.given_for(request, keys)

  require plan.size_step == id, request.round < plan.rounds.size
  require partial.summary() == given.partial(plan.steps[id], rows)

  claim counted(partial) == rows.size

  step = plan.steps[id]
  if step is :reduce(_, one) {
    round = plan.rounds[request.round]
    prove rounds.is_planned(plan.nodes, request.round + 1, round)
      and plan.nodes[one].rounds_needed == 0
    prove not round.sent.has(one) and not round.sent_by_group.has(one)
    prove not given.sent.has(one)
    values = rows.map(row => given.inputs(step, row)).map(row => summary.only(row))
    prove not values.has(none)
    summary.all_are_present(values)
    prove partial.summary() is :reduced(some(count)) and count == rational.integer(rows.size)
    rational.integer_is_its_whole_part(rows.size)
  }
}

proof fn size_is_right(
  plan: Plan,
  request: Request,
  merged: PartialsByGroup,
  at: Int,
  keys: Keys,
  rows: [Row],
) {
  require plan.has_merged_group(request, merged, keys, rows)
  require plan.rounds.get(request.round) is some(round)
    and round.partials_by_group.get(at) is some(id)
    and id == plan.size_step
  claim size_in(merged, at, keys) == rows.size and merged.has(keys) == (rows.size > 0)

  prove every met: RowList {
    if plan.has_group_for(request, merged, keys, met.rows) {
      size_in(merged, at, keys) == met.rows.size and merged.has(keys) == (met.rows.size > 0)
    }
  } by {
    if merged.get(keys) is some(partials) {
      rows_are_counted(
        plan,
        request,
        keys,
        plan.rounds[request.round].partials_by_group[at],
        partials[at],
        met.rows,
      )
    }
  }
}

proof fn largest_are_kept(
  plan: Plan,
  request: Request,
  merged: PartialsByGroup,
  groups: GroupSlots,
  rest: Rest,
  shards: [Table],
) {
  require request.round < plan.rounds.size, rest.groups.size > 0

  spec round = plan.rounds[request.round]

  require plan.has_merged_groups(request, merged, shards), are_groups_of(merged, groups, rest)
  require plan.is_divided(groups, rest),
    plan.are_largest_in(round, merged, groups.keys(), rest.groups.keys())

  claim plan.are_left_out(rest.groups, groups.keys(), shards)

  prove every at, id in round.partials_by_group {
    if id == plan.size_step {
      every keys: Keys {
        size = plan.rows_with(keys, shards).size
        size_in(merged, at, keys) == size and merged.has(keys) == (size > 0)
      }
    }
  } by {
    prove every keys: Keys {
      size = plan.rows_with(keys, shards).size
      size_in(merged, at, keys) == size and merged.has(keys) == (size > 0)
    } by {
      size_is_right(plan, request, merged, at, keys, plan.rows_with(keys, shards))
    }
  }
}

// Whether merging these lists gives the partial values of some rows, met in this order.
spec fn merge_to(given: Given, ids: [StepId], lists: [List<Partial>], rows: [Row]) -> Bool {
  opaque

  every at, id in ids {
    id < given.steps.size
      and merge_of(given.steps[id], at, lists) == given.partial(given.steps[id], rows)
  }
}

spec fn merge_in_some_order(
  given: Given,
  ids: [StepId],
  lists: [List<Partial>],
  rows: [Row],
) -> Bool {
  opaque

  any met: RowList {
    is_permutation(met.rows, rows) and merge_to(given, ids, lists, met.rows)
  }
}

spec fn are_partials_in_some_order(
  given: Given,
  ids: [StepId],
  partials: [Partial],
  rows: [Row],
) -> Bool {
  opaque

  any met: RowList {
    is_permutation(met.rows, rows) and are_partials_of(given, ids, partials, met.rows)
  }
}

proof fn one_more_merges(given: Given, ids: [StepId], lists: [List<Partial>], a: [Row], b: [Row]) {
  require lists.size > 0, merge_to(given, ids, lists[..lists.size - 1], a)
  require are_partials_of(given, ids, lists[lists.size - 1], b)
  claim merge_to(given, ids, lists, a + b)

  prove every at, id in ids {
    merge_of(given.steps[id], at, lists) == given.partial(given.steps[id], a + b)
  } by {
    shard_meaning.shards_merge(given, given.steps[id], a, b)
  }
}

// Groups that were sent the same values merge as the shards of one group do.
proof fn groups_merge(given: Given, ids: [StepId], lists: [List<Partial>], shares: [[Row]]) {
  require lists.size == shares.size, every id in ids { id < given.steps.size }
  require every at, list in lists { are_partials_in_some_order(given, ids, list, shares[at]) }
  decreases lists.size
  claim merge_in_some_order(given, ids, lists, joined(shares))

  if lists.size == 0 {
    prove merge_to(given, ids, lists, RowList { rows: [] }.rows)
  } else {
    last = lists.size - 1
    groups_merge(given, ids, lists[..last], shares[..last])
    prove every a: RowList, b: RowList {
      if is_permutation(a.rows, joined(shares[..last]))
          and merge_to(given, ids, lists[..last], a.rows)
          and is_permutation(b.rows, shares[last])
          and are_partials_of(given, ids, lists[last], b.rows) {
        merge_in_some_order(given, ids, lists, joined(shares))
      }
    } by {
      one_more_merges(given, ids, lists, a.rows, b.rows)
    }
  }
}

proof fn rest_is_merged(
  plan: Plan,
  request: Request,
  merged: PartialsByGroup,
  rest: Rest,
  partials: [Partial],
  shards: [Table],
) {
  require request.round < plan.rounds.size

  spec ids = plan.rounds[request.round].partials_by_group
  spec given = plan.given_for(request, rest_keys)

  require plan.has_merged_groups(request, merged, shards)
  require every keys in rest.groups { merged.has(keys) and plan.given_for(request, keys) == given }
  require are_merged(plan.steps, ids, partials, rest.partials_in(merged))

  claim are_partials_in_some_order(given, ids, partials, plan.rows_with_any(rest.groups, shards))

  lists = rest.partials_in(merged)
  shares = rest.groups.keys().map(keys => plan.rows_with(keys, shards))

  groups_merge(given, ids, lists, shares)
}

// `stet prove --prune` would drop steps from here on. They're for an importer, whose search is
// shorter than ours, so run slow/importer.sh if you take any out.
proof fn rest_slots_stay_right(
  plan: Plan,
  request: Request,
  merged: PartialsByGroup,
  before: Progress,
  admitted: Progress,
  after: Progress,
  shards: [Table],
) {
  spec done = request.round
  spec rows = plan.rows_with_any(admitted.rest.groups, shards)

  require plan.is_concluded(request, merged, before, admitted, after), plan.has_nothing_overall()
  require if plan.is_by_group(request) { plan.has_merged_groups(request, merged, shards) }
  require admitted.rest.groups.size > 0,
    plan.is_rest_right_after(done, before.groups, before.rest, shards)

  claim plan.is_right_after(done + 1, after.rest.slots, rows)

  rest = admitted.rest
  round_is_described(plan, request, merged, before, admitted, after)
  groups_start_right(plan, request, merged, before, admitted, after)
  groups_are_sent(plan, request, merged, before, admitted, after)
  if done == 0 { constants_start_right(plan, rest.slots, rows) }
  prove plan.is_right_after(done, rest.slots, rows)
  finished_rest_is_right(plan, request, merged, rest, after.rest.slots, shards)
}

proof fn finished_rest_is_right(
  plan: Plan,
  request: Request,
  merged: PartialsByGroup,
  rest: Rest,
  slots: [Number?],
  shards: [Table],
) {
  require plan.has_nothing_overall(), plan.could_send(request), rest.groups.size > 0

  spec round = plan.rounds[request.round]
  spec rows = plan.rows_with_any(rest.groups, shards)

  require plan.is_right_after(request.round, rest.slots, rows),
    is_sent(round, rest.slots, request.sent_for(rest_keys))
  require every keys in rest.groups { request.sent_for(keys) == request.sent_for(rest_keys) }
  require if round.replies_by_group {
    plan.has_merged_groups(request, merged, shards)
      and every keys in rest.groups { merged.has(keys) }
  }

  require plan.is_rest_finished(round, merged, rest, slots)

  claim plan.is_right_after(request.round + 1, slots, rows)

  (ids, given) = (round.partials_by_group, plan.given_for(request, rest_keys))
  prove every partials: List<Partial> {
    if are_merged(plan.steps, ids, partials, rest.partials_in(merged))
        and plan.is_group_finished(round, partials, rest.slots, slots) {
      plan.is_right_after(request.round + 1, slots, rows)
    }
  } by {
    if round.replies_by_group {
      rest_is_merged(plan, request, merged, rest, partials, shards)
      prove every met: RowList {
        if is_permutation(met.rows, rows) and are_partials_of(given, ids, partials, met.rows) {
          plan.is_right_after(request.round + 1, slots, rows)
        }
      } by {
        line_stays_right(plan, request, rest_keys, partials, rest.slots, slots, met.rows, rows)
      }

      prove plan.is_right_after(request.round + 1, slots, rows) by {
        unfold are_partials_in_some_order(given, ids, partials, rows)
      }
    } else {
      line_stays_right(plan, request, rest_keys, partials, rest.slots, slots, rows, rows)
    }
  }

  prove plan.is_right_after(request.round + 1, slots, rows) by {
    unfold plan.is_rest_finished(round, merged, rest, slots)
  }
}

proof fn rest_stays_right(
  plan: Plan,
  request: Request,
  replies: [Reply],
  merged: PartialsByGroup,
  before: Progress,
  admitted: Progress,
  after: Progress,
) {
  require plan.is_concluded(request, merged, before, admitted, after)
  require if plan.is_by_group(request) { plan.merges_groups(request, merged, replies) }
  claim every all: AllShards {
    if plan.covers_groups(request, replies, all.shards)
        and plan.is_rest_right_after(request.round, before.groups, before.rest, all.shards) {
      plan.is_rest_right_after(request.round + 1, after.groups, after.rest, all.shards)
    }
  } by {
    round_is_described(plan, request, merged, before, admitted, after)
    if admitted.rest.groups.size > 0 {
      prove every keys: Keys {
        if plan.is_by_group(request) {
          plan.has_merged_group(request, merged, keys, plan.rows_with(keys, all.shards))
        }
      } by {
        covered_group_is_merged(
          plan,
          request,
          replies,
          merged,
          keys,
          plan.rows_with(keys, all.shards),
        )
      }

      if not plan.has_found_groups(request.round) {
        largest_are_kept(plan, request, merged, admitted.groups, admitted.rest, all.shards)
      }

      prove plan.are_left_out(admitted.rest.groups, admitted.groups.keys(), all.shards)
      if plan.has_nothing_overall() {
        rest_slots_stay_right(plan, request, merged, before, admitted, after, all.shards)
      }
    }

    prove plan.is_rest_right_after(request.round + 1, after.groups, after.rest, all.shards) by {
      unfold plan.is_rest_right_after(request.round + 1, after.groups, after.rest, all.shards)
    }
  }
}

proof fn order_of_kept_is_ignored(
  plan: Plan,
  left_out: Set<Keys>,
  a: [Keys],
  b: [Keys],
  shards: [Table],
) {
  require plan.are_left_out(left_out, a, shards), every keys: Keys { a.has(keys) == b.has(keys) }
  claim plan.are_left_out(left_out, b, shards)
}

proof fn last_line_is_right(plan: Plan, lines: [Group], groups: GroupSlots, rest: Rest) {
  require plan.are_lines_of(lines, groups, rest)
  claim every all: AllShards {
    if plan.is_rest_right_after(plan.rounds.size, groups, rest, all.shards) {
      plan.has_right_rest(lines, all.shards)
    }
  } by {
    if rest_in(lines) is some(line) {
      prove line.rest_of == rest.groups.size
        and rest.groups.size > 0
        and plan.are_read_from(line.answers, rest.slots)
      order_of_kept_is_ignored(plan, rest.groups, groups.keys(), keys_in(lines), all.shards)
      if plan.has_nothing_overall() {
        read_answers_are_right(
          plan,
          line.answers,
          rest.slots,
          plan.rows_with_any(rest.groups, all.shards),
        )
      }
    }
  }
}
