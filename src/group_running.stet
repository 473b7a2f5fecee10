// The coordinator's rounds, in a plan with keys.
part of plan

// One line of a report: a value for each of the plan's keys, and each output's answer by name.
pub data Group { keys: List<KeyValue>, answers: Map<Text, Number?> }

// Each group's slot for each step's value. It has a copy of the values that are one for all.
type GroupSlots = Map<Keys, List<Number?>>

// This is `run` for a plan with keys. The groups are in order of their first key, then their
// second, and so on: numbers rising, then text by code point, then missing.
pub fn Plan.run_by_group<E>(
  self,
  name: Str,
  shards: [Text],
  ask: fn(Request) -> List<Reply> fails RunError | E,
) -> List<Group> fails RunError | E {
  listed = listed_shards(shards)
  if @keys.is_empty() { fail :no_keys }
  var values = @constant_values(), groups = GroupSlots()
  for position, round in @rounds {
    invariant values.size == @steps.size and every _, slots in groups { slots.size == @steps.size }

    request = Request {
      run: name,
      plan: @fingerprint,
      round: position,
      values: round.sent.map(id => values[id]),
      groups: sent_by_group(round, groups),
    }

    @conclude_by_group(request, listed, ask(request), edit values, edit groups)
  }

  @answers_by_group(groups)
}

// This is `run_on` for a plan with keys.
pub fn Plan.run_by_group_on(self, shards: [Table]) -> List<Group> fails RunError {
  @run_by_group("", [""], request => [@work_on_all(request, shards)])
}

fn sent_by_group(round: Round, groups: GroupSlots) -> Frozen<GroupValues>? {
  if round.sent_by_group.is_empty() { return none }
  var sent = Map<Keys, List<Number?>>()
  for keys, slots in groups { sent[keys] = round.sent_by_group.map(id => slots[id]) }
  Frozen.of(GroupValues(sent))
}

// Concludes what's overall as a plan without keys would, and then finishes each group.
fn Plan.conclude_by_group(
  self,
  request: Request,
  listed: Set<Text>,
  take replies: List<Reply>,
  edit values: [Number?],
  edit groups: GroupSlots,
) fails RunError {
  proved require @is_request_from(request, values)
  proved require every _, slots in groups { slots.size == @steps.size }
  claim every _, slots in groups { slots.size == @steps.size }

  round = @rounds[request.round]
  merged = @conclude_round(request, listed, replies, edit values)
  if @rounds[..request.round].any(earlier => earlier.replies_by_group) {
    if round.replies_by_group { refuse_changed(groups, merged) }
  } else {
    for keys, _ in merged { groups[keys] = copy values }
  }

  @finish_groups(round, values, merged, edit groups)
}

fn Plan.finish_groups(
  self,
  round: Round,
  values: [Number?],
  take merged: PartialsByGroup,
  edit groups: GroupSlots,
) {
  proved require @rounds.has(round) and @all_groups_fit(round, merged)
  proved require every _, slots in groups { slots.size == @steps.size }
  claim every _, slots in groups { slots.size == @steps.size }

  (for_all, part) = (round.partials + round.finishing, round.group_part())
  for keys, edit slots in groups {
    invariant @all_groups_fit(round, merged)

    for id in for_all { slots[id] = values[id] }
    var partials = List<Partial>()
    if round.replies_by_group {
      partials = merged.swap_remove(keys) else panic("the groups were compared")
    }

    @finish_round(part, partials, edit slots)
  }
}

// If the groups have changed between rounds, so have the rows, and no answer would be right.
fn refuse_changed(known: GroupSlots, merged: PartialsByGroup) fails RunError {
  for keys, _ in merged {
    if not known.has(keys) { fail :new_group(keys) }
  }

  for keys, _ in known {
    if not merged.has(keys) { fail :lost_group(keys) }
  }
}

fn Plan.answers_by_group(self, groups: GroupSlots) -> List<Group> {
  in_order(groups.keys()).map(keys => Group { keys, answers: @answers(groups[keys]) })
}
