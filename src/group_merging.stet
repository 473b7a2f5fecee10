// Merges what replies have for each group.
part of plan

// Merges the others into the first, and doesn't touch a group that only the first has.
fn Plan.merge_groups(self, round: Round, take all: List<PartialsByGroup>) -> PartialsByGroup {
  proved require all.size > 0 and every groups in all { @all_groups_fit(round, groups) }
  claim @all_groups_fit(round, result)
  claim every keys: Keys {
    is_merged(@steps, round, result.get(keys), lists_for(keys, old all))
  }

  var total = all.remove(0)
  spec first = total
  later = gathered(all)
  spec found = later
  for at, (its_keys, its_lists) in take later.into_list() {
    invariant @all_groups_fit(round, total)
    invariant every keys: Keys {
      if found.position(keys) is some(position) and position < at {
        is_merged(@steps, round, total.get(keys), lists_for(keys, old all))
      } else {
        total.get(keys) == first.get(keys)
      }
    }

    var lists = its_lists
    if total.swap_remove(its_keys) is some(partials) { lists.insert(0, partials) }
    proof first_comes_first(its_keys, old all)
    prove lists == lists_for(its_keys, old all)
    total[its_keys] = @merge_by_halves(round.partials_by_group, lists)
  }

  prove every keys: Keys {
    is_merged(@steps, round, total.get(keys), lists_for(keys, old all))
  } by {
    first_comes_first(keys, old all)
    if not found.has(keys) and first.get(keys) is some(partials) {
      one_list_is_its_merge(@steps, round.partials_by_group, [partials])
    }
  }

  total
}

// Returns the partial values that each group has, in each of the replies that has it.
fn gathered(take all: List<PartialsByGroup>) -> Map<Keys, List<List<Partial>>> {
  claim every keys: Keys {
    if result.get(keys) is some(lists) {
      lists.size > 0 and lists == lists_for(keys, old all)
    } else {
      lists_for(keys, old all).size == 0
    }
  }

  var found = Map<Keys, List<List<Partial>>>()
  for groups in take all { add_to_each(edit found, groups) }

  found
}

fn add_to_each(edit found: Map<Keys, List<List<Partial>>>, take groups: PartialsByGroup) {
  claim every keys: Keys {
    if (old groups).get(keys) is some(partials) {
      found.get(keys) is some(lists) and lists == ((old found).get(keys) else []) + [partials]
    } else {
      found.get(keys) == (old found).get(keys)
    }
  }

  for at, (its_keys, its_partials) in take groups.into_list() {
    invariant every keys: Keys {
      if (old groups).position(keys) is some(position) and position < at {
        found.get(keys) is some(lists)
          and lists == ((old found).get(keys) else []) + [(old groups)[keys]]
      } else {
        found.get(keys) == (old found).get(keys)
      }
    }

    found.get_or_insert(its_keys, []).push(its_partials)
  }
}

// The rest of this file is for the proofs.

spec fn Plan.groups_fit(self, request: Request, groups: Box<GroupPartials>?) -> Bool {
  round = @rounds.get(request.round) else return false
  given = groups else return not round.replies_by_group
  round.replies_by_group
    and given.digest == request.groups_digest()
    and @all_groups_fit(round, given.partials)
}

// Whether each group has a value for each key, and a possible one for each partial step.
spec fn Plan.all_groups_fit(self, round: Round, groups: PartialsByGroup) -> Bool {
  every keys, partials in groups {
    keys.size == @keys.size and all_fit(@steps, round.partials_by_group, partials)
  }
}

// One group's partial values, in each of the replies that has it.
spec fn lists_for(keys: Keys, all: [PartialsByGroup]) -> [List<Partial>] {
  claim every list in result {
    any groups in all { groups.get(keys) == list }
  }

  last = all.last() else return []
  before = lists_for(keys, all[..all.size - 1])
  if last.get(keys) is some(partials) { before + [partials] } else { before }
}

// Whether a group is there just if some reply has it, with the merge of what they have for it.
spec fn is_merged(
  steps: [Step],
  round: Round,
  merged: List<Partial>?,
  lists: [List<Partial>],
) -> Bool {
  partials = merged else return lists.size == 0
  lists.size > 0 and are_merged(steps, round.partials_by_group, partials, lists)
}

pub spec fn Plan.merges_groups(
  self,
  request: Request,
  merged: PartialsByGroup,
  replies: [Reply],
) -> Bool {
  opaque

  @rounds.get(request.round) is some(round) and every keys: Keys {
    is_merged(@steps, round, merged.get(keys), lists_for(keys, groups_in(replies)))
  }
}

spec fn groups_in(replies: [Reply]) -> [PartialsByGroup] { replies.map(reply => reply.by_group()) }

proof fn first_comes_first(keys: Keys, all: [PartialsByGroup]) {
  require all.size > 0
  decreases all.size
  claim lists_for(keys, all)
    == if all[0].get(keys) is some(first) {
      [first] + lists_for(keys, all[1..])
    } else {
      lists_for(keys, all[1..])
    }

  if all.size > 1 { first_comes_first(keys, all[..all.size - 1]) }
}
