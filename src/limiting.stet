// Keeps the largest groups, and makes one more of the others. Only the coordinator does this. A
// shard still replies for each group that it holds, so one that comes or goes is noticed.
part of plan

// The groups that weren't kept, and the one set of slots that they share.
data Rest { groups: Set<Keys> = Set(), slots: List<Number?> = [] }

// Divides the groups that a round has found, and gives each a copy of the values that are for all.
fn Plan.start_groups(
  self,
  round: Round,
  merged: PartialsByGroup,
  values: [Number?],
) -> (GroupSlots, Rest) fails RunError {
  proved require not merged.has(rest_keys)
  claim if @limit is none { succeeds }
  claim if succeeds {
    are_groups_of(merged, result.0, result.1)
      and @are_chosen(round, merged, Progress { values, groups: result.0, rest: result.1 })
  }

  (kept, left_out) = @choose_groups(round, merged)
  proof parts_are_distinct(merged, kept, left_out)
  (with_slots(kept, values), Rest(left_out, values))
}

fn with_slots(take kept: List<Keys>, values: [Number?]) -> GroupSlots {
  proved require not has_repeat(kept)
  claim result.keys() == old kept and every _, slots in result { slots == values }

  var groups = GroupSlots()
  for at, keys in take kept {
    invariant groups.keys() == (old kept)[..at] and every _, slots in groups { slots == values }

    groups[keys] = copy values
  }

  groups
}

fn Rest.new(left_out: [Keys], values: [Number?]) -> Rest {
  proved require not has_repeat(left_out)
  claim result.groups.keys() == left_out and result.slots == values

  Rest { groups: Set.of(left_out), slots: copy values }
}

// Returns the groups that are kept and those that aren't, given the first round's partial values.
fn Plan.choose_groups(self, round: Round, merged: PartialsByGroup) -> (List<Keys>, List<Keys>)
    fails RunError {
  claim if @limit is none { succeeds }
  claim if succeeds {
    is_permutation(result.0 + result.1, merged.keys())
      and @keeps_to_limit(result.0.size, result.1.size)
      and @are_largest_in(round, merged, result.0, result.1)
  }

  limit = @limit else return (merged.keys(), [])
  at = round.partials_by_group.find_where(id => id == @size_step)
    else panic("with a limit, the first round counts each group's rows")

  var kept = largest_first(merged, at)
  left_out = kept.split_off(min(limit, kept.size))
  (kept, left_out)
}

// `at` is where each group's partial values have its number of rows. The sort is stable, so groups
// of one size stay in their usual order.
fn largest_first(merged: PartialsByGroup, at: Size) -> List<Keys> fails RunError {
  claim if succeeds { is_permutation(result, merged.keys()) }
  claim if succeeds {
    every later, keys in result {
      every earlier in 0..later {
        size_in(merged, at, keys) <= size_in(merged, at, result[earlier])
      }
    }
  }

  ordered = in_order(merged.keys())
  var sized = ordered.map(keys => (row_count_in(merged[keys][at]), keys))
  prove sized.map(pair => pair.1) == ordered
  prove every pair in sized { pair.0 == size_in(merged, at, pair.1) }
  sized.sort_with((a, b) => a.0 > b.0)

  ranked = sized.map(pair => pair.1)
  ranked
}

fn row_count_in(partial: Partial) -> Int fails RunError {
  claim if succeeds { result == counted(partial) }

  count = partial.number() else panic("a reply is refused unless it has its counts")

  // No rows could have a count that's too large for an Int.
  rows = count.to_int() else fail :wrong_reply
  proof rational.integer_is_its_whole_part(rows)
  rows
}

// Merges the partial values of the groups in the rest, and finishes them as one group's.
fn Plan.finish_rest(
  self,
  round: Round,
  values: [Number?],
  merged: PartialsByGroup,
  edit rest: Rest,
) {
  proved require @rounds.has(round) and @all_groups_fit(round, merged)
  proved require rest.groups.size == 0 or rest.slots.size == @steps.size
  claim identical(rest.groups, (old rest).groups) and rest.slots.size == (old rest).slots.size
  claim @is_rest_finished(round, merged, old rest, rest.slots)

  if rest.groups.is_empty() { return }
  partials: List<Partial> = if round.replies_by_group {
    @merge_by_halves(round.partials_by_group, rest.groups.keys().map(keys => merged[keys]))
  } else {
    []
  }

  @finish_group(round, values, partials, edit rest.slots)
}
