// Keeps the largest groups, and makes one more of the others. Only the coordinator does this. A
// shard still replies for each group that it holds, so one that comes or goes is noticed.
part of plan

// The groups that weren't kept, and the one set of slots that they share.
data Rest { groups: Set<Keys> = Set(), slots: List<Number?> = [] }

// Returns the groups that are kept and those that aren't, given the first round's partial values.
fn Plan.choose_groups(self, round: Round, merged: PartialsByGroup) -> (List<Keys>, List<Keys>)
    fails RunError {
  limit = @limit else return (merged.keys(), [])
  at = round.partials_by_group.find_where(id => id == @size_step)
    else panic("with a limit, the first round counts each group's rows")

  var kept = largest_first(merged, at)
  left_out = kept.split_off(min(limit, kept.size))
  (kept, left_out)
}

// `at` is where each group's partial values have its number of rows. The sort is stable, so groups
// of one size stay in their usual order.
fn largest_first(merged: PartialsByGroup, at: Size) -> List<Keys> fails RunError {
  var sized = in_order(merged.keys()).map(keys => (row_count_in(merged[keys][at]), keys))
  sized.sort_by_int(((size, _)) => -size)
  sized.map(((_, keys)) => keys)
}

fn row_count_in(partial: Partial) -> Int fails RunError {
  :reduced(some(count)) = partial else panic("a reply is refused unless it has its counts")

  // No rows could have a count that's too large for an Int.
  count.to_int() else fail :wrong_reply
}

// Merges the partial values of the groups in the rest, and finishes them as one group's.
fn Plan.finish_rest(
  self,
  round: Round,
  values: [Number?],
  merged: PartialsByGroup,
  edit rest: Rest,
) {
  if rest.groups.is_empty() { return }
  partials: List<Partial>? = if round.replies_by_group {
    @merge_by_halves(round.partials_by_group, rest.groups.keys().map(keys => merged[keys]))
  } else {
    none
  }

  @finish_group(round, values, partials, edit rest.slots)
}
