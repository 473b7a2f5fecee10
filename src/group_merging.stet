// Checks and merges what replies have for each group.
part of plan

// Whether a reply's groups, which came from outside, can answer this request.
fn Plan.accepts_groups(self, request: Request, groups: Box<GroupPartials>?) -> Bool {
  round = @rounds[request.round]
  given = groups else return not round.replies_by_group
  if not round.replies_by_group or given.digest != request.digest() { return false }
  part = round.group_part()
  given.checked == @layout(part)
    or given.partials.all((keys, partials) => keys.size == @keys.size and @accepts(part, partials))
}

fn Plan.layout(self, part: Round) -> Layout {
  Layout { key_count: @keys.size, steps: part.partials.map(id => @steps[id]) }
}

// Merges the others into the first, and doesn't touch a group that only the first has.
fn Plan.merge_groups(self, part: Round, take all: List<GroupPartials>) -> GroupPartials {
  var total = all.remove(0), gathered = Map<Keys, List<List<Partial>>>()
  for other in take all {
    for (keys, partials) in take (take other.partials).into_list() {
      gathered.get_or_insert(keys, []).push(partials)
    }
  }

  for (keys, later) in take gathered.into_list() {
    var lists = later
    if total.partials.swap_remove(keys) is some(first) { lists.insert(0, first) }
    total.partials[keys] = @merge_by_halves(part, lists)
  }

  total.checked = @layout(part)
  total
}
