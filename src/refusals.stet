// The checks on what comes from outside: a request, each reply, and which shards the replies cover.
// Only two others come later, once a round's groups are merged. `admit_groups` refuses a group that
// has come or gone, and `row_count_in` refuses one that's too large.
part of plan

// Returns the round that a request is for, unless this plan couldn't have sent it.
fn Plan.round_of(self, request: Request) -> read Round fails RunError {
  claim if @could_send(request) {
    succeeds and result == @rounds[request.round]
  } else {
    fails :wrong_request
  }

  round = @rounds.get(request.round) else fail :wrong_request
  if request.plan != @fingerprint or request.values.numbers.size != round.sent.size {
    fail :wrong_request
  }

  if (request.groups is none) != round.sent_by_group.is_empty() { fail :wrong_request }
  round
}

// Every reply and every batch passes through here before it's merged.
fn Plan.refuse_wrong(self, request: Request, replies: [Reply]) fails RunError {
  claim if not @could_send(request) {
    fails :wrong_request
  } else if @all_answer(request, replies) {
    succeeds
  } else {
    fails :wrong_reply
  }

  round = @round_of(request)
  quote = request.quote()
  for reply in replies {
    // It answers another run, plan or round, or other values.
    if reply.request != quote { fail :wrong_reply }

    // No rows could give its partial values, for all or for a group.
    if not @accepts(round.partials, reply.partials) { fail :wrong_reply }
    if not @accepts_groups(request, reply.groups) { fail :wrong_reply }

    // It would add to the answer, though it names no shard that could be counted.
    if reply.shards.is_empty() and not @holds_nothing(round, reply) { fail :wrong_reply }
  }
}

// Whether partial values, which came from outside, can be those of these steps.
fn Plan.accepts(self, ids: [StepId], partials: [Partial]) -> Bool {
  proved require every id in ids { id < @steps.size }
  claim result == all_fit(@steps, ids, partials)

  if partials.size != ids.size { return false }
  for at, id in ids {
    if not partials[at].fits(@steps[id]) { return false }
  }

  true
}

// Whether a reply's groups, which came from outside, can answer this request. They have to be
// there just if the round replies by group, quote the values that the groups were sent, and each
// have as many keys as the plan, and possible partial values.
fn Plan.accepts_groups(self, request: Request, groups: Box<GroupPartials>?) -> Bool {
  proved require @could_send(request)
  claim result == @groups_fit(request, groups)

  round = @rounds[request.round]
  given = groups else return not round.replies_by_group
  if not round.replies_by_group or given.digest != request.groups_digest() { return false }
  if given.checked == @layout(round) { return true }
  for keys, partials in given.partials {
    if keys.size != @keys.size or not @accepts(round.partials_by_group, partials) { return false }
  }

  true
}

fn Plan.layout(self, round: Round) -> Layout {
  proved require every id in round.partials_by_group { id < @steps.size }
  claim every groups: PartialsByGroup { result.fits(groups) == @all_groups_fit(round, groups) }

  Layout { key_count: @keys.size, steps: round.partials_by_group.map(id => @steps[id]) }
}

// Whether a reply has no groups, and just the partial values of no rows.
fn Plan.holds_nothing(self, round: Round, reply: Reply) -> Bool {
  proved require all_fit(@steps, round.partials, reply.partials)
  claim result == (reply.by_group().size == 0 and @are_of_no_rows(round.partials, reply.partials))

  for at, id in round.partials {
    if not reply.partials[at].is_empty(@steps[id], @catalog) { return false }
  }

  groups = reply.groups else return true
  groups.partials.is_empty()
}

fn listed_shards(names: [Text]) -> Set<Text> fails RunError {
  claim if has_repeat(names) { fails :listed_twice(_) } else { succeeds and result.keys() == names }

  var listed = Set<Text>()
  for at, name in names {
    invariant listed.keys() == names[..at] and not has_repeat(names[..at])

    if not listed.add(name) { fail :listed_twice(name) }
  }

  listed
}

// Adds the shards that another reply covers, unless one of them is covered already.
fn add_shards(edit covered: Set<Text>, take more: Set<Text>) fails RunError {
  claim covered.size >= max((old covered).size, (old more).size)
  claim if succeeds {
    every name: Text {
      Int(covered.has(name)) == Int((old covered).has(name)) + Int((old more).has(name))
    }
  } else {
    any name: Text {
      fails :doubled_shard(name) and (old covered).has(name) and (old more).has(name)
    }
  }

  // Only the smaller set is gone over, so a running total's names aren't checked again and again.
  if more.size > covered.size { swap(edit covered, edit more) }
  for name in more {
    if not covered.add(name) { fail :doubled_shard(name) }
  }
}

fn refuse_unlisted(covered: Set<Text>, listed: Set<Text>) fails RunError {
  claim if succeeds {
    every name in covered { listed.has(name) }
  } else {
    any name in covered { fails :unlisted_shard(name) and not listed.has(name) }
  }

  for name in covered {
    if not listed.has(name) { fail :unlisted_shard(name) }
  }
}

fn refuse_missing(covered: Set<Text>, listed: Set<Text>) fails RunError {
  claim if succeeds {
    every name in listed { covered.has(name) }
  } else {
    any name in listed { fails :missing_shard(name) and not covered.has(name) }
  }

  for name in listed {
    if not covered.has(name) { fail :missing_shard(name) }
  }
}
