// What claims say of requests and replies, and the proof that merging replies is as good as having
// all their rows on one shard. None of this is compiled.
part of plan

// Whether a request has this plan's fingerprint, and a value for each step that its round is sent.
pub spec fn Plan.could_send(self, request: Request) -> Bool {
  request.plan == @fingerprint
    and @rounds.get(request.round) is some(round)
    and request.values.numbers.size == round.sent.size
    and (request.groups is none) == (round.sent_by_group.size == 0)
}

pub spec fn Plan.is_by_group(self, request: Request) -> Bool {
  @rounds.get(request.round) is some(round) and round.replies_by_group
}

// Whether a reply names this request's run, plan and round, and the digest of its values for all.
pub spec fn Reply.is_to(self, request: Request) -> Bool {
  @request.run == request.run
    and @request.plan == request.plan
    and @request.round == request.round
    and @request.digest == request.values.digest
}

const no_groups: PartialsByGroup = Map()

pub spec fn Reply.by_group(self) -> PartialsByGroup {
  if @groups is some(groups) { groups.partials } else { no_groups }
}

// Whether a shard has rows, but not a column of numbers that the request's round computes with.
pub spec fn Plan.lacks_column(self, request: Request, shard: Table) -> Bool {
  shard.rows.size > 0 and @rounds.get(request.round) is some(round) and any id in round.per_row {
    @steps.get(id) is some(:column(name)) and not shard.columns.has(name)
  }
}

// Whether a reply is to this request, and has the partial values that these rows should give for
// it, in a round that doesn't reply by group.
pub spec fn Plan.is_reply_for(self, request: Request, reply: Reply, rows: [Row]) -> Bool {
  reply.is_to(request)
    and @rounds.get(request.round) is some(round)
    and reply.groups is none
    and @is_accounted_for(reply)
    and are_partials_of(@given(request), round.partials, reply.partials, rows)
}

// Whether a reply can be counted toward this request.
pub spec fn Plan.fits(self, request: Request, reply: Reply) -> Bool {
  reply.is_to(request) and @values_fit(request, reply) and @is_accounted_for(reply)
}

// Whether a reply has one possible value for each of the request's partial steps.
spec fn Plan.values_fit(self, request: Request, reply: Reply) -> Bool {
  @groups_fit(request, reply.groups)
    and @rounds.get(request.round) is some(round)
    and all_fit(@steps, round.partials, reply.partials)
}

pub spec fn Plan.all_answer(self, request: Request, replies: [Reply]) -> Bool {
  every reply in replies { @fits(request, reply) }
}

pub spec fn Plan.is_merge_of(self, merged: Reply, replies: [Reply]) -> Bool {
  @rounds.get(merged.request.round) is some(round)
    and are_merged(@steps, round.partials, merged.partials, partials_in(replies))
}

spec fn partials_in(replies: [Reply]) -> [List<Partial>] { replies.map(reply => reply.partials) }

spec fn Plan.given(self, request: Request) -> Given {
  Given {
    steps: @steps,
    sent: if @rounds.get(request.round) is some(round) { round.sent } else { [] },
    values: request.values.numbers,
  }
}

spec fn all_fit(steps: [Step], ids: [StepId], partials: [Partial]) -> Bool {
  partials.size == ids.size and every at, id in ids {
    id < steps.size and summary.fits(steps[id], partials[at].summary())
  }
}

spec fn are_merged(
  steps: [Step],
  ids: [StepId],
  partials: [Partial],
  lists: [List<Partial>],
) -> Bool {
  partials.size == ids.size and every at, id in ids {
    id < steps.size and partials[at].summary() == merge_of(steps[id], at, lists)
  }
}

// Merges the partial value at one position in each reply's list.
spec fn merge_of(step: Step, at: Int, lists: [List<Partial>]) -> Summary {
  claim summary.is_same_kind(result, summary.of_rows(step, []))

  last = lists.last() else return summary.of_rows(step, [])
  before = merge_of(step, at, lists[..lists.size - 1])
  if last.get(at) is some(partial) {
    summary.merged(step, before, partial.summary())
  } else {
    before
  }
}

proof fn right_values_fit(given: Given, ids: [StepId], partials: [Partial], rows: [Row]) {
  require are_partials_of(given, ids, partials, rows)
  claim all_fit(given.steps, ids, partials)

  prove every id in ids {
    summary.fits(given.steps[id], given.partial(given.steps[id], rows))
  } by {
    shard_meaning.partial_fits(given, given.steps[id], rows)
  }
}

// So a merged reply is never refused further on.
proof fn merged_values_fit(
  steps: [Step],
  ids: [StepId],
  partials: [Partial],
  lists: [List<Partial>],
) {
  require every list in lists { all_fit(steps, ids, list) }
  require are_merged(steps, ids, partials, lists)
  claim all_fit(steps, ids, partials)

  prove every at, id in ids { summary.fits(steps[id], merge_of(steps[id], at, lists)) } by {
    merged_value_fits(steps[id], at, lists)
  }
}

proof fn merged_value_fits(step: Step, at: Int, lists: [List<Partial>]) {
  require every list in lists {
    list.get(at) is some(partial) and summary.fits(step, partial.summary())
  }

  decreases lists.size
  claim summary.fits(step, merge_of(step, at, lists))

  if lists.last() is some(last) {
    before = lists[..lists.size - 1]
    merged_value_fits(step, at, before)
    summary.merging_fits(step, merge_of(step, at, before), last[at].summary())
  }
}

// Replies that cover no shards merge to what no rows give.
proof fn nothing_merges(plan: Plan, request: Request, replies: [Reply]) {
  require plan.could_send(request), plan.all_answer(request, replies)
  require every reply in replies { reply.shards.size == 0 }

  claim every keys: Keys { lists_for(keys, groups_in(replies)).size == 0 }
  claim every at, id in plan.rounds[request.round].partials {
    merge_of(plan.steps[id], at, partials_in(replies)) == summary.of_rows(plan.steps[id], [])
  } by {
    empty_values_merge(plan.steps[id], at, partials_in(replies))
  }
}

proof fn empty_values_merge(step: Step, at: Int, lists: [List<Partial>]) {
  require every list in lists {
    list.get(at) is some(partial) and partial.summary() == summary.of_rows(step, [])
  }

  decreases lists.size
  claim merge_of(step, at, lists) == summary.of_rows(step, [])

  summary.shards_merge(step, [], [])
  if lists.size > 0 { empty_values_merge(step, at, lists[..lists.size - 1]) }
}

proof fn one_list_is_its_merge(steps: [Step], ids: [StepId], lists: [List<Partial>]) {
  require lists.size == 1, all_fit(steps, ids, lists[0])
  claim are_merged(steps, ids, lists[0], lists)

  prove every at, id in ids { merge_of(steps[id], at, lists) == lists[0][at].summary() } by {
    summary.empty_changes_nothing(steps[id], lists[0][at].summary())
  }
}

proof fn both_halves_merge(steps: [Step], ids: [StepId], a: [List<Partial>], b: [List<Partial>]) {
  require b.size > 0, every list in b { all_fit(steps, ids, list) }
  claim every at, id in ids {
    step = steps[id]
    merge_of(step, at, a + b) == summary.merged(step, merge_of(step, at, a), merge_of(step, at, b))
  } by {
    runs_merge(steps[id], at, a, b)
  }
}

// Merging two runs of replies, and then their results, is the same as merging each reply in turn.
proof fn runs_merge(step: Step, at: Int, a: [List<Partial>], b: [List<Partial>]) {
  require b.size > 0 and every list in b {
    list.get(at) is some(partial) and summary.fits(step, partial.summary())
  }

  decreases b.size
  claim merge_of(step, at, a + b)
    == summary.merged(step, merge_of(step, at, a), merge_of(step, at, b))

  before = b[..b.size - 1]
  last = b[b.size - 1][at].summary()
  summary.empty_changes_nothing(step, last)
  if before.size > 0 {
    runs_merge(step, at, a, before)
    summary.grouping_is_ignored(step, merge_of(step, at, a), merge_of(step, at, before), last)
  }
}

// Whether each reply is the right one for the share of rows at the same position.
pub spec fn Plan.are_replies_for(
  self,
  request: Request,
  replies: [Reply],
  shares: [[Row]],
) -> Bool {
  replies.size == shares.size
    and every at, reply in replies { @is_reply_for(request, reply, shares[at]) }
}

pub spec fn joined(shares: [[Row]]) -> [Row] {
  last = shares.last() else return []
  joined(shares[..shares.size - 1]) + last
}

// Replies that are right for some shares of rows are accepted, if they're from different shards or
// are one shard's batches, and merge to the reply that's right for all those rows. That can be
// merged again, so this covers a tree of any shape.
pub proof fn merging_joins_rows(plan: Plan, request: Request, replies: [Reply], shares: [[Row]]) {
  require plan.could_send(request),
    not plan.is_by_group(request),
    plan.are_replies_for(request, replies, shares)
  claim if plan.merge(request, replies) fails { not has_no_double(replies) }
  claim if plan.merge(request, replies) returns merged {
    plan.is_reply_for(request, merged, joined(shares))
  }

  claim every name: Text {
    if plan.merge_batches(request, name, replies) fails { not are_from(name, replies) }
  }

  claim every name: Text {
    if plan.merge_batches(request, name, replies) returns merged {
      plan.is_reply_for(request, merged, joined(shares))
    }
  }

  right_replies_merge(plan, request, replies, shares)
}

proof fn right_replies_merge(plan: Plan, request: Request, replies: [Reply], shares: [[Row]]) {
  require plan.could_send(request),
    not plan.is_by_group(request),
    plan.are_replies_for(request, replies, shares)

  spec round = plan.rounds[request.round]
  spec given = plan.given(request)
  claim every index, reply in replies { plan.fits(request, reply) } by {
    prove every id in round.partials {
      summary.fits(plan.steps[id], given.partial(plan.steps[id], shares[index]))
    } by {
      shard_meaning.partial_fits(given, plan.steps[id], shares[index])
    }
  }

  claim every at, id in round.partials {
    merge_of(plan.steps[id], at, partials_in(replies))
      == given.partial(plan.steps[id], joined(shares))
  } by {
    one_partial_merges(given, plan.steps[id], at, partials_in(replies), shares)
  }
}

proof fn one_partial_merges(
  given: Given,
  step: Step,
  at: Int,
  lists: [List<Partial>],
  shares: [[Row]],
) {
  require lists.size == shares.size
  require every index, list in lists {
    list.get(at) is some(partial) and partial.summary() == given.partial(step, shares[index])
  }

  decreases shares.size
  claim merge_of(step, at, lists) == given.partial(step, joined(shares))

  if shares.last() is some(last) {
    before = shares.size - 1
    one_partial_merges(given, step, at, lists[..before], shares[..before])
    shard_meaning.shards_merge(given, step, joined(shares[..before]), last)
  }
}
