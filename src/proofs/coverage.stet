// What claims say of the shards that replies cover, and the proof that counting each shard once
// counts each row once. None of this is compiled.
part of plan

pub spec fn times_covered(name: Text, replies: [Reply]) -> Int {
  replies.count(reply => reply.shards.has(name))
}

pub spec fn has_no_double(replies: [Reply]) -> Bool {
  every name: Text { times_covered(name, replies) <= 1 }
}

// Whether the replies cover each listed shard exactly once, and no other.
pub spec fn counts_each_once(replies: [Reply], listed: [Text]) -> Bool {
  every name: Text {
    times_covered(name, replies) == if listed.has(name) { 1 } else { 0 }
  }
}

// Whether a reply names a shard that its values came from, or else has nothing to add.
pub spec fn Plan.is_accounted_for(self, reply: Reply) -> Bool {
  reply.shards.size > 0
    or (reply.by_group().size == 0
      and @rounds.get(reply.request.round) is some(round)
      and @are_of_no_rows(round.partials, reply.partials))
}

spec fn Plan.are_of_no_rows(self, ids: [StepId], partials: [Partial]) -> Bool {
  partials.size == ids.size and every at, id in ids {
    id < @steps.size and partials[at].is_of_no_rows(@steps[id], @catalog)
  }
}

// Whether none of the batches says that it has another shard's rows.
pub spec fn are_from(name: Str, batches: [Reply]) -> Bool {
  every batch in batches {
    every covered in batch.shards { covered == name }
  }
}

spec fn held_by(name: Text, tables: Map<Text, Table>) -> [Row] {
  if tables.get(name) is some(table) { table.named_rows() } else { [] }
}

// The rows of the shards that have these names.
pub spec fn rows_held(names: [Text], tables: Map<Text, Table>) -> [Row] {
  joined(names.map(name => held_by(name, tables)))
}

// If each sender replies for its own rows, then counting each shard once counts each row once.
pub proof fn one_reply_from_each(
  plan: Plan,
  request: Request,
  replies: [Reply],
  senders: [Text],
  listed: [Text],
  tables: Map<Text, Table>,
) {
  spec shares = senders.map(name => held_by(name, tables))

  require plan.could_send(request),
    not plan.is_by_group(request),
    plan.are_replies_for(request, replies, shares),
    not has_repeat(listed)
  require every at, reply in replies { reply.shards.keys() == [senders[at]] }

  claim plan.all_answer(request, replies)
  claim counts_each_once(replies, listed) == is_permutation(senders, listed)
  claim if counts_each_once(replies, listed) {
    plan.covers(request, replies, rows_held(listed, tables))
  }

  right_replies_merge(plan, request, replies, shares)
  senders_are_covered(replies, senders)
  each_is_there_once(listed)
  if is_permutation(senders, listed) {
    shares_join_in_any_order(shares, listed.map(name => held_by(name, tables)))
  }
}

proof fn senders_are_covered(replies: [Reply], senders: [Text]) {
  require replies.size == senders.size
  require every at, reply in replies { reply.shards.keys() == [senders[at]] }
  decreases replies.size
  claim every name: Text { times_covered(name, replies) == senders.count_of(name) }

  if replies.size > 0 {
    senders_are_covered(replies[..replies.size - 1], senders[..senders.size - 1])
  }
}

proof fn shares_join_in_any_order(a: [[Row]], b: [[Row]]) {
  require is_permutation(a, b)
  claim is_permutation(joined(a), joined(b))

  prove every row: Row { joined(a).count_of(row) == joined(b).count_of(row) } by {
    // Each side is a sum over the shares, and a sum doesn't depend on their order.
    joining_keeps_count(a, row)
    joining_keeps_count(b, row)
    permutation_sum(a, b, share => share.count_of(row))
  }
}

proof fn joining_keeps_count(shares: [[Row]], row: Row) {
  decreases shares.size
  claim joined(shares).count_of(row) == shares.sum(share => share.count_of(row))

  if shares.size > 0 { joining_keeps_count(shares[..shares.size - 1], row) }
}
