// Merges several replies into one, on a shard, on the way or at the coordinator.
part of plan

// Merges replies into the one that a single shard with all their rows would give. `run` does this
// itself, so it's only needed to merge on the way, as in a tree of servers. No two may cover
// the same shard. The others are merged into the first, so put a running total there.
pub fn Plan.merge(self, request: Request, take replies: List<Reply>) -> Reply fails RunError {
  claim if succeeds {
    every reply in old replies { reply.is_to(request) and @is_accounted_for(reply) }
  }

  claim if not @could_send(request) {
    fails :wrong_request
  } else if not @all_answer(request, old replies) {
    fails :wrong_reply
  } else if has_no_double(old replies) {
    succeeds and @fits(request, result) and @is_merge_of(result, old replies)
  } else {
    any name: Text {
      fails :doubled_shard(name) and times_covered(name, old replies) > 1
    }
  }

  claim if succeeds and @is_by_group(request) {
    @merges_groups(request, result.by_group(), old replies)
  }

  // The merged reply covers the shards that its parts did.
  claim if succeeds {
    every name: Text {
      Int(result.shards.has(name)) == times_covered(name, old replies)
    }
  }

  @refuse_wrong(request, replies)
  var shards = Set<Text>()
  for at, edit reply in replies {
    invariant every name: Text {
      Int(shards.has(name)) == times_covered(name, (old replies)[..at])
    }

    invariant shards.size > 0 or every done in 0..at { (old replies)[done].shards.size == 0 }

    add_shards(edit shards, replace(edit reply.shards, Set()))
  }

  // Combining a Merge's empty states could change their form, and the result would be refused.
  if shards.is_empty() {
    proof nothing_merges(self, request, old replies)
    return @empty_reply(request, shards)
  }

  @merge_values(request, shards, replies)
}

// Makes one shard's reply from what `work` gave for each batch of its rows. It's up to the shard
// that they hold each row once. As with `merge`, a running total should come first.
pub fn Plan.merge_batches(self, request: Request, name: Str, take batches: List<Reply>) -> Reply
    fails RunError {
  claim if succeeds { @fits(request, result) and result.shards.keys() == [name] }
  claim if succeeds { @is_merge_of(result, old batches) }
  claim if succeeds {
    every batch in old batches { @is_accounted_for(batch) }
  }

  claim if succeeds and @is_by_group(request) {
    @merges_groups(request, result.by_group(), old batches)
  }

  claim succeeds
    == (@could_send(request) and @all_answer(request, old batches) and are_from(name, old batches))

  shards = Set<Text>.of([name])
  for batch in batches { refuse_unlisted(batch.shards, shards) }
  @refuse_wrong(request, batches)
  @merge_values(request, shards, batches)
}

// Makes the reply of these shards, from the values in some replies that have been accepted.
fn Plan.merge_values(
  self,
  request: Request,
  take shards: Set<Text>,
  take replies: List<Reply>,
) -> Reply {
  proved require @could_send(request) and shards.size > 0
  proved require every reply in replies { @values_fit(request, reply) }
  claim @fits(request, result) and identical(result.shards, old shards)
  claim @is_merge_of(result, old replies)
  claim if @is_by_group(request) { @merges_groups(request, result.by_group(), old replies) }

  if replies.is_empty() { return @empty_reply(request, shards) }

  round = @rounds[request.round]
  var partials = List<List<Partial>>(), by_group = List<PartialsByGroup>()
  for at, reply in take replies {
    invariant partials == partials_in((old replies)[..at])

    // Then every reply has groups, since it was accepted.
    invariant if round.replies_by_group {
      by_group.size == at
        and every done in 0..at { identical(by_group[done], (old replies)[done].by_group()) }
    }

    partials.push(take reply.partials)
    if take reply.groups is some(groups) { by_group.push(groups.into_partials()) }
  }

  var merged = Reply {
    request: request.quote(),
    shards,
    partials: @merge_by_halves(round.partials, partials),
  }

  if round.replies_by_group {
    prove identical(by_group, groups_in(old replies))
    groups = @merge_groups(round, by_group)
    merged.groups = Box.of(GroupPartials {
      digest: request.groups_digest(),
      partials: groups,
      checked: @layout(round),
    })
  }

  merged
}

// As with a shard's rows, this keeps many small values from each being added to one large total.
fn Plan.merge_by_halves(self, ids: [StepId], take lists: List<List<Partial>>) -> List<Partial> {
  proved require lists.size > 0 and every list in lists { all_fit(@steps, ids, list) }
  decreases lists.size
  claim are_merged(@steps, ids, result, old lists)
  claim all_fit(@steps, ids, result) by { merged_values_fit(@steps, ids, result, old lists) }

  if lists.size < 2 {
    proof one_list_is_its_merge(@steps, ids, lists)
    return lists.remove(0)
  }

  middle = lists.size / 2
  later = lists.split_off(middle)
  proof both_halves_merge(@steps, ids, lists, later)
  var partials = @merge_by_halves(ids, lists)
  @merge_partials(ids, edit partials, @merge_by_halves(ids, later))
  partials
}

fn Plan.merge_partials(self, ids: [StepId], edit partials: [Partial], take others: List<Partial>) {
  proved require partials.size == ids.size
    and others.size == ids.size
    and every id in ids { id < @steps.size }
  claim every at, id in ids {
    partials[at].summary()
      == summary.merged(@steps[id], (old partials)[at].summary(), (old others)[at].summary())
  }

  for at, other in take others { partials[at].merge(@steps[ids[at]], other, @catalog) }
}
