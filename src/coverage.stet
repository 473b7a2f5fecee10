// Keeps track of which shards have been counted, so that each is counted just once.
part of plan

pub spec fn times_covered(name: Text, replies: [Reply]) -> Int {
  replies.count(reply => reply.shards.has(name))
}

pub spec fn has_no_double(replies: [Reply]) -> Bool {
  every name: Text { times_covered(name, replies) <= 1 }
}

// Whether the replies cover each listed shard exactly once, and no other.
pub spec fn counts_each_once(replies: [Reply], listed: [Text]) -> Bool {
  every name: Text {
    times_covered(name, replies) == if listed.has(name) { 1 } else { 0 }
  }
}

// Whether none of the batches says that it has another shard's rows.
pub spec fn are_from(name: Str, batches: [Reply]) -> Bool {
  every batch in batches {
    every covered in batch.shards { covered == name }
  }
}

pub spec fn has_repeat(names: [Text]) -> Bool {
  any at, name in names { names[..at].has(name) }
}

fn listed_shards(names: [Text]) -> Set<Text> fails RunError {
  claim if has_repeat(names) { fails :listed_twice(_) } else { succeeds and result.keys() == names }

  var listed = Set<Text>()
  for at, name in names {
    invariant listed.keys() == names[..at] and not has_repeat(names[..at])

    if not listed.add(name) { fail :listed_twice(name) }
  }

  listed
}

// Adds the shards that another reply covers, unless one of them is covered already.
fn add_shards(edit covered: Set<Text>, take more: Set<Text>) fails RunError {
  claim if succeeds {
    every name: Text {
      Int(covered.has(name)) == Int((old covered).has(name)) + Int((old more).has(name))
    }
  } else {
    any name: Text {
      fails :doubled_shard(name) and (old covered).has(name) and (old more).has(name)
    }
  }

  // Only the smaller set is gone over, so a running total's names aren't checked again and again.
  if more.size > covered.size { swap(edit covered, edit more) }
  for name in more {
    if not covered.add(name) { fail :doubled_shard(name) }
  }
}

fn refuse_unlisted(covered: Set<Text>, listed: Set<Text>) fails RunError {
  claim if succeeds {
    every name in covered { listed.has(name) }
  } else {
    any name in covered { fails :unlisted_shard(name) and not listed.has(name) }
  }

  for name in covered {
    if not listed.has(name) { fail :unlisted_shard(name) }
  }
}

fn refuse_missing(covered: Set<Text>, listed: Set<Text>) fails RunError {
  claim if succeeds {
    every name in listed { covered.has(name) }
  } else {
    any name in listed { fails :missing_shard(name) and not covered.has(name) }
  }

  for name in listed {
    if not covered.has(name) { fail :missing_shard(name) }
  }
}
