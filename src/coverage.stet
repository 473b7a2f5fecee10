// Keeps track of which shards have been counted, so that each is counted just once.
part of plan

fn listed_shards(names: [Text]) -> Set<Text> fails RunError {
  var listed = Set<Text>()
  for name in names {
    if not listed.add(name) { fail :listed_twice(name) }
  }

  listed
}

// Adds the shards that another reply covers, unless one of them is covered already.
fn add_shards(edit covered: Set<Text>, take more: Set<Text>) fails RunError {
  // Only the smaller set is gone over, so a running total's names aren't checked again and again.
  if more.size > covered.size { swap(edit covered, edit more) }
  for name in more {
    if not covered.add(name) { fail :doubled_shard(name) }
  }
}

fn refuse_unlisted(covered: Set<Text>, listed: Set<Text>) fails RunError {
  for name in covered {
    if not listed.has(name) { fail :unlisted_shard(name) }
  }
}

fn refuse_missing(covered: Set<Text>, listed: Set<Text>) fails RunError {
  for name in listed {
    if not covered.has(name) { fail :missing_shard(name) }
  }
}
