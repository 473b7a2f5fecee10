// The ways in which a run, a merge or a shard's work can fail.
part of plan

pub type RunError =
  | missing_column(Text)
  // The round would compute with this column, which is text on the shard.
  | text_column(Text)
  | wrong_request
  | wrong_reply
  // A plan with keys was run for one set of answers, or one without was run by group.
  | has_keys
  | no_keys
  // The run's list of shards has this name twice.
  | listed_twice(Text)
  // This shard is on the list, but none of a round's replies covers it.
  | missing_shard(Text)
  // Two replies cover this shard.
  | doubled_shard(Text)
  // A reply covers this shard, which isn't one of those that were named.
  | unlisted_shard(Text)
  // A shard has rows in this group, which an earlier round didn't have.
  | new_group(Keys)
  // An earlier round had this group, and no reply has it now.
  | lost_group(Keys)

pub RunError is Shown {
  fn text(self) -> Text {
    match self {
      :missing_column(name) => "a shard has no column named {name}"
      :text_column(name) => "the column {name} is text, so it can only be a key"
      :wrong_request => "the request didn't come from this plan"
      :wrong_reply => "a reply doesn't answer this request"
      :has_keys => "the plan has keys, so it has to be run by group"
      :no_keys => "the plan has no keys, so it can't be run by group"
      :listed_twice(name) => "the shard {name} is listed twice"
      :missing_shard(name) => "no reply covers the shard {name}"
      :doubled_shard(name) => "two replies cover the shard {name}"
      :unlisted_shard(name) => "a reply covers the shard {name}, which wasn't asked for"
      :new_group(keys) => "the group {keys} wasn't there in an earlier round"
      :lost_group(keys) => "the group {keys} has gone since an earlier round"
    }
  }
}
