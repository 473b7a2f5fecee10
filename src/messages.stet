// What the coordinator and the shards send each other. Whatever has something for each group is a
// Map, so it can't have a group twice, and JSON that does is refused as it's read.
part of plan

// Asks a shard for one round's partial values. It has all that the shard needs, so a shard keeps
// nothing between rounds.
pub data Request is Json {
  // The run's name, so that a late reply to another run of the same plan is refused.
  run: Text,
  // The plan's fingerprint, so that a shard that was given other formulas refuses to answer.
  plan: Text,
  // A position in the plan's rounds.
  round: Size,
  values: Values,
  // Each group's values, if the round has `sent_by_group` steps.
  groups: Frozen<GroupValues>? = none,
}

// The partial values of some rows, which may be one shard's, a batch of those, or many shards'.
pub data Reply is Json {
  request: Quote,
  // The names of the shards that the rows came from. JSON that has a name twice can't be read.
  shards: Set<Text>,
  partials: List<Partial>,
  // The groups that those rows are in, if the round replies by group. The Box keeps other
  // replies small, and so quick to move.
  groups: Box<GroupPartials>? = none,
}

// The values of a round's `sent` steps. They can be very long, so a reply quotes their digest,
// which is worked out once for each request that's made or read.
pub type Values { pub readonly numbers: List<Number?>, pub readonly digest: Text }
Values is Equal

pub fn Values.new(take numbers: List<Number?>) -> Values {
  claim result.numbers == old numbers

  digest = digest_of(json.encode(numbers))
  Values { numbers, digest }
}

// The digest is worked out again by whoever reads a request, so it can't belong to other values.
pub Values is StandIn {
  fn stand_in(self) -> List<Number?> { copy @numbers }
  fn from_stand_in(take numbers: List<Number?>) -> Values? { Values(numbers) }
}

// What a reply repeats of its request. `digest` has no default, so a reply that has the values in
// its place can't be read, and so is never taken to answer a request that sent none.
pub data Quote { run: Text, plan: Text, round: Size, digest: Text }

pub fn Request.quote(self) -> Quote {
  Quote { run: @run, plan: @plan, round: @round, digest: @values.digest }
}

fn digest_of(text: Str) -> Text { codec.hex(sha256.sha256(text)) }

// The rest has no keys, and every other group has at least one.
const rest_keys: Keys = []

// Each group's values for a round's `sent_by_group` steps. A group that a limit put in the rest has
// an empty list, and uses the values under `rest_keys`. Those come from many rows and so can be
// long, which is why they aren't repeated.
pub type GroupValues {
  pub readonly values: Map<Keys, List<Number?>>,
  // A hash of the values, which a reply quotes in their place. Otherwise every shard's reply, and
  // every batch's, would be as large as all the groups.
  pub readonly digest: Text,
}

GroupValues is Equal

pub fn GroupValues.new(take values: Map<Keys, List<Number?>>) -> GroupValues {
  claim identical(result.values, old values)

  digest = digest_of(json.encode(values))
  GroupValues { values, digest }
}

// The digest is worked out again by whoever reads a request, so it can't belong to other values.
pub GroupValues is StandIn {
  fn stand_in(self) -> Map<Keys, List<Number?>> { copy @values }
  fn from_stand_in(take values: Map<Keys, List<Number?>>) -> GroupValues? { GroupValues(values) }
}

pub type PartialsByGroup = Map<Keys, List<Partial>>

// The groups that some rows are in, and each one's values for a round's `partials_by_group` steps.
pub type GroupPartials {
  // The digest of the request's GroupValues, if it had any.
  pub readonly digest: Text?,
  pub readonly partials: PartialsByGroup,
  // What every group is known to fit. Merging notes this, so that a running total's groups aren't
  // all checked again for each batch. It's never sent, since it couldn't be trusted.
  checked: Layout? = none,
}
  claim if @checked is some(layout) { layout.fits(@partials) }

// How many keys a group has, and the steps of its partial values.
data Layout { key_count: Size, steps: List<Step> }

spec fn Layout.fits(self, groups: PartialsByGroup) -> Bool {
  every keys, partials in groups {
    keys.size == @key_count
      and partials.size == @steps.size
      and every at, step in @steps { summary.fits(step, partials[at].summary()) }
  }
}

pub fn GroupPartials.new(take digest: Text?, take partials: PartialsByGroup) -> GroupPartials {
  GroupPartials { digest, partials }
}

fn GroupPartials.into_partials(take self) -> PartialsByGroup { take @partials }

GroupPartials is Equal {
  fn equals(self, other: Self) -> Bool { @digest == other.digest and @partials == other.partials }
}

data SentPartials { digest: Text?, partials: PartialsByGroup }

pub GroupPartials is StandIn {
  fn stand_in(self) -> SentPartials { SentPartials { digest: @digest, partials: @partials } }

  fn from_stand_in(take sent: SentPartials) -> GroupPartials? {
    GroupPartials(take sent.digest, take sent.partials)
  }
}

fn Request.groups_digest(self) -> Text? { (try @groups).digest }
