// How a reply says which request it answers. The values that were sent can be very long, so it
// quotes a hash of them, which is worked out once for each request that's made or read.
part of plan

// The values of a round's `sent` steps.
pub type Values { pub readonly numbers: List<Number?>, pub readonly digest: Text }
Values is Equal

pub fn Values.new(take numbers: List<Number?>) -> Values {
  claim result.numbers == old numbers

  digest = digest_of(json.encode(numbers))
  Values { numbers, digest }
}

// The digest is worked out again by whoever reads a request, so it can't belong to other values.
pub Values is StandIn {
  fn stand_in(self) -> List<Number?> { copy @numbers }
  fn from_stand_in(take numbers: List<Number?>) -> Values? { Values(numbers) }
}

// What a reply repeats of its request. `digest` has no default, so a reply that has the values in
// its place can't be read, and so is never taken to answer a request that sent none.
pub data Quote { run: Text, plan: Text, round: Size, digest: Text }

pub fn Request.quote(self) -> Quote {
  Quote { run: @run, plan: @plan, round: @round, digest: @values.digest }
}

fn digest_of(text: Str) -> Text { codec.hex(sha256.sha256(text)) }
