// Carries out a plan: a shard's work, the merging of replies, and the coordinator's rounds.
part of plan

// Asks a shard for one round's partial values. It has all that the shard needs, so a shard keeps
// nothing between rounds.
pub data Request is Json {
  // The plan's fingerprint, so that a shard that was given other formulas refuses to answer.
  plan: Text,
  // A position in the plan's rounds.
  round: Size,
  // The values of that round's `sent` steps.
  values: List<Number?>,
}

// The partial values of some rows, which may be one shard's, a batch of those, or many shards'.
pub data Reply is Json { request: Request, partials: List<Partial> }

pub type RunError = missing_column(Text) | wrong_request | wrong_reply

pub RunError is Shown {
  fn text(self) -> Text {
    match self {
      :missing_column(name) => "a shard has no column named {name}"
      :wrong_request => "the request didn't come from this plan"
      :wrong_reply => "a reply doesn't answer this request"
    }
  }
}

// Coordinates the rounds, and returns each output's value by name. `ask` is called once for each
// round, and has to return replies that cover every row exactly once, in any order.
pub fn Plan.run<E>(self, ask: fn(Request) -> List<Reply> fails E) -> Map<Text, Number?>
    fails RunError | E {
  var values = @constant_values()
  for position, round in @rounds {
    request = Request {
      plan: @fingerprint,
      round: position,
      values: round.sent.map(id => values[id]),
    }

    merged = @merge(request, ask(request))
    @finish_round(round, take merged.partials, edit values)
  }

  var answers = Map<Text, Number?>()
  for name, id in @outputs { answers[name] = values[id] }
  answers
}

fn Plan.finish_round(self, round: Round, take merged: List<Partial>, edit values: [Number?]) {
  var partials = Map<StepId, Partial>()
  for at, value in take merged {
    id = round.partials[at]
    if value is :reduced(number) { values[id] = number }
    partials.get_or_insert(id, value).sort()
  }

  for id in round.finishing {
    values[id] = match @steps[id] {
      :finish(name, input) => partials[input].finish(@catalog.aggregates[name])
      else => computed(@steps[id], values)
    }
  }
}

// Runs the plan on shards that are all in this program's memory.
pub fn Plan.run_on(self, shards: [Table]) -> Map<Text, Number?> fails RunError {
  @run(request => shards.map(shard => @work(request, shard)))
}

// Does a shard's part of a round.
pub fn Plan.work(self, request: Request, shard: Table) -> Reply fails RunError {
  claim if request.plan != @fingerprint { fails }
  claim if succeeds { result.request == request }

  round = @round_of(request)
  var partials = round.partials.map(id => partial.empty(@steps[id], @catalog))

  // A shard that has never had a row may not know its columns.
  if shard.rows.is_empty() { return Reply { request, partials } }

  var values = @constant_values()
  for at, id in round.sent { values[id] = request.values[at] }
  positions = round.per_row.map(id => column_position(@steps[id], shard))
  for row in shard.rows {
    for at, id in round.per_row {
      values[id] = if positions[at] is some(position) {
        row[position]
      } else {
        computed(@steps[id], values)
      }
    }

    for at, id in round.partials { partials[at].add_row(@steps[id], values, @catalog) }
  }

  Reply { request, partials }
}

// Merges replies into the one that a single shard with all their rows would give. `run` does this
// itself, so it's only needed to merge on the way, as in a tree of servers or a shard's batches.
pub fn Plan.merge(self, request: Request, replies: [Reply]) -> Reply fails RunError {
  claim if succeeds {
    every reply in replies { reply.request == request }
  }

  round = @round_of(request)
  var partials = round.partials.map(id => partial.empty(@steps[id], @catalog))
  for reply in replies {
    if reply.request != request or reply.partials.size != partials.size { fail :wrong_reply }
    for at, id in round.partials {
      if not partials[at].merge(@steps[id], reply.partials[at], @catalog) { fail :wrong_reply }
    }
  }

  Reply { request, partials }
}

fn Plan.round_of(self, request: Request) -> read Round fails RunError {
  round = @rounds.get(request.round) else fail :wrong_request
  if request.plan != @fingerprint or request.values.size != round.sent.size { fail :wrong_request }
  round
}

// Returns a slot for each step's value, with the constants filled in.
fn Plan.constant_values(self) -> List<Number?> {
  var values = List<Number?>.filled(@steps.size, none)
  for id in @constants { values[id] = computed(@steps[id], values) }
  values
}

// Returns where a step's value is in the shard's rows, or none if the step isn't a column.
fn column_position(step: Step, shard: Table) -> Size? fails RunError {
  :column(name) = step else return none
  some(shard.columns.find(name) else fail :missing_column(name))
}

fn computed(step: Step, values: [Number?]) -> Number? {
  match step {
    :constant(value) => value
    :unary(operator, input) => operator.apply(values[input])
    :binary(operator, left, right) => operator.apply(values[left], values[right])
    :choice(condition, if_true, otherwise) => {
      values[if is_true(values[condition]) { if_true } else { otherwise }]
    }
    else => panic("any other step needs a row or a partial value")
  }
}
