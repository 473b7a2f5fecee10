// A shard's part of a round that replies by group.
part of plan

// Each group's rows are worked on as a whole shard's would be without keys. Returns the overall
// partial values, and those of each group.
fn Plan.work_by_group(self, request: Request, shard: Table) -> (List<Partial>, PartialsByGroup)
    fails RunError {
  proved require @could_send(request) and shard.rows.size > 0
  claim if @lacks_column(request, shard) { fails }
  claim if succeeds {
    all_fit(@steps, @rounds[request.round].partials, result.0)
      and @all_groups_fit(@rounds[request.round], result.1)
  }

  claim if succeeds {
    every keys: Keys {
      @has_group_for(request, result.1, keys, @rows_in(keys, shard))
    }
  }

  claim if succeeds { @is_labeled(shard) }
  claim if succeeds and request.groups is some(sent) {
    every keys, _ in result.1 { sent.values.has(keys) }
  }

  round = @rounds[request.round]
  whole = round.whole()
  positions = round.per_row.map(id => column_position(@steps[id], shard))
  labels = @keys_of_rows(shard)
  prove labels == @labels(shard)

  var values = @constant_values()
  var overall = List<List<Partial>>(), groups = PartialsByGroup()
  held = rows_by_group(labels)
  for keys, members in held {
    invariant @has_constants(values)
    invariant every list in overall { all_fit(@steps, round.partials, list) }
    invariant (overall.size > 0 or groups.size == 0) and @all_groups_fit(round, groups)
    invariant every done: Keys { groups.has(done) == (held.has(done) and not _rest.has(done)) }
    invariant every done, _ in groups {
      @has_group_for(request, groups, done, @rows_in(done, shard))
    }

    invariant if request.groups is some(sent) {
      every done, _ in groups { sent.values.has(done) }
    }

    sent = copy request.values.numbers + sent_for(keys, request, round)
    @load(whole, sent, edit values)
    var partials =
      @work_by_halves(whole, sent, positions, shard, members, 0, members.size, edit values)
    spec given = @given_for(request, keys)
    spec rows = @rows_in(keys, shard)
    prove are_partials_of(given, whole.partials, partials, rows)
    spec both = partials
    own = partials.split_off(round.partials.size)
    proof partials_divide(given, round, both, rows)
    groups[keys] = own
    overall.push(partials)
  }

  prove held.has(labels[0])
  (@merge_by_halves(round.partials, overall), groups)
}

// Returns the values that a request has for one group. Only the groups that a shard holds are
// looked at, since a batch of a few rows mustn't take time for all the others.
fn sent_for(keys: Keys, request: Request, round: Round) -> List<Number?> fails RunError {
  groups = request.groups else return []
  own = groups.values.get(keys) else fail :new_group(keys)
  sent = if own.is_empty() { groups.values.get(rest_keys) else fail :wrong_request } else { own }
  if sent.size != round.sent_by_group.size { fail :wrong_request }
  sent
}

// Returns the positions of each group's rows, given each row's keys.
fn rows_by_group(labels: [Keys]) -> Map<Keys, List<Size>> {
  claim every keys: Keys { (result.get(keys) else []) == positions_of(keys, labels) }
  claim every keys, members in result { members.size > 0 and labels.has(keys) }

  // Every row is in exactly one group.
  claim every keys in labels { result.has(keys) }
  claim every keys, members in result {
    every at in 0..labels.size { members.count_of(at) == Int(labels[at] == keys) }
  } by {
    row_is_in_its_group(keys, labels)
  }

  var groups = Map<Keys, List<Size>>()
  for at, label in labels {
    invariant every keys: Keys {
      (groups.get(keys) else []) == positions_of(keys, labels[..at])
    }

    invariant every keys, members in groups { members.size > 0 and labels.has(keys) }
    invariant every keys in labels[..at] { groups.has(keys) }

    groups.get_or_insert(label, []).push(at)
  }

  groups
}

// Where a key's values come from: one of the shard's columns, or a step that it computes.
type KeySource = texts(Size) | numbers(Size) | computed(StepId)

fn Plan.key_source(self, id: StepId, shard: Table) -> KeySource fails RunError {
  proved require id < @steps.size
  claim if succeeds { is_source(result, id, @steps[id], shard) }

  :column(name) = @steps[id] else return :computed(id)
  if shard.find_text_column(name) is some(column) { return :texts(column) }
  :numbers(shard.find_column(name) else fail :missing_column(name))
}

fn Plan.keys_of_rows(self, shard: Table) -> List<Keys> fails RunError {
  claim if succeeds {
    result.size == shard.rows.size and every at, keys in result { @are_keys_of(keys, shard, at) }
  }

  sources = @keys.map(id => @key_source(id, shard))
  positions = @key_steps.map(id => column_position(@steps[id], shard))
  keying = Round { sent: [], per_row: @key_steps, partials: [], finishing: [] }
  spec given = Given { steps: @steps, sent: [], values: [] }
  var values = @constant_values(), found = List<Keys>()
  for at, row in shard.rows {
    invariant given.is_loaded(@constants, values)
    invariant found.size == at and every done, keys in found { @are_keys_of(keys, shard, done) }

    spec before = values
    spec named = shard.named_rows()[at]
    @compute_row(keying, positions, row, edit values)
    proof row_is_computed(given, keying, @constants, positions, named, before, values)
    proof keys_are_computed(self, keying, named, values)
    keys = sources.map(source => key_value(source, shard, at, values))
    prove @are_keys_of(keys, shard, at)
    found.push(keys)
  }

  found
}

fn key_value(source: KeySource, shard: Table, row: Size, values: [Number?]) -> KeyValue {
  match source {
    :texts(column) => :text(shard.texts[column][row] else return :missing)
    :numbers(column) => :number(shard.rows[row][column] else return :missing)
    :computed(id) => :number(values[id] else return :missing)
  }
}
