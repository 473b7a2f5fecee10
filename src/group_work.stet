// A shard's part of a round that replies by group.
part of plan

// Each group's rows are worked on as a whole shard's would be without keys. Returns the overall
// partial values, and those of each group.
fn Plan.work_by_group(self, request: Request, shard: Table) -> (List<Partial>, PartialsByGroup)
    fails RunError {
  proved require @could_send(request) and shard.rows.size > 0
  claim if @lacks_column(request, shard) { fails }

  round = @rounds[request.round]
  whole = round.whole()
  positions = round.per_row.map(id => column_position(@steps[id], shard))
  var values = @constant_values()
  var overall = List<List<Partial>>(), groups = PartialsByGroup()
  for at, (keys, members) in take rows_by_group(@keys_of_rows(shard)).into_list() {
    invariant values.size == @steps.size
      and every id in @constants { is_computed(@steps, id, values) }
    invariant overall.size == at and every list in overall { all_fit(@steps, round.partials, list) }

    sent = copy request.values + sent_for(keys, request, round)
    @load(whole, sent, edit values)
    var partials =
      @work_by_halves(whole, sent, positions, shard, members, 0, members.size, edit values)
    proof right_values_fit(
      Given { steps: @steps, sent: whole.sent, values: sent },
      whole,
      partials,
      shard.rows_at(members),
    )
    groups[keys] = partials.split_off(round.partials.size)
    overall.push(partials)
  }

  (@merge_by_halves(round.partials, overall), groups)
}

// Returns the values that a request has for one group. Only the groups that a shard holds are
// looked at, since a batch of a few rows mustn't take time for all the others.
fn sent_for(keys: Keys, request: Request, round: Round) -> List<Number?> fails RunError {
  groups = request.groups else return []
  sent = groups.values.get(keys) else fail :new_group(keys)
  if sent.size != round.sent_by_group.size { fail :wrong_request }
  sent
}

// Returns the positions of each group's rows, given each row's keys.
fn rows_by_group(keys_of_rows: [Keys]) -> Map<Keys, List<Size>> {
  claim every keys in keys_of_rows { result.has(keys) }

  var groups = Map<Keys, List<Size>>()
  for at, keys in keys_of_rows { groups.get_or_insert(keys, []).push(at) }
  groups
}

// Where a key's values come from: one of the shard's columns, or a step that it computes.
type KeySource = texts(Size) | numbers(Size) | computed(StepId)

fn Plan.key_source(self, id: StepId, shard: Table) -> KeySource fails RunError {
  :column(name) = @steps[id] else return :computed(id)
  if shard.text_columns.find(name) is some(column) { return :texts(column) }
  :numbers(shard.columns.find(name) else fail :missing_column(name))
}

fn Plan.keys_of_rows(self, shard: Table) -> List<Keys> fails RunError {
  claim if succeeds { result.size == shard.rows.size }

  sources = @keys.map(id => @key_source(id, shard))
  positions = @key_steps.map(id => column_position(@steps[id], shard))
  keying = Round { sent: [], per_row: @key_steps, partials: [], finishing: [] }
  var values = @constant_values(), found = List<Keys>()
  for at, row in shard.rows {
    @compute_row(keying, positions, row, edit values)
    found.push(sources.map(source => key_value(source, shard, at, values)))
  }

  found
}

fn key_value(source: KeySource, shard: Table, row: Size, values: [Number?]) -> KeyValue {
  match source {
    :texts(column) => :text(shard.texts[column][row] else return :missing)
    :numbers(column) => :number(shard.rows[row][column] else return :missing)
    :computed(id) => :number(values[id] else return :missing)
  }
}
