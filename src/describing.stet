// Prints a plan for a person to read. A step is called # and its position, apart from a column or a
// constant, which is written out where it's used.
part of plan

pub Plan is Shown {
  fn text(self) -> Text {
    var lines = @section("Constants", @constants, indent: "")
    if not @keys.is_empty() { lines.push("Keys: {@names(@keys)}") }
    lines.append(@section("For each row", @key_steps))
    if @limit is some(most) and @size_step is some(size) {
      lines.push("Limit: {most}, keeping the groups with the most rows ({@name(size)})")
    }

    for position, round in @rounds {
      lines.push("Round {position + 1}")
      lines.append(@round_lines(round))
    }

    lines.push("Outputs")
    for name, id in @outputs { lines.push("  {name} = {@name(id)}") }

    raw = @needs_raw_values()
    if not raw.is_empty() { lines.push("Needs raw values: {raw.join(", ")}") }
    lines.join("\n")
  }
}

fn Plan.round_lines(self, round: Round) -> List<Text> {
  for_all = if @keys.is_empty() { "" } else { ", one for all" }
  for_each = ", one for each group"

  var lines = List<Text>()
  for (scope, sent) in [(for_all, round.sent), (for_each, round.sent_by_group)] {
    if not sent.is_empty() {
      lines.push("  Sent back to the shards{scope}: {@names(sent)}")
    }
  }

  lines.append(@section("For each row", round.per_row))
  lines.append(@section("Each shard replies with{for_all}", round.partials))
  lines.append(@section("Each shard replies with{for_each}", round.partials_by_group))
  if round.replies_by_group and round.partials_by_group.is_empty() {
    lines.push("  Each shard replies with the keys of its groups")
  }

  lines.append(@section("Once merged{for_all}", round.finishing))
  lines.append(@section("Once merged{for_each}", round.finishing_by_group))
  lines
}

// Returns no lines, and no title, if there's nothing to list.
fn Plan.section(self, title: Str, ids: [StepId], indent: Str = "  ") -> List<Text> {
  listed = ids.filter(id => @steps[id] is not :constant(_) | :column(_))
  if listed.is_empty() { return [] }
  var lines: List<Text> = ["{indent}{title}"]
  for id in listed { lines.push("{indent}  #{id} = {@definition(id)}") }
  lines
}

fn Plan.name(self, id: StepId) -> Text {
  match @steps[id] {
    :constant(none) => "missing"
    :constant(some(number)) if number.denominator().to_int() == 1 => "{number}"
    :constant(some(fraction)) => "({fraction})"
    :column(name) => if is_plain_word(name) { name } else { json.encode(name) }
    else => "#{id}"
  }
}

// Any other column is quoted, since it could be read as a constant, a step or several operands.
fn is_plain_word(name: Str) -> Bool {
  first = name.bytes.first() else return false
  not first.is_digit()
    and name != "missing"
    and name.bytes.all(byte => byte.is_letter() or byte.is_digit() or byte == '_')
}

fn Plan.names(self, ids: [StepId]) -> Text { ids.map(id => @name(id)).join(", ") }

fn Plan.definition(self, id: StepId) -> Text {
  match @steps[id] {
    :constant(_) | :column(_) => @name(id)
    :unary(operator, input) => "{operator.name}({@name(input)})"
    :binary(operator, left, right) => "{@name(left)} {operator.symbol} {@name(right)}"
    :choice(condition, if_true, otherwise) => {
      "if {@name(condition)} then {@name(if_true)} else {@name(otherwise)}"
    }
    :reduce(reduction, input) => "{reduction.name}({@name(input)}), merged by {reduction.merging}"
    :accumulate(merge, inputs) => "{merge}({@names(inputs)}), merged as declared"
    :collect(inputs) => "raw values of ({@names(inputs)}), all kept"
    :finish(aggregate, input) => "{aggregate} from {@name(input)}"
  }
}
