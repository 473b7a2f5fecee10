// The coordinator and the shards both keep a slot for each step's value, and fill them in this way.
part of plan

// Returns a slot for each step's value, with the constants filled in.
fn Plan.constant_values(self) -> List<Number?> {
  claim result.size == @steps.size and every id in @constants { is_computed(@steps, id, result) }

  var values = List<Number?>.filled(@steps.size, none)
  for at, id in @constants {
    invariant values.size == @steps.size
      and every done in 0..at { is_computed(@steps, @constants[done], values) }

    spec before = values
    values[id] = computed(@steps[id], values)
    proof others_are_kept(@steps, before, values, id)
  }

  values
}

fn computed(step: Step, values: [Number?]) -> Number? {
  claim follows(step, values, value_of(result))

  match step {
    :constant(value) => value
    :unary(operator, input) => operator.apply(values[input])
    :binary(operator, left, right) => operator.apply(values[left], values[right])
    :choice(condition, if_true, otherwise) => {
      values[if is_true(values[condition]) { if_true } else { otherwise }]
    }
    else => panic("any other step needs a row or a partial value")
  }
}
