// Rewrites formulas as one list of steps, in which identical parts are a single step and every
// aggregate has become partial values and a formula that finishes them.
import json { Json }
import ./aggregate { Aggregate, AggregateError, Catalog }
import ./formula { Builtin, Formula }
import ./number { Number }
import ./operators { Binary, Unary }
import ./reduction { Reduction }

// A step's position in its graph.
pub type StepId = Size

pub type Step =
  | constant(Number?)
  | column(Text)
  | unary(Unary, StepId)
  | binary(Binary, StepId, StepId)
  | choice(StepId, StepId, StepId)
  // A partial value: a count, a sum, a minimum or a maximum.
  | reduce(Reduction, StepId)
  // A partial value that's the state of the user's Merge of this name.
  | accumulate(Text, List<StepId>)
  // A partial value that holds the inputs' raw values, for every row.
  | collect(List<StepId>)
  // Finishes one of the user's own aggregates from its partial value.
  | finish(Text, StepId)

pub Step is Json

pub data Node {
  step: Step,
  // Whether the step has a value for each row, and not one for all of them.
  is_per_row: Bool,
  // How many rounds have to end before the step can have a value.
  rounds_needed: Size,
}

pub type Graph { pub readonly nodes: List<Node> = [], ids: Map<Step, StepId> = Map() }
  // No step is there twice, since each is found at its own position.
  claim every id, node in @nodes { @ids.get(node.step) == id }
  claim every _, id in @ids { id < @nodes.size }
  claim is_well_placed(@nodes)

// Each step comes after its inputs, and is placed where and when they can be had.
pub spec fn is_well_placed(nodes: [Node]) -> Bool {
  every id, node in nodes {
    (if node.step.is_partial() { not node.is_per_row and node.rounds_needed > 0 })
      and every input: StepId {
        if node.step.reads(input) { input < id and can_follow(node, nodes[input]) }
      }
  }
}

spec fn can_follow(node: Node, input: Node) -> Bool {
  if node.step.is_partial() { return input.rounds_needed < node.rounds_needed }
  input.rounds_needed <= node.rounds_needed and (node.is_per_row or not input.is_per_row)
}

pub spec fn Step.reads(self, id: Int) -> Bool {
  match self {
    :constant(_) | :column(_) => false
    :unary(_, input) | :reduce(_, input) | :finish(_, input) => id == input
    :binary(_, left, right) => id == left or id == right
    :choice(condition, if_true, otherwise) => id == condition or id == if_true or id == otherwise
    :accumulate(_, inputs) | :collect(inputs) => any input in inputs { id == input }
  }
}

pub fn Step.inputs(self) -> List<StepId> {
  claim every id: StepId { result.has(id) == @reads(id) }

  match self {
    :constant(_) | :column(_) => []
    :unary(_, input) | :reduce(_, input) | :finish(_, input) => [input]
    :binary(_, left, right) => [left, right]
    :choice(condition, if_true, otherwise) => [condition, if_true, otherwise]
    :accumulate(_, inputs) | :collect(inputs) => inputs
  }
}

// Whether each shard computes this step from its own rows, for the results to be merged.
pub fn Step.is_partial(self) -> Bool { self is :reduce(_, _) | :accumulate(_, _) | :collect(_) }

pub fn Graph.new() -> Graph { Graph {} }

// Adds whichever of the formula's steps aren't there yet, and returns the one that has its value.
pub fn Graph.add_formula(edit self, formula: Formula, catalog: Catalog) -> StepId
    fails AggregateError {
  // The steps of the operands whose operator hasn't been reached yet.
  var waiting = List<StepId>()
  for part in formula.parts_bottom_up() {
    inputs = waiting.split_off(waiting.size - part.operands().size)
    waiting.push(@add_part(part, inputs, catalog))
  }

  waiting[0]
}

fn Graph.add_part(edit self, part: Formula, inputs: [StepId], catalog: Catalog) -> StepId {
  match part {
    :constant(value) => @add(:constant(value))
    :column(name) => @add(:column(name))
    :unary(operator, _) => @add(:unary(operator, inputs[0]))
    :binary(operator, _, _) => @add_binary(operator, inputs[0], inputs[1])
    :choice(_, _, _) => @add(:choice(inputs[0], inputs[1], inputs[2]))
    :aggregate(builtin, _) => @add_builtin(builtin, inputs[0])
    :own(name, _) => @add_own(catalog.find(name, inputs.size), inputs)
  }
}

fn Graph.add_own(edit self, aggregate: Aggregate, inputs: [StepId]) -> StepId {
  partial = match aggregate.method {
    :mergeable(merge, _) => @add(:accumulate(merge.name, inputs))
    :raw(_) => @add(:collect(inputs))
  }

  @add(:finish(aggregate.name, partial))
}

fn Graph.add_builtin(edit self, builtin: Builtin, input: StepId) -> StepId {
  match builtin {
    :count => @add(:reduce(:count, input))
    :sum => @add(:reduce(:sum, input))
    :minimum => @add(:reduce(:minimum, input))
    :maximum => @add(:reduce(:maximum, input))
    :mean => {
      count = @add(:reduce(:count, input))
      sum = @add(:reduce(:sum, input))
      @add_binary(:divide, sum, count)
    }
    :population_variance => @add_variance(input, is_sample: false)
    :sample_variance => @add_variance(input, is_sample: true)
  }
}

// The squared deviations from the mean add up to sum(x * x) - sum(x) * sum(x) / count(x), which
// takes one round and not two. That subtraction would lose digits with floats, but is exact here.
fn Graph.add_variance(edit self, input: StepId, is_sample: Bool) -> StepId {
  count = @add(:reduce(:count, input))
  sum = @add(:reduce(:sum, input))
  square = @add_binary(:multiply, input, input)
  sum_of_squares = @add(:reduce(:sum, square))
  mean = @add_binary(:divide, sum, count)
  correction = @add_binary(:multiply, sum, mean)
  deviations = @add_binary(:subtract, sum_of_squares, correction)
  if not is_sample { return @add_binary(:divide, deviations, count) }
  one = @add(:constant(Number(1)))
  degrees_of_freedom = @add_binary(:subtract, count, one)
  @add_binary(:divide, deviations, degrees_of_freedom)
}

// Puts operands in a fixed order where that's allowed, so that x * y and y * x are one step.
fn Graph.add_binary(edit self, operator: Binary, left: StepId, right: StepId) -> StepId {
  if operator.commutes and right < left { return @add(:binary(operator, right, left)) }
  @add(:binary(operator, left, right))
}

fn Graph.add(edit self, take step: Step) -> StepId {
  if @ids.get(step) is some(id) { return id }
  id = @nodes.size
  @ids[step] = id
  @nodes.push(placed(step, @nodes))
  id
}

// Works out where and when a step can run, from its inputs.
fn placed(take step: Step, nodes: [Node]) -> Node {
  claim result.step == old step
  claim if result.step.is_partial() { not result.is_per_row and result.rounds_needed > 0 }
  claim every input: StepId {
    if result.step.reads(input) { input < nodes.size and can_follow(result, nodes[input]) }
  }

  var is_per_row = step is :column(_), rounds_needed: Size = 0
  inputs = step.inputs()
  for at, input in inputs {
    invariant every done in inputs[..at] {
      done < nodes.size
        and nodes[done].rounds_needed <= rounds_needed
        and (is_per_row or not nodes[done].is_per_row)
    }

    is_per_row = is_per_row or nodes[input].is_per_row
    rounds_needed = max(rounds_needed, nodes[input].rounds_needed)
  }

  if step.is_partial() {
    return Node { step, is_per_row: false, rounds_needed: rounds_needed + 1 }
  }

  Node { step, is_per_row, rounds_needed }
}
