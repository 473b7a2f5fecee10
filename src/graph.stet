// Rewrites formulas as one list of steps, in which identical parts are a single step and every
// aggregate has become partial values and a formula that finishes them.
import json { Json }
import ./aggregate { Aggregate, AggregateError, Catalog }
import ./formula { Builtin, Formula, builds, overall_marks }
import ./number { Number }
import ./operators { Binary, Unary }
import ./reduction { Reduction }
import ./proofs/rewriting { deviations_of, mean_of, stands_for }

// A step's position in its graph.
pub type StepId = Size

pub type Step =
  | constant(Number?)
  | column(Text)
  | unary(Unary, StepId)
  | binary(Binary, StepId, StepId)
  | choice(StepId, StepId, StepId)
  // A partial value: a count, a sum, a minimum or a maximum.
  | reduce(Reduction, StepId)
  // A partial value that's the state of the user's Merge of this name.
  | accumulate(Text, List<StepId>)
  // A partial value that holds the inputs' raw values, for every row.
  | collect(List<StepId>)
  // Finishes one of the user's own aggregates from its partial value.
  | finish(Text, StepId)

pub Step is Json

pub data Node {
  step: Step,
  // Whether the step has a value for each row, and not one for all of them.
  is_per_row: Bool,
  // Whether it has a value for each group. One that's per row never does.
  is_by_group: Bool,
  // How many rounds have to end before the step can have a value.
  rounds_needed: Size,
  // The step and all that it reads, written out as a formula.
  formula: ProofOnly<Formula>,
}

pub type Graph { pub readonly nodes: List<Node> = [], ids: Map<(Step, Bool), StepId> = Map() }
  // No step is there twice, unless just one is by group, since each is found at its own position.
  claim every id, node in @nodes { @ids.get((node.step, node.is_by_group)) == id }
  claim every (step, is_by_group), id in @ids {
    id < @nodes.size and @nodes[id].step == step and @nodes[id].is_by_group == is_by_group
  }
  claim is_well_placed(@nodes)
  claim is_written_out(@nodes)
  claim has_a_first_round(@nodes)
  claim every method { (old @nodes).is_prefix_of(@nodes) }

  // The built-in aggregates and the operators never need raw values.
  claim every method except [add, add_formula, add_own, add_part] {
    every name: Text { gathers_for(@nodes, name) == gathers_for(old @nodes, name) }
  }

// If any step needs a round, there's a partial value that needs just one.
pub spec fn has_a_first_round(nodes: [Node]) -> Bool {
  (every node in nodes { node.rounds_needed == 0 })
    or any node in nodes { node.step.is_partial() and node.rounds_needed == 1 }
}

// Whether all the values that come from aggregates are by group, or else none is.
pub spec fn has_one_scope(nodes: [Node], by_group: Bool) -> Bool {
  every node in nodes { node.has_scope(by_group) }
}

spec fn Node.has_scope(self, by_group: Bool) -> Bool {
  @is_by_group == (by_group and not @is_per_row and @rounds_needed > 0)
}

// Whether a step counts a constant that isn't missing, and so counts every row.
pub spec fn counts_rows(nodes: [Node], id: Int) -> Bool {
  nodes.get(id) is some(node)
    and node.step is :reduce(:count, one)
    and one < id
    and nodes[one].step is :constant(some(_))
    and nodes[one].rounds_needed == 0
}

// Whether the aggregate of this name is finished from raw values.
pub spec fn gathers_for(nodes: [Node], name: Text) -> Bool {
  any node in nodes { finishes_raw(node.step, nodes, name) }
}

pub spec fn finishes_raw(step: Step, nodes: [Node], name: Text) -> Bool {
  step is :finish(finished, input)
    and finished == name
    and input < nodes.size
    and nodes[input].step is :collect(_)
}

pub spec fn is_written_out(nodes: [Node]) -> Bool {
  every node in nodes { node.formula == written_out(node.step, nodes) }
}

// The partial value of one of the user's own aggregates becomes an aggregate with no name.
pub spec fn written_out(step: Step, nodes: [Node]) -> Formula {
  match step {
    :constant(value) => :constant(value)
    :column(name) => :column(name)
    :unary(operator, a) => :unary(operator, formula_at(nodes, a))
    :binary(operator, a, b) => :binary(operator, formula_at(nodes, a), formula_at(nodes, b))
    :choice(condition, a, b) =>
      :choice(formula_at(nodes, condition), formula_at(nodes, a), formula_at(nodes, b))
    :reduce(reduction, a) => :aggregate(reduction.builtin(), formula_at(nodes, a))
    :accumulate(_, _) | :collect(_) => :own("", [])
    :finish(name, _) => :own(name, [])
  }
}

pub spec fn formula_at(nodes: [Node], id: Int) -> Formula {
  if 0 <= id < nodes.size { nodes[id].formula } else { :constant(none) }
}

// Whether a step has this formula's value, on any rows.
pub spec fn computes(nodes: [Node], id: Int, formula: Formula) -> Bool {
  0 <= id < nodes.size
    and stands_for(nodes[id].formula, formula)
    and (if formula is :column(_) { nodes[id].formula == formula })
    and (if nodes[id].formula is :column(_) { formula is :column(_) | :over_all_rows(_) })
    and if formula is :own(name, arguments) {
      finishes(nodes, id, name) is some(inputs)
        and inputs.size == arguments.size
        and every at, input in inputs {
          input < id and stands_for(nodes[input].formula, arguments[at])
        }
    }
}

// If a step finishes the aggregate of this name, these are the steps of its arguments.
pub spec fn finishes(nodes: [Node], id: Int, name: Text) -> [StepId]? {
  :finish(finished, partial) = (try nodes.get(id)).step else return none
  if finished == name and partial < id { nodes[partial].step.operands() } else { none }
}

// Each step comes after its inputs, and is placed where and when they can be had.
pub spec fn is_well_placed(nodes: [Node]) -> Bool {
  every id, node in nodes {
    (if node.step.is_partial() { not node.is_per_row and node.rounds_needed > 0 })
      and (if node.step is :column(_) { node.is_per_row })
      and (if node.is_by_group { not node.is_per_row and node.rounds_needed > 0 })
      and every input: StepId {
        if node.step.reads(input) { input < id and can_follow(node, nodes[input]) }
      }
  }
}

spec fn can_follow(node: Node, input: Node) -> Bool {
  if node.step.is_partial() { return input.rounds_needed < node.rounds_needed }
  input.rounds_needed <= node.rounds_needed and (node.is_per_row or not input.is_per_row)
}

pub spec fn Step.reads(self, id: Int) -> Bool {
  match self {
    :constant(_) | :column(_) => false
    :unary(_, input) | :reduce(_, input) | :finish(_, input) => id == input
    :binary(_, left, right) => id == left or id == right
    :choice(condition, if_true, otherwise) => id == condition or id == if_true or id == otherwise
    :accumulate(_, inputs) | :collect(inputs) => any input in inputs { id == input }
  }
}

internal spec fn Step.operands(self) -> [StepId] {
  match self {
    :constant(_) | :column(_) => []
    :unary(_, input) | :reduce(_, input) | :finish(_, input) => [input]
    :binary(_, left, right) => [left, right]
    :choice(condition, if_true, otherwise) => [condition, if_true, otherwise]
    :accumulate(_, inputs) | :collect(inputs) => inputs
  }
}

pub fn Step.inputs(self) -> List<StepId> {
  claim every id: StepId { result.has(id) == @reads(id) }

  match self {
    :constant(_) | :column(_) => []
    :unary(_, input) | :reduce(_, input) | :finish(_, input) => [input]
    :binary(_, left, right) => [left, right]
    :choice(condition, if_true, otherwise) => [condition, if_true, otherwise]
    :accumulate(_, inputs) | :collect(inputs) => inputs
  }
}

// Whether each shard computes this step from its own rows, for the results to be merged.
pub fn Step.is_partial(self) -> Bool { self is :reduce(_, _) | :accumulate(_, _) | :collect(_) }

spec fn computes_all(nodes: [Node], ids: [StepId], formulas: [Formula]) -> Bool {
  ids.size == formulas.size and every at, id in ids { computes(nodes, id, formulas[at]) }
}

pub fn Graph.new() -> Graph { Graph {} }

// Adds whichever of the formula's steps aren't there yet, and returns the one that has its value.
// If the plan has keys, an aggregate is by group unless it's marked as overall.
pub fn Graph.add_formula(
  edit self,
  formula: Formula,
  catalog: Catalog,
  has_keys: Bool = false,
) -> StepId fails AggregateError {
  claim if succeeds { computes(@nodes, result, formula) }
  spec keeps_scope = has_one_scope(old @nodes, has_keys) and not (has_keys and formula.has_mark())
  claim if keeps_scope { has_one_scope(@nodes, has_keys) }
  claim if succeeds {
    every name: Text {
      gathers_for(@nodes, name)
        == (gathers_for(old @nodes, name) or (catalog.is_raw(name) and formula.applies(name)))
    }
  }

  // The steps of the operands whose operator hasn't been reached yet.
  var waiting = List<StepId>()
  spec var stack: [Formula] = []
  parts = formula.parts_bottom_up()
  is_overall = overall_marks(parts)
  for at, part in parts {
    invariant builds(parts[at..], stack, formula)
    invariant computes_all(@nodes, waiting, stack)
    invariant every name: Text {
      gathers_for(@nodes, name)
        == (gathers_for(old @nodes, name)
          or (catalog.is_raw(name) and any done in parts[..at] { done.is_own(name) }))
    }

    inputs = waiting.split_off(waiting.size - part.operands().size)
    spec stack = stack[..waiting.size] + [part]
    waiting.push(@add_part(part, inputs, catalog, by_group: has_keys and not is_overall[at]))
  }

  waiting[0]
}

// Adds the step that counts each group's rows. It's the one that `row_count()` has.
pub fn Graph.add_group_size(edit self) -> StepId {
  proved require every node in @nodes { node.rounds_needed == 0 }
  claim counts_rows(@nodes, result) and has_one_scope(@nodes, true)

  one = @add(:constant(Number(1)))
  @add(:reduce(:count, one), by_group: true)
}

fn Graph.add_part(
  edit self,
  part: Formula,
  inputs: [StepId],
  catalog: Catalog,
  by_group: Bool,
) -> StepId {
  proved require computes_all(@nodes, inputs, part.children())
  claim if has_one_scope(old @nodes, by_group) { has_one_scope(@nodes, by_group) }
  claim if succeeds { computes(@nodes, result, part) } by {
    if part is :aggregate(builtin, argument) {
      rewriting.argument_is_replaced(builtin, (old @nodes)[inputs[0]].formula, argument)
    }
  }

  claim if succeeds {
    every name: Text {
      gathers_for(@nodes, name)
        == (gathers_for(old @nodes, name) or (catalog.is_raw(name) and part.is_own(name)))
    }
  }

  match part {
    :constant(value) => @add(:constant(value))
    :column(name) => @add(:column(name))
    :unary(operator, _) => @add(:unary(operator, inputs[0]))
    :binary(operator, _, _) => @add_binary(operator, inputs[0], inputs[1])
    :choice(_, _, _) => @add(:choice(inputs[0], inputs[1], inputs[2]))
    :aggregate(builtin, _) => @add_builtin(builtin, inputs[0], by_group)
    :own(name, _) => @add_own(catalog.find(name, inputs.size), inputs, by_group)
    :over_all_rows(_) => inputs[0]
  }
}

fn Graph.add_own(edit self, aggregate: Aggregate, inputs: [StepId], by_group: Bool) -> StepId {
  claim if has_one_scope(old @nodes, by_group) { has_one_scope(@nodes, by_group) }
  claim result < @nodes.size and @nodes[result].formula is :own(_, _)
  claim finishes(@nodes, result, aggregate.name) is some(ids)
    and ids == inputs
    and every input in inputs { input < result }
  claim every name: Text {
    gathers_for(@nodes, name)
      == (gathers_for(old @nodes, name) or (aggregate.method is :raw(_) and aggregate.name == name))
  }

  partial = match aggregate.method {
    :mergeable(merge, _) => @add(:accumulate(merge.name, inputs), by_group)
    :raw(_) => @add(:collect(inputs), by_group)
  }

  @add(:finish(aggregate.name, partial))
}

fn Graph.add_builtin(edit self, builtin: Builtin, input: StepId, by_group: Bool) -> StepId {
  proved require input < @nodes.size
  spec x = (old @nodes)[input].formula
  claim if has_one_scope(old @nodes, by_group) { has_one_scope(@nodes, by_group) }
  claim computes(@nodes, result, :aggregate(builtin, x)) by { rewriting.mean_is_rewritten(x) }

  match builtin {
    :count => @add(:reduce(:count, input), by_group)
    :sum => @add(:reduce(:sum, input), by_group)
    :minimum => @add(:reduce(:minimum, input), by_group)
    :maximum => @add(:reduce(:maximum, input), by_group)
    :mean => {
      count = @add(:reduce(:count, input), by_group)
      sum = @add(:reduce(:sum, input), by_group)
      @add_binary(:divide, sum, count)
    }
    :population_variance => @add_variance(input, by_group, is_sample: false)
    :sample_variance => @add_variance(input, by_group, is_sample: true)
  }
}

// The squared deviations from the mean add up to sum(x * x) - sum(x) * sum(x) / count(x), which
// takes one round and not two. That subtraction would lose digits with floats, but is exact here.
fn Graph.add_variance(edit self, input: StepId, by_group: Bool, is_sample: Bool) -> StepId {
  proved require input < @nodes.size
  spec x = (old @nodes)[input].formula
  claim if has_one_scope(old @nodes, by_group) { has_one_scope(@nodes, by_group) }
  claim computes(
    @nodes,
    result,
    :aggregate(if is_sample { :sample_variance } else { :population_variance }, x),
  )

  count = @add(:reduce(:count, input), by_group)
  sum = @add(:reduce(:sum, input), by_group)
  square = @add_binary(:multiply, input, input)
  sum_of_squares = @add(:reduce(:sum, square), by_group)
  mean = @add_binary(:divide, sum, count)
  correction = @add_binary(:multiply, sum, mean)
  deviations = @add_binary(:subtract, sum_of_squares, correction)
  prove formula_at(@nodes, deviations) == deviations_of(x)
  proof rewriting.population_variance_is_rewritten(x)
  if not is_sample { return @add_binary(:divide, deviations, count) }
  one = @add(:constant(Number(1)))
  proof if @nodes[one].step is :constant(some(number)) {
    rewriting.sample_variance_is_rewritten(x, number)
  }

  degrees_of_freedom = @add_binary(:subtract, count, one)
  @add_binary(:divide, deviations, degrees_of_freedom)
}

// Puts operands in a fixed order where that's allowed, so that x * y and y * x are one step.
fn Graph.add_binary(edit self, operator: Binary, left: StepId, right: StepId) -> StepId {
  proved require left < @nodes.size and right < @nodes.size
  spec a = (old @nodes)[left].formula
  spec b = (old @nodes)[right].formula
  claim every scope: Bool {
    if has_one_scope(old @nodes, scope) { has_one_scope(@nodes, scope) }
  }

  claim left < result and right < result and result < @nodes.size
  claim @nodes[result].formula
    == if operator.commutes and right < left {
      Formula.binary(operator, b, a)
    } else {
      :binary(operator, a, b)
    }

  claim computes(@nodes, result, :binary(operator, a, b)) by {
    rewriting.operands_swap(operator, a, b)
  }

  if operator.commutes and right < left { return @add(:binary(operator, right, left)) }
  @add(:binary(operator, left, right))
}

// `by_group` is only for a partial value. Any other step takes after its inputs.
fn Graph.add(edit self, take step: Step, by_group: Bool = false) -> StepId {
  claim result < @nodes.size and @nodes[result].step == step
  claim @nodes[result].formula == written_out(step, old @nodes)
  claim every scope: Bool {
    if has_one_scope(old @nodes, scope) and (scope == by_group or not step.is_partial()) {
      has_one_scope(@nodes, scope)
    }
  }

  claim every name: Text {
    gathers_for(@nodes, name)
      == (gathers_for(old @nodes, name) or finishes_raw(step, old @nodes, name))
  }

  node = placed(step, @nodes, by_group)
  identity = (node.step, node.is_by_group)
  if @ids.get(identity) is some(id) { return id }
  id = @nodes.size
  @ids[identity] = id
  @nodes.push(node)
  id
}

// Works out where and when a step can run, from its inputs.
fn placed(take step: Step, nodes: [Node], by_group: Bool) -> Node {
  proved require is_well_placed(nodes)
  claim result.step == old step and result.formula == written_out(step, nodes)
  claim if result.step.is_partial() { not result.is_per_row and result.rounds_needed > 0 }
  claim if result.step is :column(_) { result.is_per_row }
  claim if every node in nodes { node.rounds_needed == 0 } {
    result.rounds_needed == if result.step.is_partial() { 1 } else { 0 }
  }

  claim if result.is_by_group { not result.is_per_row and result.rounds_needed > 0 }
  claim every scope: Bool {
    if has_one_scope(nodes, scope) and (scope == by_group or not result.step.is_partial()) {
      result.has_scope(scope)
    }
  }

  claim every input: StepId {
    if result.step.reads(input) { input < nodes.size and can_follow(result, nodes[input]) }
  }

  var is_per_row = step is :column(_), rounds_needed: Size = 0
  inputs = step.inputs()
  for at, input in inputs {
    invariant every done in inputs[..at] {
      done < nodes.size
        and nodes[done].rounds_needed <= rounds_needed
        and (is_per_row or not nodes[done].is_per_row)
    }

    invariant is_per_row or rounds_needed == 0 or any done in inputs[..at] {
      done < nodes.size and not nodes[done].is_per_row and nodes[done].rounds_needed > 0
    }

    is_per_row = is_per_row or nodes[input].is_per_row
    rounds_needed = max(rounds_needed, nodes[input].rounds_needed)
  }

  formula: ProofOnly<Formula> = proof_only(written_out(step, nodes))
  if step.is_partial() {
    return Node {
      step,
      is_per_row: false,
      is_by_group: by_group,
      rounds_needed: rounds_needed + 1,
      formula,
    }
  }

  is_by_group = not is_per_row and inputs.any(input => nodes[input].is_by_group)
  Node { step, is_per_row, is_by_group, rounds_needed, formula }
}
