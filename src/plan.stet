// A plan: the steps that some formulas need, and the rounds that they run in.
part messages, run_error, refusals, slots, describing
part coordinator, work, merging
part group_coordinator, group_work, group_merging, limiting
part proofs/reply_meaning, proofs/coverage, proofs/runs
part proofs/group_meaning, proofs/group_runs, proofs/limits

import codec
import json { Json }
import sha256
import ./aggregate { Aggregate, AggregateError, Catalog, is_declared_raw }
import ./formula { Formula }
import ./graph { Graph, Node, Step, StepId, computes, counts_rows, gathers_for, has_one_scope }
import ./keys { KeyValue, Keys, are_in_order, in_order }
import ./number { Number, value_of }
import ./operators { is_true }
import ./partial { Partial, is_handed, value_at }
import ./rounds { Round }
import ./table { Table }
import ./proofs/meaning { Row }
import ./proofs/ratio
import ./proofs/rational
import ./proofs/repeats { each_is_there_once, has_repeat }
import ./proofs/rewriting
import ./proofs/shard_meaning {
  Given, are_partials_of, are_positions, follows, halves_merge, is_computed, is_filled, is_position,
  others_are_kept, row_is_computed, row_is_counted,
}
import ./proofs/step_values { are_right, is_answer, is_graph }
import ./proofs/summary { Summary }

pub type Plan {
  // The other fields refer to these by position. A step's inputs come before it.
  pub readonly steps: List<Step>,
  // The steps that depend on no data, which every machine computes for itself.
  pub readonly constants: List<StepId>,
  // The step that has each key's value, and what a shard computes for each row to find those.
  pub readonly keys: List<StepId>,
  pub readonly key_steps: List<StepId>,
  // How many groups are kept, and the first round's partial value that counts each group's rows.
  // Both are none if there's no limit.
  pub readonly limit: Int?,
  pub readonly size_step: StepId?,
  pub readonly rounds: List<Round>,
  // The step that has each output's value.
  pub readonly outputs: Map<Text, StepId>,
  // A hash of the steps, the keys, the limit and which steps are by group. Plans that have the same
  // hash have the same rounds, and can work together. The user's own aggregates and Merges count
  // only by their names.
  pub readonly fingerprint: Text,
  catalog: Catalog,
  // The graph that the steps came from.
  nodes: ProofOnly<List<Node>>,
}
  // No step is there twice, unless one is overall and the other is by group.
  claim @nodes.size == @steps.size and every id in 0..@steps.size {
    every other in 0..id {
      @steps[other] != @steps[id] or @nodes[other].is_by_group != @nodes[id].is_by_group
    }
  }
  claim rounds.computes_partials_once(@steps, @rounds)
  claim every round in @rounds { round.has_its_inputs(@steps, @constants) }
  claim rounds.are_self_contained(@steps, @constants)
  claim every round in @rounds { round.is_sound(@steps, @constants) }
  claim rounds.need_only_a_row(@steps, @constants, @key_steps)
  claim every id in @key_steps { @nodes[id].is_per_row }
  claim every id in @keys {
    id < @steps.size and (@steps[id] is :column(_) or @key_steps.has(id) or @constants.has(id))
  }
  claim if @keys.size > 0 { rounds.finds_groups(@nodes, @rounds) }
  claim if @keys.size == 0 {
    has_one_scope(@nodes, false) and every round in @rounds { not round.replies_by_group }
  }
  claim if @limit is some(most) { most >= 0 }
  claim if @size_step is some(id) { counts_rows(@nodes, id) }
  claim rounds.sends_only_finished(@rounds)
  claim is_graph(@nodes, @steps) and rounds.is_schedule(@nodes, @constants, @rounds)
  claim every _, id in @outputs { id < @nodes.size and not @nodes[id].is_per_row }

// Whether the plan has an output of this name, whose steps have this formula's value.
pub spec fn Plan.computes(self, name: Str, formula: Formula) -> Bool {
  @outputs.get(name) is some(id) and computes(@nodes, id, formula)
}

// Whether the plan's keys have these formulas' values.
pub spec fn Plan.has_keys(self, formulas: [Formula]) -> Bool {
  @keys.size == formulas.size and every at, id in @keys { computes(@nodes, id, formulas[at]) }
}

// Whether every aggregate in the plan is by group.
pub spec fn Plan.has_nothing_overall(self) -> Bool { has_one_scope(@nodes, true) }

pub spec fn have_no_mark(outputs: [(Str, Formula)]) -> Bool {
  every (_, formula) in outputs { not formula.has_mark() }
}

pub spec fn Plan.gathers_for(self, name: Text) -> Bool { gathers_for(@nodes, name) }

// Whether an aggregate has no declared way to merge, and is somewhere in one of the formulas.
pub spec fn needs_raw_values(
  formulas: [(Str, Formula)],
  aggregates: [Aggregate],
  name: Text,
) -> Bool {
  is_declared_raw(aggregates, name) and any (_, formula) in formulas { formula.applies(name) }
}

pub type SplitError =
  | repeated_output(Text)
  // An output, and a column in it that's outside every aggregate.
  | not_aggregated(Text, Text)
  // The key at this position in the list, counting from 0, has an aggregate in it.
  | aggregate_in_key(Size)
  | limit_without_keys
  | negative_limit

pub SplitError is Shown {
  fn text(self) -> Text {
    match self {
      :repeated_output(name) => "two outputs are named {name}"
      :not_aggregated(output, column) => {
        "{output} uses the column {column} outside any aggregate, so it has no single value"
      }
      :aggregate_in_key(at) => "keys[{at}] has an aggregate in it, so it isn't a formula of one row"
      :limit_without_keys => "a limit needs keys, since it's a number of groups"
      :negative_limit => "a limit has to be 0 or more"
    }
  }
}

pub fn Plan.new(
  formulas: [(Str, Formula)],
  aggregates: [Aggregate],
  key_formulas: [Formula],
  limit: Int? = none,
) -> Plan fails SplitError | AggregateError {
  claim if succeeds {
    every (name, formula) in formulas { result.computes(name, formula) }
  }

  claim if succeeds {
    every name: Text {
      result.gathers_for(name) == needs_raw_values(formulas, aggregates, name)
    }
  }

  claim if succeeds {
    result.declares(aggregates) and result.has_keys(key_formulas)
  }

  claim if succeeds and key_formulas.size > 0 and have_no_mark(formulas) {
    result.has_nothing_overall()
  }

  claim if succeeds { result.limit == limit }
  claim if limit is some(most) and (most < 0 or key_formulas.size == 0) { fails }

  if limit is some(most) {
    if key_formulas.is_empty() { fail :limit_without_keys }
    if most < 0 { fail :negative_limit }
  }

  catalog = Catalog(aggregates)
  var graph = Graph(), outputs = Map<Text, StepId>()
  keys = add_keys(edit graph, key_formulas, catalog)
  key_steps = rounds.key_steps(graph.nodes)
  size_step: StepId? = if limit is none { none } else { graph.add_group_size() }
  spec key_nodes = graph.nodes
  has_keys = not keys.is_empty()
  for at, (name, formula) in formulas {
    invariant key_nodes.is_prefix_of(graph.nodes)
      and (has_keys or has_one_scope(graph.nodes, false))
    invariant if has_keys and have_no_mark(formulas) { has_one_scope(graph.nodes, true) }
    invariant every _, id in outputs { id < graph.nodes.size and not graph.nodes[id].is_per_row }
    invariant every (done, its_formula) in formulas[..at] {
      outputs.get(done) is some(id) and computes(graph.nodes, id, its_formula)
    }

    invariant every own: Text {
      gathers_for(graph.nodes, own)
        == (catalog.is_raw(own) and any (_, done) in formulas[..at] { done.applies(own) })
    }

    if outputs.has(name) { fail :repeated_output(name) }
    id = graph.add_formula(formula, catalog, has_keys)
    if graph.nodes[id].is_per_row { fail :not_aggregated(name, bare_column(graph.nodes, id)) }
    outputs[name] = id
  }

  steps = graph.nodes.map(node => node.step)
  var described = json.encode(steps)
  if has_keys {
    described.add(json.encode((keys, graph.nodes.map(node => node.is_by_group))))
  }

  if limit is some(most) { described.add("limit {most}") }

  fingerprint = digest_of(described)
  constants = rounds.constant_steps(graph.nodes)
  schedule = rounds.schedule(graph.nodes, has_keys)
  proof rounds.schedule_is_sound(graph.nodes, steps, constants, schedule)
  Plan {
    steps,
    constants,
    keys,
    key_steps,
    limit,
    size_step,
    rounds: schedule,
    outputs,
    fingerprint,
    catalog,
    nodes: proof_only(graph.nodes),
  }
}

fn add_keys(edit graph: Graph, formulas: [Formula], catalog: Catalog) -> List<StepId>
    fails SplitError | AggregateError {
  proved require graph.nodes.size == 0
  claim if succeeds {
    result.size == formulas.size
      and (every at, id in result { computes(graph.nodes, id, formulas[at]) })
      and every node in graph.nodes { node.rounds_needed == 0 }
  }

  var keys = List<StepId>()
  for at, formula in formulas {
    invariant keys.size == at
      and every done, id in keys { computes(graph.nodes, id, formulas[done]) }

    id = graph.add_formula(formula, catalog)
    if graph.nodes.any(node => node.rounds_needed > 0) { fail :aggregate_in_key(at) }
    keys.push(id)
  }

  keys
}

// Names the aggregates in the plan that have no declared way to merge. The shards' replies hold
// every row's arguments for those, and so grow with the rows.
pub fn Plan.needs_raw_values(self) -> List<Text> {
  claim every name: Text { result.has(name) == @gathers_for(name) }

  var names = Set<Text>()
  for at, step in @steps {
    invariant every name: Text {
      names.has(name) == any node in @nodes[..at] { graph.finishes_raw(node.step, @nodes, name) }
    }

    if step is :finish(name, input) and @steps[input] is :collect(_) { names.add(name) }
  }

  names.keys()
}

// Returns the name of a column that makes this step differ from row to row.
fn bare_column(nodes: [Node], per_row_step: StepId) -> Text {
  var id = per_row_step
  loop {
    decreases id

    step = nodes[id].step
    if step is :column(name) { return name }
    id = step.inputs().first_where(input => nodes[input].is_per_row)
      else panic("a step that's per row is a column, or has an input that's per row")
  }
}
