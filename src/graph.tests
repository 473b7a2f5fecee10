fn x() -> Formula { :column("x") }
fn y() -> Formula { :column("y") }

fn partials_of(formulas: [Formula]) -> List<Step> {
  var graph = Graph()
  for formula in formulas { _ = graph.add_formula(formula, Catalog([])) }
  graph.nodes.map(node => node.step).filter(step => step.is_partial())
}

fn node_of(formula: Formula) -> Node {
  var graph = Graph()
  id = graph.add_formula(formula, Catalog([]))
  graph.nodes[id]
}

expect partials_of([x().mean()]) == [:reduce(:count, 0), :reduce(:sum, 0)]

test "six aggregates of one column share three partial values" {
  sums = [x().count(), x().sum(), x().times(x()).sum()]
  moments = [x().mean(), x().sample_variance(), x().population_variance()]
  expect partials_of(sums[..] + moments).size == 3
}

test "operands are swapped only where that can't change the value" {
  expect partials_of([x().times(y()).sum(), y().times(x()).sum()]).size == 1
  expect partials_of([x().is_above(y()).sum(), y().is_below(x()).sum()]).size == 1
  expect partials_of([x().minus(y()).sum(), y().minus(x()).sum()]).size == 2
}

test "each aggregate around another needs one more round" {
  deviation = x().minus(x().mean())
  expect node_of(x()) is Node { is_per_row: true, rounds_needed: 0, .. }
  expect node_of(x().sample_variance()) is Node { is_per_row: false, rounds_needed: 1, .. }
  expect node_of(deviation) is Node { is_per_row: true, rounds_needed: 1, .. }
  expect node_of(deviation.maximum()) is Node { is_per_row: false, rounds_needed: 2, .. }
}

test "nested variances don't multiply the steps" {
  var formula = x()
  for _ in 0..100 { formula = x().minus(formula.sample_variance()) }
  expect partials_of([formula]).size == 300
}

test "a formula can be deeper than recursion could go" {
  var formula = x()
  for _ in 0..200_000 { formula = formula.negated() }
  expect node_of(formula).is_per_row
}
