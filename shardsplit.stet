// Splits formulas that contain aggregates into what each shard computes, how the shards' partial
// values merge, and a final step.

pub module

import ./src/formula
import ./src/graph
import ./src/number
import ./src/operators
import ./src/plan
import ./src/reduction
import ./src/rounds
import ./src/table

pub type Number = number.Number

pub type Formula = formula.Formula
pub type Builtin = formula.Builtin
pub type Unary = operators.Unary
pub type Binary = operators.Binary

pub type Plan = plan.Plan
pub type Round = rounds.Round
pub type Step = graph.Step
pub type StepId = graph.StepId
pub type Reduction = reduction.Reduction
pub type SplitError = plan.SplitError

pub type Table = table.Table
pub type TableError = table.TableError
pub type Request = plan.Request
pub type Reply = plan.Reply
pub type RunError = plan.RunError

// Plans how to compute some named formulas together.
pub fn split(outputs: [(Str, Formula)]) -> Plan fails SplitError { Plan(outputs) }

// A formula starts from one of these four, and grows by Formula's methods.
pub fn column(name: Str) -> Formula { :column(name) }
pub fn whole(value: Int) -> Formula { :constant(Number(value)) }
pub fn constant(value: Number?) -> Formula { :constant(value) }
pub fn row_count() -> Formula { whole(1).count() }
