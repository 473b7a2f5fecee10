// Splits formulas that contain aggregates into what each shard computes, how the shards' partial
// values merge, and a final step.

pub module

import ./src/aggregate
import ./src/formula
import ./src/graph
import ./src/keys
import ./src/merge
import ./src/number
import ./src/operators
import ./src/partial
import ./src/plan
import ./src/reduction
import ./src/rounds
import ./src/table
import ./src/proofs/formula_claims
import ./src/proofs/meaning
import ./src/proofs/ratio
import ./src/proofs/rational
import ./src/proofs/rewriting
import ./src/proofs/row_order
import ./src/proofs/shard_meaning
import ./src/proofs/step_values
import ./src/proofs/summary

pub type Row = meaning.Row

pub type Number = number.Number

// A Number's value, for use in claims.
pub type Ratio = ratio.Ratio
pub type Rational = rational.Rational

pub type Formula = formula.Formula
pub type Builtin = formula.Builtin
pub type Unary = operators.Unary
pub type Binary = operators.Binary

pub type Aggregate = aggregate.Aggregate
pub type Merge = merge.Merge
pub type Method = aggregate.Method
pub type BrokenLaw = merge.BrokenLaw
pub type AggregateError = aggregate.AggregateError

pub type Plan = plan.Plan
pub type Round = rounds.Round
pub type Step = graph.Step
pub type StepId = graph.StepId
pub type Reduction = reduction.Reduction
pub type SplitError = plan.SplitError

pub type Table = table.Table
pub type TableError = table.TableError
pub type Request = plan.Request
pub type Values = plan.Values
pub type Reply = plan.Reply
pub type Quote = plan.Quote
pub type Group = plan.Group
pub type KeyValue = keys.KeyValue
pub type GroupValues = plan.GroupValues
pub type GroupPartials = plan.GroupPartials
pub type Partial = partial.Partial
pub type LongSum = number.LongSum
pub type RunError = plan.RunError

// Plans how to compute some named formulas together. `aggregates` declares the user's own, if the
// formulas have any. With `keys`, which are formulas of one row, each group of rows that have the
// same keys gets its own answers. A `limit` keeps that many groups, those with the most rows, and
// makes one more of all the other rows.
pub fn split(
  outputs: [(Str, Formula)],
  aggregates: [Aggregate] = [],
  keys: [Formula] = [],
  limit: Int? = none,
) -> Plan fails SplitError | AggregateError {
  claim if succeeds {
    every (name, original) in outputs { result.computes(name, original) }
  }

  claim if succeeds {
    every name: Text {
      result.gathers_for(name) == plan.needs_raw_values(outputs, aggregates, name)
    }
  }

  claim if succeeds { result.declares(aggregates) and result.has_keys(keys) }
  claim if succeeds { result.limit == limit }
  claim if limit is some(most) and (most < 0 or keys.size == 0) { fails }
  claim if succeeds and keys.size > 0 and plan.have_no_mark(outputs) {
    result.has_nothing_overall()
  }

  Plan(outputs, aggregates, keys, limit)
}

// A formula starts from one of these four, and grows by Formula's methods.
pub fn column(name: Str) -> Formula { :column(name) }
pub fn whole(value: Int) -> Formula { :constant(Number(value)) }
pub fn constant(value: Number?) -> Formula { :constant(value) }
pub fn row_count() -> Formula { whole(1).count() }
