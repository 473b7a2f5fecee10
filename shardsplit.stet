// Splits formulas that contain aggregates into what each shard computes, how the shards' partial
// values merge, and a final step.

pub module

import ./src/formula
import ./src/number
import ./src/operators

pub type Number = number.Number

pub type Formula = formula.Formula
pub type Builtin = formula.Builtin
pub type Unary = operators.Unary
pub type Binary = operators.Binary

// A formula starts from one of these four, and grows by Formula's methods.
pub fn column(name: Str) -> Formula { :column(name) }
pub fn whole(value: Int) -> Formula { :constant(Number(value)) }
pub fn constant(value: Number?) -> Formula { :constant(value) }
pub fn row_count() -> Formula { whole(1).count() }
