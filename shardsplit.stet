// Splits formulas that contain aggregates into what each shard computes, how the shards' partial
// values merge, and a final step.

pub module

import ./src/number

pub type Number = number.Number
