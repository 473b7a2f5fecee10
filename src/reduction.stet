// The four partial values that every built-in aggregate is made from. A shard merges its rows in
// the same way that shards are merged, so there is no line between shards that could matter.
import ./number { Number }

pub table Reduction | merging: Str {
  count             | "adding"
  sum               | "adding"
  minimum           | "taking the least"
  maximum           | "taking the greatest"
}

// The partial value of no rows.
internal fn Reduction.empty(self) -> Number? {
  match self {
    :count | :sum => Number(0)
    :minimum | :maximum => none
  }
}

// What one row contributes.
internal fn Reduction.of_row(self, value: Number?) -> Number? {
  if self == :count and value is not none { Number(1) } else { value }
}

internal fn Reduction.merge(self, left: Number?, right: Number?) -> Number? {
  a = left else return right
  b = right else return left
  match self {
    :count | :sum => a.plus(b)
    :minimum => if a.compare(b) <= 0 { a } else { b }
    :maximum => if a.compare(b) >= 0 { a } else { b }
  }
}
