// The four partial values that every built-in aggregate is made from. A shard merges its rows in
// the same way that shards are merged, so there is no line between shards that could matter.
import ./number { Number }
import ./ratio { Ratio, whole_ratio }

pub table Reduction | merging: Str {
  count             | "adding"
  sum               | "adding"
  minimum           | "taking the least"
  maximum           | "taking the greatest"
}

// The partial value of no rows.
internal fn Reduction.empty(self) -> Number? {
  claim is_same(value_of(result), @of_no_rows())

  match self {
    :count | :sum => Number(0)
    :minimum | :maximum => none
  }
}

// What one row contributes.
internal fn Reduction.of_row(self, value: Number?) -> Number? {
  if self == :count and value is not none { Number(1) } else { value }
}

// Whether any rows could have this partial value.
internal fn Reduction.allows(self, partial: Number?) -> Bool {
  match self {
    :count => partial is some(count) and count.is_whole() and count.sign() >= 0
    :sum => partial is not none
    :minimum | :maximum => true
  }
}

internal fn Reduction.merge(self, left: Number?, right: Number?) -> Number? {
  claim is_same(value_of(result), @merged(value_of(left), value_of(right)))

  a = left else return right
  b = right else return left
  match self {
    :count | :sum => a.plus(b)
    :minimum => if a.compare(b) <= 0 { a } else { b }
    :maximum => if a.compare(b) >= 0 { a } else { b }
  }
}

// What `merge` means.
spec fn Reduction.merged(self, left: Ratio?, right: Ratio?) -> Ratio? {
  a = left else return right
  b = right else return left
  match self {
    :count | :sum => a.plus(b)
    :minimum => if b.is_below(a) { b } else { a }
    :maximum => if a.is_below(b) { b } else { a }
  }
}

spec fn value_of(number: Number?) -> Ratio? { (try number).value() }

spec fn is_same(left: Ratio?, right: Ratio?) -> Bool {
  if left is some(a) and right is some(b) { a.equals(b) } else { left is none and right is none }
}

spec fn Reduction.of_no_rows(self) -> Ratio? {
  if self is :count | :sum { whole_ratio(0) } else { none }
}

// These laws are why rows can be divided in any way, and replies merged in any order.

// A count or a sum is never missing, since it starts at 0.
pub proof fn empty_changes_nothing(reduction: Reduction, a: Ratio?) {
  require a is not none or reduction is :minimum | :maximum
  claim is_same(reduction.merged(a, reduction.of_no_rows()), a)
}

pub proof fn order_is_ignored(reduction: Reduction, a: Ratio?, b: Ratio?) {
  claim is_same(reduction.merged(a, b), reduction.merged(b, a))
}

pub proof fn grouping_is_ignored(reduction: Reduction, a: Ratio?, b: Ratio?, c: Ratio?) {
  claim is_same(
    reduction.merged(reduction.merged(a, b), c),
    reduction.merged(a, reduction.merged(b, c)),
  )
}

pub proof fn only_values_matter(reduction: Reduction, a: Ratio?, b: Ratio?, c: Ratio?) {
  require is_same(a, b)
  claim is_same(reduction.merged(a, c), reduction.merged(b, c))
}
