// The four partial values that every built-in aggregate is made from. A shard merges its rows in
// the same way that shards are merged, so there is no line between shards that could matter.
import ./formula { Builtin }
import ./number { Number, value_of }
import ./proofs/meaning { present }
import ./proofs/ratio { whole_ratio }
import ./proofs/rational { Rational, integer }
import ./proofs/statistics { greatest, least, total }

pub table Reduction | merging: Str {
  count             | "adding"
  sum               | "adding"
  minimum           | "taking the least"
  maximum           | "taking the greatest"
}

// The partial value of no rows.
internal fn Reduction.empty(self) -> Number? {
  claim value_of(result) == @of_rows([])

  match self {
    :count | :sum => Number(0)
    :minimum | :maximum => none
  }
}

internal fn Reduction.is_empty(self, partial: Number?) -> Bool {
  claim result == (value_of(partial) == @of_rows([]))

  match self {
    :count | :sum => partial?.sign() == 0
    :minimum | :maximum => partial is none
  }
}

// What one row contributes.
internal fn Reduction.of_row(self, value: Number?) -> Number? {
  claim value_of(result) == @of_one_row(value_of(value))

  if self == :count and value is not none { Number(1) } else { value }
}

// Whether any rows could have this partial value.
internal fn Reduction.allows(self, partial: Number?) -> Bool {
  claim result == @is_possible(value_of(partial))

  match self {
    :count => partial is some(count) and count.is_whole() and count.sign() >= 0
    :sum => partial is not none
    :minimum | :maximum => true
  }
}

internal fn Reduction.merge(self, left: Number?, right: Number?) -> Number? {
  claim value_of(result) == @merged(value_of(left), value_of(right))

  a = left else return right
  b = right else return left
  match self {
    :count | :sum => a.plus(b)
    :minimum => if a.compare(b) <= 0 { a } else { b }
    :maximum => if a.compare(b) >= 0 { a } else { b }
  }
}

// The aggregate whose answer is this partial value, once every row is merged into it.
internal spec fn Reduction.builtin(self) -> Builtin {
  match self {
    :count => :count
    :sum => :sum
    :minimum => :minimum
    :maximum => :maximum
  }
}

// The partial value that some rows should have, given the input's value on each.
internal spec fn Reduction.of_rows(self, values: [Rational?]) -> Rational? {
  opaque

  match self {
    :count => integer(present(values).size)
    :sum => total(present(values))
    :minimum => least(present(values))
    :maximum => greatest(present(values))
  }
}

internal spec fn Reduction.of_one_row(self, value: Rational?) -> Rational? {
  if self == :count and value is not none { integer(1) } else { value }
}

// What `merge` means.
internal spec fn Reduction.merged(self, left: Rational?, right: Rational?) -> Rational? {
  a = left else return right
  b = right else return left
  match self {
    :count | :sum => a.plus(b)
    :minimum => if b.is_below(a) { b } else { a }
    :maximum => if a.is_below(b) { b } else { a }
  }
}

internal spec fn Reduction.is_possible(self, partial: Rational?) -> Bool {
  match self {
    :count => partial is some(count) and count.is_whole() and not count.is_below(integer(0))
    :sum => partial is not none
    :minimum | :maximum => true
  }
}

// These laws are why rows can be divided in any way, and replies merged in any order.

// A reply is refused unless its partial values are possible.
pub proof fn empty_changes_nothing(reduction: Reduction, a: Rational?) {
  require reduction.is_possible(a)
  claim reduction.merged(a, reduction.of_rows([])) == a

  if a is some(value) { rational.adding_zero(value) }
}

pub proof fn order_is_ignored(reduction: Reduction, a: Rational?, b: Rational?) {
  claim reduction.merged(a, b) == reduction.merged(b, a)

  if a is some(x) and b is some(y) { rational.order_is_total(x, y) }
}

pub proof fn grouping_is_ignored(reduction: Reduction, a: Rational?, b: Rational?, c: Rational?) {
  claim reduction.merged(reduction.merged(a, b), c) == reduction.merged(a, reduction.merged(b, c))

  if a is some(x) and b is some(y) and c is some(z) {
    rational.adding_associates(x, y, z)
    rational.order_is_total(x, y)
    rational.order_is_transitive(x, y, z)
  }
}

// So a reply that a shard really computed is never refused.
pub proof fn rows_are_possible(reduction: Reduction, values: [Rational?]) {
  claim reduction.is_possible(reduction.of_rows(values))

  rational.forms_are_whole(whole_ratio(present(values).size))
}

pub proof fn merging_is_possible(reduction: Reduction, a: Rational?, b: Rational?) {
  require reduction.is_possible(a), reduction.is_possible(b)
  claim reduction.is_possible(reduction.merged(a, b))

  if reduction == :count and a is some(x) and b is some(y) { rational.counts_add(x, y) }
}

pub proof fn row_is_added(reduction: Reduction, values: [Rational?], value: Rational?) {
  claim reduction.of_rows(values + [value])
    == reduction.merged(reduction.of_rows(values), reduction.of_one_row(value))

  rational.integers_add(present(values).size, 1)
  if value is some(known) { prove present(values + [value]) == present(values) + [known] }
}

// Merging two shards' partial values gives the partial value of all their rows.
pub proof fn shards_merge(reduction: Reduction, a: [Rational?], b: [Rational?]) {
  decreases b.size
  claim reduction.merged(reduction.of_rows(a), reduction.of_rows(b)) == reduction.of_rows(a + b)

  if b.last() is some(last) {
    before = b[..b.size - 1]
    prove b == before + [last] and a + b == a + before + [last]
    shards_merge(reduction, a, before)
    row_is_added(reduction, a + before, last)
    grouping_is_ignored(
      reduction,
      reduction.of_rows(a),
      reduction.of_rows(before),
      reduction.of_one_row(last),
    )
  } else {
    rows_are_possible(reduction, a)
    empty_changes_nothing(reduction, reduction.of_rows(a))
  }
}

pub proof fn row_order_is_ignored(reduction: Reduction, a: [Rational?], b: [Rational?]) {
  require is_permutation(a, b)
  decreases a.size
  claim reduction.of_rows(a) == reduction.of_rows(b)

  // Find the last row of `a` in `b`, and move it to the end there too.
  if a.last() is some(last) and b.find(last) is some(at) {
    (before, after) = (b[..at], b[at + 1..])
    prove a == a[..a.size - 1] + [last] and b == before + ([last] + after)
    row_order_is_ignored(reduction, a[..a.size - 1], before + after)
    row_moves_to_end(reduction, before, last, after)
    row_is_added(reduction, a[..a.size - 1], last)
  }
}

proof fn row_moves_to_end(
  reduction: Reduction,
  before: [Rational?],
  value: Rational?,
  after: [Rational?],
) {
  claim reduction.of_rows(before + ([value] + after)) == reduction.of_rows(before + after + [value])

  shards_merge(reduction, [value], after)
  order_is_ignored(reduction, reduction.of_rows([value]), reduction.of_rows(after))
  shards_merge(reduction, before, [value] + after)
  shards_merge(reduction, before, after + [value])
}
