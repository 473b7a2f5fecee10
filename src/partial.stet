// The partial values that shards reply with, and how each kind starts, grows, merges and finishes.
import ./aggregate { Aggregate, Catalog }
import ./graph { Step, StepId }
import ./number { Addition, LongSum, Number, value_of }
import ./reduction { Reduction }
import ./proofs/meaning { present }
import ./proofs/rational { Rational }
import ./proofs/row_order { is_sorted, precedes }
import ./proofs/summary { Summary, raw_values_of, values_of }

pub type Partial =
  // A count, a sum, a minimum or a maximum.
  | reduced(Number?)
  // The same, for a sum that's too long to be kept in lowest terms as it grows.
  | long_sum(LongSum)
  // The state of one of the user's Merges.
  | state(List<Number>)
  // Each row's arguments, for an aggregate that can't be merged.
  | raw(List<List<Number>>)

internal spec fn Partial.summary(self) -> Summary {
  match self {
    :reduced(number) => :reduced(value_of(number))
    :long_sum(sum) => :reduced(sum.rational())
    :state(_) => :state
    :raw(rows) => :raw(raw_values_of(rows))
  }
}

internal spec fn values_at(ids: [StepId], values: [Number?]) -> [Rational?] {
  ids.map(id => value_at(id, values))
}

internal spec fn value_at(id: Int, values: [Number?]) -> Rational? { value_of(try values.get(id)) }

// Whether this is just what no rows give, even if it's a Merge's state.
internal spec fn Partial.is_of_no_rows(self, step: Step, catalog: Catalog) -> Bool {
  @summary() == summary.of_rows(step, [])
    and if step is :accumulate(name, _) {
      catalog.merges.get(name) is some(merge) and self is :state(state) and state == merge.empty
    }
}

// Returns a step's partial value for no rows.
internal fn empty(step: Step, catalog: Catalog) -> Partial {
  claim result.summary() == summary.of_rows(step, [])
  claim if step is :accumulate(name, _) { result == :state(catalog.merges[name].empty) }

  match step {
    :reduce(reduction, _) => :reduced(reduction.empty())
    :accumulate(name, _) => :state(catalog.merges[name].empty)
    :collect(_) => :raw([])
    else => panic("only a partial step has a partial value")
  }
}

internal fn Partial.is_reduced(self) -> Bool { self is :reduced(_) | :long_sum(_) }

// Returns the count, the sum, the minimum or the maximum.
internal fn Partial.number(self) -> Number? {
  claim @summary() == :reduced(value_of(result))

  match self {
    :reduced(number) => number
    :long_sum(sum) => sum.number()
    else => panic("a state or a raw value isn't one number")
  }
}

// Merges in a count, a sum, a minimum or a maximum that's a plain number. This runs for every row.
inline fn Partial.reduce_number(edit self, reduction: Reduction, theirs: Number?) {
  claim (old self).summary() is :reduced(mine)
    and @summary() == :reduced(reduction.merged(mine, value_of(theirs)))

  // `reduce` would make big integers even of small ones. It would also give the same number, since
  // a short denominator can't share a long factor.
  if edit self is :reduced(mine) and not (theirs is some(number) and number.is_long()) {
    mine = reduction.merge(mine, theirs)
  } else {
    @reduce(reduction, :reduced(theirs))
  }
}

// The same, where either may be a long sum.
fn Partial.reduce(edit self, reduction: Reduction, other: Partial) {
  claim (old self).summary() is :reduced(mine)
    and other.summary() is :reduced(theirs)
    and @summary() == :reduced(reduction.merged(mine, theirs))

  if reduction == :sum and self is not :reduced(none) and other is not :reduced(none) {
    self = @plus(other)
  } else {
    self = :reduced(reduction.merge(@number(), other.number()))
  }
}

// Adds two sums, and leaves the result uncanceled if that saves time.
fn Partial.plus(self, other: Partial) -> Partial {
  claim @summary() is :reduced(some(a))
    and other.summary() is :reduced(some(b))
    and result.summary() == :reduced(a.plus(b))

  addition = Addition(@as_long_sum(), other.as_long_sum())
  if addition.should_wait(max(@uncanceled_bits(), other.uncanceled_bits())) {
    :long_sum(addition.uncanceled())
  } else if self is :reduced(_) and other is :reduced(_) {
    :reduced(addition.in_lowest_terms())
  } else {
    :reduced(Reduction.sum.merge(@number(), other.number()))
  }
}

fn Partial.as_long_sum(self) -> LongSum {
  claim @summary() == :reduced(result.rational())

  match self {
    :reduced(some(number)) => number.as_long_sum()
    :long_sum(sum) => sum
    else => panic("only numbers are added")
  }
}

fn Partial.uncanceled_bits(self) -> Int {
  if self is :long_sum(sum) { sum.denominator_bits() } else { 0 }
}

// Adds one row, given the values that the steps have on it.
internal fn Partial.add_row(edit self, step: Step, values: [Number?], catalog: Catalog) {
  claim @summary() == summary.merged(
    step,
    (old self).summary(),
    summary.of_one_row(step, values_at(step.operands(), values)),
  )

  // A Merge is given all of the row's arguments, in order, unless one of them is missing.
  claim if step is :accumulate(name, inputs) and (old self) is :state(before) {
    if arguments(inputs, values) is some(row) {
      merge = catalog.merges[name]
      self == :state(merge.combined(before, merge.of_row(row)))
    } else {
      self == old self
    }
  }

  if step is :reduce(reduction, input) {
    @reduce_number(reduction, reduction.of_row(values[input]))
  } else if step is :accumulate(name, inputs) and edit self is :state(state) {
    if arguments(inputs, values) is some(row) { catalog.merges[name].add_row(edit state, row) }
  } else if step is :collect(inputs) and edit self is :raw(rows) {
    if arguments(inputs, values) is some(row) { rows.push(row) }
  } else {
    panic("a partial value has the kind that `empty` gave it")
  }
}

// Whether a value, which came from outside, can be this step's.
internal fn Partial.fits(self, step: Step) -> Bool {
  claim result == summary.fits(step, @summary())

  match step {
    :reduce(reduction, _) => {
      // Any number can be a sum, so there's no need to put a long one in lowest terms.
      if reduction == :sum and self is :long_sum(_) { return true }
      @is_reduced() and reduction.allows(@number())
    }
    :collect(inputs) => self is :raw(rows) and rows.all(row => row.size == inputs.size)
    else => self is :state(_)
  }
}

internal fn Partial.is_empty(self, step: Step, catalog: Catalog) -> Bool {
  proved require summary.fits(step, @summary())
  claim result == @is_of_no_rows(step, catalog)

  match self {
    :reduced(_) | :long_sum(_) => step is :reduce(reduction, _) and reduction.is_empty(@number())
    :state(state) => if step is :accumulate(name, _) {
      state == catalog.merges[name].empty
    } else {
      true
    }
    :raw(rows) => rows.is_empty()
  }
}

internal fn Partial.merge(edit self, step: Step, take other: Partial, catalog: Catalog) {
  claim @summary() == summary.merged(step, (old self).summary(), (old other).summary())

  // No raw value is dropped.
  claim if (old other) is :raw(theirs) {
    (old self) is :raw(mine) and self is :raw(all) and all == mine + theirs
  }

  // Two states are combined by their own Merge, whatever is in them.
  claim if step is :accumulate(name, _)
      and (old self) is :state(mine)
      and (old other) is :state(theirs) {
    self == :state(catalog.merges[name].combined(mine, theirs))
  }

  if step is :reduce(reduction, _) {
    if other is :reduced(theirs) {
      @reduce_number(reduction, theirs)
    } else {
      @reduce(reduction, other)
    }
  } else if step is :accumulate(name, _)
      and edit self is :state(state)
      and other is :state(theirs) {
    catalog.merges[name].combine(edit state, theirs)
  } else if edit self is :raw(rows) and take other is :raw(theirs) {
    rows.append(theirs)
  } else {
    panic("partial values are only merged if they fit their step")
  }
}

// Puts raw values in order, once all the shards' are merged.
internal fn Partial.sort(edit self) {
  claim is_sorting_of(self, old self)

  if edit self is :raw(rows) {
    proof row_order.is_an_order(raw_values_of(rows))
    prove is_strict_weak_order(rows, (a, b) => precedes(values_of(a), values_of(b)))
    rows.sort_with(comes_before)
    prove if can_compare(rows) {
      every at in 1..rows.size { not precedes(values_of(rows[at]), values_of(rows[at - 1])) }
    }
  }
}

// Whether raw values have only been put in order. Any other partial value just keeps its kind.
internal spec fn is_sorting_of(sorted: Partial, original: Partial) -> Bool {
  if original is :raw(before) {
    sorted is :raw(after) and is_permutation(after, before) and is_in_order(after)
  } else {
    sorted is not :raw(_)
  }
}

// Whether this is what an aggregate answers when it's handed all of these rows, in order.
pub spec fn is_handed(aggregate: Aggregate, rows: [[Rational]], answer: Number?) -> Bool {
  opaque

  any handed: List<List<Number>> {
    is_permutation(raw_values_of(handed), rows)
      and is_in_order(handed)
      and aggregate.gives(handed, answer)
  }
}

internal proof fn handed_in_any_order(
  aggregate: Aggregate,
  a: [[Rational]],
  b: [[Rational]],
  answer: Number?,
) {
  require is_handed(aggregate, a, answer), is_permutation(a, b)
  claim is_handed(aggregate, b, answer)
}

internal proof fn sorted_rows_are_handed(
  aggregate: Aggregate,
  sorted: Partial,
  original: Partial,
  answer: Number?,
) {
  require is_sorting_of(sorted, original)
  require sorted is :raw(rows) and aggregate.gives(rows, answer)
  claim original.summary() is :raw(rows) and is_handed(aggregate, rows, answer)
}

spec fn is_in_order(rows: [List<Number>]) -> Bool {
  opaque

  if can_compare(rows) { is_sorted(raw_values_of(rows)) } else { true }
}

// Comparing two huge numbers could run out of stack, so it can't be proved to return.
spec fn can_compare(rows: [List<Number>]) -> Bool {
  every a in rows, b in rows { a.size == b.size and comes_before(a, b) returns _ }
}

internal fn Partial.finish(self, aggregate: Aggregate) -> Number? {
  claim if aggregate.method is :raw(_) { self is :raw(rows) and aggregate.gives(rows, result) }
  claim if aggregate.method is :mergeable(_, finish) {
    self is :state(state) and result == finish(state)
  }

  match (aggregate.method, self) {
    (:mergeable(_, finish), :state(state)) => finish(state)
    (:raw(compute), :raw(rows)) => compute(rows)
    else => panic("an aggregate is finished from the kind of partial value that it asked for")
  }
}

// Returns none if any of them is missing.
fn arguments(inputs: [StepId], values: [Number?]) -> List<Number>? {
  spec wanted = values_at(inputs, values)
  claim (result is none) == wanted.has(none)
  claim if result is some(row) { values_of(row) == present(wanted) }

  var row = List<Number>()
  for at, input in inputs {
    invariant row.size == at and every done in 0..at { wanted[done] == row[done].rational() }

    row.push(try values[input])
  }

  row
}

// Orders rows of equal length as a dictionary would.
fn comes_before(left: List<Number>, right: List<Number>) -> Bool {
  claim if left.size == right.size { result == precedes(values_of(left), values_of(right)) }

  for at, value in left {
    invariant if left.size == right.size {
      precedes(values_of(left), values_of(right))
        == precedes(values_of(left)[at..], values_of(right)[at..])
    }

    order = value.compare(right[at])
    if order != 0 { return order < 0 }
  }

  false
}
