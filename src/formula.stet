// Formula trees, and methods that build them.
import json { Json }
import ./number { Number }
import ./operators { Binary, Unary }

pub type Formula =
  | constant(Number?)
  | column(Text)
  | unary(Unary, Formula)
  | binary(Binary, Formula, Formula)
  // A condition, the value if it's true, and the value if it's false or missing.
  | choice(Formula, Formula, Formula)
  | aggregate(Builtin, Formula)
  // One of the user's own aggregates, by name.
  | own(Text, List<Formula>)
  // The formula's outermost aggregates are over all the rows, and not just the row's group.
  | over_all_rows(Formula)

// A server can send a formula to its shards, which then split it for themselves.
pub Formula is Json

// Each of these skips the rows where its argument is missing.
pub type Builtin = count | sum | minimum | maximum | mean | population_variance | sample_variance

pub fn Formula.plus(take self, take other: Formula) -> Formula { :binary(:add, self, other) }
pub fn Formula.minus(take self, take other: Formula) -> Formula { :binary(:subtract, self, other) }
pub fn Formula.times(take self, take other: Formula) -> Formula { :binary(:multiply, self, other) }

// Divides. The result is missing if the divisor is 0.
pub fn Formula.over(take self, take divisor: Formula) -> Formula { :binary(:divide, self, divisor) }

pub fn Formula.negated(take self) -> Formula { :unary(:negate, self) }
pub fn Formula.absolute(take self) -> Formula { :unary(:absolute, self) }

// A comparison is 1 or 0, or is missing if either side is.
pub fn Formula.is_below(take self, take other: Formula) -> Formula { :binary(:below, self, other) }
pub fn Formula.is_above(take self, take other: Formula) -> Formula { :binary(:below, other, self) }

pub fn Formula.is_at_most(take self, take other: Formula) -> Formula {
  :binary(:at_most, self, other)
}

pub fn Formula.is_at_least(take self, take other: Formula) -> Formula {
  :binary(:at_most, other, self)
}

pub fn Formula.equals(take self, take other: Formula) -> Formula { :binary(:equal, self, other) }

pub fn Formula.is_missing(take self) -> Formula { :unary(:is_missing, self) }

// These three are SQL's NOT, AND and OR.
pub fn Formula.is_false(take self) -> Formula { :unary(:is_false, self) }
pub fn Formula.both(take self, take other: Formula) -> Formula { :binary(:both, self, other) }
pub fn Formula.either(take self, take other: Formula) -> Formula { :binary(:either, self, other) }

// This value, or the fallback if it's missing.
pub fn Formula.or_else(take self, take fallback: Formula) -> Formula {
  :binary(:or_else, self, fallback)
}

pub fn Formula.choose(take self, take if_true: Formula, take otherwise: Formula) -> Formula {
  :choice(self, if_true, otherwise)
}

// This value where the condition is true, and missing elsewhere. It filters an aggregate's rows.
pub fn Formula.only_if(take self, take condition: Formula) -> Formula {
  :choice(condition, self, :constant(none))
}

// The number of rows where this isn't missing.
pub fn Formula.count(take self) -> Formula { :aggregate(:count, self) }

// The number of rows where this is true.
pub fn Formula.count_true(take self) -> Formula {
  Formula.constant(Number(1)).only_if(self).count()
}

// The sum of no values is 0.
pub fn Formula.sum(take self) -> Formula { :aggregate(:sum, self) }

// These four are missing if there are no values.
pub fn Formula.minimum(take self) -> Formula { :aggregate(:minimum, self) }
pub fn Formula.maximum(take self) -> Formula { :aggregate(:maximum, self) }
pub fn Formula.mean(take self) -> Formula { :aggregate(:mean, self) }
pub fn Formula.population_variance(take self) -> Formula { :aggregate(:population_variance, self) }

// This divides by one less than the count, so it's missing unless there are two values or more.
pub fn Formula.sample_variance(take self) -> Formula { :aggregate(:sample_variance, self) }

// Marks an aggregate as being over all the rows, even in a plan with keys. The mark doesn't pass to
// the aggregates inside it. On a formula of several, such as a weighted mean, it marks each.
pub fn Formula.overall(take self) -> Formula { :over_all_rows(self) }

internal fn Formula.operands(self) -> List<read Formula> {
  claim result == @children()

  match self {
    :constant(_) | :column(_) => []
    :unary(_, operand) | :aggregate(_, operand) | :over_all_rows(operand) => [operand]
    :binary(_, left, right) => [left, right]
    :choice(condition, if_true, otherwise) => [condition, if_true, otherwise]
    :own(_, arguments) => {
      var operands = List<read Formula>()
      for argument in arguments { operands.push(argument) }
      operands
    }
  }
}

// Lists every subtree, each after its operands. It doesn't recurse, since a formula that a program
// built in a loop can be very deep.
internal fn Formula.parts_bottom_up(self) -> List<read Formula> {
  claim builds(result, [], self)
  claim every name: Text {
    @applies(name) == any part in result { part.is_own(name) }
  }

  claim @has_mark() or every part in result { part is not :over_all_rows(_) }

  var parts = List<read Formula>(), pending: List<read Formula> = [self]
  while pending.pop() is some(part) {
    invariant builds(parts.reversed(), pending, self)
    invariant every name: Text {
      @applies(name)
        == ((any done in parts { done.is_own(name) })
          or any waiting in pending { waiting.applies(name) })
    }

    invariant @has_mark()
      or ((every done in parts { done is not :over_all_rows(_) })
        and every waiting in pending { not waiting.has_mark() })

    proof operands_apply(part)
    parts.push(part)
    pending.append(part.operands())
  }

  parts.reverse()
  parts
}

// Says which of the parts from `parts_bottom_up` an overall mark reaches.
internal fn overall_marks(parts: [read Formula]) -> List<Bool> {
  claim result.size == parts.size
  claim if every part in parts { part is not :over_all_rows(_) } { not result.has(true) }

  // Going backward, each part comes before its operands, and leaves a mark here for each of them.
  var marks = List.filled(parts.size, false), pending: List<Bool> = [false]
  for at, part in reverse parts {
    invariant if every each in parts { each is not :over_all_rows(_) } {
      not marks.has(true) and not pending.has(true)
    }

    marks[at] = pending.pop() else panic("every part is the root or an operand")
    passed_on = match part {
      :over_all_rows(_) => true
      :aggregate(_, _) | :own(_, _) => false
      :constant(_) | :column(_) | :unary(_, _) | :binary(_, _, _) | :choice(_, _, _) => marks[at]
    }

    pending.grow_by(part.operands().size, passed_on)
  }

  marks
}

// Whether the user's own aggregate of this name is anywhere in the formula.
pub spec fn Formula.applies(self, name: Text) -> Bool {
  match self {
    :constant(_) | :column(_) => false
    :unary(_, a) | :aggregate(_, a) | :over_all_rows(a) => a.applies(name)
    :binary(_, a, b) => a.applies(name) or b.applies(name)
    :choice(condition, a, b) => condition.applies(name) or a.applies(name) or b.applies(name)
    :own(own_name, arguments) => own_name == name
      or any argument in arguments { argument.applies(name) }
  }
}

// Whether any part of the formula is marked as overall.
pub spec fn Formula.has_mark(self) -> Bool {
  match self {
    :constant(_) | :column(_) => false
    :unary(_, a) | :aggregate(_, a) => a.has_mark()
    :binary(_, a, b) => a.has_mark() or b.has_mark()
    :choice(condition, a, b) => condition.has_mark() or a.has_mark() or b.has_mark()
    :own(_, arguments) => any argument in arguments { argument.has_mark() }
    :over_all_rows(_) => true
  }
}

internal spec fn Formula.is_own(self, name: Text) -> Bool {
  self is :own(own_name, _) and own_name == name
}

proof fn operands_apply(formula: Formula) {
  claim every name: Text {
    formula.applies(name)
      == (formula.is_own(name) or any operand in formula.children() { operand.applies(name) })
  }
}

internal spec fn Formula.children(self) -> [Formula] {
  match self {
    :constant(_) | :column(_) => []
    :unary(_, operand) | :aggregate(_, operand) | :over_all_rows(operand) => [operand]
    :binary(_, left, right) => [left, right]
    :choice(condition, if_true, otherwise) => [condition, if_true, otherwise]
    :own(_, arguments) => arguments
  }
}

// Whether each part in turn finds its operands on top of the stack and takes their place, until
// only the root is left.
internal spec fn builds(parts: [Formula], stack: [Formula], root: Formula) -> Bool {
  decreases parts.size

  part = parts.first() else return stack == [root]
  below = stack.size - part.children().size
  below >= 0
    and stack[below..] == part.children()
    and builds(parts[1..], stack[..below] + [part], root)
}
