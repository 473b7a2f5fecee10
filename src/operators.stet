// What the operators in a formula mean. As in SQL, a value may be missing, and an operator that's
// given a missing value usually returns one. True is 1 and false is 0, and as a condition any
// number but 0 is true.
import ./number { Number, value_of }
import ./proofs/meaning
import ./proofs/rational { Rational }

pub type Unary = negate | absolute | is_false | is_missing

pub table Binary | symbol: Str | commutes: Bool {
  add            | "+"         | true
  subtract       | "-"         | false
  multiply       | "*"         | true
  divide         | "/"         | false
  below          | "<"         | false
  at_most        | "<="        | false
  equal          | "=="        | true
  both           | "and"       | true
  either         | "or"        | true
  or_else        | "or else"   | false
}

internal fn Unary.apply(self, operand: Number?) -> Number? {
  claim value_of(result) == meaning.unary(self, value_of(operand))

  match self {
    :negate => (try operand).negated()
    :absolute => if (try operand).sign() < 0 { operand?.negated() } else { operand }
    :is_false => truth((try operand).sign() == 0)
    :is_missing => truth(operand is none)
  }
}

internal fn Binary.apply(self, left: Number?, right: Number?) -> Number? {
  claim value_of(result) == meaning.binary(self, value_of(left), value_of(right))

  match self {
    :add => (try left).plus(try right)
    :subtract => (try left).minus(try right)
    :multiply => (try left).times(try right)
    :divide => (try left).over(try right)
    :below => truth((try left).compare(try right) < 0)
    :at_most => truth((try left).compare(try right) <= 0)
    :equal => truth((try left).compare(try right) == 0)
    :both => connective(left, right, deciding: false)
    :either => connective(left, right, deciding: true)
    :or_else => left else right
  }
}

internal fn is_true(condition: Number?) -> Bool {
  claim result == meaning.holds(value_of(condition))

  as_bool(condition) == true
}

// One false operand decides an `and`, and one true operand an `or`, even if the other is missing.
fn connective(left: Number?, right: Number?, deciding: Bool) -> Number? {
  if as_bool(left) == deciding or as_bool(right) == deciding { return truth(deciding) }
  if left is none or right is none { none } else { truth(not deciding) }
}

fn as_bool(value: Number?) -> Bool? { (try value).sign() != 0 }

fn truth(holds: Bool) -> Number { Number(Int(holds)) }

// A plan swaps the operands of these operators, so that it can share more steps.
internal proof fn commuting_is_marked(operator: Binary, a: Rational?, b: Rational?) {
  claim if operator.commutes {
    meaning.binary(operator, a, b) == meaning.binary(operator, b, a)
  }
}
