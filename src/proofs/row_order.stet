// The order in which raw values are handed to an aggregate. This is for claims, and none of it is
// compiled.
import ./rational { Rational }

// Whether one row is before another, as in a dictionary.
pub spec fn precedes(left: [Rational], right: [Rational]) -> Bool {
  decreases left.size

  a = left.first() else return right.size > 0
  b = right.first() else return false
  if a == b { precedes(left[1..], right[1..]) } else { a.is_below(b) }
}

pub spec fn is_sorted(rows: [[Rational]]) -> Bool {
  every at in 1..rows.size { not precedes(rows[at], rows[at - 1]) }
}

proof fn order_is_total(a: [Rational], b: [Rational]) {
  decreases a.size
  claim precedes(a, b) or a == b or precedes(b, a)
  claim not (precedes(a, b) and precedes(b, a))

  if a.size > 0 and b.size > 0 {
    rational.order_is_total(a[0], b[0])
    order_is_total(a[1..], b[1..])
  }
}

proof fn order_is_transitive(a: [Rational], b: [Rational], c: [Rational]) {
  decreases a.size
  claim if precedes(a, b) and precedes(b, c) { precedes(a, c) }

  if a.size > 0 and b.size > 0 and c.size > 0 {
    rational.order_is_transitive(a[0], b[0], c[0])
    order_is_transitive(a[1..], b[1..], c[1..])
  }
}

pub proof fn is_an_order(rows: [[Rational]]) {
  claim is_strict_weak_order(rows, (a, b) => precedes(a, b))

  prove every a in rows, b in rows, c in rows {
    not precedes(a, c) or precedes(a, b) or precedes(b, c)
  } by {
    order_is_total(a, b)
    order_is_transitive(b, a, c)
  }
}
