// The values that rows are grouped by.
import json { Json }
import ./number { Number }
import ./proofs/rational

// One key's value on a row. A Number has only one form, so `==` compares numbers by value.
pub type KeyValue = number(Number) | text(Text) | missing

pub KeyValue is Json

// Text is quoted, so that it can't be taken for a number or a missing key.
pub KeyValue is Shown {
  fn text(self) -> Text {
    match self {
      :number(number) => "{number}"
      :text(text) => json.encode(text)
      :missing => "missing"
    }
  }
}

// A value for each of a plan's keys, which together name a group.
pub type Keys = List<KeyValue>

// Sorts groups by their first key, then their second, and so on.
pub fn in_order(take groups: List<Keys>) -> List<Keys> {
  claim is_permutation(result, old groups) and are_in_order(result)

  proof is_an_order(groups)
  groups.sort_with(comes_before)

  groups
}

fn comes_before(left: Keys, right: Keys) -> Bool {
  claim if left.size == right.size { result == precedes(left, right) }

  for at, key in left {
    order = key.compare(right[at])
    if order != 0 { return order < 0 }
  }

  false
}

// Returns -1, 0 or 1. Numbers come first, then text, and then missing. Text is compared by its
// bytes, which in UTF-8 is the order of its code points.
fn KeyValue.compare(self, other: KeyValue) -> Int {
  claim (result < 0) == is_before(self, other) and (result > 0) == is_before(other, self)

  match (self, other) {
    (:number(a), :number(b)) => a.compare(b)
    (:text(a), :text(b)) => if a < b { -1 } else if a == b { 0 } else { 1 }
    (:missing, :missing) => 0
    (:number(_), _) | (_, :missing) => -1
    else => 1
  }
}

// The rest of this file is for the proofs.

// Whether no group is after one that it should be before.
pub spec fn are_in_order(groups: [Keys]) -> Bool {
  opaque

  if can_compare(groups) {
    every at in 1..groups.size { not precedes(groups[at], groups[at - 1]) }
  } else {
    true
  }
}

// Comparing two huge numbers could run out of stack, so it can't be proved to return.
spec fn can_compare(groups: [Keys]) -> Bool {
  every a in groups, b in groups { a.size == b.size and comes_before(a, b) returns _ }
}

// The first key that differs decides.
spec fn precedes(left: [KeyValue], right: [KeyValue]) -> Bool {
  decreases left.size

  a = left.first() else return right.size > 0
  b = right.first() else return false
  is_before(a, b) or (not is_before(b, a) and precedes(left[1..], right[1..]))
}

spec fn is_before(a: KeyValue, b: KeyValue) -> Bool {
  match a {
    :number(x) => if b is :number(y) { x.rational().is_below(y.rational()) } else { true }
    :text(x) => if b is :text(y) { x < y } else { b is :missing }
    :missing => false
  }
}

proof fn keys_are_ordered(a: KeyValue, b: KeyValue, c: KeyValue) {
  claim not (is_before(a, b) and is_before(b, a))
  claim not is_before(a, c) or is_before(a, b) or is_before(b, c)
}

proof fn groups_are_ordered(a: [KeyValue], b: [KeyValue], c: [KeyValue]) {
  decreases a.size
  claim not (precedes(a, b) and precedes(b, a))
  claim not precedes(a, c) or precedes(a, b) or precedes(b, c)

  if a.size > 0 and b.size > 0 {
    groups_are_ordered(a[1..], b[1..], if c.size > 0 { c[1..] } else { c })
    if c.size > 0 {
      keys_are_ordered(a[0], b[0], c[0])
      keys_are_ordered(b[0], c[0], a[0])
    }
  }
}

proof fn is_an_order(groups: [Keys]) {
  claim is_strict_weak_order(groups, (a, b) => precedes(a, b))

  prove every a in groups, b in groups, c in groups {
    not (precedes(a, b) and precedes(b, a))
      and (not precedes(a, c) or precedes(a, b) or precedes(b, c))
  } by {
    groups_are_ordered(a, b, c)
  }
}
