// The values that rows are grouped by.
import json { Json }
import ./number { Number }

// One key's value on a row. A Number has only one form, so `==` compares numbers by value.
pub type KeyValue = number(Number) | text(Text) | missing

pub KeyValue is Json

// Text is quoted, so that it can't be taken for a number or a missing key.
pub KeyValue is Shown {
  fn text(self) -> Text {
    match self {
      :number(number) => "{number}"
      :text(text) => json.encode(text)
      :missing => "missing"
    }
  }
}

// A value for each of a plan's keys, which together name a group.
pub type Keys = List<KeyValue>

// Sorts groups by their first key, then their second, and so on.
pub fn in_order(take groups: List<Keys>) -> List<Keys> {
  groups.sort_with(comes_before)
  groups
}

fn comes_before(left: Keys, right: Keys) -> Bool {
  for at, key in left {
    order = key.compare(right[at])
    if order != 0 { return order < 0 }
  }

  false
}

// Returns -1, 0 or 1. Numbers come first, then text, and then missing. Text is compared by its
// bytes, which in UTF-8 is the order of its code points.
fn KeyValue.compare(self, other: KeyValue) -> Int {
  match (self, other) {
    (:number(a), :number(b)) => a.compare(b)
    (:text(a), :text(b)) => if a < b { -1 } else if a == b { 0 } else { 1 }
    (:missing, :missing) => 0
    (:number(_), _) | (_, :missing) => -1
    else => 1
  }
}
