// The values that rows are grouped by.
import json { Json }
import ./number { Number }

// One key's value on a row. A Number has only one form, so `==` compares numbers by value.
pub type KeyValue = number(Number) | text(Text) | missing

pub KeyValue is Json

// Text is quoted, so that it can't be taken for a number or a missing key.
pub KeyValue is Shown {
  fn text(self) -> Text {
    match self {
      :number(number) => "{number}"
      :text(text) => json.encode(text)
      :missing => "missing"
    }
  }
}

// A value for each of a plan's keys, which together name a group.
pub type Keys = List<KeyValue>
