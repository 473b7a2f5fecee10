// Compares `Number.parse` with a reader that takes one character at a time, as a person would.
import big { Integer }
import random { Rng }
import shardsplit { Number }
import ./drawing { pick }
import ./fraction { Fraction }

type Reader { rest: Str }

fn Reader.skip(edit self, mark: Str) -> Bool {
  @rest = @rest.strip_prefix(mark) else return false
  true
}

fn Reader.sign(edit self) -> Fraction {
  if @skip("-") { return Fraction(-1) }
  _ = @skip("+")
  Fraction(1)
}

// Returns the value of the digits that come next, and how many there are.
fn Reader.digits(edit self) -> (Fraction, Size) {
  var value = Fraction(0), count = 0
  while @rest.get(0)?.to_digit(10) is some(digit) {
    value = value.times(Fraction(10)).plus(Fraction(digit))
    count += 1
    @rest = @rest[1..]
  }

  (value, count)
}

fn Reader.whole(edit self) -> Fraction? {
  sign = @sign()
  (value, count) = @digits()
  if count == 0 { none } else { sign.times(value) }
}

fn Reader.decimal(edit self) -> Fraction? {
  sign = @sign()
  (units, before) = @digits()
  (places, after) = if @skip(".") { @digits() } else { (Fraction(0), 0) }
  if before + after == 0 { return none }

  value = sign.times(units.plus(places.times(ten_to_the(-after))))
  if not @skip("e") and not @skip("E") { return value }
  exponent = try (try @whole()).top.to_int()
  if -9999 <= exponent <= 9999 { value.times(ten_to_the(exponent)) } else { none }
}

fn Reader.fraction(edit self) -> Fraction? {
  top = try @whole()
  if @skip("/") { top.over(try @whole()) } else { none }
}

fn ten_to_the(power: Int) -> Fraction {
  ten = Integer.from_int(10)
  Fraction { top: ten.pow(max(power, 0)), bottom: ten.pow(max(-power, 0)) }
}

fn written_value(text: Str) -> Fraction? {
  var reader = Reader { rest: text }
  value = if text.has('/') { reader.fraction() } else { reader.decimal() }
  if reader.rest.is_empty() { value } else { none }
}

fn expect_written_value(text: Str) {
  expect (text, Number.parse(text).map(Fraction.of)) == (text, written_value(text))
}

const marks: List<Text> = ["0", "7", ".", "+", "-", "/", "e", "E", " "]

test "every short text has just the value that's written, or none" {
  var texts: List<Text> = [""]
  for _ in 0..5 {
    texts = texts.flat_map(text => marks.map(mark => text + mark))
    for text in texts { expect_written_value(text) }
  }
}

fn random_digits(edit rng: Rng) -> Text {
  List<Text>.filled_by(pick(edit rng, [0, 1, 3, 25]), _ => "{rng.below(10)}").join("")
}

fn random_text(edit rng: Rng) -> Text {
  signs = ["", "+", "-"]
  var text = pick(edit rng, signs.map(sign => "{sign}")) + random_digits(edit rng)
  text.add(["", ".", ".", "/"][rng.below(4)] + random_digits(edit rng))
  text.add(["e", "E"][rng.below(2)] + signs[rng.below(3)] + "0".repeat(rng.below(2) * 30))
  text.add_int(pick(edit rng, [0, 300, 9990, Int.max_value() - 20]) + rng.below(20))
  if rng.below(4) == 0 {
    text.insert(rng.below(text.size + 1), pick(edit rng, marks + ["_", "\u{661}"]))
  }

  text
}

test "so does a long one, whose exponent may be padded or near its limit" (seed: u64) {
  var rng = random.new(seed)
  for _ in 0..10 { expect_written_value(random_text(edit rng)) }
}
