// Converts numbers to and from text and floats.
part of number

// A number prints as "3" or "-7/2", and formats such as JSON write it as that text.
pub Number is Shown, FromText {
  misfit = "must be a number such as 3, 2.5 or -7/2"

  fn text(self) -> Text {
    bottom = @denominator()
    if bottom.to_int() == 1 { "{@numerator()}" } else { "{@numerator()}/{bottom}" }
  }

  fn read(text: Str) -> Number? { Number.parse(text) }
}

// Without a limit, a few characters could stand for a number that fills the memory.
const max_exponent = 9999

const exponent_marks = ascii_set("eE")

// Reads "3", "-2.50", "1.5e-3" or "-7/2", with any number of digits. An exponent can be from -9,999
// to 9,999, and a fraction with a slash can't have one.
pub fn Number.parse(text: Str) -> Number? {
  if text.cut('/') is (top, some(bottom)) {
    return (try parse_whole(top)).over(try parse_whole(bottom))
  }

  mark = text.bytes.find_in(exponent_marks) else return parse_decimal(text)
  exponent = try text[mark + 1..].to_int()
  if not (-max_exponent <= exponent <= max_exponent) { return none }
  decimal = try parse_decimal(text[..mark])
  scale = power_of_ten(exponent.abs())
  if exponent < 0 { decimal.over(scale) } else { decimal.times(scale) }
}

fn parse_decimal(text: Str) -> Number? {
  (whole, some(places)) = text.cut('.') else return parse_whole(text)
  if not places.bytes.all(byte => byte.is_digit()) { return none }
  (try parse_whole(whole + places)).over(power_of_ten(places.size))
}

fn power_of_ten(exponent: Size) -> Number {
  Number.from_integer(Integer.from_int(10).pow(exponent))
}

fn parse_whole(text: Str) -> Number? { Number.from_integer(try parse_integer(text)) }

fn parse_integer(text: Str) -> Integer? { Integer.parse_decimal(text, max_digits: text.size) }

// Returns the float's exact value, or none for an infinity or NaN. The float 0.1 is a little more
// than a tenth, so use `parse` for a number that was written in decimal.
pub fn Number.from_float(float: F64) -> Number? {
  if not float.is_finite() { return none }

  // Doubling is exact, and any float is whole after at most 1,074 doublings. The last one makes it
  // odd, so the fraction is in lowest terms.
  var scaled = float, doublings = 0
  for _ in 0..1074 {
    if scaled == scaled.floor() { break }
    scaled *= 2.0
    doublings += 1
  }

  top = Integer.from_float(scaled) else panic("a float that isn't whole is too small to overflow")
  packed(top, Integer.from_int(1).shl(doublings))
}

// Returns the nearest float, or none if the number is too large for one.
pub fn Number.to_float(self) -> F64? { @numerator().divide_to_float(@denominator()) }

// Returns none unless the number is whole and fits in an Int.
pub fn Number.to_int(self) -> Int? {
  claim if result is some(whole) { @value().top == whole and @value().bottom == 1 }

  if @denominator().to_int() == 1 { @numerator().to_int() } else { none }
}
