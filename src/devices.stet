// Tells the tag reader's, the scale's and the measuring board's lines apart by their shape.
import ./tags { Tag }

pub table Kind | unit: Str {
  weight       | "g"
  length       | "mm"
}

// A number of grams or millimeters.
pub type Amount = Decimal(3)

pub type Message =
  | tag(Tag)
  | reading(Kind, Amount)
  | idle  // The scale hasn't settled, or the device has no fish on it.

// A unit is 10 to its exponent grams or millimeters. They're tried in order, so kg comes before g.
table Unit | kind: Kind | exponent: Int {
  kg       | :weight    | 3
  g        | :weight    | 0
  mm       | :length    | 0
  cm       | :length    | 1
}

// Whether the text doesn't have this letter in either case.
pub spec fn lacks(text: [u8], letter: u8) -> Bool {
  every c in text { c.lower_ascii() != letter }
}

// Returns none if no device prints such a line.
pub fn recognize(text: Str) -> Message? {
  // A tank line is never taken for a device's: a tag has no T, and a reading has no A.
  claim if result is not none { lacks(text, 't') or lacks(text, 'a') }

  if tags.parse(text) is some(tag) { return :tag(tag) }
  if text.strip_prefix("ST,") is some(rest) { return scale_report(rest) }
  if text.strip_prefix("US,") is some(rest) { return scale_report(rest).map(_ => Message.idle) }
  reading(text)
}

// Reads what follows a scale's status, which may say that the weight is gross or net.
fn scale_report(text: Str) -> Message? {
  claim if result is not none { lacks(text, 'a') }

  message = try reading(text.strip_prefix("GS,") else text.strip_prefix("NT,") else text)
  if message is :reading(:length, _) { none } else { message }
}

// Reads a number and its unit. Scales pad the number, so there may be spaces after its sign.
fn reading(text: Str) -> Message? {
  claim if result is not none { lacks(text, 'a') }

  lower = text.lower_ascii()
  unit = try Unit.all.first_where(each => lower.ends_with(each.name))
  signed = lower.trim_suffix(unit.name).trim()
  digits = (signed.strip_prefix("+") else signed.strip_prefix("-") else signed).trim()
  amount = try parse_amount(digits, unit)
  if amount == 0 or signed.starts_with("-") { :idle } else { :reading(unit.kind, amount) }
}

// Never rounds, so a number that's finer than an Amount is refused.
fn parse_amount(digits: Str, unit: Unit) -> Amount? {
  if not digits.bytes.all(c => c.is_digit() or c == '.') { return none }
  Amount.read("{digits}e{unit.exponent}")
}
