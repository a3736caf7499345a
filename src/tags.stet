// A fish's identity: an ISO 11784 tag, which is a maker's or country's code and a 38-bit serial.
//
// Readers convert the two parts separately, so 985.121002345678 in decimal is 3D9.1C2C4D44CE in
// hexadecimal. The number of digits says which spelling it is, since a hexadecimal tag may have no
// letters in it.

pub type Code = Int where 0 <= it <= 999
pub type Serial = Int where 0 <= it < 1 << 38

pub data Tag { code: Code, serial: Serial }

pub Tag is Ordered

const code_digits = 3

pub table Spelling | radix: Int | serial_digits: Int {
  decimal          | 10         | 12
  hex              | 16         | 10
}

// Whether `text` is the tag's two numbers in that base, with a serial of that many digits.
spec fn spells(text: [u8], tag: Tag, radix: Int, digits: Int) -> Bool {
  2 <= radix <= 36
    and digits >= 0
    and (text.size == 3 + digits or (text.size == 4 + digits and text[3] is '.' | ' ' | '_'))
    and text[..3].parse_digits(radix) == some(tag.code)
    and text[text.size - digits..].parse_digits(radix) == some(tag.serial)
}

// Reads a tag in either spelling. A dot, a space or an underscore may follow the code.
pub fn parse(text: [u8]) -> Tag? {
  // Each spelling of a tag gives that tag, and nothing else does.
  claim every tag: Tag {
    (result == some(tag)) == (spells(text, tag, 10, 12) or spells(text, tag, 16, 10))
  }

  if text.size <= code_digits { return none }
  has_separator = text[code_digits] is '.' | ' ' | '_'
  serial = text[if has_separator { code_digits + 1 } else { code_digits }..]
  spelling = try Spelling.all.first_where(each => each.serial_digits == serial.size)
  Tag {
    code: try Code.of(try text[..code_digits].parse_digits(spelling.radix)),
    serial: try Serial.of(try serial.parse_digits(spelling.radix)),
  }
}

pub fn Tag.spell(self, spelling: Spelling) -> Text {
  code = @code.to_radix(spelling.radix, code_digits)
  serial = @serial.to_radix(spelling.radix, spelling.serial_digits)
  "{code}.{serial}".upper_ascii()
}
