// Reads the file in which the owner says what becomes of a measurement.
import ./capture { Measurement }
import ./devices { Amount, Kind }
import ./tags { Spelling, Tag }

// What a decision knows a measurement by. Several measurements may have the same one.
pub data Reading { at: Moment, kind: Kind, amount: Amount }

pub fn reading_of(measurement: Measurement) -> Reading {
  Reading { at: measurement.at, kind: measurement.kind, amount: measurement.amount }
}

pub type Verdict = give(Tag) | discard

pub fn Verdict.spell(self, spelling: Spelling) -> Text {
  match self {
    :give(tag) => tag.spell(spelling)
    :discard => "discard"
  }
}

pub data Decision { line: Int, reading: Reading, verdict: Verdict }

pub type Decisions {
  pub readonly readable: List<Decision> = [],
  pub readonly unreadable_lines: List<Int> = [],
  line: Int = 0,
}

pub fn Decisions.new() -> Decisions { Decisions {} }

pub fn Decisions.add_line(edit self, line: [u8]) {
  @line += 1

  // As in a capture, this is two lines run together. A comment mustn't swallow the second.
  if line.trim().has('\r') { return @unreadable_lines.push(@line) }
  text = line.cut('#').0.trim()
  if text.is_empty() { return }
  match parse(text, @line) {
    some(decision) => @readable.push(decision)
    none => @unreadable_lines.push(@line)
  }
}

fn parse(text: [u8], line: Int) -> Decision? {
  (some(at), body) = capture.split_time(text) else return none
  (measured, some(choice)) = (try body.utf8()).cut('=') else return none
  some(:reading(kind, amount)) = devices.recognize(measured.trim()) else return none
  Decision { line, reading: Reading { at, kind, amount }, verdict: try verdict_of(choice.trim()) }
}

fn verdict_of(text: Str) -> Verdict? {
  if text == "discard" { :discard } else { :give(try tags.parse(text)) }
}
