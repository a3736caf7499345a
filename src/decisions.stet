// Reads the files in which the owner says what becomes of a measurement.
import ./capture { Measurement }
import ./devices { Amount, Kind }
import ./tags { Spelling, Tag }

// What a decision knows a measurement by. Several measurements may have the same one.
pub data Reading { at: Moment, kind: Kind, amount: Amount }

pub fn reading_of(measurement: Measurement) -> Reading {
  Reading { at: measurement.at, kind: measurement.kind, amount: measurement.amount }
}

pub type Verdict = give(Tag) | discard

pub fn Verdict.spell(self, spelling: Spelling) -> Text {
  match self {
    :give(tag) => tag.spell(spelling)
    :discard => "discard"
  }
}

// Files are numbered from 0, in the order that they're read, and the lines of each from 1.
pub data Place { file: Size, line: Int }

pub Place is Ordered

pub data Decision { place: Place, reading: Reading, verdict: Verdict }

pub type Decisions {
  pub readonly readable: List<Decision> = [],
  pub readonly unreadable_lines: List<Place> = [],
  place: Place = Place { file: 0, line: 0 },
}

pub fn Decisions.new() -> Decisions { Decisions {} }

// The lines that are added after this are the next file's.
pub fn Decisions.end_file(edit self) { @place = Place { file: @place.file + 1, line: 0 } }

pub fn Decisions.add_line(edit self, line: [u8]) {
  @place.line += 1

  // As in a capture, this is two lines run together. A comment mustn't swallow the second.
  if line.trim().has('\r') { return @unreadable_lines.push(@place) }
  text = line.cut('#').0.trim()
  if text.is_empty() { return }
  match parse(text, @place) {
    some(decision) => @readable.push(decision)
    none => @unreadable_lines.push(@place)
  }
}

fn parse(text: [u8], place: Place) -> Decision? {
  (some(at), body) = capture.split_time(text) else return none
  (measured, some(choice)) = (try body.utf8()).cut('=') else return none
  some(:reading(kind, amount)) = devices.recognize(measured.trim()) else return none
  Decision { place, reading: Reading { at, kind, amount }, verdict: try verdict_of(choice.trim()) }
}

fn verdict_of(text: Str) -> Verdict? {
  if text == "discard" { :discard } else { :give(try tags.parse(text)) }
}
