// The terms that the claims about a capture are written in. None of this runs.
part of capture

spec fn has_tank_at(text: [u8], at: Int) -> Bool {
  0 <= at <= text.size - 4
    and text[at] is 't' | 'T'
    and text[at + 1] is 'a' | 'A'
    and text[at + 2] is 'n' | 'N'
    and text[at + 3] is 'k' | 'K'
}

// Whether the word is in capitals, straight after other text, and has a name after it.
spec fn is_run_on_at(text: [u8], at: Int) -> Bool {
  0 < at < text.size - 5
    and not text[at - 1].is_space()
    and text[at - 1] != '#'
    and text[at] == 'T'
    and text[at + 1] == 'A'
    and text[at + 2] == 'N'
    and text[at + 3] == 'K'
    and text[at + 4] is ' ' | '\t'
    and any i in at + 5..text.size { not text[i].is_space() }
}

// Whether the word is anywhere in the text, and isn't just part of a comment: it has no # before
// it, or it has run on from the comment's end.
pub spec fn says_tank(text: [u8]) -> Bool {
  any at in 0..text.size {
    has_tank_at(text, at) and (is_run_on_at(text, at) or every i in 0..at { text[i] != '#' })
  }
}

pub spec fn line_of(event: Event) -> Int? {
  match event {
    :scan(scan) => scan.line
    :measurement(measurement) => measurement.line
    :tank_change(_) | :pause | :damage => none
  }
}

// The scan or the measurement that a line reads as. The claims leave the reading itself to tests.
pub fn event_of(line: [u8], number: Int) -> Event? {
  (some(at), body) = split_time(line.trim()) else return none
  match try device_message(body) {
    :tag(tag) => :scan(Scan { line: number, at, tag })
    :reading(kind, amount) => :measurement(Measurement { line: number, at, kind, amount })
    :idle => none
  }
}

// Whether a line is empty, a comment, or from an unsettled or empty device.
pub fn is_skipped(line: [u8]) -> Bool {
  (stamp, body) = split_time(line.trim())
  body.is_empty() or is_comment(body) or (stamp is not none and device_message(body) is some(:idle))
}
