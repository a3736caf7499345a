// A short way for tests to write a capture. A script has a letter for each event:
//
//   A to Z   a scan of that fish
//   w        a new weight
//   l        a new length, which has the last weight's number if no length has had that yet
//   r, f     the last weight again, or the script's first weight again
//   m        the last length again
//   |, /     a tank change to T and its position, or one whose name is damaged
//   _        a pause
//   >, <     a pause that ends on the next day, or on the day before
//   ?        damage
//
// The clock only moves for > and <, and by a second for r, f and m, so that a decision can tell
// each from the measurement that it equals.
import time
import ./capture { Event, Measurement, Scan }
import ./devices { Amount }
import ./tags { Tag }

pub const start_time = "2027-01-07 08:00:00"

const first_weight: Amount = 251

pub fn tag_of(letter: u8) -> Tag { Tag { code: 985, serial: letter } }

pub fn letter_of(tag: Tag) -> u8 { u8(tag.serial) }

pub fn script_events(script: Str) -> List<Event> {
  var at = capture.split_time(start_time).0 else panic("that's a time")
  var weight = first_weight - 1, length: Amount = 0
  List.filled_by(script.size, position => {
    (letter, line) = (script[position], position + 1)
    match letter {
      'w' => weight += 1
      'l' => length = if length < weight { weight } else { length + 0.001 }
      'r' | 'f' | 'm' => at += 1s
      '>' => at += 24h
      '<' => at -= 24h
      else => {}
    }

    match letter {
      'A'..='Z' => Event.scan(Scan { line, at, tag: tag_of(letter) })
      'w' | 'r' => :measurement(Measurement { line, at, kind: :weight, amount: weight })
      'f' => :measurement(Measurement { line, at, kind: :weight, amount: first_weight })
      'l' | 'm' => :measurement(Measurement { line, at, kind: :length, amount: length })
      '|' => :tank_change("T{position}")
      '/' => :tank_change(none)
      '_' | '>' | '<' => :pause
      '?' => :damage
      else => panic("the letter is one of those above")
    }
  })
}

// Writes a scan or a measurement as its device would.
pub fn device_line(event: Event) -> Text {
  at = event.stamp().at
  body = match event {
    :scan(scan) => scan.tag.spell(:decimal)
    else => "{event.as_measurement().amount} {event.as_measurement().kind.unit}"
  }

  "{time.date(at)} {time.time_of_day(at)} {body}"
}
