// What the claims about one line and about the pairing add up to, for a whole capture file. The
// program doesn't call any of this.
import ./capture { Capture, Event, event_of, is_skipped, line_of, says_tank }
import ./decisions { Decisions }
import ./pairing { Handling }
import ./settling

// Whether the event at `cut` comes after those of the earlier lines, and before the later lines'.
spec fn stands_for_line(events: [Event], cut: Int, line: Int) -> Bool {
  every position, event in events {
    if line_of(event) is some(number) {
      if position < cut { number < line } else { number > line }
    }
  }
}

spec fn changes_tank_at(events: [Event], line: Int) -> Bool {
  any cut, event in events {
    event is :tank_change(_) and stands_for_line(events, cut, line)
  }
}

spec fn is_interrupted_at(events: [Event], line: Int) -> Bool {
  any cut, event in events {
    event is :tank_change(_) | :damage and stands_for_line(events, cut, line)
  }
}

spec fn is_in_line_order(events: [Event]) -> Bool {
  every j, later in events {
    every i in 0..j {
      if line_of(events[i]) is some(a) and line_of(later) is some(b) { a < b }
    }
  }
}

// A copy of main's reading loop, except that it doesn't drop byte-order marks.
pub fn events_of(lines: [List<u8>], max_pause: Duration) -> List<Event> {
  claim every index, line in lines {
    if says_tank(line) { changes_tank_at(result, index + 1) }
  }

  // The scans and the measurements are those of the lines, each once and in order.
  claim is_in_line_order(result)
  claim every index, line in lines {
    if event_of(line, index + 1) is some(event) { result.has(event) }
  }

  claim every event in result {
    if line_of(event) is some(number) {
      1 <= number <= lines.size and event_of(lines[number - 1], number) == some(event)
    }
  }

  claim every index, line in lines {
    if event_of(line, index + 1) is none and not is_skipped(line) {
      is_interrupted_at(result, index + 1)
    }
  }

  var input = Capture(max_pause)
  for done, line in lines {
    invariant input.line == done
    invariant is_in_line_order(input.events)
    invariant every event in input.events {
      if line_of(event) is some(number) {
        1 <= number <= done and event_of(lines[number - 1], number) == some(event)
      }
    }

    invariant every index in 0..done {
      if says_tank(lines[index]) { changes_tank_at(input.events, index + 1) }
    }

    invariant every index in 0..done {
      if event_of(lines[index], index + 1) is none and not is_skipped(lines[index]) {
        is_interrupted_at(input.events, index + 1)
      }
    }

    input.add_line(line)
  }

  input.events
}

// A measurement is never paired with a scan across a tank line, whole or damaged.
pub proof fn nothing_is_paired_across_a_tank_line(lines: [List<u8>], max_pause: Duration) {
  spec events = events_of(lines, max_pause)
  claim every handling in pairing.pair(events).handlings {
    every position, event in events {
      if pairing.owns(handling, position) {
        events[handling.start] is :scan(scan)
          and event is :measurement(measurement)
          and every index, line in lines {
            if says_tank(line) { (scan.line <= index) == (measurement.line <= index) }
          }
      }
    }
  }
}

// That holds after any decisions too, whichever side of the measurement its record starts on.
pub fn settled_records(
  lines: [List<u8>],
  max_pause: Duration,
  decisions: Decisions,
) -> List<Handling> {
  spec all = events_of(lines, max_pause)
  claim if succeeds {
    every handling in result {
      every position, event in all {
        if pairing.owns(handling, position) and all[handling.start] is :scan(scan) {
          event is :measurement(measurement) and every index, line in lines {
            if says_tank(line) { (scan.line <= index) == (measurement.line <= index) }
          }
        }
      }
    }
  }

  events = events_of(lines, max_pause)
  settling.settle(events, pairing.pair(events), decisions).pairing.handlings
}

// Only a decision pairs it across a line that couldn't be read, which may be a tank line that has
// lost its word. Otherwise the lines between it and its scan are scans, measurements or skipped.
pub proof fn nothing_is_paired_across_an_unread_line(lines: [List<u8>], max_pause: Duration) {
  spec events = events_of(lines, max_pause)
  claim every handling in pairing.pair(events).handlings {
    every position, event in events {
      if pairing.owns(handling, position) {
        events[handling.start] is :scan(scan)
          and event is :measurement(measurement)
          and every index, line in lines {
            if scan.line <= index < measurement.line {
              event_of(line, index + 1) is not none or is_skipped(line)
            }
          }
      }
    }
  }
}
