// What the claims about one line and about the pairing add up to, for a whole capture file. The
// program doesn't call any of this.
import ./capture { Capture, Event, line_of, says_tank }
import ./pairing { Handling }

// Whether the event at `cut` comes after those of the earlier lines, and before the later lines'.
spec fn stands_for_line(events: [Event], cut: Int, line: Int) -> Bool {
  every position, event in events {
    if line_of(event) is some(number) {
      if position < cut { number < line } else { number > line }
    }
  }
}

spec fn changes_tank_at(events: [Event], line: Int) -> Bool {
  any cut, event in events {
    event is :tank_change(_) and stands_for_line(events, cut, line)
  }
}

// Reads the lines in turn, as main does.
pub fn events_of(lines: [List<u8>], max_pause: Duration) -> List<Event> {
  claim every index, line in lines {
    if says_tank(line) { changes_tank_at(result, index + 1) }
  }

  var input = Capture(max_pause)
  for done, line in lines {
    invariant input.line == done
    invariant every event in input.events {
      if line_of(event) is some(number) { number <= done }
    }

    invariant every index in 0..done {
      if says_tank(lines[index]) { changes_tank_at(input.events, index + 1) }
    }

    input.add_line(line)
  }

  input.events
}

// A measurement is never paired with a scan across a tank line, whole or damaged.
pub proof fn nothing_is_paired_across_a_tank_line(lines: [List<u8>], max_pause: Duration) {
  spec events = events_of(lines, max_pause)
  claim every handling in pairing.pair(events).handlings {
    every position, event in events {
      if pairing.owns(handling, position) {
        events[handling.scan] is :scan(scan)
          and event is :measurement(measurement)
          and every index, line in lines {
            if says_tank(line) { (scan.line <= index) == (measurement.line <= index) }
          }
      }
    }
  }
}
