// Turns the lines of a capture file into the events that happened at the bench.
part capture_terms

import time
import ./devices { Amount, Kind, Message }
import ./tags { Tag }

// Times are the capture's wall clock, which has no zone, and are kept as if it were UTC.
pub data Scan { line: Int, at: Moment, tag: Tag }
pub data Measurement { line: Int, at: Moment, kind: Kind, amount: Amount }

pub type Event =
  | scan(Scan)
  | measurement(Measurement)
  | tank_change(Text?)  // The name is none if it couldn't be read.
  | pause               // The bench was quiet for too long for a fish to be in hand still.
  | damage              // Something is missing here, and it may have been any fish's scan.

// Where and when a scan or a measurement came.
pub data Stamp { line: Int, at: Moment }

// These two are for a position that the pairing gave as a record's start or as a measurement's.
pub fn Event.stamp(self) -> Stamp {
  match self {
    :scan(scan) => Stamp { line: scan.line, at: scan.at }
    :measurement(measurement) => Stamp { line: measurement.line, at: measurement.at }
    :tank_change(_) | :pause | :damage => panic("the event is a scan or a measurement")
  }
}

pub fn Event.as_measurement(self) -> Measurement {
  :measurement(measurement) = self else panic("the event is a measurement")
  measurement
}

pub table Fault   | message: Str {
  no_time         | "expected a time, such as 2027-01-07 08:14:03"
  unrecognized    | "expected a tag, a weight, a length or TANK and a name"
  run_together    | "two lines have run together"
  clock_went_back | "its time is earlier than the one before"
}

pub data Problem { line: Int, fault: Fault }

// How the clock came to its latest time. A pause holds its event's position.
type ClockStep = steady | went_back | paused(Size)

pub type Capture {
  max_pause: Duration,
  pub readonly events: List<Event> = [],
  pub readonly problems: List<Problem> = [],
  pub readonly line: Int = 0,
  last_activity: Moment? = none,

  // A tank change resets these two, since it clears the bench whatever the time is.
  has_untimed_damage: Bool = false,  // since the last activity
  last_step: ClockStep = :steady,
}
  claim if @last_step is :paused(position) { @events.get(position) is some(:pause) }

pub fn Capture.new(max_pause: Duration) -> Capture { Capture { max_pause } }

pub fn Capture.add_line(edit self, line: [u8]) {
  // Lines are numbered in turn. What came before is left as it was, but one pause at most becomes
  // damage, and only if this line is reported for a time that goes back.
  spec first = (old @events).size
  claim @line == old @line + 1 and @events.size >= first
  claim every i, event in old @events {
    if @events[i] != event {
      event is :pause
        and @events[i] is :damage
        and @problems.get((old @problems).size)
          == some(Problem { line: @line, fault: :clock_went_back })
        and every j, other in old @events { j == i or @events[j] == other }
    }
  }

  // A line that reads as a scan or a measurement becomes that event, once, and no other line does.
  claim if event_of(line, @line) is some(event) { @events.size > first and @events.last() == event }
  claim every i in first..@events.size {
    if line_of(@events[i]) is not none {
      i == @events.size - 1 and event_of(line, @line) == some(@events[i])
    }
  }

  // Any other line that isn't skipped is a tank change, or else is damage and is reported.
  claim (old @problems).is_prefix_of(@problems)
  claim if event_of(line, @line) is none and not is_skipped(line) {
    @events.size > first
      and (@events.last() is some(:tank_change(some(_)))
        or (@events.last() is some(:damage) and @problems.last()?.line == some(@line)))
  }

  // However it's damaged, a line that still has the word "tank" is a tank change.
  claim if says_tank(line) {
    (any event in @events[first..] { event is :tank_change(_) })
      and every event in @events[first..] { line_of(event) is none }
  }

  @line += 1
  (stamp, body) = split_time(line.trim())
  if body.is_empty() or is_comment(body) { return }
  if tank_name(body) is some(name) {
    if stamp is some(at) { @advance_clock(at) }
    return @change_tank(name)
  }

  at = stamp else return @add_unreadable(body, :no_time)
  match device_message(body) {
    some(:tag(tag)) => {
      @advance_clock(at)
      @events.push(:scan(Scan { line: @line, at, tag }))
    }
    some(:reading(kind, amount)) => {
      @advance_clock(at)
      @events.push(:measurement(Measurement { line: @line, at, kind, amount }))
    }
    // This isn't activity, or a scale that reports all the time would hide every pause.
    some(:idle) => {}
    none => {
      @advance_clock(at)
      @add_unreadable(body, :unrecognized)
    }
  }
}

fn Capture.change_tank(edit self, name: Text?) {
  @events.push(:tank_change(name))
  @has_untimed_damage = false
  @last_step = :steady
}

fn Capture.add_unreadable(edit self, body: [u8], fault: Fault) {
  // If this was a tank line, the fish after it mustn't be recorded in the tank before.
  if body.lower_ascii().contains("tank") { @change_tank(none) }
  is_run_together = run_on_start(body) is not none or hides_tank_line(body)
  @add_damage(if is_run_together { :run_together } else { fault })

  // A line's time says nothing of when a second line ran on from it.
  @has_untimed_damage = fault == :no_time or is_run_together
}

fn Capture.add_damage(edit self, fault: Fault) {
  @problems.push(Problem { line: @line, fault })
  @events.push(:damage)
}

// When the clock goes back, either of the two times may be wrong. So a silence just before or after
// them may not be real, and counts as damage, which unlike a pause doesn't clear the bench.
fn Capture.advance_clock(edit self, now: Moment) {
  step_before = replace(edit @last_step, :steady)
  if @last_activity is some(before) {
    is_silence = now - before > @max_pause
    if now < before {
      if step_before is :paused(position) { @events[position] = :damage }
      @add_damage(:clock_went_back)
      @last_step = :went_back
    } else if is_silence and step_before is :went_back {
      @events.push(:damage)
    } else if is_silence {
      @last_step = :paused(@events.size)
      @events.push(:pause)

      // A line with no time may have come on either side of the pause.
      if @has_untimed_damage { @events.push(:damage) }
    }
  }

  @last_activity = now
  @has_untimed_damage = false
}

// Returns the time that a line begins with, if it has one, and the rest of the line.
pub fn split_time(line: [u8]) -> (Moment?, [u8]) {
  claim if says_tank(line) { says_tank(result.1) }

  if line.size > 10 and line[10] is ' ' | 'T' and time.Date.parse(line[..10]) is some(date) {
    (clock, rest) = first_word(line[11..])
    if time.TimeOfDay.parse(clock) is some(time_of_day) { return (date.at(time_of_day), rest) }
  }

  (none, line)
}

fn device_message(body: [u8]) -> Message? {
  claim if result is not none {
    every at in 0..body.size { not has_tank_at(body, at) }
  }

  devices.recognize(try body.utf8())
}

fn tank_name(body: [u8]) -> Text? {
  (keyword, rest) = first_word(body)
  if not is_tank_keyword(keyword) or hides_tank_line(body) { return none }
  name = try rest.utf8()
  if name.is_empty() or name.chars.any(c => c.is_unsafe_to_print()) { return none }
  if run_on_start(rest) is none { name } else { none }
}

const comment_marks = ascii_set("# \t")

// A line that directly follows the # was put there on purpose, to leave it out.
fn is_comment(body: [u8]) -> Bool {
  claim if result { not says_tank(body) }

  if not body.starts_with("#") or hides_tank_line(body) { return false }
  start = run_on_start(body) else return true
  body[..start].all(c => comment_marks.has(c))
}

// Returns where another line begins, if the text ends with one. A device may print before a worker
// has ended a line, and a file that's joined to the next may have no final newline.
fn run_on_start(text: [u8]) -> Size? {
  if text.find_last('\r') is some(at) { return at + 1 }
  for start in reverse 0..text.size {
    if split_time(text[start..]) is (some(_), body) {
      if device_message(body) is not none or is_tank_keyword(first_word(body).0) { return start }
      return none
    }
  }

  none
}

// Whether a tank line with no time has run on from a comment or a tank's name. Those are free text,
// so the word only counts in capitals, and joined to what's before it.
fn hides_tank_line(body: [u8]) -> Bool {
  claim if body.starts_with("#") and not result {
    every at: Int { not is_run_on_at(body, at) }
  }

  if not body.starts_with("#") and not is_tank_keyword(first_word(body).0) { return false }
  for at in 1..body.size - 5 {
    is_joined = not comment_marks.has(body[at - 1])
    if is_joined and body[at..].starts_with("TANK") and blanks.has(body[at + 4]) { return true }
  }

  false
}

fn is_tank_keyword(word: [u8]) -> Bool { word.equals_no_case_ascii("tank") }

const blanks = ascii_set(" \t")

fn first_word(text: [u8]) -> ([u8], [u8]) {
  end = text.find_in(blanks) else text.size
  (text[..end], text[end..].trim())
}
