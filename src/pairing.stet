// Decides which fish each measurement belongs to. Events are named by their position in the list.
import ./capture { Event }
import ./devices { Kind }
import ./tags { Tag }

// One time that a fish was at the bench. `scan` is its first scan there.
pub data Handling { tag: Tag, tank: Text?, scan: Size, weight: Size? = none, length: Size? = none }

pub table Reason  | message: Str {
  no_scan         | "no fish was scanned"
  several_scans   | "more than one fish was scanned"
  damage          | "a line before it is damaged"
  missed_scan     | "may be of a fish that wasn't scanned"
  length_was_owed | "the fish before had no length yet"
}

// A measurement that's given to no fish. The scanned fish that it may belong to are those of the
// handlings in `candidates_from..candidates_to`.
pub data Uncertain {
  measurement: Size,
  tank: Text?,
  reason: Reason,
  candidates_from: Size,
  candidates_to: Size,
}

pub data Pairing { handlings: List<Handling> = [], uncertain: List<Uncertain> = [] }

// How far a turn has come through the steps: scan, weigh, measure.
type Progress = scanned | weighed | finished

// A run of scans and the measurements that follow it. A turn that goes well has one fish.
type Turn {
  first_handling: Size,

  // If the turn before ended on a weight, this is that turn's first handling.
  length_owed_from: Size? = none,
  fish: Set<Tag> = Set(),
  has_damage: Bool = false,
  progress: Progress = :scanned,
}

// Returns why the next measurement can't be given to this turn's fish, or none if it can.
fn Turn.doubt(self, kind: Kind) -> Reason? {
  if @has_damage { return :damage }
  if @fish.size == 0 { return :no_scan }
  if @fish.size > 1 { return :several_scans }
  match (@progress, kind) {
    (:scanned, :weight) | (:weighed, :length) => none
    (:scanned, :length) => if @length_owed_from is none { none } else { :length_was_owed }
    (:weighed, :weight) | (:finished, _) => :missed_scan
  }
}

fn Turn.first_candidate(self, kind: Kind) -> Size {
  if kind == :length and @progress == :scanned and @length_owed_from is some(earlier) {
    earlier
  } else {
    @first_handling
  }
}

// Returns the turn that follows this one's last measurement.
fn Turn.next(self, last: Kind, first_handling: Size) -> Turn {
  Turn { first_handling, length_owed_from: if last == :weight { @first_handling } else { none } }
}

// If the event before `position` is a measurement, returns its kind.
fn just_measured(events: [Event], position: Size) -> Kind? {
  if events.get(position - 1) is some(:measurement(measurement)) { measurement.kind } else { none }
}

pub fn pair(events: [Event]) -> Pairing {
  var handlings = List<Handling>(), uncertain = List<Uncertain>()
  var tank: Text? = none
  var turn = Turn { first_handling: 0 }
  for position, event in events {
    match event {
      :scan(scan) => {
        // A double scan doesn't begin a turn, or it would take the weight of a fish that's missed.
        if just_measured(events, position) is some(last) and not turn.fish.has(scan.tag) {
          turn = turn.next(last, handlings.size)
        }

        if turn.fish.add(scan.tag) {
          handlings.push(Handling { tag: scan.tag, tank, scan: position })
        }
      }
      :damage => {
        if just_measured(events, position) is some(last) { turn = turn.next(last, handlings.size) }
        turn.has_damage = true
      }
      :measurement(measurement) => {
        kind = measurement.kind
        if turn.doubt(kind) is some(reason) {
          uncertain.push(Uncertain {
            measurement: position,
            tank,
            reason,
            candidates_from: turn.first_candidate(kind),
            candidates_to: handlings.size,
          })
        } else {
          match kind {
            :weight => handlings[turn.first_handling].weight = position
            :length => handlings[turn.first_handling].length = position
          }
        }

        turn.progress = if turn.progress == :scanned and kind == :weight {
          :weighed
        } else {
          :finished
        }
      }
      :tank_change(name) => {
        tank = name
        turn = Turn { first_handling: handlings.size }
      }
      :pause => turn = Turn { first_handling: handlings.size }
    }
  }

  Pairing { handlings, uncertain }
}
