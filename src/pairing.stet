// Decides which fish each measurement belongs to. Events are named by their position in the list.
part turn, pairing_terms, pairing_invariants, pairing_lemmas

import time
import ./capture { Event, Measurement, Scan }
import ./devices { Amount, Kind }
import ./tags { Tag }

// One time that a fish was at the bench. `start` is its first scan there. In a record that a
// decision starts, it's the measurement that had no scan to go with.
pub data Handling { tag: Tag, tank: Text?, start: Size, weight: Size? = none, length: Size? = none }

pub table Reason  | message: Str {
  no_scan         | "no fish was scanned"
  several_scans   | "more than one fish was scanned"
  damage          | "a line before it is damaged"
  missed_scan     | "may be of a fish that wasn't scanned"
  length_was_owed | "the fish before had no length yet"
  still_on_scale  | "the fish before may still be on the scale"
  still_on_board  | "the fish before may still be on the board"
}

// A measurement that's given to no fish. The scanned fish that it may belong to are those of the
// pairing's scans in `candidates_from..candidates_to`.
pub data Uncertain {
  measurement: Size,
  tank: Text?,
  reason: Reason,
  candidates_from: Size,
  candidates_to: Size,
}

// A reprint counts as part of the weighing before it, and is only kept for a decision to name.
pub data Pairing {
  handlings: List<Handling> = [],
  uncertain: List<Uncertain> = [],
  reprints: List<Size> = [],
  scans: List<Scan> = [],  // Each fish's first in each turn, whether or not it started a record.
}

// If the event before `position` is a measurement, returns it.
fn just_measured(events: [Event], position: Size) -> Measurement? {
  if events.get(position - 1) is some(:measurement(measurement)) { measurement } else { none }
}

pub fn pair(events: [Event]) -> Pairing {
  // Each measurement goes to one fish, on the uncertain list or among the reprints, and just once.
  claim every position, event in events {
    if event is :measurement(_) { mentions(result, position) == 1 }
  }

  // Every reprint is counted with its weighing, and nothing else is.
  claim every position in 0..events.size {
    result.reprints.has(position) == reprints_weight(events, position)
  }

  // A fish only gets a weight or a length that followed its scan with no other fish in play.
  claim every handling in result.handlings { was_measured_alone(events, handling, events.size) }

  // Nothing is paired across a tank change or a pause.
  claim every handling in result.handlings {
    every gap, event in events {
      if event is :tank_change(_) | :pause and gap > handling.start {
        every later in gap..events.size { not owns(handling, later) }
      }
    }
  }

  // A fish never gets a weight if another was scanned, or may have been, since the last
  // measurement, tank change or pause.
  claim every handling in result.handlings {
    if handling.weight is some(weight) {
      every rival in 0..weight {
        if has_only_scans(events, rival, weight) { is_scan_of(events[rival], handling.tag) }
      }
    }
  }

  // A weight that only repeats one which may still be on the scale goes to no fish. Unless it's a
  // reprint, nor does any later measurement go to a record that began before it.
  claim every handling in result.handlings {
    every repeat in handling.start..events.size {
      if repeats_weight(events, repeat) {
        not owns(handling, repeat)
          and (reprints_weight(events, repeat)
            or every later in repeat..events.size { not owns(handling, later) })
      }
    }
  }

  // No fish gets a length that only repeats the one before it, whichever were scanned in between.
  claim every handling in result.handlings {
    if handling.length is some(length) { not repeats_length(events, length) }
  }

  // Scanning a fish that may still be in hand can't get it a second weight or length, whatever
  // lines were damaged. That includes the last fish to be scanned, until a tank change or a pause.
  claim every handling in result.handlings {
    if may_be_in_hand(events, handling.tag, handling.start) { is_unmeasured(handling) }
  }

  // If a length is the next measurement after a weight, it goes to the record with that weighing or
  // to none, whichever fish were scanned in between.
  claim every handling in result.handlings {
    if handling.length is some(length) {
      every weight in 0..length {
        if is_reading(events[weight], :weight) and has_only_scans(events, weight + 1, length) {
          handling.weight is some(first)
            and is_one_weighing(events, handling.tag, first, weight + 1)
        }
      }
    }
  }

  // Scanning, weighing and measuring in the usual way leaves nothing uncertain, unless the weight
  // is such a repeat.
  claim every entry in result.uncertain {
    every start: Int { not is_usual_step(events, start, entry.measurement) }
  }

  // A fish that's handled in the usual way gets a record with both numbers, and no other record,
  // with that same exception. It may have any number of reprints.
  claim every start: Int, weight: Int, length: Int {
    if is_usual(events, start, weight, length) and not repeats_weight(events, weight) {
      has_one_record(result.handlings, start, weight, length)
    }
  } by {
    usual_gets_one_record(events, result, start, weight, length)
  }

  // The records are in the order of their scans, and a fish has only one for as long as nothing
  // comes but its own scans and measurements.
  claim are_separate(events, result.handlings)

  // Scanning a fish that may still be in hand starts no second record on one date, whatever lines
  // were damaged.
  claim splits_no_handling(events, result.handlings)

  // A record has the tank of its scan, and an uncertain measurement has its own.
  claim every handling in result.handlings { handling.tank == tank_at(events, handling.start) }
  claim every entry in result.uncertain { is_listed_truly(events, entry) }

  var handlings = List<Handling>(), uncertain = List<Uncertain>(), reprints = List<Size>()
  var scans = List<Scan>(), tank: Text? = none
  var turn = Turn { first_scan: 0 }
  for position, event in events {
    // The results so far keep the rules.
    invariant accounts_for_measurements(
      events,
      Pairing { handlings, uncertain, reprints },
      position,
    )
    invariant every handling in handlings { is_rightly_recorded(events, handling, position) }
    invariant every entry in uncertain { is_rightly_doubted(events, entry) }
    invariant are_separate(events, handlings) and splits_no_handling(events, handlings)

    // The tank and the turn are true to the events.
    invariant tank == tank_at(events, position)
    invariant turn.knows_weights(events, position)
    invariant turn.knows_fish_in_hand(events, position)
    invariant turn.knows_empty_bench(events, position)

    // The turn is true to the records. The first of these keeps the index below in range, and
    // whole_capture.stet's lemmas aren't proved if it's inside a term.
    invariant if turn.fish.size > 0 and not turn.has_damage { handlings.size > 0 }
    invariant turn.fills_last_record(events, handlings, position)
    invariant turn.knows_record_dates(events, handlings)
    invariant turn.keeps_its_fish(events, handlings, position)

    // A usual handling meets no doubt.
    invariant turn.follows_usual_scan(events, handlings, position)
    invariant turn.follows_usual_weighing(events, position)

    match event {
      :scan(scan) => {
        kind = turn.kind_of(scan)

        // A double scan doesn't begin a turn, or it would take the weight of a fish that's missed.
        if kind == :new_fish and just_measured(events, position) is some(last) {
          turn = turn.next(last, scans.size)
        }

        if kind.is_first_in_turn { scans.push(scan) }
        if kind.starts_record {
          handlings.push(Handling { tag: scan.tag, tank, start: position })
        }

        turn.add_scan(scan, kind)
      }
      :damage => {
        if just_measured(events, position) is some(last) { turn = turn.next(last, scans.size) }
        turn.add_damage()
      }
      // It stays among the events, so that the next fish's scan still follows a measurement.
      :measurement(measurement) if turn.is_reprint(measurement) => reprints.push(position)
      :measurement(measurement) => {
        if turn.doubt(measurement) is some(reason) {
          uncertain.push(Uncertain {
            measurement: position,
            tank,
            reason,
            candidates_from: turn.first_candidate(measurement),
            candidates_to: scans.size,
          })
        } else {
          match measurement.kind {
            :weight => handlings[handlings.size - 1].weight = position
            :length => handlings[handlings.size - 1].length = position
          }
        }

        turn.add_measurement(measurement)
      }
      :tank_change(name) => {
        tank = name
        turn = Turn { first_scan: scans.size }
      }
      :pause => turn = Turn { first_scan: scans.size }
    }
  }

  Pairing { handlings, uncertain, reprints, scans }
}
