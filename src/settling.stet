// Carries out the decisions on a capture that has been paired.
part records, weighings, settling_terms

import time
import ./capture { Event }
import ./decisions { Decision, Decisions, Place, Verdict }
import ./naming
import ./pairing { Handling, Pairing, date_at, is_reading, mentions, owns, tank_at }
import ./tags { Tag }

pub table Fault  | message: Str {
  unreadable     | "expected a time, a weight or a length, = and then a tag or discard"
  no_measurement | "no measurement with that time and amount is left for it to name"
  never_scanned  | "its tag is scanned nowhere in the capture"
  another_fish   | "another fish has that weighing"
  already_has    | "its record already has a measurement of that kind"
}

pub data Mistake { place: Place, fault: Fault }
pub data WrongDecisions { mistakes: List<Mistake> }

// A measurement that a decision named, and the tank that it was made in.
pub data Settled { measurement: Size, tank: Text?, verdict: Verdict }

// The records that decisions started come last.
pub data Settlement { pairing: Pairing, settled: List<Settled> }

// Fails with every wrong decision, in the order of their files and lines.
pub fn settle(events: [Event], paired: Pairing, decisions: Decisions) -> Settlement {
  proved require every handling in paired.handlings { is_proper(events, handling) }
  proved require every position, event in events {
    if event is :measurement(_) { mentions(paired, position) == 1 }
  }

  // Each measurement is in one record, on the uncertain list, among the reprints or discarded.
  claim if succeeds {
    every position, event in events {
      if event is :measurement(_) {
        mentions(result.pairing, position) + discards(result.settled, position) == 1
      }
    }
  }

  // A weighing belongs to at most one fish, whichever of its lines they have.
  claim if succeeds {
    every one in result.pairing.handlings {
      every other in result.pairing.handlings {
        if one.weight is some(first) and other.weight is some(last) {
          if share_a_weighing(events, paired.reprints, first, last) { one.tag == other.tag }
        }
      }
    }
  }

  // Every record stays, and so does each measurement that isn't settled.
  claim if succeeds {
    result.pairing.handlings.size >= paired.handlings.size and every i, before in paired.handlings {
      is_same_record(before, result.pairing.handlings[i]) and every position: Int {
        if not is_settled(result.settled, position) {
          owns(result.pairing.handlings[i], position) == owns(before, position)
        }
      }
    }
  }

  // The uncertain list loses just what's settled, and the rest keep their reasons and candidates.
  claim if succeeds {
    result.pairing.scans == paired.scans
      and result.pairing.uncertain
        == paired.uncertain.filter(entry => not is_settled(result.settled, entry.measurement))
  }

  // A reprint that isn't settled still counts as part of its weighing.
  claim if succeeds {
    result.pairing.reprints
      == paired.reprints.filter(position => not is_settled(result.settled, position))
  }

  // Nothing is settled without a decision that names it.
  claim if succeeds {
    every entry in result.settled {
      any decision in decisions.readable { carries_out(events, entry, decision) }
    }
  }

  // No decision is passed over.
  claim if succeeds {
    decisions.unreadable_lines.is_empty()
      and result.settled.size == decisions.readable.size
      and every decision in decisions.readable {
        any entry in result.settled { carries_out(events, entry, decision) }
      }
  }

  // A measurement goes to the fish that it's given to, and is listed with its own tank.
  claim if succeeds {
    every entry in result.settled {
      entry.tank == tank_at(events, entry.measurement)
        and if entry.verdict is :give(tag) {
          is_given(events, result.pairing.handlings, entry.measurement, tag)
        }
    }
  }

  // Not even a decision pairs a measurement with a scan across a tank change.
  claim if succeeds {
    every handling in result.pairing.handlings { is_proper(events, handling) }
  }

  found = naming.name_measurements(events, paired, decisions.readable)
  var mistakes = decisions.unreadable_lines.map(place => Mistake { place, fault: :unreadable })
  mistakes += found.unmatched.map(each => Mistake { place: each.place, fault: :no_measurement })

  scanned = Set.of(paired.handlings.map(handling => handling.tag))
  var records = Records(events, paired.handlings.map(handling => without(handling, found.named)))
  var weighings = Weighings(events, paired.reprints, records.handlings)
  var settled = List<Settled>()
  var tank: Text? = none
  for position, event in events {
    invariant records.events == events and tank == tank_at(events, position)
    invariant if mistakes.is_empty() {
      decisions.unreadable_lines.is_empty() and found.unmatched.is_empty()
    }

    invariant every entry in settled {
      entry.measurement < position
        and entry.tank == tank_at(events, entry.measurement)
        and found.named.get(entry.measurement)?.verdict == some(entry.verdict)
    }

    invariant every at, _ in found.named {
      if at < position { is_settled(settled, at) }
    }

    invariant settled.size == found.named.keys().count(at => at < position)
    invariant records.handlings.size >= paired.handlings.size
    invariant every i, before in paired.handlings {
      is_same_record(before, records.handlings[i]) and every at: Size {
        if not found.named.has(at) { owns(records.handlings[i], at) == owns(before, at) }
      }
    }

    invariant if mistakes.is_empty() {
      every at: Size {
        count_records_with(records.handlings, at) + discards(settled, at)
          == if not found.named.has(at) {
            count_records_with(paired.handlings, at)
          } else if at < position {
            1
          } else {
            0
          }
      }
    }

    invariant if mistakes.is_empty() {
      every entry in settled {
        if entry.verdict is :give(tag) {
          is_given(events, records.handlings, entry.measurement, tag)
        }
      }
    }

    invariant are_first_lines(events, paired.reprints, weighings.first_lines)
    invariant weighings.agree_with(records.handlings)

    if event is :tank_change(name) { tank = name }
    decision = found.named.get(position) else continue
    settled.push(Settled { measurement: position, tank, verdict: decision.verdict })
    :give(tag) = decision.verdict else continue
    is_another_fishs = event.as_measurement().kind == :weight and not weighings.give(tag, position)
    if not scanned.has(tag) {
      mistakes.push(Mistake { place: decision.place, fault: :never_scanned })
    } else if is_another_fishs {
      mistakes.push(Mistake { place: decision.place, fault: :another_fish })
    } else if not records.give(tag, tank, position) {
      mistakes.push(Mistake { place: decision.place, fault: :already_has })
    }
  }

  if not mistakes.is_empty() {
    fail WrongDecisions { mistakes: mistakes.sorted_by(mistake => mistake.place) }
  }

  uncertain = paired.uncertain.filter(entry => not found.named.has(entry.measurement))
  reprints = paired.reprints.filter(position => not found.named.has(position))
  Settlement {
    pairing: Pairing {
      handlings: take records.handlings,
      uncertain,
      reprints,
      scans: paired.scans,
    },
    settled,
  }
}

fn without(handling: Handling, named: Map<Size, Decision>) -> Handling {
  Handling {
    ..handling,
    weight: if handling.weight is some(at) and named.has(at) { none } else { handling.weight },
    length: if handling.length is some(at) and named.has(at) { none } else { handling.length },
  }
}
