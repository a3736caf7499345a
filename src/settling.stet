// Carries out the decisions on a capture that has been paired.
part records, weighings, settling_terms

import time
import ./capture { Event }
import ./decisions { Decision, Decisions, Place, Verdict }
import ./naming
import ./pairing { Handling, Pairing, date_at, is_reading, mentions, owns, tank_at }
import ./tags { Tag }

pub table Fault  | message: Str {
  unreadable     | "expected a time, a weight or a length, = and then a tag or discard"
  no_measurement | "no measurement with that time and amount is left for it to name"
  never_scanned  | "its tag is scanned nowhere in the capture"
  another_fish   | "another fish has that weighing"
  already_has    | "its record already has a measurement of that kind"
}

pub data Mistake { place: Place, fault: Fault }
pub data WrongDecisions { mistakes: List<Mistake> }

// A measurement that a decision named, and the tank that it was made in.
pub data Settled { measurement: Size, tank: Text?, verdict: Verdict }

// The records that decisions started come last.
pub data Settlement { pairing: Pairing, settled: List<Settled> }

// Fails with every wrong decision, in the order of their files and lines.
pub fn settle(events: [Event], paired: Pairing, decisions: Decisions) -> Settlement {
  proved require every handling in paired.handlings { is_proper(events, handling) }
  proved require every position, event in events {
    if event is :measurement(_) { mentions(paired, position) == 1 }
  }

  // Each measurement is in one record, on the uncertain list, among the reprints or discarded.
  claim if succeeds {
    every position, event in events {
      if event is :measurement(_) {
        mentions(result.pairing, position) + discards(result.settled, position) == 1
      }
    }
  }

  // A weighing belongs to at most one fish, whichever of its lines they have.
  claim if succeeds {
    every one in result.pairing.handlings {
      every other in result.pairing.handlings {
        if one.weight is some(first) and other.weight is some(last) {
          if share_a_weighing(events, paired.reprints, first, last) { one.tag == other.tag }
        }
      }
    }
  }

  // Every record stays, and so does each measurement that isn't settled.
  claim if succeeds {
    result.pairing.handlings.size >= paired.handlings.size and every i, before in paired.handlings {
      is_same_record(before, result.pairing.handlings[i]) and every position: Int {
        if not is_settled(result.settled, position) {
          owns(result.pairing.handlings[i], position) == owns(before, position)
        }
      }
    }
  }

  // The uncertain list loses just what's settled, and the rest keep their reasons and candidates.
  claim if succeeds {
    result.pairing.scans == paired.scans
      and result.pairing.uncertain
        == paired.uncertain.filter(entry => not is_settled(result.settled, entry.measurement))
  }

  // A reprint that isn't settled still counts as part of its weighing.
  claim if succeeds {
    result.pairing.reprints
      == paired.reprints.filter(position => not is_settled(result.settled, position))
  }

  // Nothing is settled without a decision that names it.
  claim if succeeds {
    every entry in result.settled {
      any decision in decisions.readable { carries_out(events, entry, decision) }
    }
  }

  // No decision is passed over.
  claim if succeeds {
    decisions.unreadable_lines.is_empty()
      and result.settled.size == decisions.readable.size
      and every decision in decisions.readable {
        any entry in result.settled { carries_out(events, entry, decision) }
      }
  }

  // A measurement goes to the fish that it's given to, and is listed with its own tank.
  claim if succeeds {
    every entry in result.settled {
      entry.tank == tank_at(events, entry.measurement)
        and if entry.verdict is :give(tag) {
          is_given(events, result.pairing.handlings, entry.measurement, tag)
        }
    }
  }

  // Not even a decision pairs a measurement with a scan across a tank change.
  claim if succeeds {
    every handling in result.pairing.handlings { is_proper(events, handling) }
  }

  found = naming.name_measurements(events, paired, decisions.readable)
  settled = list_settled(events, found.named)
  Moved { handlings, refused } = move_measurements(events, paired, found.named, settled)

  var mistakes = decisions.unreadable_lines.map(place => Mistake { place, fault: :unreadable })
  mistakes += found.unmatched.map(each => Mistake { place: each.place, fault: :no_measurement })
  mistakes += refused
  if not mistakes.is_empty() {
    fail WrongDecisions { mistakes: mistakes.sorted_by(mistake => mistake.place) }
  }

  uncertain = paired.uncertain.filter(entry => not found.named.has(entry.measurement))
  reprints = paired.reprints.filter(position => not found.named.has(position))
  Settlement { pairing: Pairing { handlings, uncertain, reprints, scans: paired.scans }, settled }
}

// Lists the named measurements in capture order.
fn list_settled(events: [Event], named: Map<Size, Decision>) -> List<Settled> {
  proved require every at, _ in named { events.get(at) is some(:measurement(_)) }
  claim lists_named(events, named, result, events.size) and result.size == named.size

  var settled = List<Settled>(), tank: Text? = none
  for position, event in events {
    invariant tank == tank_at(events, position) and lists_named(events, named, settled, position)
    invariant settled.size == named.keys().count(at => at < position)

    if event is :tank_change(name) { tank = name }
    decision = named.get(position) else continue
    settled.push(Settled { measurement: position, tank, verdict: decision.verdict })
  }

  settled
}

data Moved { handlings: List<Handling>, refused: List<Mistake> }

// Takes every named measurement from its record, and then gives each to its fish, in capture order.
fn move_measurements(
  events: [Event],
  paired: Pairing,
  named: Map<Size, Decision>,
  settled: [Settled],
) -> Moved {
  proved require every handling in paired.handlings { is_proper(events, handling) }
  proved require every position, event in events {
    if event is :measurement(_) { mentions(paired, position) == 1 }
  }

  proved require lists_named(events, named, settled, events.size)

  // No record has a measurement from across a tank change.
  claim every handling in result.handlings { is_proper(events, handling) }

  // Every record stays, and so does each measurement that isn't named.
  claim keeps_unnamed(paired.handlings, result.handlings, named)

  // Each weighing has at most one fish.
  claim every one in result.handlings {
    every other in result.handlings {
      if one.weight is some(first) and other.weight is some(last) {
        if share_a_weighing(events, paired.reprints, first, last) { one.tag == other.tag }
      }
    }
  }

  // Unless a decision is refused, each named measurement is where its verdict says, and only there.
  claim if result.refused.is_empty() { are_moved(events, result.handlings, named, settled) }

  scanned = Set.of(paired.handlings.map(handling => handling.tag))
  var records = Records(events, paired.handlings.map(handling => without(handling, named)))
  var weighings = Weighings(events, paired.reprints, records.handlings)
  var refused = List<Mistake>()
  for done, entry in settled {
    invariant records.events == events and keeps_unnamed(paired.handlings, records.handlings, named)
    invariant weighings.agree_with(records.handlings)
    invariant if refused.is_empty() { are_moved(events, records.handlings, named, settled[..done]) }

    :give(tag) = entry.verdict else continue
    fault = give(edit records, edit weighings, scanned, entry, tag) else continue
    refused.push(Mistake { place: named[entry.measurement].place, fault })
  }

  Moved { handlings: take records.handlings, refused }
}

// Gives one measurement to a fish, or returns why it can't.
fn give(
  edit records: Records,
  edit weighings: Weighings,
  scanned: Set<Tag>,
  entry: Settled,
  tag: Tag,
) -> Fault? {
  proved require entry.tank == tank_at(records.events, entry.measurement)

  // Even a wrong decision takes its weighing, so that the others are judged as they will be once
  // it's corrected.
  is_weight = records.events[entry.measurement].as_measurement().kind == :weight
  is_taken = is_weight and not weighings.give(tag, entry.measurement)

  if not scanned.has(tag) { return :never_scanned }
  if is_taken { return :another_fish }
  if not records.give(tag, entry.tank, entry.measurement) { return :already_has }
  none
}

fn without(handling: Handling, named: Map<Size, Decision>) -> Handling {
  Handling {
    ..handling,
    weight: if handling.weight is some(at) and named.has(at) { none } else { handling.weight },
    length: if handling.length is some(at) and named.has(at) { none } else { handling.length },
  }
}
