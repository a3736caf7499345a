// Facts that follow from `pair`'s claims and their terms. None of this runs.
part of pairing

// A usual handling's measurements aren't uncertain, so each has a record, and that can only be the
// one which begins at its scan.
proof fn usual_gets_one_record(
  events: [Event],
  pairing: Pairing,
  start: Int,
  weight: Int,
  length: Int,
) {
  require every handling in pairing.handlings { was_measured_alone(events, handling, events.size) }
  require are_separate(events, pairing.handlings)
  require every position, event in events {
    if event is :measurement(_) { mentions(pairing, position) == 1 }
  }

  require every position in 0..events.size {
    pairing.reprints.has(position) == reprints_weight(events, position)
  }

  require every entry in pairing.uncertain { not is_usual_step(events, start, entry.measurement) }
  claim if is_usual(events, start, weight, length) and not repeats_weight(events, weight) {
    has_one_record(pairing.handlings, start, weight, length)
  }
}

// After a usual handling, any other fish's is usual too, even if it was at the bench before.
pub proof fn any_fish_may_come_back(
  events: [Event],
  start: Int,
  weight: Int,
  length: Int,
  next: Tag,
) {
  require is_usual(events, start, weight, length), not is_scan_of(events[start], next)
  claim bench_was_free(events, length + 1) and not may_be_in_hand(events, next, length + 1)

  prove every i in start + 1..length + 2 { not may_be_in_hand(events, next, i) }
}
