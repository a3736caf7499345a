// The terms that `pair`'s claims are written in. None of this runs.
part of pairing

// Single events.

spec fn is_scan_of(event: Event, tag: Tag) -> Bool { event is :scan(scan) and scan.tag == tag }

pub spec fn is_reading(event: Event, kind: Kind) -> Bool {
  event is :measurement(measurement) and measurement.kind == kind
}

spec fn weight_at(events: [Event], position: Int) -> Amount? {
  some(:measurement(measurement)) = events.get(position) else return none
  if measurement.kind == :weight { measurement.amount } else { none }
}

spec fn length_at(events: [Event], position: Int) -> Amount? {
  some(:measurement(measurement)) = events.get(position) else return none
  if measurement.kind == :length { measurement.amount } else { none }
}

pub spec fn date_at(events: [Event], position: Int) -> time.Date? {
  match events.get(position) {
    some(:scan(scan)) => time.date(scan.at)
    some(:measurement(measurement)) => time.date(measurement.at)
    else => none
  }
}

// The name that the last tank change before `end` gave.
pub spec fn tank_at(events: [Event], end: Int) -> Text? {
  decreases end

  if end <= 0 or end > events.size { return none }
  if events[end - 1] is :tank_change(name) { name } else { tank_at(events, end - 1) }
}

// Turns, and the fish in hand.

// Whether each event in `start..end` is a scan, or may have been one.
spec fn has_only_scans(events: [Event], start: Int, end: Int) -> Bool {
  0 <= start and end <= events.size and every i in start..end { events[i] is :scan(_) | :damage }
}

// Whether no other fish can have been scanned and waiting when the event at `position` came.
spec fn bench_was_free(events: [Event], position: Int) -> Bool {
  position == 0 or (0 < position <= events.size and events[position - 1] is not :scan(_) | :damage)
}

// Whether the last event before `position`, apart from any damage, is a measurement.
spec fn follows_measurement(events: [Event], position: Int) -> Bool {
  decreases position

  if position <= 0 or position > events.size { return false }
  match events[position - 1] {
    :measurement(_) => true
    :damage => follows_measurement(events, position - 1)
    :scan(_) | :tank_change(_) | :pause => false
  }
}

// Whether a scan of this fish at `position` might be a late double scan. That's so from its last
// scan until a tank change, a pause, or another fish's first scan after a measurement. Damage makes
// no difference, since it may be only noise.
spec fn may_be_in_hand(events: [Event], tag: Tag, position: Int) -> Bool {
  decreases position

  if position <= 0 or position > events.size { return false }
  before = position - 1
  match events[before] {
    :tank_change(_) | :pause => false
    :measurement(_) | :damage => may_be_in_hand(events, tag, before)
    :scan(scan) => {
      is_next_fish =
        follows_measurement(events, before) and not may_be_in_hand(events, scan.tag, before)
      scan.tag == tag or (not is_next_fish and may_be_in_hand(events, tag, before))
    }
  }
}

// Whether a measurement is directly followed by a new fish's scan, or by damage, at `position`.
spec fn begins_turn(events: [Event], position: Int) -> Bool {
  0 < position < events.size
    and events[position - 1] is :measurement(_)
    and (events[position] is :damage
      or (events[position] is :scan(scan) and not may_be_in_hand(events, scan.tag, position)))
}

// Reprints and repeats.

// Whether a weight of this amount comes before `end`, with nothing since but scans of fish that may
// still be in hand.
spec fn is_on_scale(events: [Event], amount: Amount, end: Int) -> Bool {
  end <= events.size and any earlier in 0..end {
    weight_at(events, earlier) == some(amount) and every i in earlier + 1..end {
      events[i] is :scan(scan) and may_be_in_hand(events, scan.tag, i)
    }
  }
}

// Whether the event at `position` is a reprint.
spec fn reprints_weight(events: [Event], position: Int) -> Bool {
  weight_at(events, position) is some(amount) and is_on_scale(events, amount, position)
}

// Whether `first..end` is a weight, and then only that fish's scans and weights of the same amount.
spec fn is_one_weighing(events: [Event], tag: Tag, first: Int, end: Int) -> Bool {
  0 <= first < end <= events.size
    and is_reading(events[first], :weight)
    and every i in first + 1..end {
      is_scan_of(events[i], tag) or weight_at(events, i) == weight_at(events, first)
    }
}

// Whether the turn that runs up to `end` has a weight of this amount that no length has followed.
spec fn awaits_length(events: [Event], amount: Amount, end: Int) -> Bool {
  decreases end

  if end <= 0 or end > events.size { return false }
  before = end - 1
  match events[before] {
    :measurement(measurement) => {
      measurement.kind == :weight
        and (measurement.amount == amount or awaits_length(events, amount, before))
    }
    :scan(_) | :damage => not begins_turn(events, before) and awaits_length(events, amount, before)
    :tank_change(_) | :pause => false
  }
}

// Whether the event at `position` is a weight that equals the measurement before it, with no tank
// change or pause between them. If it's a turn's first measurement, it may equal any weight of the
// turn before that no length followed.
spec fn repeats_weight(events: [Event], position: Int) -> Bool {
  weight_at(events, position) is some(amount) and any gap in 1..position + 1 {
    has_only_scans(events, gap, position)
      and (weight_at(events, gap - 1) == some(amount)
        or (begins_turn(events, gap) and awaits_length(events, amount, gap)))
  }
}

// Whether the event at `position` is a length that equals the measurement before it, with no tank
// change or pause between them.
spec fn repeats_length(events: [Event], position: Int) -> Bool {
  length_at(events, position) is some(amount) and any gap in 1..position + 1 {
    has_only_scans(events, gap, position) and length_at(events, gap - 1) == some(amount)
  }
}

// Where a measurement goes.

pub spec fn owns(handling: Handling, position: Int) -> Bool {
  (handling.weight is some(weight) and weight == position)
    or (handling.length is some(length) and length == position)
}

spec fn is_unmeasured(handling: Handling) -> Bool {
  handling.weight is none and handling.length is none
}

// How many times the event at `position` is given to a fish, listed as uncertain or counted as a
// reprint.
pub spec fn mentions(pairing: Pairing, position: Int) -> Int {
  pairing.handlings.count(handling => owns(handling, position))
    + pairing.uncertain.count(entry => entry.measurement == position)
    + pairing.reprints.count(reprint => reprint == position)
}

// Whether an uncertain entry is of a measurement, and has that measurement's own tank.
spec fn is_listed_truly(events: [Event], entry: Uncertain) -> Bool {
  entry.measurement < events.size
    and events[entry.measurement] is :measurement(_)
    and entry.tank == tank_at(events, entry.measurement)
}

// Whether the events from a handling's scan up to `end` are all that fish's own, and no other was
// waiting before them.
spec fn is_alone_until(events: [Event], handling: Handling, end: Int) -> Bool {
  handling.start < end <= events.size
    and bench_was_free(events, handling.start)
    and every i in handling.start..end {
      is_scan_of(events[i], handling.tag)
        or (handling.weight is some(weight)
          and (weight == i or (weight < i and reprints_weight(events, i)))
          and is_reading(events[i], :weight)
          and weight_at(events, i) == weight_at(events, weight))
    }
}

// Whether a record begins at its own fish's scan, and that fish was alone at the bench from then
// until each of its measurements. They all come before `end`.
spec fn was_measured_alone(events: [Event], handling: Handling, end: Int) -> Bool {
  handling.start < end <= events.size
    and is_scan_of(events[handling.start], handling.tag)
    and (if handling.weight is some(at) {
      at < end and is_reading(events[at], :weight) and is_alone_until(events, handling, at)
    })
    and (if handling.length is some(at) {
      at < end and is_reading(events[at], :length) and is_alone_until(events, handling, at)
    })
}

// When a fish gets a new record.

// Whether nothing has come from a handling's scan up to `end` but that fish's scans, and
// measurements.
spec fn is_uninterrupted(events: [Event], handling: Handling, end: Int) -> Bool {
  end <= events.size and every i in handling.start..end {
    is_scan_of(events[i], handling.tag) or events[i] is :measurement(_)
  }
}

// Whether the records are in order, and each was interrupted before a later one began.
spec fn are_separate(events: [Event], handlings: [Handling]) -> Bool {
  every j, later in handlings {
    every i in 0..j {
      handlings[i].start < later.start
        and not is_uninterrupted(events, handlings[i], later.start + 1)
    }
  }
}

// Whether the handling at `index` is that fish's last before the one at `end`.
spec fn is_last_record(handlings: [Handling], tag: Tag, index: Int, end: Int) -> Bool {
  0 <= index < end <= handlings.size
    and handlings[index].tag == tag
    and every i in index + 1..end { handlings[i].tag != tag }
}

// Whether a fish that may still be in hand only has a new record where its last has another date.
spec fn splits_no_handling(events: [Event], handlings: [Handling]) -> Bool {
  every j, later in handlings {
    every i in 0..j {
      if may_be_in_hand(events, later.tag, later.start)
          and is_last_record(handlings, later.tag, i, j) {
        date_at(events, handlings[i].start) != date_at(events, later.start)
      }
    }
  }
}

// The usual handling.

// Whether `start..end` is one or more scans of a fish that has just come to the bench, or come back
// to it, while no other was waiting.
spec fn is_clean_scan(events: [Event], start: Int, end: Int) -> Bool {
  0 <= start < end <= events.size
    and bench_was_free(events, start)
    and events[start] is :scan(scan)
    and not may_be_in_hand(events, scan.tag, start)
    and every i in start..end { is_scan_of(events[i], scan.tag) }
}

// Whether `start..end` is a clean scan, a weight at `weight`, and any reprints or more scans of
// that fish.
spec fn is_clean_weighing(events: [Event], start: Int, weight: Int, end: Int) -> Bool {
  is_clean_scan(events, start, weight)
    and events[start] is :scan(scan)
    and is_one_weighing(events, scan.tag, weight, end)
}

// Whether a fish is scanned at `start`, weighed at `weight` and measured at `length`, with nothing
// in between but reprints and more of its own scans.
spec fn is_usual(events: [Event], start: Int, weight: Int, length: Int) -> Bool {
  is_clean_weighing(events, start, weight, length)
    and length < events.size
    and is_reading(events[length], :length)
}

// Whether the event at `position` is the weight or the length of a usual handling from `start`,
// whose weight is no repeat.
spec fn is_usual_step(events: [Event], start: Int, position: Int) -> Bool {
  (is_clean_weighing(events, start, position, position + 1)
      and not repeats_weight(events, position))
    or any weight: Int {
      is_usual(events, start, weight, position) and not repeats_weight(events, weight)
    }
}

// Whether just one record begins in `start..=length`, and it has that scan, weight and length.
spec fn has_one_record(handlings: [Handling], start: Int, weight: Int, length: Int) -> Bool {
  any i, handling in handlings {
    handling.start == start
      and handling.weight is some(weighed)
      and weighed == weight
      and handling.length is some(measured)
      and measured == length
      and every j, other in handlings { j == i or not (start <= other.start <= length) }
  }
}
