// The terms that the claims about decisions are written in. None of this runs.
part of settling

// Whether no tank change comes between the two positions, whichever is first.
pub spec fn share_a_tank(events: [Event], a: Int, b: Int) -> Bool {
  every gap, event in events {
    if event is :tank_change(_) { (a < gap) == (b < gap) }
  }
}

// Whether a record has its own tank's name, a weight for its weight and a length for its length,
// and neither from across a tank change.
pub spec fn is_proper(events: [Event], handling: Handling) -> Bool {
  handling.start < events.size
    and handling.tank == tank_at(events, handling.start)
    and (if handling.weight is some(at) {
      at < events.size
        and is_reading(events[at], :weight)
        and share_a_tank(events, handling.start, at)
    })
    and (if handling.length is some(at) {
      at < events.size
        and is_reading(events[at], :length)
        and share_a_tank(events, handling.start, at)
    })
}

spec fn is_same_record(before: Handling, after: Handling) -> Bool {
  after.tag == before.tag and after.tank == before.tank and after.start == before.start
}

spec fn is_settled(settled: [Settled], position: Int) -> Bool {
  any entry in settled { entry.measurement == position }
}

spec fn count_records_with(handlings: [Handling], position: Int) -> Int {
  handlings.count(handling => owns(handling, position))
}

spec fn discards(settled: [Settled], position: Int) -> Int {
  settled.count(entry => entry.measurement == position and entry.verdict is :discard)
}

// Whether `settled` has each measurement before `end` that's named, once and in order, with its own
// tank and its decision's verdict.
spec fn lists_named(
  events: [Event],
  named: Map<Size, Decision>,
  settled: [Settled],
  end: Int,
) -> Bool {
  (every at, _ in named { at >= end or is_settled(settled, at) }) and every j, entry in settled {
    entry.measurement < end
      and events.get(entry.measurement) is some(:measurement(_))
      and entry.tank == tank_at(events, entry.measurement)
      and named.get(entry.measurement)?.verdict == some(entry.verdict)
      and every i in 0..j { settled[i].measurement < entry.measurement }
  }
}

// Whether every record stays, and each measurement that isn't named is in just the records it was.
spec fn keeps_unnamed(before: [Handling], after: [Handling], named: Map<Size, Decision>) -> Bool {
  after.size >= before.size
    and (every i, handling in before { is_same_record(handling, after[i]) })
    and every at: Size {
      named.has(at)
        or (count_records_with(after, at) == count_records_with(before, at)
          and every i, handling in before { owns(after[i], at) == owns(handling, at) })
    }
}

// Whether each of `done` is discarded or in just one record, which is its fish's, and the other
// named measurements are in none.
spec fn are_moved(
  events: [Event],
  handlings: [Handling],
  named: Map<Size, Decision>,
  done: [Settled],
) -> Bool {
  (every at, _ in named {
    count_records_with(handlings, at) + discards(done, at) == Int(is_settled(done, at))
  })
    and every entry in done {
      if entry.verdict is :give(tag) { is_given(events, handlings, entry.measurement, tag) }
    }
}

// Whether each measurement after `first`, up to and including `last`, is a reprint.
spec fn share_a_weighing(events: [Event], reprints: [Size], first: Int, last: Int) -> Bool {
  first <= last and every position, event in events {
    if first < position <= last and event is :measurement(_) { reprints.has(position) }
  }
}

// Whether all the lines of a weighing have the same first line, and one that's no reprint is its
// own.
spec fn are_first_lines(events: [Event], reprints: [Size], first_lines: [Size]) -> Bool {
  first_lines.size == events.size and every last, event in events {
    (if event is :measurement(_) and not reprints.has(last) { first_lines[last] == last })
      and every first in 0..last {
        if share_a_weighing(events, reprints, first, last) {
          first_lines[first] == first_lines[last]
        }
      }
  }
}

// The fish that has the weighing of the weight at `position`.
spec fn Weighings.fish_at(self, position: Int) -> Tag? { @fish.get(try @first_lines.get(position)) }

// Whether each record's weight is of a weighing that its own fish has.
spec fn Weighings.agree_with(self, handlings: [Handling]) -> Bool {
  every handling in handlings {
    if handling.weight is some(at) { @fish_at(at) == some(handling.tag) }
  }
}

spec fn carries_out(events: [Event], entry: Settled, decision: Decision) -> Bool {
  naming.is_read_as(events, entry.measurement, decision.reading)
    and entry.verdict == decision.verdict
}

// Whether the measurement at `position` is in one of that fish's records of the same date.
spec fn is_given(events: [Event], handlings: [Handling], position: Int, tag: Tag) -> Bool {
  any handling in handlings {
    handling.tag == tag
      and owns(handling, position)
      and date_at(events, handling.start) == date_at(events, position)
  }
}

spec fn are_stretches(events: [Event], stretches: [Size]) -> Bool {
  stretches.size <= events.size and every position, latest in stretches {
    latest <= position
      and every gap in latest + 1..position + 1 { events[gap] is not :tank_change(_) }
  }
}

spec fn belongs_to(events: [Event], stretches: [Size], handling: Handling, visit: Visit) -> Bool {
  handling.tag == visit.tag
    and date_at(events, handling.start) == some(visit.date)
    and stretches.get(handling.start) == some(visit.stretch)
}
