// What holds each time around `pair`'s loop, when the events before `end` are done. These terms
// only help the proof: no claim uses them, and none of this runs.
part of pairing

// The results so far. These are `pair`'s own claims, for the events that are done.

spec fn accounts_for_measurements(events: [Event], paired: Pairing, end: Int) -> Bool {
  (every i: Size {
    paired.reprints.has(i) == (i < end and reprints_weight(events, i))
  })
    and every i: Int {
      mentions(paired, i) == if 0 <= i < end and events[i] is :measurement(_) { 1 } else { 0 }
    }
}

spec fn is_rightly_recorded(events: [Event], handling: Handling, end: Int) -> Bool {
  was_measured_alone(events, handling, end)
    and handling.tank == tank_at(events, handling.start)
    and (if may_be_in_hand(events, handling.tag, handling.start) { is_unmeasured(handling) })
    and (if handling.weight is some(weight) { not repeats_weight(events, weight) })
    and (if handling.length is some(length) { not repeats_length(events, length) })
    and takes_no_owed_length(events, handling)
}

spec fn takes_no_owed_length(events: [Event], handling: Handling) -> Bool {
  if handling.weight is none and follows_weight(events, handling.start) { handling.length is none }
}

spec fn follows_weight(events: [Event], position: Int) -> Bool {
  0 < position <= events.size and is_reading(events[position - 1], :weight)
}

spec fn is_rightly_doubted(events: [Event], entry: Uncertain) -> Bool {
  is_listed_truly(events, entry)
    and every start: Int { not is_usual_step(events, start, entry.measurement) }
}

// What the turn's fields mean, in terms of the events.

// Whether the turn has no scan, nor any damage that may have been one.
spec fn Turn.has_no_fish(self) -> Bool { @fish.size == 0 and not @has_damage }

// Whether the turn has just one fish, and no damage that may have been another's scan.
spec fn Turn.has_lone_fish(self) -> Bool { @fish.size == 1 and not @has_damage }

spec fn Turn.knows_weights(self, events: [Event], end: Int) -> Bool {
  (every amount: Amount {
    (@reprintable == some(amount)) == is_on_scale(events, amount, end)
  })
    and (every amount: Amount { @weights.has(amount) == awaits_length(events, amount, end) })
    and (if @reprintable is some(amount) { @weights.has(amount) })
    and (if @progress == :scanned { @reprintable is none and not @has_repeated_weight })
}

spec fn Turn.knows_fish_in_hand(self, events: [Event], end: Int) -> Bool {
  (every tag: Tag { @in_hand.has(tag) == may_be_in_hand(events, tag, end) })
    and (every tag in @fish { @in_hand.has(tag) })
    and (every tag, _ in @in_hand { @has_damage or @fish.has(tag) })
    and (if follows_measurement(events, end) and just_measured(events, end) is none {
      @fish.size == 0
    })
    and (if @fish.size == 0 and not follows_measurement(events, end) { @in_hand.size == 0 })
}

// Clearing the bench leaves a turn with no fish, and it stays so while only measurements come.
spec fn Turn.knows_empty_bench(self, events: [Event], end: Int) -> Bool {
  (if is_cleared(events, end) { @has_no_fish() and @progress == :scanned })
    and if @has_no_fish() {
      @before is none
        and if @progress == :scanned {
          is_cleared(events, end)
        } else {
          0 < end <= events.size and events[end - 1] is :measurement(_)
        }
    }
}

spec fn is_cleared(events: [Event], position: Int) -> Bool {
  position == 0
    or (0 < position <= events.size and events[position - 1] is :tank_change(_) | :pause)
}

// How the turn stands to the records.

// A lone fish's next measurement can go to the last record, unless the turn has a doubt about it.
spec fn Turn.fills_last_record(self, events: [Event], handlings: [Handling], end: Int) -> Bool {
  if @has_lone_fish() and @progress != :finished {
    last = handlings[handlings.size - 1]
    (@has_repeated_weight or @is_filling(events, last, end))
      and if @progress == :scanned { @knows_turn_before(events, last.start) }
  }
}

// Whether this is the record of the turn's fish, which came to the bench alone and has only the
// measurements that the turn's progress says.
spec fn Turn.is_filling(self, events: [Event], handling: Handling, end: Int) -> Bool {
  is_alone_until(events, handling, end)
    and (every tag: Tag { @fish.has(tag) == (tag == handling.tag) })
    and (handling.weight is none) == (@progress == :scanned)
    and (if handling.weight is some(weight) { @reprintable == weight_at(events, weight) })
    and handling.length is none
    and not may_be_in_hand(events, handling.tag, handling.start)
}

// Whether `before` says how the turn ended that this one, which began at `start`, followed.
spec fn Turn.knows_turn_before(self, events: [Event], start: Int) -> Bool {
  before = @before else return is_cleared(events, start)
  begins_turn(events, start) and match before.ending {
    :weights(weights) => {
      follows_weight(events, start)
        and every amount: Amount { weights.has(amount) == awaits_length(events, amount, start) }
    }
    :length(length) => length_at(events, start - 1) == some(length)
  }
}

// Each fish in hand has its last record's date, so that it gets no second record on that date.
spec fn Turn.knows_record_dates(self, events: [Event], handlings: [Handling]) -> Bool {
  every tag, date in @in_hand {
    every i, handling in handlings {
      if is_last_record(handlings, tag, i, handlings.size) {
        date_at(events, handling.start) == some(date)
      }
    }
  }
}

// A fish is still in the turn for as long as nothing comes but its own scans and measurements.
spec fn Turn.keeps_its_fish(self, events: [Event], handlings: [Handling], end: Int) -> Bool {
  every handling in handlings {
    if is_uninterrupted(events, handling, end) { @fish.has(handling.tag) }
  }
}

// Partway through a usual handling, the turn has nothing that would put its next step in doubt.

spec fn Turn.follows_usual_scan(self, events: [Event], handlings: [Handling], end: Int) -> Bool {
  every start: Int {
    if is_clean_scan(events, start, end) {
      @has_lone_fish() and @progress == :scanned and handlings.last()?.start == some(start)
    }
  }
}

spec fn Turn.follows_usual_weighing(self, events: [Event], end: Int) -> Bool {
  every start: Int, weight: Int {
    if is_clean_weighing(events, start, weight, end) {
      @has_lone_fish()
        and @progress == :weighed
        and @reprintable == weight_at(events, weight)
        and events[start] is :scan(scan)
        and @fish.has(scan.tag)
        and @has_repeated_weight == repeats_weight(events, weight)
    }
  }
}
