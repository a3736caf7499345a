// Finds the record that a measurement joins when it's given to a fish, or starts one.
part of settling

// One fish on one date, between one tank change and the next. A measurement can only join a record
// of its own visit.
data Visit { tag: Tag, date: time.Date, stretch: Size }

type Records {
  events: [Event],
  stretches: List<Size>,
  handlings: List<Handling>,
  by_visit: Map<Visit, List<Size>>,  // Each list of handlings is in capture order.
}
  claim @stretches.size == @events.size and are_stretches(@events, @stretches)
  claim every handling in @handlings { is_proper(@events, handling) }
  claim every visit, own in @by_visit {
    every index in own {
      index < @handlings.size and belongs_to(@events, @stretches, @handlings[index], visit)
    }
  }

fn Records.new(events: [Event], take handlings: List<Handling>) -> Records {
  proved require every handling in handlings { is_proper(events, handling) }
  claim result.events == events and result.handlings == old handlings

  stretches = stretches_of(events)
  var by_visit = Map<Visit, List<Size>>()
  for index, handling in handlings {
    by_visit.get_or_insert(visit_at(events, stretches, handling.tag, handling.start), [])
      .push(index)
  }

  Records { events, stretches, handlings, by_visit }
}

// For each event, returns the position of the last tank change up to it, or else 0.
fn stretches_of(events: [Event]) -> List<Size> {
  claim result.size == events.size and are_stretches(events, result)

  var stretches = List<Size>(), latest: Size = 0
  for position, event in events {
    if event is :tank_change(_) { latest = position }
    stretches.push(latest)
  }

  stretches
}

fn visit_at(events: [Event], stretches: [Size], tag: Tag, position: Size) -> Visit {
  Visit { tag, date: time.date(events[position].stamp().at), stretch: stretches[position] }
}

// Returns the fish's record that the measurement at `position` joins, and starts one if need be.
fn Records.record_for(edit self, tag: Tag, tank: Text?, position: Size) -> Size {
  proved require tank == tank_at(@events, position)

  // The only change is that an empty record may be added.
  claim @events == old @events and result < @handlings.size
  claim @handlings == old @handlings
    or @handlings == old @handlings + [Handling { tag, tank, start: position }]

  // The record is that fish's, with the measurement's date and no tank change between them.
  claim @handlings[result].tag == tag
    and date_at(@events, @handlings[result].start) == date_at(@events, position)
    and share_a_tank(@events, @handlings[result].start, position)

  visit = visit_at(@events, @stretches, tag, position)
  if @by_visit.get(visit) is some(own) {
    earlier = own.partition_point(index => @handlings[index].start < position)
    return if earlier > 0 { own[earlier - 1] } else { own[0] }
  }

  @by_visit[visit] = [@handlings.size]
  @handlings.push(Handling { tag, tank, start: position })
  @handlings.size - 1
}

// Returns false if the fish's record already has a measurement of that kind.
fn Records.give(edit self, tag: Tag, tank: Text?, position: Size) -> Bool {
  proved require tank == tank_at(@events, position)

  // Every record stays, and keeps what it had.
  claim @events == old @events and @handlings.size >= (old @handlings).size
  claim every i, before in old @handlings {
    is_same_record(before, @handlings[i]) and every at: Int {
      if at != position or owns(before, at) { owns(@handlings[i], at) == owns(before, at) }
    }
  }

  // If it returns true, just one more record has this measurement. Nothing else is added to any.
  claim every at: Int {
    count_records_with(@handlings, at)
      == count_records_with(old @handlings, at) + Int(result and at == position)
  }

  // A weight that's new to a record is this one, and the record is this fish's.
  claim every i, handling in @handlings {
    if handling.weight is some(at) {
      (at == position and handling.tag == tag) or (old @handlings).get(i)?.weight == some(at)
    }
  }

  // If it returns true, one of this fish's records of that date has the measurement.
  claim if result { is_given(@events, @handlings, position, tag) }

  index = @record_for(tag, tank, position)
  edit handling = @handlings[index]
  match @events[position].as_measurement().kind {
    :weight if handling.weight is none => handling.weight = position
    :length if handling.length is none => handling.length = position
    :weight | :length => return false
  }

  true
}
