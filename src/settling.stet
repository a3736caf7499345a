// Carries out the decisions on a capture that has been paired.
import time
import ./capture { Event }
import ./decisions { Decision, Decisions, Verdict }
import ./naming
import ./pairing { Handling, Pairing }
import ./tags { Tag }

pub table Fault  | message: Str {
  unreadable     | "expected a time, a weight or a length, = and then a tag or discard"
  no_measurement | "no measurement with that time and amount is left for it to name"
  never_scanned  | "its tag is scanned nowhere in the capture"
  already_has    | "its record already has a measurement of that kind"
}

pub data Mistake { line: Int, fault: Fault }
pub data WrongDecisions { mistakes: List<Mistake> }

// A measurement that a decision named, and the tank that it was made in.
pub data Settled { measurement: Size, tank: Text?, verdict: Verdict }

// The records that decisions started come last, so an uncertain measurement keeps its candidates.
pub data Settlement { pairing: Pairing, settled: List<Settled> }

// Fails with every wrong decision, in the order of their lines.
pub fn settle(events: [Event], paired: Pairing, file: Decisions) -> Settlement {
  found = naming.name_measurements(events, paired.uncertain, file.readable)
  var mistakes = file.unreadable_lines.map(line => Mistake { line, fault: :unreadable })
  mistakes += found.unmatched.map(each => Mistake { line: each.line, fault: :no_measurement })

  scanned = Set.of(paired.handlings.map(handling => handling.tag))
  var records = Records(events, paired.handlings.map(handling => without(handling, found.named)))
  var settled = List<Settled>()
  var tank: Text? = none
  for position, event in events {
    if event is :tank_change(name) { tank = name }
    decision = found.named.get(position) else continue
    settled.push(Settled { measurement: position, tank, verdict: decision.verdict })
    :give(tag) = decision.verdict else continue
    if not scanned.has(tag) {
      mistakes.push(Mistake { line: decision.line, fault: :never_scanned })
    } else if not records.give(tag, tank, position) {
      mistakes.push(Mistake { line: decision.line, fault: :already_has })
    }
  }

  if not mistakes.is_empty() {
    fail WrongDecisions { mistakes: mistakes.sorted_by(mistake => mistake.line) }
  }

  uncertain = paired.uncertain.filter(entry => not found.named.has(entry.measurement))
  Settlement { pairing: Pairing { handlings: take records.handlings, uncertain }, settled }
}

fn without(handling: Handling, named: Map<Size, Decision>) -> Handling {
  Handling {
    ..handling,
    weight: if handling.weight is some(at) and named.has(at) { none } else { handling.weight },
    length: if handling.length is some(at) and named.has(at) { none } else { handling.length },
  }
}

// One fish on one date, between one tank change and the next. A measurement can only join a record
// of its own visit.
data Visit { tag: Tag, date: time.Date, stretch: Size }

type Records {
  events: [Event],
  stretches: List<Size>,
  handlings: List<Handling>,
  by_visit: Map<Visit, List<Size>>,  // Each list of handlings is in capture order.
}

fn Records.new(events: [Event], take handlings: List<Handling>) -> Records {
  stretches = stretches_of(events)
  var by_visit = Map<Visit, List<Size>>()
  for index, handling in handlings {
    by_visit.get_or_insert(visit_at(events, stretches, handling.tag, handling.start), [])
      .push(index)
  }

  Records { events, stretches, handlings, by_visit }
}

// For each event, returns the position of the last tank change up to it, or else 0.
fn stretches_of(events: [Event]) -> List<Size> {
  var stretches = List<Size>(), latest: Size = 0
  for position, event in events {
    if event is :tank_change(_) { latest = position }
    stretches.push(latest)
  }

  stretches
}

fn visit_at(events: [Event], stretches: [Size], tag: Tag, position: Size) -> Visit {
  Visit { tag, date: time.date(events[position].stamp().at), stretch: stretches[position] }
}

// Returns the fish's record that the measurement at `position` joins, and starts one if need be.
fn Records.record_for(edit self, tag: Tag, tank: Text?, position: Size) -> Size {
  visit = visit_at(@events, @stretches, tag, position)
  if @by_visit.get(visit) is some(own) {
    earlier = own.partition_point(index => @handlings[index].start < position)
    return if earlier > 0 { own[earlier - 1] } else { own[0] }
  }

  @by_visit[visit] = [@handlings.size]
  @handlings.push(Handling { tag, tank, start: position })
  @handlings.size - 1
}

// Returns false if the fish's record already has a measurement of that kind.
fn Records.give(edit self, tag: Tag, tank: Text?, position: Size) -> Bool {
  index = @record_for(tag, tank, position)
  edit handling = @handlings[index]
  match @events[position].as_measurement().kind {
    :weight if handling.weight is none => handling.weight = position
    :length if handling.length is none => handling.length = position
    :weight | :length => return false
  }

  true
}
