// The terms that the claims about histories are written in, and a lemma. None of this runs.
part of growth

// What a record says of its handling, apart from the gains.
pub spec data Facts { tag: Tag, start: Stamp?, tank: Text?, weight: Amount?, length: Amount? }

pub spec fn amount_at(events: [Event], position: Size?) -> Amount? {
  if position is some(at) and events.get(at) is some(:measurement(found)) {
    found.amount
  } else {
    none
  }
}

spec fn stamp_at(events: [Event], position: Size) -> Stamp? {
  match events.get(position) {
    some(:scan(found)) => Stamp { line: found.line, at: found.at }
    some(:measurement(found)) => Stamp { line: found.line, at: found.at }
    else => none
  }
}

pub spec fn handling_facts(events: [Event], handling: Handling) -> Facts {
  Facts {
    tag: handling.tag,
    start: stamp_at(events, handling.start),
    tank: handling.tank,
    weight: amount_at(events, handling.weight),
    length: amount_at(events, handling.length),
  }
}

pub spec fn record_facts(tag: Tag, record: Record) -> Facts {
  Facts {
    tag,
    start: record.start,
    tank: record.tank,
    weight: record.weight?.amount,
    length: record.length?.amount,
  }
}

pub spec fn all_facts(histories: [History]) -> List<Facts> {
  histories.flat_map(history => history.records.map(record => record_facts(history.tag, record)))
}

// Handlings that are sorted by tag have one run for each fish.
proof fn runs_ascend(handlings: [Handling]) {
  require every j, later in handlings {
    every i in 0..j { handlings[i].tag <= later.tag }
  }

  decreases handlings.size

  spec runs = handlings.chunks_by(handling => handling.tag)
  claim if handlings.size > 0 { runs[0][0] == handlings[0] }
  claim every i in 1..runs.size { runs[i - 1][0].tag < runs[i][0].tag }

  if handlings.size > 0 { runs_ascend(handlings[runs[0].size..]) }
}
