// Writes each uncertain measurement's possible decisions as comments, ready for a file of
// decisions.
part of report

// A fish's latest weight or length, and the date of its record.
data Latest { amount: Amount, date: time.Date }

pub fn Report.worksheet(self) -> Text {
  record_at = @records_by_position()
  var latest = Map<(Tag, Kind), Latest>(), done: Size = 0, text = ""
  for entry in @pairing.uncertain {
    for position in done..entry.measurement {
      index = record_at[position] else continue
      handling = @pairing.handlings[index]
      measurement = @events[position].as_measurement()
      date = time.date(@events[handling.start].stamp().at)
      latest[(handling.tag, measurement.kind)] = Latest { amount: measurement.amount, date }
    }

    done = entry.measurement
    if not text.is_empty() { text += "\n" }
    text += @worksheet_block(entry, latest)
  }

  text
}

// For each event, returns the handling that has it as its weight or its length.
fn Report.records_by_position(self) -> List<Size?> {
  var record_at: List<Size?> = List.filled(@events.size, none)
  for index, handling in @pairing.handlings {
    if handling.weight is some(position) { record_at[position] = index }
    if handling.length is some(position) { record_at[position] = index }
  }

  record_at
}

fn Report.worksheet_block(self, entry: Uncertain, latest: Map<(Tag, Kind), Latest>) -> Text {
  measurement = @events[entry.measurement].as_measurement()
  unit = measurement.kind.unit
  tank = if entry.tank is some(name) { ", {name}" } else { "" }
  var block = "# Line {measurement.line}{tank}: {entry.reason.message}\n"

  // Unlike the lists, this keeps any fraction of a second, which a decision needs.
  at = "{time.date(measurement.at)} {time.time_of_day(measurement.at)}"
  offer = "# {at} {number(measurement.amount)} {unit} ="
  for tag in @candidates(entry).named {
    block += "{offer} {tag.spell(@spelling)}"
    if latest.get((tag, measurement.kind)) is some(last) {
      block += " # last {number(last.amount)} {unit} on {last.date}"
    }

    block += "\n"
  }

  block + "{offer} discard\n"
}
