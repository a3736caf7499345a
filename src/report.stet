// Lays out the growth histories and the uncertain measurements.
import csv
import time
import unicode
import ./capture { Event }
import ./devices { Amount }
import ./growth { Point }
import ./pairing { Pairing, Uncertain }
import ./tags { Spelling }

// After a long run of scans, naming every fish beside every weight would swamp the list.
const max_named_candidates = 4

pub type Report { events: [Event], pairing: Pairing, spelling: Spelling }

pub fn Report.new(events: [Event], spelling: Spelling) -> Report {
  Report { events, pairing: pairing.pair(events), spelling }
}

// A spreadsheet would take a tag for a number, and round it, unless it's marked as a code.
table Content | align: unicode.Align | format: csv.ColumnFormat {
  code        | :left                | :codes
  words       | :left                | :words
  time        | :left                | :general
  number      | :right               | :general
}

type Sheet { columns: [(Str, Content)], rows: List<List<Text>> }

const history_columns: List<(Str, Content)> = [
  ("Tag", :code),
  ("Time", :time),
  ("Line", :number),
  ("Tank", :words),
  ("Weight g", :number),
  ("Gain g", :number),
  ("g/day", :number),
  ("Length mm", :number),
  ("Gain mm", :number),
  ("mm/day", :number),
]

const uncertain_columns: List<(Str, Content)> = [
  ("Time", :time),
  ("Line", :number),
  ("Tank", :words),
  ("Amount", :number),
  ("Unit", :words),
  ("Why", :words),
  ("Scanned fish", :code),
]

fn Report.history_sheet(self) -> Sheet {
  var rows = List<List<Text>>()
  for history in growth.histories(@events, @pairing.handlings) {
    tag = history.tag.spell(@spelling)
    for record in history.records {
      var row: List<Text> = [tag, clock(record.scan.at), "{record.scan.line}", record.tank else ""]
      row += point_cells(record.weight)
      row += point_cells(record.length)
      rows.push(row)
    }
  }

  Sheet { columns: history_columns, rows }
}

fn point_cells(point: Point?) -> List<Text> {
  [number(point?.amount), number(point?.gain?.amount), number(point?.gain?.per_day)]
}

fn Report.uncertain_sheet(self) -> Sheet {
  Sheet { columns: uncertain_columns, rows: @pairing.uncertain.map(entry => @uncertain_row(entry)) }
}

fn Report.uncertain_row(self, entry: Uncertain) -> List<Text> {
  measurement = @events[entry.measurement].as_measurement()
  [
    clock(measurement.at),
    "{measurement.line}",
    entry.tank else "",
    number(measurement.amount),
    measurement.kind.unit,
    entry.reason.message,
    @candidates(entry),
  ]
}

fn Report.candidates(self, entry: Uncertain) -> Text {
  handlings = @pairing.handlings[entry.candidates_from..entry.candidates_to]
  var names = List<Text>()
  for handling in handlings.last_items(max_named_candidates) {
    names.push_unique(handling.tag.spell(@spelling))
  }

  if handlings.size > max_named_candidates {
    names.push("another since line {@events[handlings[0].scan].as_scan().line}")
  }

  names.join(" or ")
}

fn number(amount: Amount?) -> Text {
  if amount is some(known) { known.text().without_trailing_zeros() } else { "" }
}

fn clock(at: Moment) -> Text {
  now = time.time_of_day(at)
  "{time.date(at)} {now.hour.zero_pad(2)}:{now.minute.zero_pad(2)}:{now.second.zero_pad(2)}"
}

fn Sheet.headings(self) -> List<Text> { @columns.map(((heading, _)) => Text(heading)) }

fn Sheet.aligned(take self) -> Text {
  if @rows.is_empty() { return "(none)\n" }
  @rows.insert(0, @headings())
  unicode.format_table(@rows, @columns.map(((_, content)) => content.align))
}

fn Sheet.csv(self) -> Text {
  var writer = csv.Writer.for_people(',', @columns.map(((_, content)) => content.format))
  writer.write_row(@headings())
  for row in @rows { writer.write_row(row) }

  // Excel needs the byte-order mark to show a tank's name that isn't ASCII.
  "\u{feff}" + writer.take_text()
}

pub type Section = histories | uncertain

pub fn Report.csv(self, section: Section) -> Text {
  match section {
    :histories => @history_sheet().csv()
    :uncertain => @uncertain_sheet().csv()
  }
}

pub fn Report.text(self) -> Text {
  fish = Set.of(@pairing.handlings.map(handling => handling.tag)).size
  handlings = @pairing.handlings.size.with_noun("handling", "handlings")
  var text = "Growth histories: {fish.with_commas()} fish, {handlings}\n"
  text += @history_sheet().aligned()
  text += "\nUncertain measurements: {@pairing.uncertain.size.with_commas()}\n"
  text += @uncertain_sheet().aligned()
  text
}
