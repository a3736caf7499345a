// Lays out the growth histories, the uncertain measurements and those that were settled by hand.
part worksheet

import csv
import time
import unicode
import ./capture { Event }
import ./decisions { Decisions }
import ./devices { Amount, Kind }
import ./growth { Point }
import ./pairing { Pairing, Uncertain }
import ./settling { Settled, Settlement }
import ./tags { Spelling, Tag }

// After a long run of scans, naming every fish beside every weight would swamp the list.
const max_named_candidates = 4

// `settled` is none if there's no file of decisions.
pub type Report { events: [Event], pairing: Pairing, settled: List<Settled>?, spelling: Spelling }
  claim if @settled is none { @pairing == pairing.pair(@events) }

pub fn Report.new(events: [Event], spelling: Spelling) -> Report {
  claim result.events == events and result.spelling == spelling and result.settled is none

  Report { events, pairing: pairing.pair(events), settled: none, spelling }
}

pub fn Report.with_decisions(events: [Event], decisions: Decisions, spelling: Spelling) -> Report {
  from events
  claim if succeeds {
    result.events == events
      and result.spelling == spelling
      and result.settled is some(settled)
      and settling.settle(events, pairing.pair(events), decisions)
        == Settlement { pairing: result.pairing, settled }
  }

  Settlement { pairing: moved, settled } = settling.settle(events, pairing.pair(events), decisions)
  Report { events, pairing: moved, settled, spelling }
}

// A spreadsheet would take a tag for a number, and round it, unless it's marked as a code.
table Content | align: unicode.Align | format: csv.ColumnFormat {
  code        | :left                | :codes
  words       | :left                | :words
  time        | :left                | :general
  number      | :right               | :general
}

type Sheet { columns: [(Str, Content)], rows: List<List<Text>> }

const history_columns: List<(Str, Content)> = [
  ("Tag", :code),
  ("Time", :time),
  ("Line", :number),
  ("Tank", :words),
  ("Weight g", :number),
  ("Gain g", :number),
  ("g/day", :number),
  ("Length mm", :number),
  ("Gain mm", :number),
  ("mm/day", :number),
]

// The uncertain list and the settled one both begin with these.
const measurement_columns: List<(Str, Content)> = [
  ("Time", :time),
  ("Line", :number),
  ("Tank", :words),
  ("Amount", :number),
  ("Unit", :words),
]

const uncertain_columns: List<(Str, Content)> =
  measurement_columns + [("Why", :words), ("Scanned fish", :code)]

const settled_columns: List<(Str, Content)> = measurement_columns + [("Decision", :code)]

fn Report.history_sheet(self) -> Sheet {
  // Each handling has one row, with its own fish's tag and its own weight and length.
  claim result.columns == history_columns and result.rows.size == @pairing.handlings.size
  claim every i, handling in growth.by_fish_and_time(@events, @pairing.handlings) {
    @shows(result.rows[i], growth.handling_facts(@events, handling))
  }

  var rows = List<List<Text>>()
  histories = growth.histories(@events, @pairing.handlings)

  // The proof is much slower without this.
  prove growth.all_facts(histories).size == @pairing.handlings.size
  for done, history in histories {
    invariant rows.size == growth.all_facts(histories[..done]).size
    invariant every i, facts in growth.all_facts(histories[..done]) { @shows(rows[i], facts) }

    tag = history.tag.spell(@spelling)
    spec before = rows
    for count, record in history.records {
      invariant rows.size == before.size + count and before.is_prefix_of(rows)
      invariant every i in 0..count {
        @shows(rows[before.size + i], growth.record_facts(history.tag, history.records[i]))
      }

      var row: List<Text> = [
        tag,
        clock(record.start.at),
        "{record.start.line}",
        record.tank else "",
      ]
      row += point_cells(record.weight)
      row += point_cells(record.length)
      rows.push(row)
    }
  }

  Sheet { columns: history_columns, rows }
}

// Whether the row has these facts in its columns Tag, Line, Tank, Weight g and Length mm.
spec fn Report.shows(self, row: [Text], facts: growth.Facts) -> Bool {
  row.size == 10
    and row[0] == facts.tag.spell(@spelling)
    and facts.start is some(start)
    and row[2] == "{start.line}"
    and row[3] == (facts.tank else "")
    and row[4] == number(facts.weight)
    and row[7] == number(facts.length)
}

fn point_cells(point: Point?) -> List<Text> {
  [number(point?.amount), number(point?.gain?.amount), number(point?.gain?.per_day)]
}

// Begins a row with the cells of `measurement_columns`. It has room for just `width` cells, since
// letting each row grow would make a long list slower and larger.
fn Report.begin_row(self, position: Size, tank: Text?, width: Size) -> List<Text> {
  measurement = @events[position].as_measurement()
  var row = List<Text>()
  row.reserve(width)
  row.push(clock(measurement.at))
  row.push("{measurement.line}")
  row.push(tank else "")
  row.push(number(measurement.amount))
  row.push(measurement.kind.unit)
  row
}

// Whether the row has this measurement in its columns Line, Tank, Amount and Unit.
spec fn Report.shows_measurement(self, row: [Text], position: Size, tank: Text?) -> Bool {
  @events.get(position) is some(:measurement(measurement))
    and row.size >= 5
    and row[1] == "{measurement.line}"
    and row[2] == (tank else "")
    and row[3] == number(measurement.amount)
    and row[4] == measurement.kind.unit
}

fn Report.uncertain_sheet(self) -> Sheet {
  // Each uncertain measurement has one row, with its own line, amount and unit.
  claim result.columns == uncertain_columns and result.rows.size == @pairing.uncertain.size
  claim every i, entry in @pairing.uncertain {
    result.rows[i].size == 7 and @shows_measurement(result.rows[i], entry.measurement, entry.tank)
  }

  rows = @pairing.uncertain.map(entry => {
    var row = @begin_row(entry.measurement, entry.tank, uncertain_columns.size)
    row.push(entry.reason.message)
    row.push(@candidates(entry).spell(@spelling))
    row
  })

  Sheet { columns: uncertain_columns, rows }
}

// The scanned fish that an uncertain measurement may belong to. If it has more scans than can be
// named, `others_from` is the line of the first.
data Candidates { named: List<Tag>, others_from: Int? }

fn Report.candidates(self, entry: Uncertain) -> Candidates {
  scans = @pairing.scans[entry.candidates_from..entry.candidates_to]
  latest = scans.last_items(max_named_candidates)
  var named = List<Tag>()
  for scan in latest { named.push_unique(scan.tag) }
  Candidates { named, others_from: if latest.size < scans.size { scans[0].line } else { none } }
}

fn Candidates.spell(self, spelling: Spelling) -> Text {
  var names = @named.map(tag => tag.spell(spelling))
  if @others_from is some(line) { names.push("another since line {line}") }
  names.join(" or ")
}

fn Report.settled_sheet(self) -> Sheet {
  // Each settled measurement has one row, with its own line, amount, unit and decision.
  claim result.columns == settled_columns and result.rows.size == (@settled?.size else 0)
  claim if @settled is some(entries) {
    every i, entry in entries {
      result.rows[i].size == 6
        and @shows_measurement(result.rows[i], entry.measurement, entry.tank)
        and result.rows[i][5]
          == if entry.verdict is :give(tag) { tag.spell(@spelling) } else { "discard" }
    }
  }

  settled = @settled else return Sheet { columns: settled_columns, rows: [] }
  rows = settled.map(entry => {
    var row = @begin_row(entry.measurement, entry.tank, settled_columns.size)
    row.push(entry.verdict.spell(@spelling))
    row
  })

  Sheet { columns: settled_columns, rows }
}

fn number(amount: Amount?) -> Text {
  // This is only tested, since std claims nothing of `without_trailing_zeros`.
  tested claim if amount is some(known) {
    Amount.read(result) == some(known)
  } else {
    result.is_empty()
  }

  if amount is some(known) { known.text().without_trailing_zeros() } else { "" }
}

fn clock(at: Moment) -> Text {
  now = time.time_of_day(at)
  "{time.date(at)} {now.hour.zero_pad(2)}:{now.minute.zero_pad(2)}:{now.second.zero_pad(2)}"
}

fn Sheet.headings(self) -> List<Text> { @columns.map(((heading, _)) => Text(heading)) }

fn Sheet.aligned(take self) -> Text {
  if @rows.is_empty() { return "(none)\n" }
  @rows.insert(0, @headings())
  unicode.format_table(@rows, @columns.map(((_, content)) => content.align))
}

fn Sheet.csv(self) -> Text {
  var writer = csv.Writer.for_people(',', @columns.map(((_, content)) => content.format))
  writer.write_row(@headings())
  for row in @rows { writer.write_row(row) }

  // Excel needs the byte-order mark to show a tank's name that isn't ASCII.
  "\u{feff}" + writer.take_text()
}

pub type Section = histories | uncertain | settled

pub fn Report.csv(self, section: Section) -> Text {
  match section {
    :histories => @history_sheet().csv()
    :uncertain => @uncertain_sheet().csv()
    :settled => @settled_sheet().csv()
  }
}

pub fn Report.text(self) -> Text {
  fish = Set.of(@pairing.handlings.map(handling => handling.tag)).size
  handlings = @pairing.handlings.size.with_noun("handling", "handlings")
  var text = "Growth histories: {fish.with_commas()} fish, {handlings}\n"
  text += @history_sheet().aligned()
  text += "\nUncertain measurements: {@pairing.uncertain.size.with_commas()}\n"
  text += @uncertain_sheet().aligned()
  if @settled is some(settled) {
    text += "\nSettled by hand: {settled.size.with_commas()}\n"
    text += @settled_sheet().aligned()
  }

  text
}
