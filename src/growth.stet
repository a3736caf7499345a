// Gathers the handlings into a history for each fish, and works out how it has grown.
import time
import ./capture { Event, Scan }
import ./devices { Amount }
import ./pairing { Handling }
import ./tags { Tag }

// A change since the fish's last measurement of the same kind. It has no rate within one day.
pub data Gain { amount: Amount, per_day: Amount? }

pub data Point { amount: Amount, gain: Gain? }
pub data Record { scan: Scan, tank: Text?, weight: Point?, length: Point? }
pub data History { tag: Tag, records: List<Record> }

// Returns the histories in order of their tags, each with its records in order of time.
pub fn histories(events: [Event], handlings: [Handling]) -> List<History> {
  in_order = handlings.sorted_by(handling => (handling.tag, events[handling.scan].as_scan().at))
  var all = List<History>()
  for of_one_fish in in_order.chunks_by(handling => handling.tag) {
    all.push(History { tag: of_one_fish[0].tag, records: records(events, of_one_fish) })
  }

  all
}

fn records(events: [Event], handlings: [Handling]) -> List<Record> {
  var weights = Series {}, lengths = Series {}, all = List<Record>()
  for handling in handlings {
    scan = events[handling.scan].as_scan()
    date = time.date(scan.at)
    weight = handling.weight.map(at => weights.add(date, events[at].as_measurement().amount))
    length = handling.length.map(at => lengths.add(date, events[at].as_measurement().amount))
    all.push(Record { scan, tank: handling.tank, weight, length })
  }

  all
}

// One fish's weights, or its lengths.
type Series { latest: (time.Date, Amount)? = none }

fn Series.add(edit self, date: time.Date, amount: Amount) -> Point {
  gain =
    @latest.map(((since, before)) => gain_over(time.days_between(since, date), amount - before))
  @latest = (date, amount)
  Point { amount, gain }
}

fn gain_over(days: Int, amount: Amount) -> Gain {
  Gain { amount, per_day: if days > 0 { amount.div(days, :half_even) } else { none } }
}
