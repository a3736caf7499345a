// Gathers the handlings into a history for each fish, and works out how it has grown.
part growth_terms

import time
import ./capture { Event, Stamp }
import ./devices { Amount }
import ./pairing { Handling }
import ./tags { Tag }

// A change since the fish's last measurement of the same kind. It has no rate within one day.
pub data Gain { amount: Amount, per_day: Amount? }

pub data Point { amount: Amount, gain: Gain? }
pub data Record { start: Stamp, tank: Text?, weight: Point?, length: Point? }
pub data History { tag: Tag, records: List<Record> }

pub fn by_fish_and_time(events: [Event], handlings: [Handling]) -> List<Handling> {
  claim is_permutation(result, handlings)
  claim every j, later in result {
    every i in 0..j { result[i].tag <= later.tag }
  }

  handlings.sorted_by(handling => (handling.tag, events[handling.start].stamp().at, handling.start))
}

// Returns the histories in order of their tags, each with its records in order of time.
pub fn histories(events: [Event], handlings: [Handling]) -> List<History> {
  // Each handling is one record, under its own fish and with its own numbers.
  claim all_facts(result)
    == by_fish_and_time(events, handlings).map(handling => handling_facts(events, handling))

  // A fish has just one history.
  claim every i in 1..result.size { result[i - 1].tag < result[i].tag }

  in_order = by_fish_and_time(events, handlings)
  var all = List<History>()
  runs = in_order.chunks_by(handling => handling.tag)
  proof runs_ascend(in_order)
  for done, of_one_fish in runs {
    invariant all_facts(all)
      == runs[..done].flat_map(run => run).map(handling => handling_facts(events, handling))
    invariant all.size == done and every i, history in all { history.tag == runs[i][0].tag }

    all.push(History { tag: of_one_fish[0].tag, records: records(events, of_one_fish) })
  }

  all
}

fn records(events: [Event], handlings: [Handling]) -> List<Record> {
  claim result.size == handlings.size
  claim every i, handling in handlings {
    record_facts(handling.tag, result[i]) == handling_facts(events, handling)
  }

  var weights = Series {}, lengths = Series {}, all = List<Record>()
  for handling in handlings {
    start = events[handling.start].stamp()
    date = time.date(start.at)
    weight = handling.weight.map(at => weights.add(date, events[at].as_measurement().amount))
    length = handling.length.map(at => lengths.add(date, events[at].as_measurement().amount))
    all.push(Record { start, tank: handling.tank, weight, length })
  }

  all
}

// One fish's weights, or its lengths.
type Series { latest: (time.Date, Amount)? = none }

fn Series.add(edit self, date: time.Date, amount: Amount) -> Point {
  gain =
    @latest.map(((since, before)) => gain_over(time.days_between(since, date), amount - before))
  @latest = (date, amount)
  Point { amount, gain }
}

fn gain_over(days: Int, amount: Amount) -> Gain {
  Gain { amount, per_day: if days > 0 { amount.div(days, :half_even) } else { none } }
}
