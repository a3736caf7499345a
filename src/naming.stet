// Finds the measurement that each decision names.
import ./capture { Event }
import ./decisions { Decision, Reading, reading_of }
import ./pairing { Pairing }

// `named` has each decision that found a measurement, by that measurement's position.
pub data Naming { named: Map<Size, Decision> = Map(), unmatched: List<Decision> = [] }

pub spec fn is_read_as(events: [Event], position: Int, reading: Reading) -> Bool {
  events.get(position) is some(:measurement(measurement))
    and measurement.at == reading.at
    and measurement.kind == reading.kind
    and measurement.amount == reading.amount
}

pub fn name_measurements(events: [Event], paired: Pairing, all: [Decision]) -> Naming {
  // A decision names a measurement with its own time, kind and amount.
  claim every position, decision in result.named {
    all.has(decision) and is_read_as(events, position, decision.reading)
  }

  // Each names one, or else is unmatched, and that's only if other decisions took all that match.
  claim result.named.size + result.unmatched.size == all.size
  claim every decision in all {
    result.unmatched.has(decision) or any _, other in result.named { other == decision }
  }

  claim every decision in result.unmatched {
    every position in 0..events.size {
      if is_read_as(events, position, decision.reading) { result.named.has(position) }
    }
  }

  var queues = matches(events, paired, all), naming = Naming {}
  for decision in all {
    invariant every reading, queue in queues { is_queue_of(events, reading, queue, naming.named) }
    invariant every position, earlier in naming.named {
      all.has(earlier) and is_read_as(events, position, earlier.reading)
    }

    invariant every earlier in naming.unmatched {
      every position in 0..events.size {
        if is_read_as(events, position, earlier.reading) { naming.named.has(position) }
      }
    }

    edit queue = queues.get(decision.reading) else panic("each decision's reading has a queue")
    match queue.pop_front() {
      some(position) => naming.named[position] = decision
      none => naming.unmatched.push(decision)
    }
  }

  naming
}

// Whether the queue has each measurement with that reading that isn't yet named, once, and no
// other.
spec fn is_queue_of(
  events: [Event],
  reading: Reading,
  queue: Deque<Size>,
  named: Map<Size, Decision>,
) -> Bool {
  every position: Size {
    times_queued(queue, position)
      == Int(is_read_as(events, position, reading) and not named.has(position))
  }
}

spec fn times_queued(queue: Deque<Size>, position: Size) -> Int {
  queue.count(each => each == position)
}

// For each decision's reading, lists the uncertain measurements and the reprints that have it, and
// then those that are in a record. Each group is in capture order.
fn matches(events: [Event], paired: Pairing, all: [Decision]) -> Map<Reading, Deque<Size>> {
  claim every reading, queue in result { is_queue_of(events, reading, queue, Map()) }

  var is_in_record = List.filled(events.size, true)
  for entry in paired.uncertain { is_in_record[entry.measurement] = false }
  for position in paired.reprints { is_in_record[position] = false }

  var queues = Map<Reading, Deque<Size>>()
  for decision in all { queues[decision.reading] = Deque() }
  for position in 0..events.size {
    invariant every reading, queue in queues {
      every at: Size {
        times_queued(queue, at)
          == Int(is_read_as(events, at, reading) and at < position and not is_in_record[at])
      }
    }

    if not is_in_record[position] { enqueue(edit queues, events, position) }
  }

  for position in 0..events.size {
    invariant every reading, queue in queues {
      every at: Size {
        times_queued(queue, at)
          == Int(is_read_as(events, at, reading) and (at < position or not is_in_record[at]))
      }
    }

    if is_in_record[position] { enqueue(edit queues, events, position) }
  }

  queues
}

fn enqueue(edit queues: Map<Reading, Deque<Size>>, events: [Event], position: Size) {
  :measurement(measurement) = events[position] else return
  if edit queues.get(reading_of(measurement)) is some(queue) { queue.push_back(position) }
}
