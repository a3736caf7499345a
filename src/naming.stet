// Finds the measurement that each decision names.
import ./capture { Event }
import ./decisions { Decision, Reading, reading_of }
import ./pairing { Uncertain }

// `named` has each decision that found a measurement, by that measurement's position.
pub data Naming { named: Map<Size, Decision> = Map(), unmatched: List<Decision> = [] }

pub fn name_measurements(events: [Event], uncertain: [Uncertain], all: [Decision]) -> Naming {
  var queues = matches(events, uncertain, all), naming = Naming {}
  for decision in all {
    edit queue = queues.get(decision.reading) else panic("each decision's reading has a queue")
    while queue.first() is some(position) and naming.named.has(position) { queue.pop_front() }
    match queue.first() {
      some(position) => naming.named[position] = decision
      none => naming.unmatched.push(decision)
    }
  }

  naming
}

// For each decision's reading, lists the uncertain measurements that have it, and then all that do.
fn matches(events: [Event], uncertain: [Uncertain], all: [Decision]) -> Map<Reading, Deque<Size>> {
  var queues = Map<Reading, Deque<Size>>()
  for decision in all { queues[decision.reading] = Deque() }
  for entry in uncertain { enqueue(edit queues, events, entry.measurement) }
  for position in 0..events.size { enqueue(edit queues, events, position) }
  queues
}

fn enqueue(edit queues: Map<Reading, Deque<Size>>, events: [Event], position: Size) {
  :measurement(measurement) = events[position] else return
  if edit queues.get(reading_of(measurement)) is some(queue) { queue.push_back(position) }
}
