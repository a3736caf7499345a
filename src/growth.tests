import ./capture { read_lines }

// Each visit is a date, and what the devices printed on it.
fn histories_of(visits: [(Str, Str)]) -> List<History> {
  capture = read_lines(visits.flat_map(((date, lines)) => {
    lines.split(';').map(line => "{date} 08:00:00 {line}")
  }))

  histories(capture.events, pairing.pair(capture.events).handlings)
}

test "both spellings of a tag add to one history" {
  [history] = histories_of([
    ("2027-01-07", "TANK 1;985.121002345678;250.4 g;280 mm"),
    ("2027-02-06", "TANK 2;3D9.1C2C4D44CE;0.3104 kg;30.0 cm"),
  ]) else panic("there's one fish")
  expect history.records.map(record => record.tank) == ["1", "2"]
  expect history.records[0].weight == Point { amount: 250.4, gain: none }
  expect history.records[1].weight == Point { amount: 310.4, gain: Gain { amount: 60, per_day: 2 } }
  expect history.records[1].length
    == Point { amount: 300, gain: Gain { amount: 20, per_day: 0.667 } }
}

test "a gain reaches back past a skipped step, and may be a loss" {
  records = histories_of([
    ("2027-01-01", "985.000000000001;100 g;200 mm"),
    ("2027-01-11", "985.000000000001;205 mm"),
    ("2027-01-21", "985.000000000001;90 g;207 mm"),
  ])[0].records
  expect records[1].weight is none
  expect records[2].weight?.gain == Gain { amount: -10, per_day: -0.5 }
  expect records[2].length?.gain == Gain { amount: 2, per_day: 0.2 }
}

test "two handlings on one day have a gain but no rate" {
  records = histories_of([
    ("2027-01-01", "985.000000000001;100 g;TANK 2;985.000000000001;101 g"),
  ])[0].records
  expect records[1].weight?.gain == Gain { amount: 1, per_day: none }
}

test "histories are sorted by tag and by time, whatever the capture's order" {
  all = histories_of([
    ("9999-12-31", "985.000000000002;300 g;985.000000000001;900.000000000003"),
    ("2027-01-01", "250 mm;TANK 1;985.000000000002;100 g"),
  ])
  expect all.map(history => history.tag.serial) == [3, 1, 2]
  expect all[2].records.map(record => record.weight?.gain?.amount) == [none, 200]
}

test "an uncertain weight is in no history" {
  all = histories_of([("2027-01-01", "985.000000000001;985.000000000002;100 g")])
  expect all.size == 2
  expect all.all(history => history.records.all(record => record.weight is none))
}

test "a record may start at a measurement, and records of one time are in the order of their lines" {
  lines = ["100 g", "TANK 2", "985.000000000001", "101 g"]
  capture = read_lines(lines.map(line => "2027-01-01 08:00:00 {line}"))
  scanned = pairing.pair(capture.events).handlings[0]
  started = Handling { tag: scanned.tag, tank: none, start: 0, weight: 0 }
  records = histories(capture.events, [scanned, started])[0].records
  expect records.map(record => record.start.line) == [1, 3]
  expect records[1].weight?.gain == Gain { amount: 1, per_day: none }
}
