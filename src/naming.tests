import ./capture { read_lines }
import ./decisions { read_decisions }

const at = "2027-01-07 08:00:00"

// Returns the line of the measurement that each decision names, or 0 if it names none.
fn lines_named(lines: Str, readings: [Text]) -> List<Int> {
  input = read_lines(lines.split(';').map(line => "{at} {line}"))
  decisions = read_decisions(readings.map(reading => "{reading} = discard"))
  naming = name_measurements(input.events, pairing.pair(input.events), decisions.readable)

  var found = List.filled(readings.size, 0)
  for position, decision in naming.named {
    found[decision.place.line - 1] = input.events[position].stamp().line
  }

  expect naming.unmatched
    == decisions.readable.filter(decision => found[decision.place.line - 1] == 0)
  found
}

test "a decision names a measurement by its time, kind and amount, in any unit" {
  lines = "985.000000000001;250 g;250 mm"
  expect lines_named(lines, ["{at} 25 cm", "{at} 0.25 kg"]) == [3, 2]
  expect lines_named(lines, ["{at} 250.001 g", "{at}.001 250 g", "2027-01-08 08:00:00 250 g"])
    == [0, 0, 0]
}

test "equal measurements are taken in turn, the uncertain ones first, until none is left" {
  lines = "985.000000000001;250 g;250 g;TANK 2;985.000000000002;250 g;250 g"
  expect lines_named(lines, List.filled(5, "{at} 250 g")) == [3, 7, 2, 6, 0]
}

test "reprints are taken among the uncertain ones, in capture order" {
  lines = "985.000000000001;250 g;250 g;281 mm;250 g;250 g;TANK 2;250 g"
  expect lines_named(lines, List.filled(6, "{at} 250 g")) == [3, 5, 6, 8, 2, 0]
}
