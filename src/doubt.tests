// Harm to a capture may cost a fish its measurements, but it mustn't go unseen or settle a doubt.
import ./capture { Problem, read_bytes, read_lines }
import ./devices { Amount, Kind }
import ./pairing
import ./script { device_line, script_events, start_time }
import ./tags { Tag }

const fish_a = "985.000000000001"
const fish_b = "985.000000000002"

// Every script of seven steps, with two fish.
fn all_scripts() -> List<Text> {
  List.filled_by(1 << 14, n => List.filled_by(7, i => "ABwl"[(n >> (2 * i)) & 3]).utf8_lossy())
}

fn lines_of(script: Str) -> List<Text> { script_events(script).map(device_line) }

// Returns each measurement that's given to a fish, with that fish. No two in one of those scripts
// have the same kind and amount.
fn assigned(lines: [Text]) -> List<(Kind, Amount, Tag)> {
  events = read_lines(lines).events
  pairing.pair(events).handlings.flat_map(handling => {
    [handling.weight, handling.length].filter_map(position => {
      measurement = events[try position].as_measurement()
      (measurement.kind, measurement.amount, handling.tag)
    })
  })
}

// Returns the fish and the line of each record.
fn records(lines: [Text]) -> List<(Tag, Int)> {
  events = read_lines(lines).events
  pairing.pair(events).handlings
    .map(handling => (handling.tag, events[handling.start].stamp().line))
}

// Finds a script in which the harm gives a fish a measurement that it otherwise doesn't get.
fn first_script_settled_by(harm: fn([Text]) -> List<Text>) -> Text? {
  for script in all_scripts() {
    lines = lines_of(script)
    unharmed = assigned(lines)
    if not assigned(harm(lines)).all(entry => unharmed.has(entry)) { return script }
  }

  none
}

test "a garbled line settles no doubt, wherever it comes" {
  position = each(0..7)
  expect first_script_settled_by(lines => lines[..position] + ["985.00"] + lines[position..])
    is none
}

test "a wrong time settles no doubt, wherever it comes" {
  (position, hour) = (each(0..7), each("07", "09"))
  settled = first_script_settled_by(lines => {
    // With no line before it, an early time couldn't be told from a real pause.
    var harmed: List<Text> = ["{start_time} TANK 1"] + lines
    harmed[position + 1] = lines[position].replace(" 08:", " {hour}:")
    harmed
  })

  expect settled is none
}

test "any two lines that run together are reported, and leave the next weight in doubt" {
  body = each(fish_a, "250 g", "US,+00261.0  g", "TANK 1", "# torn fin", "# 2027-01-07 08:00 began")
  first = "{each("", "2027-01-07 08:00:00 ")}{body}"
  time = each("2027-01-07 08:00:01", "2027-01-08 08:00:00")
  second = "{time} {each(fish_a, "250 g", "281 mm", "TANK 2")}"
  input = read_lines([first + each("", " ", "\r") + second, "{time} {fish_b}", "{time} 198 g"])
  expect input.problems.map(problem => problem.line) == [1]
  expect pairing.pair(input.events).uncertain.size == 1
}

test "nothing is paired across a tank line that's joined to any comment or name" (text: List<u8>) {
  start = each("", "2027-01-07 08:00:02 ") + each("#", "# ", "# TANK 1 ", "TANK ", "tank\t")
  ending = each("e", "7", ".", "é", "TANK", "\u{feff}", "2027-01-07 08:00:02 250 g")
  joined = concat([start, text.filter(c => c != '\n'), ending, each("TANK 2", "TANK\t Pond 2")])

  input =
    read_bytes(concat(["2027-01-07 08:00:01 {fish_a}\n", joined, "\n2027-01-07 08:00:03 198 g"]))
  expect input.problems == [Problem { line: 2, fault: :run_together }]
  expect input.events[1..3] == [:tank_change(none), :damage]
  expect pairing.pair(input.events).uncertain.size == 1
}

test "a garbled line neither adds a record nor loses one, wherever it comes" {
  position = each(0..7)
  for script in all_scripts() {
    lines = lines_of(script)

    // An empty line in the same place keeps the line numbers equal.
    expect records(lines[..position] + ["985.00"] + lines[position..])
      == records(lines[..position] + [""] + lines[position..])
  }
}
