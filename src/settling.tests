import ./decisions { read_decisions }
import ./script { device_line, letter_of, script_events, tag_of }

// Each decision is a position and then a fish's letter, or - to discard, as in "2A 3-".
fn settle_script(script: Str, choices: Str) -> Settlement {
  events = script_events(script)
  lines = choices.words().map(choice => {
    verdict = if choice[1] == '-' { "discard" } else { tag_of(choice[1]).spell(:hex) }
    "{device_line(events[choice[0] - '0'])} = {verdict}{choice[2..]}"
  })

  settle(events, pairing.pair(events), read_decisions(lines))
}

// Gives each record's fish and start, and then the positions of its weight and its length.
fn records(script: Str, choices: Str) -> Text {
  settle_script(script, choices).pairing.handlings
    .map(handling => {
      numbers = [handling.weight, handling.length].map(at => at.map(each => "{each}") else "-")
      "{Char(letter_of(handling.tag))}{handling.start}:{numbers.join("")}"
    })
    .join(" ")
}

fn mistakes(script: Str, choices: Str) -> List<(Int, Fault)> {
  _ = settle_script(script, choices) catch e {
    return e.mistakes.map(mistake => (mistake.place.line, mistake.fault))
  }

  []
}

test "a decision moves one measurement, and leaves the rest as they were" {
  expect records("ABwl", "2A") == "A0:2- B1:--"
  expect settle_script("ABwl", "2A").pairing.uncertain
    == pairing.pair(script_events("ABwl")).uncertain[1..]
  expect records("Awl", "1-") == "A0:-2"
}

test "an emptied record stays" { expect records("AwlB", "1B 2-") == "A0:-- B3:1-" }

test "every measurement leaves its place before any joins a record" {
  expect records("AwlBwl", each("1B 4A", "4A 1B")) == "A0:42 B3:15"
  expect records("Awl", "1A") == "A0:12"
}

test "a measurement joins the last record before it, or else the first after" {
  expect records("A_A_w_A", "4A") == "A0:-- A2:4- A6:--"
  expect records("w_A_A", "0A") == "A2:0- A4:--"
  expect records("A|w?A", "2A") == "A0:-- A4:2-"
}

test "a tank change or another date keeps it from a record, so it starts one" {
  gap = each("|", "/", ">", "<")
  expect records("A{gap}wl", "2A 3A") == "A0:-- A2:23"
  expect records("lw{gap}A", "0A 1A") == "A3:-- A0:10"
  expect records("A{gap}w{gap}l", "2A 4A") == "A0:-- A2:2- A4:-4"
}

test "a record of the same date is found past one of another date" {
  expect records("A>A<w", "4A") == "A0:4- A2:--"
}

test "a new record and a settled measurement have the measurement's own tank" {
  result = settle_script("A|w/l", "4- 2A")
  expect result.pairing.handlings[1].tank == "T1"
  expect result.settled == [
    Settled { measurement: 2, tank: "T1", verdict: :give(tag_of('A')) },
    Settled { measurement: 4, tank: none, verdict: :discard },
  ]
}

test "every wrong decision is named, in the order of their lines" {
  expect mistakes("Awlwlw", "3A 4C 5- 5- 2-? 1-")
    == [(2, :never_scanned), (4, :no_measurement), (5, :unreadable)]
  expect mistakes("Awlwl", "4A 3A") == [(1, :already_has), (2, :already_has)]
}

test "of two measurements for one place, the later one's decision is wrong" {
  expect mistakes(each("A_ww", "A|ww"), "3A 2A") == [(1, :already_has)]
}

test "a full record isn't passed over for another" {
  expect mistakes("A_Aww", "4A") == [(1, :already_has)]
}

test "a decision with a wrong tag still takes its measurement" {
  expect mistakes("Aww", "1C 2A") == [(1, :never_scanned)]
}

test "a decision names one line of a weighing, and leaves the others as they were" {
  expect records("Awrrl", "1-") == "A0:-4"
  expect records("Awrrl", "1- 3A") == "A0:34"
  expect mistakes("Awrrl", "3A") == [(1, :already_has)]

  pairing = settle_script("ABwrr", "2A 3-").pairing
  expect pairing.uncertain.is_empty() and pairing.reprints == [4]
}

test "the length after a reprint has to be discarded before its fish is given another" {
  expect mistakes("Awrll", "2- 4A") == [(2, :already_has)]
  expect records("Awrll", "2- 3- 4A") == "A0:14"
}

test "whatever is decided about a weighing's lines, only the earliest one's fish can have it" {
  // In the first, A keeps the weighing. In the others it's uncertain.
  script = each("BC_AwrAr", "BCAwrCr", "A_BC|wrr")
  positions = List.filled_by(script.size, at => at).filter(at => script[at] is 'w' | 'r')
  verdicts = positions.map(_ => each("", "-", "A", "B", "C"))

  var choices = List<Text>(), fish = List<Str>(), expected = List<Int>()
  if script == "BC_AwrAr" and verdicts[0] == "" { fish.push("A") }
  for i, verdict in verdicts {
    if verdict != "" { choices.push("{positions[i]}{verdict}") }
    if verdict is "" | "-" { continue }
    fish.push(verdict)
    if verdict != fish[0] { expected.push(choices.size) }
  }

  refused = mistakes(script, choices.join(" ")).filter(((_, fault)) => fault == :another_fish)
  expect refused.map(((line, _)) => line) == expected
}

test "each weighing has a fish of its own, even if the next is a repeat" {
  expect records("AwrBrr", "5B") == "A0:1- B3:5-"
}

test "a taken weighing is the reason before a full record, but not before a wrong tag" {
  expect mistakes("AwrlBw", "2B") == [(1, :another_fish)]
  expect mistakes("Awr", "2C") == [(1, :never_scanned)]
}

test "a wrong decision still takes its weighing, but one for a taken weighing fills no record" {
  expect mistakes("ABwr", "2C 3B") == [(1, :never_scanned), (2, :another_fish)]
  expect mistakes("AwrlwB", "2B 4B") == [(1, :another_fish)]
}

test "after damage, a fish that's scanned again still has one record to fill" {
  expect records("Aw?Al", "4A") == "A0:14"
  expect mistakes(each("Aw?Aw", "Al?Al"), "4A") == [(1, :already_has)]
}
