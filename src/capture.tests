const fish = "985.121002345678"

// Other modules' tests use these two as well.
pub fn read_bytes(file: [u8]) -> Capture {
  var capture = Capture(2m)
  for line in file.split('\n') { capture.add_line(line) }
  capture
}

pub fn read_lines(lines: [Text]) -> Capture { read_bytes(lines.join("\n")) }

fn outline(lines: [Text]) -> Text {
  words: List<Text> = read_lines(lines).events.map(event => match event {
    :scan(_) => "scan"
    :measurement(measurement) => "{measurement.kind.name}"
    :tank_change(name) => "tank({name else "?"})"
    :pause => "pause"
    :damage => "damage"
  })

  words.join(" ")
}

test "events keep their line, time and value" {
  capture = read_lines([
    "# Spring grading",
    "2027-01-07 08:14:03 {fish}",
    "",
    "2027-01-07T08:14:05.250\t250.4 g  ",
  ])
  at = time.parse("2027-01-07T08:14:03Z") else panic("that's a time")
  expect capture.events == [
    :scan(Scan { line: 2, at, tag: Tag { code: 985, serial: 121_002_345_678 } }),
    :measurement(Measurement { line: 4, at: at + 2250ms, kind: :weight, amount: 250.4 }),
  ]
  expect capture.problems.is_empty()
}

test "a tank line needs no time" {
  expect outline([each("TANK Raceway 2", "2027-01-07 08:00:00 tank  Raceway 2 ")])
    == "tank(Raceway 2)"
}

test "comments and empty lines may have a time" {
  expect outline([each("2027-01-07 08:00:00", "2027-01-07 08:00:00 # torn fin", " ")]) == ""
}

test "a damaged tank line still ends the tank" {
  line = each("TANK", "TANK:4", "2027-01-07 08:0 TANK 4", "TANK 4\u{1b}[2J", "TANK 4\r250 g")
  expect outline([line]) == "tank(?) damage"
}

test "a tank line with any one byte changed is a tank change or damage, unless it's a comment" {
  (stamp, tank_line) = (each("", "2027-01-07 08:00:00 "), "TANK 4")
  for index in 0..stamp.size + tank_line.size {
    for byte in 0..256 {
      var line = concat([stamp, tank_line]), capture = Capture(2m)
      line[index] = u8(byte)
      capture.add_line(line)
      is_comment = byte == '#' and (index == 0 or index == stamp.size)
      expect capture.events.is_empty() == is_comment
      expect capture.events.all(event => event is :tank_change(_) | :damage)
    }
  }
}

test "a device's line that runs on from a tank line isn't lost in the tank's name" {
  line = "{each("TANK 2", "TANK 2 ", "TANK ")}2027-01-07 08:00:05 {each(fish, "250 g", "300 mm")}"
  expect outline([line]) == "tank(?) damage"
}

test "a scan that runs on from a comment isn't lost in it" {
  expect outline(["# torn fin2027-01-07 08:00:05 {fish}"]) == "damage"
}

test "a tank line isn't lost in a comment that ends with a lone carriage return" {
  expect outline(["# done\rTANK 2"]) == "tank(?) damage"
}

test "a # leaves out the line that follows it, and a comment may mention anything" {
  line = "2027-01-07 08:00:05 {each(fish, "250 g", "TANK 2")}"
  expect outline([each("#", "# ", "## ", "# #\t") + line]) == ""
  expect outline(["# {each("TANK 2 is next", "was 250 g", "fed 2027-01-07 08:00 by Jo")}"]) == ""
}

test "TANK begins a second line only in capitals, joined to the text before and with a name" {
  text =
    each("Fishtank 2", "FISHTANK", "FISHTANKS 2", "FISHTANK:2", "TANK 2", "B TANK 2", "B#TANK 2")
  expect outline(["{each("#", "# ", "#\t")}{text}{each("", " ")}"]) == ""
  expect outline(["TANK {text}{each("", " ")}"]) == "tank({text})"
  expect outline([each("TANK FISHTANK 2", "#TANK BTANK C", "#2027-01-07 08:00:00 TANK BTANK C")])
    == "tank(?) damage"
}

test "a device's line that a tank line ran on from is unreadable, and ends the tank" {
  line = "2027-01-07 08:00:00 250 gTANK 2"
  expect outline([line]) == "tank(?) damage"
  expect read_lines([line]).problems == [Problem { line: 1, fault: :unrecognized }]
}

test "a tank's name may have a time in it" {
  name = each("2027-01-07", "2 since 2027-01-07 08:00", "2027-01-07 08:00 batch", "over 250 g")
  expect outline(["TANK {name}"]) == "tank({name})"
}

test "a tank line's time is checked like any other" {
  late_scan = ["2027-01-07 08:00:05 TANK 2", "2027-01-07 08:00:00 {fish}"]
  late_tank = ["2027-01-07 08:00:05 {fish}", "2027-01-07 08:00:00 TANK 2"]
  expect outline(late_scan) == "tank(2) damage scan"
  expect outline(late_tank) == "scan damage tank(2)"
  expect read_lines(each(late_scan, late_tank)).problems
    == [Problem { line: 2, fault: :clock_went_back }]
}

test "only a silence over the limit is a pause" {
  expect outline(["2027-01-07 23:59:00 {fish}", "2027-01-08 00:01:00 250 g"]) == "scan weight"
  expect outline(["2027-01-07 23:59:00 {fish}", "2027-01-08 00:01:00.001 250 g"])
    == "scan pause weight"
}

test "an idle scale doesn't hide a pause" {
  expect outline([
    "2027-01-07 08:00:00 {fish}",
    "2027-01-07 08:01:30 ST,+00000.0  g",
    "2027-01-07 08:03:00 250 g",
  ]) == "scan pause weight"
}

test "a pause clears only the damage that's known to come before it" {
  first = "2027-01-07 08:00:00 {fish}"
  last = "2027-01-07 09:00:00 {fish}"
  expect outline([first, "2027-01-07 08:00:01 985.12", last]) == "scan damage pause scan"
  expect outline([first, "2027-01-07 08:59:59 985.12", last]) == "scan pause damage scan"
  expect outline([first, "985.12", last]) == "scan damage pause damage scan"
  expect outline([first, "985.12", "TANK 2", last]) == "scan damage tank(2) pause scan"
}

test "the silence after a time that's too early isn't a pause" {
  lines = ["2027-01-07 08:00:00 {fish}", "2027-01-07 07:00:01 985.12", "2027-01-07 08:00:02 {fish}"]
  expect not outline(lines).contains("pause")
}

test "the silence before a time that's too late isn't a pause" {
  lines = ["2027-01-07 08:00:00 {fish}", "2027-01-07 09:00:01 250 g", "2027-01-07 08:00:02 281 mm"]
  expect outline(lines) == "scan damage weight damage length"
}

test "a pause that isn't next to a wrong time is still a pause" {
  expect outline([
    "2027-01-07 08:00:00 {fish}",
    "2027-01-07 09:00:00 {fish}",
    "2027-01-07 09:00:05 {fish}",
    "2027-01-07 09:00:04 {fish}",
    "2027-01-07 09:00:06 {fish}",
    "2027-01-07 10:00:00 {fish}",
  ]) == "scan pause scan scan damage scan scan pause scan"
  expect outline([
    "2027-01-07 08:00:00 {fish}",
    "2027-01-07 07:00:01 TANK 2",
    "2027-01-07 08:00:02 {fish}",
  ]) == "scan damage tank(2) pause scan"
}

test "each problem is reported with its line" {
  lines: List<Text> = [
    "2027-01-07 08:00:05 985.12",
    "2027-02-30 08:00:06 250 g",
    "2027-01-07 08:00:04 250 g",
    "2027-01-07 08:00:04 312 mm",
    "# torn fin2027-01-07 08:00:09 250 g",
  ]
  expect outline(lines) == "damage damage damage weight length damage"
  expect read_lines(lines).problems == [
    Problem { line: 1, fault: :unrecognized },
    Problem { line: 2, fault: :no_time },
    Problem { line: 3, fault: :clock_went_back },
    Problem { line: 5, fault: :run_together },
  ]
}

test "a line with a damaged byte is read, or reported as damage" (position: u8, new_byte: u8?) {
  var line = concat(["2027-01-07 08:00:00 ", each(fish, "ST,GS,+0.2504 kg", "31.2 cm", "TANK 4")])
  index = Int(position) % line.size
  if new_byte is some(byte) { line[index] = byte } else { line.truncate(index) }

  var capture = Capture(2m)
  capture.add_line(line)
  expect capture.problems.size == capture.events.count(event => event is :damage)
}
