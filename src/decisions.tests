import time

const at = "2027-02-06 09:02:58"

pub fn read_decisions(lines: [Text]) -> Decisions {
  var file = Decisions()
  for line in lines { file.add_line(line) }
  file
}

test "times, amounts and tags are read as in a capture" {
  stamp = each(at, "2027-02-06T09:02:58.000")
  amount = each("243.5 g", "0.2435 kg", "ST,+00243.5  g")
  tag = each("985.121002345701", "985 121002345701", "3D9.1C2C4D44E5")
  file = read_decisions([" {stamp} {amount}{each(" = ", "=", "\t=\t")}{tag}{each("", " # a = b")}"])
  moment = time.parse("2027-02-06T09:02:58Z") else panic("that's a time")
  expect file.readable == [
    Decision {
      place: Place { file: 0, line: 1 },
      reading: Reading { at: moment, kind: :weight, amount: 243.5 },
      verdict: :give(Tag { code: 985, serial: 121_002_345_701 }),
    },
  ]
  expect file.unreadable_lines.is_empty()
}

test "empty lines and comments are skipped, but counted" {
  file =
    read_decisions(["", " \t", "# {at} 1 g = discard", "# fishTANK 2", "{at} 27.9 cm = discard#"])
  expect file.readable.map(each => (each.place.line, each.reading.kind, each.verdict))
    == [(5, :length, :discard)]
  expect file.unreadable_lines.is_empty()
}

test "any other line is unreadable" {
  line = each(
    "243.5 g = discard",
    at,
    "{at} 243.5 g",
    "{at} 243.5 g = # discard",
    "{at} 243.5 = discard",
    "{at} 243.5001 g = discard",
    "{at} 0 g = discard",
    "{at} US,+00243.5  g = discard",
    "{at} 985.121002345701 = discard",
    "{at} 243.5 g = 985.1210",
    "{at} 243.5 g = Discard",
    "{at} 243.5 g = discard = discard",
    "{at} 243.5 g = discard{at} 279 mm = discard",
    "# February\r{at} 243.5 g = discard",
    " Line 18, Raceway 2: more than one fish was scanned",
  )
  file = read_decisions(["", line])
  expect file.readable.is_empty() and file.unreadable_lines == [Place { file: 0, line: 2 }]
}

test "a decision with a damaged byte is read or reported" (position: u8, new_byte: u8) {
  var line = concat(["{at} 243.5 g = ", each("discard", "3D9.1C2C4D44E5")]), file = Decisions()
  line[Int(position) % line.size] = new_byte
  file.add_line(line)
  expect file.readable.size + file.unreadable_lines.size == if line[0] == '#' { 0 } else { 1 }
}
