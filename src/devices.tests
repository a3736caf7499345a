test "the reader's lines" {
  expect recognize(each("985.121002345678", "3D9.1C2C4D44CE"))
    == :tag(Tag { code: 985, serial: 121_002_345_678 })
}

test "the scale's lines" {
  text =
    each("250.4 g", "250.4G", "0.2504 kg", "ST,+00250.4  g", "ST,GS,+  250.40g", "ST,NT,.2504kg")
  expect recognize(text) == :reading(:weight, 250.4)
}

test "the board's lines" {
  expect recognize(each("312.5 mm", "0312.5MM", "31.25 cm")) == :reading(:length, 312.5)
}

test "an unsettled or empty scale hasn't weighed a fish" {
  expect recognize(each("US,+00250.4  g", "US,GS,250 g", "ST,+00000.0  g", "-12.5 g", "0 mm"))
    == :idle
}

test "a damaged line is nobody's" {
  text = each(
    "",
    "g",
    ". g",
    "250.4",
    "250.4 mg",
    "250,4 g",
    "25 0.4 g",
    "2.5.4 g",
    "2e3 g",
    "+-250 g",
    "250.0004 g",
    "99999999999999999999 g",
    "OL,+99999.9  g",
    "ST,312 mm",
    "US,+00250.4  g985.121002345678",
    "985.121002345678250.4 g",
    "250 g312 mm",
  )
  expect recognize(text) is none
}

test "every unit converts exactly" (thousandths: u32) {
  amount = Amount.units(Int(thousandths) + 1)
  units = amount.units
  expect recognize("{amount} g") == :reading(:weight, amount)
  expect recognize("{units / 1_000_000}.{(units % 1_000_000).zero_pad(6)} kg")
    == :reading(:weight, amount)
  expect recognize("{amount} mm") == :reading(:length, amount)
  expect recognize("{units / 10_000}.{(units % 10_000).zero_pad(4)} cm")
    == :reading(:length, amount)
}
