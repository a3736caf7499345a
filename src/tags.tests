test "every spelling of a tag is the same fish" {
  text = each(
    "985.121002345678",
    "985121002345678",
    "985 121002345678",
    "985_121002345678",
    "3D9.1C2C4D44CE",
    "3d9.1c2c4d44ce",
    "3D91C2C4D44CE",
  )
  expect parse(text) == Tag { code: 985, serial: 121_002_345_678 }
}

test "a hexadecimal tag with no letters isn't read as decimal" {
  expect parse("384.1234567890") == Tag { code: 900, serial: 78_187_493_520 }
  expect parse("384.001234567890") == Tag { code: 384, serial: 1_234_567_890 }
}

test "the smallest and the largest tag" {
  expect parse(each("000.000000000000", "000.0000000000")) == Tag { code: 0, serial: 0 }
  expect parse(each("999.274877906943", "3E7.3FFFFFFFFF"))
    == Tag { code: 999, serial: 274_877_906_943 }
}

test "a damaged or impossible tag is refused" {
  text = each(
    "",
    "985",
    "985.",
    "985.12100234567",
    "985.1210023456",
    "985.1210023456789",
    "985.12100234567A",
    "985.+21002345678",
    "985..21002345678",
    "985.274877906944",
    "3D9.4000000000",
    "3E8.0000000001",
    "3D9.1C2C4D44CG",
  )
  expect parse(text) is none
}

test "a tag is printed with all of its digits" {
  tag = Tag { code: 40, serial: 171 }
  expect tag.spell(:decimal) == "040.000000000171"
  expect tag.spell(:hex) == "028.00000000AB"
}

test "both printed spellings read back" (tag: Tag, spelling: Spelling) {
  expect parse(tag.spell(spelling)) == tag
}
