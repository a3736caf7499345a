// Damaged lines, lines that have run together, and times that go back.
import server/scenarios { run_command }
import ../capture { read_bytes }
import ../main { expect_report, printed_rows, sample, stamped, with_tool }
import ../report { Report }

test "a damaged line is named, and the rest is still reported" with scenarios {
  with_tool(() => {
    result = run_command("", input: stamped(["985.000000000001", "985.0000", "250 g"]))
    expect result.exit_code == 1
    expect result.stderr == "trout: line 2: expected a tag, a weight, a length or TANK and a name\n"
    expect result.stdout.contains("250  g     a line before it is damaged  985.000000000001\n")
  })
}

test "a capture with a damaged byte still gets a report" (position: u16, new_byte: u8) {
  var input = copy sample
  input[Int(position) % input.size] = new_byte
  expect Report(read_bytes(input).events, :decimal).text().starts_with("Growth histories")
}

test "nothing is paired across a tank line that ran on from a comment" with scenarios {
  input = """
    TANK R1
    2027-01-07 08:14:05 985.121002345678
    # doneTANK R2
    2027-01-07 08:14:10 198 g
    TANK R3
    2027-01-07 08:14:15 985.121002345701
    2027-01-07 08:14:20 250.4 g
    2027-01-07 08:14:25 281 mm
    """
  report = """
    Growth histories: 2 fish, 2 handlings
    Tag               Time                 Line  Tank  Weight g  Gain g  g/day  Length mm  Gain mm  mm/day
    985.121002345678  2027-01-07 08:14:05     2  R1
    985.121002345701  2027-01-07 08:14:15     6  R3       250.4                       281

    Uncertain measurements: 1
    Time                 Line  Tank  Amount  Unit  Why                          Scanned fish
    2027-01-07 08:14:10     4           198  g     a line before it is damaged
    """
  expect_report(input, report, "line 3: two lines have run together")
}

test "two tank lines that ran together don't name a tank" with scenarios {
  input = """
    TANK BTANK C
    2027-01-07 08:14:05 985.121002345678
    2027-01-07 08:14:10 198 g
    2027-01-07 08:14:15 262 mm
    2027-01-07 08:14:20 985.121002345701
    2027-01-07 08:14:25 250.4 g
    2027-01-07 08:14:30 281 mm
    """
  report = """
    Growth histories: 2 fish, 2 handlings
    Tag               Time                 Line  Tank  Weight g  Gain g  g/day  Length mm  Gain mm  mm/day
    985.121002345678  2027-01-07 08:14:05     2
    985.121002345701  2027-01-07 08:14:20     5           250.4                       281

    Uncertain measurements: 2
    Time                 Line  Tank  Amount  Unit  Why                          Scanned fish
    2027-01-07 08:14:10     3           198  g     a line before it is damaged  985.121002345678
    2027-01-07 08:14:15     4           262  mm    a line before it is damaged  985.121002345678
    """
  expect_report(input, report, "line 1: two lines have run together")
}

test "a comment or a tank's name may still mention a tank" with scenarios {
  input = """
    TANK Fishtank 2
    2027-01-07 08:14:05 985.121002345678
    #TANK 4
    2027-01-07 08:14:10 250.4 g
    # moved to TANK 4
    2027-01-07 08:14:15 281 mm
    """
  report = """
    Growth histories: 1 fish, 1 handling
    Tag               Time                 Line  Tank        Weight g  Gain g  g/day  Length mm  Gain mm  mm/day
    985.121002345678  2027-01-07 08:14:05     2  Fishtank 2     250.4                       281

    Uncertain measurements: 0
    (none)
    """
  expect_report(input, report)
}

test "a time that goes back leaves an earlier pause alone" with scenarios {
  input = """
    TANK R1
    2027-01-07 08:14:05 985.121002345678
    2027-01-07 08:19:10 985.121002345701
    2027-01-07 08:19:15 198 g
    2027-01-07 08:19:20 262 mm
    2027-01-07 08:18:25 985.121002345746
    2027-01-07 08:18:30 250.4 g
    """
  report = """
    Growth histories: 3 fish, 3 handlings
    Tag               Time                 Line  Tank  Weight g  Gain g  g/day  Length mm  Gain mm  mm/day
    985.121002345678  2027-01-07 08:14:05     2  R1
    985.121002345701  2027-01-07 08:19:10     3  R1         198                       262
    985.121002345746  2027-01-07 08:18:25     6  R1

    Uncertain measurements: 1
    Time                 Line  Tank  Amount  Unit  Why                          Scanned fish
    2027-01-07 08:18:30     7  R1     250.4  g     a line before it is damaged  985.121002345746
    """
  expect_report(input, report, "line 6: its time is earlier than the one before")
}

test "noise doesn't split a handling in two" with scenarios {
  input = """
    TANK R1
    2027-01-07 08:14:05 985.121002345678
    2027-01-07 08:14:10 250.4 g
    2027-01-07 08:14:15 x?z
    2027-01-07 08:14:20 985.121002345678
    2027-01-07 08:14:25 281 mm
    2027-01-07 08:14:30 985.121002345701
    2027-01-07 08:14:35 198 g
    2027-01-07 08:14:40 262 mm
    """
  report = """
    Growth histories: 2 fish, 2 handlings
    Tag               Time                 Line  Tank  Weight g  Gain g  g/day  Length mm  Gain mm  mm/day
    985.121002345678  2027-01-07 08:14:05     2  R1       250.4                       281
    985.121002345701  2027-01-07 08:14:30     7  R1         198                       262

    Uncertain measurements: 0
    (none)

    Settled by hand: 1
    Time                 Line  Tank  Amount  Unit  Decision
    2027-01-07 08:14:25     6  R1       281  mm    985.121002345678
    """
  choices = "2027-01-07 08:14:25 281 mm = 985.121002345678"
  problem = "line 4: expected a tag, a weight, a length or TANK and a name"
  expect_report(input, report, problem, decisions: choices)
}

test "noise at midnight leaves a fish in hand with a record for each date" with scenarios {
  input = """
    TANK R1
    2027-01-07 23:59:47 985.121002345678
    2027-01-07 23:59:52 250.4 g
    2027-01-07 23:59:57 x?z
    2027-01-08 00:00:02 985.121002345678
    2027-01-08 00:00:07 281 mm
    """
  report = """
    Growth histories: 1 fish, 2 handlings
    Tag               Time                 Line  Tank  Weight g  Gain g  g/day  Length mm  Gain mm  mm/day
    985.121002345678  2027-01-07 23:59:47     2  R1       250.4
    985.121002345678  2027-01-08 00:00:02     5  R1

    Uncertain measurements: 1
    Time                 Line  Tank  Amount  Unit  Why                          Scanned fish
    2027-01-08 00:00:07     6  R1       281  mm    a line before it is damaged  985.121002345678
    """
  expect_report(input, report, "line 4: expected a tag, a weight, a length or TANK and a name")
}

test "a fish in hand gets a new record only after damage, and on another date" with scenarios {
  with_tool(() => {
    between = each("noise", "# a comment")
    input = """
      2027-01-07 23:59:50 985.000000000001
      2027-01-07 23:59:55 250 g
      2027-01-07 23:59:58 {between}
      2027-01-08 00:00:02 985.000000000001
      2027-01-08 00:00:05 281 mm
      2027-01-08 00:00:08 noise
      2027-01-08 00:00:10 985.000000000001
      """
    expect printed_rows("histories", input)[1..].map(row => row[2]).join(" ")
      == if between == "noise" { "1 4" } else { "1 7" }
  })
}
