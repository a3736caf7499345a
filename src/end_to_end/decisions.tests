// What a decision does, and when it's refused.
import csv
import server/scenarios { CommandResult, run_command, write_file }
import ../main {
  expect_refusal, expect_report, run_capture, sample, sample_report, stamped, with_tool,
}

test "with no decisions, the report only gains an empty list" with scenarios {
  with_tool(() => {
    write_file("choices", each("", "\u{feff}# none yet\r\n\r\n\u{feff}# still none"))
    expect run_command("--settle choices", input: sample.utf8_lossy())
      == CommandResult { stdout: sample_report.utf8_lossy() + "\nSettled by hand: 0\n(none)\n" }
  })
}

test "decisions give a weight to a fish, and discard another" with scenarios {
  input = """
    TANK R1
    2027-01-07 08:14:05 985.121002345678
    2027-01-07 08:14:10 250.4 g
    2027-01-07 08:14:15 281 mm
    2027-01-07 08:14:20 985.121002345701
    2027-01-07 08:14:25 198 g
    2027-01-07 08:14:30 262 mm
    TANK R1
    2027-02-06 09:00:05 985.121002345678
    2027-02-06 09:00:10 985.121002345701
    2027-02-06 09:00:15 243 g
    2027-02-06 09:00:20 277 mm
    2027-02-06 09:00:25 12 g
    """
  choices = """
    # February

    2027-02-06 09:00:25 12 g = discard # the net
    2027-02-06 09:00:15 243 g = 985.121002345701
    """
  report = """
    Growth histories: 2 fish, 4 handlings
    Tag               Time                 Line  Tank  Weight g  Gain g  g/day  Length mm  Gain mm  mm/day
    985.121002345678  2027-01-07 08:14:05     2  R1       250.4                       281
    985.121002345678  2027-02-06 09:00:05     9  R1
    985.121002345701  2027-01-07 08:14:20     5  R1         198                       262
    985.121002345701  2027-02-06 09:00:10    10  R1         243      45    1.5

    Uncertain measurements: 1
    Time                 Line  Tank  Amount  Unit  Why                             Scanned fish
    2027-02-06 09:00:20    12  R1       277  mm    more than one fish was scanned  985.121002345678 or 985.121002345701

    Settled by hand: 2
    Time                 Line  Tank  Amount  Unit  Decision
    2027-02-06 09:00:15    11  R1       243  g     985.121002345701
    2027-02-06 09:00:25    13  R1        12  g     discard
    """
  expect_report(input, report, decisions: choices)
}

test "a decision starts a record for a missed scan, and the next joins it" with scenarios {
  input = """
    TANK R1
    2027-01-07 08:14:05 985.121002345678
    2027-01-07 08:14:10 250.4 g
    2027-01-07 08:14:15 281 mm
    2027-01-07 08:14:20 985.121002345701
    2027-01-07 08:14:25 198 g
    2027-01-07 08:14:30 262 mm
    TANK R1
    2027-02-06 09:00:05 985.121002345678
    2027-02-06 09:00:10 310.4 g
    2027-02-06 09:00:15 301 mm
    2027-02-06 09:00:20 243 g
    2027-02-06 09:00:25 277 mm
    """
  choices = "2027-02-06 09:00:25 27.7 cm = 985.121002345701\r\n"
    + "2027-02-06 09:00:20 0.243 kg = 3D9.1C2C4D44E5\r"
  report = """
    Growth histories: 2 fish, 4 handlings
    Tag               Time                 Line  Tank  Weight g  Gain g  g/day  Length mm  Gain mm  mm/day
    985.121002345678  2027-01-07 08:14:05     2  R1       250.4                       281
    985.121002345678  2027-02-06 09:00:05     9  R1       310.4      60      2        301       20   0.667
    985.121002345701  2027-01-07 08:14:20     5  R1         198                       262
    985.121002345701  2027-02-06 09:00:20    12  R1         243      45    1.5        277       15     0.5

    Uncertain measurements: 0
    (none)

    Settled by hand: 2
    Time                 Line  Tank  Amount  Unit  Decision
    2027-02-06 09:00:20    12  R1       243  g     985.121002345701
    2027-02-06 09:00:25    13  R1       277  mm    985.121002345701
    """
  expect_report(input, report, decisions: choices)
}

test "a weight that's in a history can be replaced" with scenarios {
  input = """
    TANK R1
    2027-01-07 08:14:05 985.121002345678
    2027-01-07 08:14:10 250.4 g
    2027-01-07 08:14:15 281 mm
    2027-01-07 08:14:20 985.121002345701
    2027-01-07 08:14:25 198 g
    2027-01-07 08:14:30 262 mm
    TANK R1
    2027-02-06 09:00:05 985.121002345678
    2027-02-06 09:00:10 322.9 g
    2027-02-06 09:00:15 310.4 g
    2027-02-06 09:00:20 301 mm
    """
  choices = """
    2027-02-06 09:00:15 310.4 g = 985.121002345678
    2027-02-06 09:00:10 322.9 g = discard
    """
  report = """
    Growth histories: 2 fish, 3 handlings
    Tag               Time                 Line  Tank  Weight g  Gain g  g/day  Length mm  Gain mm  mm/day
    985.121002345678  2027-01-07 08:14:05     2  R1       250.4                       281
    985.121002345678  2027-02-06 09:00:05     9  R1       310.4      60      2
    985.121002345701  2027-01-07 08:14:20     5  R1         198                       262

    Uncertain measurements: 1
    Time                 Line  Tank  Amount  Unit  Why                                   Scanned fish
    2027-02-06 09:00:20    12  R1       301  mm    may be of a fish that wasn't scanned  985.121002345678

    Settled by hand: 2
    Time                 Line  Tank  Amount  Unit  Decision
    2027-02-06 09:00:10    10  R1     322.9  g     discard
    2027-02-06 09:00:15    11  R1     310.4  g     985.121002345678
    """
  expect_report(input, report, decisions: choices)
}

test "a decision reaches across a pause or damage, but not a tank change" with scenarios {
  input = """
    TANK R1
    2027-01-07 08:14:05 985.121002345678
    TANK R2
    2027-01-07 08:14:10 250.4 g
    2027-01-07 08:24:15 198 g
    2027-01-07 08:24:20 985.121002345701
    2027-01-07 08:24:25 262 mm
    2027-01-07 08:24:30 985.121002345746
    2027-01-07 08:24:35 98x g
    2027-01-07 08:29:40 305 g
    """
  choices = """
    2027-01-07 08:14:10 250.4 g = 985.121002345678
    2027-01-07 08:24:15 198 g = 985.121002345701
    2027-01-07 08:24:25 262 mm = 985.121002345701
    2027-01-07 08:29:40 305 g = 985.121002345746
    """
  report = """
    Growth histories: 3 fish, 4 handlings
    Tag               Time                 Line  Tank  Weight g  Gain g  g/day  Length mm  Gain mm  mm/day
    985.121002345678  2027-01-07 08:14:05     2  R1
    985.121002345678  2027-01-07 08:14:10     4  R2       250.4
    985.121002345701  2027-01-07 08:24:20     6  R2         198                       262
    985.121002345746  2027-01-07 08:24:30     8  R2         305

    Uncertain measurements: 0
    (none)

    Settled by hand: 4
    Time                 Line  Tank  Amount  Unit  Decision
    2027-01-07 08:14:10     4  R2     250.4  g     985.121002345678
    2027-01-07 08:24:15     5  R2       198  g     985.121002345701
    2027-01-07 08:24:25     7  R2       262  mm    985.121002345701
    2027-01-07 08:29:40    10  R2       305  g     985.121002345746
    """
  problem = "line 9: expected a tag, a weight, a length or TANK and a name"
  expect_report(input, report, problem, decisions: choices)
}

test "no decision reaches across a tank line, whole or damaged" with scenarios {
  with_tool(() => {
    input = stamped(["985.000000000001", each("TANK 1", "TANK:1", "# doneTANK 1"), "250 g"])
    result = run_capture(input, stamped(["250 g = 985.000000000001"]), "--csv histories")
    expect csv.rows(result.stdout, ',')[1..].map(row => "{row[2]}:{row[4]}") == ["1:", "3:250"]
  })
}

test "a record can't be given a second weight" with scenarios {
  input = """
    TANK R1
    2027-01-07 08:14:05 985.121002345678
    2027-01-07 08:14:10 250.4 g
    2027-01-07 08:14:15 281 mm
    2027-01-07 08:14:20 985.121002345701
    2027-01-07 08:14:25 198 g
    2027-01-07 08:14:30 262 mm
    TANK R1
    2027-02-06 09:00:05 985.121002345678
    2027-02-06 09:00:10 322.9 g
    2027-02-06 09:00:15 310.4 g
    2027-02-06 09:00:20 301 mm
    """
  choices = """
    # weighed again
    2027-02-06 09:00:20 301 mm = 985.121002345678
    2027-02-06 09:00:15 310.4 g = 985.121002345678
    """
  expect_refusal(input, choices, [
    "decision line 3: its record already has a measurement of that kind",
  ])
}

test "a measurement can't be given to a fish that's never scanned" with scenarios {
  input = """
    2027-01-07 08:14:05 985.121002345678
    2027-01-07 08:14:10 985.121002345701
    2027-01-07 08:14:15 198 g
    2027-01-07 08:14:20 262 mm
    """
  choices = """
    2027-01-07 08:14:15 198 g = 985.121002345701
    2027-01-07 08:14:20 262 mm = 985.121002345790
    """
  expect_refusal(input, choices, ["decision line 2: its tag is scanned nowhere in the capture"])
}

test "only the wrong decisions are named, even if the capture is damaged" with scenarios {
  choices = stamped(["251 g = discard", "250 g = discard", "250 g"])
  expect_refusal(stamped(["985.0", "250 g"]), choices, [
    "decision line 1: no measurement with that time and amount is left for it to name",
    "decision line 3: expected a time, a weight or a length, = and then a tag or discard",
  ])
}
