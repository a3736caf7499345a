// A weight that the scale prints again, and what decisions can do with it.
import server/scenarios
import ../main { expect_refusal, expect_report }

test "a reprint doesn't cost a fish its length" with scenarios {
  input = """
    TANK R1
    2027-01-07 08:14:05 985.121002345678
    2027-01-07 08:14:10 250.4 g
    2027-01-07 08:14:15 250.4 g
    2027-01-07 08:14:20 281 mm
    2027-01-07 08:14:25 985.121002345701
    2027-01-07 08:14:30 198 g
    2027-01-07 08:14:35 262 mm
    """
  report = """
    Growth histories: 2 fish, 2 handlings
    Tag               Time                 Line  Tank  Weight g  Gain g  g/day  Length mm  Gain mm  mm/day
    985.121002345678  2027-01-07 08:14:05     2  R1       250.4                       281
    985.121002345701  2027-01-07 08:14:25     6  R1         198                       262

    Uncertain measurements: 0
    (none)
    """
  expect_report(input, report)
}

test "reprints are noticed in another unit, and past skipped lines and a second scan"
    with scenarios {
  input = """
    TANK R1
    2027-01-07 08:14:05 985.121002345678
    2027-01-07 08:14:10 ST,+00250.4  g
    2027-01-07 08:14:15 US,+00263.0  g
    2027-01-07 08:14:20 ST,+00250.4  g
    2027-01-07 08:14:25 3D9.1C2C4D44CE
    2027-01-07 08:14:30 0.2504 kg
    2027-01-07 08:14:35 28.1 cm
    TANK R2
    2027-02-06 08:14:40 985.121002345678
    2027-02-06 08:14:45 310.4 g
    2027-02-06 08:14:50 310.4 g
    2027-02-06 08:14:55 301 mm
    """
  report = """
    Growth histories: 1 fish, 2 handlings
    Tag               Time                 Line  Tank  Weight g  Gain g  g/day  Length mm  Gain mm  mm/day
    985.121002345678  2027-01-07 08:14:05     2  R1       250.4                       281
    985.121002345678  2027-02-06 08:14:40    10  R2       310.4      60      2        301       20   0.667

    Uncertain measurements: 0
    (none)
    """
  expect_report(input, report)
}

test "a weight that differs, or comes after a length, is no reprint" with scenarios {
  input = """
    TANK R1
    2027-01-07 08:14:05 985.121002345678
    2027-01-07 08:14:10 250.4 g
    2027-01-07 08:14:15 250.5 g
    2027-01-07 08:14:20 281 mm
    2027-01-07 08:14:25 985.121002345701
    2027-01-07 08:14:30 198 g
    2027-01-07 08:14:35 262 mm
    2027-01-07 08:14:40 198 g
    """
  report = """
    Growth histories: 2 fish, 2 handlings
    Tag               Time                 Line  Tank  Weight g  Gain g  g/day  Length mm  Gain mm  mm/day
    985.121002345678  2027-01-07 08:14:05     2  R1       250.4
    985.121002345701  2027-01-07 08:14:25     6  R1         198                       262

    Uncertain measurements: 3
    Time                 Line  Tank  Amount  Unit  Why                                   Scanned fish
    2027-01-07 08:14:15     4  R1     250.5  g     may be of a fish that wasn't scanned  985.121002345678
    2027-01-07 08:14:20     5  R1       281  mm    may be of a fish that wasn't scanned  985.121002345678
    2027-01-07 08:14:40     9  R1       198  g     may be of a fish that wasn't scanned  985.121002345701
    """
  expect_report(input, report)
}

test "a reprint ends a silence, like any weight" with scenarios {
  input = """
    TANK R1
    2027-01-07 08:14:05 985.121002345678
    2027-01-07 08:14:10 250.4 g
    2027-01-07 08:15:50 250.4 g
    2027-01-07 08:17:30 281 mm
    """
  report = """
    Growth histories: 1 fish, 1 handling
    Tag               Time                 Line  Tank  Weight g  Gain g  g/day  Length mm  Gain mm  mm/day
    985.121002345678  2027-01-07 08:14:05     2  R1       250.4                       281

    Uncertain measurements: 0
    (none)
    """
  expect_report(input, report)
}

test "the worksheet has one block for an uncertain weighing" with scenarios {
  input = """
    TANK R1
    2027-01-07 08:14:05 985.121002345678
    2027-01-07 08:14:10 250.4 g
    2027-01-07 08:14:15 281 mm
    2027-01-07 08:14:20 198 g
    2027-01-07 08:14:25 198 g
    2027-01-07 08:14:30 198 g
    2027-01-07 08:14:35 262 mm
    """
  worksheet = """
    # Line 5, R1: may be of a fish that wasn't scanned
    # 2027-01-07 08:14:20 198 g = 985.121002345678 # last 250.4 g on 2027-01-07
    # 2027-01-07 08:14:20 198 g = discard

    # Line 8, R1: may be of a fish that wasn't scanned
    # 2027-01-07 08:14:35 262 mm = 985.121002345678 # last 281 mm on 2027-01-07
    # 2027-01-07 08:14:35 262 mm = discard
    """
  expect_report(input, worksheet, options: "--worksheet")
}

test "decisions that discard reprints and give their lengths still work" with scenarios {
  input = """
    TANK R1
    2027-01-07 08:14:05 985.121002345678
    2027-01-07 08:14:10 250.4 g
    2027-01-07 08:14:15 250.4 g
    2027-01-07 08:14:20 281 mm
    2027-01-07 08:14:25 985.121002345701
    2027-01-07 08:14:30 198 g
    2027-01-07 08:14:30 198 g
    2027-01-07 08:14:35 262 mm
    """
  choices = """
    2027-01-07 08:14:15 250.4 g = discard
    2027-01-07 08:14:20 281 mm = 985.121002345678
    2027-01-07 08:14:30 198 g = discard
    """
  report = """
    Growth histories: 2 fish, 2 handlings
    Tag               Time                 Line  Tank  Weight g  Gain g  g/day  Length mm  Gain mm  mm/day
    985.121002345678  2027-01-07 08:14:05     2  R1       250.4                       281
    985.121002345701  2027-01-07 08:14:25     6  R1         198                       262

    Uncertain measurements: 0
    (none)

    Settled by hand: 3
    Time                 Line  Tank  Amount  Unit  Decision
    2027-01-07 08:14:15     4  R1     250.4  g     discard
    2027-01-07 08:14:20     5  R1       281  mm    985.121002345678
    2027-01-07 08:14:30     8  R1       198  g     discard
    """
  expect_report(input, report, decisions: choices)
}

test "a decision can't put one weighing in two histories" with scenarios {
  input = """
    TANK R1
    2027-01-07 08:14:05 985.121002345678
    2027-01-07 08:14:10 250.4 g
    2027-01-07 08:14:10 250.4 g
    2027-01-07 08:14:15 281 mm
    2027-01-07 08:14:20 985.121002345701
    2027-01-07 08:14:25 262 mm
    """
  report = """
    Growth histories: 2 fish, 2 handlings
    Tag               Time                 Line  Tank  Weight g  Gain g  g/day  Length mm  Gain mm  mm/day
    985.121002345678  2027-01-07 08:14:05     2  R1                                   281
    985.121002345701  2027-01-07 08:14:20     6  R1       250.4                       262

    Uncertain measurements: 0
    (none)

    Settled by hand: 2
    Time                 Line  Tank  Amount  Unit  Decision
    2027-01-07 08:14:10     3  R1     250.4  g     985.121002345701
    2027-01-07 08:14:10     4  R1     250.4  g     discard
    """
  give = "2027-01-07 08:14:10 250.4 g = 985.121002345701"
  discard = "2027-01-07 08:14:10 250.4 g = discard"
  expect_refusal(input, give, ["decision line 1: another fish has that weighing"])
  expect_report(input, report, decisions: "{discard}\n{give}")
}

test "a reprint that's given to an unscanned fish is refused for its tag" with scenarios {
  input = """
    TANK R1
    2027-01-07 08:14:05 985.121002345678
    2027-01-07 08:14:10 250.4 g
    2027-01-07 08:14:15 250.4 g
    2027-01-07 08:14:20 281 mm
    """
  choices = """
    # the reprint
    2027-01-07 08:14:15 250.4 g = 985.121002345790
    """
  expect_refusal(input, choices, ["decision line 2: its tag is scanned nowhere in the capture"])
}
