// A weight or a length that may be of the fish before, which is still on the device.
import server/scenarios
import ../main { expect_report }

test "a fish doesn't get the numbers of one that's still on the scale" with scenarios {
  input = """
    TANK R1
    2027-01-07 08:14:05 985.121002345678
    2027-01-07 08:14:10 250.4 g
    2027-01-07 08:14:15 985.121002345701
    2027-01-07 08:14:20 250.4 g
    2027-01-07 08:14:25 281 mm
    2027-01-07 08:14:30 198 g
    2027-01-07 08:14:35 262 mm
    2027-01-07 08:14:40 985.121002345746
    2027-01-07 08:14:45 301 g
    2027-01-07 08:14:50 295 mm
    """
  report = """
    Growth histories: 3 fish, 3 handlings
    Tag               Time                 Line  Tank  Weight g  Gain g  g/day  Length mm  Gain mm  mm/day
    985.121002345678  2027-01-07 08:14:05     2  R1       250.4
    985.121002345701  2027-01-07 08:14:15     4  R1
    985.121002345746  2027-01-07 08:14:40     9  R1         301                       295

    Uncertain measurements: 4
    Time                 Line  Tank  Amount  Unit  Why                                        Scanned fish
    2027-01-07 08:14:20     5  R1     250.4  g     the fish before may still be on the scale  985.121002345678 or 985.121002345701
    2027-01-07 08:14:25     6  R1       281  mm    the fish before may still be on the scale  985.121002345678 or 985.121002345701
    2027-01-07 08:14:30     7  R1       198  g     the fish before may still be on the scale  985.121002345678 or 985.121002345701
    2027-01-07 08:14:35     8  R1       262  mm    the fish before may still be on the scale  985.121002345678 or 985.121002345701
    """
  expect_report(input, report)
}

test "a repeated weight is noticed in another unit, and past skipped lines" with scenarios {
  input = """
    TANK R1
    2027-01-07 08:14:05 985.121002345678
    2027-01-07 08:14:10 ST,+00250.4  g
    2027-01-07 08:14:15 0.0 g
    2027-01-07 08:14:20 985.121002345701
    2027-01-07 08:14:25 US,+00251.0  g
    2027-01-07 08:14:30 985.121002345701
    2027-01-07 08:14:35 0.2504 kg
    2027-01-07 08:14:40 985.121002345746
    2027-01-07 08:14:45 250.5 g
    2027-01-07 08:14:50 281 mm
    """
  report = """
    Growth histories: 3 fish, 3 handlings
    Tag               Time                 Line  Tank  Weight g  Gain g  g/day  Length mm  Gain mm  mm/day
    985.121002345678  2027-01-07 08:14:05     2  R1       250.4
    985.121002345701  2027-01-07 08:14:20     5  R1
    985.121002345746  2027-01-07 08:14:40     9  R1       250.5                       281

    Uncertain measurements: 1
    Time                 Line  Tank  Amount  Unit  Why                                        Scanned fish
    2027-01-07 08:14:35     8  R1     250.4  g     the fish before may still be on the scale  985.121002345678 or 985.121002345701
    """
  expect_report(input, report)
}

test "a repeated weight that's already uncertain names the fish before too" with scenarios {
  input = """
    TANK R1
    2027-01-07 08:14:05 985.121002345678
    2027-01-07 08:14:10 250.4 g
    2027-01-07 08:14:15 985.121002345701
    2027-01-07 08:14:20 985.121002345746
    2027-01-07 08:14:25 250.4 g
    2027-01-07 08:14:30 281 mm
    TANK R2
    2027-01-07 08:14:35 985.121002345790
    2027-01-07 08:14:40 198 g
    2027-01-07 08:14:45 985.1210
    2027-01-07 08:14:50 198 g
    """
  report = """
    Growth histories: 4 fish, 4 handlings
    Tag               Time                 Line  Tank  Weight g  Gain g  g/day  Length mm  Gain mm  mm/day
    985.121002345678  2027-01-07 08:14:05     2  R1       250.4
    985.121002345701  2027-01-07 08:14:15     4  R1
    985.121002345746  2027-01-07 08:14:20     5  R1
    985.121002345790  2027-01-07 08:14:35     9  R2         198

    Uncertain measurements: 3
    Time                 Line  Tank  Amount  Unit  Why                             Scanned fish
    2027-01-07 08:14:25     6  R1     250.4  g     more than one fish was scanned  985.121002345678 or 985.121002345701 or 985.121002345746
    2027-01-07 08:14:30     7  R1       281  mm    more than one fish was scanned  985.121002345678 or 985.121002345701 or 985.121002345746
    2027-01-07 08:14:50    12  R2       198  g     a line before it is damaged     985.121002345790
    """
  expect_report(input, report, "line 11: expected a tag, a weight, a length or TANK and a name")
}

test "a fish that flaps doesn't give the next fish its numbers" with scenarios {
  input = """
    TANK R1
    2027-01-07 08:14:05 985.121002345678
    2027-01-07 08:14:10 250.4 g
    2027-01-07 08:14:15 250.5 g
    2027-01-07 08:14:20 985.121002345701
    2027-01-07 08:14:25 0.2504 kg
    2027-01-07 08:14:30 281 mm
    2027-01-07 08:14:35 198 g
    2027-01-07 08:14:40 262 mm
    2027-01-07 08:14:45 985.121002345746
    2027-01-07 08:14:50 301.5 g
    2027-01-07 08:14:55 290 mm
    """
  report = """
    Growth histories: 3 fish, 3 handlings
    Tag               Time                 Line  Tank  Weight g  Gain g  g/day  Length mm  Gain mm  mm/day
    985.121002345678  2027-01-07 08:14:05     2  R1       250.4
    985.121002345701  2027-01-07 08:14:20     5  R1
    985.121002345746  2027-01-07 08:14:45    10  R1       301.5                       290

    Uncertain measurements: 5
    Time                 Line  Tank  Amount  Unit  Why                                        Scanned fish
    2027-01-07 08:14:15     4  R1     250.5  g     may be of a fish that wasn't scanned       985.121002345678
    2027-01-07 08:14:25     6  R1     250.4  g     the fish before may still be on the scale  985.121002345678 or 985.121002345701
    2027-01-07 08:14:30     7  R1       281  mm    the fish before may still be on the scale  985.121002345678 or 985.121002345701
    2027-01-07 08:14:35     8  R1       198  g     the fish before may still be on the scale  985.121002345678 or 985.121002345701
    2027-01-07 08:14:40     9  R1       262  mm    the fish before may still be on the scale  985.121002345678 or 985.121002345701
    """
  expect_report(input, report)
}

test "a fish doesn't get the length of one that's still on the board" with scenarios {
  input = """
    TANK R1
    2027-01-07 08:14:05 985.121002345678
    2027-01-07 08:14:10 250.4 g
    2027-01-07 08:14:15 281 mm
    2027-01-07 08:14:20 985.121002345701
    2027-01-07 08:14:25 28.1 cm
    2027-01-07 08:14:30 198 g
    2027-01-07 08:14:35 262 mm
    2027-01-07 08:14:40 985.121002345746
    2027-01-07 08:14:45 301.5 g
    2027-01-07 08:14:50 262 mm
    2027-01-07 08:14:55 985.121002345790
    2027-01-07 08:15:00 263 mm
    """
  report = """
    Growth histories: 4 fish, 4 handlings
    Tag               Time                 Line  Tank  Weight g  Gain g  g/day  Length mm  Gain mm  mm/day
    985.121002345678  2027-01-07 08:14:05     2  R1       250.4                       281
    985.121002345701  2027-01-07 08:14:20     5  R1
    985.121002345746  2027-01-07 08:14:40     9  R1       301.5                       262
    985.121002345790  2027-01-07 08:14:55    12  R1                                   263

    Uncertain measurements: 3
    Time                 Line  Tank  Amount  Unit  Why                                        Scanned fish
    2027-01-07 08:14:25     6  R1       281  mm    the fish before may still be on the board  985.121002345678 or 985.121002345701
    2027-01-07 08:14:30     7  R1       198  g     may be of a fish that wasn't scanned       985.121002345701
    2027-01-07 08:14:35     8  R1       262  mm    may be of a fish that wasn't scanned       985.121002345701
    """
  expect_report(input, report)
}

test "an equal weight is no repeat after a length, a tank line or a pause" with scenarios {
  input = """
    TANK R1
    2027-01-07 08:14:05 985.121002345678
    2027-01-07 08:14:10 250.4 g
    2027-01-07 08:14:15 281 mm
    2027-01-07 08:14:20 985.121002345701
    2027-01-07 08:14:25 250.4 g
    TANK R2
    2027-01-07 08:14:30 985.121002345746
    2027-01-07 08:14:35 250.4 g
    2027-01-07 08:19:40 985.121002345790
    2027-01-07 08:19:45 250.4 g
    2027-01-07 08:19:50 279 mm
    """
  report = """
    Growth histories: 4 fish, 4 handlings
    Tag               Time                 Line  Tank  Weight g  Gain g  g/day  Length mm  Gain mm  mm/day
    985.121002345678  2027-01-07 08:14:05     2  R1       250.4                       281
    985.121002345701  2027-01-07 08:14:20     5  R1       250.4
    985.121002345746  2027-01-07 08:14:30     8  R2       250.4
    985.121002345790  2027-01-07 08:19:40    10  R2       250.4                       279

    Uncertain measurements: 0
    (none)
    """
  expect_report(input, report)
}

test "an equal measurement is no repeat across a length or a tank line" with scenarios {
  input = """
    TANK R1
    2027-01-07 08:14:05 985.121002345678
    2027-01-07 08:14:10 250.4 g
    2027-01-07 08:14:15 281 mm
    2027-01-07 08:14:20 198 g
    2027-01-07 08:14:25 985.121002345701
    2027-01-07 08:14:30 250.4 g
    2027-01-07 08:14:35 262 mm
    TANK R2
    2027-01-07 08:14:40 985.121002345746
    2027-01-07 08:14:45 262 mm
    """
  report = """
    Growth histories: 3 fish, 3 handlings
    Tag               Time                 Line  Tank  Weight g  Gain g  g/day  Length mm  Gain mm  mm/day
    985.121002345678  2027-01-07 08:14:05     2  R1       250.4                       281
    985.121002345701  2027-01-07 08:14:25     6  R1       250.4                       262
    985.121002345746  2027-01-07 08:14:40    10  R2                                   262

    Uncertain measurements: 1
    Time                 Line  Tank  Amount  Unit  Why                                   Scanned fish
    2027-01-07 08:14:20     5  R1       198  g     may be of a fish that wasn't scanned  985.121002345678
    """
  expect_report(input, report)
}

test "a repeat reaches back only one turn, even if damage began that turn" with scenarios {
  input = """
    TANK R1
    2027-01-07 08:14:05 985.121002345678
    2027-01-07 08:14:10 250.4 g
    2027-01-07 08:14:15 x?z
    2027-01-07 08:14:20 250.5 g
    2027-01-07 08:14:25 985.121002345701
    2027-01-07 08:14:30 250.4 g
    2027-01-07 08:14:35 281 mm
    """
  report = """
    Growth histories: 2 fish, 2 handlings
    Tag               Time                 Line  Tank  Weight g  Gain g  g/day  Length mm  Gain mm  mm/day
    985.121002345678  2027-01-07 08:14:05     2  R1       250.4
    985.121002345701  2027-01-07 08:14:25     6  R1       250.4                       281

    Uncertain measurements: 1
    Time                 Line  Tank  Amount  Unit  Why                          Scanned fish
    2027-01-07 08:14:20     5  R1     250.5  g     a line before it is damaged
    """
  expect_report(input, report, "line 4: expected a tag, a weight, a length or TANK and a name")
}
