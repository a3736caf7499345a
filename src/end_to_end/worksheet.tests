// What --worksheet offers, and using it as a file of decisions.
import server/scenarios { CommandResult, run_command }
import ../main { expect_report, run_capture, sample, stamped, with_tool }
import ../report { Section }

test "the worksheet offers each fish, with its last measurement" with scenarios {
  input = """
    2027-01-07 08:14:05 12 g
    TANK R1
    2027-01-07 08:15:05 985.121002345678
    2027-01-07 08:15:10 985.121002345701
    2027-01-07 08:15:15 198 g
    2027-01-07 08:15:20 262 mm
    TANK R2
    2027-02-06 09:00:05 985.121002345701
    2027-02-06 09:00:10 985.121002345746
    2027-02-06 09:00:15 243 g
    """
  choices = "2027-01-07 08:15:15 198 g = 985.121002345701"
  worksheet = """
    # Line 1: no fish was scanned
    # 2027-01-07 08:14:05 12 g = discard

    # Line 6, R1: more than one fish was scanned
    # 2027-01-07 08:15:20 262 mm = 3D9.1C2C4D44CE
    # 2027-01-07 08:15:20 262 mm = 3D9.1C2C4D44E5
    # 2027-01-07 08:15:20 262 mm = discard

    # Line 10, R2: more than one fish was scanned
    # 2027-02-06 09:00:15 243 g = 3D9.1C2C4D44E5 # last 198 g on 2027-01-07
    # 2027-02-06 09:00:15 243 g = 3D9.1C2C4D4512
    # 2027-02-06 09:00:15 243 g = discard
    """
  expect_report(input, worksheet, decisions: choices, options: "--worksheet --tags hex")
}

test "the sample's worksheet settles nothing until a # is removed" with scenarios {
  worksheet = """
    # Line 18, Raceway 2: more than one fish was scanned
    # 2027-02-06 09:02:58 243.5 g = 985.121002345701 # last 198 g on 2027-01-07
    # 2027-02-06 09:02:58 243.5 g = 985.121002345746
    # 2027-02-06 09:02:58 243.5 g = discard

    # Line 20, Raceway 3: no fish was scanned
    # 2027-02-06 09:03:30 279 mm = discard
    """
  with_tool(() => {
    input = sample.utf8_lossy()
    expect run_command("in --worksheet") == CommandResult { stdout: "{worksheet}\n" }
    expect run_capture(input, worksheet, "--worksheet") == CommandResult { stdout: "{worksheet}\n" }

    var lines = worksheet.lines().map(line => Text(line))
    for index in [each(1, 2, 3), 6] { lines[index] = lines[index].trim_prefix("#") }
    expect run_capture(input, lines.join("\n"), "--worksheet") == CommandResult {}
  })
}

test "the doubt that README.md settles" with scenarios {
  choices = " 2027-02-06 09:02:58 243.5 g = 985.121002345701 # last 198 g on 2027-01-07"
  report = """
    Growth histories: 3 fish, 5 handlings
    Tag               Time                 Line  Tank       Weight g  Gain g  g/day  Length mm  Gain mm  mm/day
    985.121002345678  2027-01-07 08:14:03     2  Raceway 1     250.4                       281
    985.121002345678  2027-02-06 09:02:10    13  Raceway 2     310.4      60      2        301       20   0.667
    985.121002345701  2027-01-07 08:14:31     7  Raceway 1       198                       262
    985.121002345701  2027-02-06 09:02:40    16  Raceway 2     243.5    45.5  1.517
    985.121002345746  2027-02-06 09:02:52    17  Raceway 2

    Uncertain measurements: 1
    Time                 Line  Tank       Amount  Unit  Why                  Scanned fish
    2027-02-06 09:03:30    20  Raceway 3     279  mm    no fish was scanned

    Settled by hand: 1
    Time                 Line  Tank       Amount  Unit  Decision
    2027-02-06 09:02:58    18  Raceway 2   243.5  g     985.121002345701
    """
  expect_report(sample.utf8_lossy(), report, decisions: choices)
}

test "the worksheet keeps a fraction of a second, so that its decisions can be used"
    with scenarios {
  with_tool(() => {
    input = "2027-01-07 08:00:00.25 250 g\nTANK R1\n2027-01-07 08:00:00.75 250 g"
    offer = run_capture(input, options: "--worksheet").stdout.lines()[4].trim_prefix("#")
    expect offer == " 2027-01-07 08:00:00.750 250 g = discard"
    expect run_capture(input, offer, "--csv settled").stdout
      .ends_with("08:00:00,3,R1,250,g,discard\r\n")
  })
}

test "a fish's last measurement is from an earlier line, and has its record's date" with scenarios {
  input = """
    2027-01-07 23:59:58 985.000000000001
    2027-01-08 00:00:01 100 g
    2027-01-08 00:00:02 200 mm
    2027-01-09 08:00:00 985.000000000001
    2027-01-09 08:00:01 110 g
    2027-01-09 08:00:02 111 g
    2027-01-09 08:00:03 112 g
    2027-01-09 08:00:04 210 mm
    """
  choices = "2027-01-09 08:00:01 110 g = discard\n2027-01-09 08:00:03 112 g = 985.000000000001"
  with_tool(() => {
    lines = run_capture(input, choices, "--worksheet").stdout.lines().map(line => Text(line))
    expect lines.filter(line => line.contains("last")) == [
      "# 2027-01-09 08:00:02 111 g = 985.000000000001 # last 100 g on 2027-01-07",
      "# 2027-01-09 08:00:04 210 mm = 985.000000000001 # last 200 mm on 2027-01-07",
    ]
  })
}

test "the worksheet offers just the tags that the uncertain list shows" with scenarios {
  with_tool(() => {
    var lines = List.filled_by(6, n => "985.00000000000{n}")
    lines += ["985.0", "250 g"]
    result = run_command("--worksheet", input: stamped(lines))
    expect result.exit_code == 1
    expect result.stdout
        .replace("# 2027-01-07 08:00:00 250 g = ", "")
        .replace("985.00000000000", "")
      == "# Line 8: a line before it is damaged\n2\n3\n4\n5\ndiscard\n"
  })
}

test "the worksheet can't be CSV" with scenarios {
  with_tool(() => {
    result = run_command("in --worksheet --csv {each(Section.all).name}")
    expect result.exit_code == 2 and result.stdout == ""
    expect result.stderr.contains("--worksheet can't be used with --csv")
  })
}

test "the worksheet can't be CSV, even with nothing uncertain" with scenarios {
  input = """
    TANK R1
    2027-01-07 08:14:05 985.121002345678
    2027-01-07 08:14:10 250.4 g
    2027-01-07 08:14:15 250.4 g
    2027-01-07 08:14:20 281 mm
    """
  with_tool(() => {
    expect run_capture(input, options: "--worksheet --csv uncertain") == CommandResult {
      exit_code: 2,
      stderr: "trout: --worksheet can't be used with --csv (see --help)\n",
    }
  })
}
