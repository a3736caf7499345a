// These tests run the real main on a simulated machine.
import csv
import unicode
import server/scenarios { CommandResult, run_command, start_command, write_file }
import ./model { Choice, Choices, Model, Steps }

const sample: [u8] = embed "../examples/capture.txt"
const sample_report: [u8] = embed "../examples/report.txt"

fn with_tool(scene: fn()) {
  scenarios.run(main, autostart: false, files: [("in", sample.utf8_lossy())], scene)
}

// Puts the same time before each line.
fn stamped(lines: [Text]) -> Text { lines.map(line => "2027-01-07 08:00:00 {line}\n").join("") }

fn csv_file(rows: [Text]) -> Text { "\u{feff}{rows.join("\r\n")}\r\n" }

// The writer quotes every cell of a row in which it marked one.
fn quoted(row: Str) -> Text { row.split(',').map(cell => "\"{cell}\"").join(",") }

// Returns the cells of the CSV that the command prints, with the headings first.
fn printed_rows(section: Str, input: Str, options: Str = "") -> List<List<Text>> {
  rows = csv.rows(run_command("--csv {section} {options}", input: input).stdout, ',')
  rows.map(row => row.map(cell => csv.unescape_formula(cell)))
}

// Runs the command on a capture file, and on a file of decisions if there is one.
fn run_capture(input: Str, decisions: Str? = none, options: Str = "") -> CommandResult {
  write_file("in", "{input}\n")
  text = decisions else return run_command("in {options}")
  write_file("choices", "{text}\n")
  run_command("in --settle choices {options}")
}

// Expects exactly this output. `problem` is the message, if one of the capture's lines is damaged.
fn expect_report(
  input: Str,
  report: Str,
  problem: Str? = none,
  decisions: Str? = none,
  options: Str = "",
) {
  with_tool(() => {
    expect run_capture(input, decisions, options) == CommandResult {
      exit_code: if problem is none { 0 } else { 1 },
      stdout: "{report}\n",
      stderr: if problem is some(message) { "trout: {message}\n" } else { "" },
    }
  })
}

// Expects no report, and exactly these messages.
fn expect_refusal(input: Str, decisions: Str, messages: [Str]) {
  with_tool(() => {
    stderr = messages.map(message => "trout: {message}\n").join("")
    expect run_capture(input, decisions) == CommandResult { exit_code: 2, stderr }
  })
}

test "the sample, from a file or from standard input" with scenarios {
  with_tool(() => {
    expected = CommandResult { stdout: sample_report.utf8_lossy() }
    expect run_command("in") == expected
    expect run_command("", input: sample.utf8_lossy()) == expected
    expect run_command("-", input: "\u{feff}" + sample.utf8_lossy().replace("\n", "\r\n"))
      == expected
  })
}

test "a second day's byte-order mark doesn't cost it its tank and its first fish" with scenarios {
  with_tool(() => {
    day = "\u{feff}TANK 2\n2027-03-01 08:00:00 985.000000000001\n2027-03-01 08:00:05 250 g\n"
    result = run_command("--csv histories", input: sample.utf8_lossy() + day)
    expect result.exit_code == 0
    expect result.stdout.contains(quoted("'985.000000000001,2027-03-01 08:00:00,22,2,250,,,,,"))
  })
}

test "a capture reads the same when it's cut into files and joined again" with scenarios {
  with_tool(() => {
    (mark, ending) = (each("", "\u{feff}"), each("\n", "\r\n"))
    lines = sample.utf8_lossy().lines()

    // Each line is a file of its own, and may come after an empty one.
    start = mark.repeat(each(1, 2))
    joined = lines.map(line => "{start}{line}{ending}").join("")
    expect run_command("", input: joined) == CommandResult { stdout: sample_report.utf8_lossy() }
  })
}

test "an empty capture" with scenarios {
  with_tool(() => {
    expect run_command("", input: "") == CommandResult {
      stdout: "Growth histories: 0 fish, 0 handlings\n(none)\n\nUncertain measurements: 0\n(none)\n",
    }
  })
}

test "tags can be printed in hexadecimal" with scenarios {
  with_tool(() => {
    output = run_command("in --tags hex").stdout
    expect output.contains("3D9.1C2C4D44E5 or 3D9.1C2C4D4512") and not output.contains("985.")
  })
}

test "--max-pause sets how long a scan waits for its weight" with scenarios {
  with_tool(() => {
    input = "2027-01-07 08:00:00 985.000000000001\n2027-01-07 08:03:00 250 g\n"
    expect run_command("", input: input).stdout.contains("Uncertain measurements: 1\n")
    expect run_command("--max-pause 3m", input: input).stdout
      .contains("Uncertain measurements: 0\n")
    expect run_command("--max-pause 0s", input: input).exit_code == 2
  })
}

test "each list as CSV" with scenarios {
  with_tool(() => {
    expect run_command("in --csv histories") == CommandResult {
      stdout: csv_file([
        "Tag,Time,Line,Tank,Weight g,Gain g,g/day,Length mm,Gain mm,mm/day",
        quoted("'985.121002345678,2027-01-07 08:14:03,2,Raceway 1,250.4,,,281,,"),
        quoted("'985.121002345678,2027-02-06 09:02:10,13,Raceway 2,310.4,60,2,301,20,0.667"),
        quoted("'985.121002345701,2027-01-07 08:14:31,7,Raceway 1,198,,,262,,"),
        quoted("'985.121002345701,2027-02-06 09:02:40,16,Raceway 2,,,,,,"),
        quoted("'985.121002345746,2027-02-06 09:02:52,17,Raceway 2,,,,,,"),
      ]),
    }

    expect run_command("in --csv uncertain --tags hex") == CommandResult {
      stdout: csv_file([
        "Time,Line,Tank,Amount,Unit,Why,Scanned fish",
        quoted(
          "2027-02-06 09:02:58,18,Raceway 2,243.5,g,more than one fish was scanned,"
            + "'3D9.1C2C4D44E5 or 3D9.1C2C4D4512"
        ),
        "2027-02-06 09:03:30,20,Raceway 3,279,mm,no fish was scanned,",
      ]),
    }
  })
}

// Lays out the rows with the columns in `numbers` aligned to the right.
fn aligned(rows: [List<Text>], numbers: [Int]) -> Text {
  if rows.size == 1 { return "(none)\n" }
  sides =
    List.filled_by(rows[0].size, i => if numbers.has(i) { unicode.Align.right } else { :left })
  unicode.format_table(rows, sides)
}

test "every measurement is printed once, where a plain model puts it" (steps: Steps)
    with scenarios {
  with_tool(() => {
    expected = Model(steps)
    histories = printed_rows("histories", expected.file)
    uncertain = printed_rows("uncertain", expected.file)
    expect histories[1..] == expected.history_rows()
    expect uncertain[1..].map(row => copy row[..5]) == expected.uncertain_rows

    fish = Set.of(histories[1..].map(row => row[0])).size
    handlings = (histories.size - 1).with_noun("handling", "handlings")
    problems = expected.damaged_lines.map(
      line => "trout: line {line}: expected a tag, a weight, a length or TANK and a name\n"
    )
    expect run_command("", input: expected.file) == CommandResult {
      exit_code: if problems.is_empty() { 0 } else { 1 },
      stdout: "Growth histories: {fish} fish, {handlings}\n{aligned(histories, [2, 4, 5, 6, 7, 8, 9])}"
        + "\nUncertain measurements: {uncertain.size - 1}\n{aligned(uncertain, [1, 3])}",
      stderr: problems.join(""),
    }
  })
}

test "in CSV a tank's name is no formula, and a loss is still a number" with scenarios {
  with_tool(() => {
    input = stamped(["985.000000000001", "250 g", "TANK =1+1,x", "985.000000000001", "240.5 g"])
    expect run_command("--csv histories", input: input).stdout
      .contains(`,"'=1+1,x","240.5","-9.5",`)
  })
}

test "a long list of candidates is cut short, and a fish is named once" with scenarios {
  with_tool(() => {
    var lines = List.filled_by(6, n => "985.00000000000{n}")
    lines += ["250 g", "985.000000000009", "985.000000000005", "300 mm"]
    output = run_command("", input: stamped(lines)).stdout.replace("985.00000000000", "#")
    expect output.contains("  #2 or #3 or #4 or #5 or another since line 1\n")
    expect output.contains("  #4 or #5 or #9 or another since line 1\n")
  })
}

test "a damaged line is named, and the rest is still reported" with scenarios {
  with_tool(() => {
    result = run_command("", input: stamped(["985.000000000001", "985.0000", "250 g"]))
    expect result.exit_code == 1
    expect result.stderr == "trout: line 2: expected a tag, a weight, a length or TANK and a name\n"
    expect result.stdout.contains("250  g     a line before it is damaged  985.000000000001\n")
  })
}

test "a file that can't be read" with scenarios {
  with_tool(() => {
    expect run_command("x")
      == CommandResult { exit_code: 2, stderr: "trout: \"x\": no such file or folder\n" }
  })
}

test "a reader that goes away ends the tool with 141" with scenarios {
  with_tool(() => {
    process = start_command("in")
    process.close_output()
    expect process.wait_for_exit(1m) == 141
  })
}

test "a capture with a damaged byte still gets a report" (position: u16, new_byte: u8) {
  var input = copy sample
  input[Int(position) % input.size] = new_byte
  var damaged = Capture(2m)
  for line in input.split('\n') { damaged.add_line(line) }
  expect Report(damaged.events, :decimal).text().starts_with("Growth histories")
}

test "a fish doesn't get the numbers of one that's still on the scale" with scenarios {
  input = """
    TANK R1
    2027-01-07 08:14:05 985.121002345678
    2027-01-07 08:14:10 250.4 g
    2027-01-07 08:14:15 985.121002345701
    2027-01-07 08:14:20 250.4 g
    2027-01-07 08:14:25 281 mm
    2027-01-07 08:14:30 198 g
    2027-01-07 08:14:35 262 mm
    2027-01-07 08:14:40 985.121002345746
    2027-01-07 08:14:45 301 g
    2027-01-07 08:14:50 295 mm
    """
  report = """
    Growth histories: 3 fish, 3 handlings
    Tag               Time                 Line  Tank  Weight g  Gain g  g/day  Length mm  Gain mm  mm/day
    985.121002345678  2027-01-07 08:14:05     2  R1       250.4
    985.121002345701  2027-01-07 08:14:15     4  R1
    985.121002345746  2027-01-07 08:14:40     9  R1         301                       295

    Uncertain measurements: 4
    Time                 Line  Tank  Amount  Unit  Why                                        Scanned fish
    2027-01-07 08:14:20     5  R1     250.4  g     the fish before may still be on the scale  985.121002345678 or 985.121002345701
    2027-01-07 08:14:25     6  R1       281  mm    the fish before may still be on the scale  985.121002345678 or 985.121002345701
    2027-01-07 08:14:30     7  R1       198  g     the fish before may still be on the scale  985.121002345678 or 985.121002345701
    2027-01-07 08:14:35     8  R1       262  mm    the fish before may still be on the scale  985.121002345678 or 985.121002345701
    """
  expect_report(input, report)
}

test "a repeated weight is noticed in another unit, and past skipped lines" with scenarios {
  input = """
    TANK R1
    2027-01-07 08:14:05 985.121002345678
    2027-01-07 08:14:10 ST,+00250.4  g
    2027-01-07 08:14:15 0.0 g
    2027-01-07 08:14:20 985.121002345701
    2027-01-07 08:14:25 US,+00251.0  g
    2027-01-07 08:14:30 985.121002345701
    2027-01-07 08:14:35 0.2504 kg
    2027-01-07 08:14:40 985.121002345746
    2027-01-07 08:14:45 250.5 g
    2027-01-07 08:14:50 281 mm
    """
  report = """
    Growth histories: 3 fish, 3 handlings
    Tag               Time                 Line  Tank  Weight g  Gain g  g/day  Length mm  Gain mm  mm/day
    985.121002345678  2027-01-07 08:14:05     2  R1       250.4
    985.121002345701  2027-01-07 08:14:20     5  R1
    985.121002345746  2027-01-07 08:14:40     9  R1       250.5                       281

    Uncertain measurements: 1
    Time                 Line  Tank  Amount  Unit  Why                                        Scanned fish
    2027-01-07 08:14:35     8  R1     250.4  g     the fish before may still be on the scale  985.121002345678 or 985.121002345701
    """
  expect_report(input, report)
}

test "an equal weight is no repeat after a length, a tank line or a pause" with scenarios {
  input = """
    TANK R1
    2027-01-07 08:14:05 985.121002345678
    2027-01-07 08:14:10 250.4 g
    2027-01-07 08:14:15 281 mm
    2027-01-07 08:14:20 985.121002345701
    2027-01-07 08:14:25 250.4 g
    TANK R2
    2027-01-07 08:14:30 985.121002345746
    2027-01-07 08:14:35 250.4 g
    2027-01-07 08:19:40 985.121002345790
    2027-01-07 08:19:45 250.4 g
    2027-01-07 08:19:50 279 mm
    """
  report = """
    Growth histories: 4 fish, 4 handlings
    Tag               Time                 Line  Tank  Weight g  Gain g  g/day  Length mm  Gain mm  mm/day
    985.121002345678  2027-01-07 08:14:05     2  R1       250.4                       281
    985.121002345701  2027-01-07 08:14:20     5  R1       250.4
    985.121002345746  2027-01-07 08:14:30     8  R2       250.4
    985.121002345790  2027-01-07 08:19:40    10  R2       250.4                       279

    Uncertain measurements: 0
    (none)
    """
  expect_report(input, report)
}

test "a repeated weight that's already uncertain names the fish before too" with scenarios {
  input = """
    TANK R1
    2027-01-07 08:14:05 985.121002345678
    2027-01-07 08:14:10 250.4 g
    2027-01-07 08:14:15 985.121002345701
    2027-01-07 08:14:20 985.121002345746
    2027-01-07 08:14:25 250.4 g
    2027-01-07 08:14:30 281 mm
    TANK R2
    2027-01-07 08:14:35 985.121002345790
    2027-01-07 08:14:40 198 g
    2027-01-07 08:14:45 985.1210
    2027-01-07 08:14:50 198 g
    """
  report = """
    Growth histories: 4 fish, 4 handlings
    Tag               Time                 Line  Tank  Weight g  Gain g  g/day  Length mm  Gain mm  mm/day
    985.121002345678  2027-01-07 08:14:05     2  R1       250.4
    985.121002345701  2027-01-07 08:14:15     4  R1
    985.121002345746  2027-01-07 08:14:20     5  R1
    985.121002345790  2027-01-07 08:14:35     9  R2         198

    Uncertain measurements: 3
    Time                 Line  Tank  Amount  Unit  Why                             Scanned fish
    2027-01-07 08:14:25     6  R1     250.4  g     more than one fish was scanned  985.121002345678 or 985.121002345701 or 985.121002345746
    2027-01-07 08:14:30     7  R1       281  mm    more than one fish was scanned  985.121002345678 or 985.121002345701 or 985.121002345746
    2027-01-07 08:14:50    12  R2       198  g     a line before it is damaged     985.121002345790
    """
  expect_report(input, report, "line 11: expected a tag, a weight, a length or TANK and a name")
}

test "nothing is paired across a tank line that ran on from a comment" with scenarios {
  input = """
    TANK R1
    2027-01-07 08:14:05 985.121002345678
    # doneTANK R2
    2027-01-07 08:14:10 198 g
    TANK R3
    2027-01-07 08:14:15 985.121002345701
    2027-01-07 08:14:20 250.4 g
    2027-01-07 08:14:25 281 mm
    """
  report = """
    Growth histories: 2 fish, 2 handlings
    Tag               Time                 Line  Tank  Weight g  Gain g  g/day  Length mm  Gain mm  mm/day
    985.121002345678  2027-01-07 08:14:05     2  R1
    985.121002345701  2027-01-07 08:14:15     6  R3       250.4                       281

    Uncertain measurements: 1
    Time                 Line  Tank  Amount  Unit  Why                          Scanned fish
    2027-01-07 08:14:10     4           198  g     a line before it is damaged
    """
  expect_report(input, report, "line 3: two lines have run together")
}

test "two tank lines that ran together don't name a tank" with scenarios {
  input = """
    TANK BTANK C
    2027-01-07 08:14:05 985.121002345678
    2027-01-07 08:14:10 198 g
    2027-01-07 08:14:15 262 mm
    2027-01-07 08:14:20 985.121002345701
    2027-01-07 08:14:25 250.4 g
    2027-01-07 08:14:30 281 mm
    """
  report = """
    Growth histories: 2 fish, 2 handlings
    Tag               Time                 Line  Tank  Weight g  Gain g  g/day  Length mm  Gain mm  mm/day
    985.121002345678  2027-01-07 08:14:05     2
    985.121002345701  2027-01-07 08:14:20     5           250.4                       281

    Uncertain measurements: 2
    Time                 Line  Tank  Amount  Unit  Why                          Scanned fish
    2027-01-07 08:14:10     3           198  g     a line before it is damaged  985.121002345678
    2027-01-07 08:14:15     4           262  mm    a line before it is damaged  985.121002345678
    """
  expect_report(input, report, "line 1: two lines have run together")
}

test "a comment or a tank's name may still mention a tank" with scenarios {
  input = """
    TANK Fishtank 2
    2027-01-07 08:14:05 985.121002345678
    #TANK 4
    2027-01-07 08:14:10 250.4 g
    # moved to TANK 4
    2027-01-07 08:14:15 281 mm
    """
  report = """
    Growth histories: 1 fish, 1 handling
    Tag               Time                 Line  Tank        Weight g  Gain g  g/day  Length mm  Gain mm  mm/day
    985.121002345678  2027-01-07 08:14:05     2  Fishtank 2     250.4                       281

    Uncertain measurements: 0
    (none)
    """
  expect_report(input, report)
}

test "a time that goes back leaves an earlier pause alone" with scenarios {
  input = """
    TANK R1
    2027-01-07 08:14:05 985.121002345678
    2027-01-07 08:19:10 985.121002345701
    2027-01-07 08:19:15 198 g
    2027-01-07 08:19:20 262 mm
    2027-01-07 08:18:25 985.121002345746
    2027-01-07 08:18:30 250.4 g
    """
  report = """
    Growth histories: 3 fish, 3 handlings
    Tag               Time                 Line  Tank  Weight g  Gain g  g/day  Length mm  Gain mm  mm/day
    985.121002345678  2027-01-07 08:14:05     2  R1
    985.121002345701  2027-01-07 08:19:10     3  R1         198                       262
    985.121002345746  2027-01-07 08:18:25     6  R1

    Uncertain measurements: 1
    Time                 Line  Tank  Amount  Unit  Why                          Scanned fish
    2027-01-07 08:18:30     7  R1     250.4  g     a line before it is damaged  985.121002345746
    """
  expect_report(input, report, "line 6: its time is earlier than the one before")
}

test "decisions give a weight to a fish, and discard another" with scenarios {
  input = """
    TANK R1
    2027-01-07 08:14:05 985.121002345678
    2027-01-07 08:14:10 250.4 g
    2027-01-07 08:14:15 281 mm
    2027-01-07 08:14:20 985.121002345701
    2027-01-07 08:14:25 198 g
    2027-01-07 08:14:30 262 mm
    TANK R1
    2027-02-06 09:00:05 985.121002345678
    2027-02-06 09:00:10 985.121002345701
    2027-02-06 09:00:15 243 g
    2027-02-06 09:00:20 277 mm
    2027-02-06 09:00:25 12 g
    """
  choices = """
    # February

    2027-02-06 09:00:25 12 g = discard # the net
    2027-02-06 09:00:15 243 g = 985.121002345701
    """
  report = """
    Growth histories: 2 fish, 4 handlings
    Tag               Time                 Line  Tank  Weight g  Gain g  g/day  Length mm  Gain mm  mm/day
    985.121002345678  2027-01-07 08:14:05     2  R1       250.4                       281
    985.121002345678  2027-02-06 09:00:05     9  R1
    985.121002345701  2027-01-07 08:14:20     5  R1         198                       262
    985.121002345701  2027-02-06 09:00:10    10  R1         243      45    1.5

    Uncertain measurements: 1
    Time                 Line  Tank  Amount  Unit  Why                             Scanned fish
    2027-02-06 09:00:20    12  R1       277  mm    more than one fish was scanned  985.121002345678 or 985.121002345701

    Settled by hand: 2
    Time                 Line  Tank  Amount  Unit  Decision
    2027-02-06 09:00:15    11  R1       243  g     985.121002345701
    2027-02-06 09:00:25    13  R1        12  g     discard
    """
  expect_report(input, report, decisions: choices)
}

test "a decision starts a record for a missed scan, and the next joins it" with scenarios {
  input = """
    TANK R1
    2027-01-07 08:14:05 985.121002345678
    2027-01-07 08:14:10 250.4 g
    2027-01-07 08:14:15 281 mm
    2027-01-07 08:14:20 985.121002345701
    2027-01-07 08:14:25 198 g
    2027-01-07 08:14:30 262 mm
    TANK R1
    2027-02-06 09:00:05 985.121002345678
    2027-02-06 09:00:10 310.4 g
    2027-02-06 09:00:15 301 mm
    2027-02-06 09:00:20 243 g
    2027-02-06 09:00:25 277 mm
    """
  choices = "2027-02-06 09:00:25 27.7 cm = 985.121002345701\r\n"
    + "2027-02-06 09:00:20 0.243 kg = 3D9.1C2C4D44E5\r"
  report = """
    Growth histories: 2 fish, 4 handlings
    Tag               Time                 Line  Tank  Weight g  Gain g  g/day  Length mm  Gain mm  mm/day
    985.121002345678  2027-01-07 08:14:05     2  R1       250.4                       281
    985.121002345678  2027-02-06 09:00:05     9  R1       310.4      60      2        301       20   0.667
    985.121002345701  2027-01-07 08:14:20     5  R1         198                       262
    985.121002345701  2027-02-06 09:00:20    12  R1         243      45    1.5        277       15     0.5

    Uncertain measurements: 0
    (none)

    Settled by hand: 2
    Time                 Line  Tank  Amount  Unit  Decision
    2027-02-06 09:00:20    12  R1       243  g     985.121002345701
    2027-02-06 09:00:25    13  R1       277  mm    985.121002345701
    """
  expect_report(input, report, decisions: choices)
}

test "a decision reaches across a pause or damage, but not a tank change" with scenarios {
  input = """
    TANK R1
    2027-01-07 08:14:05 985.121002345678
    TANK R2
    2027-01-07 08:14:10 250.4 g
    2027-01-07 08:24:15 198 g
    2027-01-07 08:24:20 985.121002345701
    2027-01-07 08:24:25 262 mm
    2027-01-07 08:24:30 985.121002345746
    2027-01-07 08:24:35 98x g
    2027-01-07 08:29:40 305 g
    """
  choices = """
    2027-01-07 08:14:10 250.4 g = 985.121002345678
    2027-01-07 08:24:15 198 g = 985.121002345701
    2027-01-07 08:24:25 262 mm = 985.121002345701
    2027-01-07 08:29:40 305 g = 985.121002345746
    """
  report = """
    Growth histories: 3 fish, 4 handlings
    Tag               Time                 Line  Tank  Weight g  Gain g  g/day  Length mm  Gain mm  mm/day
    985.121002345678  2027-01-07 08:14:05     2  R1
    985.121002345678  2027-01-07 08:14:10     4  R2       250.4
    985.121002345701  2027-01-07 08:24:20     6  R2         198                       262
    985.121002345746  2027-01-07 08:24:30     8  R2         305

    Uncertain measurements: 0
    (none)

    Settled by hand: 4
    Time                 Line  Tank  Amount  Unit  Decision
    2027-01-07 08:14:10     4  R2     250.4  g     985.121002345678
    2027-01-07 08:24:15     5  R2       198  g     985.121002345701
    2027-01-07 08:24:25     7  R2       262  mm    985.121002345701
    2027-01-07 08:29:40    10  R2       305  g     985.121002345746
    """
  problem = "line 9: expected a tag, a weight, a length or TANK and a name"
  expect_report(input, report, problem, decisions: choices)
}

test "a weight that's in a history can be replaced" with scenarios {
  input = """
    TANK R1
    2027-01-07 08:14:05 985.121002345678
    2027-01-07 08:14:10 250.4 g
    2027-01-07 08:14:15 281 mm
    2027-01-07 08:14:20 985.121002345701
    2027-01-07 08:14:25 198 g
    2027-01-07 08:14:30 262 mm
    TANK R1
    2027-02-06 09:00:05 985.121002345678
    2027-02-06 09:00:10 322.9 g
    2027-02-06 09:00:15 310.4 g
    2027-02-06 09:00:20 301 mm
    """
  choices = """
    2027-02-06 09:00:15 310.4 g = 985.121002345678
    2027-02-06 09:00:10 322.9 g = discard
    """
  report = """
    Growth histories: 2 fish, 3 handlings
    Tag               Time                 Line  Tank  Weight g  Gain g  g/day  Length mm  Gain mm  mm/day
    985.121002345678  2027-01-07 08:14:05     2  R1       250.4                       281
    985.121002345678  2027-02-06 09:00:05     9  R1       310.4      60      2
    985.121002345701  2027-01-07 08:14:20     5  R1         198                       262

    Uncertain measurements: 1
    Time                 Line  Tank  Amount  Unit  Why                                   Scanned fish
    2027-02-06 09:00:20    12  R1       301  mm    may be of a fish that wasn't scanned  985.121002345678

    Settled by hand: 2
    Time                 Line  Tank  Amount  Unit  Decision
    2027-02-06 09:00:10    10  R1     322.9  g     discard
    2027-02-06 09:00:15    11  R1     310.4  g     985.121002345678
    """
  expect_report(input, report, decisions: choices)
}

test "a record can't be given a second weight" with scenarios {
  input = """
    TANK R1
    2027-01-07 08:14:05 985.121002345678
    2027-01-07 08:14:10 250.4 g
    2027-01-07 08:14:15 281 mm
    2027-01-07 08:14:20 985.121002345701
    2027-01-07 08:14:25 198 g
    2027-01-07 08:14:30 262 mm
    TANK R1
    2027-02-06 09:00:05 985.121002345678
    2027-02-06 09:00:10 322.9 g
    2027-02-06 09:00:15 310.4 g
    2027-02-06 09:00:20 301 mm
    """
  choices = """
    # weighed again
    2027-02-06 09:00:20 301 mm = 985.121002345678
    2027-02-06 09:00:15 310.4 g = 985.121002345678
    """
  expect_refusal(input, choices, [
    "decision line 3: its record already has a measurement of that kind",
  ])
}

test "a measurement can't be given to a fish that's never scanned" with scenarios {
  input = """
    2027-01-07 08:14:05 985.121002345678
    2027-01-07 08:14:10 985.121002345701
    2027-01-07 08:14:15 198 g
    2027-01-07 08:14:20 262 mm
    """
  choices = """
    2027-01-07 08:14:15 198 g = 985.121002345701
    2027-01-07 08:14:20 262 mm = 985.121002345790
    """
  expect_refusal(input, choices, ["decision line 2: its tag is scanned nowhere in the capture"])
}

test "the settled list as CSV" with scenarios {
  input = """
    TANK R1
    2027-01-07 08:14:05 985.121002345678
    2027-01-07 08:14:10 250.4 g
    2027-01-07 08:14:10 250.4 g
    """
  choices = "2027-01-07 08:14:10 250.4 g = discard"
  with_tool(() => {
    headings = "Time,Line,Tank,Amount,Unit,Decision"
    expect run_capture(input, choices, "--csv settled")
      == CommandResult { stdout: csv_file([headings, "2027-01-07 08:14:10,4,R1,250.4,g,discard"]) }

    expect run_capture(
      input,
      choices.replace("discard", "985.121002345678") + "\n" + choices,
      "--csv settled --tags hex",
    )
      == CommandResult {
        stdout: csv_file([
          headings,
          "2027-01-07 08:14:10,3,R1,250.4,g,discard",
          quoted("2027-01-07 08:14:10,4,R1,250.4,g,'3D9.1C2C4D44CE"),
        ]),
      }

    expect run_capture(input, "", "--csv settled") == CommandResult { stdout: csv_file([headings]) }
    expect run_command("in --csv settled") == CommandResult { stdout: csv_file([headings]) }
  })
}

test "with no decisions, the report only gains an empty list" with scenarios {
  with_tool(() => {
    write_file("choices", each("", "\u{feff}# none yet\r\n\r\n\u{feff}# still none"))
    expect run_command("--settle choices", input: sample.utf8_lossy())
      == CommandResult { stdout: sample_report.utf8_lossy() + "\nSettled by hand: 0\n(none)\n" }
  })
}

test "only the wrong decisions are named, even if the capture is damaged" with scenarios {
  choices = stamped(["251 g = discard", "250 g = discard", "250 g"])
  expect_refusal(stamped(["985.0", "250 g"]), choices, [
    "decision line 1: no measurement with that time and amount is left for it to name",
    "decision line 3: expected a time, a weight or a length, = and then a tag or discard",
  ])
}

test "a file of decisions that can't be read" with scenarios {
  with_tool(() => {
    expect run_command("in --settle x")
      == CommandResult { exit_code: 2, stderr: "trout: \"x\": no such file or folder\n" }
  })
}

test "no decision reaches across a tank line, whole or damaged" with scenarios {
  with_tool(() => {
    input = stamped(["985.000000000001", each("TANK 1", "TANK:1", "# doneTANK 1"), "250 g"])
    result = run_capture(input, stamped(["250 g = 985.000000000001"]), "--csv histories")
    expect csv.rows(result.stdout, ',')[1..].map(row => "{row[2]}:{row[4]}") == ["1:", "3:250"]
  })
}

test "the worksheet offers each fish, with its last measurement" with scenarios {
  input = """
    2027-01-07 08:14:05 12 g
    TANK R1
    2027-01-07 08:15:05 985.121002345678
    2027-01-07 08:15:10 985.121002345701
    2027-01-07 08:15:15 198 g
    2027-01-07 08:15:20 262 mm
    TANK R2
    2027-02-06 09:00:05 985.121002345701
    2027-02-06 09:00:10 985.121002345746
    2027-02-06 09:00:15 243 g
    """
  choices = "2027-01-07 08:15:15 198 g = 985.121002345701"
  worksheet = """
    # Line 1: no fish was scanned
    # 2027-01-07 08:14:05 12 g = discard

    # Line 6, R1: more than one fish was scanned
    # 2027-01-07 08:15:20 262 mm = 3D9.1C2C4D44CE
    # 2027-01-07 08:15:20 262 mm = 3D9.1C2C4D44E5
    # 2027-01-07 08:15:20 262 mm = discard

    # Line 10, R2: more than one fish was scanned
    # 2027-02-06 09:00:15 243 g = 3D9.1C2C4D44E5 # last 198 g on 2027-01-07
    # 2027-02-06 09:00:15 243 g = 3D9.1C2C4D4512
    # 2027-02-06 09:00:15 243 g = discard
    """
  expect_report(input, worksheet, decisions: choices, options: "--worksheet --tags hex")
}

test "the sample's worksheet settles nothing until a # is removed" with scenarios {
  worksheet = """
    # Line 18, Raceway 2: more than one fish was scanned
    # 2027-02-06 09:02:58 243.5 g = 985.121002345701 # last 198 g on 2027-01-07
    # 2027-02-06 09:02:58 243.5 g = 985.121002345746
    # 2027-02-06 09:02:58 243.5 g = discard

    # Line 20, Raceway 3: no fish was scanned
    # 2027-02-06 09:03:30 279 mm = discard
    """
  with_tool(() => {
    input = sample.utf8_lossy()
    expect run_command("in --worksheet") == CommandResult { stdout: "{worksheet}\n" }
    expect run_capture(input, worksheet, "--worksheet") == CommandResult { stdout: "{worksheet}\n" }

    var lines = worksheet.lines().map(line => Text(line))
    for index in [each(1, 2, 3), 6] { lines[index] = lines[index].trim_prefix("#") }
    expect run_capture(input, lines.join("\n"), "--worksheet") == CommandResult {}
  })
}

test "the worksheet keeps a fraction of a second, so that its decisions can be used"
    with scenarios {
  with_tool(() => {
    input = "2027-01-07 08:00:00.25 250 g\nTANK R1\n2027-01-07 08:00:00.75 250 g"
    offer = run_capture(input, options: "--worksheet").stdout.lines()[4].trim_prefix("#")
    expect offer == " 2027-01-07 08:00:00.750 250 g = discard"
    expect run_capture(input, offer, "--csv settled").stdout
      .ends_with("08:00:00,3,R1,250,g,discard\r\n")
  })
}

test "a fish's last measurement is from an earlier line, and has its record's date" with scenarios {
  input = """
    2027-01-07 23:59:58 985.000000000001
    2027-01-08 00:00:01 100 g
    2027-01-08 00:00:02 200 mm
    2027-01-09 08:00:00 985.000000000001
    2027-01-09 08:00:01 110 g
    2027-01-09 08:00:02 111 g
    2027-01-09 08:00:03 112 g
    2027-01-09 08:00:04 210 mm
    """
  choices = "2027-01-09 08:00:01 110 g = discard\n2027-01-09 08:00:03 112 g = 985.000000000001"
  with_tool(() => {
    lines = run_capture(input, choices, "--worksheet").stdout.lines().map(line => Text(line))
    expect lines.filter(line => line.contains("last")) == [
      "# 2027-01-09 08:00:02 111 g = 985.000000000001 # last 100 g on 2027-01-07",
      "# 2027-01-09 08:00:04 210 mm = 985.000000000001 # last 200 mm on 2027-01-07",
    ]
  })
}

test "the worksheet offers just the tags that the uncertain list shows" with scenarios {
  with_tool(() => {
    var lines = List.filled_by(6, n => "985.00000000000{n}")
    lines += ["985.0", "250 g"]
    result = run_command("--worksheet", input: stamped(lines))
    expect result.exit_code == 1
    expect result.stdout
        .replace("# 2027-01-07 08:00:00 250 g = ", "")
        .replace("985.00000000000", "")
      == "# Line 8: a line before it is damaged\n2\n3\n4\n5\ndiscard\n"
  })
}

test "the worksheet can't be CSV" with scenarios {
  with_tool(() => {
    result = run_command("in --worksheet --csv {each(Section.all).name}")
    expect result.exit_code == 2 and result.stdout == ""
    expect result.stderr.contains("--worksheet can't be used with --csv")
  })
}

test "decisions do what a plain model says" (steps: Steps, choices: Choices) with scenarios {
  with_tool(() => {
    // The wrong decisions are checked, and then taken out until the rest can be used.
    var kept: List<Choice> = choices
    loop {
      var expected = Model(steps)
      expected.settle(kept)
      write_file("choices", expected.decisions)
      if expected.wrong_decisions.is_empty() { return expect_settled(expected) }

      result = run_command("--settle choices", input: expected.file)
      expect result.exit_code == 2 and result.stdout == ""
      expect result.stderr.lines().map(line => Text(line.cut_last(':').0))
        == expected.wrong_decisions.map(line => "trout: decision line {line}")
      for line in reverse expected.wrong_decisions { _ = kept.remove(line - 1) }
    }
  })
}

fn expect_settled(expected: Model) {
  (input, options) = (expected.file, "--settle choices")
  expect printed_rows("histories", input, options)[1..] == expected.history_rows()
  expect printed_rows("settled", input, options)[1..] == expected.settled_rows

  // What's still uncertain keeps the reason and the candidates that it had with no decisions.
  uncertain =
    printed_rows("uncertain", input)[1..].filter(row => expected.uncertain_rows.has(copy row[..5]))
  expect printed_rows("uncertain", input, options)[1..] == uncertain
  expect run_command("--worksheet {options}", input: input).stdout
    == uncertain.map(row => expected.worksheet_block(row)).join("\n")
}

test "a reprint doesn't cost a fish its length" with scenarios {
  input = """
    TANK R1
    2027-01-07 08:14:05 985.121002345678
    2027-01-07 08:14:10 250.4 g
    2027-01-07 08:14:15 250.4 g
    2027-01-07 08:14:20 281 mm
    2027-01-07 08:14:25 985.121002345701
    2027-01-07 08:14:30 198 g
    2027-01-07 08:14:35 262 mm
    """
  report = """
    Growth histories: 2 fish, 2 handlings
    Tag               Time                 Line  Tank  Weight g  Gain g  g/day  Length mm  Gain mm  mm/day
    985.121002345678  2027-01-07 08:14:05     2  R1       250.4                       281
    985.121002345701  2027-01-07 08:14:25     6  R1         198                       262

    Uncertain measurements: 0
    (none)
    """
  expect_report(input, report)
}

test "reprints are noticed in another unit, and past skipped lines and a second scan"
    with scenarios {
  input = """
    TANK R1
    2027-01-07 08:14:05 985.121002345678
    2027-01-07 08:14:10 ST,+00250.4  g
    2027-01-07 08:14:15 US,+00263.0  g
    2027-01-07 08:14:20 ST,+00250.4  g
    2027-01-07 08:14:25 3D9.1C2C4D44CE
    2027-01-07 08:14:30 0.2504 kg
    2027-01-07 08:14:35 28.1 cm
    TANK R2
    2027-02-06 08:14:40 985.121002345678
    2027-02-06 08:14:45 310.4 g
    2027-02-06 08:14:50 310.4 g
    2027-02-06 08:14:55 301 mm
    """
  report = """
    Growth histories: 1 fish, 2 handlings
    Tag               Time                 Line  Tank  Weight g  Gain g  g/day  Length mm  Gain mm  mm/day
    985.121002345678  2027-01-07 08:14:05     2  R1       250.4                       281
    985.121002345678  2027-02-06 08:14:40    10  R2       310.4      60      2        301       20   0.667

    Uncertain measurements: 0
    (none)
    """
  expect_report(input, report)
}

test "a weight that differs, or comes after a length, is no reprint" with scenarios {
  input = """
    TANK R1
    2027-01-07 08:14:05 985.121002345678
    2027-01-07 08:14:10 250.4 g
    2027-01-07 08:14:15 250.5 g
    2027-01-07 08:14:20 281 mm
    2027-01-07 08:14:25 985.121002345701
    2027-01-07 08:14:30 198 g
    2027-01-07 08:14:35 262 mm
    2027-01-07 08:14:40 198 g
    """
  report = """
    Growth histories: 2 fish, 2 handlings
    Tag               Time                 Line  Tank  Weight g  Gain g  g/day  Length mm  Gain mm  mm/day
    985.121002345678  2027-01-07 08:14:05     2  R1       250.4
    985.121002345701  2027-01-07 08:14:25     6  R1         198                       262

    Uncertain measurements: 3
    Time                 Line  Tank  Amount  Unit  Why                                   Scanned fish
    2027-01-07 08:14:15     4  R1     250.5  g     may be of a fish that wasn't scanned  985.121002345678
    2027-01-07 08:14:20     5  R1       281  mm    may be of a fish that wasn't scanned  985.121002345678
    2027-01-07 08:14:40     9  R1       198  g     may be of a fish that wasn't scanned  985.121002345701
    """
  expect_report(input, report)
}

test "a reprint ends a silence, like any weight" with scenarios {
  input = """
    TANK R1
    2027-01-07 08:14:05 985.121002345678
    2027-01-07 08:14:10 250.4 g
    2027-01-07 08:15:50 250.4 g
    2027-01-07 08:17:30 281 mm
    """
  report = """
    Growth histories: 1 fish, 1 handling
    Tag               Time                 Line  Tank  Weight g  Gain g  g/day  Length mm  Gain mm  mm/day
    985.121002345678  2027-01-07 08:14:05     2  R1       250.4                       281

    Uncertain measurements: 0
    (none)
    """
  expect_report(input, report)
}

test "the worksheet has one block for an uncertain weighing" with scenarios {
  input = """
    TANK R1
    2027-01-07 08:14:05 985.121002345678
    2027-01-07 08:14:10 250.4 g
    2027-01-07 08:14:15 281 mm
    2027-01-07 08:14:20 198 g
    2027-01-07 08:14:25 198 g
    2027-01-07 08:14:30 198 g
    2027-01-07 08:14:35 262 mm
    """
  worksheet = """
    # Line 5, R1: may be of a fish that wasn't scanned
    # 2027-01-07 08:14:20 198 g = 985.121002345678 # last 250.4 g on 2027-01-07
    # 2027-01-07 08:14:20 198 g = discard

    # Line 8, R1: may be of a fish that wasn't scanned
    # 2027-01-07 08:14:35 262 mm = 985.121002345678 # last 281 mm on 2027-01-07
    # 2027-01-07 08:14:35 262 mm = discard
    """
  expect_report(input, worksheet, options: "--worksheet")
}

test "decisions that discard reprints and give their lengths still work" with scenarios {
  input = """
    TANK R1
    2027-01-07 08:14:05 985.121002345678
    2027-01-07 08:14:10 250.4 g
    2027-01-07 08:14:15 250.4 g
    2027-01-07 08:14:20 281 mm
    2027-01-07 08:14:25 985.121002345701
    2027-01-07 08:14:30 198 g
    2027-01-07 08:14:30 198 g
    2027-01-07 08:14:35 262 mm
    """
  choices = """
    2027-01-07 08:14:15 250.4 g = discard
    2027-01-07 08:14:20 281 mm = 985.121002345678
    2027-01-07 08:14:30 198 g = discard
    """
  report = """
    Growth histories: 2 fish, 2 handlings
    Tag               Time                 Line  Tank  Weight g  Gain g  g/day  Length mm  Gain mm  mm/day
    985.121002345678  2027-01-07 08:14:05     2  R1       250.4                       281
    985.121002345701  2027-01-07 08:14:25     6  R1         198                       262

    Uncertain measurements: 0
    (none)

    Settled by hand: 3
    Time                 Line  Tank  Amount  Unit  Decision
    2027-01-07 08:14:15     4  R1     250.4  g     discard
    2027-01-07 08:14:20     5  R1       281  mm    985.121002345678
    2027-01-07 08:14:30     8  R1       198  g     discard
    """
  expect_report(input, report, decisions: choices)
}

test "a fish that flaps doesn't give the next fish its numbers" with scenarios {
  input = """
    TANK R1
    2027-01-07 08:14:05 985.121002345678
    2027-01-07 08:14:10 250.4 g
    2027-01-07 08:14:15 250.5 g
    2027-01-07 08:14:20 985.121002345701
    2027-01-07 08:14:25 0.2504 kg
    2027-01-07 08:14:30 281 mm
    2027-01-07 08:14:35 198 g
    2027-01-07 08:14:40 262 mm
    2027-01-07 08:14:45 985.121002345746
    2027-01-07 08:14:50 301.5 g
    2027-01-07 08:14:55 290 mm
    """
  report = """
    Growth histories: 3 fish, 3 handlings
    Tag               Time                 Line  Tank  Weight g  Gain g  g/day  Length mm  Gain mm  mm/day
    985.121002345678  2027-01-07 08:14:05     2  R1       250.4
    985.121002345701  2027-01-07 08:14:20     5  R1
    985.121002345746  2027-01-07 08:14:45    10  R1       301.5                       290

    Uncertain measurements: 5
    Time                 Line  Tank  Amount  Unit  Why                                        Scanned fish
    2027-01-07 08:14:15     4  R1     250.5  g     may be of a fish that wasn't scanned       985.121002345678
    2027-01-07 08:14:25     6  R1     250.4  g     the fish before may still be on the scale  985.121002345678 or 985.121002345701
    2027-01-07 08:14:30     7  R1       281  mm    the fish before may still be on the scale  985.121002345678 or 985.121002345701
    2027-01-07 08:14:35     8  R1       198  g     the fish before may still be on the scale  985.121002345678 or 985.121002345701
    2027-01-07 08:14:40     9  R1       262  mm    the fish before may still be on the scale  985.121002345678 or 985.121002345701
    """
  expect_report(input, report)
}

test "an equal measurement is no repeat across a length or a tank line" with scenarios {
  input = """
    TANK R1
    2027-01-07 08:14:05 985.121002345678
    2027-01-07 08:14:10 250.4 g
    2027-01-07 08:14:15 281 mm
    2027-01-07 08:14:20 198 g
    2027-01-07 08:14:25 985.121002345701
    2027-01-07 08:14:30 250.4 g
    2027-01-07 08:14:35 262 mm
    TANK R2
    2027-01-07 08:14:40 985.121002345746
    2027-01-07 08:14:45 262 mm
    """
  report = """
    Growth histories: 3 fish, 3 handlings
    Tag               Time                 Line  Tank  Weight g  Gain g  g/day  Length mm  Gain mm  mm/day
    985.121002345678  2027-01-07 08:14:05     2  R1       250.4                       281
    985.121002345701  2027-01-07 08:14:25     6  R1       250.4                       262
    985.121002345746  2027-01-07 08:14:40    10  R2                                   262

    Uncertain measurements: 1
    Time                 Line  Tank  Amount  Unit  Why                                   Scanned fish
    2027-01-07 08:14:20     5  R1       198  g     may be of a fish that wasn't scanned  985.121002345678
    """
  expect_report(input, report)
}

test "a decision can't put one weighing in two histories" with scenarios {
  input = """
    TANK R1
    2027-01-07 08:14:05 985.121002345678
    2027-01-07 08:14:10 250.4 g
    2027-01-07 08:14:10 250.4 g
    2027-01-07 08:14:15 281 mm
    2027-01-07 08:14:20 985.121002345701
    2027-01-07 08:14:25 262 mm
    """
  report = """
    Growth histories: 2 fish, 2 handlings
    Tag               Time                 Line  Tank  Weight g  Gain g  g/day  Length mm  Gain mm  mm/day
    985.121002345678  2027-01-07 08:14:05     2  R1                                   281
    985.121002345701  2027-01-07 08:14:20     6  R1       250.4                       262

    Uncertain measurements: 0
    (none)

    Settled by hand: 2
    Time                 Line  Tank  Amount  Unit  Decision
    2027-01-07 08:14:10     3  R1     250.4  g     985.121002345701
    2027-01-07 08:14:10     4  R1     250.4  g     discard
    """
  give = "2027-01-07 08:14:10 250.4 g = 985.121002345701"
  discard = "2027-01-07 08:14:10 250.4 g = discard"
  expect_refusal(input, give, ["decision line 1: another fish has that weighing"])
  expect_report(input, report, decisions: "{discard}\n{give}")
}

test "every file of decisions is used, and a wrong decision is named with its file" with scenarios {
  input = """
    TANK R1
    2027-01-07 08:14:05 985.121002345678
    2027-01-07 08:14:10 250.4 g
    2027-01-07 08:14:15 281 mm
    2027-01-07 08:14:20 985.121002345701
    2027-01-07 08:14:25 12 g
    2027-01-07 08:14:30 262 mm
    TANK R2
    2027-02-06 09:00:05 985.121002345678
    2027-02-06 09:00:10 985.121002345701
    2027-02-06 09:00:15 243.5 g
    """
  report = """
    Growth histories: 2 fish, 4 handlings
    Tag               Time                 Line  Tank  Weight g  Gain g  g/day  Length mm  Gain mm  mm/day
    985.121002345678  2027-01-07 08:14:05     2  R1       250.4                       281
    985.121002345678  2027-02-06 09:00:05     9  R2
    985.121002345701  2027-01-07 08:14:20     5  R1                                   262
    985.121002345701  2027-02-06 09:00:10    10  R2       243.5

    Uncertain measurements: 0
    (none)

    Settled by hand: 2
    Time                 Line  Tank  Amount  Unit  Decision
    2027-01-07 08:14:25     6  R1        12  g     discard
    2027-02-06 09:00:15    11  R2     243.5  g     985.121002345701
    """
  discard = "2027-01-07 08:14:25 12 g = discard"
  give = "2027-02-06 09:00:15 243.5 g = 985.121002345701"
  command = "--settle jan.txt --settle feb.txt"
  with_tool(() => {
    write_file("jan.txt", "{discard}\n# January")
    write_file("feb.txt", "{give}\n")
    expect run_command(command, input: input) == CommandResult { stdout: "{report}\n" }

    write_file("jan.txt", "# January\n\n{discard}\n")
    write_file("feb.txt", "{give}\n{discard}\n")
    expect run_command(command, input: input) == CommandResult {
      exit_code: 2,
      stderr: "trout: feb.txt: decision line 2: "
        + "no measurement with that time and amount is left for it to name\n",
    }
  })
}

// Where a file of decisions is cut after a line, and how the piece before it ends.
table Cut | ending: Str {
  newline | "\n"
  nothing | ""
  comment | " # done"
  windows | "\r\n"
}

test "decisions do the same however they're cut into files" (
  steps: Steps,
  choices: Choices,
  cuts: [Cut?; 12],
) with scenarios {
  with_tool(() => {
    var model = Model(steps)
    model.settle(choices)
    write_file("whole", model.decisions)
    var expected = run_command("--settle whole", input: model.file)

    // The names run backward, so that only the command line gives their order.
    var piece = "", name = 99, options = "--settle 99", stderr = expected.stderr
    for i, line in model.decisions.lines() {
      place = "{name}: decision line {piece.count("\n") + 1}:"
      stderr = stderr.replace("trout: decision line {i + 1}:", "trout: {place}")
      piece += line + (cuts[i]?.ending else "\n")
      if cuts[i] is none { continue }
      write_file("{name}", replace(edit piece, ""))
      name -= 1
      options += " --settle {name}"
    }

    write_file("{name}", piece)
    if name < 99 { expected.stderr = stderr }
    expect run_command(options, input: model.file) == expected
  })
}

test "no file of decisions is passed over, wherever it comes" with scenarios {
  with_tool(() => {
    var names: List<Text> = ["a", "b", "c"]
    for name in names { write_file(name, "") }
    which = each(0..3)
    write_file(names[which], "\n250 g")
    expect run_command("in --settle {names.join(" --settle ")}") == CommandResult {
      exit_code: 2,
      stderr: "trout: {names[which]}: decision line 2: "
        + "expected a time, a weight or a length, = and then a tag or discard\n",
    }

    names.insert(each(0..4), "x")
    expect run_command("in --settle {names.join(" --settle ")}")
      == CommandResult { exit_code: 2, stderr: "trout: \"x\": no such file or folder\n" }
  })
}

test "a fish doesn't get the length of one that's still on the board" with scenarios {
  input = """
    TANK R1
    2027-01-07 08:14:05 985.121002345678
    2027-01-07 08:14:10 250.4 g
    2027-01-07 08:14:15 281 mm
    2027-01-07 08:14:20 985.121002345701
    2027-01-07 08:14:25 28.1 cm
    2027-01-07 08:14:30 198 g
    2027-01-07 08:14:35 262 mm
    2027-01-07 08:14:40 985.121002345746
    2027-01-07 08:14:45 301.5 g
    2027-01-07 08:14:50 262 mm
    2027-01-07 08:14:55 985.121002345790
    2027-01-07 08:15:00 263 mm
    """
  report = """
    Growth histories: 4 fish, 4 handlings
    Tag               Time                 Line  Tank  Weight g  Gain g  g/day  Length mm  Gain mm  mm/day
    985.121002345678  2027-01-07 08:14:05     2  R1       250.4                       281
    985.121002345701  2027-01-07 08:14:20     5  R1
    985.121002345746  2027-01-07 08:14:40     9  R1       301.5                       262
    985.121002345790  2027-01-07 08:14:55    12  R1                                   263

    Uncertain measurements: 3
    Time                 Line  Tank  Amount  Unit  Why                                        Scanned fish
    2027-01-07 08:14:25     6  R1       281  mm    the fish before may still be on the board  985.121002345678 or 985.121002345701
    2027-01-07 08:14:30     7  R1       198  g     may be of a fish that wasn't scanned       985.121002345701
    2027-01-07 08:14:35     8  R1       262  mm    may be of a fish that wasn't scanned       985.121002345701
    """
  expect_report(input, report)
}

test "noise doesn't split a handling in two" with scenarios {
  input = """
    TANK R1
    2027-01-07 08:14:05 985.121002345678
    2027-01-07 08:14:10 250.4 g
    2027-01-07 08:14:15 x?z
    2027-01-07 08:14:20 985.121002345678
    2027-01-07 08:14:25 281 mm
    2027-01-07 08:14:30 985.121002345701
    2027-01-07 08:14:35 198 g
    2027-01-07 08:14:40 262 mm
    """
  report = """
    Growth histories: 2 fish, 2 handlings
    Tag               Time                 Line  Tank  Weight g  Gain g  g/day  Length mm  Gain mm  mm/day
    985.121002345678  2027-01-07 08:14:05     2  R1       250.4                       281
    985.121002345701  2027-01-07 08:14:30     7  R1         198                       262

    Uncertain measurements: 0
    (none)

    Settled by hand: 1
    Time                 Line  Tank  Amount  Unit  Decision
    2027-01-07 08:14:25     6  R1       281  mm    985.121002345678
    """
  choices = "2027-01-07 08:14:25 281 mm = 985.121002345678"
  problem = "line 4: expected a tag, a weight, a length or TANK and a name"
  expect_report(input, report, problem, decisions: choices)
}

test "a fish in hand gets a new record only after damage, and on another date" with scenarios {
  with_tool(() => {
    between = each("noise", "# a comment")
    input = """
      2027-01-07 23:59:50 985.000000000001
      2027-01-07 23:59:55 250 g
      2027-01-07 23:59:58 {between}
      2027-01-08 00:00:02 985.000000000001
      2027-01-08 00:00:05 281 mm
      2027-01-08 00:00:08 noise
      2027-01-08 00:00:10 985.000000000001
      """
    expect printed_rows("histories", input)[1..].map(row => row[2]).join(" ")
      == if between == "noise" { "1 4" } else { "1 7" }
  })
}

test "fish that are scanned again after damage are named from their new scans" with scenarios {
  with_tool(() => {
    scans = List.filled_by(5, n => "985.00000000000{n}")
    input = stamped(scans + ["250 g", "noise"] + scans.reversed() + ["251 g"])
    output = run_command("", input: input).stdout.replace("985.00000000000", "#")
    expect output.starts_with("Growth histories: 5 fish, 5 handlings\n")
    expect output.ends_with("  #3 or #2 or #1 or #0 or another since line 8\n")
  })
}
