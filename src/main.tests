// The helpers that run the real main on a simulated machine, and the tests of its input and output.
// The other tests that run it are in end_to_end/, with a file for each subject.
import csv
import server/scenarios { CommandResult, run_command, start_command, write_file }

pub const sample: [u8] = embed "../examples/capture.txt"
pub const sample_report: [u8] = embed "../examples/report.txt"

pub fn with_tool(scene: fn()) {
  scenarios.run(main, autostart: false, files: [("in", sample.utf8_lossy())], scene)
}

// Puts the same time before each line.
pub fn stamped(lines: [Text]) -> Text { lines.map(line => "2027-01-07 08:00:00 {line}\n").join("") }

pub fn csv_file(rows: [Text]) -> Text { "\u{feff}{rows.join("\r\n")}\r\n" }

// The writer quotes every cell of a row in which it marked one.
pub fn quoted(row: Str) -> Text { row.split(',').map(cell => "\"{cell}\"").join(",") }

// Returns the cells of the CSV that the command prints, with the headings first.
pub fn printed_rows(section: Str, input: Str, options: Str = "") -> List<List<Text>> {
  rows = csv.rows(run_command("--csv {section} {options}", input: input).stdout, ',')
  rows.map(row => row.map(cell => csv.unescape_formula(cell)))
}

// Runs the command on a capture file, and on a file of decisions if there is one.
pub fn run_capture(input: Str, decisions: Str? = none, options: Str = "") -> CommandResult {
  write_file("in", "{input}\n")
  text = decisions else return run_command("in {options}")
  write_file("choices", "{text}\n")
  run_command("in --settle choices {options}")
}

// Expects exactly this output. `problem` is the message, if one of the capture's lines is damaged.
pub fn expect_report(
  input: Str,
  report: Str,
  problem: Str? = none,
  decisions: Str? = none,
  options: Str = "",
) {
  with_tool(() => {
    expect run_capture(input, decisions, options) == CommandResult {
      exit_code: if problem is none { 0 } else { 1 },
      stdout: "{report}\n",
      stderr: if problem is some(message) { "trout: {message}\n" } else { "" },
    }
  })
}

// Expects no report, and exactly these messages.
pub fn expect_refusal(input: Str, decisions: Str, messages: [Str]) {
  with_tool(() => {
    stderr = messages.map(message => "trout: {message}\n").join("")
    expect run_capture(input, decisions) == CommandResult { exit_code: 2, stderr }
  })
}

test "the sample, from a file or from standard input" with scenarios {
  with_tool(() => {
    expected = CommandResult { stdout: sample_report.utf8_lossy() }
    expect run_command("in") == expected
    expect run_command("", input: sample.utf8_lossy()) == expected
    expect run_command("-", input: "\u{feff}" + sample.utf8_lossy().replace("\n", "\r\n"))
      == expected
  })
}

test "a second day's byte-order mark doesn't cost it its tank and its first fish" with scenarios {
  with_tool(() => {
    day = "\u{feff}TANK 2\n2027-03-01 08:00:00 985.000000000001\n2027-03-01 08:00:05 250 g\n"
    result = run_command("--csv histories", input: sample.utf8_lossy() + day)
    expect result.exit_code == 0
    expect result.stdout.contains(quoted("'985.000000000001,2027-03-01 08:00:00,22,2,250,,,,,"))
  })
}

test "a capture reads the same when it's cut into files and joined again" with scenarios {
  with_tool(() => {
    (mark, ending) = (each("", "\u{feff}"), each("\n", "\r\n"))
    lines = sample.utf8_lossy().lines()

    // Each line is a file of its own, and may come after an empty one.
    start = mark.repeat(each(1, 2))
    joined = lines.map(line => "{start}{line}{ending}").join("")
    expect run_command("", input: joined) == CommandResult { stdout: sample_report.utf8_lossy() }
  })
}

test "two days' files from Windows are joined, with both readers and other units" with scenarios {
  input = """
    \u{feff}TANK R1
    2027-01-07 08:14:05 985.121002345678
    2027-01-07 08:14:10 250.4 g
    2027-01-07 08:14:15 281 mm
    2027-01-07 08:14:20 985.121002345701
    2027-01-07 08:14:25 198 g
    2027-01-07 08:14:30 262 mm
    TANK R2
    2027-01-07 08:14:35 985.121002345678
    2027-01-07 08:14:40 250.9 g
    \u{feff}TANK R2
    2027-01-10 09:00:05 3D9.1C2C4D44CE
    2027-01-10 09:00:10 0.2449 kg
    2027-01-10 09:00:15 28.3 cm
    2027-01-10 09:00:20 3D9.1C2C4D44E5
    2027-01-10 09:00:25 ST,GS,+0.2280 kg
    2027-01-10 09:00:30 27.2 cm
    """
  report = """
    Growth histories: 2 fish, 5 handlings
    Tag             Time                 Line  Tank  Weight g  Gain g  g/day  Length mm  Gain mm  mm/day
    3D9.1C2C4D44CE  2027-01-07 08:14:05     2  R1       250.4                       281
    3D9.1C2C4D44CE  2027-01-07 08:14:35     9  R2       250.9     0.5
    3D9.1C2C4D44CE  2027-01-10 09:00:05    12  R2       244.9      -6     -2        283        2   0.667
    3D9.1C2C4D44E5  2027-01-07 08:14:20     5  R1         198                       262
    3D9.1C2C4D44E5  2027-01-10 09:00:20    15  R2         228      30     10        272       10   3.333

    Uncertain measurements: 0
    (none)
    """
  with_tool(() => {
    expect run_command("--tags hex", input: "{input}\n".replace("\n", "\r\n"))
      == CommandResult { stdout: "{report}\n" }
  })
}

test "an empty capture" with scenarios {
  with_tool(() => {
    expect run_command("", input: "") == CommandResult {
      stdout: "Growth histories: 0 fish, 0 handlings\n(none)\n\nUncertain measurements: 0\n(none)\n",
    }
  })
}

test "--max-pause sets how long a scan waits for its weight" with scenarios {
  with_tool(() => {
    input = "2027-01-07 08:00:00 985.000000000001\n2027-01-07 08:03:00 250 g\n"
    expect run_command("", input: input).stdout.contains("Uncertain measurements: 1\n")
    expect run_command("--max-pause 3m", input: input).stdout
      .contains("Uncertain measurements: 0\n")
    expect run_command("--max-pause 0s", input: input).exit_code == 2
  })
}

test "a silence of just --max-pause is no pause, and an empty scale doesn't end a longer one"
    with scenarios {
  input = """
    TANK R1
    2027-01-07 08:14:05 985.121002345678
    2027-01-07 08:14:50 250.4 g
    2027-01-07 08:14:55 281 mm
    2027-01-07 08:15:00 985.121002345701
    2027-01-07 08:15:23 0.0 g
    2027-01-07 08:15:46 198 g
    2027-01-07 08:15:51 262 mm
    """
  report = """
    Growth histories: 2 fish, 2 handlings
    Tag               Time                 Line  Tank  Weight g  Gain g  g/day  Length mm  Gain mm  mm/day
    985.121002345678  2027-01-07 08:14:05     2  R1       250.4                       281
    985.121002345701  2027-01-07 08:15:00     5  R1

    Uncertain measurements: 2
    Time                 Line  Tank  Amount  Unit  Why                  Scanned fish
    2027-01-07 08:15:46     7  R1       198  g     no fish was scanned
    2027-01-07 08:15:51     8  R1       262  mm    no fish was scanned
    """
  expect_report(input, report, options: "--max-pause 45s")
}

test "a file that can't be read" with scenarios {
  with_tool(() => {
    expect run_command("x")
      == CommandResult { exit_code: 2, stderr: "trout: \"x\": no such file or folder\n" }
  })
}

test "a reader that goes away ends the tool with 141" with scenarios {
  with_tool(() => {
    process = start_command("in")
    process.close_output()
    expect process.wait_for_exit(1m) == 141
  })
}
