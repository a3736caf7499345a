// Reads a capture file, and prints the growth histories and the uncertain measurements.
import cli
import io
import ./capture { Capture }
import ./decisions { Decisions }
import ./report { Report, Section }
import ./settling { WrongDecisions }
import ./tags { Spelling }

// Pairs a hatchery's tag scans with its weights and lengths, and prints each trout's growth.
data Options {
  file: cli.FileOrDash?,          // the capture file, or else standard input
  settle: List<cli.File>,         // a file of decisions, which settle measurements by hand
  worksheet: Bool,                // print decisions to choose from, in place of the report
  csv: Section?,                  // print one list as CSV, for a spreadsheet
  spelling: Spelling = :decimal,  // how to print tags
  max_pause: Pause = 2m,          // pair nothing across a longer silence
} where not worksheet or csv is none, "--worksheet can't be used with --csv"

type Pause = Duration where it > 0s, "must be more than 0s"

Options is cli.Cli { file as "FILE", csv as "--csv", spelling as "--tags" }

// Each file that was joined into the input may have begun with a byte-order mark.
fn without_marks(line: [u8]) -> [u8] {
  var rest = line
  while rest.strip_prefix("\u{feff}") is some(after) { rest = after }
  rest
}

fn read_capture(options: Options) -> Capture {
  var input = Capture(options.max_pause)
  io.reader_or_stdin(options.file?.path()).each_line(f: line => input.add_line(without_marks(line)))
  input
}

fn make_report(input: Capture, options: Options) -> Report {
  if options.settle.is_empty() { return Report(input.events, options.spelling) }
  var decisions = Decisions()
  for file in options.settle {
    io.reader(file.path()).each_line(f: line => decisions.add_line(without_marks(line)))
    decisions.end_file()
  }

  Report.with_decisions(input.events, decisions, options.spelling)
}

fn refuse(wrong: WrongDecisions, files: [cli.File]) -> u8 {
  for mistake in wrong.mistakes {
    name: Text = if files.size > 1 { "{files[mistake.place.file].text()}: " } else { "" }
    io.print_error("trout: {name}decision line {mistake.place.line}: {mistake.fault.message}")
  }

  2
}

fn main() -> u8 {
  options = cli.read<Options>("trout") catch e { return cli.report(e) }
  input = read_capture(options) catch e { return io.report(2, "trout: {e}") }
  findings = make_report(input, options) catch e {
    return match e {
      io.Error(reason) => io.report(2, "trout: {reason}")
      WrongDecisions(wrong) => refuse(wrong, options.settle)
    }
  }

  output = match options.csv {
    some(section) => findings.csv(section)
    none => if options.worksheet { findings.worksheet() } else { findings.text() }
  }

  io.with_stdout(add => add(output)) catch e {
    return io.report(3, "trout: the output is incomplete: {e}")
  }

  // These come last, so that a long report doesn't scroll them away.
  for problem in input.problems {
    io.print_error("trout: line {problem.line}: {problem.fault.message}")
  }

  if input.problems.is_empty() { 0 } else { 1 }
}
