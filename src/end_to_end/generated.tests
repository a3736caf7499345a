// Generated captures and decisions, whose results are compared with the plain model's.
import unicode
import server/scenarios { CommandResult, run_command, write_file }
import ../main { printed_rows, with_tool }
import ../model { Choice, Choices, Model, Steps }

// Lays out the rows with the columns in `numbers` aligned to the right.
fn aligned(rows: [List<Text>], numbers: [Int]) -> Text {
  if rows.size == 1 { return "(none)\n" }
  sides =
    List.filled_by(rows[0].size, i => if numbers.has(i) { unicode.Align.right } else { :left })
  unicode.format_table(rows, sides)
}

fn expect_settled(expected: Model) {
  (input, options) = (expected.file, "--settle choices")
  expect printed_rows("histories", input, options)[1..] == expected.history_rows()
  expect printed_rows("settled", input, options)[1..] == expected.settled_rows

  // What's still uncertain keeps the reason and the candidates that it had with no decisions.
  uncertain =
    printed_rows("uncertain", input)[1..].filter(row => expected.uncertain_rows.has(copy row[..5]))
  expect printed_rows("uncertain", input, options)[1..] == uncertain
  expect run_command("--worksheet {options}", input: input).stdout
    == uncertain.map(row => expected.worksheet_block(row)).join("\n")
}

test "every measurement is printed once, where a plain model puts it" (steps: Steps)
    with scenarios {
  with_tool(() => {
    expected = Model(steps)
    histories = printed_rows("histories", expected.file)
    uncertain = printed_rows("uncertain", expected.file)
    expect histories[1..] == expected.history_rows()
    expect uncertain[1..].map(row => copy row[..5]) == expected.uncertain_rows

    fish = Set.of(histories[1..].map(row => row[0])).size
    handlings = (histories.size - 1).with_noun("handling", "handlings")
    problems = expected.damaged_lines.map(
      line => "trout: line {line}: expected a tag, a weight, a length or TANK and a name\n"
    )
    expect run_command("", input: expected.file) == CommandResult {
      exit_code: if problems.is_empty() { 0 } else { 1 },
      stdout: "Growth histories: {fish} fish, {handlings}\n{aligned(histories, [2, 4, 5, 6, 7, 8, 9])}"
        + "\nUncertain measurements: {uncertain.size - 1}\n{aligned(uncertain, [1, 3])}",
      stderr: problems.join(""),
    }
  })
}

test "decisions do what a plain model says" (steps: Steps, choices: Choices) with scenarios {
  with_tool(() => {
    // The wrong decisions are checked, and then taken out until the rest can be used.
    var kept: List<Choice> = choices
    loop {
      var expected = Model(steps)
      expected.settle(kept)
      write_file("choices", expected.decisions)
      if expected.wrong_decisions.is_empty() { return expect_settled(expected) }

      result = run_command("--settle choices", input: expected.file)
      expect result.exit_code == 2 and result.stdout == ""
      expect result.stderr.lines().map(line => Text(line.cut_last(':').0))
        == expected.wrong_decisions.map(line => "trout: decision line {line}")
      for line in reverse expected.wrong_decisions { _ = kept.remove(line - 1) }
    }
  })
}
