// Reading one file of decisions, or several.
import server/scenarios { CommandResult, run_command, write_file }
import ../main { with_tool }
import ../model { Choices, Model, Steps }

// Where a file of decisions is cut after a line, and how the piece before it ends.
table Cut | ending: Str {
  newline | "\n"
  nothing | ""
  comment | " # done"
  windows | "\r\n"
}

test "a file of decisions that can't be read" with scenarios {
  with_tool(() => {
    expect run_command("in --settle x")
      == CommandResult { exit_code: 2, stderr: "trout: \"x\": no such file or folder\n" }
  })
}

test "every file of decisions is used, and a wrong decision is named with its file" with scenarios {
  input = """
    TANK R1
    2027-01-07 08:14:05 985.121002345678
    2027-01-07 08:14:10 250.4 g
    2027-01-07 08:14:15 281 mm
    2027-01-07 08:14:20 985.121002345701
    2027-01-07 08:14:25 12 g
    2027-01-07 08:14:30 262 mm
    TANK R2
    2027-02-06 09:00:05 985.121002345678
    2027-02-06 09:00:10 985.121002345701
    2027-02-06 09:00:15 243.5 g
    """
  report = """
    Growth histories: 2 fish, 4 handlings
    Tag               Time                 Line  Tank  Weight g  Gain g  g/day  Length mm  Gain mm  mm/day
    985.121002345678  2027-01-07 08:14:05     2  R1       250.4                       281
    985.121002345678  2027-02-06 09:00:05     9  R2
    985.121002345701  2027-01-07 08:14:20     5  R1                                   262
    985.121002345701  2027-02-06 09:00:10    10  R2       243.5

    Uncertain measurements: 0
    (none)

    Settled by hand: 2
    Time                 Line  Tank  Amount  Unit  Decision
    2027-01-07 08:14:25     6  R1        12  g     discard
    2027-02-06 09:00:15    11  R2     243.5  g     985.121002345701
    """
  discard = "2027-01-07 08:14:25 12 g = discard"
  give = "2027-02-06 09:00:15 243.5 g = 985.121002345701"
  command = "--settle jan.txt --settle feb.txt"
  with_tool(() => {
    write_file("jan.txt", "{discard}\n# January")
    write_file("feb.txt", "{give}\n")
    expect run_command(command, input: input) == CommandResult { stdout: "{report}\n" }

    write_file("jan.txt", "# January\n\n{discard}\n")
    write_file("feb.txt", "{give}\n{discard}\n")
    expect run_command(command, input: input) == CommandResult {
      exit_code: 2,
      stderr: "trout: feb.txt: decision line 2: "
        + "no measurement with that time and amount is left for it to name\n",
    }
  })
}

test "no file of decisions is passed over, wherever it comes" with scenarios {
  with_tool(() => {
    var names: List<Text> = ["a", "b", "c"]
    for name in names { write_file(name, "") }
    which = each(0..3)
    write_file(names[which], "\n250 g")
    expect run_command("in --settle {names.join(" --settle ")}") == CommandResult {
      exit_code: 2,
      stderr: "trout: {names[which]}: decision line 2: "
        + "expected a time, a weight or a length, = and then a tag or discard\n",
    }

    names.insert(each(0..4), "x")
    expect run_command("in --settle {names.join(" --settle ")}")
      == CommandResult { exit_code: 2, stderr: "trout: \"x\": no such file or folder\n" }
  })
}

test "decisions do the same however they're cut into files" (
  steps: Steps,
  choices: Choices,
  cuts: [Cut?; 12],
) with scenarios {
  with_tool(() => {
    var model = Model(steps)
    model.settle(choices)
    write_file("whole", model.decisions)
    var expected = run_command("--settle whole", input: model.file)

    // The names run backward, so that only the command line gives their order.
    var piece = "", name = 99, options = "--settle 99", stderr = expected.stderr
    for i, line in model.decisions.lines() {
      place = "{name}: decision line {piece.count("\n") + 1}:"
      stderr = stderr.replace("trout: decision line {i + 1}:", "trout: {place}")
      piece += line + (cuts[i]?.ending else "\n")
      if cuts[i] is none { continue }
      write_file("{name}", replace(edit piece, ""))
      name -= 1
      options += " --settle {name}"
    }

    write_file("{name}", piece)
    if name < 99 { expected.stderr = stderr }
    expect run_command(options, input: model.file) == expected
  })
}
