// How the lists are printed, as tables and as CSV.
import server/scenarios { CommandResult, run_command }
import ../main { csv_file, quoted, run_capture, stamped, with_tool }

test "tags can be printed in hexadecimal" with scenarios {
  with_tool(() => {
    output = run_command("in --tags hex").stdout
    expect output.contains("3D9.1C2C4D44E5 or 3D9.1C2C4D4512") and not output.contains("985.")
  })
}

test "each list as CSV" with scenarios {
  with_tool(() => {
    expect run_command("in --csv histories") == CommandResult {
      stdout: csv_file([
        "Tag,Time,Line,Tank,Weight g,Gain g,g/day,Length mm,Gain mm,mm/day",
        quoted("'985.121002345678,2027-01-07 08:14:03,2,Raceway 1,250.4,,,281,,"),
        quoted("'985.121002345678,2027-02-06 09:02:10,13,Raceway 2,310.4,60,2,301,20,0.667"),
        quoted("'985.121002345701,2027-01-07 08:14:31,7,Raceway 1,198,,,262,,"),
        quoted("'985.121002345701,2027-02-06 09:02:40,16,Raceway 2,,,,,,"),
        quoted("'985.121002345746,2027-02-06 09:02:52,17,Raceway 2,,,,,,"),
      ]),
    }

    expect run_command("in --csv uncertain --tags hex") == CommandResult {
      stdout: csv_file([
        "Time,Line,Tank,Amount,Unit,Why,Scanned fish",
        quoted(
          "2027-02-06 09:02:58,18,Raceway 2,243.5,g,more than one fish was scanned,"
            + "'3D9.1C2C4D44E5 or 3D9.1C2C4D4512"
        ),
        "2027-02-06 09:03:30,20,Raceway 3,279,mm,no fish was scanned,",
      ]),
    }
  })
}

test "in CSV a tank's name is no formula, and a loss is still a number" with scenarios {
  with_tool(() => {
    input = stamped(["985.000000000001", "250 g", "TANK =1+1,x", "985.000000000001", "240.5 g"])
    expect run_command("--csv histories", input: input).stdout
      .contains(`,"'=1+1,x","240.5","-9.5",`)
  })
}

test "the histories as CSV, with a marked tank and a rate of loss" with scenarios {
  input = """
    TANK =R1
    2027-01-07 08:14:05 985.121002345678
    2027-01-07 08:14:10 250.4 g
    2027-01-07 08:14:15 281 mm
    TANK R2
    2027-01-13 08:14:05 985.121002345678
    2027-01-13 08:14:10 240.4 g
    """
  rows: List<Text> = [
    "Tag,Time,Line,Tank,Weight g,Gain g,g/day,Length mm,Gain mm,mm/day",
    quoted("'985.121002345678,2027-01-07 08:14:05,2,'=R1,250.4,,,281,,"),
    quoted("'985.121002345678,2027-01-13 08:14:05,6,R2,240.4,-10,-1.667,,,"),
  ]
  with_tool(() => {
    expect run_capture(input, options: "--csv histories")
      == CommandResult { stdout: csv_file(rows) }
  })
}

test "the uncertain list as CSV, with no candidates, two and too many" with scenarios {
  input = """
    TANK R1
    2027-01-07 08:14:05 12 g
    TANK R1
    2027-01-07 08:14:10 985.121002345678
    2027-01-07 08:14:15 250.4 g
    2027-01-07 08:14:20 985.121002345701
    2027-01-07 08:14:25 281 mm
    TANK R2
    2027-01-07 08:14:30 985.121002345678
    2027-01-07 08:14:35 985.121002345701
    2027-01-07 08:14:40 985.121002345746
    2027-01-07 08:14:45 985.121002345790
    2027-01-07 08:14:50 985.121002345801
    2027-01-07 08:14:55 198 g
    """
  rows: List<Text> = [
    "Time,Line,Tank,Amount,Unit,Why,Scanned fish",
    "2027-01-07 08:14:05,2,R1,12,g,no fish was scanned,",
    quoted(
      "2027-01-07 08:14:25,7,R1,281,mm,the fish before had no length yet,"
        + "'985.121002345678 or 985.121002345701"
    ),
    quoted(
      "2027-01-07 08:14:55,14,R2,198,g,more than one fish was scanned,"
        + "'985.121002345701 or 985.121002345746 or 985.121002345790 or "
        + "985.121002345801 or another since line 9"
    ),
  ]
  with_tool(() => {
    expect run_capture(input, options: "--csv uncertain")
      == CommandResult { stdout: csv_file(rows) }
  })
}

test "the settled list as CSV" with scenarios {
  input = """
    TANK R1
    2027-01-07 08:14:05 985.121002345678
    2027-01-07 08:14:10 250.4 g
    2027-01-07 08:14:10 250.4 g
    """
  choices = "2027-01-07 08:14:10 250.4 g = discard"
  with_tool(() => {
    headings = "Time,Line,Tank,Amount,Unit,Decision"
    expect run_capture(input, choices, "--csv settled")
      == CommandResult { stdout: csv_file([headings, "2027-01-07 08:14:10,4,R1,250.4,g,discard"]) }

    expect run_capture(
      input,
      choices.replace("discard", "985.121002345678") + "\n" + choices,
      "--csv settled --tags hex",
    )
      == CommandResult {
        stdout: csv_file([
          headings,
          "2027-01-07 08:14:10,3,R1,250.4,g,discard",
          quoted("2027-01-07 08:14:10,4,R1,250.4,g,'3D9.1C2C4D44CE"),
        ]),
      }

    expect run_capture(input, "", "--csv settled") == CommandResult { stdout: csv_file([headings]) }
    expect run_command("in --csv settled") == CommandResult { stdout: csv_file([headings]) }
  })
}

test "a long list of candidates is cut short, and a fish is named once" with scenarios {
  with_tool(() => {
    var lines = List.filled_by(6, n => "985.00000000000{n}")
    lines += ["250 g", "985.000000000009", "985.000000000005", "300 mm"]
    output = run_command("", input: stamped(lines)).stdout.replace("985.00000000000", "#")
    expect output.contains("  #2 or #3 or #4 or #5 or another since line 1\n")
    expect output.contains("  #4 or #5 or #9 or another since line 1\n")
  })
}

test "fish that are scanned again after damage are named from their new scans" with scenarios {
  with_tool(() => {
    scans = List.filled_by(5, n => "985.00000000000{n}")
    input = stamped(scans + ["250 g", "noise"] + scans.reversed() + ["251 g"])
    output = run_command("", input: input).stdout.replace("985.00000000000", "#")
    expect output.starts_with("Growth histories: 5 fish, 5 handlings\n")
    expect output.ends_with("  #3 or #2 or #1 or #0 or another since line 8\n")
  })
}
