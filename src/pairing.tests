import ./script { letter_of, script_events }

fn candidates_of(pairing: Pairing, entry: Uncertain) -> List<u8> {
  pairing.scans[entry.candidates_from..entry.candidates_to].map(scan => letter_of(scan.tag))
}

// Returns the script with each measurement replaced by its fish's letter in lower case, by ! if
// it's uncertain, or by = if it's a reprint.
fn owners(script: Str) -> Text {
  pairing = pair(script_events(script))
  var marked = copy script.bytes
  for handling in pairing.handlings {
    if handling.weight is some(at) { marked[at] = letter_of(handling.tag).lower_ascii() }
    if handling.length is some(at) { marked[at] = letter_of(handling.tag).lower_ascii() }
  }

  for entry in pairing.uncertain { marked[entry.measurement] = '!' }
  for position in pairing.reprints { marked[position] = '=' }
  marked.utf8_lossy()
}

fn handled(script: Str) -> Text {
  pair(script_events(script)).handlings.map(handling => letter_of(handling.tag)).utf8_lossy()
}

// Returns the reason and the candidates of each uncertain measurement.
fn doubts(script: Str) -> List<Text> {
  pairing = pair(script_events(script))
  pairing.uncertain.map(entry => {
    candidates = candidates_of(pairing, entry)
    "{entry.reason.name}({candidates.utf8_lossy()})"
  })
}

test "the usual steps" {
  expect owners("") == ""
  expect owners("AwlBwlAwl") == "AaaBbbAaa"
  expect handled("AwlBwlAwl") == "ABA"
}

test "a double scan makes no second record" {
  script = each("AAwl", "AwAl", "AwlA", "AAAwAAlA")
  expect handled(script) == "A"
  expect owners(script) == script.replace("w", "a").replace("l", "a")
}

test "a fish that comes back in the same tank gets one new record" {
  visit = each("Awl", "AAwl", "AwAl", "AwlA")
  expect handled("AwlBwl{visit}") == "ABA"
  expect owners("AwlBwl{visit}") == "AaaBbb" + visit.replace("w", "a").replace("l", "a")
  expect owners("ABwlCwlAwlBwl") == "AB!!CccAaaBbb"
}

test "a skipped weight or length leaves the other" {
  expect owners("AwBwCwl") == "AaBbCcc"
  expect owners("AlBlCwl") == "AaBbCcc"
}

test "a weight after two fish's scans is left unassigned" {
  expect owners("ABwlCwl") == "AB!!Ccc"
  expect doubts(each("ABw", "ABABw", "AwlABw")) == ["several_scans(AB)"]
  expect handled("ABABw") == "AB"
}

test "a late double scan after a mix-up doesn't take the next fish's weight" {
  expect owners("AwlABwlBwl") == "AaaAB!!B!!"
  expect owners("ABwl|Bwl") == "AB!!|Bbb"
}

test "a missed scan doesn't give the fish before another's numbers" {
  expect owners("Awlwl") == "Aaa!!"
  expect owners("Awwl") == "Aa!!"
  expect owners("Alwl") == "Aa!!"
  expect owners("AwlAwl") == "AaaA!!"
  expect doubts("Awll") == ["missed_scan(A)"]
}

test "a damaged line doesn't let a late double scan take the next fish's weight" {
  expect owners("Aw?lAwl") == "Aa?!A!!"
  expect owners("Awl?wlAwlBwl") == "Aaa?!!A!!Bbb"
  expect doubts("Aw?lAw") == ["damage(A)", "damage(A)"]
  expect owners("Aw?lBwlAwl") == "Aa?!BbbAaa"
}

test "a damaged line doesn't let a fish that was mixed up with another begin again" {
  expect owners("ABw?lAwl") == "AB!?!A!!"
  expect owners("AwlABw?lAwl") == "AaaAB!?!A!!"
  expect owners("ABw?lCwlAwl") == "AB!?!CccAaa"
  expect owners("Awl?BwlAwl") == "Aaa?B!!Aaa"
}

test "a fish that's scanned again after damage has one record, and is still named" {
  expect handled(each("Aw?Al", "Aw?lAw", "Aw?Aw?Al", "Awl??AAw")) == "A"

  // An owed length names the turn before as well. The report prints such a fish once.
  expect doubts("Aw?Al") == ["damage(AA)"] and doubts("Awl??AAw") == ["damage(A)"]
  expect handled("ABw?Bl") == "AB" and doubts("ABw?Bw") == ["several_scans(AB)", "damage(B)"]
  expect doubts("Aw?AwBl") == ["damage(A)", "length_was_owed(AB)"]
  expect handled(each("Aw?BAl", "Aw?BwAl")) == "ABA"
  expect handled(each("Aw|?Al", "Aw_?Al")) == "AA"
}

test "a length between one fish's weight and the next's may be either's" {
  expect doubts("AwBl") == ["length_was_owed(AB)"]
  expect doubts("wBl") == ["no_scan()", "length_was_owed(B)"]
}

test "a repeated weight leaves the rest of its turn uncertain, and the first weight stays" {
  expect owners("AwBrlwlCwl") == "AaB!!!!Ccc"
  expect doubts(each("AwBrl", "AwBBrw", "AwBrBl")) == ["still_on_scale(AB)", "still_on_scale(AB)"]
  expect doubts("wBr") == ["no_scan()", "still_on_scale(B)"]
  expect doubts("AwBrCr") == ["still_on_scale(AB)", "still_on_scale(BC)"]
  expect owners("AwBrAwl") == "AaB!Aaa"
}

test "a repeated weight keeps the reason that damage or several scans give it" {
  expect doubts("AwBCrl") == ["several_scans(ABC)", "several_scans(ABC)"]
  expect doubts("AwABr") == ["several_scans(AB)"]
  expect doubts("AwBrBCw") == ["still_on_scale(AB)", "several_scans(ABC)"]
  expect doubts(each("Aw?Brl", "AwB?rl")) == ["damage(AB)", "damage(AB)"]
  expect doubts("Aw?r") == ["damage(A)"]
}

test "damage straight after a repeated weight begins a turn, as it does after any other" {
  expect doubts("AwBr?Cw") == ["still_on_scale(AB)", "damage(C)"]
}

test "an equal weight is a repeat only if it's the next fish's first measurement" {
  gap = each("|", "_")
  expect owners("Aw{gap}Brl") == "Aa{gap}Bbb" and owners("AwB{gap}Brl") == "AaB{gap}Bbb"
  expect owners("AwlBrl") == "AaaBbb"
  expect doubts(each("Awr", "AwAr", "AwBwr")) == []
  expect doubts("AwBlr") == ["length_was_owed(AB)", "missed_scan(B)"]
}

test "a repeat may be of any weight in the turn before that no length followed" {
  before = each("Aww", "Awww", "Awwr", "AwAw", "Awfwf", "Alww", "Awlfw")
  expect owners("{before}BflwlCwl") == owners(before) + "B!!!!Ccc"
  expect doubts("{before}Bf").last() == "still_on_scale(AB)"
  expect doubts("{before}BCf").last() == "several_scans(ABC)"
  expect doubts("{before}?Bf").last() == "damage(AB)"
}

test "an earlier weight is no repeat after a length, another turn, a tank change or a pause" {
  before = each("Awwl", "Awlw", "Awwlw", "AwwCw", "Aww|", "Aww_")
  expect owners("{before}Bfl") == owners(before) + "Bbb"
  expect doubts("AwwBwf") == ["missed_scan(A)", "missed_scan(B)"]
}

test "a weight that comes back after a different one is no reprint" {
  expect owners("Awwfl") == "Aa!!!"
}

test "a repeated length is uncertain, and what follows it is as after any first length" {
  expect owners("AwlBmwlCwl") == "AaaB!!!Ccc"
  expect doubts(each("AwlBmw", "AlBBml", "AwlBmm")) == ["still_on_board(AB)", "missed_scan(B)"]
  expect doubts("lBm") == ["no_scan()", "still_on_board(B)"]
  expect doubts("AlBmCm") == ["still_on_board(AB)", "still_on_board(BC)"]
}

test "a repeated length keeps the reason that damage or several scans give it" {
  expect doubts("AwlBCmw") == ["several_scans(ABC)", "several_scans(BC)"]
  expect doubts(each("Awl?Bmw", "AwlB?mw")) == ["damage(AB)", "damage(B)"]
  expect doubts("Awl?m") == ["damage(A)"]
}

test "an equal length is no repeat after a weight, a tank change or a pause" {
  gap = each("|", "_")
  expect owners("Awl{gap}Bm") == "Aaa{gap}Bb"
  expect owners("AwlBwm") == "AaaBbb"
  expect doubts("AlwBm") == ["missed_scan(A)", "length_was_owed(AB)"]
}

test "reprints count as one weighing, even if the fish is scanned among them" {
  script = each("Awrl", "Awrrrl", "AwArl", "AAwrAArAl")
  expect handled(script) == "A"
  expect owners(script) == script.replace("w", "a").replace("l", "a").replace("r", "=")
}

test "an uncertain weighing is listed once" {
  expect owners("wrrl") == "!==!"
  expect owners("ABwrArBrl") == "AB!=A=B=!"
  expect owners("Awlwrl") == "Aaa!=!"
  expect owners("Awwrl") == "Aa!=!"
  expect owners("AwBrrBrl") == "AaB!=B=!"
  expect owners("Aw?rrArl") == "Aa?!=A=!"
}

test "an equal weight is no reprint after anything but a scan of a fish in hand" {
  between = each("B", "AB", "BA", "?", "A?", "|", "_")
  expect owners("Aw{between}rl") == "Aa{between}!!"
  expect owners("Aw|Arl") == "Aa|Aaa" and owners("Aw_Arl") == "Aa_Aaa"
  expect owners("Awlr") == "Aaa!" and owners("AwlAr") == "AaaA!"
}

test "the next fish's turn can begin after a reprint" {
  expect owners("AwArBwl") == "AaA=Bbb"
  expect doubts("AwrBl") == ["length_was_owed(AB)"]
  expect doubts("AwrBr") == ["still_on_scale(AB)"]
}

test "nothing is paired across a tank change or a pause" {
  gap = each("|", "_")
  expect doubts("A{gap}wl") == ["no_scan()", "no_scan()"]
  expect owners("Aw{gap}l") == "Aa{gap}!"
  expect owners("A{gap}Bw{gap}Cl") == "A{gap}Bb{gap}Cc"
  expect handled("Awl{gap}Awl") == "AA"
}

test "damage may hide another fish's scan" {
  expect doubts(each("A?w", "?Aw", "Aw?l")) == ["damage(A)"]
  expect owners("A?wlBwl") == "A?!!Bbb"
}

test "a record has the tank that the fish was scanned in" {
  pairing = pair(script_events("Aw|Bww"))
  expect pairing.handlings[0].tank is none
  expect pairing.handlings[1].tank == "T2" and pairing.uncertain[0].tank == "T2"
}

// What a worker does with one fish, where F is its scan.
table Slip     | steps: Str {
  no_slip      | "Fwl"
  double_scan  | "FFwl"
  second_scan  | "FwFl"
  late_scan    | "FwlF"
  no_scan      | "wl"
  no_weight    | "Fl"
  no_length    | "Fw"
  garbled_scan | "?wl"
  garbled_size | "Fw?"
  new_tank     | "|Fwl"
}

test "with one slip for each fish, no fish gets another's measurement" {
  var script = "", truth = ""
  for fish in ["A", "B", "C", "D"] {
    steps = each(Slip.all).steps.replace("F", fish)
    script += steps
    truth += steps.replace("w", fish.lower_ascii()).replace("l", fish.lower_ascii())
  }

  for at, mark in owners(script).bytes { expect mark == truth[at] or mark == '!' }
}

test "with one slip for each fish, an uncertain measurement names its own, if that was scanned" {
  var script = "", truth = ""
  for fish in ["A", "B", "C"] {
    steps = each(Slip.all).steps.replace("F", fish)
    script += steps
    truth += fish.repeat(steps.size)
  }

  pairing = pair(script_events(script))
  for entry in pairing.uncertain {
    candidates = candidates_of(pairing, entry)
    owner = truth[entry.measurement]
    expect candidates.has(owner) == script.has(owner)
  }
}

test "a fish that's still on the scale gives no other its numbers, and is named with them" {
  (before, scans) = (each(Slip.all).steps.replace("F", "A"), each("C", "CC", "BC", "CD", "?", "?C"))
  its_own = "{before}Bw{scans}{each("r", "rr", "rl", "rCl", "rClC")}"
  script = its_own + each("wl", "Cwl", "Cl")

  // If C's first scan was garbled, its next begins a turn, in which it may get its own numbers.
  next_turn = if scans == "?" { script.find_or_end('C') } else { script.size }
  in_doubt = owners(script)[before.size + 2..max(its_own.size, next_turn)]
  expect in_doubt.bytes.all(mark => mark is 'A'..='D' | '?' | '!' | '=')
  expect in_doubt.count("=") == script.count("rr")

  pairing = pair(script_events(script))
  for entry in pairing.uncertain {
    candidates = candidates_of(pairing, entry)
    if before.size < entry.measurement < next_turn { expect candidates.has('B') }
  }
}

// Every script of seven steps that begins with a scan of A, and has a reprint.
fn scripts_with_reprints() -> List<Text> {
  steps = "ABCwrl?"
  List
    .filled_by(
      steps.size.pow(6),
      n => "A" + List.filled_by(6, i => steps[n / steps.size.pow(i) % steps.size]).utf8_lossy(),
    )
    .filter(script => owners(script).has('='))
}

// Returns the script with other steps in place of each reprint.
fn replace_reprints(script: Str, steps: Str) -> Text {
  marks = owners(script)
  List
    .filled_by(script.size, i => Text(if marks[i] == '=' { steps } else { script[i..i + 1] }))
    .join("")
}

// Whether each measurement that has a fish in `before` has the same one in `after`.
fn keeps_owners(before: Str, after: Str) -> Bool {
  for at, mark in before.bytes {
    if mark != '!' and after[at] != mark { return false }
  }

  true
}

test "a reprint costs no fish a measurement that it would have had without it" {
  ending = each("", "l", "Awl", "Am", "Dfl")
  for start in scripts_with_reprints() {
    script = start + ending
    (marks, without) = (owners(script).replace("=", ""), replace_reprints(script, ""))
    expect keeps_owners(owners(without), marks)

    // A reprint only makes a difference where it ends a turn that a second scan would have left
    // open.
    if not ["A=", "B=", "C="].any(rescan => owners(script).contains(rescan)) {
      expect marks == owners(without) and doubts(script) == doubts(without)
    }
  }
}

test "a record keeps all that it would have if each reprint were a second weight" {
  ending = each("", "l", "Awl", "Am")
  for start in scripts_with_reprints() {
    script = start + ending
    uncounted = replace_reprints(script, "w")
    expect handled(script) == handled(uncounted)
    expect keeps_owners(owners(uncounted), owners(script))
  }
}
