// A slow, plain version of the whole command, written from README.md and NOTES.md. It shares no
// code with the real one. It writes a capture file step by step, and works out the rows to expect.
import time

pub table Fish | letter: Text | decimal: Text      | hex: Text {
  first        | "A"          | "900.078187493520" | "384.1234567890"
  second       | "B"          | "985.121002345678" | "3D9.1C2C4D44CE"
  third        | "C"          | "985.121002345679" | "3D9.1C2C4D44CF"
}

pub type Step =
  | scan(Fish)
  | weigh
  | measure
  | handle(Fish)  // All three steps, so that a generated capture has plenty of good records.
  | reprint       // The scale prints its last weight again.
  | hurry(Fish)   // Another fish is weighed, this one is scanned, and the scale reprints.
  | flap(Fish)    // All three steps, with a second scan between two reprints.
  | recall(u8)    // The scale prints one of its last four weights again.
  | wobble(Fish)  // Another fish has two weights, this one is scanned, and the first comes again.
  | remeasure     // The board prints its last length again.
  | linger(Fish)  // Another fish is measured, this one is scanned, and the board prints again.
  | noisy(Fish)   // All three steps, with a garbled line and a second scan before the length.
  | new_tank
  | garbled_tank
  | garbled_line
  | skipped_lines
  | days_pass
  | night_falls(u8)  // After a pause, midnight comes within the next ten lines.

pub type Steps = List<Step> where it.size <= 30

type Number = Decimal(3)

data Record { fish: Fish, at: Moment, line: Int, tank: Text, weight: Number?, length: Number? }

data Measured {
  at: Moment,
  line: Int,
  tank: Text,
  amount: Number,
  unit: Text,
  record: Int?,     // the line of the record that has it
  first_line: Int,  // its own line, or for a reprint its weighing's first
}

// A decision about any one of the measurements. With no fish, it's discarded.
pub data Choice { which: u8, fish: Fish? }
pub type Choices = List<Choice> where it.size <= 12

pub type Model {
  pub readonly file: Text = "",
  pub readonly damaged_lines: List<Int> = [],

  // Each has the columns Time, Line, Tank, Amount and Unit.
  pub readonly uncertain_rows: List<List<Text>> = [],
  pub readonly settled_rows: List<List<Text>> = [],
  pub readonly decisions: Text = "",
  pub readonly wrong_decisions: List<Int> = [],
  records: List<Record> = [],
  measured: List<Measured> = [],
  tank_lines: List<Int> = [],
  now: Moment = Moment.from_seconds(1_800_000_000),
  line: Int = 0,
  tank: Text = "",
  last_weight: Number = 250,
  last_length: Number = 250,

  // The turn so far, and the one before. A fish's letter is its scan, w is a weight, r a reprint,
  // l a length and ? damage. A ! comes before a measurement that repeats one of the turn before.
  turn: Text = "",
  turn_before: Text = "",

  // Each of those turns' weights that no length has followed.
  weights: List<Number> = [],
  weights_before: List<Number> = [],

  // What the turn would be if no line were damaged.
  undamaged_turn: Text = "",
}

pub fn Model.new(steps: [Step]) -> Model {
  var model = Model {}
  for step in steps { model.take_step(step) }
  model
}

fn Model.take_step(edit self, step: Step) {
  match step {
    :scan(fish) => @scan(fish)
    :weigh => @weigh(@new_amount())
    :measure => @measure(@new_amount())
    :remeasure => @measure(@last_length)
    :linger(fish) => for each in [Step.measure, :scan(fish), :remeasure] { @take_step(each) }
    :reprint => @weigh(@last_weight)
    :recall(back) => {
      recent = @measured.filter(each => each.unit == "g").map(each => each.amount).reversed()
      @weigh(recent.get(back % 4) else @last_weight)
    }
    :wobble(fish) => for each in [Step.weigh, :weigh, :scan(fish), :recall(1)] { @take_step(each) }
    :hurry(fish) => for each in [Step.weigh, :scan(fish), :reprint] { @take_step(each) }
    :handle(fish) => for each in [Step.scan(fish), :weigh, :measure] { @take_step(each) }
    :flap(fish) => for each in [
      Step.scan(fish),
      :weigh,
      :reprint,
      :scan(fish),
      :reprint,
      :measure,
    ] {
      @take_step(each)
    }
    :noisy(fish) => for each in [Step.scan(fish), :weigh, :garbled_line, :scan(fish), :measure] {
      @take_step(each)
    }
    :new_tank => {
      @tank = "Pond {@line}"
      @write("TANK {@tank}")
      @tank_lines.push(@line)
      @clear_bench()
    }
    :garbled_tank => {
      @tank = ""
      @clear_bench()
      @garble("TANK:4")
      @tank_lines.push(@line)
    }
    :garbled_line => @garble("985.1210")
    :skipped_lines => for line in ["US,+00261.0  g", "0 mm", "# TANK 9", ""] { @write(line) }
    :days_pass => {
      @now += 72h
      @clear_bench()
    }
    :night_falls(lines) => {
      @now = Moment.from_seconds((@now.seconds() / 86_400 + 2) * 86_400 - 1 - lines % 10)
      @clear_bench()
    }
  }
}

fn Model.write(edit self, line: Str) {
  @now += 1s
  @line += 1
  @file += "{stamp(@now)} {line}\n"
}

fn Model.clear_bench(edit self) {
  (@turn_before, @turn, @undamaged_turn) = ("", "", "")
  (@weights_before, @weights) = ([], [])
}

fn ends_on_weight(turn: Str) -> Bool { turn.ends_with("w") or turn.ends_with("r") }

fn ends_on_measurement(turn: Str) -> Bool { ends_on_weight(turn) or turn.ends_with("l") }

fn is_unmeasured(turn: Str) -> Bool { not turn.contains("w") and not turn.contains("l") }

fn Model.end_turn_if_measured(edit self) {
  if not ends_on_measurement(@turn) { return }
  (@turn_before, @turn) = (@turn, "")
  (@weights_before, @weights) = (@weights, [])
}

fn Model.garble(edit self, line: Str) {
  @write(line)
  @damaged_lines.push(@line)
  @end_turn_if_measured()
  @turn += "?"
}

fn Model.scan(edit self, fish: Fish) {
  @write(if @line % 2 == 0 { fish.decimal } else { fish.hex })
  if not @undamaged_turn.contains(fish.letter) {
    @end_turn_if_measured()
    if ends_on_measurement(@undamaged_turn) { @undamaged_turn = "" }
  }

  has_record = @undamaged_turn.contains(fish.letter)
    and @records.last_where(record => record.fish == fish) is some(last)
    and stamp(last.at)[..10] == stamp(@now)[..10]
  if not @turn.contains(fish.letter) and not has_record {
    @records.push(Record { fish, at: @now, line: @line, tank: @tank, weight: none, length: none })
  }

  @turn += fish.letter
  @undamaged_turn += fish.letter
}

// No two lines get the same amount from this, so one can't pass for another. It rises and falls.
fn Model.new_amount(self) -> Number { Number.units((@line + 1) * 37 % 251 * 1250) }

// Whether the turn has a weight, and since then only reprints and second scans.
fn Model.is_still_weighing(self) -> Bool {
  (_, some(since)) = @turn.cut_last('w') else return false
  in_hand = @undamaged_turn.cut_last('w').0
  since.bytes.all(c => c == 'r' or (c is 'A'..='Z' and in_hand.has(c)))
}

fn Model.weigh(edit self, amount: Number) {
  if amount == @last_weight and @is_still_weighing() { return @add_measurement("r", amount, "g") }
  if ends_on_weight(@turn_before) and is_unmeasured(@turn) and @weights_before.has(amount) {
    @turn += "!"
  }

  @last_weight = amount
  @add_measurement("w", amount, "g")
}

fn Model.measure(edit self, amount: Number) {
  if @turn_before.ends_with("l") and is_unmeasured(@turn) and amount == @last_length {
    @turn += "!"
  }

  @last_length = amount
  @add_measurement("l", amount, "mm")
}

fn Model.add_measurement(edit self, letter: Str, amount: Number, unit: Str) {
  @write("{amount} {unit}")
  @turn += letter
  @undamaged_turn += letter
  if letter == "l" { @weights.clear() } else { @weights.push(amount) }

  scanned = Fish.all.count(fish => @turn.contains(fish.letter))
  rest = @turn.bytes.filter(c => c is 'w' | 'l' | '?' | '!').utf8_lossy()
  var record = @records.last()?.line
  var first_line = @line
  if letter == "r" {
    record = none
    first_line = @measured[@measured.size - 1].first_line
  } else if scanned == 1 and rest == "w" {
    @records[@records.size - 1].weight = amount
  } else if scanned == 1 and (rest == "wl" or (rest == "l" and not ends_on_weight(@turn_before))) {
    @records[@records.size - 1].length = amount
  } else {
    @uncertain_rows.push([stamp(@now), "{@line}", @tank, cell(amount), unit])
    record = none
  }

  @measured.push(Measured { at: @now, line: @line, tank: @tank, amount, unit, record, first_line })
}

// Writes a decision for each choice, and carries them out. No two measurements have the same time.
pub fn Model.settle(edit self, choices: [Choice]) {
  if @measured.is_empty() { return }
  picked = choices.map(choice => Int(choice.which) % @measured.size)
  for i, choice in choices {
    one = @measured[picked[i]]
    @decisions += "{stamp(one.at)} {one.amount} {one.unit} = {choice.fish?.hex else "discard"}\n"
    if picked[..i].has(picked[i]) { @wrong_decisions.push(i + 1) }
  }

  for which in picked { @take_from_its_place(which) }
  scanned = @records.map(record => record.fish)

  // For each measurement, the fish that keeps it or is given it.
  fish_of = List.filled_by(@measured.size, which => match picked.find(which) {
    some(i) => choices[i].fish
    none => @records.first_where(record => @measured[which].record == record.line)?.fish
  })

  for which in 0..@measured.size {
    i = picked.find(which) else continue
    one = @measured[which]
    verdict = choices[i].fish?.decimal else "discard"
    @settled_rows.push([stamp(one.at), "{one.line}", one.tank, cell(one.amount), one.unit, verdict])
    fish = choices[i].fish else continue
    is_taken = @earliest_fish(one.first_line, fish_of) != fish
    if not scanned.has(fish) or is_taken or not @give(which, fish) { @wrong_decisions.push(i + 1) }
  }

  @wrong_decisions.sort()
  @records.sort_by(record => record.line)
}

// Returns the fish that has the earliest of a weighing's lines.
fn Model.earliest_fish(self, first_line: Int, fish_of: [Fish?]) -> Fish? {
  for which, one in @measured {
    if one.first_line == first_line and fish_of[which] is some(fish) { return fish }
  }

  none
}

fn Model.take_from_its_place(edit self, which: Int) {
  one = @measured[which]
  @uncertain_rows.retain(row => row[1] != "{one.line}")
  for edit record in @records {
    if one.record == record.line and one.unit == "g" { record.weight = none }
    if one.record == record.line and one.unit == "mm" { record.length = none }
  }

  @measured[which].record = none
}

// Returns false if the record already has one of that kind.
fn Model.give(edit self, which: Int, fish: Fish) -> Bool {
  one = @measured[which]
  lines = @records
    .filter(record => {
      (low, high) = (min(record.line, one.line), max(record.line, one.line))
      record.fish == fish
        and stamp(record.at)[..10] == stamp(one.at)[..10]
        and not @tank_lines.any(line => low < line < high)
    })
    .map(record => record.line)
  line = lines.filter(each => each < one.line).max() else lines.min() else one.line
  if lines.is_empty() {
    @records.push(Record { fish, at: one.at, line, tank: one.tank, weight: none, length: none })
  }

  edit record = @records.first_where(each => each.line == line) else panic("it has that line")
  if (if one.unit == "g" { record.weight } else { record.length }) is not none { return false }
  if one.unit == "g" { record.weight = one.amount } else { record.length = one.amount }
  @measured[which].record = line
  true
}

// Returns the worksheet's block for a row of the uncertain list.
pub fn Model.worksheet_block(self, row: [Text]) -> Text {
  [at, line, tank, amount, unit, why, candidates] = row else panic("it has seven cells")
  var block = "# Line {line}{if tank == "" { "" } else { ", {tank}" }}: {why}\n"
  for name in candidates.split_text(" or ") {
    fish = Fish.all.first_where(each => each.decimal == name) else continue
    var hint = ""
    for one in @measured.filter(each => each.line < (line.to_int() else panic("it's a number"))) {
      record = @records.first_where(each => one.record == each.line) else continue
      if record.fish == fish and one.unit == unit {
        hint = " # last {cell(one.amount)} {unit} on {stamp(record.at)[..10]}"
      }
    }

    block += "# {at} {amount} {unit} = {name}{hint}\n"
  }

  block + "# {at} {amount} {unit} = discard\n"
}

pub fn Model.history_rows(self) -> List<List<Text>> {
  var rows = List<List<Text>>()
  for fish in Fish.all {
    own = @records.filter(record => record.fish == fish)
    for i, record in own {
      start: List<Text> = [fish.decimal, stamp(record.at), "{record.line}", record.tank]
      weight = amount_cells(own[..i], record, each => each.weight)
      length = amount_cells(own[..i], record, each => each.length)
      rows.push(start + weight + length)
    }
  }

  rows
}

// Returns the amount, its gain and its gain per day.
fn amount_cells(earlier: [Record], record: Record, amount_of: fn(Record) -> Number?) -> List<Text> {
  amount = amount_of(record) else return ["", "", ""]
  last = earlier.last_where(each => amount_of(each) is not none) else return [cell(amount), "", ""]
  gain = amount - (amount_of(last) else panic("it has one"))
  days = record.at.seconds() / 86_400 - last.at.seconds() / 86_400
  [cell(amount), cell(gain), if days == 0 { "" } else { cell(gain.div(days, :half_even)) }]
}

fn cell(number: Number) -> Text { number.text().trim_end_chars("0").trim_suffix(".") }

fn stamp(at: Moment) -> Text { time.format(at)[..19].replace("T", " ") }
