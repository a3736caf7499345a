// A slow, plain version of the whole command, written from README.md and NOTES.md. It shares no
// code with the real one. It writes a capture file step by step, and works out the rows to expect.
import time

pub table Fish | letter: Text | decimal: Text      | hex: Text {
  first        | "A"          | "900.078187493520" | "384.1234567890"
  second       | "B"          | "985.121002345678" | "3D9.1C2C4D44CE"
  third        | "C"          | "985.121002345679" | "3D9.1C2C4D44CF"
}

pub type Step =
  | scan(Fish)
  | weigh
  | measure
  | handle(Fish)  // All three steps, so that a generated capture has plenty of good records.
  | reprint       // The scale prints its last weight again.
  | hurry(Fish)   // Another fish is weighed, this one is scanned, and the scale reprints.
  | new_tank
  | garbled_tank
  | garbled_line
  | skipped_lines
  | days_pass

pub type Steps = List<Step> where it.size <= 30

type Number = Decimal(3)

data Record { fish: Fish, at: Moment, line: Int, tank: Text, weight: Number?, length: Number? }

pub type Model {
  pub readonly file: Text = "",
  pub readonly damaged_lines: List<Int> = [],

  // Each has the columns Time, Line, Tank, Amount and Unit.
  pub readonly uncertain_rows: List<List<Text>> = [],
  records: List<Record> = [],
  now: Moment = Moment.from_seconds(1_800_000_000),
  line: Int = 0,
  tank: Text = "",
  last_weight: Number = 250,

  // The turn so far, and the one before. A fish's letter is its scan, w is a weight, l a length
  // and ? damage. A ! comes before a weight that repeats the one which ended the turn before.
  turn: Text = "",
  turn_before: Text = "",

  // What the turn would be if no line were damaged.
  undamaged_turn: Text = "",
}

pub fn Model.new(steps: [Step]) -> Model {
  var model = Model {}
  for step in steps { model.take_step(step) }
  model
}

fn Model.take_step(edit self, step: Step) {
  match step {
    :scan(fish) => @scan(fish)
    :weigh => @weigh(@new_amount())
    :measure => @add_measurement("l", @new_amount(), "mm")
    :reprint => @weigh(@last_weight)
    :hurry(fish) => for each in [Step.weigh, :scan(fish), :reprint] { @take_step(each) }
    :handle(fish) => for each in [Step.scan(fish), :weigh, :measure] { @take_step(each) }
    :new_tank => {
      @tank = "Pond {@line}"
      @write("TANK {@tank}")
      @clear_bench()
    }
    :garbled_tank => {
      @tank = ""
      @clear_bench()
      @garble("TANK:4")
    }
    :garbled_line => @garble("985.1210")
    :skipped_lines => for line in ["US,+00261.0  g", "0 mm", "# TANK 9", ""] { @write(line) }
    :days_pass => {
      @now += 72h
      @clear_bench()
    }
  }
}

fn Model.write(edit self, line: Str) {
  @now += 1s
  @line += 1
  @file += "{stamp(@now)} {line}\n"
}

fn Model.clear_bench(edit self) { (@turn_before, @turn, @undamaged_turn) = ("", "", "") }

fn is_measured(turn: Str) -> Bool { turn.ends_with("w") or turn.ends_with("l") }

fn Model.end_turn_if_measured(edit self) {
  if is_measured(@turn) { (@turn_before, @turn) = (@turn, "") }
}

fn Model.garble(edit self, line: Str) {
  @write(line)
  @damaged_lines.push(@line)
  @end_turn_if_measured()
  @turn += "?"
}

fn Model.scan(edit self, fish: Fish) {
  @write(if @line % 2 == 0 { fish.decimal } else { fish.hex })
  if not @undamaged_turn.contains(fish.letter) {
    @end_turn_if_measured()
    if is_measured(@undamaged_turn) { @undamaged_turn = "" }
  }

  if not @turn.contains(fish.letter) {
    @records.push(Record { fish, at: @now, line: @line, tank: @tank, weight: none, length: none })
  }

  @turn += fish.letter
  @undamaged_turn += fish.letter
}

// No two lines get the same amount from this, so one can't pass for another. It rises and falls.
fn Model.new_amount(self) -> Number { Number.units((@line + 1) * 37 % 127 * 1250) }

fn Model.weigh(edit self, amount: Number) {
  is_next_measurement = not @turn.contains("w") and not @turn.contains("l")
  if @turn_before.ends_with("w") and is_next_measurement and amount == @last_weight { @turn += "!" }
  @last_weight = amount
  @add_measurement("w", amount, "g")
}

fn Model.add_measurement(edit self, letter: Str, amount: Number, unit: Str) {
  @write("{amount} {unit}")
  @turn += letter
  @undamaged_turn += letter

  scanned = Fish.all.count(fish => @turn.contains(fish.letter))
  rest = @turn.bytes.filter(c => c is 'w' | 'l' | '?' | '!').utf8_lossy()
  if scanned == 1 and rest == "w" {
    @records[@records.size - 1].weight = amount
  } else if scanned == 1 and (rest == "wl" or (rest == "l" and not @turn_before.ends_with("w"))) {
    @records[@records.size - 1].length = amount
  } else {
    @uncertain_rows.push([stamp(@now), "{@line}", @tank, cell(amount), unit])
  }
}

pub fn Model.history_rows(self) -> List<List<Text>> {
  var rows = List<List<Text>>()
  for fish in Fish.all {
    own = @records.filter(record => record.fish == fish)
    for i, record in own {
      start: List<Text> = [fish.decimal, stamp(record.at), "{record.line}", record.tank]
      weight = amount_cells(own[..i], record, each => each.weight)
      length = amount_cells(own[..i], record, each => each.length)
      rows.push(start + weight + length)
    }
  }

  rows
}

// Returns the amount, its gain and its gain per day.
fn amount_cells(earlier: [Record], record: Record, amount_of: fn(Record) -> Number?) -> List<Text> {
  amount = amount_of(record) else return ["", "", ""]
  last = earlier.last_where(each => amount_of(each) is not none) else return [cell(amount), "", ""]
  gain = amount - (amount_of(last) else panic("it has one"))
  days = record.at.seconds() / 86_400 - last.at.seconds() / 86_400
  [cell(amount), cell(gain), if days == 0 { "" } else { cell(gain.div(days, :half_even)) }]
}

fn cell(number: Number) -> Text { number.text().trim_end_chars("0").trim_suffix(".") }

fn stamp(at: Moment) -> Text { time.format(at)[..19].replace("T", " ") }
