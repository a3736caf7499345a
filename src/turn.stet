// What the pairing remembers about the bench, and what each event does to it.
part of pairing

// How far a turn has come through the steps: scan, weigh, measure.
type Progress = scanned | weighed | finished

// What a turn ended on. Its fish may still be on that device, which may print these again.
type Ending =
  | weights(List<Amount>)  // The fish is also owed a length.
  | length(Amount)

data TurnBefore { first_scan: Size, ending: Ending }

// A run of scans and the measurements that follow it. A turn that goes well has one fish.
type Turn {
  first_scan: Size,
  before: TurnBefore? = none,
  fish: Set<Tag> = Set(),  // Those that were scanned in this turn.

  // The fish whose next scan may be a late double scan, each with the date of its last record. If
  // damage began this turn, it may have been only noise, so they can include fish of earlier turns.
  in_hand: Map<Tag, time.Date> = Map(),
  has_damage: Bool = false,
  progress: Progress = :scanned,
  weights: List<Amount> = [],  // Those that no length has followed.
  has_repeated_weight: Bool = false,

  // The last weight, until a length, damage or a new fish's scan comes.
  reprintable: Amount? = none,
}

// A fish that's in hand can only have its first scan of a turn if damage began that turn. It keeps
// its record then, since the damage may have been only noise, unless the date has changed.
table ScanKind         | is_first_in_turn: Bool | starts_record: Bool {
  new_fish             | true                   | true
  in_hand_on_new_date  | true                   | true
  in_hand_on_same_date | true                   | false
  double_scan          | false                  | false
}

fn Turn.kind_of(self, scan: Scan) -> ScanKind {
  record_date = @in_hand.get(scan.tag) else return :new_fish
  if @fish.has(scan.tag) { return :double_scan }
  if time.date(scan.at) == record_date { :in_hand_on_same_date } else { :in_hand_on_new_date }
}

fn Turn.add_scan(edit self, scan: Scan, kind: ScanKind) {
  if kind == :new_fish {
    // If it's the turn's first fish, it takes the place of those in hand. If it comes straight
    // after another's scan, they're at the bench together, and any of them may be scanned again.
    if @fish.is_empty() { @in_hand = Map() }
    @reprintable = none
  }

  if kind.is_first_in_turn { _ = @fish.add(scan.tag) }
  if kind.starts_record { @in_hand[scan.tag] = time.date(scan.at) }
}

fn Turn.add_damage(edit self) {
  @has_damage = true
  @reprintable = none
}

// This isn't for a reprint, which leaves the turn as it was.
fn Turn.add_measurement(edit self, measurement: Measurement) {
  match measurement.kind {
    :weight => {
      if @is_repeated_weight(measurement) { @has_repeated_weight = true }
      @weights.push(measurement.amount)
      @reprintable = measurement.amount
      @progress = if @progress == :scanned { :weighed } else { :finished }
    }
    :length => {
      @weights.clear()
      @reprintable = none
      @progress = :finished
    }
  }
}

// Returns the turn that follows this one's last measurement.
fn Turn.next(take self, last: Measurement, first_scan: Size) -> Turn {
  ending = match last.kind {
    :weight => Ending.weights(@weights)
    :length => :length(last.amount)
  }

  Turn { first_scan, before: TurnBefore { first_scan: @first_scan, ending }, in_hand: @in_hand }
}

fn Turn.is_reprint(self, next: Measurement) -> Bool {
  next.kind == :weight and @reprintable == some(next.amount)
}

// If the next measurement is this turn's first, returns what the turn before ended on.
fn Turn.ending_before(self) -> read Ending? {
  if @progress != :scanned { return none }
  (try @before).ending
}

fn Turn.is_repeated_weight(self, next: Measurement) -> Bool {
  next.kind == :weight and @ending_before() is some(:weights(weights)) and weights.has(next.amount)
}

fn Turn.is_repeated_length(self, next: Measurement) -> Bool {
  next.kind == :length and @ending_before() is some(:length(length)) and length == next.amount
}

fn Turn.is_owed_length(self, next: Measurement) -> Bool {
  next.kind == :length and @ending_before() is some(:weights(_))
}

// If the next measurement may be of the fish before, returns why.
fn Turn.doubt_from_before(self, next: Measurement) -> Reason? {
  if @has_repeated_weight or @is_repeated_weight(next) { return :still_on_scale }
  if @is_repeated_length(next) { return :still_on_board }
  if @is_owed_length(next) { return :length_was_owed }
  none
}

// Returns why the next measurement can't be given to this turn's fish, or none if it can.
fn Turn.doubt(self, next: Measurement) -> Reason? {
  if @has_damage { return :damage }
  if @fish.size == 0 { return :no_scan }
  if @fish.size > 1 { return :several_scans }
  if @doubt_from_before(next) is some(reason) { return reason }
  match (@progress, next.kind) {
    (:scanned, _) | (:weighed, :length) => none
    (:weighed, :weight) | (:finished, _) => :missed_scan
  }
}

// Returns where the scans begin whose fish the next measurement may belong to.
fn Turn.first_candidate(self, next: Measurement) -> Size {
  if @doubt_from_before(next) is not none and @before is some(before) {
    before.first_scan
  } else {
    @first_scan
  }
}
