# trout

Reads a hatchery's capture file of tag scans, weights and lengths, and prints each trout's growth
history, and then the measurements whose fish is uncertain. It never guesses between two fish.

    stet build                                                # builds tmp/main
    tmp/main examples/capture.txt                             # prints examples/report.txt
    tmp/main examples/capture.txt --tags hex --max-pause 45s
    tmp/main examples/capture.txt --csv histories             # or --csv uncertain, or --csv settled
    tmp/main examples/capture.txt --worksheet > decisions.txt # then remove a # to decide
    tmp/main examples/capture.txt --settle decisions.txt      # --settle can be repeated

With no file it reads standard input, so several days' captures can be joined with `cat`, oldest
first. It exits with 0, with 1 if some lines were damaged (it names them, and still prints the
report), with 2 for a wrong option, a wrong decision or a file that can't be read, and with 3 if
output was lost.

## The capture file

    TANK Raceway 1
    2027-01-07 08:14:03 985.121002345678
    2027-01-07 08:14:09 ST,+00250.4  g
    2027-01-07 08:14:15 281 mm

Each device's line begins with the local date and time. Empty lines and `#` comments are skipped.

| From | After the time |
|-|-|
| Tag reader | 15 decimal digits, `985.121002345678`, or 13 hexadecimal, `3D9.1C2C4D44CE`. The dot may be a space, an underscore or left out |
| Scale | `250.4 g` or `0.2504 kg`, which may follow `ST,`, `ST,GS,` or `ST,NT,`. Unsettled readings (`US,`) are skipped |
| Measuring board | `281 mm` or `28.1 cm` |
| A worker | `TANK` and a name, which needs no time |

## Which fish gets a measurement

A fish is scanned, weighed and then measured. The program divides a capture into *turns*, each of
which is a run of scans and the measurements that follow them. A turn that goes well has one fish.
It ends when a measurement is directly followed by a new fish's scan or by a damaged line.

Workers often scan a fish again, even after measuring it. So a fish counts as *in hand* from its
scan until a new fish is scanned after a measurement, and fish that were scanned together are all in
hand. A *new* fish is one that isn't in hand. A tank line, or a pause of over two minutes
(`--max-pause`), clears the bench: the turn ends, no fish is in hand, and nothing carries over.

| The lines | The result |
|-|-|
| scan A, scan A, weight, length | One record for A |
| scan A, weight, the same weight, length | One record for A. The second weight is a reprint |
| scan A, weight, a different weight, length | A has the first weight. The rest is uncertain, since a scan may have been missed |
| scan A, weight, scan B, a different weight | A record for each, with no length |
| scan A, scan B, weight | Uncertain: it's A's or B's |
| scan A, weight, scan B, length | A has its weight. The length is A's or B's |
| scan A, weight, scan B, the same weight | A has its weight, and may still be on the scale. The second is A's or B's, and so is all that's measured before the next fish |
| scan A, weight, a different weight, scan B, the first again | The same: B's first weight is a repeat if it equals any of A's that no length followed |
| scan A, weight, length, scan B, the same length | A has both, and may still be on the board. The second length is A's or B's, and the rest of B's turn is uncertain |
| scan A, weight, length, weight | The second weight is uncertain, since a scan may have been missed |
| scan A, tank line or pause, weight | Uncertain: no fish was scanned |
| scan A, damaged line, weight | Uncertain: that line may have been another fish's scan |
| scan A, weight, damaged line, scan A, length | One record for A, unless the date changed between its scans. The length is uncertain |

A *reprint* is a weight that the scale prints again before any length, with exactly the same amount
in any unit. There may be several, and the fish may be scanned again among them. They count as one
weighing, with the first line's time and number, so an uncertain one is listed once. A weight after
another fish's scan, a damaged line, a tank line or a pause is no reprint.

A *repeat* is a turn's first measurement when the fish before may still be on the device. It's a
weight that equals any weight of the turn before that no length followed, or a length that equals
the length on which that turn ended. It's uncertain, and so is the rest of its turn.

## Settling doubts

`--settle FILE` reads one decision per line. Empty lines, and text from `#` on, are skipped. Repeat
the option to read several files, in the order given, as one list.

    2027-02-06 09:02:58 243.5 g = 985.121002345701
    2027-02-06 09:03:30 279 mm = discard

Times, amounts and tags are written as in a capture. A decision names the measurement with that time
and amount, in any unit, even a reprint or one that's already in a history. Where several match,
each decision takes the next: the uncertain ones and the reprints first, then the others, in capture
order.

The capture is paired as above, and every named measurement is taken from its place. An emptied
record stays. Then, in capture order, each joins one of its fish's records with the same date and no
tank line between, even a damaged one: the last that begins before it, or else the first after. If
there's none, it starts a record with its own time, line and tank, which later ones can join. Gains
use the settled histories, and the report ends with a third list, `Settled by hand`.

A decision is wrong if it can't be read, no measurement is left for it to name, its tag is scanned
nowhere in the capture, another fish has that weighing, or its record already has a measurement of
that kind. Then there's no report, and each wrong one is named as `decision line N`, or with several
files as `feb.txt: decision line N`.

A weighing belongs to the fish that keeps or is given the earliest of its lines, reprints included.
A decision names one line, so discarding a reprint doesn't remove the weight. To move or discard a
weight that's in a history and was reprinted at the very same time, first discard each of those
reprints.

`--worksheet` replaces the report with a block for each measurement that's still uncertain, and
can't be used with `--csv`. Remove a `#` to decide. `last` is that fish's last measurement of that
kind from an earlier line, with its record's date.

    # Line 18, Raceway 2: more than one fish was scanned
    # 2027-02-06 09:02:58 243.5 g = 985.121002345701 # last 198 g on 2027-01-07
    # 2027-02-06 09:02:58 243.5 g = 985.121002345746
    # 2027-02-06 09:02:58 243.5 g = discard

For a second round, print the worksheet with `--settle` to another file, and give that as a
further `--settle`.

## Limits

- Only the formats above are read, and a tank change needs its `TANK` line.
- One fish is handled at a time, so a crew that scans one fish ahead can get wrong records. A scan
  on release casts doubt on the next fish, and a fish that comes straight back is uncertain.
- A weight is never given or refused because of a fish's history. If one fish isn't weighed and the
  next isn't scanned, they look like one handling, even if the scale was emptied between them.
- A fish gets its first weight, even if that's a drip or a gross weight with the bucket.
- A repeated weight isn't noticed if it differs at all, or a length has followed the first. Nor is
  it if another fish's weight came between the two, or a damaged line and then a different weight.
- A repeated length isn't noticed if it differs at all, or another measurement came between the two.
- The third of 250.4 g, 250.5 g, 250.4 g is no reprint, and is listed as uncertain.
- If one fish gets no length, and the next isn't scanned and weighs exactly the same, that looks
  like a reprint, even after 0.0 g. The first fish gets the second's length.
- A reprint ends a silence, so it can prevent a pause and leave the next fish's length uncertain.
- After scan A, weight, scan B, the same weight, scan A, a different weight still goes to A.
- If two of the worksheet's blocks have the same time and amount, a decision in either names the
  first. To settle the second, decide both. Likewise an earlier reprint with a block's time and
  amount is named first, though it has no block.
- An older decision that now meets a full record is refused, as when it gives a fish another length
  than the one after its reprint, or a second weight across a damaged line. Discard the measurement
  that isn't wanted. Where two have the same time and amount, an older decision may now name the
  other one, with no warning.
- If a file of decisions ends in a comment with no final newline, joining another to it with `cat`
  hides that one's first decision. Give each its own `--settle`.
- A line with only a time is skipped, a tag that's cut or damaged into another valid tag is another
  fish, and a clock that's put forward is a pause. A decimal tag whose code is under 400 can read as
  a hexadecimal one if it loses its last two digits.
- A note such as `Tank pump is noisy` names a tank, and a day that begins with no tank line keeps
  the tank before.
- `TNAK 4` and a capture that's given twice are reported, and you have to correct them. Until then,
  fish stay under the tank before, or are listed twice. A decision can reach across `TNAK 4`, as it
  can across any damaged line that doesn't have "tank" in it.
- A tank line that's hidden in a comment or a name can't be noticed unless it's in capitals and
  joined to the text before, as in `# doneTANK R2`. A name like `FISHTANK 2` is reported as one too.

## What's proved, and what's tested

**Tags.** Proved for every text: a tag's decimal and hexadecimal spellings both read as that tag,
and nothing else does. That a printed tag reads back as itself is only tested.

**Lines.** Proved for every list of lines:

- A line that reads as a scan or a measurement reaches the pairing once, in order, and no other
  scan or measurement does. Any other line is skipped, changes the tank or is listed as damaged.
- A line doesn't change how earlier lines were read. The exception is a time that goes back: it's
  reported, and one earlier pause may then count as a damaged line.
- Nothing is paired across a line that has "tank" in it, in upper or lower case and with no `#`
  before it, however damaged the rest is. Nor across a comment in which `TANK` and a name directly
  follow anything but white space or `#`, as in `# doneTANK R2`.
- Without a decision, nothing is paired across a line that couldn't be read, such as `TNAK 4`.

Only tested: which device a line is from, what it reads as (its time, tag, number and unit, or a
tank's name), and which lines are skipped. So is finding pauses, times that go back and lines that
have run together, such as `TANK BTANK C`, and not finding them where there are none. A line that's
damaged into a comment or an empty line can't always be noticed.

**Pairing.** Proved for every sequence of scans, measurements, tank changes, pauses and damage,
before any decisions:

- Each measurement goes to exactly one record, or once on the uncertain list, or else is a reprint.
- A weight is counted as a reprint exactly when it equals the weight before it, with nothing between
  them but scans of a fish that may still be in hand.
- Nothing is paired across a tank change, a pause, a damaged line or another fish's scan.
- A fish gets a weight only if no other was scanned, and no line was damaged, since the last
  measurement, tank change or pause.
- No fish gets a weight that equals the weight just before it, unless a length, a tank change or a
  pause came between. Nor does one get a turn's first measurement if it equals any weight of the
  turn before that no length followed. A turn ends when a measurement is directly followed by a new
  fish's scan or a damaged line. If a repeat isn't a reprint, the records so far get no more
  measurements.
- No fish gets a length that equals the length just before it, unless a weight, a tank change or a
  pause came between.
- A fish gets no second weight or length, even if it's scanned again, until another fish has been
  scanned or there's a tank change or a pause.
- After two fish are scanned together, scanning either again gets it no measurement, until a third
  is scanned after a measurement, or there's a tank change or a pause. Damage doesn't end that.
- A length that's the next measurement after a weight goes to that weighing's record or to none,
  unless a tank change or a pause came between.
- A fish that's scanned, weighed and measured in that order gets exactly one record, with both
  numbers, however often it's scanned or its weight is reprinted along the way. That holds if:
  - nothing else comes among those lines, not even a pause;
  - no other fish's scan or damaged line comes just before them;
  - its first weight isn't a repeat, as above;
  - it hasn't come straight back to the bench. It's enough that another fish was handled in this way
    in between, or that there was a tank change or a pause.
- A fish gets no second record while only its own scans and measurements come. Whatever lines are
  damaged, one that may still be in hand gets no new record if its last has the same date.
- Each record and each uncertain measurement has the name from the last tank change.

Only tested: that a fish which isn't weighed still gets its length, that one with no measurement
still has a record, that one in hand does get a new record after damage on another date, and each
uncertain measurement's reason and candidates. These are only tested too, on short captures with two
to four fish:

- No fish gets another's measurement when each has one common slip, such as a double scan or a
  skipped step. That leaves out scanning the next fish early, and two fish that weigh exactly the
  same: see Limits.
- Where no two amounts are equal, adding one garbled line, or giving one line the wrong hour,
  settles no doubt. Garbling a real scan can, since that fish is then unknown.
- Within one date, adding one garbled line neither adds a record nor loses one.
- A reprint costs the other fish nothing, unless it prevents a pause by ending a silence. Then the
  next fish's measurements may be uncertain, where the pause would have cleared the bench.

**Decisions.** Proved for every capture and every list of decisions that isn't refused:

- Each measurement is in exactly one record, on the uncertain list, listed as discarded, or a
  reprint that isn't settled.
- A weighing belongs to at most one fish, whichever of its lines are kept or given.
- Each decision settles a measurement with its time, kind and amount, and no other is settled.
- Every record stays. A measurement that isn't settled stays in its record, or on the uncertain list
  with its reason.
- A measurement that's given to a fish is in one of that fish's records of the same date.
- Nothing is paired with a scan across a tank change, or across any of the "tank" lines above.

Apart from the rule about weighings, a reprint counts here as a measurement of its own.

Only tested: reading the files and each decision's line, which decisions are refused and why, naming
their files and lines, which of several equal measurements a decision takes, which record a
measurement joins and when it starts one, and all of the worksheet.

**The report.** Proved: each record is one row, with its own fish's tag, line, tank, weight and
length, and each fish has one history. Each uncertain measurement is one row, with its own line,
tank, amount and unit. So is each settled one, with its decision too.

The proofs stop at those rows. Only tested: splitting the file into lines, writing a number in
digits, the times and their order, the gains, printing the rows as a table or as CSV, naming the
damaged lines, and the exit code. Two tests run the command on generated captures and decisions, and
compare the lists and the worksheet with a plain model's. The proofs cover the runs that finish, and
don't rule out a crash.

The whole capture is held in memory. 750,000 lines take about half a second and 250 MB, and under
a second with 20,000 decisions.
