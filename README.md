# trout

At a hatchery, workers scan a trout's implanted tag, weigh the fish and then measure it. The tag
reader, the scale and the measuring board all write their lines into one capture file, along with
every double scan and skipped step. This program reads that file and prints each trout's growth
history. When it can't tell which fish a measurement belongs to, it lists that measurement as
uncertain, so that you can settle it by hand.

## Getting a report

The file examples/capture.txt holds two short days of work:

    TANK Raceway 1
    2027-01-07 08:14:03 985.121002345678
    2027-01-07 08:14:04 3D9.1C2C4D44CE
    2027-01-07 08:14:07 US,+00261.0  g
    2027-01-07 08:14:09 ST,+00250.4  g
    2027-01-07 08:14:15 281 mm
    2027-01-07 08:14:31 985.121002345701
    2027-01-07 08:14:37 ST,+00198.0  g
    2027-01-07 08:14:42 262 mm

    # A month later, with the other reader.
    TANK Raceway 2
    2027-02-06 09:02:10 3D9.1C2C4D44CE
    2027-02-06 09:02:16 0.3104 kg
    2027-02-06 09:02:21 30.1 cm
    2027-02-06 09:02:40 3D9.1C2C4D44E5
    2027-02-06 09:02:52 3D9.1C2C4D4512
    2027-02-06 09:02:58 ST,+00243.5  g
    TANK Raceway 3
    2027-02-06 09:03:30 279 mm

Build the program from this folder, and give it that file:

    stet build
    tmp/main examples/capture.txt

It prints this report:

    Growth histories: 3 fish, 5 handlings
    Tag               Time                 Line  Tank       Weight g  Gain g  g/day  Length mm  Gain mm  mm/day
    985.121002345678  2027-01-07 08:14:03     2  Raceway 1     250.4                       281
    985.121002345678  2027-02-06 09:02:10    13  Raceway 2     310.4      60      2        301       20   0.667
    985.121002345701  2027-01-07 08:14:31     7  Raceway 1       198                       262
    985.121002345701  2027-02-06 09:02:40    16  Raceway 2
    985.121002345746  2027-02-06 09:02:52    17  Raceway 2

    Uncertain measurements: 2
    Time                 Line  Tank       Amount  Unit  Why                             Scanned fish
    2027-02-06 09:02:58    18  Raceway 2   243.5  g     more than one fish was scanned  985.121002345701 or 985.121002345746
    2027-02-06 09:03:30    20  Raceway 3     279  mm    no fish was scanned

Each row of the histories is the record of one handling, with the fish's gain since it was last
weighed or measured. The readers print the first fish's tag as both `985.121002345678` and
`3D9.1C2C4D44CE`, and it has one history. The weight on line 18 is uncertain because two fish were
scanned before it. The length on line 20 is uncertain because no fish was scanned in Raceway 3.

## Settling a doubt

To see which fish line 18's weight could belong to, write a worksheet to a file:

    tmp/main examples/capture.txt --worksheet > decisions.txt

It has a block for each uncertain measurement, with a line for each decision that you could make:

    # Line 18, Raceway 2: more than one fish was scanned
    # 2027-02-06 09:02:58 243.5 g = 985.121002345701 # last 198 g on 2027-01-07
    # 2027-02-06 09:02:58 243.5 g = 985.121002345746
    # 2027-02-06 09:02:58 243.5 g = discard

    # Line 20, Raceway 3: no fish was scanned
    # 2027-02-06 09:03:30 279 mm = discard

The note after the first fish says that it last weighed 198 g. Suppose you know that the 243.5 g is
that fish's. Open decisions.txt, and remove the `#` from the start of its line, so that it reads:

    2027-02-06 09:02:58 243.5 g = 985.121002345701 # last 198 g on 2027-01-07

Then run the program again with your decisions:

    tmp/main examples/capture.txt --settle decisions.txt

The weight is now in that fish's history, and a third list shows what you decided. The capture file
itself is never changed.

    Growth histories: 3 fish, 5 handlings
    Tag               Time                 Line  Tank       Weight g  Gain g  g/day  Length mm  Gain mm  mm/day
    985.121002345678  2027-01-07 08:14:03     2  Raceway 1     250.4                       281
    985.121002345678  2027-02-06 09:02:10    13  Raceway 2     310.4      60      2        301       20   0.667
    985.121002345701  2027-01-07 08:14:31     7  Raceway 1       198                       262
    985.121002345701  2027-02-06 09:02:40    16  Raceway 2     243.5    45.5  1.517
    985.121002345746  2027-02-06 09:02:52    17  Raceway 2

    Uncertain measurements: 1
    Time                 Line  Tank       Amount  Unit  Why                  Scanned fish
    2027-02-06 09:03:30    20  Raceway 3     279  mm    no fish was scanned

    Settled by hand: 1
    Time                 Line  Tank       Amount  Unit  Decision
    2027-02-06 09:02:58    18  Raceway 2   243.5  g     985.121002345701

For a second round, use `--worksheet` and `--settle` together to write the remaining doubts to
another file. Then give the program both files, each with its own `--settle`.

## Options and exit codes

| Option | What it does |
|-|-|
| `--settle FILE` | Carries out a file of decisions. Several files are read in the order given, as one list |
| `--worksheet` | Prints the worksheet in place of the report. It can't be used with `--csv` |
| `--csv LIST` | Prints one list for a spreadsheet: `histories`, `uncertain` or `settled` |
| `--tags hex` | Prints tags in hexadecimal |
| `--max-pause 45s` | Sets the longest silence that isn't a pause, which is otherwise two minutes |

If you name no capture file, the program reads standard input. So you can join several days'
captures with `cat`, oldest first.

The program exits with 0 if every line could be used. It exits with 1 if some lines were damaged,
and then it names them and still prints the report. It exits with 2 for a wrong option, a wrong
decision or a file that can't be read, and with 3 if output was lost.

## The capture file

Each device's line begins with the local date and time. Empty lines and `#` comments are skipped.

| From | After the time |
|-|-|
| Tag reader | 15 decimal digits, `985.121002345678`, or 13 hexadecimal, `3D9.1C2C4D44CE`. The dot may be a space, an underscore or left out |
| Scale | `250.4 g` or `0.2504 kg`, which may follow `ST,`, `ST,GS,` or `ST,NT,`. Unsettled readings (`US,`) are skipped |
| Measuring board | `281 mm` or `28.1 cm` |
| A worker | `TANK` and a name, which needs no time |

## Which fish gets a measurement

The program divides a capture into *turns*. A turn is a run of scans and the measurements that
follow them, and one that goes well has one fish, its weight and then its length.

Workers often scan a fish again, even after measuring it. So a fish counts as *in hand* from its
scan until the first scan after a measurement is of a *new* fish, which is one that isn't in hand.
Fish that are scanned together are all in hand. A turn ends when a measurement is directly followed
by a new fish's scan or by a damaged line.

A tank line or a pause clears the bench. The turn ends, no fish is in hand any more, and what was
measured before casts no doubt on what follows.

A *reprint* is a weight that the scale prints again before any length, with exactly the same amount
in any unit. There may be several, and the fish may be scanned again among them. They count as one
weighing, with the first line's time and number, so an uncertain one is listed once. A weight after
another fish's scan, a damaged line, a tank line or a pause is no reprint.

A *repeat* is a turn's first measurement when the fish before may still be on the device. It's a
weight that equals any weight of the turn before that no length followed, or a length that equals
the length on which that turn ended. It's uncertain, and so is the rest of its turn.

In these examples, A and B are two fish.

| The lines | The result |
|-|-|
| scan A, scan A, weight, length | One record for A |
| scan A, weight, the same weight, length | One record for A. The second weight is a reprint |
| scan A, weight, a different weight, length | A has the first weight. The rest is uncertain, since a scan may have been missed |
| scan A, weight, scan B, a different weight | A record for each, with no length |
| scan A, scan B, weight | Uncertain: it's A's or B's |
| scan A, weight, scan B, length | A has its weight. The length is A's or B's |
| scan A, weight, scan B, the same weight | A has its weight, and may still be on the scale. The second is A's or B's, and so is all that's measured before the next fish |
| scan A, weight, a different weight, scan B, the first again | The same: B's first weight is a repeat if it equals any of A's that no length followed |
| scan A, weight, length, scan B, the same length | A has both, and may still be on the board. The second length is A's or B's, and the rest of B's turn is uncertain |
| scan A, weight, length, weight | The second weight is uncertain, since a scan may have been missed |
| scan A, tank line or pause, weight | Uncertain: no fish was scanned |
| scan A, damaged line, weight | Uncertain: that line may have been another fish's scan |
| scan A, weight, damaged line, scan A, length | One record for A, unless the date changed between its scans. The length is uncertain |

## What a decision does

A file of decisions has one on each line. Empty lines, and text from `#` on, are skipped.

    2027-02-06 09:02:58 243.5 g = 985.121002345701
    2027-02-06 09:03:30 279 mm = discard

Times, amounts and tags are written as in a capture. A decision names the measurement with that time
and amount, in any unit, even a reprint or one that's already in a history. Where several match,
each decision takes the next: the uncertain ones and the reprints first, then the others, in capture
order.

The capture is paired as above, and every named measurement is taken from its place. An emptied
record stays. Then, in capture order, each joins one of its fish's records with the same date and no
tank line between, even a damaged one: the last that begins before it, or else the first after. If
there's none, it starts a record with its own time, line and tank, which later ones can join. Gains
use the settled histories, and the report ends with a third list, `Settled by hand`.

A decision is wrong if it can't be read, no measurement is left for it to name, its tag is scanned
nowhere in the capture, another fish has that weighing, or its record already has a measurement of
that kind. Then there's no report, and each wrong one is named as `decision line N`, or with several
files as `feb.txt: decision line N`.

A weighing belongs to the fish that keeps or is given the earliest of its lines, reprints included.
A decision names one line, so discarding a reprint doesn't remove the weight. To move or discard a
weight that's in a history and was reprinted at the very same time, first discard each of those
reprints.

In the worksheet, `last` is that fish's last measurement of that kind from an earlier line, with its
record's date.

## Limits

### How fish are handled

- One fish is handled at a time, so a crew that scans one fish ahead can get wrong records. A scan
  on release casts doubt on the next fish, and a fish that comes straight back is uncertain.
- A weight is never given or refused because of a fish's history. If one fish isn't weighed and the
  next isn't scanned, they look like one handling, even if the scale was emptied between them.
- A fish gets its first weight, even if that's a drip or a gross weight with the bucket.

### Repeats and reprints

- A repeated weight isn't noticed if it differs at all, or a length has followed the first. Nor is
  it if another fish's weight came between the two, or a damaged line and then a different weight,
  since a repeat reaches back only one turn.
- A repeated length isn't noticed if it differs at all, or another measurement came between the two.
- The third of 250.4 g, 250.5 g, 250.4 g is no reprint, and is listed as uncertain.
- If one fish gets no length, and the next isn't scanned and weighs exactly the same, that looks
  like a reprint, even after 0.0 g. The first fish gets the second's length.
- A reprint ends a silence, so it can prevent a pause and leave the next fish's length uncertain.
- After scan A, weight, scan B, the same weight, scan A, a different weight still goes to A.

### Decisions

- If two of the worksheet's blocks have the same time and amount, a decision in either names the
  first. To settle the second, decide both. Likewise an earlier reprint with a block's time and
  amount is named first, though it has no block.
- An older decision that now meets a full record is refused, as when it gives a fish another length
  than the one after its reprint, or a second weight across a damaged line. Discard the measurement
  that isn't wanted. Where two have the same time and amount, an older decision may now name the
  other one, with no warning.
- If a file of decisions ends in a comment with no final newline, joining another to it with `cat`
  hides that one's first decision. Give each its own `--settle`.

### Reading lines

- Only the formats above are read.
- A line with only a time is skipped, a tag that's cut or damaged into another valid tag is another
  fish, and a clock that's put forward is a pause. A decimal tag whose code is under 400 can read as
  a hexadecimal one if it loses its last two digits.
- A line that's damaged into a comment or an empty line can't always be noticed.
- Garbling a real scan can settle a doubt, since that fish is then unknown.
- A capture that's given twice is reported, and its fish are listed twice until you correct it.

### Tanks

- A tank change needs its `TANK` line, so a day that begins with none keeps the tank before.
- A note such as `Tank pump is noisy` names a tank.
- `TNAK 4` is reported, and its fish stay under the tank before until you correct it. A decision can
  reach across it, as it can across any damaged line that doesn't have "tank" in it.
- A tank line that's hidden in a comment or a name can't be noticed unless it's in capitals and
  joined to the text before, as in `# doneTANK R2`. A name like `FISHTANK 2` is reported as one too.

### Size

- The whole capture is held in memory. 750,000 lines take about half a second and 250 MB, and under
  a second with 20,000 decisions.

## What's proved, and what's tested

`stet prove` proves the claims, and `stet test --scripts` runs the tests. The proofs cover the runs
that finish, and don't rule out a crash. `stet prove --list-claims` gives each claim's exact words.

**Tags and lines.** It's proved that both spellings of a tag read as that tag, and that nothing else
does. Every line that reads as a scan or a measurement reaches the pairing once and in order, and
any other is skipped, changes the tank or is listed as damaged. Not even a decision pairs a
measurement with a scan across a line that has "tank" with no `#` before it, or across one like
`# doneTANK R2`. Without a decision, nothing is paired across a line that couldn't be read. These
claims about whole captures are on a copy of main's reading loop, which leaves out dropping
byte-order marks.

Splitting a file into lines, what each line reads as, and which are skipped are only tested. So are
printing a tag, and finding pauses, times that go back and lines that have run together.

**Pairing.** These are proved for every sequence of scans, measurements, tank changes, pauses and
damage, before any decisions:

- Each measurement is in exactly one record, is listed once as uncertain, or is a reprint. A weight
  is a reprint exactly when it equals the weight before it, with nothing between them but scans of
  fish in hand.
- Each record and each uncertain measurement has the name from the last tank change.
- Nothing is paired across a tank change, a pause, damage or another fish's scan. A fish gets no
  weight if another was scanned, or a line was damaged, since the last measurement or clear bench.
- No fish gets a repeat. A length that's the next measurement after a weight goes to that
  weighing's record or to none, unless the bench was cleared between them.
- Scanning a fish that's in hand can't get it a second weight or length, or a new record on the date
  of its last.
- A new fish that's scanned, weighed and measured gets exactly one record with both numbers, however
  often it's scanned or its weight is reprinted. That holds if nothing else comes among those lines,
  no scan or damage comes just before them, and its weight isn't a repeat.

The reasons and the candidates on the uncertain list are only tested. So is that a fish that isn't
weighed still gets its length, that one with no measurement has a record, and that one in hand gets
a new record after damage on another date. Tests on short captures check that, apart from the limits
above, one slip for each fish gives none another's measurement, and a reprint costs no fish one.
They also check that an added garbled line or a wrong hour settles no doubt where no two weights or
lengths are equal, and that within one date a garbled line neither adds a record nor loses one.

**Decisions.** These are proved for every list of decisions that isn't refused:

- Each measurement is in exactly one record, uncertain, discarded or an unsettled reprint, and a
  weighing belongs to at most one fish.
- Each decision settles a measurement with its time, kind and amount. Every other measurement stays
  where it was, and so does every record.
- A measurement that's given to a fish is in one of that fish's records of the same date, and never
  across a tank change.

Reading the decisions, which are refused and why, which of several equal measurements one takes,
which record it joins or starts, and all of the worksheet are only tested.

**The report.** It's proved that each fish has one history, and that each record, uncertain
measurement and settled measurement is one row, with its own line, tank and amounts. A record's row
has its fish's tag, and a settled one its decision. Writing numbers in digits, the times and their
order, the gains, the tables and CSV, the messages and the exit code are only tested. Two tests run
the command on generated captures and decisions, and compare its output with a plain model's.
