# Notes

README.md explains *turn*, *in hand*, *reprint* and *repeat*.

## Rules that must always hold

1. A tag is the same fish whether a reader prints it in decimal or in hexadecimal, and two
   different tags are never the same fish.
2. No measurement is lost or shared: it's in exactly one fish's history, on the uncertain list, or
   listed as discarded.
3. A reprint that no decision names counts as part of its weighing. It never costs a fish its
   length, except by preventing a pause. A weighing with all its reprints belongs to at most one
   fish, whatever is decided.
4. A measurement is never paired with a scan across a tank change, even by a decision.
5. A weight that could belong to either of two fish is left unassigned, including one that only
   repeats a weight from the turn before, which no length followed. Only a decision can assign it.
6. A fish that's scanned, weighed and measured in the usual way gets one record with both numbers,
   even if it was scanned twice before it was weighed, or comes back to the bench after another.
   The exceptions are a repeated weight, as in rule 5, and a decision.
7. Every decision in every file is carried out or named as wrong. It moves only the measurement that
   it names, and every other stays in its record, or on the uncertain list with its reason.

## Other rules

### Reading a capture

- A tag's code is at most 999, and its serial fits in 38 bits. Any other tag is a damaged line.
- Amounts are exact to 0.001 g or mm. A finer one is a damaged line, and is never rounded.
- A reading of zero or less is an empty device. Like an unsettled one, it's skipped, and doesn't
  end a pause.
- Every tank line clears the bench, even if it names the same tank, so a worker can type one to redo
  a fish. The tank's name is empty before the first, and after a damaged line with "tank" in it.
- Two lines that have run together are one damaged line, even if it began as a tank line or a
  comment. They're noticed in three ways:
  - It ends with a device's or a tank's whole line, time and all, unless only `#` comes before that.
  - It has a carriage return inside it, with the same exception.
  - A comment or a tank's name has `TANK` in capitals, straight after anything but a space, a tab or
    `#`, and then a space or a tab and more text. A `#` before such a line doesn't leave it out.
- A time that's earlier than the one before is reported, and counts as a damaged line before it.
  That goes for a tank line's too. Times have no zone, so it includes the clocks going back.
  Either of the two times may be the wrong one, so a silence just before or after them counts as
  damage and not as a pause.
- A byte-order mark at the start of any line is ignored, since joined files may each have one.

### Pairing

- Once a turn has a length, or a second weight that's no reprint, the rest of its measurements are
  uncertain, apart from reprints.
- Skipped lines may come between a weight and its reprint, and so may scans of any fish that's in
  hand. A reprint can end a turn like any other measurement, so after scan A, weight, scan A,
  reprint, scan B, B gets its own numbers.
- Only a turn's first measurement can be a repeat, in whatever unit, and the measurement that it
  repeats stays put. A repeat also names the fish of the turn before. So does the rest of the turn
  after a repeated weight, but not after a repeated length. Where damage or several scans already
  make them uncertain, they keep that reason. The next turn begins like any other, even for the fish
  that may have been on the scale.
- A fish stays in hand through damage, which may have been only noise, and past a fish whose scan
  was missed or garbled. So after scan A, weight, damaged line, length, scan A, the next weight is
  uncertain. Scanning it starts no new record, except at its first scan in a turn that damage began,
  if its last record has another date.
- A fish that's scanned and gets no measurement still has a record, with empty cells.

### Decisions

- A decision's time has to match to the millisecond. The lists show whole seconds, so the worksheet
  adds the fraction where there is one.
- `discard` is in lower case. A line of decisions with a carriage return inside it can't be read,
  even if that's in a comment, since it may hide a decision.
- If a decision moves or discards a weighing's first line, the reprints still have no row. A reprint
  can be given to a fish while the first line is still uncertain. It can also be given to the fish
  that has an earlier line, if it joins another of that fish's records.
- A decision whose tag is never scanned, or whose record is full, still takes its measurement and
  its weighing, so that the other decisions are judged as they will be once it's corrected.
- If two decisions give one record the same kind of measurement, the wrong one is the one whose
  measurement is later in the capture.
- Wrong decisions are named in the order of their files and lines, with one reason each. A tag
  that's never scanned comes before a weighing that another fish has, and that comes before a full
  record. The capture's damaged lines aren't named on that run.
- A file of decisions that's given twice is read twice. If any can't be read, only the first such
  file is named.
- For a decision's record and the worksheet's `last`, "before", "after" and "last" go by the
  capture's lines, even where the clock went back.

### The report

- Histories are sorted by tag, then by time and then by line. A record's time and line are its first
  scan's, unless a decision started it.
- A gain is since the fish's last measurement of that kind. Its rate is per calendar day, rounded
  to three places, and there's none within one day.
- An uncertain measurement names at most the last four fish that were scanned, and gives the line
  where any others begin.
- CSV is meant for a spreadsheet. It has a byte-order mark, and a `'` before each tag, and before a
  tank's name that would be run as a formula or changed into a number.
- `--csv settled` needs no `--settle`. With nothing uncertain, the worksheet is empty.
