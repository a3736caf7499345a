# Notes

## Open questions about the spec

- Should a repeat reach back past a damaged line that's among one fish's weights? After scan A,
  250.4 g, a damaged line, 250.5 g, scan B, 250.4 g, B gets 250.4 g, though without that line it's
  uncertain. For now it doesn't, since damage begins a turn, and rule 6 gives way only to a weight
  from the one turn before.

## Rules that must always hold

1. A tag is the same fish whether a reader prints it in decimal or in hexadecimal, and two
   different tags are never the same fish.
2. A measurement belongs to at most one fish. So does a weighing with all its reprints, whatever is
   decided.
3. A measurement is never paired with a scan across a tank change, even by a decision.
4. A weight that could belong to either of two fish is left unassigned, including one that only
   repeats a weight from the turn before, which no length followed. Only a decision can assign it.
5. No measurement is lost: it's in exactly one fish's history, on the uncertain list, or listed as
   discarded. A reprint that no decision names counts as part of its weighing.
6. A fish that's scanned, weighed and measured in the usual way gets one record with both numbers,
   even if it was scanned twice before it was weighed, or comes back to the bench after another.
   The exceptions are a weight that repeats one from the turn before, as in rule 4, and a decision.
7. A decision moves only the measurement that it names. Every other stays in its record, or on the
   uncertain list with its reason.
8. A reprint never costs a fish its length, except by preventing a pause.
9. Counting a reprint with its weighing takes no measurement out of a record, and changes nothing in
   a capture that has no reprints.
10. Every decision in every file is carried out or named as wrong.

## Other rules

- A tag's code is at most 999, and its serial fits in 38 bits. Any other tag is a damaged line.
- Amounts are exact to 0.001 g or mm. A finer one is a damaged line, and is never rounded.
- A reading of zero or less is an empty device. Like an unsettled one, it's skipped, and doesn't
  end a pause.
- Before any decisions, a fish gets its first weight. A second is uncertain unless it's a reprint,
  and so is a weight after the length, and any length after either of those.
- A reprint has exactly the amount of the weight just before it, with nothing between them but
  skipped lines and scans of a fish that may still be in hand. That weight may be uncertain, for any
  reason. So the third of 250.4 g, 250.5 g, 250.4 g is no reprint.
- A turn ends when a measurement is directly followed by a new fish's scan or a damaged line. That
  includes a reprint, so after scan A, weight, scan A, reprint, scan B, B gets its own numbers.
- A reprint ends a silence, like any weight. So there's no pause where only leaving it out would
  make one.
- If a turn ends on a weight, and the next turn's first measurement is a weight, with no tank line
  or pause between, that may be a repeat. It is one if it exactly equals, in whatever unit, any of
  the earlier turn's weights since its last length. The earlier weights stay put.
  The repeat and the rest of its turn are uncertain, and also name the fish of the one turn before.
  Where damage or several scans already make them uncertain, they keep that reason.
- If a turn ends on a length, and the next turn's first measurement is an equal length, with no tank
  line or pause between, that one is uncertain and also names the fish of the turn before. Where
  damage or several scans already make it uncertain, it keeps that reason. The rest of its turn is
  uncertain as after any length, and doesn't name the fish before.
- The turn after a repeat begins like any other, even for the fish that may have been on the scale.
- A fish that comes straight back is uncertain until another has had a turn. One whose scan was
  missed or garbled doesn't count, and nor does one that was scanned together with it.
- A damaged line may have been only noise, so it doesn't let a fish that may still be in hand begin
  again. After scan A, weight, damaged line, length, scan A, the next weight is uncertain.
- Scanning a fish that may still be in hand starts no new record, whatever lines were damaged. The
  exception is its first scan in a turn that damage began, if its last record has another date.
- A fish that's scanned and gets no measurement still has a record, with empty cells.
- Every tank line clears the bench, even if it names the same tank. So a worker can type one to
  redo a fish.
- A tank's name holds until the next tank line, even on a later day. It's empty before the first,
  and after a damaged line with "tank" in it.
- A line that ends with a device's or a tank's whole line, time and all, is two lines run together.
  So is one with a carriage return inside it. It's a damaged line, even if it began as a tank line
  or a comment, unless only `#` comes before the second line.
- A comment or a tank's name is also two lines run together if it has `TANK` in capitals, straight
  after anything but a space, a tab or `#`, and then a space or a tab and more text. It's a damaged
  line with "tank" in it. That includes `TANK FISHTANK 2`, and a `#` before it doesn't leave it out.
- A time that's earlier than the one before is reported, and counts as a damaged line before it.
  That goes for a tank line's too. Times have no zone, so it includes the clocks going back.
  Either of the two times may be the wrong one, so a silence just before or after them counts as
  damage and not as a pause.
- A byte-order mark at the start of any line is ignored, since joined files may each have one.
- Histories are sorted by tag, then by time and then by line. A record's time and line are its first
  scan's, unless a decision started it.
- A gain is since the fish's last measurement of that kind. Its rate is per calendar day, rounded
  to three places, and there's none within one day.
- An uncertain measurement names at most the last four fish that were scanned, and gives the line
  where any others begin.
- CSV is meant for a spreadsheet. It has a byte-order mark, and a `'` before each tag, and before a
  tank's name that would be run as a formula or changed into a number.
- A decision's time has to match to the millisecond. The lists show whole seconds, so the worksheet
  adds the fraction where there is one.
- A decision names one line, and not a whole weighing. If it moves or discards the first, the
  reprints still have no row. If it names a reprint, the first stays where it is.
- `discard` is in lower case. A line of decisions with a carriage return inside it can't be read,
  even if that's in a comment, since it may hide a decision.
- A reprint can be given to a fish while its weighing's first line is still uncertain. It can also
  be given to the fish that has an earlier line, if it joins another of that fish's records.
- A decision whose tag is never scanned, or whose record is full, still takes its measurement and
  its weighing, so that the other decisions are judged as they will be once it's corrected.
- If two decisions give one record the same kind of measurement, the wrong one is the one whose
  measurement is later in the capture.
- Wrong decisions are named in the order of their files and lines, with one reason each. A tag
  that's never scanned comes before a weighing that another fish has, and that comes before a full
  record. The capture's damaged lines aren't named on that run.
- A file of decisions that's given twice is read twice. If any can't be read, only the first such
  file is named.
- For a decision's record and the worksheet's `last`, "before", "after" and "last" go by the
  capture's lines, even where the clock went back.
- `--csv settled` needs no `--settle`. With nothing uncertain, the worksheet is empty.
