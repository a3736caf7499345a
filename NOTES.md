# Notes

## Open questions about the spec

- **What do the devices print?** The spec gives no sample, so the formats in README.md are a
  choice: ISO 11784 tags, and numbers with a unit, behind a time that the capture program adds.
  Check them against a real capture.
- **Who records a tank change?** None of the three devices can, so it's a `TANK name` line.
- **Is one fish handled at a time?** We assume so. After scan A, scan B, weight, that weight is
  left unassigned, but the next fish to be scanned starts clean. A crew that always scans one fish
  ahead would get wrong records. Doubting everything after one skipped weight would cover that
  crew, but would cost every other crew the rest of the tank.
- **Is a fish often scanned again as it's released?** We can't tell that from a fish that's about
  to be weighed again. So after scan A, weight, length, scan A, the next weight is left unassigned,
  even if B is scanned first. If an antenna reads every fish on its way out, nearly everything
  will be uncertain, and this rule should be relaxed. For the same reason, a fish that really does
  come back is doubted until another has had a turn. A fish whose scan was missed or garbled doesn't
  count, and nor does one that was mixed up with it.
- **Should a weight be checked against the fish's history?** It isn't. If one fish is scanned but
  not weighed, and the next is weighed but not scanned, the lines look like one good handling, and
  only a pause between them gives it away.
- **Can a reader's line be cut short?** A line with only a time is skipped as empty, so a scan that's
  lost in that way goes unseen, and its weight may go to the fish before. And a decimal tag whose
  code is under 400, as many countries' are, reads as another fish's hexadecimal tag if it loses two
  digits. Reporting such empty lines, and a list of the hatchery's tags, would catch these.
- **Should a mistyped tank line end the tank's name?** `TNAK 4` is reported, and nothing is paired
  across it, but later fish are listed under the tank before. Blanking the name after every damaged
  line would cost it for the rest of the tank.
- **Is the clock ever changed during a session?** One wrong time is caught if it puts the lines out
  of order. But a clock that's put forward looks like a pause, even if it had been put back a few
  lines before. So a fish that's scanned just after that can get the weight of one just before.
- **Can the same capture be given twice?** The time that goes back is reported, but the handlings
  are listed twice, with a gain of 0. Repeated lines aren't dropped.

## Rules that must always hold

1. A tag is the same fish whether a reader prints it in decimal or in hexadecimal, and two
   different tags are never the same fish.
2. A measurement belongs to at most one fish.
3. A measurement is never paired with a scan across a tank change.
4. A weight that could belong to either of two fish is left unassigned, including one that only
   repeats the weight just before it.
5. No measurement is lost: it's in a fish's history, or on the uncertain list.
6. A fish that's scanned, weighed and measured in the usual way gets one record with both numbers,
   even if it was scanned twice before it was weighed, or comes back to the bench after another.
   The one exception is a weight that repeats the one just before it, as in rule 4.

## Other rules

- A tag's code is at most 999, and its serial fits in 38 bits. Any other tag is a damaged line.
- Tags carry no checksum, so one that's damaged into another valid tag is taken for another fish.
- Amounts are exact to 0.001 g or mm. A finer one is a damaged line, and is never rounded.
- A reading of zero or less is an empty device. Like an unsettled one, it's skipped, and doesn't
  end a pause.
- A fish gets its first weight. A second is uncertain, even if it's the same number, and so is a
  weight after the length, and any length after either of those.
- A weight is a repeat if it's exactly the amount of the measurement before it, in whatever unit,
  that was a weight too, and another fish's scan or a damaged line came between them, but no tank
  line or pause. The first weight stays put. The repeat and the rest of its turn are uncertain, and
  name the fish before too. Damage or several scans, if there were any, are still the reason given.
- A turn ends when a measurement is directly followed by a new fish's scan or a damaged line. "The
  fish before" are those of the last turn alone, even if one weight is repeated over several turns.
- A damaged line may have been only noise, so it doesn't let a fish that may still be in hand begin
  again. After scan A, weight, damaged line, length, scan A, the next weight is uncertain.
- A fish that's scanned and gets no measurement still has a record, with empty cells.
- Every tank line clears the bench, even if it names the same tank. So a worker can type one to
  redo a fish.
- A tank's name holds until the next tank line, even on a later day. It's empty before the first,
  and after a damaged line with "tank" in it.
- A line that ends with a device's or a tank's whole line, time and all, is two lines run together.
  So is one with a carriage return inside it. It's a damaged line, even if it began as a tank line
  or a comment, unless only `#` comes before the second line.
- A comment or a tank's name is also two lines run together if it has `TANK` in capitals, straight
  after anything but a space, a tab or `#`, and then a space or a tab and more text. It's a damaged
  line with "tank" in it. That includes `TANK FISHTANK 2`, and a `#` before it doesn't leave it out.
- A time that's earlier than the one before is reported, and counts as a damaged line before it.
  That goes for a tank line's too. Times have no zone, so it includes the clocks going back.
  Either of the two times may be the wrong one, so a silence just before or after them counts as
  damage and not as a pause.
- A byte-order mark at the start of any line is ignored, since joined files may each have one.
- Histories are sorted by tag and then by time. A record's time and line are its first scan's.
- A gain is since the fish's last measurement of that kind. Its rate is per calendar day, rounded
  to three places, and there's none within one day.
- An uncertain measurement names at most the last four fish that were scanned, and gives the line
  where any others begin.
- CSV is meant for a spreadsheet. It has a byte-order mark, and a `'` before each tag, and before a
  tank's name that would be run as a formula or changed into a number.
