# Reviews

The owner has answered all 14 cases below. Cases 1, 2, 7, 8 and the first part of 10 are mended. The
rest are accepted, and are among the limits in README.md.

## 2027-01-07, at cbd0e9f

**No bug found.** Some cases that could hurt a user are listed below for the owner. Each follows
from a ticket's rules, or from a gap that README.md or NOTES.md names.

### What was tried

- A simulated season of 675,000 lines, with four ways of printing a tag, reprints, double scans and
  skipped steps. No fish got another's number, and every gain and rate matched a separate
  calculation. It took 0.8 s. Discarding all 20,489 of its worksheet's blocks left none.
- 9,000 short random captures, against the build from before reprints (57073b5). No measurement left
  a record. Of 7,747 files of decisions that the old build took, one is now refused (case 3), and
  none lost a measurement. An unedited worksheet never settled anything.
- The years 0000 and 9999, midnight, fractions of a second, the largest amount, malformed numbers,
  and tank names that look like formulas, numbers or comments.
- Files that are cut short, given twice, linked, replaced during a run, in UTF-16, with only
  carriage returns, or with 10 MB of NULs or random bytes. The report and the worksheet piped back
  in, a capture given as decisions, a full disk and wrong options. Nothing panicked or took over
  three seconds.

### For the owner to decide

Worst first. A and B are scans of two fish, and lines are seconds apart unless it says otherwise.
All were run, and they exit with 0 unless it says otherwise.

1. **A decision can put one weighing in two fish's histories.** Take A, 250.4 g, 250.4 g, 281 mm, B,
   262 mm, with both weights at the same time. `250.4 g = B` names the reprint, so A and B both have
   250.4 g. `250.4 g = discard` is listed as done, and A keeps the weight. The ticket asks for that
   order of matching, but SPEC.md says that a measurement belongs to at most one fish. Should giving
   a reprint to another fish be refused while its first line stays where it is?
2. **A fish that flaps can give the next fish its numbers.** After A, 250.4 g, 250.5 g, B, 250.4 g,
   281 mm, 198 g, 262 mm, B has 250.4 g and 281 mm, though that's exactly A's weight and B's own seem
   to follow. Without the 250.5 g, both are uncertain. Should a repeat be of any weight in the turn
   before, and not only of the last?
3. **Some older decisions no longer work,** though the ticket says that they must.
   - After A, 250.4 g, 250.4 g, 218 mm, 281 mm, the decision `281 mm = A` is now refused, with exit 2
     and no report. So it is if 281 mm is printed twice at one time. NOTES.md asks about these two.
   - One changes with no warning, which neither README.md nor NOTES.md says. Take B, 198 g, 281 mm,
     A, 250.4 g, 250.4 g, 281 mm, where both lengths have the same time. `281 mm = discard` used to
     name A's, which was uncertain. Now it takes B's out of its history, and A keeps its own.
     `281 mm = A` is refused. This is unlikely unless times have no seconds, but `08:14` is accepted.
4. **An emptied scale doesn't end a weighing.** After A, 250.4 g, 0.0 g, 250.4 g, 262 mm, A has the
   length and nothing is uncertain. If the second weight was an unscanned fish's, it has no row, and
   A's length is wrong. README.md names this limit. Should a zero between them rule out a reprint?
5. **A reprint can cost the next fish its length, by preventing a pause.** After A, 250.4 g, 100 s,
   250.4 g, 100 s, B, 262 mm, the length is uncertain. Without the reprint it's B's. Rule 8 in
   NOTES.md has no such exception, but the ticket leaves pauses as they were. Is that what's wanted?
6. **A worksheet's decision can miss its block.** After A, 250.4 g, 250.4 g, B, 250.4 g, with the last
   two weights at the same time, deciding the only block settles the reprint. The block comes back in
   the next round. README.md names this limit.
7. **Noise can split one handling in two.** After A, 250.4 g, a damaged line, A, 281 mm, A has a
   second, empty record, and the exit code is 1. `281 mm = A` joins that one, so the weight and the
   length are on two rows, and no decision can bring them together.

The limits that the owner has already accepted are not listed again. Of those, scanning one fish
ahead and A, weight, B, the same weight, A, another weight were run, and do as README.md says.

## 2027-01-07, a second review, at 86f4a09

**No bug found.** This one looked where the first didn't, and adds seven cases for the owner.

### What was tried

- 4,000 random captures with shuffled decisions, across midnight and a leap day, with the clock going
  back and damaged tank lines. Given the program's pairing, the settled histories, gains, uncertain
  lists, worksheets and the lines of the 1,174 refused files all matched a separate calculation from
  the ticket's words. No two measurements in a capture were equal.
- Nine lopsided captures of 750,000 lines, such as all damaged, all backwards in time, all reprints
  and half of them scans in a row. Four had 200,000 decisions. None took more than about a second, or
  425 MB.
- Sixteen ways of writing a time, with those that are accepted taken through the worksheet and back.
  The largest tags, and tags with signs or wide digits. Tank names with quotes, emoji and invisible
  characters. Losses of weight, and rates that round to zero.
- Repeated and empty options, odd lengths of pause, named pipes, folders, closed streams, a file's
  name that isn't UTF-8, another time zone, and joined files of decisions.

### For the owner to decide

Worst first, and numbered on from the first review. A and B are scans of two fish, and lines are
seconds apart. All were run, and all exit with 0 and print no warning.

8. **A second `--settle` drops the first file.** Take A, 250.4 g, 281 mm, B, 12 g, 262 mm, where the
   file `jan` discards the 12 g and `feb` has another decision. With `--settle jan --settle feb`,
   only `feb` is used, and B keeps the 12 g. Many commands let the last option win, but the ticket
   speaks of several files of decisions, README.md doesn't say so, and two captures are refused.
   Should both be read, or the second be refused?
9. **Joining files of decisions can hide one.** If the first file ends in a comment with no final
   newline, `cat` gives `# January2027-01-07 08:14:25 12 g = discard`. It's skipped, and B keeps the
   12 g. So it is after a decision that ends in the worksheet's `# last …`. The ticket says that text
   from `#` on is skipped, but the same join in a capture is reported as run together. Should it be
   here too? Until then, end each file with a newline.
10. **A fish can get the numbers of the fish before, once that one has its length.**
    - After A, 250.4 g, 281 mm, B, 281 mm, 198 g, 262 mm, B has A's 281 mm, and what seem to be its
      own two are uncertain. Neither README.md nor NOTES.md names this, though NOTES.md speaks of a
      length that's printed twice. Should a length that only repeats the last be uncertain?
    - After A, 250.4 g, 281 mm, B, 250.4 g, 198 g, 262 mm, B has A's 250.4 g. An earlier ticket
      asked for that, and README.md names it.
11. **A drip or a bucket becomes the fish's weight.** After A, 0.1 g, 250.4 g, 281 mm, A's history has
    0.1 g. After A, `ST,GS,+01250.4 g`, `ST,NT,+00250.4 g`, 281 mm, it has the gross 1250.4 g. The
    other two measurements are uncertain, but nothing marks the wrong weight, and gains use it. That's
    the rule that a fish gets its first weight. Should there be a least weight, and should a gross one
    count?
12. **An emptied scale doesn't show a missed scan.** After A, `US,+00250.4 g`, 0.0 g, 198 g, 262 mm, A
    has 198 g and 262 mm, and nothing is uncertain. Yet a fish of about 250 g seems to have come and
    gone. README.md names the limit of a fish that isn't weighed, and this goes with case 4.
13. **A worker's note can rename the tank, and a joined file can keep the old one.** After the line
    `Tank pump is noisy`, every later fish is in the tank `pump is noisy`. If one day's file ends in
    `########` with no final newline and the next begins `TANK R2`, that day's fish are listed in the
    tank before. So they are after `# done TANK R2` or `# doneTank R2`, or if the file has no tank
    line. These follow from the rules. Should a day that begins with no tank line be reported?
14. **A cut tag can become a new fish.** `276.098100123456` without its last two digits is read as
    hexadecimal, so its numbers go to a fish `630.040818971188`. README.md names this limit. It can't
    happen with codes of 400 or more, such as 985. Does the hatchery use any lower ones?
