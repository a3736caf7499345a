# Reviews

## 2027-01-07, at cbd0e9f

**No bug found.** Some cases that could hurt a user are listed below for the owner. Each follows
from a ticket's rules, or from a gap that README.md or NOTES.md names.

### What was tried

- A simulated season of 675,000 lines, with four ways of printing a tag, reprints, double scans and
  skipped steps. No fish got another's number, and every gain and rate matched a separate
  calculation. It took 0.8 s. Discarding all 20,489 of its worksheet's blocks left none.
- 9,000 short random captures, against the build from before reprints (57073b5). No measurement left
  a record. Of 7,747 files of decisions that the old build took, one is now refused (case 3), and
  none lost a measurement. An unedited worksheet never settled anything.
- The years 0000 and 9999, midnight, fractions of a second, the largest amount, malformed numbers,
  and tank names that look like formulas, numbers or comments.
- Files that are cut short, given twice, linked, replaced during a run, in UTF-16, with only
  carriage returns, or with 10 MB of NULs or random bytes. The report and the worksheet piped back
  in, a capture given as decisions, a full disk and wrong options. Nothing panicked or took over
  three seconds.

### For the owner to decide

Worst first. A and B are scans of two fish, and lines are seconds apart unless it says otherwise.
All were run, and they exit with 0 unless it says otherwise.

1. **A decision can put one weighing in two fish's histories.** Take A, 250.4 g, 250.4 g, 281 mm, B,
   262 mm, with both weights at the same time. `250.4 g = B` names the reprint, so A and B both have
   250.4 g. `250.4 g = discard` is listed as done, and A keeps the weight. The ticket asks for that
   order of matching, but SPEC.md says that a measurement belongs to at most one fish. Should giving
   a reprint to another fish be refused while its first line stays where it is?
2. **A fish that flaps can give the next fish its numbers.** After A, 250.4 g, 250.5 g, B, 250.4 g,
   281 mm, 198 g, 262 mm, B has 250.4 g and 281 mm, though that's exactly A's weight and B's own seem
   to follow. Without the 250.5 g, both are uncertain. Should a repeat be of any weight in the turn
   before, and not only of the last?
3. **Some older decisions no longer work,** though the ticket says that they must.
   - After A, 250.4 g, 250.4 g, 218 mm, 281 mm, the decision `281 mm = A` is now refused, with exit 2
     and no report. So it is if 281 mm is printed twice at one time. NOTES.md asks about these two.
   - One changes with no warning, which neither README.md nor NOTES.md says. Take B, 198 g, 281 mm,
     A, 250.4 g, 250.4 g, 281 mm, where both lengths have the same time. `281 mm = discard` used to
     name A's, which was uncertain. Now it takes B's out of its history, and A keeps its own.
     `281 mm = A` is refused. This is unlikely unless times have no seconds, but `08:14` is accepted.
4. **An emptied scale doesn't end a weighing.** After A, 250.4 g, 0.0 g, 250.4 g, 262 mm, A has the
   length and nothing is uncertain. If the second weight was an unscanned fish's, it has no row, and
   A's length is wrong. README.md names this limit. Should a zero between them rule out a reprint?
5. **A reprint can cost the next fish its length, by preventing a pause.** After A, 250.4 g, 100 s,
   250.4 g, 100 s, B, 262 mm, the length is uncertain. Without the reprint it's B's. Rule 8 in
   NOTES.md has no such exception, but the ticket leaves pauses as they were. Is that what's wanted?
6. **A worksheet's decision can miss its block.** After A, 250.4 g, 250.4 g, B, 250.4 g, with the last
   two weights at the same time, deciding the only block settles the reprint. The block comes back in
   the next round. README.md names this limit.
7. **Noise can split one handling in two.** After A, 250.4 g, a damaged line, A, 281 mm, A has a
   second, empty record, and the exit code is 1. `281 mm = A` joins that one, so the weight and the
   length are on two rows, and no decision can bring them together.

The limits that the owner has already accepted are not listed again. Of those, scanning one fish
ahead and A, weight, B, the same weight, A, another weight were run, and do as README.md says.
