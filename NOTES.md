# Notes

## Open questions about the spec

- **What do the devices print?** The spec gives no sample, so the formats in README.md are a
  choice: ISO 11784 tags, and numbers with a unit, behind a time that the capture program adds.
  Check them against a real capture.
- **Who records a tank change?** None of the three devices can, so it's a `TANK name` line.
- **Is one fish handled at a time?** We assume so. After scan A, scan B, weight, that weight is
  left unassigned, but the next fish to be scanned starts clean. A crew that always scans one fish
  ahead would get wrong records. Doubting everything after one skipped weight would cover that
  crew, but would cost every other crew the rest of the tank.
- **Should a weight be checked against the fish's history?** It isn't. If one fish is scanned but
  not weighed, and the next is weighed but not scanned, the lines look like one good handling, and
  only a pause between them gives it away.

## Rules that must always hold

1. A tag is the same fish whether a reader prints it in decimal or in hexadecimal, and two
   different tags are never the same fish.
2. A measurement belongs to at most one fish.
3. A measurement is never paired with a scan across a tank change.
4. A weight that could belong to either of two fish is left unassigned.
5. No measurement is lost: it's in a fish's history, or on the uncertain list.
6. A fish that's scanned, weighed and measured in the usual way gets one record with both numbers,
   however many times the reader saw it.
