#!/bin/sh
# Runs large captures through the built program, $PROGRAM, and checks every row.
set -eu

# 20,000 fish, each handled once a month for a year, by a decimal and a hexadecimal reader in turn.
# A fish's weight and length follow from its serial and the month. Every 50th misses its scan.
awk 'BEGIN {
  for (month = 1; month <= 12; month++) {
    for (fish = 0; fish < 20000; fish++) {
      if (fish % 1000 == 0) print "TANK " fish / 1000
      t = fish * 4
      at = sprintf("2027-%02d-01 %02d:%02d:%02d", month, t / 3600, t / 60 % 60, t % 60)
      if (fish % 7 == 0 && fish % 50 != 49) printf "%s 985.%012d\n", at, fish
      if (fish % 50 != 49) printf (month % 2 ? "%s 985%012d\n" : "%s 3D9.%010X\n"), at, fish
      printf "%s ST,+%d.5 g\n%s %d mm\n", at, fish + month * 30, at, fish + month * 10
    }
  }
}' > year

"$PROGRAM" year > out
grep -qx 'Growth histories: 19,600 fish, 235,200 handlings' out
grep -qx 'Uncertain measurements: 9,600' out

"$PROGRAM" year --csv histories | tr -d "\"'\r" | awk -F, 'NR > 1 {
  fish = substr($1, 5) + 0
  month = substr($2, 6, 2) + 0
  if ($4 != int(fish / 1000) || $5 != fish + month * 30 + 0.5 || $8 != fish + month * 10) wrong++
  if (month > 1 && ($6 != 30 || $9 != 10)) wrong++
} END { exit (wrong > 0 || NR != 235201) }'

# Every weight here could be any of 100,000 fish's, which mustn't take quadratic time or space.
awk 'BEGIN {
  for (fish = 0; fish < 100000; fish++) printf "2027-01-01 08:00:00 985.%012d\n", fish
  for (fish = 0; fish < 100000; fish++) printf "2027-01-01 08:00:00 %d g\n", 250 + fish % 2
}' > crowd

"$PROGRAM" crowd > out
[ "$(grep -c 'more than one fish was scanned' out)" = 100000 ]

# 20,000 decisions on the year, latest first. Each unscanned fish's numbers go to the fish before
# it, whose own are discarded, and 800 other handlings lose their length.
awk 'function decide(month, fish, amount, verdict,  t) {
  t = fish * 4
  printf "2027-%02d-01 %02d:%02d:%02d %s = %s\n", month, t / 3600, t / 60 % 60, t % 60, amount, verdict
}
BEGIN {
  for (month = 12; month >= 1; month--) {
    for (fish = 19999; fish > 0; fish -= 50) {
      tag = sprintf("985.%012d", fish - 1)
      decide(month, fish, (fish + month * 30) ".5 g", tag)
      decide(month, fish, (fish + month * 10) " mm", tag)
      decide(month, fish - 1, (fish - 1 + month * 30) ".5 g", "discard")
      decide(month, fish - 1, (fish - 1 + month * 10) " mm", "discard")
      if (month <= 2) decide(month, fish - 49, (fish - 49 + month * 10) " mm", "discard")
    }
  }
}' > decisions

"$PROGRAM" year --settle decisions > out
grep -qx 'Growth histories: 19,600 fish, 235,200 handlings' out
grep -qx 'Uncertain measurements: 0' out
grep -qx 'Settled by hand: 20,000' out

"$PROGRAM" year --settle decisions --csv histories | tr -d "\"'\r" | awk -F, 'NR > 1 {
  fish = substr($1, 5) + 0
  month = substr($2, 6, 2) + 0
  measured = fish % 50 == 48 ? fish + 1 : fish
  if ($5 != measured + month * 30 + 0.5) wrong++
  if ($8 != (fish % 50 == 0 && month <= 2 ? "" : measured + month * 10)) wrong++
} END { exit (wrong > 0 || NR != 235201) }'

# Four fish have 125,000 records each on one date, and every decision matches every weight.
awk 'BEGIN {
  for (turn = 0; turn < 250000; turn++) {
    printf "2027-01-01 08:00:00 985.%012d\n", turn % 2 * 2 + 1
    printf "2027-01-01 08:00:00 985.%012d\n", turn % 2 * 2 + 2
    print "2027-01-01 08:00:00 250 g"
  }
}' > alike
awk 'BEGIN {
  for (turn = 0; turn < 20000; turn++) printf "2027-01-01 08:00:00 250 g = 985.%012d\n", turn % 2 * 2 + 1
}' > decisions

"$PROGRAM" alike --settle decisions --worksheet > out
[ "$(grep -c '= discard$' out)" = 230000 ]
[ "$(grep -c '[13] # last 250 g on 2027-01-01$' out)" = 460000 ]

# The year again, where one weight in ten is printed twice. Only the line numbers may differ.
awk '{ print } / g$/ && ++weights % 10 == 0 { print }' year > flapping
for list in histories uncertain; do
  if [ $list = histories ]; then columns=1,2,4-; else columns=1,3-; fi
  "$PROGRAM" year --csv $list | cut -d, -f$columns > expected
  "$PROGRAM" flapping --csv $list | cut -d, -f$columns | cmp - expected
done

# One weighing has 750,000 lines, and 20,000 decisions take its first reprints.
awk 'BEGIN {
  print "2027-01-01 08:00:00 985.000000000001"
  for (line = 0; line < 750000; line++) print "2027-01-01 08:00:00 250 g"
  print "2027-01-01 08:00:00 281 mm"
}' > restless
awk 'BEGIN { for (line = 0; line < 20000; line++) print "2027-01-01 08:00:00 250 g = discard" }' > decisions

"$PROGRAM" restless --settle decisions > out
grep -q '^985.000000000001 .* 250 .* 281$' out
grep -qx 'Uncertain measurements: 0' out
tail -n 1 out | grep -q ' 20002 .* discard$'

# The same decisions, in 20 files.
split -l 1000 decisions part_
set --
for file in part_*; do set -- "$@" --settle "$file"; done
"$PROGRAM" restless "$@" | cmp - out

# One fish has 375,000 different weights, and the next has the first of them and as many more.
awk 'BEGIN {
  for (fish = 1; fish <= 2; fish++) {
    print "2027-01-01 08:00:00 985.00000000000" fish
    for (weight = 1; weight <= 375000; weight++) print "2027-01-01 08:00:00 " weight " g"
  }
}' > wavering

"$PROGRAM" wavering --csv uncertain > out
[ "$(grep -c 'may still be on the scale' out)" = 375000 ]

# One fish is scanned again after each of 250,000 damaged lines, and still has one record.
awk 'BEGIN {
  for (turn = 0; turn < 250000; turn++) {
    print "2027-01-01 08:00:00 985.000000000001\n2027-01-01 08:00:00 281 mm\nnoise"
  }
}' > noisy

code=0
"$PROGRAM" noisy > out 2> err || code=$?
[ "$code" = 1 ]
grep -qx 'Growth histories: 1 fish, 1 handling' out
grep -qx 'Uncertain measurements: 249,999' out
