#!/bin/sh
# Tries the built program, $PROGRAM, in an empty folder.
set -eu

cat > in <<'END'
TANK 1
2027-01-07 08:00:00 3D9.1C2C4D44CE
2027-01-07 08:00:05 250.4 g
END
"$PROGRAM" in > out
grep -q '^985.121002345678 .* 250.4$' out

# A report that can't be written mustn't look like a success.
if [ -w /dev/full ]; then
  code=0
  "$PROGRAM" in > /dev/full 2> err || code=$?
  [ "$code" = 3 ]
  grep -q 'the output is incomplete' err
fi
