#!/bin/sh
# Tries the built program, $PROGRAM, in an empty folder.
set -eu

echo 3D91C2C4D44CE | "$PROGRAM" > out
echo '985.121002345678 3D9.1C2C4D44CE' | diff - out
