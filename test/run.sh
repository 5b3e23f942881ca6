#!/bin/sh
# Runs the built program, $PROGRAM, in an empty folder.
set -eu

printf '.#\n' > dot.txt
printf '..##\n..##\n' > expected
"$PROGRAM" dot.txt > out
diff expected out
