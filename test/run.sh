#!/bin/sh
# Runs the built program, $PROGRAM, in an empty folder.
set -eu

printf '#.#\n' > dots.txt
"$PROGRAM" dots.txt card > out
grep -qF 'Dark cells on the route (#): 8' out
