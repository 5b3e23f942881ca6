#!/bin/bash
# However a real shell hands over a picture that's in the way, it's still there afterward.
set -u

for name in maze.svg reveal.svg; do
  for command in \
    '"$PROGRAM" "card/$name" card' \
    '"$PROGRAM" - card < "card/$name"' \
    'cat "card/$name" | "$PROGRAM" - card' \
    'tr "#" X < "card/$name" | "$PROGRAM" - card' \
    '"$PROGRAM" <(cat "card/$name") card'; do
    rm -rf card && mkdir card && echo '.#' > "card/$name"
    message=$(eval "$command" 2>&1)
    outcome="$? $message, $(ls card) $(head -c 20 "card/$name")"
    if [ "$outcome" != "2 picture-maze: saving there would overwrite the picture, $name .#" ]; then
      echo "$command: $outcome"
      exit 1
    fi
  done
done

# Looking for a picture doesn't hang on a named pipe, which can't be replaced either.
rm -rf card && mkdir card && mkfifo card/maze.svg
echo '.#' | timeout 20 "$PROGRAM" - card 2> /dev/null
[ $? = 2 ]
