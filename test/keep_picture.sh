#!/bin/bash
# However a real shell hands over a picture that's in the way, it's still there afterward.
set -u
export LC_ALL=C  # for the order of a listing

refusal() {
  echo "picture-maze: \"card/$1\" is in the way: $2. Move it, or name another folder."
}

overwrite='saving there would overwrite the picture'

for name in maze.svg reveal.svg; do
  for command in \
    '"$PROGRAM" "card/$name" card' \
    '"$PROGRAM" - card < "card/$name"' \
    'cat "card/$name" | "$PROGRAM" - card' \
    'tr "#" X < "card/$name" | "$PROGRAM" - card' \
    '"$PROGRAM" <(cat "card/$name") card'; do
    rm -rf card && mkdir card && echo '.#' > "card/$name"
    message=$(eval "$command" 2>&1)
    outcome="$? $message, $(ls card) $(head -c 20 "card/$name")"
    if [ "$outcome" != "2 $(refusal "$name" "$overwrite"), $name .#" ]; then
      echo "$command: $outcome"
      exit 1
    fi
  done
done

# --save-picture doesn't replace the picture.txt that it's given, but keeps and replaces a copy.
save() { "$PROGRAM" "$1" card --margin 1 --save-picture; }

expect_outcome() {
  rm -rf card && mkdir card && echo '.#' | tee mine.txt > card/picture.txt
  ln -sf card/picture.txt link.txt
  message=$(eval "$1" 2>&1 > /dev/null)
  outcome="$? $message, $(echo $(ls -A card) $(cat card/picture.txt))"
  if [ "$outcome" != "$2" ]; then
    echo "$1: $outcome"
    exit 1
  fi
}

for command in \
  'save card/picture.txt' \
  'save "$PWD/card/picture.txt"' \
  'save link.txt' \
  'save - < card/picture.txt' \
  'save /dev/stdin < card/picture.txt' \
  'cat card/picture.txt | save -' \
  'cat card/picture.txt | save /dev/stdin' \
  'save <(cat card/picture.txt)'; do
  expect_outcome "$command" "2 $(refusal picture.txt "$overwrite"), picture.txt .#"
done

kept='picture-maze: the earlier picture.txt is kept as "card/picture-1.txt"'
for command in 'save mine.txt' 'save - < mine.txt' 'echo X | save -' 'save <(echo X)'; do
  expect_outcome "$command" "0 $kept, maze.svg picture-1.txt picture.txt reveal.svg ... .#. ..."
done

# A run can't tell that part of picture.txt came from there, so it keeps the whole.
for command in \
  'head -1 card/picture.txt | save -' \
  '{ read -r first; save -; } < card/picture.txt'; do
  rm -rf card && mkdir card && printf '#.#\n.#.\n' | tee mine.txt > card/picture.txt
  message=$(eval "$command" 2>&1 > /dev/null)
  if [ "$? $message" != "0 $kept" ] || ! cmp mine.txt card/picture-1.txt; then
    echo "$command: $message"
    exit 1
  fi
done

# Looking for a picture doesn't hang on a named pipe, and the library adds no line about a link.
expect_obstacle() {
  rm -rf card && mkdir card && $2 "card/$1"
  message=$(echo '.#' | timeout 20 "$PROGRAM" - card --save-picture 2>&1)
  if [ "$? $message, $(ls -A card)" != "2 $(refusal "$1" "$3"), $1" ]; then
    echo "$2 card/$1: $message"
    exit 1
  fi
}

for name in maze.svg reveal.svg picture.txt; do
  expect_obstacle "$name" mkfifo "it's a pipe, a socket or a device"
  expect_obstacle "$name" 'ln -s ../mine.txt' "it's a link"
  expect_obstacle "$name" mkdir "it's a folder"
done
