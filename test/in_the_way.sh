#!/bin/bash
# Runs the built program, $PROGRAM, from a real shell, with something in the way of a file to be
# saved. No picture is lost, however it's handed over, and a pipe, a link or a folder is refused.
set -u
export LC_ALL=C  # for the order of a listing

# Sets up a new card/ and runs a command. Its exit code, its message and the names in card/ have to
# be as expected, and the last argument has to succeed afterward.
check() {
  local setup=$1 command=$2 expected=$3 afterward=$4 message outcome
  rm -rf card && mkdir card && eval "$setup" || exit 1
  message=$(eval "$command" 2>&1 > preview.txt)
  outcome="$? $message [$(echo $(ls -A card))]"
  if [ "$outcome" != "$expected" ] || ! eval "$afterward"; then
    printf '%s\n' "after:    $setup" "command:  $command" "outcome:  $outcome" \
      "expected: $expected, and $afterward"
    exit 1
  fi
}

refusal() {
  echo "2 picture-maze: \"card/$1\" is in the way: $2. Move it, or name another folder. [$1]"
}

# These two put a copy of mine.txt in card/.
expect_picture_refused() {
  local name=$1 command=$2
  check "cp mine.txt card/$name" "$command" \
    "$(refusal "$name" 'saving there would overwrite the picture')" \
    "[ ! -s preview.txt ] && cmp mine.txt card/$name"
}

expect_picture_kept() {
  local command=$1 new_rows=$2
  local note='picture-maze: the earlier picture.txt is kept as "card/picture-1.txt"'
  check 'cp mine.txt card/picture.txt' "$command" \
    "0 $note [maze.svg picture-1.txt picture.txt reveal.svg]" \
    "cmp mine.txt card/picture-1.txt && printf '%s\n' $new_rows | cmp - card/picture.txt"
}

# Looking for a picture doesn't hang on a named pipe, and the library adds no line about a link.
expect_obstacle_refused() {
  local name=$1 maker=$2 why=$3
  check "$maker card/$name" 'echo ".#" | timeout 20 "$PROGRAM" - card --save-picture' \
    "$(refusal "$name" "$why")" '[ ! -s preview.txt ]'
}

save() { "$PROGRAM" "$1" card --margin 1 --save-picture; }

echo '.#' > mine.txt
ln -s card/picture.txt link.txt

# A drawing's file that holds a picture is never replaced.
for name in maze.svg reveal.svg; do
  for command in \
    '"$PROGRAM" "card/$name" card' \
    '"$PROGRAM" - card < "card/$name"' \
    'cat "card/$name" | "$PROGRAM" - card' \
    'tr "#" X < "card/$name" | "$PROGRAM" - card' \
    '"$PROGRAM" <(cat "card/$name") card'; do
    expect_picture_refused "$name" "$command"
  done
done

# --save-picture doesn't replace the picture.txt that it's given, but keeps and replaces a copy.
for command in \
  'save card/picture.txt' \
  'save "$PWD/card/picture.txt"' \
  'save link.txt' \
  'save - < card/picture.txt' \
  'save /dev/stdin < card/picture.txt' \
  'cat card/picture.txt | save -' \
  'cat card/picture.txt | save /dev/stdin' \
  'save <(cat card/picture.txt)'; do
  expect_picture_refused picture.txt "$command"
done

for command in 'save mine.txt' 'save - < mine.txt' 'echo X | save -' 'save <(echo X)'; do
  expect_picture_kept "$command" '... .#. ...'
done

# A run can't tell that part of picture.txt came from there, so it keeps the whole.
printf '#.#\n.#.\n' > mine.txt
expect_picture_kept 'head -1 card/picture.txt | save -' '..... .#.#. .....'
expect_picture_kept '{ read -r first; save -; } < card/picture.txt' '... .#. ...'

for name in maze.svg reveal.svg picture.txt; do
  expect_obstacle_refused "$name" mkfifo "it's a pipe, a socket or a device"
  expect_obstacle_refused "$name" 'ln -s ../mine.txt' "it's a link"
  expect_obstacle_refused "$name" mkdir "it's a folder"
done
