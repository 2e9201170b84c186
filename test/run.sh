#!/bin/sh
# Tests the output and exit codes of the built program, $PROGRAM. It runs in an empty folder.
set -eu

# Runs a command, saves what it prints in the files out and err, and checks its exit code.
expect_exit() {
  expected_code=$1
  shift
  code=0
  "$@" > out 2> err || code=$?
  if [ "$code" != "$expected_code" ]; then
    echo "$*: expected exit code $expected_code, but got $code: $(cat err)"
    exit 1
  fi
}

expect_text() {
  grep -qF -- "$2" "$1" || { echo "expected '$2' in $1, but got: $(cat "$1")"; exit 1; }
}

printf '1,1,1\n1,-1,2147483647\n' > level.csv
expect_exit 0 "$PROGRAM" pack level.csv -o game.pack
expect_exit 0 "$PROGRAM" unpack game.pack -o back
cmp level.csv back/level.csv

expect_exit 0 "$PROGRAM" pack level.csv -o /dev/stdout
cmp game.pack out
"$PROGRAM" pack level.csv -o /dev/stdout 2> err | cmp game.pack -

expect_exit 1 "$PROGRAM" pack level.csv -o level.csv
expect_text err "isn't a pack"

# A level is saved over the old pack while `pack` is busy. Its input is more than a pipe holds, so
# it has begun to read by then.
cp game.pack late.csv
{ yes 1 | head -n 1000000; cp level.csv late.csv; } |
  expect_exit 1 "$PROGRAM" pack /dev/stdin -o late.csv
cmp level.csv late.csv

# The list may go to standard output, unless the pack does.
row=5,5,5,5,5,5,5,5,5,5,5,5
printf '%s\n' $row $row 5,5,5,5,5,5,5,9,5,5,5,5 $row $row $row > field.csv
expect_exit 0 "$PROGRAM" pack field.csv -o field.pack --exceptions /dev/stdout
printf 'level,x,y,tile,expected\nfield.csv,7,2,9,5\n' | cmp out -
expect_text err 'packed 72 cells into 28 bytes'
expect_exit 0 "$PROGRAM" pack level.csv -o /dev/null --exceptions /dev/stdout
"$PROGRAM" exceptions game.pack | cmp out -
expect_exit 2 "$PROGRAM" pack level.csv -o /dev/stdout --exceptions /dev/stdout
cmp game.pack out
"$PROGRAM" pack level.csv -o /dev/stdout --exceptions /dev/stdout 2> err | cmp game.pack -

# It's added to whatever a stream's file holds, but any other descriptor's file would be replaced.
echo 'a note' > log
"$PROGRAM" pack level.csv -o /dev/null --exceptions /dev/stdout >> log 2>&1
"$PROGRAM" pack level.csv -o /dev/null --exceptions /dev/stderr 2>> log
expect_exit 1 "$PROGRAM" pack level.csv -o /dev/null --exceptions /dev/fd/3 3>> log
expect_text log 'a note'
[ "$(grep -c '^level,x,y,tile,expected$' log)" = 2 ]

# A link doesn't lead the list over a level.
ln -s level.csv to_level
expect_exit 1 "$PROGRAM" pack level.csv -o game.pack --exceptions to_level
cmp level.csv back/level.csv

# Nor over the pack. The first time, the link leads nowhere until the pack is saved. The second
# time, it leads to the old pack, which mustn't be refused as if it were another one.
ln -s linked.pack to_pack
for _ in first second; do
  expect_exit 2 "$PROGRAM" pack level.csv -o linked.pack --exceptions to_pack
  cmp game.pack linked.pack
done

# A hard link would be left with the old pack, so it's refused before anything is saved.
ln linked.pack twin.pack
echo 5 > other.csv
expect_exit 1 "$PROGRAM" pack other.csv -o linked.pack --exceptions twin.pack
cmp game.pack linked.pack
cmp game.pack twin.pack

expect_exit 2 "$PROGRAM" pack level.csv -o kept.pack --exceptions nowhere/list.csv
expect_text err 'no such file or folder'
cmp game.pack kept.pack

expect_exit 2 "$PROGRAM" unpack missing -o back
expect_text err 'no such file or folder'

expect_exit 0 "$PROGRAM" --help
expect_text out usage
expect_text out 'exceptions PACK'
expect_exit 0 "$PROGRAM" pack --help
expect_text out '--exceptions FILE'
