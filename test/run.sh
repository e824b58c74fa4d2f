#!/bin/sh
# Plays the built program, $PROGRAM, in an empty folder.
set -eu

"$PROGRAM" --help | grep -q usage

# At each level, the lanes that one run gives away win in another.
for level in distracted attentive retired; do
  echo spoiler | "$PROGRAM" --level $level --seed 4294967295 > out
  sed -n 's/^From the start, these lanes win: //p' out | tr ' ' '\n' > lanes
  "$PROGRAM" --level $level --seed 4294967295 < lanes > out
  grep -q 'You win' out
  grep -q '1 LEMON  *NOT SCANNED' out
done

# A huge line, bytes that aren't text and a great many mistakes don't cost a turn.
{
  head -c 20000000 /dev/zero | tr '\0' 7
  printf '\n\377\376\n'
  yes lemon | head -n 50000
  printf '2\r\n'
} | "$PROGRAM" > out
[ "$(grep -c 'Unexpected item' out)" = 50002 ]
grep -q '^8:30  You join lane 2' out

# A huge list of moves is refused at its first bad one.
status=0
"$PROGRAM" --seed 1 --moves "313543423$(head -c 100000 /dev/zero | tr '\0' 2)" > out 2> error ||
  status=$?
[ $status = 2 ]
[ ! -s out ]
grep -q 'move 10 ' error

# This was the slowest of 4,000 careless games: a long search for the deal, and then a search of
# every turn for the last win. It takes about a second. The limit leaves room for a busy machine.
timeout 10 "$PROGRAM" --level retired --seed 40 --moves 4243545435 > out
grep -q '^The last win in sight was at 8:30' out
timeout 10 "$PROGRAM" --level retired --seed 40 --moves 4243545435 --tiebreak > out
grep -q '^The last win in sight was at 8:30' out
