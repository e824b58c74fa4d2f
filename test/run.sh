#!/bin/sh
# Plays the built program, $PROGRAM, in an empty folder.
set -eu

"$PROGRAM" --help | grep -q usage

# At each level, the lanes that one run gives away win in another.
for level in distracted attentive retired; do
  echo spoiler | "$PROGRAM" --level $level --seed 4294967295 > out
  sed -n 's/^From the start, these lanes win: //p' out | tr ' ' '\n' > lanes
  "$PROGRAM" --level $level --seed 4294967295 < lanes > out
  grep -q 'You win' out
  grep -q '1 LEMON  *NOT SCANNED' out
done

# A huge line, bytes that aren't text and a great many mistakes don't cost a turn.
{
  head -c 20000000 /dev/zero | tr '\0' 7
  printf '\n\377\376\n'
  yes lemon | head -n 50000
  printf '2\r\n'
} | "$PROGRAM" > out
[ "$(grep -c 'Unexpected item' out)" = 50002 ]
grep -q '^8:30  You join lane 2' out
