#!/bin/sh
# Runs many offline drops that miss shortenings through $PROGRAM, in an empty folder.
set -eu

# Ann drops 3,000 cards into one gap while she's offline, and the office shortens keys 20 times
# meanwhile. Each card has to land where she dropped it, and end up with a short key.
{
  echo 'devices office ann'
  echo 'office: add card first to unsorted'
  echo 'office: add card last to unsorted'
  echo 'sync'
  echo 'ann: offline'
  seq 3000 | sed 's/.*/ann: add card card& to unsorted after first/'
  seq 20 | sed 's/.*/office: shorten/'
  echo 'ann: restart'
  echo 'ann: online'
  echo 'sync'
} > script

"$PROGRAM" run script --loss 60 > out
{ echo first; seq 3000 -1 1 | sed 's/^/card/'; echo last; } > expected
grep -oE '\b(first|last|card[0-9]+)\b' out | diff expected -
grep -qx 'office, ann' out
grep -qx '  Keys: longest 3, mean 3.0, shortened 21 times' out
