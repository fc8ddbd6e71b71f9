#!/bin/sh
# Runs days that are large or harsh through $PROGRAM. Each has to end with one board on all devices.
set -eu

expect_one_board() {
  "$PROGRAM" random "$@" > out
  boards=$(grep -c '^  Keys: ' out)
  longest=$(sed -n 's/^  Keys: longest \([0-9]*\),.*/\1/p' out)
  repeated=$(sed '/^  Keys: /q' out | grep -oE '\bcard[0-9]+\b' | sort | uniq -d)
  if [ "$boards" != 1 ] || [ "$longest" -gt 8 ] || [ -n "$repeated" ]; then
    echo "random $*: $boards boards, longest key $longest, repeated cards: $repeated"
    exit 1
  fi
}

expect_one_board --cards 2000 --steps 10000 --devices 5
expect_one_board --devices 120 --steps 1000
expect_one_board --loss 99 --devices 5 --steps 2000
expect_one_board --max-delay 1h --steps 2000
expect_one_board --cards 2000 --steps 3000 --devices 5 --drags 50
expect_one_board --devices 120 --steps 500 --drags 100
expect_one_board --loss 99 --devices 5 --steps 2000 --drags 100
