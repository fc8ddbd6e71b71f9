#!/bin/bash
# While nothing changes, a wait in $PROGRAM takes about as long on a large board as on a small one.
set -eu -o pipefail

status=0

cards() { seq "$1" | sed 's/^/c/' | paste -sd ' ' -; }

# Prints the milliseconds that the script on standard input takes, with these options. It's CPU
# time, so that other work on the machine hardly counts.
cpu_ms() {
  local TIMEFORMAT='%3U %3S'
  cat > script
  { time "$PROGRAM" run script "$@" > out 2>&3; } 3>&2 2> times || return
  awk '{ gsub(/[.,]/, ""); print $1 + $2 }' times
}

# Usage: expect_size_not_to_matter WAIT OPTIONS BOARD [ARGUMENT...]
# `BOARD SIZE ARGUMENT...` prints a script that sets up a board, and WAIT has the lines to add to it.
expect_size_not_to_matter() {
  local wait=$1 options=$2 board=$3 small setup large
  shift 3
  small=$({ $board 1 "$@"; echo "$wait"; } | cpu_ms $options)
  setup=$($board 10000 "$@" | cpu_ms $options)
  large=$({ $board 10000 "$@"; echo "$wait"; } | cpu_ms $options)

  # A look at every card each second makes a wait some 25 times as long. The margin is for noise.
  if ((large > 2 * setup + 4 * small + 200)); then
    echo "$board $* $options:"
    echo "  $small ms for one card, and $large ms for 10,000, or $setup ms with no wait"
    status=1
  fi
}

synced_board() {
  printf 'devices office ann bob\noffice: add cards %s to unsorted\nsync\n' "$(cards "$1")"
}

expect_size_not_to_matter 'wait 30d' '' synced_board

# Each of these prints what the device $1 does just before the wait. The card that it adds has a key
# that's overgrown at --max-key 1, and the others may not hear of it.
stays_online() { echo "$1: online"; }
adds_card() { echo "$1: add card by-$1 to unsorted"; }
adds_offline() { echo "$1: offline"; adds_card "$1"; }
adds_and_crashes() { adds_card "$1"; echo "$1: crash"; }
adds_and_restarts() { adds_card "$1"; echo "$1: restart"; }

# All that a device keeps is large here: its journal and shortenings, its columns, its live, fallen
# and deleted cards, and its lost moves. Then the office and Ann each do one of the things above.
worn_board() {
  local size=$1 office_does=$2 ann_does=$3
  echo 'devices office ann bob'
  seq $((size / 20)) | sed 's/.*/office: shorten/'
  seq $((size / 200 + 1)) | sed 's/.*/office: add column col&/'
  echo "office: add cards $(cards "$size") to col1"
  echo "office: add cards $(cards "$size" | tr c d) to col1"
  printf 'sync\nbob: offline\nbob: drag range c1 c%s to unsorted\n' "$size"
  echo "office: drag range c1 c$size to col1"
  seq "$size" | sed 's/.*/office: delete card d&/'
  printf 'office: delete column col1\nbob: online\nsync\n'
  $office_does office
  $ann_does ann
}

for office in stays_online adds_offline adds_and_crashes adds_and_restarts; do
  for ann in stays_online adds_offline adds_and_crashes; do
    expect_size_not_to_matter 'wait 5d' '--max-key 1' worn_board "$office" "$ann"
  done
done

# The same goes for many short waits, with keys that are left long, on a poor network.
short_waits=$(seq 200000 | sed 's/.*/wait 2s/')
expect_size_not_to_matter "$short_waits" '--max-key 1000 --loss 90 --max-delay 10s' \
  worn_board adds_card adds_offline

exit $status
