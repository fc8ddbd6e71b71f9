#!/bin/bash
# While nothing changes, a wait in $PROGRAM takes about as long on a large board as on a small one.
set -eu -o pipefail

cards() { seq "$1" | sed 's/^/c/' | paste -sd ' ' -; }

# Prints the milliseconds that the script on standard input takes, with these options. It's CPU
# time, so that other work on the machine hardly counts.
cpu_ms() {
  local TIMEFORMAT='%3U %3S'
  cat > script
  { time "$PROGRAM" run script "$@" > out 2>&3; } 3>&2 2> times || return
  awk '{ gsub(/[.,]/, ""); print $1 + $2 }' times
}

# The command $1 prints a script for a board of a given size, and $2 is the wait to add to it.
expect_size_not_to_matter() {
  local start=$1 wait=$2 small setup large
  shift 2
  small=$({ $start 1; echo "$wait"; } | cpu_ms "$@")
  setup=$($start 10000 | cpu_ms "$@")
  large=$({ $start 10000; echo "$wait"; } | cpu_ms "$@")

  # A look at every card each second makes a wait some 25 times as long. The margin is for noise.
  if ((large > 2 * setup + 4 * small + 200)); then
    echo "$start $*: $small ms for one card, and $large ms for 10,000, or $setup ms with no wait"
    exit 1
  fi
}

synced_board() {
  printf 'devices office ann bob\noffice: add cards %s to unsorted\nsync\n' "$(cards "$1")"
}

expect_size_not_to_matter synced_board 'wait 30d'
