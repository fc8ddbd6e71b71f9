#!/bin/bash
# While nothing changes, a wait in $PROGRAM takes about as long on a large board as on a small one.
set -eu -o pipefail

status=0 office=online ann=online

cards() { seq "$1" | sed 's/^/c/' | paste -sd ' ' -; }

# Prints the milliseconds that the script on standard input takes, with these options. It's CPU
# time, so that other work on the machine hardly counts.
cpu_ms() {
  local TIMEFORMAT='%3U %3S'
  cat > script
  { time "$PROGRAM" run script "$@" > out 2>&3; } 3>&2 2> times || return
  awk '{ gsub(/[.,]/, ""); print $1 + $2 }' times
}

# The command $1 prints a script for a board of a given size, and $2 is the wait to add to it.
expect_size_not_to_matter() {
  local start=$1 wait=$2 small setup large
  shift 2
  small=$({ $start 1; echo "$wait"; } | cpu_ms "$@")
  setup=$($start 10000 | cpu_ms "$@")
  large=$({ $start 10000; echo "$wait"; } | cpu_ms "$@")

  # A look at every card each second makes a wait some 25 times as long. The margin is for noise.
  if ((large > 2 * setup + 4 * small + 200)); then
    echo "$start (office: $office, ann: $ann) $*:"
    echo "  $small ms for one card, and $large ms for 10,000, or $setup ms with no wait"
    status=1
  fi
}

synced_board() {
  printf 'devices office ann bob\noffice: add cards %s to unsorted\nsync\n' "$(cards "$1")"
}

expect_size_not_to_matter synced_board 'wait 30d'

# All that a device keeps is large here: its journal and shortenings, its columns, its live, fallen
# and deleted cards, and its lost moves. Then come $office and $ann, each a list of what that device
# does. An `add` gives it a key that's overgrown at --max-key 1, and that the others may not hear of.
worn_board() {
  echo 'devices office ann bob'
  seq $(($1 / 20)) | sed 's/.*/office: shorten/'
  seq $(($1 / 200 + 1)) | sed 's/.*/office: add column col&/'
  echo "office: add cards $(cards "$1") to col1"
  echo "office: add cards $(cards "$1" | tr c d) to col1"
  printf 'sync\nbob: offline\nbob: drag range c1 c%s to unsorted\n' "$1"
  echo "office: drag range c1 c$1 to col1"
  seq "$1" | sed 's/.*/office: delete card d&/'
  printf 'office: delete column col1\nbob: online\nsync\n'
  for device in office ann; do
    for step in ${!device}; do
      echo "$device: ${step/add/add card by-$device to unsorted}"
    done
  done
}

for office in online 'offline add' 'add crash' 'add restart'; do
  for ann in online 'offline add' 'add crash'; do
    expect_size_not_to_matter worn_board 'wait 5d' --max-key 1
  done
done

# The same goes for many short waits, with keys that are left long, on a poor network.
office=add ann='offline add'
expect_size_not_to_matter worn_board "$(seq 200000 | sed 's/.*/wait 2s/')" \
  --max-key 1000 --loss 90 --max-delay 10s

exit $status
