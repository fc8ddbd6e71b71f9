#!/bin/sh
# Runs large drags through $PROGRAM, in an empty folder.
set -eu

cards() { seq "$2" | sed "s/^/$1/" | paste -sd ' ' -; }

# On a new board, 1,000 cards get keys of at most 20 characters.
printf 'devices ann\nann: add cards %s to unsorted\n' "$(cards a 1000)" | "$PROGRAM" run - > out
[ "$(sed -n 's/^  Keys: longest \([0-9]*\),.*, shortened 0 times$/\1/p' out)" -le 20 ]

# Each kind of drag takes 10,000 cards. Ann's and Bob's lists share a gap and miss two shortenings,
# and then every move of Ann's range loses to Bob's.
cat > script <<END
devices office ann bob
office: add column todo
office: add column review
office: add column done
sync
ann: offline
bob: offline
ann: add cards $(cards a 10000) to review
bob: add cards $(cards b 10000) to review
office: shorten
office: shorten
office: delete column review
ann: restart
ann: online
bob: online
sync
office: drag fallen review to todo
sync
ann: offline
ann: drag range b1 b10000 to todo at top
bob: drag cards $(cards b 10000) to done
ann: online
sync
END

timeout 30 "$PROGRAM" run script --brief --loss 50 > out
cat > expected <<END
== Boards ==

office, ann, bob
  todo: $(cards a 10000)
  done: $(cards b 10000)
  unsorted:
  Lost moves:
$(seq 10000 | sed "s/.*/    b&: ann's move to todo lost to bob's move to done/")
END

sed 's/ at [^ ]*//g' out | cmp expected -

# One clearing takes all 10,000 losses, and the full report's cards and keys stay as they were.
timeout 30 "$PROGRAM" run script --loss 50 > out
{ sed '1d; /^  Lost moves:/,$d' out; echo '  Lost moves: none'; } > expected
printf 'ann: clear lost moves\nann: restart\nsync\n' >> script
timeout 30 "$PROGRAM" run script --loss 50 > out
sed 1d out | cmp expected -
