# Cards dragged on two screens

Replicas of a task board merge card moves by fractional position keys. One designated node shortens
overgrown keys, without scrambling the moves of devices that were offline. The command runs several
devices on a simulated network with losses, delays and crashes, and prints each board, its key
lengths and the moves that lost to competing ones.

    stet build                                # writes tmp/main
    tmp/main run examples/train.txt           # follows a script, or standard input for -
    tmp/main random --seed 7 --max-key 5      # makes up a day of moves, outages and crashes
    tmp/main random --devices 5 --cards 100 --steps 2000 --loss 50 --max-delay 3s
    tmp/main random --drags 30 --brief        # 30% of moves and additions take several cards

The first of those runs ends with this. Devices that show exactly the same are listed together.

    office, ann, bob
      COLUMN    CARD    KEY   LENGTH
      todo      test    f          1
                design  k          1
                docs    k.r1       4
                ship    u          1
      done
      unsorted  build   k.n1       4  from deleted column review
      Keys: longest 4, mean 2.2, shortened 1 time
      Lost moves:
        test: ann's move to done at 4.002s lost to bob's move to todo at 4.003s

If a move lost to another move, and the screen has heard that its card was deleted, the line ends with
the card's first deletion, as in `(card deleted by ann at 5s)`, even one from before both moves.

With `--brief`, either command shows just the order. The heading is `== Boards ==`, and each column
gets one line, such as `todo: test design docs ship`, in place of the table and its key lengths.

The same `--seed` gives the same run, and `--help` lists the options. The exit code is 1 for a
mistake in a script, and 2 for a wrong option or a script that can't be read. It's 101 if the output
can't be written, and 102 if memory runs out.

## Scripts
Names are single words. A word that starts with `#` begins a comment. Lines end in LF, CR LF or CR.

| Line | What it does |
|-|-|
| `devices office ann bob` | Comes first. The first device is the designated node. |
| `ann: add column todo`, `ann: delete column todo` | The fallback column, `unsorted`, is always there. |
| `ann: add card docs to todo`, `ann: move docs to done` | May end in `at top`, `at bottom` (the default) or `after CARD`. |
| `ann: add cards a b c to todo` | Adds new cards, in the order given. A list ends at the first `to`. This and the next three are *drags*, and may end as a move does. |
| `ann: drag cards a b c to done` | Moves cards from any columns, in the order given. |
| `ann: drag range a c to done` | Moves `a`, `c` and all between them on her screen. `drag range a a` moves one card. |
| `ann: drag fallen review to done` | Moves all that her screen shows as from deleted column `review`. |
| `ann: delete card docs` | Deletes it for good. |
| `office: shorten` | Shortens keys now. That also happens by itself when a key is longer than `--max-key`. |
| `ann: clear lost moves` | Takes the lost moves that her screen lists off it for good, and off each other screen that hears of this. |
| `ann: offline`, `ann: online` | An offline device can still act. |
| `ann: crash`, `ann: restart` | A crashed device keeps only what it had saved. |
| `wait 2s` | Lets time pass. |
| `sync` | Waits until the devices that are running and online have the same changes. |
| `show` | Prints the boards, as the end of the script also does. |

## How it works
- **Keys** (src/sort_keys.stet, src/drops.stet). A dropped card gets a key between its neighbors',
  which ends in its device's number. So two devices that use one gap still leave room between them.
- **Shortening** (src/translation.stet). The designated node lists the keys that it sees, each with a
  fresh one. A key that isn't listed goes right after the listed one before it. Above, Ann put `docs`
  after `design` while she was offline, with the key `r1`. `design` became `k`, so `r1` became `k.r1`.
- **Drags** (src/drag_keys.stet, src/selections.stet). A drag is one change, with a move for each card.
  Their keys start with a label that no other change has, as in `n1f:g1`, `n1f:m1` and `n1f:s1`. Only a
  key with that label sorts between them, and it takes a screen that shows the drag to make one.
- **Merging** (src/boards.stet, src/replicas.stet). A move says how many shortenings its device had
  seen, and goes through all later ones. A change is applied only after all that its device had seen.
  src/agreement.stet says what board a journal has to make, and proves that devices agree.
- **Clearing** (src/conflicts.stet). A clearing is a change that names the lost moves on its screen. A
  loss that its device hadn't heard of is still listed, and so is a move that loses later. So for a
  clean slate, sync every device first. A cleared move stays cleared even if it gets another winner,
  clearings that are made at once add up, and a teammate may clear your loss before you hear of it.
- **Gossip** (src/nodes.stet). A node saves its change and announces it once. Each second, it asks
  one peer for whatever it lacks.

## What large runs cost
A day with 10,000 cards, 5 devices and 50,000 steps takes about 40 seconds and 290 MB. In these
cases, twice the size takes four times as long, or more:

| Case | Why | Measured |
|-|-|-|
| A long day | Journals are kept for good, and each crash, restart and shortening copies one. | 1 s for 50,000 steps, 14 s for 200,000 |
| Many devices | Each keeps a count for every other. | 30 s and 550 MB for 4,000 |
| Many cards, added one by one | Each drop goes through the whole board. | 4 s for `random --cards 15000 --steps 0`, 21 s for 30,000 |
| Drags on a large board | They cause many shortenings, and each lists every card and is kept. | 100 s and 2.6 GB for `random --cards 10000 --devices 5 --steps 20000 --drags 30` |
| Many missed shortenings | A late key goes through each, and grows with each. | 13 s for 100 moves that missed 8,000 |
| An offline drag that missed shortenings | It pays for them once for each card. | 0.2 s for 10,000 cards that missed 100, 44 s if they missed 2,000 |
| Many drops in one gap while offline | Keys grow, and each drop compares them all. | 1 s for 3,000 drops, 24 s for 10,000 |
| Many clearings | Each goes through the whole journal, as a `show` does. | 0.3 s for 1,000 among 2,000 moves, 52 s for ten times both |

If it misses no shortening, a drag of 10,000 cards takes under 0.1 s, and one of a million takes about
3 s. But a drag's keys are often longer than the default `--max-key`, so a day with drags has many more
shortenings. With 2,000 cards, 5 devices and 10,000 steps, it takes 1 s without drags, and 10 s and
320 MB with `--drags 30`. A script in which a million moves lose and are cleared takes 15 s and 2.2 GB.

A wait costs something for each second of it, since each running device asks a peer for changes every
second. While nothing changes, the board's size doesn't matter, even if devices are offline or have
crashed. With 3 devices, `wait 30d` takes 0.6 s and `wait 365d` about 6 s, for one card or 10,000. With
30 devices, `wait 30d` takes 8 s.

## What's proved
The proofs are about one device, or two that have heard of the changes named below. They stop short of
the network, the simulation, reading scripts and the printed report. They don't rule out a panic or a
loop that never ends.

The numbers are those of the rules in NOTES.md. A *change* is the record of one action, and a device's
*journal* has all the changes that it has applied.

- **Each card once (1, 4).** A board shows each of its live cards exactly once, in key order. A card
  whose column was deleted is in the fallback column. A card leaves the board only by being deleted,
  and then never comes back.
- **Shortening (2)** keeps the order of any two keys, even ones that the designated node never saw. It
  adds or removes no card, and moves none to another column. The designated node can always do it, and
  no other can. At each of its looks, it shortens keys just when one is overgrown, though it skips the
  search if nothing has changed. Which keys count as overgrown, that it looks each second, and that it
  leaves none overgrown, is only tested.
- **Drops (7).** A card that's on the screen, or has a new name, can be dropped at any spot on it. It
  lands there, whatever the clocks say, and no other card moves.
- **Drags (7).** A drag is refused in just the cases that NOTES.md lists, and then changes nothing.
  Otherwise it takes just the cards that were asked for. They land at the spot, side by side and in
  order, whatever the clocks say, and no other card moves. That no card of another column has a key
  among theirs is checked on every drag.
- **Room between cards (7).** A dropped card never gets a key that its screen already has. Two cards
  that different devices dropped never have the same key, whichever shortenings each had seen. That two
  from one device never do on another's screen is only tested. A drop or a drag needs both of those to
  land *right* after a card, since nothing fits between equal keys.
- **Late moves (3).** A move is translated by every shortening that its device hadn't seen. Two cards
  on my screen are in the same order on any device that has all of my screen's changes, unless one of
  the two has been moved again or deleted.
- **Together (8).** A drag's cards stay in order, as under Late moves. That only someone who had seen
  the drag can come between them is only tested, but these steps towards it are proved:
  - Their keys start with a label that no other change has, and only a key with that label sorts
    between them.
  - Another drop or drag only gets that label from a card on its own screen.
  - A shortening that hasn't seen the label gives those keys a new one, which is still theirs alone.
- **All or none (9).** A device that shows one card where a drag put it has each of the others there
  too, unless that one has a later move or was deleted.
- **Other actions.** Any card or column on the screen can be deleted, except the fallback, and a column
  with a new name can be added.
- **Agreement (5).** Two devices that have applied the same changes show the same board and list the
  same lost moves, in whatever order the changes came. No change is applied twice.
- **Which move wins.** Each change is stamped with its device and that device's time, or the time of a
  move that it replaces if that's later. A card that nobody deleted is where its move with the greatest
  stamp put it. That this means the latest by the clocks, and how ties are settled, is only tested.
- **No move vanishes (6).** Each move that a device has applied is on its board, was replaced by
  someone whose screen showed it, was cleared, or else is in its list of lost moves. That list has no
  other move, and none twice. Each is listed against its card's next move, or its first deletion if
  there's none. A drag counts as a move for each card, and those that lost are listed in its order.
- **Deleted cards (12).** Each move in that list comes with its card's first deletion in the journal, if
  there is one. So it has a deletion just when its card isn't on the board. That the printed line names
  that deletion, and that the first by the stamps is the first by the clocks, is only tested.
- **Clearing (6, 10, 11).** A running device can always clear. That takes just the moves that its own
  screen lists, and leaves its list empty. Neither making a clearing nor receiving one changes the
  board. While a device has a clearing, it lists none of those moves, whatever else it hears. Its own
  clearings survive a crash, but one that it has just heard of may be lost until it hears again.
- **Crashes (6, 11).** When a device takes an action, it saves its whole journal before it has anything
  to send. What's saved stays saved, and a restart gets that journal back.
- **Exchanging changes.** Each device counts the changes that it has from every device. It applies a
  new one exactly when, by those counts, it has all that the change's maker had. Given a peer's counts,
  it finds just the changes that go beyond them. That devices do catch up is only tested.
- **Key lengths.** When a key is chosen, it's only long if one in its own column is. It can grow
  afterwards, with each shortening that hadn't seen it. When chosen, it's longer than the column's
  longest by at most:
  - for a drop, a letter and the device's number, and as much again each time the board's cards double
  - for a drag, two characters, the change's number, the card's position and the device's number twice

## What's only tested
Generated runs compare every screen with a plain model that has no keys. They have clocks that are
right, stopped, jumping or skewed, device numbers of up to three digits, and fresh keys of one or two
letters, with drags, with clearings and without. Other runs add losses, delays and crashes. They and
the examples check:
- that devices catch up, and that equal counts of changes mean the same changes, even after crashes
- that a device passes on the actions and changes that it's given, and restarts from its own disk
- that the greater stamp is the later move by the clocks, and how ties are settled
- that what a move lost to was made without seeing it
- that two cards that one device dropped never have the same key on another's screen
- that only someone who had seen a drag comes between its cards, on any screen of a whole run
- that over a whole run with crashes, no move comes back to the device that cleared it
- that a crashed device can't act, and that a clearing takes 1 ms
- that `--drags` makes its share of drags, and which fault a refusal names
- that no overgrown key is left, and that columns are shown from the oldest to the newest
- that a quiet wait takes about as long with 10,000 cards as with one, by timing the built program
- reading scripts, and printing the report

Checked at run time: that every key is well formed, that a move never comes before the shortening
that it names, that a saved journal replays, and on every drag, that no card on the screen already has
its label.
