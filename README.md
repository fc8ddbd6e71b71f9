# Cards dragged on two screens

This program shows how a team can share a task board on poor connections. Each device has its own copy
of the board, which people can change even while they're offline. The command runs several devices on a
simulated network with losses, delays and crashes, and prints the board that each one ends up with.

- A **drop** adds or moves one card, and a **drag** does that to several, which land side by side.
  Either way, each card makes a **move**.
- A card's **key** is a short text that sets its place, since a column is sorted by its cards' keys. A
  dropped card gets a key between its neighbors', so keys grow as the gaps fill up.
- A **shortening** gives every card a fresh, short key, and keeps their order. A move that was made
  under the old keys is translated, so it still lands where it was dropped.
- The **designated node** is the one device that shortens keys. It's the first in a script's list.
- A **lost move** is one that didn't stand, because someone who hadn't seen it moved the same card later
  or deleted it. The program lists those, so that nobody's work vanishes unnoticed.
- The **fallback column**, `unsorted`, is always there, and shows the cards of deleted columns.

## Running it
Build the program, and give it a script of what people do:

```sh
stet build
tmp/main run - <<'END'
devices office ann bob
office: add column todo
office: add column done
office: add card design to todo
office: add card build to todo
sync

ann: offline
ann: add card docs to todo after design
ann: move build to done
bob: move build to todo at top
sync
office: shorten
ann: online
sync
END
```

The script prints this report:

```
== At 7s: 36 packets sent, 4 lost, 0 crashes ==

office, ann, bob
  COLUMN    CARD    KEY   LENGTH
  todo      build   i          1
            design  q          1
            docs    q.r1       4
  done
  unsorted
  Keys: longest 4, mean 2.0, shortened 1 time
  Lost moves:
    build: ann's move to done at 4.001s lost to bob's move to todo at 4.002s
```

The three devices are listed together because they show exactly the same. Ann's `docs` is still after
`design`, though the office shortened keys while she was offline. Her move of `build` lost to Bob's,
which was later. If a screen has also heard that the card was deleted, such a line ends with its first
deletion, as in `(card deleted by ann at 5s)`, even one from before both moves.

You can also run a script from a file, or have the program make up a day of moves, outages and crashes:

```sh
tmp/main run examples/train.txt
tmp/main random --seed 7 --max-key 5
tmp/main random --devices 5 --cards 100 --steps 2000 --loss 50 --max-delay 3s
tmp/main random --drags 30 --brief    # 30% of moves and additions are drags
```

With `--brief`, either command shows just the order. The heading is `== Boards ==`, and each column
gets one line, such as `todo: build design docs`, in place of the table and its key lengths.

The same `--seed` gives the same run, and `--help` lists the options. The exit code is 1 for a
mistake in a script, and 2 for a wrong option or a script that can't be read. It's 101 if the output
can't be written, and 102 if memory runs out.

## Scripts
A script has one step on each line. Names are single words. A word that starts with `#` begins a
comment. Lines end in LF, CR LF or CR.

| Line | What it does |
|-|-|
| `devices office ann bob` | Comes first. The first device is the designated node. |
| `ann: add column todo`, `ann: delete column todo` | The fallback column can't be deleted. |
| `ann: add card docs to todo`, `ann: move docs to done` | May end in `at top`, `at bottom` (the default) or `after CARD`. |
| `ann: add cards a b c to todo` | Adds new cards, in the order given. A list ends at the first `to`. This and the next three are drags, and may end as a move does. |
| `ann: drag cards a b c to done` | Moves cards from any columns, in the order given. |
| `ann: drag range a c to done` | Moves `a`, `c` and all between them on her screen. `drag range a a` moves one card. |
| `ann: drag fallen review to done` | Moves all that her screen shows as from deleted column `review`. |
| `ann: delete card docs` | Deletes it for good. |
| `office: shorten` | Shortens keys now. That also happens by itself when a key is longer than `--max-key`. |
| `ann: clear lost moves` | Takes the lost moves that her screen lists off it for good, and off each other screen that hears of this. |
| `ann: offline`, `ann: online` | An offline device can still act. |
| `ann: crash`, `ann: restart` | A crashed device keeps only what it had saved. |
| `wait 2s` | Lets time pass. |
| `sync` | Waits until the devices that are running and online have the same changes. |
| `show` | Prints the boards, as the end of the script also does. |

## How it works
- **Changes** (src/journals.stet). A *change* is the record of one action, and a device's *journal* has
  all the changes that it has applied.
- **Keys** (src/sort_keys.stet, src/drops.stet). A dropped card's key ends in its device's number. So
  two devices that use one gap still leave room between them.
- **Shortening** (src/translation.stet). The designated node lists the keys that it sees, each with a
  fresh one. A key that isn't listed goes right after the listed one before it. Above, Ann put `docs`
  after `design` while she was offline, with the key `r1`. `design` became `q`, so `r1` became `q.r1`.
- **Drags** (src/drag_keys.stet, src/selections.stet). A drag is one change, with a move for each card.
  Their keys start with a *label* that no other change has, as in `n1f:g1`, `n1f:m1` and `n1f:s1`. Only a
  key with that label sorts between them, and it takes a screen that shows the drag to make one.
- **Merging** (src/boards.stet, src/replicas.stet). A move says how many shortenings its device had
  seen, and goes through all later ones. A change is applied only after all that its device had seen.
  src/outcomes.stet says what each action has to do, src/agreement.stet proves that devices agree, and
  src/loss_guarantees.stet proves that no move vanishes.
- **Clearing** (src/conflicts.stet). A clearing is a change that names the lost moves on its screen. A
  loss that its device hadn't heard of is still listed, and so is a move that loses later. So for a
  clean slate, sync every device first. A cleared move stays cleared even if it gets another winner,
  clearings that are made at once add up, and a teammate may clear your loss before you hear of it.
- **Gossip** (src/nodes.stet). A device saves its change and announces it once. Each second, it asks
  one peer for whatever it lacks.

## What large runs cost
A day with 10,000 cards, 5 devices and 50,000 steps takes about 40 seconds and 290 MB. In these
cases, twice the size takes four times as long, or more:

| Case | Why | Measured |
|-|-|-|
| A long day | Journals are kept for good, and each crash, restart and shortening copies one. | 1 s for 50,000 steps, 14 s for 200,000 |
| Many devices | Each keeps a count for every other. | 30 s and 550 MB for 4,000 |
| Many cards, added one by one | Each drop goes through the whole board. | 4 s for `random --cards 15000 --steps 0`, 21 s for 30,000 |
| Drags on a large board | They cause many shortenings, and each lists every card and is kept. | 100 s and 2.6 GB for `random --cards 10000 --devices 5 --steps 20000 --drags 30` |
| Many missed shortenings | A late key goes through each, and grows with each. | 13 s for 100 moves that missed 8,000 |
| An offline drag that missed shortenings | It pays for them once for each card. | 0.2 s for 10,000 cards that missed 100, 44 s if they missed 2,000 |
| Many drops in one gap while offline | Keys grow, and each drop compares them all. | 1 s for 3,000 drops, 24 s for 10,000 |
| Many clearings | Each goes through the whole journal, as a `show` does. | 0.3 s for 1,000 among 2,000 moves, 52 s for ten times both |

If it misses no shortening, a drag of 10,000 cards takes under 0.1 s, and one of a million takes about
3 s. But a drag's keys are often longer than the default `--max-key`, so a day with drags has many more
shortenings. With 2,000 cards, 5 devices and 10,000 steps, it takes 1 s without drags, and 10 s and
320 MB with `--drags 30`. A script in which a million moves lose and are cleared takes 15 s and 2.2 GB.

A wait costs something for each second of it, since each running device asks a peer for changes every
second. While nothing changes, the board's size doesn't matter, even if devices are offline or have
crashed. With 3 devices, `wait 30d` takes 0.6 s and `wait 365d` about 6 s, for one card or 10,000. With
30 devices, `wait 30d` takes 8 s.

## What's proved and what's only tested
The proofs are about one device, or two that have heard of the same changes, or one that has heard all
that another has. They don't cover the network, the simulation, reading scripts or printing the report,
and they don't rule out a panic or an endless loop. Generated tests compare every screen with a plain
model that has no keys, under right and wrong clocks, and others add losses, delays and crashes.

The numbers are those of the rules in NOTES.md. Each rule is proved as it's worded here, apart from
what's called tested or checked.

1. **Each card once.** A board shows each live card exactly once, in key order. A card only leaves by
   being deleted, and then never comes back.
2. **Shortening** changes no card's column or order, and only the designated node can do it. Each time
   that it looks, it shortens keys if one is overgrown, and not otherwise. Which keys count as overgrown,
   that it looks each second and that it leaves none are only tested.
3. **Late moves.** Two cards on my screen are in the same order on any device that has all of my
   screen's changes, unless one of them has been moved again or deleted.
4. **Deleted columns.** A card whose column was deleted is shown in the fallback column.
5. **Agreement.** Devices with the same changes show the same board and lost moves, in whatever order
   those came. That a device passes on what it's given, and that devices do catch up, is only tested.
6. **No move vanishes.** Each move that a device has is on its board, was replaced by someone who saw
   it, was cleared, or else is listed once as lost, with what beat it. A device saves each action before
   it sends it. That it restarts from its own disk, and that a winner hadn't seen the move that it beat,
   is only tested.
7. **Drops and drags** are refused just when the screen doesn't allow them. Otherwise their cards land
   at the spot, in order, and no other card moves. To land *right* after a card, they also need all keys
   to differ, which for two cards from one device on another's screen is only tested.
8. **A drag stays together.** Its cards keep their order, as in rule 3. That only someone who had seen
   it can come between them is only tested. That no card has its label yet is checked on every drag.
9. **All of a drag or none.** A device that shows one card where a drag put it has each of the others
   there too, unless that one has a later move or was deleted.
10. **Clearing** takes just the lost moves on its own screen, and changes no board.
11. **Cleared for good.** A device that has a clearing lists none of its moves, and it saves its own
    clearings. That this holds through a whole run with crashes is only tested.
12. **Deleted cards.** A lost move comes with its card's first deletion just when the card is gone.
    That the printed line names it, and that it's the first by the clocks, is only tested.

These are proved too:
- All devices rank a card's moves in one order, and unless the card is deleted, the highest stands.
  That it's the latest by the clocks, and how ties are settled, is only tested.
- A new key is only long if one in its own column is. It can grow later, with each shortening that
  hadn't seen it.

The order of columns, which fault a refusal names, made-up days and the cost of a quiet wait are only
tested. The program checks as it runs that every key is well formed, that no move comes before the
shortening that it was made under, and that a saved journal replays.
