# Reviews

The owner has since decided all eleven points below. The report's silence in 3 and the slow wait in 5
are fixed, README.md lists the costs in 7 and 8, and the rest stay as they are.

## 2027-01-07, at 687f7d3: no bug found

### Tried, on the built program
- 1,000 generated scripts of about 150 steps, against a model written for this review and not committed.
  They had 2 to 13 devices, partial syncs, crashes, shortenings, deletions, reused names, all four
  drags and clearings, at up to 60% loss. After each step it checked the screens: each card once and in
  its column, drops at their spots, no two cards ever swapping, nobody coming between a drag unseen,
  no shared key, and the exact list of lost moves.
- The 16 given cases, and 300 random days with up to 99% loss, which all ended on one board.
- Odd text: a byte order mark, UTF-16, emoji, Persian and Japanese names, and a card named `to`. A
  script cut at every byte, given twice, or read through a link. A folder, a full disk, and the
  program piped into itself. Extreme waits, delays, seeds and key limits.
- Large runs: a drag of a million cards, 100,000 losses cleared at once, 3,000 nested drags, 300
  devices at 99% loss, and the slow cases in README.md, apart from its 4,000 devices.

### For the owner to decide
The first four follow NOTES.md. Their scripts start with these lines, where `;` stands for a new line:
`devices office ann bob; office: add column todo; office: add column done; office: add cards a b to todo; sync`

1. **A clearing leaves a loss that other screens already list, if its own device hasn't heard of it.**
   This is NOTES.md's open question. The ticket asks for a line under the whole team's day.
   `office: offline; ann: offline; ann: move a to done; bob: move a to todo; ann: online; sync; show;
   office: clear lost moves; office: online; sync`. Ann and Bob list her loss before the clearing, and
   all three list it afterwards.
2. **A move can be cleared before its maker hears that it lost.**
   `ann: offline; bob: offline; ann: move a to done; bob: move a to todo; ann: online; sync;
   ann: offline; bob: online; sync; bob: clear lost moves; ann: online; sync`. On Ann's screen, `a` goes
   back to todo, with `Lost moves: none` before and after.
3. **Deleting my own new card also deletes a teammate's that has the same name, and the report doesn't
   mention a deletion.** `ann: offline; bob: add card notes to todo; ann: add card notes to done;
   ann: delete card notes; ann: online; sync`. `notes` is gone for good, but the report says
   `notes: bob's move to todo at 3s lost to ann's move to done at 3.001s`, so Bob would look for it in done.
4. **Cards that two offline devices add one by one get interleaved.** `ann: offline; bob: offline;
   ann: add card a1 to done; ann: add card a2 to done; bob: add card b1 to done; bob: add card b2 to done;
   ann: online; bob: online; sync` gives `a1 b1 a2 b2`. `add cards` avoids that.
5. **A long `wait` is slow on a large board, even if nothing happens.** README.md's costs leave this
   out. With three devices in sync, `wait 365d` takes 9 s with one card and 254 s with 10,000. I didn't
   count it as a bug, since it takes both extremes: a month with 1,000 cards takes 3 s.
6. **Some other large runs take tens of seconds.** `random --cards 200 --devices 8 --steps 50000
   --drags 30` takes 44 s and 800 MB. 3,000 offline drags, each into the middle of the last, take 23 s.
   As README.md warns, so do 10,000 clearings (30 s), 10,000 offline drops in one gap (17 s), and 100
   moves that missed 8,000 shortenings (12 s).

## 2027-01-07, at 134a310: no bug found

A second review of the same code, which looked where the first didn't. Its six points are still open.

### Tried, on the built program
- The tickets' promise that seeds print as before. 400 random days without drags matched the build
  from before drags (ffdd76d), byte for byte, and 400 with drags matched the one from before clearing
  (4971156).
- 600 generated scripts of 140 steps, with changes caught in flight: waits from 0s to 30s, delays of
  up to 40s, up to 112 devices, and `--max-key` from 1 to 30. After each step, a checker that isn't
  committed read the full report: key order, lengths and means, the marks on fallen cards, and the
  clock. It also checked that an offline device hears nothing, that a restart keeps what was saved,
  that `sync` leaves no overgrown key, and the order of the columns and each card's column at the end.
- 18,000 of those scripts with words added, dropped or replaced, and each kind of line ending. Each
  one ran, or got a one-line message with a line number.
- Drags with two faults, names with invisible characters, times from 1us to 40d, malformed options,
  closed input and output, a file name that isn't UTF-8, and a script of 300 MB.
- Large runs in which two costs meet, such as drags with 99% loss, with delays of an hour, or with 100
  devices, and a board of 3,000 columns. They took at most 17 s, apart from those in 7 and 8.

### For the owner to decide
As above, `;` stands for a new line. The times are from four runs at once, on four cores.

7. **One large drag takes a minute or more if it has missed thousands of shortenings.**
   `devices office ann; office: add card a to unsorted; sync; ann: offline;
   ann: add cards c1 … c10000 to unsorted`, then `office: shorten` 2,000 times, and `ann: online; sync`
   takes 64 s. With 1,000 cards and 8,000 shortenings, it takes 101 s. NOTES.md says that a drag of
   10,000 takes a second or so. I didn't count it as a bug, since the ticket for drags accepts
   README.md's cost of missed shortenings. But that was measured for 100 moves, and a drag pays it for
   each card.
8. **Very large boards take minutes.** `random --cards 10000 --devices 5 --steps 20000 --drags 30` takes
   129 s and 2.6 GB. README.md warns of drags, but only measures 2,000 cards. `random --cards 100000
   --steps 0` takes 6 minutes just to add its cards, against 29 s for 30,000, and README.md's table has
   no row for many cards. I didn't count these as bugs, since they're far beyond a team's board.
9. **In the fallback, a drag can be split by a card that nobody dropped among its cards.**
   `devices ann; ann: add column x; ann: add column y; ann: add cards a b c to x; ann: shorten;
   ann: add card z to y; ann: delete column x; ann: delete column y` gives `unsorted: a b z c`. Rule 8
   allows that, since Ann had seen the drag when she put `z` in the other column.
10. **A new card disappears if its name was deleted on a screen that its device hadn't heard from,**
    however long before. `devices office ann; ann: offline; office: add card notes to unsorted;
    office: delete card notes; wait 1d; ann: add card notes to unsorted; ann: online; sync`. This follows
    NOTES.md, and unlike in 3, the report names the deletion. But Ann can't add `notes` again.
11. **Two people who make the same move get a lost move.** After the first review's opening lines,
    `ann: offline; ann: move a to done; bob: move a to done; ann: online; sync` lists `ann's move to done`
    as lost to `bob's move to done`, though `a` is just where she put it. This follows NOTES.md, and adds
    to the list that a team has to go through.
