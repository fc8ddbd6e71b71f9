# Reviews

## 2027-01-07, at 687f7d3: no bug found

### Tried, on the built program
- 1,000 generated scripts of about 150 steps, against a model written for this review and not committed.
  They had 2 to 13 devices, partial syncs, crashes, shortenings, deletions, reused names, all four
  drags and clearings, at up to 60% loss. After each step it checked the screens: each card once and in
  its column, drops at their spots, no two cards ever swapping, nobody coming between a drag unseen,
  no shared key, and the exact list of lost moves.
- The 16 given cases, and 300 random days with up to 99% loss, which all ended on one board.
- Odd text: a byte order mark, UTF-16, emoji, Persian and Japanese names, and a card named `to`. A
  script cut at every byte, given twice, or read through a link. A folder, a full disk, and the
  program piped into itself. Extreme waits, delays, seeds and key limits.
- Large runs: a drag of a million cards, 100,000 losses cleared at once, 3,000 nested drags, 300
  devices at 99% loss, and the slow cases in README.md, apart from its 4,000 devices.

### For the owner to decide
The first four follow NOTES.md. Their scripts start with these lines, where `;` stands for a new line:
`devices office ann bob; office: add column todo; office: add column done; office: add cards a b to todo; sync`

1. **A clearing leaves a loss that other screens already list, if its own device hasn't heard of it.**
   This is NOTES.md's open question. The ticket asks for a line under the whole team's day.
   `office: offline; ann: offline; ann: move a to done; bob: move a to todo; ann: online; sync; show;
   office: clear lost moves; office: online; sync`. Ann and Bob list her loss before the clearing, and
   all three list it afterwards.
2. **A move can be cleared before its maker hears that it lost.**
   `ann: offline; bob: offline; ann: move a to done; bob: move a to todo; ann: online; sync;
   ann: offline; bob: online; sync; bob: clear lost moves; ann: online; sync`. On Ann's screen, `a` goes
   back to todo, with `Lost moves: none` before and after.
3. **Deleting my own new card also deletes a teammate's that has the same name, and the report doesn't
   mention a deletion.** `ann: offline; bob: add card notes to todo; ann: add card notes to done;
   ann: delete card notes; ann: online; sync`. `notes` is gone for good, but the report says
   `notes: bob's move to todo at 3s lost to ann's move to done at 3.001s`, so Bob would look for it in done.
4. **Cards that two offline devices add one by one get interleaved.** `ann: offline; bob: offline;
   ann: add card a1 to done; ann: add card a2 to done; bob: add card b1 to done; bob: add card b2 to done;
   ann: online; bob: online; sync` gives `a1 b1 a2 b2`. `add cards` avoids that.
5. **A long `wait` is slow on a large board, even if nothing happens.** README.md's costs leave this
   out. With three devices in sync, `wait 365d` takes 9 s with one card and 254 s with 10,000. I didn't
   count it as a bug, since it takes both extremes: a month with 1,000 cards takes 3 s.
6. **Some other large runs take tens of seconds.** `random --cards 200 --devices 8 --steps 50000
   --drags 30` takes 44 s and 800 MB. 3,000 offline drags, each into the middle of the last, take 23 s.
   As README.md warns, so do 10,000 clearings (30 s), 10,000 offline drops in one gap (17 s), and 100
   moves that missed 8,000 shortenings (12 s).
