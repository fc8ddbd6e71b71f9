# Notes

## Rules that must always hold
A drag counts as a move for each of its cards.

1. Every live card is on my board exactly once, in one column.
2. Shortening keys never changes the order of my cards.
3. A move that I made offline lands where I dropped it, however often keys were shortened meanwhile.
4. A card whose column is deleted shows up in the fallback column.
5. Devices that have heard of the same changes show the same board and the same lost moves.
6. A move never just vanishes: it stands, is replaced by someone who saw it, or is reported as lost.
   That holds even if my device crashes. Only someone whose screen lists a lost move can clear it.
7. A card goes exactly where I drop it, and no other card moves.
8. Cards that I drag together stay together and in order on every screen, until they're moved or
   deleted. Only a card dropped by someone who had seen the drag can come between them, however often
   keys are shortened, and in the fallback column too.
9. A device has all of a drag or none, whatever is lost or crashes.
10. Clearing the lost moves changes no card, column or key.
11. A move that I've cleared is never listed on my screen again, even if my device crashes.
12. If my screen has heard that a card was deleted, each of its lost moves there names the card's first
    deletion. No other card's line names one.

## Other rules

### Competing moves
- **Which move wins.** A deletion beats any move of its card. Of two moves, even to the same column, the
  one with the later time wins, whichever arrives first. A drop or a drag has one time, which is by its
  device's clock. But it always beats the moves that its screen showed for its cards. So if its clock
  is behind, it takes the time of the latest of those, and continues that one's chain. Of two moves
  with one time, the one at the end of the longer chain wins, and then the device that's listed later.
- **Which moves are lost.** A move is lost if it no longer stands, and nobody who saw it there moved or
  deleted the card. It's listed against the card's next move, or its first deletion if there's none. It
  stays listed when the card moves on, until it's cleared, or a late change shows that someone had seen
  it there and replaced it after all. Each card of a drag wins, loses, is replaced and is cleared by
  itself, and those that lose are listed in the drag's order.

### Cards and columns
- A card or a column is its name. So a deleted name can't be used again, and two devices that add the
  same name have added one card or column.
- A move is to a position and not to a neighbor, so it stays put if the neighbor is moved meanwhile.
- Cards that different devices drop one by one in the same gap are ordered by their keys, and may
  interleave. Two drags into one gap may land either way round.
- Columns are shown from the oldest to the newest, and then the fallback. They can't be reordered.
- Cards can be moved into the fallback, within it and out of it. Those that fell there from one column
  keep their order, and may interleave with another's as far as rule 8 allows.

### Drags
- A range, or a deleted column's cards, are those on the screen at the time. A card that someone else
  puts there meanwhile isn't taken along.
- A drag is refused whole, when the script gets to it, and the message is about its first fault. That's
  for whatever would refuse one of its cards alone, an empty list, a name that's listed twice, `after`
  one of the dragged cards, a range whose ends are in different columns or whose first is below its
  last, or a column from which no card on the screen has fallen.
- On a new board, a drag of 1,000 cards gives keys of at most 20 characters before any shortening.
- `--drags` applies to a day's steps, and not to the cards that it starts with. A list that it makes up
  has up to a dozen cards.

### Devices and the network
- There may be any number of devices, and a device may stay offline for ever.
- The designated node looks for overgrown keys once a second. A key that's no longer than a fresh one
  would be isn't overgrown, whatever `--max-key` says.
- If the designated node is down, no other takes over. Moves still spread, and keys grow until it's back.
- A crash loses what a device has heard from others in the last second, until it asks again. Restarting
  a device that's running counts as a crash.
- A packet needs both of its ends to be online when it leaves and when it arrives. The count of lost
  packets has only those that `--loss` drops.

### Scripts
- An action takes 1 ms, and `sync` runs at least to the next whole second.
- A script stops at an action that its device's screen doesn't allow, or on a crashed device.
- An action that can't be read gets a message that lists every action, or just the drags if it starts
  with `drag` or `add cards`. One with no device's name is told that it needs one.
