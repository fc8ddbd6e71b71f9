# Notes

## Rules that must always hold
1. Every live card is on my board exactly once, in one column.
2. Shortening keys never changes the order of my cards.
3. A move that I made offline lands where I dropped it, however often keys were shortened meanwhile.
4. A card whose column is deleted shows up in the fallback column.
5. Devices that have heard of the same changes show the same board and the same lost moves.
6. A move never just vanishes: it stands, is replaced by someone who saw it, or is reported as lost.
   That holds even if my device crashes. Only someone whose screen lists a lost move can clear it.
7. A card goes exactly where I drop it, and no other card moves.
8. Cards that I drag together stay together and in order on every screen, until they're moved or
   deleted. Only a card dropped by someone who had seen the drag can come between them, however often
   keys are shortened, and in the fallback column too.
9. A device has all of a drag or none, whatever is lost or crashes.
10. Clearing the lost moves changes no card, column or key.
11. A move that I've cleared is never listed on my screen again, even if my device crashes.
12. If my screen has heard that a card was deleted, each of its lost moves there names the card's first
    deletion. No other card's line names one.

Rules 1 to 7 and 12 hold for each card of a drag.

## Other rules
- Of two competing moves, the one that was made later by its device's clock wins, and not the one that
  arrives later. They compete even if both are to the same column.
- Deleting a card beats a move of it, even a later one. The move is reported as lost.
- A card or a column is its name. So a deleted name can't be used again, and two devices that add the
  same name have added one card.
- If the designated node is down, no other takes over. Moves still spread, and keys grow until it's back.
- A device may stay offline for ever, and there may be any number of devices.
- A move is lost if it no longer stands, and nobody who saw it there moved or deleted the card. It's
  listed against the card's next move, or its first deletion if there's none. It stays listed when the
  card moves on, until it's cleared, or a late change shows that someone had seen it there and replaced
  it after all.
- A clearing takes just the moves that its screen lists, card by card for a drag. A move that still
  stood there is listed if it loses later. A cleared move stays cleared, even if a late change gives it
  another winner. Clearings that are made at once add up. A teammate may clear my loss before I've
  heard of it.
- A move always beats the one that its device was showing, even if its clock is behind. It then
  takes that move's time. Of two moves with one time, the one at the end of the longer chain of such
  moves wins, and only if those are equal, the device that's listed later.
- A move is to a position and not to a neighbor, so it stays put if the neighbor is moved meanwhile.
- Cards that different devices drop one by one in the same gap are ordered by their keys, and may
  interleave. Two drags into one gap may land either way round, the same on every device.
- A drag is one action, with one time. It beats every move that its screen showed for its cards, so if
  its clock is behind, it takes the time of the latest of those, and continues that one's chain.
- Otherwise each card of a drag competes alone. One that's moved later or deleted leaves, and the rest
  keep their order. Moving one card of a drag replaces only that card's move.
- Each card of a drag that loses gets its own lost move, in the drag's order.
- A range, or a deleted column's cards, are those on the screen at the time. A card that someone else
  puts there meanwhile isn't taken along.
- A drag is refused whole, when the script gets to it, and the message is about its first fault. That's
  for whatever would refuse one of its cards alone, an empty list, a name that's listed twice, `after`
  one of the dragged cards, a range whose ends are in different columns or whose first is below its
  last, or a column from which no card on the screen has fallen.
- On a new board, a drag of 1,000 cards gives keys of at most 20 characters before any shortening. A
  drag of 10,000 takes a second or so, unless it has missed shortenings, which cost time for each card.
- `--drags` applies to a day's steps, and not to the cards that it starts with. A list that it makes up
  has up to a dozen cards.
- Columns are shown from the oldest to the newest, and then the fallback. They can't be reordered.
- Cards can be dragged into the fallback, within it and out of it. Those that fell there from one
  column keep their order, and may interleave with another's as far as rule 8 allows.
- The designated node looks for overgrown keys once a second. A key that's no longer than a fresh one
  would be isn't overgrown, whatever `--max-key` says.
- A crash loses what a device has heard from others in the last second, until it asks again.
- Restarting a device that's running counts as a crash.
- A packet needs both of its ends to be online when it leaves and when it arrives. The count of lost
  packets has only those that `--loss` drops.
- While nothing changes, a wait takes about as long on a large board as on a small one, also if devices
  are offline or have crashed.
- An action takes 1 ms, and `sync` runs at least to the next whole second.
- A script stops at an action that its device's screen doesn't allow, or on a crashed device.
- The message for an unknown action lists every action. An action that starts with `clear` and can't be
  read gets it too, and one that starts with `drag` or `add cards` gets a list of the drags. A line with
  no device's name, even `clear lost moves`, is told that it needs one.
