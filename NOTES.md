# Notes

## Open questions
SPEC.md is a brief, so these are decisions that the owner may want to change.

- **Which of two competing moves wins?** The one that was made later, by its device's clock, and not
  the one that arrives later. On a tie, the device that's listed later wins.
- **Does deleting a card beat a move of it?** Yes, even a later one. The move is reported as lost.
- **What makes two cards, or two columns, the same?** Their name, as with a ticket number. So a
  deleted name can't be used again, and two devices that add the same name have added one card.
- **What if the designated node is down?** No other takes over. Moves still spread, and keys grow
  until it's back.
- **How long may a device stay offline?** For ever. So no journal or translation is thrown away, and
  long runs get slow. With a limit they could be, but a move that came later still would be refused.
- **How many devices may there be?** Any number, so tens of thousands can use up the machine's memory.
  A cap would refuse such a run at the start.

## Rules that must always hold
1. Every live card is on my board exactly once, in one column.
2. Shortening keys never changes the order of my cards.
3. A move that I made offline lands where I dropped it, however often keys were shortened meanwhile.
4. A card whose column is deleted shows up in the fallback column.
5. Devices that have heard of the same changes show the same board and the same lost moves.
6. A move never just vanishes: it stands, is replaced by someone who saw it, or is reported as lost.
   That holds even if my device crashes.
7. A card goes exactly where I drop it, and no other card moves.

## Other rules
- A move is lost if it no longer stands, and nobody who saw it there moved or deleted the card. It's
  listed against the card's next move, or its first deletion if there's none. It stays listed when the
  card moves on, unless a late change shows that someone had seen it there and replaced it after all.
- A move always beats the one that its device was showing, even if its clock is behind. It then
  takes that move's time. Of two moves with one time, the one at the end of the longer chain of such
  moves wins, and only if those are equal, the device that's listed later.
- A move is to a position and not to a neighbor, so it stays put if the neighbor is moved meanwhile.
- Cards that different devices drop in the same gap are ordered by their keys, and may interleave.
- Columns are shown from the oldest to the newest, and then the fallback. They can't be reordered.
- Cards can be dragged into the fallback, within it and out of it. Those that fell there from one
  column keep their order, and may interleave with another's.
- The designated node looks for overgrown keys once a second. A key that's no longer than a fresh one
  would be isn't overgrown, whatever `--max-key` says.
- A crash loses what a device has heard from others in the last second, until it asks again.
- Restarting a device that's running counts as a crash.
- A packet needs both of its ends to be online when it leaves and when it arrives. The count of lost
  packets has only those that `--loss` drops.
- An action takes 1 ms, and `sync` runs at least to the next whole second.
- A script stops at an action that its device's screen doesn't allow, or on a crashed device.
