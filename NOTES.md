# Notes

## Open questions
SPEC.md is a brief, so these are decisions that the owner may want to change.

- **Which of two competing moves wins?** The one that was made later, by its device's clock, and not
  the one that arrives later. On a tie, the device that's listed later wins.
- **Does deleting a card beat a move of it?** Yes, even a later one. The move is reported as lost.
- **What makes two cards, or two columns, the same?** Their name, as with a ticket number. So a
  deleted name can't be used again, and two devices that add the same name have added one card.
- **What if the designated node is down?** No other takes over. Moves still spread, and keys grow
  until it's back.

## Rules that must always hold
1. Every live card is on my board exactly once, in one column.
2. Shortening keys never changes the order of my cards.
3. A move that I made offline lands where I dropped it, however often keys were shortened meanwhile.
4. A card whose column is deleted shows up in the fallback column.
5. Devices that have heard of the same changes show the same board and the same lost moves.
6. A move never just vanishes: it stands, is replaced by someone who saw it, or is reported as lost.
   That holds even if my device crashes.
7. A card goes exactly where I drop it, and no other card moves.
