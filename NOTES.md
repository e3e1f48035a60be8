# Notes

## Open questions about the spec
- **Who moves first?** The dry storm does, so that you can see both thunders before the herds step.
- **Can the storm hold a herd forever?** If it could hover, nothing would ever be nearer than it is,
  and no play could win that herd back. So the two clouds move differently: the storm has to blow
  on every night. The herds' rule is still the same for both.
- **Must a prophecy come true?** No. It's what happens on the line that the storm judged best for
  both sides. You may play otherwise, and the storm searches again every night.
- **Does the game stop at half a million?** No. You've won by then, but the season goes on, so that
  you can bring in more.

## Rules that must always hold
1. The living, the arrived and the lost always total one million.
2. Every herd takes one step toward the nearer thunder, whichever storm that is, and stands still
   if they're equally near.
3. Grass rises two turns after the rain passes, and never anywhere else. The dry storm waters
   nothing.
4. A herd on grass eats it bare and loses nobody. A hungry herd dwindles.
5. Each prophecy comes from a line of legal play that the storm really searched, and its numbers
   are what happens on that line.
6. Neither cloud makes a move that the rules forbid, and a mistyped line never costs a night.
7. The game can be won, but not by just marching north.
