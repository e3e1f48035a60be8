# The Other Thunder

A terminal game. You are the rain, leading a million wildebeest north. Your opponent is a storm with
no water in it, and the herds can't tell you apart. It searches four nights ahead, and says what it
finds: "In four nights, ninety thousand of these lie down." Bring half the million to the river
within fifteen nights.

    stet build
    tmp/main                     # ndutu, the kindest plain
    tmp/main --plain seronera    # harder, and grumeti is the hardest

## How to play
A step is one square north, south, east or west. Each night:

1. The dry storm blows two squares in a straight or diagonal line. It can't hover, or turn by more
   than a right angle unless it's cornered. A `?` marks each square where it may be tomorrow night.
2. You move up to three steps, or stay.
3. Every herd takes one step toward the thunder that's fewer steps away, or stands still if both
   are as near. It closes the longer gap, and goes north or south if the gaps are equal. Herds that
   meet become one.
4. A herd on grass eats it bare. On any other ground it loses a tenth, rounded up to a thousand. A
   herd that steps into the river has arrived.
5. You wet your square and the four beside it. Water a square on night 1 and be gone on night 2,
   and it has grass from night 3 on.

So a herd at your heels finds only mud. Water ahead of it, or where the storm is about to lead it.

| Type | To |
|-|-|
| `d2` | move to d2, and let the night pass |
| `stay` | let the night pass where you are |
| `try d2` | see what the herds would do, without moving |
| `why` | see the line of play behind the prophecy |
| `board`, `help`, `quit` | see the plain, read the rules, or leave |

## What's proved
- The living, the arrived and the lost always total one million.
- Every herd takes one step toward the nearer thunder, or stands still if it's torn or right under
  that cloud. Swapping the two storms changes no herd's step.
- After a night, each square holds just those who walked to it, less a tenth if it had no grass.
  Just those who walked into the river have arrived.
- Only the rain wets ground. Grass rises just on wet ground that the rain has left, and stands until
  a herd eats it.
- Every prophecy holds the line that the search returned for the plain as it stands. That line
  follows the rules night by night, for four nights or to the end of the game, and the storm plays
  its first move.
- A move of up to three steps plays exactly one night. No other command changes the game.

## What's only tested
- How steps are counted, which way a herd goes when two steps are as good, and which moves the
  storm has. The proofs take those as given. Whole seasons are also compared with a separate model.
- That the search finds the best line by its own measure. It's compared with plain minimax, two and
  three nights deep.
- Reading commands, and all that's printed, including that a prophecy's words match its line.
- That each plain can be won, and that marching north ahead of the largest herd loses on all three.

That a plain begins with exactly a million is checked when the game starts.
