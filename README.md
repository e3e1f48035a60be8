# The Other Thunder

A terminal game. You are the rain, leading a million wildebeest north. Your opponent is a storm with
no water in it, and the herds can't tell you apart. It searches four nights ahead, and says what it
finds: "In four nights, ninety thousand of these lie down." Bring half the million to the river
within fifteen nights.

    stet build
    tmp/main                     # ndutu, the kindest plain
    tmp/main --plain seronera    # harder, and grumeti is the hardest
    tmp/main --save season.txt   # keep the season, or return to it

## How to play
A step is one square north, south, east or west. Each night:

1. The dry storm blows two squares in a straight or diagonal line. It can't hover, or turn by more
   than a right angle unless it's cornered. A `?` marks each square where it may be tomorrow night.
2. You move up to three steps, or stay.
3. Every herd takes one step toward the thunder that's fewer steps away, or stands still if both
   are as near. It closes the longer gap, and goes north or south if the gaps are equal. Herds that
   meet become one.
4. A herd on grass, wet or not, eats it all. On any other ground it loses a tenth, rounded up to a
   thousand. A herd that steps into the river has arrived.
5. You wet your square and the four beside it, whether or not grass stands there, but never the
   river. Wet a square on night 1 and be gone on night 2, and it has grass from night 3 on, even if
   a herd grazed it on night 2. Grass stands until it's eaten, and a square holds one meal at most.

The plain shows `___` for bare ground, `,,,` for wet, `"""` for grass and `","` for wet grass.

A herd at your heels finds only mud. Water ahead of it, or where the storm is about to lead it.

| Type | To |
|-|-|
| `d2` | move to d2, and let the night pass |
| `stay` | let the night pass where you are |
| `f3 g4 stay g1` | play several nights, in order |
| `try d2` | see what the herds would do, without moving |
| `why` | see the line of play behind the prophecy |
| `undo`, `undo 3` | take back a night, or several |
| `log` | list the nights that stand |
| `board`, `help`, `quit` | see the plain, read the rules, or leave |

In a line of several moves, each starts where the one before left the rain. The last night is shown
in full, and the others give just the herds' steps and any news of half won or lost. Moves that are
left when the season ends are dropped. If any other move is out of reach, or a word isn't a move,
none of the line is played. `undo` still counts in nights.

Every night that you take back is counted, and the count is shown under the verdict and the log. The
game waits after the ending, so you can take back the last night too.

## Saving
With `--save FILE`, the season is written at once, and again after each line of moves and each undo.
If FILE exists, its season resumes, even a finished one, and `--plain` isn't needed. The file has a
line for each night that stands, with the storm's square and the rain's:

    The Other Thunder 1
    plain ndutu
    taken back 0
    i3 f3
    i1 g4

Resuming plays those nights again, so a long season takes a few seconds. A file in any other form,
or with a night that couldn't have been played, is refused with its first bad line. So is a
`--plain` that isn't the file's, with the file's plain. But a file that's cut just after its third
line, or a later one, resumes as a shorter season.

A save replaces the file only if it holds just what this sitting last read from it or wrote to it,
and writes afresh one that's gone. If it has changed, can't be read or is no longer an ordinary file,
it's left alone. Then, or if the write fails, the game says so and goes on, and the next night or
undo tries again. The look and the write are two steps, so of two sittings that save at the same
instant, one may still overwrite the other with no warning.

If the latest save failed or was refused, `quit` and the end of input try once more. If that doesn't
work either, the farewell begins with the warning, and the exit code is 2. With nothing unsaved,
leaving touches no file. Ctrl-C never saves.

## What's proved
These rules are proved of the game as it's held in memory. Turning what you type into moves, and
turning the game into words, pictures and a file's text, are only tested.

The herds, the grass and the clouds:
- The living, the arrived and the lost always total one million.
- Every herd takes one step toward the nearer thunder, or stands still if it's torn or right under
  that cloud. Nearer means by the shortest walk, and the step closes the longer gap, or goes north
  or south on a tie. Swapping the two storms changes no herd's step.
- After a night, each square holds just those who walked to it, less a tenth (rounded up to a
  thousand) if it had no grass. Just those who walked into the river have arrived.
- After a night, just the rain's square and the four beside it are wet, with or without grass, and
  never the river. Grass rises just on wet squares that the rain has left, even if they were grazed
  that night, and stands until a herd eats it.
- Over any three nights, a herd on the plain is fed on the third just where the rain fell on the
  first and not on the second, or where grass stood uneaten through the second.
- The storm has just the moves given above, and always has one. It's cornered only on the four
  squares at a corner, while blowing diagonally into it. No night is played with an illegal move.
- The news that fewer than half are left says that no herd can arrive in time just when each is more
  steps from the river than there are nights left. From such a plain nobody arrives, whatever the
  clouds do. That the news is printed with its own night is only tested.

The storm's search and its prophecies:
- Every prophecy comes from the line of play that the storm's search found for the plain as it
  stands. That line follows the rules for four nights, or to the end of the game, and the storm
  plays its first move. The counts of who lie down and who drink are that line's.
- Every move on that line is a best one, out of all the legal moves, by the storm's measure in
  src/minimax.stet. That measure asks first whether half can still arrive, and then counts heads and
  how near the river they are.
- If the storm has a move that puts half out of reach within four nights, whatever you do, it plays
  such a move. Half is out of reach when too few are alive and near enough to walk to the river in
  time. That it then stays out of reach is only tested. The storm can miss a win that takes longer.
- What the storm adds to a prophecy, such as that you'll no longer have half, is true of its line.
- Playing a night changes no earlier prophecy. `why` uses only tonight's and last night's, and when
  the storm says "Four nights ago I said...", it uses the one from four nights ago.
- Each night is played with the same plain and storm that were handed over to be drawn.

Your moves and undos:
- Until the ending, a move of up to three steps plays exactly one night. Several moves typed
  together play a night each, in order, until the season ends, and reach the position that they
  would one at a time. If one of them is out of reach before the ending, the game is left as it was.
- `undo N` goes back exactly N nights, if that many stand, and adds N to the count of nights taken
  back. Only moves and undos change the game.
- No command lowers that count. That it's kept from one sitting to the next is only tested.
- Two games on one plain with the same moves standing have the same position and prophecies,
  whatever was undone, resumed or typed together.

Your save file:
- A file that's accepted gives a season that could have been played from a plain's opening, against
  the storm's own moves. That it's the season that you saved, and which files are accepted, is only
  tested.
- Nothing is written until the file has been accepted or found not to exist, so a refused file is
  left untouched.
- Every save looks at the file first. It writes only if it finds none, or finds a season that this
  sitting resumed from or tried to write. That it has to be the latest of those, and that the save
  then goes ahead, is only tested.
- When you leave a game with `--save`, by `quit` or the end of input, either any nights and undos
  have been saved, or the farewell begins "Your season wasn't saved".
- Without `--save`, no file is written, and no save file is read.
- The game writes a file only through Stet's `io.save`, which replaces it whole. That it saves after
  each line of moves and each undo, before it replies, is only tested.

The proofs don't say that the game always finishes a reply. Working out a night and the storm's
search are proved not to crash, short of running out of stack or memory. Printing them isn't.

## What's only tested
- Reading commands, and all that's printed, including who has won. Three whole games, one on each
  plain, are followed from their text alone and compared with a separate model of the rules: each
  night's plain and `?` marks, each herd's step, the prophecy, the line that `why` shows, the
  reckoning and the log. Generated plains are read back too, and every aside and remark of the
  storm's has an example.
- That after generated moves and undos in a season's last three nights, the game answers as a fresh
  one does, and that a resumed season answers as it did before.
- That a line of moves is told as its nights would be one at a time, less the plains, the storm's
  words and the prompts between them. That a word that isn't a move spoils the whole line.
- The file's form, and the line that a refusal names.
- That the file holds a whole season after a kill, a power cut or a failing disk, on a simulated
  machine, and is never behind a reply that didn't say so. It has all of a line's nights or none.
- Which saves are refused, and with which warning, against a model of two sittings, another
  program's edits and a failing disk. That a sitting's own failed write isn't taken for a change.
- That leaving tries once more just if something is unsaved, and the program's exit code.
- That a drawn plain is enough to work out tomorrow's grass, for each move that you could make.
- That the model agrees with the rules on generated seasons, and with the four-night search in six
  positions.
- That each plain can be won, and that marching north ahead of the largest herd loses on all three.
- That no march wins, whatever its first move and its pace due north. This takes over a minute, so
  it's in slow/marches.stet, which is run by hand.

That a plain begins with exactly a million is checked when the game starts.
