# The Other Thunder

The Other Thunder is a game for the terminal. You are the rain, and you lead a million wildebeest
north across a plain. Your opponent is a storm with no water in it, and the herds can't tell you
apart. It searches four nights ahead and tells you what it finds, which is its prophecy. You win if
you bring half the million to the river within a season of fifteen nights.

    stet build
    tmp/main                     # play on ndutu, the kindest plain
    tmp/main --plain seronera    # play on a harder one; grumeti is the hardest
    tmp/main --save season.txt   # keep the season in a file, or return to it

## A first night
Run `tmp/main`, and after its welcome you see the plain. Each row has the sky above and the ground
below, and the river is row 7. Here the player types `f3`, which moves the rain to that square.

```text
Night 1 of 15     Living 1,000,000   Arrived 0   Lost 0
   |       |       |       |       |       |       |       |       |       |
 7 |~~~~~~~|~~~~~~~|~~~~~~~|~~~~~~~|~~~~~~~|~~~~~~~|~~~~~~~|~~~~~~~|~~~~~~~|
   |       |       |       |       |       |       |       |       |       |
 6 |_______|_______|_______|_______|_______|_______|_______|_______|_______|
   |       |       |       |       |       |       |       |       |       |
 5 |_______|_______|"""""""|_______|_______|_______|"""""""|_______|_______|
   |       |       |       |       |(RAIN) |       |       |       |       |
 4 |_______|"""""""|_______|_______|_______|"""""""|_______|"""""""|_______|
   |       |       |       |       |       |       |   ?   |       | <DRY> |
 3 |"""""""|__180__|_______|_______|_______|"""""""|_______|__170__|_______|
   |       |       |       |       |       |       |       |       |       |
 2 |_______|"""""""|__150__|"""""""|__220__|_______|"""""""|_______|"""""""|
   |       |       |       |       |       |       |   ?   |       |   ?   |
 1 |_______|_______|"""""""|__140__|"""""""|_______|__140__|"""""""|_______|
       a       b       c       d       e       f       g       h       i
___ bare  ,,, wet  """ grass  "," wet grass
200 herd, in thousands  ? storm's next squares

The dry storm blows south to i3, and says quietly:
  "In four nights, one hundred and ninety-eight thousand of these lie down."

You are over e4. Where to? (a square, stay, try SQUARE, why, undo, help, quit)
f3

You rain on f3.
  h3 > i3   170,000 follow the storm        17,000 lie down
  e2 > e3   220,000 follow you              22,000 lie down
  b3 > c3   180,000 follow you              18,000 lie down
  g1 > g2   140,000 follow you              they graze
  d1 > d2   140,000 follow you
  c2 > d2   150,000 follow you              as one herd, they graze

Night 2 of 15     Living 943,000   Arrived 0   Lost 57,000
   |       |       |       |       |       |       |       |       |       |
 7 |~~~~~~~|~~~~~~~|~~~~~~~|~~~~~~~|~~~~~~~|~~~~~~~|~~~~~~~|~~~~~~~|~~~~~~~|
   |       |       |       |       |       |       |       |       |       |
 6 |_______|_______|_______|_______|_______|_______|_______|_______|_______|
   |       |       |       |       |       |       |       |       |       |
 5 |_______|_______|"""""""|_______|_______|_______|"""""""|_______|_______|
   |       |       |       |       |       |       |       |       |       |
 4 |_______|"""""""|_______|_______|_______|",",","|_______|"""""""|_______|
   |       |       |       |       |       |(RAIN) |       |       |       |
 3 |"""""""|_______|__162__|_______|,,198,,|",",","|,,,,,,,|_______|__153__|
   |       |       |       |       |       |       |       |       |       |
 2 |_______|"""""""|_______|__290__|_______|,,,,,,,|__140__|_______|"""""""|
   |       |       |       |       |       |       |   ?   |       | <DRY> |
 1 |_______|_______|"""""""|_______|"""""""|_______|_______|"""""""|_______|
       a       b       c       d       e       f       g       h       i
___ bare  ,,, wet  """ grass  "," wet grass
200 herd, in thousands  ? storm's next squares

The dry storm blows south to i1, and says quietly:
  "In four nights, two hundred and fifty-six thousand of these lie down. I
   can spare you the two hundred and seventy-four thousand who drink."

You are over f3. Where to? (a square, stay, try SQUARE, why, undo, help, quit)
```

Five herds were nearer to the rain and followed it, and one followed the storm. Those that stepped
onto grass were fed, and the others dwindled. The rain has wet five squares, which will have grass
once it has moved on.

## How to play
A step is one square north, south, east or west. Each night:

1. The dry storm blows two squares in a straight or diagonal line. It can't hover, or turn by more
   than a right angle unless it's cornered. A `?` marks each square where it may be tomorrow night.
2. You move up to three steps, or stay.
3. Every herd takes one step toward the thunder that's fewer steps away, or stands still if both
   are as near. It closes the longer gap, and goes north or south if the gaps are equal. Herds that
   meet become one.
4. A herd on grass, wet or not, eats it all. On any other ground it loses a tenth, rounded up to a
   thousand. A herd that steps into the river has arrived.
5. You wet your square and the four beside it, whether or not grass stands there, but never the
   river. Wet a square on night 1 and be gone on night 2, and it has grass from night 3 on, even if
   a herd grazed it on night 2. Grass stands until it's eaten, and a square holds one meal at most.

A herd at your heels finds only mud. Water ahead of it, or where the storm is about to lead it.

| Type | To |
|-|-|
| `d2` | move to d2, and let the night pass |
| `stay` | let the night pass where you are |
| `f3 g4 stay g1` | play several nights, in order |
| `try d2` | see what the herds would do, without moving |
| `why` | see the line of play behind the prophecy |
| `undo`, `undo 3` | take back a night, or several |
| `log` | list the nights that stand |
| `board`, `help`, `quit` | see the plain, read the rules, or leave |

In a line of several moves, each starts where the one before left the rain. The last night is shown
in full, and the others give just the herds' steps and any news of half won or lost. Moves that are
left when the season ends are dropped. If any other move is out of reach, or a word isn't a move,
none of the line is played. `undo` still counts in nights.

Every night that you take back is counted, and the count is shown under the verdict and the log. The
game waits after the ending, so you can take back the last night too.

## Saving
With `--save FILE`, the season is written at once, and again after each line of moves and each undo.
If FILE exists, its season resumes, even a finished one, and `--plain` isn't needed. The file has a
line for each night that stands, with the storm's square and the rain's:

    The Other Thunder 1
    plain ndutu
    taken back 0
    i3 f3
    i1 g4

Resuming plays those nights again, so a long season takes a few seconds. The game refuses a file
that's in any other form, or has a night that couldn't have been played, and names its first bad
line. It also refuses a `--plain` that isn't the file's, and names the file's plain.

A save replaces the file only if it holds just what this sitting (this run of the game) last read
from it or wrote to it. A file that's gone is written afresh. One that has changed, can't be read or
is no longer an ordinary file is left alone. Then, or if the write fails, the game says so and goes
on, and the next night or undo tries again.

If the latest save failed or was refused, `quit` and the end of input try once more. If that doesn't
work either, the farewell begins with the warning, and the exit code is 2. With nothing unsaved,
leaving touches no file. Ctrl-C never saves.

Saving has two limits:
- A file that's cut just after its third line, or a later one, resumes as a shorter season.
- A save looks at the file and then writes it, so of two sittings that save at the same instant, one
  may still overwrite the other with no warning.

## What's proved
`stet prove` proves these rules for every game. They're about the game as it's held in memory.
Turning it into text, and text back into moves, is only tested.

**The plain**
- The living, the arrived and the lost always total one million.
- Each night, the clouds move, the herds walk, eat, starve and arrive, and the grass rises, just as
  the five rules above say. A herd takes the same step if the two storms swap places.
- The storm always has a move, and is cornered only when it blows diagonally into a corner.
- The news that fewer than half are left says that no herd can arrive just when each is more steps
  from the river than there are nights left. Nobody arrives from such a plain.

**The storm**
- Every prophecy comes from the legal line of play that the storm's search found for the plain as it
  stands. The line runs for four nights, or to the end of the game, and the storm plays its first
  move. The prophecy's counts, and anything that the storm adds to it, are true of that line.
- Every move on that line is a best one by the measure in src/minimax.stet, which asks first whether
  half can still arrive, and then counts heads and how near the river they are.
- If the storm can make sure that within four nights fewer than half have arrived or are near enough
  to arrive in time, it plays a move that does so. It can miss a win that takes longer.
- Playing a night changes no earlier prophecy. `why` uses tonight's and last night's, and "Four
  nights ago I said..." uses the one from four nights ago.
- Each night is played with the same plain and storm that were handed over to be drawn.

**Moves and undos**
- A line of moves plays a night for each, in order, until the season ends. If one is out of reach
  before then, the game is left as it was.
- `undo N` goes back exactly N nights, if that many stand, and adds N to the count of nights taken
  back. No command lowers that count, and only moves and undos change the game.
- Two games on one plain with the same moves standing have the same position and prophecies.

**The save file**
- A file that's accepted gives a season that could have been played against this storm.
- Nothing is written until the file has been accepted or found not to exist. Without `--save`, no
  file is written and no save file is read.
- Every save looks at the file first, and writes only if it finds none, or finds a season that this
  sitting resumed from or tried to write. It writes by Stet's `io.save`, which replaces a file
  whole.
- When you leave a game with `--save` by `quit` or the end of input, either your nights and undos
  have been saved, or the farewell begins "Your season wasn't saved".

Working out a night and the storm's search are proved not to crash, short of running out of stack or
memory. Nothing proves that the game always finishes a reply.

## What's only tested
`stet test --scripts` checks the rest on examples and on generated games. Many of the tests compare
the game with a separate model of the rules.

- **What you type and see.** Reading commands is only tested, and so is all that's printed,
  including who has won and when the news comes. A whole game on each plain is followed from its
  text alone. Other tests check that a drawn plain is enough to work out tomorrow's grass, and that
  the replies after undos, resumes and lines of moves are those of the same nights played one at a
  time.
- **Reading a save file.** The tests check the file's form, which files are refused and at which
  line, and that a file gives back the season and the count that you saved.
- **Writing it.** The tests check that a save comes before its reply, goes ahead when it should, and
  replaces only the latest text of its own sitting. They kill the game, cut the power and fail the
  disk on a simulated machine, where the file has to hold a whole season, with all of a line's
  nights or none. They also check each warning, the last try on leaving, and the exit code.
- **Winning and losing.** The tests win on each plain, and check that herds that are too late stay
  too late. They lose on each by marching north ahead of the largest herd. slow/marches.stet finds
  that no march due north wins, whatever its first move and its pace. It takes minutes, so it's run
  by hand.

The game checks as it starts that its plain has exactly a million.

## Finding your way in the code
| In src/ | What's there |
|-|-|
| main, sitting | the options, and the loop that reads a line, saves and replies |
| commands, replies | what can be typed, and the answer to each command |
| game, game_specs | the moves and undos that change a game, and the terms of their claims |
| season, herds, grass, clouds, board, plains | the rules of a night, and the three plains |
| search, minimax, prophecy | the storm's search, its spec, and what it finds |
| pages, picture, report, voice, numbers | all the other words and pictures |
| saves, save_format | the care of a save file, and its form |

The tests are in src/ too, and are named for their subjects, as undo.tests is. The scripts in test/
run the built game. NOTES.md has the rules that must always hold, and the finer points of play.
