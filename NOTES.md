# Notes

## Rules that must always hold
1. The living, the arrived and the lost always total one million.
2. Every herd takes one step toward the nearer thunder, whichever storm that is, and stands still
   if they're equally near.
3. Grass rises two turns after the rain passes, whatever stood there, and never anywhere else.
   The dry storm waters nothing.
4. A herd on grass, wet or not, eats it all and loses nobody. A hungry herd dwindles.
5. Each prophecy comes from a line of legal play that the storm really searched, and its numbers
   are what happens on that line.
6. Neither cloud makes a move that the rules forbid, and no typed line or save file gives a position
   that play couldn't reach. A mistyped line never costs a night.
7. Each plain can be won, but not by just marching north: any first move, then due north every
   night, and then waiting over the river. A march with a pause isn't just marching, and may win.
8. The storm never passes up a sure win that's within its four nights.
9. The plain as it's drawn tells you all that you need to work out where grass will be tomorrow.
10. Nothing is random, and only the moves that stand matter. After any undos, resumes and lines of
    several moves, the answers, the log and the save file are those of a fresh game that was given
    those moves one at a time, apart from the count of nights taken back.
11. Every night that's taken back is counted, and the count never falls.
12. The game spoils no file. However it's stopped, the save file holds a whole season. It never
    replaces a file that it refused, or something that another game or program had already put
    there, and without `--save` it touches no file.
13. When you quit, either your latest night or undo has been saved, or the farewell says that it
    wasn't.
14. The game says that no herd can arrive in time only when none can.

## Other rules that a player would notice
Playing:
- The clouds may share a square, and then every herd is torn. Either may go over the river.
- One square of grass feeds a herd of any size for a night. Hooves don't harm wet ground.
- Play goes on after half has arrived, so that you can bring in more, and after half no longer can.
  When fewer than half are left, the game says so, and never promises that any will arrive.
- The game ends after night 15, or once the plain is empty. Herds still on it count as living, and
  not as arrived.
- Night 15 has no `?` marks, since the storm won't move again, and its own line is never shown in
  full.

What the storm says:
- A prophecy counts all who lie down from tonight to the end of its line. It needn't come true,
  since you may play otherwise, and the storm searches again every night.
- A prophecy adds the first of these that holds on its line, if any: your half arrives, some drink,
  nobody lies down and the storm has another night to look again, the season runs out, or half
  is lost.
- The storm doesn't play just to delay your half, so it may say "I looked for another way" when
  another move would put that off.
- The storm owns up to each four-night prophecy when it's due, even as the game ends, though it then
  gives the numbers with no remark.
- The storm's words that a line of moves leaves out aren't told later. Their prophecies still count,
  so `why` and a reckoning may speak of one that was never printed.
- `why` hides the rain's moves on tonight's line, since they would play the game for you. It shows
  last night's line in full.

Commands:
- Commands ignore case and extra spaces. An empty line shows the plain, `?` is `help`, and the end
  of input quits.
- A line of moves is refused for its first move that's out of reach. If it has several moves, the
  reply names the square that this one was counted from.
- `undo N` takes digits alone, however many. If N is more than the nights that stand, it takes back
  nothing and says how many do. A `stay` is given as its square.
- The program leaves only on `quit` or the end of input. After the ending, any line of moves,
  `try SQUARE` or `why` gets "No night is left to play." once, even for a square out of reach.
- The exit code is 0 whoever wins. As for a season that's left unsaved, it's 2 for a wrong option,
  input that can't be read, or a save file that's refused, can't be read or can't be begun as the
  game starts. It's 101 if output can't be written, and 141 if its pipe closes.

The save file:
- It has to be just as the game writes it: lower-case squares, single spaces, no leading zeros, no
  blank lines, and a bare newline after every line. Its count may be of any size.
- A refusal names the first line that's missing, if none before it is bad. A bad file is refused for
  that, whatever `--plain` says.
- A line that plays or takes back nights is saved once, before its reply. If that fails, the change
  stands, and only the next such line, `quit` or the end of input tries again. A signal, or input or
  output that fails, doesn't.
- A save judges the file by its bytes alone. Another game's write is a change even if it's the very
  season that this one would write. A file that appears before a new season's first write is resumed
  or refused, as if it had been there from the start.
- If a write fails and the file can't then be read, both the old text and the new count as this
  sitting's, until a later save sees which is there.
