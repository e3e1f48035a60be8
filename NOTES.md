# Notes

## Rules that must always hold
1. The living, the arrived and the lost always total one million.
2. Every herd takes one step toward the nearer thunder, whichever storm that is, and stands still
   if they're equally near.
3. Grass rises two turns after the rain passes, whatever stood there, and never anywhere else.
   The dry storm waters nothing.
4. A herd on grass, wet or not, eats it all and loses nobody. A hungry herd dwindles.
5. Each prophecy comes from a line of legal play that the storm really searched, and its numbers
   are what happens on that line.
6. Neither cloud makes a move that the rules forbid, and a mistyped line never costs a night.
7. Each plain can be won, but not by just marching north: any first move, then due north every
   night, and then waiting over the river. A march with a pause isn't just marching, and may win.
8. The storm never passes up a sure win that's within its four nights.
9. The plain as it's drawn tells you all that you need to work out where grass will be tomorrow.
10. After any undos and resumes, the game answers as a fresh one would after the moves that stand,
    apart from the count of nights taken back.
11. Every night that's taken back is counted, and the count never falls.
12. However the program is stopped, the save file holds a whole season. A file that's refused is left
    untouched, and without `--save` no file is touched.
13. No file gives a position that play couldn't reach.
14. Nights played from one line leave the game, the log and the save file just as the same nights
    would if played one at a time.
15. A line with one move is answered with its night in full, or with how far away its square is.
16. A save never replaces something that another game or program had already put in the file.
17. When you quit, either your latest night or undo has been saved, or the farewell says that it
    wasn't.
18. The game says that no herd can arrive in time only when none can.

## Other rules that a player would notice
- Nothing is random: the same moves on the same plain always get the same answers.
- The storm doesn't play just to delay your half, so it may say "I looked for another way" when
  another move would put that off.
- A prophecy needn't come true. You may play otherwise, and the storm searches again every night.
- Play goes on after half has arrived, so that you can bring in more.
- The clouds may share a square, and then every herd is torn. Either may go over the river.
- One square of grass feeds a herd of any size for a night. Hooves don't harm wet ground, and rain
  doesn't harm grass.
- The game ends after night 15, or once the plain is empty. Herds still on it count as living, and
  not as arrived. It goes on after half is out of reach, and says so when fewer than half are left.
  That news adds that no herd can arrive in time if each is more steps from the river than there are
  nights left to play. Otherwise it promises nothing: "Bring some home if you can."
- A prophecy counts all who lie down from tonight to the end of its line. It's shorter than four
  nights only if the game ends on that line. The storm owns up to each four-night one when it's
  due, even as the game ends, though it then gives the numbers with no remark.
- The storm's words that a line of moves leaves out aren't told later. Their prophecies still count,
  so `why` and a reckoning may speak of one that was never printed.
- A line of moves is refused for its first move that's out of reach, and the reply names the square
  that it was counted from. A move that's left over at the ending isn't judged for its reach, but a
  word that isn't a move spoils any line.
- A prophecy adds the first of these that holds on its line, if any: your half arrives, some drink,
  nobody lies down and the storm has another night to look again, the season runs out, or half
  is lost.
- `why` hides the rain's moves on tonight's line, since they would play the game for you. It shows
  last night's line in full.
- Night 15 has no `?` marks, since the storm won't move again, and its own line is never shown in
  full.
- Commands ignore case and extra spaces. An empty line shows the plain, `?` is `help`, and the end
  of input quits.
- `undo N` takes digits alone, however many. If N is more than the nights that stand, it takes back
  nothing and says how many do. A `stay` is given as its square.
- The program leaves only on `quit` or the end of input. After the ending, any line of moves,
  `try SQUARE` or `why` gets "No night is left to play." once, even for a square out of reach.
- A save file has to be just as the game writes it: lower-case squares, single spaces, no leading
  zeros, no blank lines, and a bare newline after every line. Its count may be of any size.
- A refusal names the file's first bad line, or the first that's missing. A bad file is refused for
  that, whatever `--plain` says.
- The file is written when a season begins, and once after each line that plays or takes back
  nights, before the reply. If such a later write fails, the change stands, and only the next night,
  undo, `quit` or end of input tries again. A signal, or input or output that fails, doesn't.
- A save judges the file by its bytes alone. Another game's write is a change even if it's the very
  season that this one would write. A file that appears before a new season's first write is resumed
  or refused, as if it had been there from the start.
- If a write fails and the file can't then be read, both the old text and the new count as this
  sitting's, until a later save sees which is there.
- The exit code is 0 whoever wins. It's 2 for a wrong option, input that can't be read, a season
  that's left unsaved, or a save file that's refused, can't be read or can't be begun as the game
  starts. It's 101 if output can't be written, and 141 if its pipe closes.
