# Reviews

## 2027-01-06, at 158bdef
**No bug found.** Tried on the built program:
- All 15 given cases, which match exactly, and slow/marches.stet, which finds no winning march.
- 120 random sessions on the three plains (54 won, 56 lost, 10 unfinished), mixing lines of moves,
  moves out of reach, undos and resumes. Each plain, tally and verdict, and the losses on the line
  that `why` shows in full, matched a separate model. Each session ended with the same `board`,
  `why`, `log` and `try` as its moves played one at a time, apart from the count of undos.
- A move out of reach on night 15 and just after it, a bad word after the ending, tabs, CRs, a NUL,
  a line of a million moves (4 s), and the game's own output and save file as its input.
- A save file cut at every byte, doubled, with CRLF or a BOM, with a night after the end, and with
  a count of a million digits. Links, dangling and looping links, devices, a folder and odd names.
  Forty kills at random times during lines and undos each left a whole season.

### For the owner to decide
NOTES.md or the file's form allows each of these, but each can cost a player nights. Worst first:
1. **A sitting overwrites whatever is in its file by then, with no warning.** Open two games with
   `--save season.txt`. Type `f3 g4 g1` and `undo` in one, and then `stay` in the other. The first
   one's nights are gone, and the file's count falls from 1 to 0, though rule 11 says that it never
   falls. A won seronera season moved to that name during play was overwritten too, and so was a
   file of plain text. Should the game refuse a second sitting, or a file that has changed?
2. **`quit` neither retries a failed save nor mentions it.** With `--save dir/season.txt`, move
   dir away, type `f3 g4`, move it back and type `quit`. The line's reply does begin with "Your
   season wasn't saved.", but 38 lines follow, so that scrolls off a small terminal. The game
   exits with 0, and the file has no nights. Should `quit` try once more, and say if it can't?
3. **A file that's cut just after its third line or a later one resumes as a shorter season,** with
   no warning. Every other cut is refused. The game never leaves such a file, but a bad copy could.
   Is that acceptable?

## 2027-01-06, at 66a300c
A second review, of what the first left out. **One small bug found,** which costs no nights or saves.

### Bug: the game says "you can still bring some home" when no herd can reach the river
- **Input:** on ndutu, `e4 d6 d3 c1 a1 c1 a1 a1 b1 e1`.
- **The right answer:** the news that half is lost, with no promise that any can arrive. Five nights
  are left, and the herds are on b1, c1 and d1, six steps from the river.
- **What it did:** it printed "Fewer than half are left. You can't win now, but you can still bring
  some home." A player who believes that plays on for something that can't happen.
- It isn't rare. That news came in 155 of the 300 games below, and in 57 every herd was too far.

### Also tried, with nothing wrong
- 300 whole games on the three plains (85 won), answered prompt by prompt through pipes. A separate
  four-night search agreed that the storm's move was a best one in all 4,059 positions checked.
  Each prophecy's words, aside and reckoning, the herds' lines, `try`, the timing of the news and
  the verdict matched a separate model, also with 499,000 arrived and with exactly 500,000 lost.
  No reply took over a second or passed 80 columns.
- A real terminal: Ctrl-C at the prompt and during a line, Ctrl-D after unfinished input, pasted
  lines, an arrow key, a stop and continue, a hang-up, and non-blocking input.
- Closed input and output, a folder as input, full output and a closed pipe. Each gave NOTES.md's
  exit code. Missing, empty and misspelt options are refused, and the last of a repeated one counts.
- Saving under a 255-byte or non-UTF-8 name, through a linked folder, to the game's own output, and
  past a limit on file size. Counts that cross 2^32, 2^63 and 2^64, and a 2 GB file (refused in 2 s).
  A save keeps the file's mode, and leaves another hard link to it with the old season.

Not tried: a file or folder that the player may not write, since this review ran as root.
The three questions above still stand, and this review adds none.

Since then the bug has been fixed, and the owner has settled all three questions, as README.md gives.
