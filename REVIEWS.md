# Reviews

## 2027-01-06, at 158bdef
**No bug found.** Tried on the built program:
- All 15 given cases, which match exactly, and slow/marches.stet, which finds no winning march.
- 120 random sessions on the three plains (54 won, 56 lost, 10 unfinished), mixing lines of moves,
  moves out of reach, undos and resumes. Each plain, tally and verdict, and the losses on the line
  that `why` shows in full, matched a separate model. Each session ended with the same `board`,
  `why`, `log` and `try` as its moves played one at a time, apart from the count of undos.
- A move out of reach on night 15 and just after it, a bad word after the ending, tabs, CRs, a NUL,
  a line of a million moves (4 s), and the game's own output and save file as its input.
- A save file cut at every byte, doubled, with CRLF or a BOM, with a night after the end, and with
  a count of a million digits. Links, dangling and looping links, devices, a folder and odd names.
  Forty kills at random times during lines and undos each left a whole season.

### For the owner to decide
NOTES.md or the file's form allows each of these, but each can cost a player nights. Worst first:
1. **A sitting overwrites whatever is in its file by then, with no warning.** Open two games with
   `--save season.txt`. Type `f3 g4 g1` and `undo` in one, and then `stay` in the other. The first
   one's nights are gone, and the file's count falls from 1 to 0, though rule 11 says that it never
   falls. A won seronera season moved to that name during play was overwritten too, and so was a
   file of plain text. Should the game refuse a second sitting, or a file that has changed?
2. **`quit` neither retries a failed save nor mentions it.** With `--save dir/season.txt`, move
   dir away, type `f3 g4`, move it back and type `quit`. The line's reply does begin with "Your
   season wasn't saved.", but 38 lines follow, so that scrolls off a small terminal. The game
   exits with 0, and the file has no nights. Should `quit` try once more, and say if it can't?
3. **A file that's cut just after its third line or a later one resumes as a shorter season,** with
   no warning. Every other cut is refused. The game never leaves such a file, but a bad copy could.
   Is that acceptable?
