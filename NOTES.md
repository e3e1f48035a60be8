# Notes

## Rules that must always hold
1. The living, the arrived and the lost always total one million.
2. Every herd takes one step toward the nearer thunder, whichever storm that is, and stands still
   if they're equally near.
3. Grass rises two turns after the rain passes, whatever stood there, and never anywhere else.
   The dry storm waters nothing.
4. A herd on grass, wet or not, eats it all and loses nobody. A hungry herd dwindles.
5. Each prophecy comes from a line of legal play that the storm really searched, and its numbers
   are what happens on that line.
6. Neither cloud makes a move that the rules forbid, and a mistyped line never costs a night.
7. Each plain can be won, but not by just marching north: any first move, then due north every
   night, and then waiting over the river. A march with a pause isn't just marching, and may win.
8. The storm never passes up a sure win that's within its four nights.
9. The plain as it's drawn tells you all that you need to work out where grass will be tomorrow.

## Other rules that a player would notice
- Nothing is random: the same moves on the same plain always get the same answers.
- The storm doesn't play just to delay your half, so it may say "I looked for another way" when
  another move would put that off.
- A prophecy needn't come true. You may play otherwise, and the storm searches again every night.
- Play goes on after half has arrived, so that you can bring in more.
- The clouds may share a square, and then every herd is torn. Either may go over the river.
- One square of grass feeds a herd of any size for a night. Hooves don't harm wet ground, and rain
  doesn't harm grass.
- The game ends after night 15, or once the plain is empty. Herds still on it count as living, and
  not as arrived. It goes on after half is out of reach, and says so when fewer than half are left.
- A prophecy counts all who lie down from tonight to the end of its line. It's shorter than four
  nights only if the game ends on that line. The storm owns up to each four-night one when it's
  due, even as the game ends, though it then gives the numbers with no remark.
- A prophecy adds the first of these that holds on its line, if any: your half arrives, some drink,
  nobody lies down and the storm has another night to look again, the season runs out, or half
  is lost.
- `why` hides the rain's moves on tonight's line, since they would play the game for you. It shows
  last night's line in full.
- Night 15 has no `?` marks, since the storm won't move again, and its own line is never shown in
  full.
- Commands ignore case and extra spaces. An empty line shows the plain, `?` is `help`, and the end
  of input quits.
- The exit code is 0 whoever wins, 2 for a wrong option or input that can't be read, 101 if output
  can't be written, and 141 if its pipe closes.
