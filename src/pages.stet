// The fixed text of the game.

pub const welcome = """
  THE OTHER THUNDER

  You are the rain. The other cloud is a storm with no water in it, and the
  wildebeest can't tell you apart. Every night, each herd steps toward the nearer
  thunder. Grass rises two nights after you pass, and a herd without it dwindles.
  Bring half the million to the river in the north. Type help for the rules.
  """

pub const help = """
  Bring 500,000 to the river, on row 7, before the fifteenth night is over.
  A step is one square north, south, east or west. Each night:

  1. The dry storm blows two squares in a straight or diagonal line. It can't
     hover, or turn by more than a right angle unless it's cornered. A ? marks
     each square where it may be tomorrow night.
  2. You move up to three steps, or stay.
  3. Every herd takes one step toward the thunder that's fewer steps away. It
     closes the longer gap, and goes north or south if the gaps are equal. If
     both thunders are as near, it stands still. Herds that meet become one.
  4. A herd on grass, wet or not, eats it all. A herd on any other ground loses
     a tenth, rounded up to a thousand. A herd in the river has arrived, and is
     safe.
  5. You wet your square and the four beside it, whether or not grass stands
     there. A wet square that you have left has grass by morning, even if a herd
     has just grazed it: water it on night 1, be gone on night 2, and it feeds a
     herd from night 3 on. Grass stands until it's eaten, and a square holds one
     meal at most.

  A herd at your heels finds only mud. Water ahead of it, or where the storm is
  about to lead it.

    e4       move to e4, and let the night pass
    stay     let the night pass where you are
    try e4   see what the herds would do, without moving
    why      see the line of play behind the storm's prophecy
    undo     take back a night, or several with undo 3. Each one is counted
    log      list the nights that stand
    board    show the plain again
    help     show these rules again
    quit     leave

  Type several moves on one line, as in f3 g4 stay g1, to play those nights in
  order. If one of them can't be played, none is.

  Start the game with --save FILE to keep the season there after every night and
  every undo. Start it the same way to return to that season.
  """
