// The pages that a player is shown. None of this changes the game.
import ./board { name }
import ./game { Game }
import ./picture { head_count }
import ./report
import ./season { goal }
import ./voice

pub const welcome = """
  THE OTHER THUNDER

  You are the rain. The other cloud is a storm with no water in it, and the
  wildebeest can't tell you apart. Every night, each herd steps toward the nearer
  thunder. Grass rises two nights after you pass, and a herd without it dwindles.
  Bring half the million to the river in the north. Type help for the rules.
  """

pub const help = """
  Bring 500,000 to the river, on row 7, before the fifteenth night is over.
  A step is one square north, south, east or west. Each night:

  1. The dry storm blows two squares in a straight or diagonal line. It can't
     hover, or turn by more than a right angle unless it's cornered. A ? marks
     each square where it may be tomorrow night.
  2. You move up to three steps, or stay.
  3. Every herd takes one step toward the thunder that's fewer steps away. It
     closes the longer gap, and goes north or south if the gaps are equal. If
     both thunders are as near, it stands still. Herds that meet become one.
  4. A herd on grass, wet or not, eats it all. A herd on any other ground loses
     a tenth, rounded up to a thousand. A herd in the river has arrived, and is
     safe.
  5. You wet your square and the four beside it, whether or not grass stands
     there. A wet square that you have left has grass by morning, even if a herd
     has just grazed it: water it on night 1, be gone on night 2, and it feeds a
     herd from night 3 on. Grass stands until it's eaten, and a square holds one
     meal at most.

  A herd at your heels finds only mud. Water ahead of it, or where the storm is
  about to lead it.

    e4       move to e4, and let the night pass
    stay     let the night pass where you are
    try e4   see what the herds would do, without moving
    why      see the line of play behind the storm's prophecy
    undo     take back a night, or several with undo 3. Each one is counted
    log      list the nights that stand
    board    show the plain again
    help     show these rules again
    quit     leave

  Type several moves on one line, as in f3 g4 stay g1, to play those nights in
  order. If one of them can't be played, none is.

  Start the game with --save FILE to keep the season there after every night and
  every undo. Start it the same way to return to that season.
  """

pub fn introduction(game: Game) -> Text { "{welcome}\n\n{current(game)}" }

pub fn welcome_back(game: Game) -> Text {
  "{welcome}\n\nYou return to {game.plain.name}.\n\n{current(game)}"
}

// What `board` shows.
pub fn current(game: Game) -> Text {
  if game.season.is_over() { ending(game) } else { coming_night(game) }
}

// The plain as the rain finds it on its turn, and what the storm says.
pub fn coming_night(game: Game) -> Text {
  // The plain that's drawn is the one that `respond` plays the night on, with the same storm.
  claim before picture.draw(drawn, blown) { drawn == game.season and blown == game.latest.storm() }
  claim picture.draw.calls.size == 1
  claim before voice.foretell(spoken) { spoken == game.latest }
  claim voice.foretell.calls.size == 1

  storm = game.latest.storm()
  var lines: List<Text> = [
    picture.draw(game.season, storm),
    picture.legend,
    "",
    "The dry storm blows {storm.heading.words} to {name(storm.square)}, and says quietly:",
  ]
  if reckoning(game) is some(words) { lines.push(words) }

  lines.push(voice.quoted(voice.foretell(game.latest)))
  "{lines.join("\n")}\n\n{prompt(game)}"
}

fn ending(game: Game) -> Text {
  closing = if game.season.living() == 0 { "The plain is empty." } else { "The season is over." }
  verdict = if game.season.is_won() {
    "You win: {head_count(game.season.arrived)} stand in the river."
  } else {
    "The dry storm wins: you are {head_count(goal - game.season.arrived)} short."
  }

  var speeches = List<Text>()
  if reckoning(game) is some(words) { speeches.push(words) }
  speeches.push(voice.quoted(voice.farewell(game.season)))
  "{closing}\n{picture.tally(game.season)}\n\n{speeches.join("\n")}\n\n"
    + "{with_count(game, verdict)}\n\n{prompt(game)}"
}

fn reckoning(game: Game) -> Text? {
  claim before voice.reckon(prophecy, now) { game.due() == prophecy and now == game.season }
  claim (result is none) == (game.due() is none)

  voice.quoted(voice.reckon(try game.due(), game.season))
}

// The rain's moves on tonight's line are the best that the storm could find for it, so showing them
// now would play the game for the player. They're shown a night later.
pub fn why(game: Game) -> Text {
  claim before report.table_of_nights(start, nights, shows_rain) {
    if shows_rain {
      game.earlier.last() is some(previous)
        and start == previous.start
        and nights == previous.nights
    } else {
      start == game.latest.start and nights == game.latest.nights
    }
  }

  claim report.table_of_nights.calls.size == if game.earlier.is_empty() { 1 } else { 2 }

  caveat = if game.season.is_last_night() {
    "Your own move stays hidden."
  } else {
    "Your own moves stay hidden until tomorrow,\nand the storm will think again each night."
  }

  tonight = report.table_of_nights(game.latest.start, game.latest.nights, shows_rain: false)
  var passages: List<Text> = ["The line behind tonight's prophecy. {caveat}\n{tonight}"]
  if game.earlier.last() is some(previous) {
    last_night = report.table_of_nights(previous.start, previous.nights, shows_rain: true)
    passages.push("The line behind last night's:\n{last_night}")
  }

  passages.push(prompt(game))
  passages.join("\n\n")
}

pub fn log(game: Game) -> Text {
  rows = report.table_of_nights(game.opening(), game.nights(), shows_rain: true)
  "The season so far, on {game.plain.name}:\n{with_count(game, rows)}\n\n{prompt(game)}"
}

// Puts the count of nights taken back on a line under the text, once there are any.
fn with_count(game: Game, text: Str) -> Text {
  if game.taken_back.is_zero() { text } else { "{text}\nNights taken back: {game.taken_back}" }
}

pub fn prompt(game: Game) -> Text {
  if game.season.is_over() { return "The season is done. (undo, log, quit)" }
  square = name(game.season.rain)
  "You are over {square}. Where to? (a square, stay, try SQUARE, why, undo, help, quit)"
}
