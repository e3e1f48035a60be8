// What the tests share: ways to set up a plain, to play on it, and to spell what's expected.
import ./board { Square, squares }
import ./clouds { Heading, Storm }
import ./commands
import ./game { Game, game_from }
import ./grass { Ground }
import ./herds { Herds, Thousands }
import ./plains { Plain }
import ./replies
import ./season { Land, Season }

pub fn at(name: Str) -> Square { board.parse_square(name) else panic("no such square") }

pub fn herds_of(sizes: [(Str, Thousands)]) -> Herds {
  var herds: Herds = [0; squares]
  for (name, size) in sizes { herds[at(name)] += size }
  herds
}

// A plain with the storm on a1. It has the same ground everywhere, apart from `grass_on`.
pub fn season_of(
  sizes: [(Str, Thousands)],
  rain: Str,
  ground: Ground = :bare,
  grass_on: [Str] = [],
  heading: Heading = :east,
) -> Season {
  var land: Land = [ground; squares]
  for name in grass_on { land[at(name)] = :grass }
  Season.new(herds_of(sizes), land, at(rain), Storm { square: at("a1"), heading })
}

// Plays one night, with the squares that the two clouds move to.
pub fn night_after(season: Season, storm: Str, rain: Str) -> Season {
  blown = season.storm.moves().first_where(next => next.square == at(storm)) else panic("no move")
  season.after(blown, at(rain))
}

// Lets nights pass while the two clouds go round the south-west corner together, so that every herd
// stands torn where it began.
pub fn torn_for(nights: Int, sizes: [(Str, Thousands)], ground: Ground) -> Season {
  var season = season_of(sizes, "a1", ground, heading: :south)
  for night in 0..nights {
    square = ["c1", "c3", "a3", "a1"][night % 4]
    season = night_after(season, square, square)
  }

  season
}

// Each of these turns a drawn byte into one of a cloud's legal moves.
pub fn pick_storm(season: Season, choice: u8) -> Storm {
  moves = season.storm.moves()
  moves[choice % moves.size]
}

pub fn pick_rain(season: Season, choice: u8) -> Square {
  moves = clouds.rain_moves(season.rain)
  moves[choice % moves.size]
}

pub fn pick_moves(season: Season, choice: (u8, u8)) -> (Storm, Square) {
  (pick_storm(season, choice.0), pick_rain(season, choice.1))
}

// Plays from seronera's opening until the choices or the season run out.
pub fn season_after(choices: [(u8, u8)]) -> Season {
  var season = Plain.seronera.opening()
  for choice in choices {
    if season.is_over() { break }
    (storm, rain) = pick_moves(season, choice)
    season = season.after(storm, rain)
  }

  season
}

// A game on bare ground, with the rain by the river on the east, far from the storm.
pub fn game_of(sizes: [(Str, Thousands)]) -> Game { game_from(season_of(sizes, rain: "i6")) }

// Types a line at the game, and returns the reply.
pub fn hear(edit game: Game, line: Str) -> Text { replies.respond(edit game, commands.parse(line)) }

// The reply to each of these lines, in a new game on ndutu.
pub fn replies_to(lines: [Str]) -> List<Text> {
  var game = Game(:ndutu)
  lines.map(line => hear(edit game, line))
}

// All that the game says of its position, apart from the count of nights taken back.
pub fn answers(edit game: Game) -> List<Text> {
  ["board", "why", "log", "try {board.name(game.season.rain)}", "help"].flat_map(line => {
    hear(edit game, line)
      .lines()
      .filter(told => not told.starts_with("Nights taken back"))
      .map(told => "{told}")
  })
}

pub fn unwrapped(text: Str) -> Text { text.words().list().join(" ") }

// The prompts and the file are spelled out again here, so that a slip in the game's would show.
pub fn prompt(square: Str) -> Text {
  "You are over {square}. Where to? (a square, stay, try SQUARE, why, undo, help, quit)"
}

pub const final_prompt = "The season is done. (undo, log, quit)"

pub fn file_text(nights: [Str] = [], taken_back: Str = "0", plain: Str = "ndutu") -> Text {
  "The Other Thunder 1\nplain {plain}\ntaken back {taken_back}\n"
    + nights.map(night => "{night}\n").join("")
}

pub const new_season = file_text()
