// A season as a file. It holds only the moves, and reading it plays them again, so no file can give
// a position that play couldn't reach.
import big { Nat }
import ./board { Square, name }
import ./clouds
import ./game { Game }
import ./plains { Plain }

const title = "The Other Thunder 1"

pub table Fault | message: LogLine {
  unended       | "the file ends too soon"
  no_title      | "this isn't a season of The Other Thunder, version 1"
  no_plain      | "expected the plain, as in: plain ndutu"
  no_count      | "expected the nights taken back, as in: taken back 0"
  no_night      | "expected the storm's square and the rain's, as in: i3 f3"
  after_the_end | "the season has already ended"
  wrong_storm   | "the storm wouldn't have chosen that square"
  out_of_reach  | "the rain can't reach that square"
}

pub data BadLine { number: Int, fault: Fault }

pub fn write(game: Game) -> Text {
  var text = "{title}\nplain {game.plain.name}\ntaken back {game.taken_back}\n"
  for night in game.nights() { text.add("{name(night.storm.square)} {name(night.rain)}\n") }
  text
}

// Accepts just what `write` could have written, and otherwise fails with the first bad line.
pub fn read(file: [u8]) -> Game {
  // Game's own claims then say that each night followed the rules, with the storm's own choice.
  claim if succeeds { result.opening() == result.plain.opening() }

  var lines = Lines { rest: file }
  if lines.next() != title { fail lines.bad(:no_title) }
  plain = parse_plain(lines.next()) else fail lines.bad(:no_plain)
  taken_back = parse_count(lines.next()) else fail lines.bad(:no_count)

  var game = Game(plain, taken_back)
  while not lines.rest.is_empty() {
    invariant game.plain == plain and game.opening() == plain.opening()

    (storm, rain) = parse_night(lines.next()) else fail lines.bad(:no_night)
    if game.season.is_over() { fail lines.bad(:after_the_end) }
    if storm != game.latest.storm().square { fail lines.bad(:wrong_storm) }
    if not clouds.rain_can_reach(game.season.rain, rain) { fail lines.bad(:out_of_reach) }
    game.play_night(rain)
  }

  game
}

// `number` is that of the line that was read last.
type Lines { rest: [u8], number: Int = 0 }

fn Lines.next(edit self) -> Text {
  @number += 1
  (line, some(rest)) = @rest.cut('\n') else fail @bad(:unended)
  @rest = rest
  line.utf8_lossy()
}

fn Lines.bad(self, fault: Fault) -> BadLine { BadLine { number: @number, fault } }

fn parse_plain(line: Str) -> Plain? { Plain.from_name(try line.strip_prefix("plain ")) }

fn parse_count(line: Str) -> Nat? {
  digits = try line.strip_prefix("taken back ")
  if digits != "0" and digits.starts_with("0") { return none }
  Nat.parse_decimal(digits, max_digits: digits.size)
}

fn parse_night(line: Str) -> (Square, Square)? {
  (storm, rain) = line.cut(' ')
  (try board.parse_square(storm), try board.parse_square(try rain))
}
