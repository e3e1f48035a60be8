// What the player can type.
import ./board { Square }

pub type Count = Int where it >= 1

pub type Move = to(Square) | stay
pub type Moves = List<Move> where it.size >= 1

pub type Command =
  | play(Moves)
  | preview(Square)
  | why
  | undo(Count)
  | log
  | board
  | help
  | quit
  | unknown

pub fn parse(line: [u8]) -> Command {
  text = line.utf8_lossy().lower_ascii()
  words = text.words().list()
  match words {
    [] | ["board"] => :board
    ["why"] => :why
    ["undo"] => :undo(1)
    ["undo", word] => if parse_count(word) is some(nights) { :undo(nights) } else { :unknown }
    ["log"] => :log
    ["help"] | ["?"] => :help
    ["quit"] => :quit
    ["try", word] => if board.parse_square(word) is some(square) {
      :preview(square)
    } else {
      :unknown
    }
    else => if parse_moves(words) is some(moves) { :play(moves) } else { :unknown }
  }
}

// Returns none unless every word is a move.
fn parse_moves(words: [Str]) -> Moves? {
  var moves = List<Move>()
  for word in words {
    moves.push(if word == "stay" { :stay } else { :to(try board.parse_square(word)) })
  }

  Moves.of(moves)
}

// A number that's too large to hold is still a number, and is more nights than any season has.
fn parse_count(word: Str) -> Count? { Count.of(try word.parse_size_clamped()) }

expect parse("b1") == :play([:to(1)])
expect parse("  B1 \t") == :play([:to(1)])
expect parse("Stay") == :play([:stay])
expect parse("b1 c1") == :play([:to(1), :to(2)])
expect parse(" STAY  B1\tstay b1 ") == :play([:stay, :to(1), :stay, :to(1)])
expect parse("try c1") == :preview(2)
expect parse("try") == :unknown
expect parse("undo") == :undo(1)
expect parse("  UNDO  12 ") == :undo(12)
expect parse("undo 99999999999999999999999") is :undo(nights) and nights > 15
expect parse("undo {each("0", "00", "two", "-1", "+1", "1.0", "1 1")}") == :unknown
expect parse("log") == :log
expect parse("") == :board
expect parse("j1") == :unknown
expect parse(each("b1 j1", "moo b1", "b1 moo c1", "b1, c1", "b1c1")) == :unknown
expect parse(each("b1 undo", "undo b1", "stay quit", "b1 try c1", "try b1 c1")) == :unknown
expect parse([0xff, '1']) == :unknown
