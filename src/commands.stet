// What the player can type.
import ./board { Square }

pub type Count = Int where it >= 1

pub type Command =
  | move(Square)
  | stay
  | preview(Square)
  | why
  | undo(Count)
  | log
  | board
  | help
  | quit
  | unknown

pub fn parse(line: [u8]) -> Command {
  text = line.utf8_lossy().lower_ascii()
  match text.words().list() {
    ["stay"] => :stay
    [] | ["board"] => :board
    ["why"] => :why
    ["undo"] => :undo(1)
    ["undo", word] => if parse_count(word) is some(nights) { :undo(nights) } else { :unknown }
    ["log"] => :log
    ["help"] | ["?"] => :help
    ["quit"] => :quit
    ["try", word] => if board.parse_square(word) is some(square) {
      :preview(square)
    } else {
      :unknown
    }
    [word] => if board.parse_square(word) is some(square) { :move(square) } else { :unknown }
    else => :unknown
  }
}

// A number that's too large to hold is still a number, and is more nights than any season has.
fn parse_count(word: Str) -> Count? { Count.of(try word.parse_size_clamped()) }

expect parse("b1") == :move(1)
expect parse("  B1 \t") == :move(1)
expect parse("Stay") == :stay
expect parse("try c1") == :preview(2)
expect parse("try") == :unknown
expect parse("undo") == :undo(1)
expect parse("  UNDO  12 ") == :undo(12)
expect parse("undo 99999999999999999999999") is :undo(nights) and nights > 15
expect parse("undo {each("0", "00", "two", "-1", "+1", "1.0", "1 1")}") == :unknown
expect parse("log") == :log
expect parse("") == :board
expect parse("j1") == :unknown
expect parse("b1 c1") == :unknown
expect parse([0xff, '1']) == :unknown
