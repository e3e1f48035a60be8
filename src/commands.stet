// What the player can type.
import ./board { Square }

pub type Command = move(Square) | stay | preview(Square) | why | board | help | quit | unknown

pub fn parse(line: [u8]) -> Command {
  text = line.utf8_lossy().lower_ascii()
  match text.words().list() {
    ["stay"] => :stay
    [] | ["board"] => :board
    ["why"] => :why
    ["help"] | ["?"] => :help
    ["quit"] => :quit
    ["try", word] => if board.parse_square(word) is some(square) {
      :preview(square)
    } else {
      :unknown
    }
    [word] => if board.parse_square(word) is some(square) { :move(square) } else { :unknown }
    else => :unknown
  }
}

expect parse("b1") == :move(1)
expect parse("  B1 \t") == :move(1)
expect parse("Stay") == :stay
expect parse("try c1") == :preview(2)
expect parse("try") == :unknown
expect parse("") == :board
expect parse("j1") == :unknown
expect parse("b1 c1") == :unknown
expect parse([0xff, '1']) == :unknown
