// The squares of the plain, and how to get from one to another.

pub const columns = 9
pub const rows = 7
pub const squares = columns * rows

// Squares are numbered from the south-west corner, a row at a time. The last row is the river.
pub type Square = Int where 0 <= it < squares

pub fn column(square: Square) -> Int { square % columns }
pub fn row(square: Square) -> Int { square / columns }
pub fn rows_to_river(square: Square) -> Int { rows - 1 - row(square) }

pub fn is_river(square: Square) -> Bool {
  claim result == (square >= 54)  // a7 to i7

  rows_to_river(square) == 0
}

// Returns none if the place is off the board.
pub fn square_at(x: Int, y: Int) -> Square? {
  claim (result is not none) == (0 <= x < columns and 0 <= y < rows)
  claim if result is some(square) { column(square) == x and row(square) == y }

  if 0 <= x < columns and 0 <= y < rows { y * columns + x } else { none }
}

// Counts steps north, south, east and west. Nothing on the ground moves diagonally.
pub fn distance(from: Square, to: Square) -> Int {
  (column(to) - column(from)).abs() + (row(to) - row(from)).abs()
}

// The two squares share a side, on a board that's nine squares wide.
pub spec fn are_neighbors(one: Square, other: Square) -> Bool {
  (one - other).abs() == 9 or ((one - other).abs() == 1 and max(one, other) % 9 != 0)
}

// No walk is shorter than the distance, and `step_toward` shows that one is as short.
pub proof fn distance_counts_steps(from: Square, next: Square, to: Square) {
  claim distance(from, to) >= 0 and (distance(from, to) == 0) == (from == to)
  claim (distance(from, next) == 1) == are_neighbors(from, next)
  claim if are_neighbors(from, next) { distance(from, to) <= 1 + distance(next, to) }
}

// Takes one step along the longer gap, or north or south if the gaps are equal.
pub fn step_toward(from: Square, to: Square) -> Square {
  claim if from == to {
    result == from
  } else {
    distance(from, result) == 1 and distance(result, to) == distance(from, to) - 1
  }

  // It leaves its column only if that's strictly the longer gap.
  claim (column(result) != column(from)) == (2 * (row(to) - row(from)).abs() < distance(from, to))

  east = column(to) - column(from)
  north = row(to) - row(from)
  if east.abs() > north.abs() { from + east.sign() } else { from + north.sign() * columns }
}

pub fn column_letter(square: Square) -> Char { Char(u8('a' + column(square))) }

// Names a square as chess does, from a1 to i7.
pub fn name(square: Square) -> Text { "{column_letter(square)}{row(square) + 1}" }

pub fn parse_square(text: Str) -> Square? {
  [letter, digit] = text.bytes else return none
  square_at(Int(letter) - 'a', Int(digit) - '1')
}
