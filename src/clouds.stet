// Where each cloud may move.
import ./board { Square, column, distance, row, squares }

pub const rain_reach = 3
pub const storm_stride = 2

// The rain may also stay where it is.
pub fn rain_can_reach(from: Square, to: Square) -> Bool { distance(from, to) <= rain_reach }

pub fn rain_moves(from: Square) -> List<Square> {
  claim every to in result { distance(from, to) <= 3 }

  var moves = List<Square>()
  for to in 0..squares {
    if rain_can_reach(from, to) { moves.push(to) }
  }

  moves
}

pub table Heading | dx: Int | dy: Int | words: Str {
  north           | 0       | 1       | "north"
  north_east      | 1       | 1       | "north-east"
  east            | 1       | 0       | "east"
  south_east      | 1       | -1      | "south-east"
  south           | 0       | -1      | "south"
  south_west      | -1      | -1      | "south-west"
  west            | -1      | 0       | "west"
  north_west      | -1      | 1       | "north-west"
}

pub data Storm { square: Square, heading: Heading }

// Whether the turn from one heading to the other is more than a right angle.
fn turns_back(from: Heading, to: Heading) -> Bool { from.dx * to.dx + from.dy * to.dy < 0 }

// Returns none if the storm would leave the board.
fn Storm.blown(self, heading: Heading) -> Storm? {
  x = column(@square) + storm_stride * heading.dx
  y = row(@square) + storm_stride * heading.dy
  Storm { square: try board.square_at(x, y), heading }
}

// The storm can't hover, and it turns back only out of a corner. That's what lets the rain win a
// herd back from it, and guess where it will lead one.
pub fn Storm.moves(self) -> List<Storm> {
  on_board = Heading.all.filter_map(heading => @blown(heading))
  onward = on_board.filter(next => not turns_back(@heading, next.heading))
  if onward.is_empty() { on_board } else { onward }
}
