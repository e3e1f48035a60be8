// Where each cloud may move.
import ./board { Square, column, distance, row, squares }

pub const rain_reach = 3
pub const storm_stride = 2

// The rain may also stay where it is.
pub fn rain_can_reach(from: Square, to: Square) -> Bool { distance(from, to) <= rain_reach }

pub fn rain_moves(from: Square) -> List<Square> {
  claim every to in result { distance(from, to) <= 3 }
  claim every to: Square {
    if distance(from, to) <= 3 { result.has(to) }
  }

  var moves = List<Square>()
  for to in 0..squares {
    if rain_can_reach(from, to) { moves.push(to) }
  }

  moves
}

pub table Heading | dx: Int | dy: Int | words: Str {
  north           | 0       | 1       | "north"
  north_east      | 1       | 1       | "north-east"
  east            | 1       | 0       | "east"
  south_east      | 1       | -1      | "south-east"
  south           | 0       | -1      | "south"
  south_west      | -1      | -1      | "south-west"
  west            | -1      | 0       | "west"
  north_west      | -1      | 1       | "north-west"
}

pub data Storm { square: Square, heading: Heading }

// Whether the turn from one heading to the other is more than a right angle.
fn turns_back(from: Heading, to: Heading) -> Bool {
  claim result == not is_within_right_angle(from, to)

  from.dx * to.dx + from.dy * to.dy < 0
}

// Returns none if the storm would leave the board.
fn Storm.blown(self, heading: Heading) -> Storm? {
  claim every next: Storm {
    (result == next) == (next.heading == heading and is_two_squares_on(@square, next))
  }

  x = column(@square) + storm_stride * heading.dx
  y = row(@square) + storm_stride * heading.dy
  Storm { square: try board.square_at(x, y), heading }
}

// The storm's rule, in a player's terms. It's stated without the table of headings or the stride,
// so that a slip in those can't change it. `to` is two squares away, the way that it's heading.
pub spec fn is_two_squares_on(from: Square, to: Storm) -> Bool {
  gap = (column(to.square) - column(from), row(to.square) - row(from))
  match to.heading {
    :north => gap == (0, 2)
    :north_east => gap == (2, 2)
    :east => gap == (2, 0)
    :south_east => gap == (2, -2)
    :south => gap == (0, -2)
    :south_west => gap == (-2, -2)
    :west => gap == (-2, 0)
    :north_west => gap == (-2, 2)
  }
}

// The eight headings are in compass order, so a right angle is two of them, either way round.
pub spec fn is_within_right_angle(from: Heading, to: Heading) -> Bool {
  eighths = (Int(to) - Int(from)).abs()
  eighths <= 2 or eighths >= 6
}

// It's blowing straight into a corner, and is on one of the four squares there.
pub spec fn is_cornered(storm: Storm) -> Bool {
  (x, y) = (column(storm.square), row(storm.square))
  match storm.heading {
    :north_east => x >= 7 and y >= 5
    :south_east => x >= 7 and y <= 1
    :south_west => x <= 1 and y <= 1
    :north_west => x <= 1 and y >= 5
    else => false
  }
}

pub spec fn is_onward(from: Storm, to: Storm) -> Bool {
  is_two_squares_on(from.square, to) and is_within_right_angle(from.heading, to.heading)
}

// Two squares, and no turning back unless it's cornered.
pub spec fn may_blow(from: Storm, to: Storm) -> Bool {
  if is_cornered(from) { is_two_squares_on(from.square, to) } else { is_onward(from, to) }
}

// The storm can't hover, and it turns back only out of a corner. That's what lets the rain win a
// herd back from it, and guess where it will lead one.
pub fn Storm.moves(self) -> List<Storm> {
  claim every next: Storm { result.has(next) == may_blow(self, next) }

  // It's never stuck, and never sits on a herd for a second night.
  claim not result.is_empty()
  claim every next in result { next.square != @square }

  on_board = Heading.all.filter_map(heading => @blown(heading))
  onward = on_board.filter(next => not turns_back(@heading, next.heading))
  prove every next: Storm { on_board.has(next) == is_two_squares_on(@square, next) }
  prove every next: Storm { onward.has(next) == is_onward(self, next) }
  proof only_a_corner_blocks(self)
  if onward.is_empty() { on_board } else { onward }
}

proof fn only_a_corner_blocks(storm: Storm) {
  claim if is_cornered(storm) {
    every next: Storm { not is_onward(storm, next) }
  }

  claim is_cornered(storm) or any next: Storm { is_onward(storm, next) }

  // Anywhere else, it can go on along a row or a column.
  prove is_cornered(storm)
    or can_turn(storm, :north)
    or can_turn(storm, :east)
    or can_turn(storm, :south)
    or can_turn(storm, :west)
}

spec fn can_turn(storm: Storm, heading: Heading) -> Bool {
  storm.blown(heading) is some(next) and is_onward(storm, next)
}
