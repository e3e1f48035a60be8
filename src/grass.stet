// Rain, grass and hunger, on one square for one night.
import ./board { Square, distance }
import ./herds { Thousands }

pub type Ground = bare | wet | grass

// Rain falls on the cloud's own square and the four beside it.
pub fn is_rained_on(square: Square, rain: Square) -> Bool {
  distance(square, rain) <= 1 and not board.is_river(square)
}

// Ground that's rained on in one turn is wet in the next, and has grass in the one after that,
// provided that the rain has left it. Wet ground is no food, and hooves don't harm it.
pub table next_ground(ground: Ground, is_grazed: Bool, has_rain: Bool) -> Ground {
  :grass | false | _     => :grass
  _      | _     | true  => :wet
  :wet   | _     | false => :grass
  _      | _     | false => :bare
}

// How many of a herd lie down when it ends the night on this ground.
pub fn starved(size: Thousands, ground: Ground) -> Thousands {
  claim result <= size
  claim (result == 0) == (ground == :grass or size == 0)

  // A hungry herd loses a tenth, rounded up to a whole thousand.
  claim if ground != :grass { size <= result * 10 < size + 10 }

  if ground == :grass { 0 } else { size.ceil_div(10) }
}
