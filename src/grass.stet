// Rain, grass and hunger, on one square for one night.
import ./board { Square, distance }
import ./herds { Thousands }

pub type Ground = bare | wet | grass | wet_grass

fn Ground.has_grass(self) -> Bool { self is :grass | :wet_grass }

// Rain falls on the cloud's own square and the four beside it.
pub fn is_rained_on(square: Square, rain: Square) -> Bool {
  distance(square, rain) <= 1 and not board.is_river(square)
}

// Ground that's rained on in one turn is wet in the next, and has grass in the one after that,
// provided that the rain has left it. Neither hooves nor grazing dry it. A square holds one meal at
// most, so nothing is saved where grass rises under grass.
pub fn next_ground(ground: Ground, is_grazed: Bool, has_rain: Bool) -> Ground {
  stands = ground.has_grass() and not is_grazed
  if has_rain {
    return if stands { :wet_grass } else { :wet }
  }

  if stands or ground is :wet | :wet_grass { :grass } else { :bare }
}

// How many of a herd lie down when it ends the night on this ground.
pub fn starved(size: Thousands, ground: Ground) -> Thousands {
  claim result <= size
  claim (result == 0) == (size == 0 or ground is :grass | :wet_grass)

  // A hungry herd loses a tenth, rounded up to a whole thousand.
  claim if ground is :bare | :wet { size <= result * 10 < size + 10 }

  if ground.has_grass() { 0 } else { size.ceil_div(10) }
}
