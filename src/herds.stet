// How the herds answer the two thunders.
import ./board { Square, distance, squares }

// Wildebeest are counted in thousands.
pub const million = 1000
pub type Thousands = Int where 0 <= it <= million

// How many stand on each square. Herds that meet become one.
pub type Herds = [Thousands; squares]

// Returns the square where a herd ends the night.
pub fn destination(herd: Square, rain: Square, storm: Square) -> Square {
  claim if distance(herd, rain) == distance(herd, storm) { result == herd }
  claim if distance(herd, rain) < distance(herd, storm) { result == board.step_toward(herd, rain) }
  claim if distance(herd, storm) < distance(herd, rain) { result == board.step_toward(herd, storm) }

  thunder = nearer_thunder(herd, rain, storm) else return herd
  board.step_toward(herd, thunder)
}

// Returns none if the herd is torn between the two.
pub fn nearer_thunder(herd: Square, one: Square, other: Square) -> Square? {
  lead = distance(herd, other) - distance(herd, one)
  if lead > 0 { one } else if lead < 0 { other } else { none }
}

// The wildebeest can't tell the two storms apart.
pub proof fn thunders_sound_alike(herd: Square, one: Square, other: Square) {
  claim destination(herd, one, other) == destination(herd, other, one)
}

// How many end the night on `square`, of those that began it on the first `count` squares.
pub spec fn gathered(herds: Herds, rain: Square, storm: Square, square: Int, count: Int) -> Int {
  if count <= 0 or count > squares { return 0 }
  from = count - 1
  coming = if destination(from, rain, storm) == square { herds[from] } else { 0 }
  gathered(herds, rain, storm, square, from) + coming
}

// Moves every herd at once.
pub fn walk(herds: Herds, rain: Square, storm: Square) -> Herds {
  proved require herds.sum() <= million
  claim never panics
  claim result.sum() == herds.sum()
  claim every square in 0..squares {
    result[square] == gathered(herds, rain, storm, square, squares)
  }

  var walked: Herds = [0; squares]
  for from, size in herds {
    invariant walked.sum() == herds[..from].sum()
    invariant every square in 0..squares {
      walked[square] == gathered(herds, rain, storm, square, from)
    }

    if size > 0 { walked[destination(from, rain, storm)] += size }
  }

  walked
}
