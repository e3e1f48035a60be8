import ./board { Square, squares }
import ./clouds { Storm }
import ./grass { Ground }
import ./herds { Herds, Thousands }
import ./plains
import ./season { Season }

pub fn at(name: Str) -> Square { board.parse_square(name) else panic("no such square") }

pub fn herds_of(sizes: [(Str, Thousands)]) -> Herds {
  var herds: Herds = [0; squares]
  for (name, size) in sizes { herds[at(name)] = size }
  herds
}

// Plays from the opening until the choices or the season run out. Each picks a move for the storm
// and one for the rain.
pub fn season_after(choices: [(u8, u8)]) -> Season {
  var season = plains.Plain.seronera.opening()
  for (storm_choice, rain_choice) in choices {
    if season.is_over() { break }
    storms = season.storm.moves()
    rains = clouds.rain_moves(season.rain)
    season = season.after(storms[storm_choice % storms.size], rains[rain_choice % rains.size])
  }

  season
}

// Plays one night, with the squares that the two clouds move to.
pub fn night_after(season: Season, storm: Str, rain: Str) -> Season {
  blown = season.storm.moves().first_where(next => next.square == at(storm)) else panic("no move")
  season.after(blown, at(rain))
}

// Lets nights pass while the two clouds go round the south-west corner together, so that every herd
// stands torn where it began.
pub fn torn_for(nights: Int, sizes: [(Str, Thousands)], ground: Ground) -> Season {
  first_storm = Storm { square: at("a1"), heading: :south }
  var season = Season.new(herds_of(sizes), [ground; squares], at("a1"), first_storm)
  for night in 0..nights {
    square = ["c1", "c3", "a3", "a1"][night % 4]
    season = night_after(season, square, square)
  }

  season
}
