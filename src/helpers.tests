import ./board { Square, squares }
import ./clouds
import ./herds { Herds, Thousands }
import ./plains
import ./season { Season }

pub fn at(name: Str) -> Square { board.parse_square(name) else panic("no such square") }

pub fn herds_of(sizes: [(Str, Thousands)]) -> Herds {
  var herds: Herds = [0; squares]
  for (name, size) in sizes { herds[at(name)] = size }
  herds
}

// Plays from the opening until the choices or the season run out. Each picks a move for the storm
// and one for the rain.
pub fn season_after(choices: [(u8, u8)]) -> Season {
  var season = plains.Region.seronera.opening()
  for (storm_choice, rain_choice) in choices {
    if season.is_over() { break }
    storms = season.storm.moves()
    rains = clouds.rain_moves(season.rain)
    season = season.after(storms[storm_choice % storms.size], rains[rain_choice % rains.size])
  }

  season
}
