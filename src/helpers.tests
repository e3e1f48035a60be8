import ./board { Square, squares }
import ./herds { Herds, Thousands }

pub fn at(name: Str) -> Square { board.parse_square(name) else panic("no such square") }

pub fn herds_of(sizes: [(Str, Thousands)]) -> Herds {
  var herds: Herds = [0; squares]
  for (name, size) in sizes { herds[at(name)] = size }
  herds
}
