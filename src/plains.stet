// The plains on which a season can begin.
import ./board { Square, squares }
import ./clouds { Storm }
import ./herds { Herds, Thousands }
import ./season { Land, Season }

// A map shows the land from north to south, without the river. A dot is bare ground, # is grass,
// and a number is a herd. R is the rain, and S is the dry storm, which starts out blowing south.
const ndutu_map = """
  .    .    .    .    .    .    .    .    .
  .    .    #    .    .    .    #    .    S
  .    #    .    .    R    #    .    #    .
  #    180  .    .    .    #    .    170  .
  .    #    150  #    220  .    #    .    #
  .    .    #    140  #    .    140  #    .
  """

const seronera_map = """
  .    .    .    .    .    .    .    .    .
  .    .    S    .    .    .    .    #    .
  .    #    .    .    R    .    .    .    .
  #    .    .    #    .    #    .    #    130
  160  #    .    .    200  .    #    .    #
  .    120  #    150  #    .    140  #    100
  """

const grumeti_map = """
  .    .    .    .    .    .    .    .    .
  .    .    .    .    .    .    S    .    .
  .    .    .    R    .    .    .    .    .
  .    #    .    .    #    .    .    .    120
  170  .    #    .    .    .    160  #    .
  .    140  .    #    190  #    .    .    220
  """

// From the kindest to the hardest.
pub table Plain | map: Str {
  ndutu         | ndutu_map
  seronera      | seronera_map
  grumeti       | grumeti_map
}

pub fn Plain.opening(self) -> Season { read_map(@map) }

fn read_map(map: Str) -> Season {
  var herds: Herds = [0; squares], land: Land = [:bare; squares]
  var rain: Square? = none, storm: Square? = none
  for y, line in map.lines().reversed() {
    for x, mark in line.words().list() {
      square = board.square_at(x, y) else panic("the map is larger than the board")
      match mark {
        "." => {}
        "#" => land[square] = :grass
        "R" => rain = square
        "S" => storm = square
        else => herds[square] = read_herd(mark) else panic("the map has an unknown mark")
      }
    }
  }

  Season.new(herds, land, rain else panic("the map has no rain"), Storm {
    square: storm else panic("the map has no storm"),
    heading: :south,
  })
}

fn read_herd(mark: Str) -> Thousands? { Thousands.of(try mark.to_int()) }
