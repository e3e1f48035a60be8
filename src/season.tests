import ./helpers { at, herds_of }

// A bare plain, with the storm about to blow along its southern edge from a1.
fn bare_plain(sizes: [(Str, Thousands)], rain: Str) -> Season {
  Season.new(herds_of(sizes), [:bare; squares], at(rain), Storm {
    square: at("a1"),
    heading: :east,
  })
}

fn Season.play(edit self, storm: Str, rain: Str) {
  blown = @storm.moves().first_where(next => next.square == at(storm)) else panic("no such move")
  self = @after(blown, at(rain))
}

test "grass rises two turns after the rain passes" {
  var season = bare_plain([("i1", 1000)], rain: "b5")
  season.play("c1", "b5")
  expect ["b5", "a5", "c5", "b4", "b6"].all(name => season.land[at(name)] == :wet)
  expect season.land.count(ground => ground != :bare) == 5

  season.play("e1", "e5")
  expect ["b5", "a5", "c5", "b4", "b6"].all(name => season.land[at(name)] == :grass)
  expect season.land.count(ground => ground == :grass) == 5
}

test "no grass rises while the rain stays" {
  var season = bare_plain([("i1", 1000)], rain: "b5")
  for storm in ["c1", "e1", "g1"] { season.play(storm, "b5") }
  expect not season.land.has(:grass)
}

test "the impostor can lead a herd onto grass that the rain prepared" {
  var season = bare_plain([("g2", 1000)], rain: "g3")
  season.play("c1", "f1")  // It follows the rain to g1, which is only wet.
  expect season.herds[at("g1")] == 900

  season.play("e1", "g3")  // It's torn, and the ground is still wet.
  expect season.herds[at("g1")] == 810

  season.play("e3", "i4")  // It's nearer to the storm, which leads it to g2, wet since last night.
  expect season.herds[at("g2")] == 729

  season.play("g5", "i7")  // The storm leads it on to g3, where it grazes.
  expect season.herds[at("g3")] == 729
  expect season.land[at("g3")] == :bare
}

test "a herd that steps into the river has arrived" {
  var season = bare_plain([("e6", 500), ("b2", 499), ("c2", 1)], rain: "e5")
  season.play("c1", "e7")
  expect (season.living(), season.arrived, season.lost) == (449, 500, 51)
  expect season.is_won() and not season.is_over()
}

// A slow model of the rules, which shares no code with them.
data Place { x: Int, y: Int }

data Model {
  herds: Map<Place, Int>,
  grass: Set<Place> = Set(),
  last_rain: Map<Place, Int> = Map(),
  arrived: Int = 0,
  lost: Int = 0,
}

fn place(square: Int) -> Place { Place { x: square % 9, y: square / 9 } }
fn Place.steps_to(self, other: Place) -> Int { (@x - other.x).abs() + (@y - other.y).abs() }

fn Place.toward(self, thunder: Place) -> Place {
  if self == thunder { return self }
  if (thunder.y - @y).abs() >= (thunder.x - @x).abs() {
    Place { x: @x, y: if thunder.y > @y { @y + 1 } else { @y - 1 } }
  } else {
    Place { x: if thunder.x > @x { @x + 1 } else { @x - 1 }, y: @y }
  }
}

fn Model.play(edit self, night: Int, storm: Place, rain: Place) {
  var moved = Map<Place, Int>()
  for from, size in @herds {
    var to = from
    if from.steps_to(rain) < from.steps_to(storm) { to = from.toward(rain) }
    if from.steps_to(storm) < from.steps_to(rain) { to = from.toward(storm) }
    if to.y == 6 { @arrived += size } else { moved.get_or_insert(to, 0) += size }
  }

  @herds = Map()
  for spot, size in moved {
    fallen = if @grass.has(spot) { 0 } else { (size + 9) / 10 }
    @grass.retain(other => other != spot)
    @lost += fallen
    if fallen < size { @herds[spot] = size - fallen }
  }

  for square in 0..54 {
    spot = place(square)
    if spot.steps_to(rain) <= 1 and not @grass.has(spot) { @last_rain[spot] = night }
    if @last_rain.get(spot) is some(rained) and rained + 2 == night + 1 { _ = @grass.add(spot) }
  }
}

test "any season agrees with the model" (starts: [u8; 8], choices: [(u8, u8); season_nights]) {
  var sizes: Herds = [0; squares], model = Model { herds: Map() }
  for at, size in [1, 9, 40, 100, 150, 200, 249, 251] {
    square = Int(starts[at]) % 54
    sizes[square] += size
    model.herds.get_or_insert(place(square), 0) += size
  }

  var season = Season.new(sizes, [:bare; squares], 31, Storm { square: 20, heading: :north })
  for night, (storm_choice, rain_choice) in choices {
    if season.is_over() { break }
    storms = season.storm.moves()
    rains = clouds.rain_moves(season.rain)
    season = season.after(storms[storm_choice % storms.size], rains[rain_choice % rains.size])
    model.play(night, place(season.storm.square), place(season.rain))

    expect (season.arrived, season.lost) == (model.arrived, model.lost)
    for square in 0..squares {
      expect season.herds[square] == (model.herds.get(place(square)) else 0)
      expect (season.land[square] == :grass) == model.grass.has(place(square))
    }
  }

  expect season.is_over()
}
