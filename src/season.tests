import ./helpers { at, night_after, pick_moves, season_of }
import ./model { Model, course, place }

test "grass rises two turns after the rain passes" {
  var season = season_of([("i1", 1000)], rain: "b5")
  season = night_after(season, "c1", "b5")
  expect ["b5", "a5", "c5", "b4", "b6"].all(name => season.land[at(name)] == :wet)
  expect season.land.count(ground => ground != :bare) == 5

  season = night_after(season, "e1", "e5")
  expect ["b5", "a5", "c5", "b4", "b6"].all(name => season.land[at(name)] == :grass)
  expect season.land.count(ground => ground == :grass) == 5
}

test "rain on standing grass brings new grass, though the old is eaten" {
  var season = season_of([("h2", 1000)], rain: "h4", grass_on: ["h4"])
  season = night_after(season, "a3", "h4")
  season = night_after(season, "a5", "h6")  // The herd follows the rain onto h4, and eats it.
  expect season.herds[at("h4")] == 900
  expect season.land[at("h4")] == :grass and season.land[at("g4")] == :grass
}

test "no grass rises while the rain stays" {
  var season = season_of([("i1", 1000)], rain: "b5")
  for storm in ["c1", "e1", "g1"] { season = night_after(season, storm, "b5") }
  expect not season.land.has(:grass)
}

test "the impostor can lead a herd onto grass that the rain prepared" {
  var season = season_of([("g2", 1000)], rain: "g3")
  season = night_after(season, "c1", "f1")  // It follows the rain to g1, which is only wet.
  expect season.herds[at("g1")] == 900

  season = night_after(season, "e1", "g3")  // It's torn, and the ground is still wet.
  expect season.herds[at("g1")] == 810

  // It's nearer to the storm, which leads it to g2, wet since last night.
  season = night_after(season, "e3", "i4")
  expect season.herds[at("g2")] == 729

  season = night_after(season, "g5", "i7")  // The storm leads it on to g3, where it grazes.
  expect season.herds[at("g3")] == 729
  expect season.land[at("g3")] == :bare
}

test "a herd that steps into the river has arrived" {
  var season = season_of([("e6", 500), ("b2", 499), ("c2", 1)], rain: "e5")
  season = night_after(season, "c1", "e7")
  expect (season.living(), season.arrived, season.lost) == (449, 500, 51)
  expect season.is_won() and not season.is_over()
}

test "any season agrees with the model" (
  starts: [u8; 8],
  grounds: [Ground; 54],
  first_storm: Storm,
  first_rain: Square,
  choices: [(u8, u8); season_nights],
) {
  var sizes: Herds = [0; squares]
  for at, size in [1, 9, 40, 100, 150, 200, 249, 251] { sizes[Int(starts[at]) % 54] += size }

  var land: Land = [:bare; squares]
  for square, ground in grounds { land[square] = ground }

  var season = Season.new(sizes, land, first_rain, first_storm)
  var expected = Model(season)
  for choice in choices {
    if season.is_over() { break }
    (storm, rain) = pick_moves(season, choice)
    expect expected.storm.moves().has(course(storm)) and expected.rain.rain_moves().has(place(rain))

    in_time = expected.in_time()
    season = season.after(storm, rain)
    expected.play(course(storm), place(rain))
    expect Model(season) == expected
    expect season.is_over() == expected.is_over()

    // Those who are too late stay so, which is why the storm can count that as a win.
    expect expected.in_time() <= in_time
  }

  expect season.is_over() and season.arrived == expected.in_time()
}
