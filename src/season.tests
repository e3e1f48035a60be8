import ./helpers { night_after, pick_moves, season_of }
import ./model { Model, course, place }

test "a herd that steps into the river has arrived" {
  var season = season_of([("e6", 500), ("b2", 499), ("c2", 1)], rain: "e5")
  season = night_after(season, "c1", "e7")
  expect (season.living(), season.arrived, season.lost) == (449, 500, 51)
  expect season.is_won() and not season.is_over()
}

test "any season agrees with the model" (
  starts: [u8; 8],
  grounds: [Ground; 54],
  first_storm: Storm,
  first_rain: Square,
  choices: [(u8, u8); season_nights],
) {
  var sizes: Herds = [0; squares]
  for at, size in [1, 9, 40, 100, 150, 200, 249, 251] { sizes[Int(starts[at]) % 54] += size }

  var land: Land = [:bare; squares]
  for square, ground in grounds { land[square] = ground }

  var season = Season.new(sizes, land, first_rain, first_storm)
  var expected = Model(season)
  for choice in choices {
    if season.is_over() { break }
    (storm, rain) = pick_moves(season, choice)
    expect expected.storm.moves().has(course(storm)) and expected.rain.rain_moves().has(place(rain))

    in_time = expected.in_time()
    season = season.after(storm, rain)
    expected.play(course(storm), place(rain))
    expect Model(season) == expected
    expect season.is_over() == expected.is_over()

    // Those who are too late stay so, which is why the storm can count that as a win.
    expect expected.in_time() <= in_time
  }

  expect season.is_over() and season.arrived == expected.in_time()
}
