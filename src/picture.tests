import ./helpers { at, pick_storm, season_after }
import ./model { Model, course, place }
import ./plains
import ./views { read_plain, view_of }

const opening: [u8] = embed "../test/opening.txt"

test "the opening position" {
  season = plains.Plain.seronera.opening()
  expect draw(season, season.storm) + "\n" == opening.utf8_lossy()
}

test "two clouds on one square are both drawn, and so is a storm's next square under the rain" {
  season = plains.Plain.seronera.opening()  // The rain is over e4.
  expect sky(at("e4"), season, Storm { square: at("e4"), heading: :north }) == "(R)<D>"
  expect sky(at("e4"), season, Storm { square: at("e2"), heading: :north }) == "(RAIN)?"
}

test "any plain reads back as the season that was drawn" (choices: List<(u8, u8)>, storm: Storm) {
  season = season_after(choices.first_items(season_nights - 1))
  expect read_plain(draw(season, storm)) == view_of(Model(season), course(storm))
}

test "the drawn plain is enough to work out tomorrow's grass" (choices: List<(u8, u8)>, gust: u8) {
  season = season_after(choices.first_items(season_nights - 2))
  if season.is_over() { return }
  storm = pick_storm(season, gust)

  seen = read_plain(draw(season, storm))
  for rain in clouds.rain_moves(season.rain) {
    tomorrow = read_plain(draw(season.after(storm, rain), storm))
    expect seen.grass_after(place(rain)) == tomorrow.grass
  }
}

test "the storm and its next squares are drawn wherever it is" {
  season = season_after([(0, 3), (1, 9)])
  storm = Storm { square: each(0..board.squares), heading: each(clouds.Heading.all) }
  expect season.land.has(:wet)
  expect read_plain(draw(season, storm)) == view_of(Model(season), course(storm))
}
