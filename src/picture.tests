import ./helpers { at }
import ./plains

const opening: [u8] = embed "../test/opening.txt"

test "the opening position" {
  season = plains.Region.seronera.opening()
  expect draw(season, season.storm) + "\n" == opening.utf8_lossy()
}

test "two clouds on one square are both drawn, and so is a storm's next square under the rain" {
  storm = Storm { square: at("e3"), heading: :north }
  expect sky(at("e3"), at("e3"), storm) == "(R)<D>"
  expect sky(at("e5"), at("e5"), storm) == "(RAIN)?"
}
