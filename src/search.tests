import ./helpers { at, herds_of, night_after, season_after }
import ./model { Model }
import ./plains

// Tries every line, with no pruning and no ordering.
fn plain_minimax(season: Season, depth: Int) -> Int {
  if depth == 0 or season.is_over() { return hope(season) }
  outcomes = season.storm.moves().map(storm => {
    replies = clouds.rain_moves(season.rain)
      .map(rain => plain_minimax(season.after(storm, rain), depth - 1))
    replies.max() else panic("the rain has no move")
  })

  outcomes.min() else panic("the storm has no move")
}

test "pruning changes nothing, and every night of the line is best play" (choices: List<(u8, u8)>) {
  season = season_after(choices)
  line = best_line(season, 2)
  expect line.hope == plain_minimax(season, 2)
  for at, night in line.nights { expect plain_minimax(night, 1 - at) == line.hope }
}

test "pruning changes nothing three nights ahead" {
  season = plains.Plain.seronera.opening()
  line = best_line(season, 3)
  expect line.hope == plain_minimax(season, 3)
  for at, night in line.nights { expect plain_minimax(night, 2 - at) == line.hope }
}

// The model has its own moves, nights and measure, and looks as far ahead as the game does.
fn is_best_by_model(season: Season) -> Bool {
  found = best_line(season, 4).hope
  Model(season).can_hold(4, found) and not Model(season).can_hold(4, found - 1)
}

test "four nights ahead, the model agrees on every opening" {
  set_time_limit(120s)
  expect is_best_by_model(each(plains.Plain.all).opening())
}

test "four nights ahead, the model agrees as time runs out" {
  set_time_limit(120s)
  expect is_best_by_model(season_after(List.filled(each(8, 11, 13), (u8(1), u8(7)))))
}

test "the storm keeps a herd from the river" {
  storm = Storm { square: at("c3"), heading: :north }
  season = Season.new(herds_of([("e6", 1000)]), [:bare; board.squares], at("e6"), storm)
  [night] = best_line(season, 1).nights else panic("a line of one night")
  expect night.storm.square == at("e5") and night.arrived == 0
}

test "the storm takes a sure win, though another move would leave less hope" {
  storms = "i3 i1 g1 g3 e3 c3 c1 e1".words().list()
  var season = plains.Plain.grumeti.opening()
  for night, rain in "c3 c1 c4 c3 a2 a5 c4 e3".words().list() {
    season = night_after(season, storms[night], rain)
  }

  // From g3 it can starve more than half in four nights, whatever the rain does. From g1 it can't.
  expect best_line(season, 4).nights[0].storm.square == at("g3")
}
