import ./helpers { at }
import ./prophecy { Prophecy }

test "every plain begins with a million on land" {
  season = each(Plain.all).opening()
  expect season.living() == 1000 and not season.is_over()
}

// test/winnable.sh shows that each plain can be won.
test "marching north ahead of the largest herd loses" {
  set_time_limit(120s)
  var season = each(Plain.all).opening()
  lead = each(1, 2, 3)
  while not season.is_over() and season.has_half_left() {
    herd = season.herds.find_max_by(size => size) else panic("no squares")
    ahead = min(board.row(herd) + lead, board.rows - 1)
    target = board.square_at(board.column(herd), ahead) else panic("off the board")
    rain =
      clouds.rain_moves(season.rain).min_by(to => board.distance(to, target)) else panic("no move")
    season = season.after(Prophecy(season).storm(), rain)
  }

  expect not season.is_won()
}

test "marching north from behind the herds, and waiting at the river, loses" {
  set_time_limit(120s)
  var season = Plain.ndutu.opening()
  while not season.is_over() and season.has_half_left() {
    rain = ["d2", "d4", "d6"].get(season.nights_passed) else "d7"
    season = season.after(Prophecy(season).storm(), at(rain))
  }

  expect not season.is_won()
}
