// What best play is, with no pruning, no ordering and no lists of moves. Only claims use this, and
// it mustn't share code with the search, which is proved to agree with it.
import ./board { Square, distance, squares }
import ./clouds { Storm, may_blow }
import ./season { Season }

// Having half in time is worth as much as the whole million, so no count of heads makes up for it.
pub spec fn worth(season: Season) -> Int {
  heads_worth(season) + if is_half_in_time(season) { 100_000 } else { 0 }
}

// Each thousand that has arrived is worth 100. One on the plain is worth 8 less for each row that
// it has to go, or only 10 if there are too few nights left for that.
pub spec fn heads_worth(season: Season) -> Int {
  100 * season.arrived + range_list(0, squares).sum(square => herd_worth(season, square))
}

pub spec fn herd_worth(season: Season, square: Int) -> Int {
  size = season.herds.get(square) else return 0
  row = square / 9
  if season.nights_passed + (6 - row) > 15 { 10 * size } else { (52 + 8 * row) * size }
}

// Whatever the rain does, the storm can see to it that the season is worth no more than `limit`
// after `depth` nights, or when it ends.
pub spec fn can_hold(season: Season, depth: Int, limit: Int) -> Bool {
  decreases (depth, 1)

  if depth <= 0 or season.is_over() { return worth(season) <= limit }
  any storm: Storm { move_holds(season, storm, depth, limit) }
}

// It can do so by blowing to `storm` tonight.
pub spec fn move_holds(season: Season, storm: Storm, depth: Int, limit: Int) -> Bool {
  decreases (depth, 0)

  if depth <= 0 or season.is_over() or not may_blow(season.storm, storm) { return false }
  every rain: Square {
    if distance(season.rain, rain) <= 3 { can_hold(season.after(storm, rain), depth - 1, limit) }
  }
}

// On each of these nights, the storm's move holds the rain to `value`, and the rain's reply leaves
// the storm no way to hold it to less.
pub spec fn is_best_play(start: Season, depth: Int, nights: [Season], value: Int) -> Bool {
  first = nights.first() else return true
  move_holds(start, first.storm, depth, value)
    and not can_hold(first, depth - 1, value - 1)
    and is_best_play(first, depth - 1, nights[1..], value)
}

// Half could still arrive, if every herd walked straight to the river and nobody starved.
pub spec fn is_half_in_time(season: Season) -> Bool {
  season.arrived + range_list(0, squares).sum(square => in_time(season, square)) >= 500
}

pub spec fn in_time(season: Season, square: Int) -> Int {
  size = season.herds.get(square) else return 0
  if season.nights_passed + (6 - square / 9) > 15 { 0 } else { size }
}

// Whatever the rain does, the storm can leave fewer than half in time within `depth` nights. This
// is stated without the storm's measure, so that it doesn't share that measure's mistakes.
pub spec fn can_win(season: Season, depth: Int) -> Bool {
  decreases (depth, 1)

  if depth <= 0 or season.is_over() { return not is_half_in_time(season) }
  any storm: Storm { move_wins(season, storm, depth) }
}

// It can do so by blowing to `storm` tonight.
pub spec fn move_wins(season: Season, storm: Storm, depth: Int) -> Bool {
  decreases (depth, 0)

  if depth <= 0 or season.is_over() or not may_blow(season.storm, storm) { return false }
  every rain: Square {
    if distance(season.rain, rain) <= 3 { can_win(season.after(storm, rain), depth - 1) }
  }
}
