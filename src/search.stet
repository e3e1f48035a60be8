// The dry storm's mind: a minimax search with alpha-beta pruning.
import ./board { Square, distance }
import ./clouds { Storm }
import ./minimax { can_hold, can_win, is_best_play, move_holds, move_wins }
import ./season { Season, follows, goal }

// A line of play that the search went down: the season after each of its nights, and how hopeful
// the last of them is for the rain.
pub data Line { nights: List<Season>, hope: Int }

// What it's worth to the rain that half can still arrive. No count of heads comes to more.
const stake = 100_000

// The storm wants this low, and expects the rain to want it high. What matters most is whether half
// can still arrive. After that, a herd counts for more the closer it is to the river, and for
// little once it's too far away to arrive in time.
pub fn hope(season: Season) -> Int {
  claim result == minimax.worth(season)

  // The storm never counts the dead as hope, nor the living as nothing.
  claim 10 * (1000 - season.lost) <= minimax.heads_worth(season) <= 100 * (1000 - season.lost)

  // Any season that the rain has lost is less hopeful than any that it hasn't.
  claim (result > stake) == minimax.is_half_in_time(season)

  var total = 100 * season.arrived, in_time: Int = season.arrived
  for square, size in season.herds {
    invariant total
      == 100 * season.arrived + range_list(0, square).sum(done => minimax.herd_worth(season, done))
    invariant 10 * season.herds[..square].sum()
      <= total - 100 * season.arrived
      <= 100 * season.herds[..square].sum()

    // These have arrived, or are near enough to on the squares counted so far.
    invariant in_time
      == season.arrived + range_list(0, square).sum(done => minimax.in_time(season, done))
    invariant in_time <= total

    if size == 0 { continue }
    if season.is_in_time(square) {
      total += size * (100 - 8 * board.rows_to_river(square))
      in_time += size
    } else {
      total += size * 10
    }
  }

  if in_time >= goal { total + stake } else { total }
}

// A sure win holds the rain to the stake.
proof fn winning_is_holding(season: Season, depth: Int, limit: Int) {
  require limit >= stake
  decreases depth
  claim if can_win(season, depth) { can_hold(season, depth, limit) }

  prove (hope(season) > stake) == minimax.is_half_in_time(season)

  if depth <= 0 { return }
  prove every next: Season {
    if can_win(next, depth - 1) { can_hold(next, depth - 1, limit) }
  } by {
    winning_is_holding(next, depth - 1, limit)
  }
}

// Only a sure win does.
proof fn holding_is_winning(season: Season, depth: Int, limit: Int) {
  require limit <= stake
  decreases depth
  claim if can_hold(season, depth, limit) { can_win(season, depth) }
  claim every storm: Storm {
    if move_holds(season, storm, depth, limit) { move_wins(season, storm, depth) }
  }

  prove (hope(season) > stake) == minimax.is_half_in_time(season)

  if depth <= 0 { return }
  prove every next: Season {
    if can_hold(next, depth - 1, limit) { can_win(next, depth - 1) }
  } by {
    holding_is_winning(next, depth - 1, limit)
  }
}

// These nights can really be played, one after another, from `start`.
pub spec fn is_play(start: Season, nights: [Season]) -> Bool {
  every at in 0..nights.size {
    follows(if at == 0 { start } else { nights[at - 1] }, nights[at])
  }
}

// The line is real play that goes `depth` nights ahead, or else to the end of the season, and the
// search judged it by where it ends.
pub spec fn is_full_line(start: Season, depth: Int, line: Line) -> Bool {
  end = line.nights.last() else start
  is_play(start, line.nights)
    and line.nights.size <= depth
    and (line.nights.size == depth or end.is_over())
    and line.hope == hope(end)
}

// Returns the line on which both clouds play their best for `depth` nights, the storm first.
pub fn best_line(season: Season, depth: Size) -> Line {
  claim never panics except ["deep recursion"]
  claim is_full_line(season, depth, result)

  // The storm can hold the rain to this line's hope, and to no less.
  claim can_hold(season, depth, result.hope) and not can_hold(season, depth, result.hope - 1)
  claim is_best_play(season, depth, result.nights, result.hope)

  // It never passes up a sure win that's within its sight.
  claim if can_win(season, depth) and result.nights.first() is some(first) {
    move_wins(season, first.storm, depth)
  }

  line = storm_turn(season, depth, Int.min_value(), Int.max_value())
  proof winning_is_holding(season, depth, max(stake, line.hope - 1))
  proof holding_is_winning(season, depth, min(stake, line.hope))
  line
}

// Earlier in the search, the rain could make sure of `floor` and the storm of `ceiling`. So a turn
// stops looking as soon as its hope is known to be outside them. Its line is exact only between
// the two, but its hope is on the right side of every limit there.
fn storm_turn(season: Season, depth: Size, floor: Int, ceiling: Int) -> Line {
  proved require floor < ceiling
  claim is_full_line(season, depth, result)
  claim every limit in floor..ceiling { can_hold(season, depth, limit) == (result.hope <= limit) }
  claim if floor < result.hope < ceiling { is_best_play(season, depth, result.nights, result.hope) }

  if depth == 0 or season.is_over() { return Line { nights: [], hope: hope(season) } }
  var best: Line? = none, lowest = ceiling
  storms = likely_storms(season, depth)
  for at, storm in storms {
    invariant floor < lowest and (best is none) == (at == 0)
    invariant lowest == if best is some(known) { min(ceiling, known.hope) } else { ceiling }

    // No move so far holds the rain below `lowest`, and one of them holds it to that.
    invariant every limit in floor..lowest {
      every tried in storms[..at] { not move_holds(season, tried, depth, limit) }
    }

    invariant every limit in lowest..ceiling { can_hold(season, depth, limit) }

    line = rain_turn(season, storm, depth, floor, lowest)
    lowest = min(lowest, line.hope)
    if best is not some(known) or line.hope < known.hope { best = line }
    if lowest <= floor { break }
  }

  best else panic("the storm always has a move")
}

fn rain_turn(season: Season, storm: Storm, depth: Size, floor: Int, ceiling: Int) -> Line {
  proved require depth > 0 and not season.is_over() and clouds.may_blow(season.storm, storm)
  proved require floor < ceiling
  claim is_full_line(season, depth, result)
  claim every limit in floor..ceiling {
    move_holds(season, storm, depth, limit) == (result.hope <= limit)
  }

  claim if floor < result.hope < ceiling { is_best_play(season, depth, result.nights, result.hope) }

  var best: Line? = none, highest = floor
  rains = likely_rains(season, storm, depth)
  for at, rain in rains {
    invariant if best is some(line) { is_full_line(season, depth, line) }
    invariant highest < ceiling and (best is none) == (at == 0)
    invariant highest == if best is some(line) { max(floor, line.hope) } else { floor }

    // No reply so far gets the rain more than `highest`, and one of them makes sure of that.
    invariant every limit in highest..ceiling {
      every tried in rains[..at] { can_hold(season.after(storm, tried), depth - 1, limit) }
    }

    invariant every limit in floor..highest { not move_holds(season, storm, depth, limit) }
    invariant if best is some(line) and line.hope > floor {
      line.nights.first() is some(first)
        and first.storm == storm
        and not can_hold(first, depth - 1, line.hope - 1)
        and is_best_play(first, depth - 1, line.nights[1..], line.hope)
    }

    next = season.after(storm, rain)
    rest = storm_turn(next, depth - 1, highest, ceiling)
    highest = max(highest, rest.hope)
    if best is not some(known) or rest.hope > known.hope {
      var nights = rest.nights
      nights.insert(0, next)
      best = Line { nights, hope: rest.hope }
    }

    if highest >= ceiling { break }
  }

  best else panic("the rain can always stay")
}

// Trying the best moves first prunes more. A storm's move is rated by a search of one night, or on
// a line's last night by what happens if the rain stays.
fn likely_storms(season: Season, depth: Size) -> List<Storm> {
  proved require not season.is_over()
  claim not result.is_empty()
  claim every storm in result { clouds.may_blow(season.storm, storm) }
  claim every storm: Storm {
    if clouds.may_blow(season.storm, storm) { result.has(storm) }
  }

  // With a `map` in place of this loop, the proof needs a long search.
  moves = season.storm.moves()
  var rated = List<(Storm, Int)>()
  rated.reserve(moves.size)
  for at, storm in moves {
    invariant rated.size == at and every done in 0..at { rated[done].0 == moves[done] }

    outlook = if depth > 1 {
      rain_turn(season, storm, 1, Int.min_value(), Int.max_value()).hope
    } else {
      hope(season.after(storm, season.rain))
    }

    rated.push((storm, outlook))
  }

  lowest_first(rated)
}

fn lowest_first(take rated: List<(Storm, Int)>) -> List<Storm> {
  // Sorting adds no move, and drops none.
  claim result.size == (old rated).size
  claim every storm in result {
    any pair in old rated { pair.0 == storm }
  }

  claim every pair in old rated { result.has(pair.0) }

  rated.sort_by(((_, outlook)) => outlook)
  rated.map(((storm, _)) => storm)
}

// On a line's last night, rating the rain's moves would be all the work that it could save.
fn likely_rains(season: Season, storm: Storm, depth: Size) -> List<Square> {
  proved require not season.is_over() and clouds.may_blow(season.storm, storm)
  claim every rain in result { distance(season.rain, rain) <= 3 }
  claim every rain: Square {
    if distance(season.rain, rain) <= 3 { result.has(rain) }
  }

  moves = clouds.rain_moves(season.rain)
  if depth == 1 { return moves }
  scored = moves.map(rain => (rain, hope(season.after(storm, rain))))
  scored.sorted_by(((_, outlook)) => -outlook).map(((rain, _)) => rain)
}
