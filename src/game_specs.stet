// The terms that claims about a game use, and then the lemmas. None of this is ever run.
part of game

spec fn led_to(prophecy: Prophecy, next: Season) -> Bool {
  follows(prophecy.start, next) and next.storm == prophecy.nights[0].storm
}

// The plain after the first `count` of these moves, if each is made on a night of its own against
// the storm's choice, until the season ends. It's none if one of them is out of reach.
pub spec fn after_moves(start: Season, moves: [Move], count: Int) -> Season? {
  if not 0 < count <= moves.size { return start }
  before = try after_moves(start, moves, count - 1)
  if before.is_over() { return before }
  rain = if moves[count - 1] is :to(square) { square } else { before.rain }
  if board.distance(before.rain, rain) > 3 { return none }

  // The search always gives a legal move, but a spec needs a value even for a call that doesn't
  // return.
  storm = (try search.best_line(before, 4).nights.first()).storm
  if clouds.may_blow(before.storm, storm) { before.after(storm, rain) } else { none }
}

// A night has been played for each move, or until the season ended, and the rain went where each
// said. The prophecy that was spoken joins the earlier ones, and those don't change.
pub spec fn has_played(before: Game, after: Game, moves: [Move]) -> Bool {
  kept = before.earlier.size
  nights = after.earlier.size - kept
  1 <= nights <= moves.size
    and (nights == moves.size or after.season.is_over())
    and after.earlier[..kept + 1] == before.earlier + [before.latest]
    and after.plain == before.plain
    and after.taken_back == before.taken_back
    and every at in 0..nights {
      after.stood(kept + at + 1).rain
        == if moves[at] is :to(square) { square } else { after.stood(kept + at).rain }
    }
}

// The game is back where it was that many nights ago, and has counted each of them.
pub spec fn is_rewound(before: Game, after: Game, nights: Int) -> Bool {
  kept = before.earlier.size - nights
  0 <= kept < before.earlier.size
    and after.earlier == before.earlier[..kept]
    and after.latest == before.earlier[kept]
    and after.season == before.earlier[kept].start
    and after.taken_back.value() == before.taken_back.value() + nights
}

// The plain after that many of the nights that stand.
spec fn Game.stood(self, nights: Int) -> Season {
  if 0 <= nights < @earlier.size { @earlier[nights].start } else { @season }
}

// Two games with the same moves standing differ only in their counts, however they got there.
pub proof fn only_standing_moves_matter(one: Game, other: Game) {
  require one.plain == other.plain and one.opening() == other.opening()
  require one.earlier.size == other.earlier.size
  require every at in 0..one.earlier.size { one.stood(at + 1).rain == other.stood(at + 1).rain }

  claim one.season == other.season and one.latest == other.latest and one.earlier == other.earlier

  same_so_far(one, other, one.earlier.size)
}

// The storm always answers a plain in the same way, so the two games agree night by night.
proof fn same_so_far(one: Game, other: Game, nights: Int) {
  require one.opening() == other.opening() and 0 <= nights <= one.earlier.size == other.earlier.size
  require every at in 0..nights { one.stood(at + 1).rain == other.stood(at + 1).rain }
  decreases nights
  claim one.stood(nights) == other.stood(nights)
  claim every at in 0..nights { one.earlier[at] == other.earlier[at] }

  if nights > 0 { same_so_far(one, other, nights - 1) }
}

// Once the season has ended, or a move was out of reach, the later moves make no difference.
proof fn rest_is_dropped(start: Season, moves: [Move], stop: Int, count: Int) {
  require 0 <= stop <= count <= moves.size
  require if after_moves(start, moves, stop) is some(season) { season.is_over() }
  decreases count
  claim after_moves(start, moves, count) == after_moves(start, moves, stop)

  if count > stop { rest_is_dropped(start, moves, stop, count - 1) }
}
