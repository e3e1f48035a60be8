// A game's position and history, and the moves and undos that change them.
import big { Nat }
import ./board { Square }
import ./clouds
import ./commands { Count, Move, Moves }
import ./plains { Plain }
import ./prophecy { Prophecy }
import ./search
import ./season { Season, follows }

part game_specs

pub type Game {
  pub readonly plain: Plain,
  pub readonly season: Season,
  pub readonly latest: Prophecy,
  pub readonly earlier: List<Prophecy> = [],
  pub readonly taken_back: Nat = Nat.zero(),  // Nothing limits how many nights are taken back.
}
  // What the storm says and does tonight was worked out from the plain as it really is.
  claim @season.is_over() or @latest.start == @season
  claim if @season.is_over() { @earlier.last() == @latest }
  // Each night so far has left one prophecy, made from the plain as it stood, whose storm then
  // blew.
  claim every at in 0..@earlier.size {
    led_to(@earlier[at], if at + 1 < @earlier.size { @earlier[at + 1].start } else { @season })
  }
  claim every at in 0..@earlier.size {
    @earlier[at].start.nights_passed + (@earlier.size - at) == @season.nights_passed
  }

// A move that's out of the rain's reach, and the square that it would have been made from.
pub data TooFar { from: Square, to: Square }

pub fn Game.new(plain: Plain, take taken_back: Nat = Nat.zero()) -> Game {
  claim result.plain == plain and result.season == plain.opening()
  claim result.earlier.is_empty() and result.taken_back == taken_back

  season = plain.opening()
  Game { plain, season, latest: Prophecy(season), taken_back }
}

// Plays one night, whether it was typed or read from a file.
pub fn Game.play_night(edit self, rain: Square) {
  proved require not @season.is_over() and clouds.rain_can_reach(@season.rain, rain)

  after = @season.after(@latest.storm(), rain)
  @season = after
  @earlier.push(@latest)
  if not after.is_over() { @latest = Prophecy(after) }
}

// Plays a night for each move, until the season ends, or else plays none and fails with TooFar.
pub fn Game.play_line(edit self, moves: Moves) {
  proved require not @season.is_over()
  claim if after_moves(old @season, moves, moves.size) is some(end) {
    succeeds and @season == end and has_played(old self, self, moves)
  } else {
    fails and identical(self, old self)
  }

  // A mistyped line never costs a night, so the nights are played on a copy until all are known to
  // be legal. Their reach can't be checked beforehand, since those after the ending don't count.
  var ahead = copy self
  for at, move in moves {
    invariant after_moves(@season, moves, at) == ahead.season
    invariant if at == 0 { identical(ahead, self) } else { has_played(self, ahead, moves[..at]) }

    if ahead.season.is_over() {
      proof rest_is_dropped(@season, moves, at, moves.size)
      break
    }

    from = ahead.season.rain
    rain = match move {
      :to(square) => square
      :stay => from
    }

    if not clouds.rain_can_reach(from, rain) {
      proof rest_is_dropped(@season, moves, at + 1, moves.size)
      fail TooFar { from, to: rain }
    }

    ahead.play_night(rain)
  }

  self = ahead
}

pub fn Game.take_back(edit self, count: Count) {
  proved require count <= @earlier.size
  claim is_rewound(old self, self, count)

  // Each prophecy holds the plain that it was made from, so the storm needn't search again.
  kept = @earlier.size - count
  @latest = @earlier[kept]
  @season = @latest.start
  @earlier.truncate(kept)
  @taken_back = @taken_back.add(Nat.from_u64(u64(count)))
}

// The plain before the first night.
pub fn Game.opening(self) -> read Season {
  if @earlier.first() is some(first) { first.start } else { @season }
}

// The plain after each night that stands, with the clouds where they moved to that night.
pub fn Game.nights(self) -> List<Season> {
  claim result.size == @earlier.size and search.is_play(@opening(), result)
  claim (result.last() else @opening()) == @season

  List.filled_by(@earlier.size, at => {
    if at + 1 < @earlier.size { @earlier[at + 1].start } else { @season }
  })
}

// Finds the prophecy that the storm has to own up to now.
pub fn Game.due(self) -> read Prophecy? {
  // It's the one that was spoken four nights ago, unless that foresaw an earlier end to the game.
  claim if @earlier.get(@earlier.size - 4) is some(spoken) and spoken.nights.size == 4 {
    result == spoken
  } else {
    result is none
  }

  @earlier.first_where(prophecy => prophecy.is_due(@season))
}
