// The state of play, and the night that changes it.
import ./board { Square, distance, is_river, squares }
import ./clouds { Storm }
import ./grass { Ground }
import ./herds { Herds, Thousands, gathered, million }

pub const season_nights = 15
pub const goal = million / 2

pub type Land = [Ground; squares]
type Nights = Int where 0 <= it <= season_nights

pub type Season {
  pub readonly herds: Herds,
  pub readonly land: Land,
  pub readonly rain: Square,
  pub readonly storm: Storm,
  pub readonly nights_passed: Nights = 0,
  pub readonly arrived: Thousands = 0,
  pub readonly lost: Thousands = 0,
}
  claim @herds.sum() + @arrived + @lost == 1000

pub fn Season.new(herds: Herds, land: Land, rain: Square, storm: Storm) -> Season {
  require herds.sum() == million

  Season { herds, land, rain, storm }
}

pub fn Season.living(self) -> Int {
  claim (result + @arrived + @lost) * 1000 == 1_000_000

  @herds.sum()
}

pub fn Season.nights_left(self) -> Int { season_nights - @nights_passed }
pub fn Season.is_last_night(self) -> Bool { @nights_left() == 1 }

pub fn Season.is_over(self) -> Bool {
  claim result == (@nights_passed == 15 or @living() == 0)

  @nights_left() == 0 or @arrived + @lost == million
}

pub fn Season.is_won(self) -> Bool { @arrived >= goal }
pub fn Season.has_half_left(self) -> Bool { @arrived + @living() >= goal }

// Whether a herd on this square has a night left for each step to the river.
pub fn Season.is_in_time(self, herd: Square) -> Bool { board.rows_to_river(herd) <= @nights_left() }

pub fn Season.has_herd_in_time(self) -> Bool {
  claim result == not is_too_late(self)

  for square, size in @herds {
    if size > 0 and @is_in_time(square) { return true }
  }

  false
}

// Plays one night, with the clouds where they have just moved to. The herds walk, then they drink,
// graze or go hungry, and then the rain does its work.
pub fn Season.after(self, storm: Storm, rain: Square) -> Season {
  proved require not @is_over()
  proved require clouds.may_blow(@storm, storm) and distance(@rain, rain) <= 3

  claim never panics
  claim result.storm == storm and result.rain == rain
  claim result.nights_passed == @nights_passed + 1

  // Nobody comes back from the river, or from the dead.
  claim result.arrived >= @arrived and result.lost >= @lost

  // Just those who walk into the river arrive.
  claim result.arrived - @arrived == range_list(0, squares).sum(square => {
    if is_river(square) { gathered(@herds, rain, storm.square, square, squares) } else { 0 }
  })

  // Each square has just those who walked to it and didn't starve there. The river keeps nobody.
  claim every square in 0..squares {
    spec came = gathered(@herds, rain, storm.square, square, squares)
    spec hungry = if @land[square] is :grass | :wet_grass { 0 } else { (came + 9) / 10 }
    result.herds[square] == if is_river(square) { 0 } else { came - hungry }
  }

  // Just the land under the rain is wet, whatever stands there. Grass rises on each wet square that
  // the rain has left, even if it was grazed tonight, and stands until a herd comes to it.
  claim every square in 0..squares {
    spec came = gathered(@herds, rain, storm.square, square, squares)
    spec has_rain = distance(square, rain) <= 1 and not is_river(square)
    spec stands = @land[square] is :grass | :wet_grass and came == 0
    spec rises = @land[square] is :wet | :wet_grass and not has_rain
    (result.land[square] is :grass | :wet_grass) == (stands or rises)
      and (result.land[square] is :wet | :wet_grass) == has_rain
  }

  walked = herds.walk(@herds, rain, storm.square)
  var living: Herds = [0; squares], land = @land, arrived = @arrived, lost = @lost
  for square, size in walked {
    invariant living.sum() + arrived + lost == walked[..square].sum() + @arrived + @lost

    if is_river(square) {
      arrived += size
    } else if size > 0 {
      fallen = grass.starved(size, @land[square])
      living[square] = size - fallen
      lost += fallen
    }

    land[square] = grass.next_ground(@land[square], size > 0, grass.is_rained_on(square, rain))
  }

  Season { herds: living, land, rain, storm, nights_passed: @nights_passed + 1, arrived, lost }
}

// One night, with a legal move by each cloud, leads from `before` to `after`.
pub spec fn follows(before: Season, after: Season) -> Bool {
  not before.is_over()
    and clouds.may_blow(before.storm, after.storm)
    and distance(before.rain, after.rain) <= 3
    and after == before.after(after.storm, after.rain)
}

// Grass rises two turns after the rain passes, whatever stood there, and never anywhere else. This
// goes by where the rain was and who is fed, and not by how a square remembers being wet.
pub proof fn grass_follows_rain(
  start: Season,
  first: Season,
  second: Season,
  third: Season,
  square: Square,
) {
  require follows(start, first) and follows(first, second) and follows(second, third)
  require not is_river(square)

  spec has_passed = distance(square, first.rain) <= 1 and distance(square, second.rain) > 1
  spec grazers = gathered(first.herds, second.rain, second.storm.square, square, squares)
  spec still_stands = first.land[square] is not (:bare | :wet) and grazers == 0
  spec came = gathered(second.herds, third.rain, third.storm.square, square, squares)
  claim if came > 0 {
    (third.herds[square] == came) == (has_passed or still_stands)
  }
}

// Every herd is more steps from every square of the river than there are nights left to play.
pub spec fn is_too_late(season: Season) -> Bool {
  every herd: Square {
    every bank: Square {
      if season.herds[herd] > 0 and is_river(bank) {
        season.nights_passed + distance(herd, bank) > 15
      }
    }
  }
}

// Once it's too late, nobody arrives on the next night, whatever the clouds do, and it stays too
// late.
pub proof fn too_late_is_final(before: Season, after: Season) {
  require is_too_late(before) and follows(before, after)
  claim after.arrived == before.arrived and is_too_late(after)

  prove every square in 0..squares {
    if before.nights_passed + board.rows_to_river(square) < 15 {
      gathered(before.herds, after.rain, after.storm.square, square, squares) == 0
    }
  } by {
    none_come_near(before, after.rain, after.storm.square, square, squares)
  }
}

proof fn none_come_near(season: Season, rain: Square, storm: Square, near: Square, count: Int) {
  require is_too_late(season) and season.nights_passed + board.rows_to_river(near) < 15
  require 0 <= count <= squares
  decreases count
  claim gathered(season.herds, rain, storm, near, count) == 0

  if count > 0 {
    none_come_near(season, rain, storm, near, count - 1)

    // `is_too_late` goes by every square of the river, and the nearest is due north of the herd.
    spec herd = count - 1
    spec bank = (board.rows - 1) * board.columns + board.column(herd)
    prove distance(herd, bank) == board.rows_to_river(herd)
  }
}
