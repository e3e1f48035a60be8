// What the storm finds when it looks ahead.
import ./clouds { Storm }
import ./search
import ./season { Season }

pub const foresight = 4

// A prophecy holds no numbers of its own. They're all read from the line that was searched.
pub type Prophecy { pub readonly start: Season, pub readonly nights: List<Season> }
  claim 1 <= @nights.size <= foresight and search.is_play(@start, @nights)
  claim @nights.size == 4 or @nights[@nights.size - 1].is_over()
  claim @nights == search.best_line(@start, foresight).nights

pub fn Prophecy.new(season: Season) -> Prophecy {
  require not season.is_over()
  claim result.start == season

  Prophecy { start: season, nights: search.best_line(season, foresight).nights }
}

// The storm plays the first move of the line that it foretells.
pub fn Prophecy.storm(self) -> Storm {
  claim result == @nights[0].storm
  claim not @start.is_over() and clouds.may_blow(@start.storm, result)

  @nights[0].storm
}

pub fn Prophecy.end(self) -> read Season {
  claim result.nights_passed == @start.nights_passed + @nights.size
  claim result.lost >= @start.lost and result.arrived >= @start.arrived

  @nights[@nights.size - 1]
}

// How many thousands lie down on the line, and how many reach the river.
pub fn Prophecy.fallen(self) -> Int {
  claim result >= 0 and @start.lost + result == @nights[@nights.size - 1].lost

  @end().lost - @start.lost
}

pub fn Prophecy.drinking(self) -> Int {
  // Everyone who leaves the plain on the line is foretold to lie down or to drink, and not both.
  claim result >= 0 and result + @fallen() == @start.living() - @nights[@nights.size - 1].living()

  @end().arrived - @start.arrived
}

// Whether its full term has just run out. A shorter one foresaw the end of the game instead.
pub fn Prophecy.is_due(self, now: Season) -> Bool {
  @nights.size == foresight and now.nights_passed == @end().nights_passed
}
