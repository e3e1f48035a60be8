import ./board { squares }
import ./clouds { Storm }
import ./helpers { at, herds_of, season_after }
import ./herds { Thousands }
import ./grass { Ground }
import ./season { Season }

fn said_of(sizes: [(Str, Thousands)], ground: Ground, rain: Str) -> Text {
  storm = Storm { square: at("a1"), heading: :east }
  foretell(Prophecy(Season.new(herds_of(sizes), [ground; squares], at(rain), storm)))
}

test "the storm counts those who will starve where the rain can't help them" {
  // The rain is too far off to have any grass ready, so 100 + 90 + 81 + 73 lie down.
  expect said_of([("a1", 1000)], :bare, rain: "i7")
    == "In four nights, three hundred and forty-four thousand of these lie down."
}

test "the storm admits what it can't prevent" {
  expect said_of([("i6", 1000)], :bare, rain: "i7")
    == "Tonight, none of these lie down. And one million drink, and that's your half."
      + " I looked for another way."
}

test "what's spoken is what happens when the line is played out" (choices: List<(u8, u8)>) {
  start = season_after(choices)
  if start.is_over() { return }
  prophecy = Prophecy(start)
  var season = start
  for night in prophecy.nights { season = season.after(night.storm, night.rain) }

  nights = season.nights_passed - start.nights_passed
  when = ["Tonight", "In two nights", "In three nights", "In four nights"][nights - 1]
  fallen = thousands_in_words(season.lost - start.lost)
  expect foretell(prophecy).starts_with("{when}, {fallen} of these lie down.")
}

test "a reckoning gives both the number that was foretold and the real one" {
  storm = Storm { square: at("a1"), heading: :east }
  bare = Season.new(herds_of([("a1", 1000)]), [:bare; squares], at("i7"), storm)
  lush = Season.new(bare.herds, [:grass; squares], bare.rain, storm)
  (famine, plenty) = (Prophecy(bare), Prophecy(lush))
  expect reckon(famine, plenty.end())
    == "Four nights ago I said three hundred and forty-four thousand. It was none. I am patient."
}
