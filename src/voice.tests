import ./clouds { Storm }
import ./helpers { night_after, season_after, season_of, torn_for }
import ./herds { Thousands }
import ./grass { Ground }
import ./season { Season }

test "the storm counts those who will starve where the rain can't help them" {
  // The rain is too far off to have any grass ready, so 100 + 90 + 81 + 73 lie down.
  expect foretell(Prophecy(season_of([("a1", 1000)], rain: "i7")))
    == "In four nights, three hundred and forty-four thousand of these lie down."
}

test "the storm admits what it can't prevent" {
  expect foretell(Prophecy(season_of([("i6", 1000)], rain: "i7")))
    == "Tonight, none of these lie down. And one million drink, and that's your half."
      + " I looked for another way."
}

fn said_on(night: Int, sizes: [(Str, Thousands)], ground: Ground) -> Text {
  foretell(Prophecy(torn_for(night - 1, sizes, ground)))
}

test "the storm says that it will look again only if it will have another night" {
  expect said_on(1, [("i1", 1000)], :grass)
    == "In four nights, none of these lie down. I will look again."
  expect said_on(14, [("i1", 1000)], :grass)
    == "In two nights, none of these lie down. I will look again."
  expect said_on(15, [("i1", 1000)], :grass)
    == "Tonight, none of these lie down. The rest never see the river."
}

test "those who drink are only called your half if they make half" {
  expect said_on(1, [("a6", 499), ("i1", 501)], :grass)
    == "In four nights, ninety-six thousand of these lie down."
      + " I can spare you the four hundred and ninety-nine thousand who drink."
  expect said_on(1, [("a6", 500), ("i1", 500)], :grass)
    == "In four nights, ninety-five thousand of these lie down."
      + " And five hundred thousand drink, and that's your half. I looked for another way."
}

test "those who drink don't include any who have already arrived" {
  (first, aside) = each(
    (
      100,
      "And eight hundred and ten thousand drink, and that's your half. I looked for another way.",
    ),
    (600, "I can spare you the three hundred and sixty thousand who drink."),
  )
  morning = night_after(season_of([("i6", first), ("i5", 1000 - first)], rain: "i7"), "c1", "i7")
  expect foretell(Prophecy(morning)) == "Tonight, none of these lie down. {aside}"
}

test "the storm foretells the loss of half only on a line that loses it" {
  // A starving million is 531,000 after six nights, and 477,000 after seven. The rain can have
  // grass ready for a line's last night, so on night 4 it can still keep half.
  night = each(4, 5, 7, 8)
  said = said_on(night, [("i1", 1000)], :bare)
  expect said.ends_with(
    if night is 5 | 7 { "down. After that, you no longer have half." } else { "lie down." }
  )
}

test "the storm gives up the rest only on a line that ends the season" {
  expect said_on(11, [("i1", 1000)], :bare)
    == "In four nights, ninety-five thousand of these lie down."
  expect said_on(12, [("i1", 1000)], :bare)
    == "In four nights, eighty-six thousand of these lie down. The rest never see the river."
}

test "what's spoken is what happens when the line is played out" (choices: List<(u8, u8)>) {
  start = season_after(choices)
  if start.is_over() { return }
  prophecy = Prophecy(start)
  var season = start
  for night in prophecy.nights { season = season.after(night.storm, night.rain) }

  nights = season.nights_passed - start.nights_passed
  when = ["Tonight", "In two nights", "In three nights", "In four nights"][nights - 1]
  fallen = thousands_in_words(season.lost - start.lost)
  expect foretell(prophecy).starts_with("{when}, {fallen} of these lie down.")
}

test "a reckoning gives both the number that was foretold and the real one" {
  famine = Prophecy(season_of([("a1", 1000)], rain: "i7"))
  plenty = Prophecy(season_of([("a1", 1000)], rain: "i7", ground: :grass))
  expect reckon(famine, plenty.end())
    == "Four nights ago I said three hundred and forty-four thousand. It was none. I am patient."
}

test "a reckoning's remark suits whether more fell or fewer, and the last night's has none" {
  (passed, if_more, if_fewer) = each(
    (4, " I had thought better of you.", " I am patient."),
    (5, " I didn't ask for so many.", " The others are only late."),
    (6, " They believed us both.", " The season isn't over."),
    (7, " You needn't help me.", " I don't mind being wrong slowly."),
    (11, "", ""),
  )

  // With grass on every side, these herds are fed while they keep moving, and starve while they're
  // torn. The storm's best line falls between the two.
  sizes: [(Str, Thousands); 2] = [("a1", 500), ("e3", 500)]
  start = torn_for(passed, sizes, :grass)
  prophecy = Prophecy(start)
  said = "Four nights ago I said {thousands_in_words(prophecy.fallen())}."

  starved = torn_for(passed + 4, sizes, :grass)
  expect starved.lost > prophecy.end().lost
  expect reckon(prophecy, starved)
    == "{said} It was {thousands_in_words(start.living() - starved.living())}.{if_more}"

  fed = fed_for(4, start) else panic("no grass near enough")
  expect reckon(prophecy, fed) == "{said} It was none.{if_fewer}"
  expect reckon(prophecy, prophecy.end()) == "{said} Count them."
}

// Looks for a way that both clouds together can let these nights pass with nobody starving.
fn fed_for(nights: Int, season: Season) -> Season? {
  if nights == 0 { return season }
  for storm in season.storm.moves() {
    for rain in clouds.rain_moves(season.rain) {
      next = season.after(storm, rain)
      if next.lost == season.lost and fed_for(nights - 1, next) is some(end) { return end }
    }
  }

  none
}

test "the farewell says that some drank only if some did" {
  (size, opening_words) =
    each((0, "I only ever"), (1, "Some of them drank."), (500, "They will never know"))
  start = season_of([("i6", size), ("a2", 1000 - size)], rain: "i7")
  expect farewell(night_after(start, "c1", "i7")).starts_with(opening_words)
}
