// When grass rises, and what a player sees of rain on standing grass.
import ./board { column, row }
import ./helpers { at, night_after, replies_to, season_of }

test "grass rises two turns after the rain passes" {
  var season = season_of([("i1", 1000)], rain: "b5")
  season = night_after(season, "c1", "b5")
  expect ["b5", "a5", "c5", "b4", "b6"].all(name => season.land[at(name)] == :wet)
  expect season.land.count(ground => ground != :bare) == 5

  season = night_after(season, "e1", "e5")
  expect ["b5", "a5", "c5", "b4", "b6"].all(name => season.land[at(name)] == :grass)
  expect season.land.count(ground => ground == :grass) == 5
}

test "rain on standing grass brings new grass, though the old is eaten" {
  var season = season_of([("h2", 1000)], rain: "h4", grass_on: ["h4"])
  season = night_after(season, "a3", "h4")
  season = night_after(season, "a5", "h6")  // The herd follows the rain onto h4, and eats it.
  expect season.herds[at("h4")] == 900
  expect season.land[at("h4")] == :grass and season.land[at("g4")] == :grass
}

test "no grass rises while the rain stays" {
  var season = season_of([("i1", 1000)], rain: "b5")
  for storm in ["c1", "e1", "g1"] { season = night_after(season, storm, "b5") }
  expect not season.land.has(:grass)
}

test "the impostor can lead a herd onto grass that the rain prepared" {
  var season = season_of([("g2", 1000)], rain: "g3")
  season = night_after(season, "c1", "f1")  // It follows the rain to g1, which is only wet.
  expect season.herds[at("g1")] == 900

  season = night_after(season, "e1", "g3")  // It's torn, and the ground is still wet.
  expect season.herds[at("g1")] == 810

  // It's nearer to the storm, which leads it to g2, wet since last night.
  season = night_after(season, "e3", "i4")
  expect season.herds[at("g2")] == 729

  season = night_after(season, "g5", "i7")  // The storm leads it on to g3, where it grazes.
  expect season.herds[at("g3")] == 729
  expect season.land[at("g3")] == :bare
}

const wet = `,,,,,,,`
const grass = `"""""""`
const wet_grass = `",",","`

// How the ground is drawn on each of the named squares.
fn drawn(page: Str, names: Str) -> List<Text> {
  names.words().map(name => {
    square = at(name)
    cells = page.cut_text("\n {row(square) + 1} |").1 else panic("no such row")
    "{cells.split('|').list()[column(square)]}"
  })
}

test "the rain wets grass as well as bare ground" {
  page = replies_to(["f3"])[0]
  expect drawn(page, "f3 f4 f2 g3 e3") == [wet_grass, wet_grass, wet, wet, `,,198,,`]
  expect page.contains("Night 2 of 15     Living 943,000   Arrived 0   Lost 57,000\n")
  expect page.contains(`"," wet grass`)
}

test "grass rises under a herd that has just eaten wet grass" {
  page = replies_to(["f3", "g4"])[1]
  expect drawn(page, "f3 f4 g5 h4") == [`""198""`, wet_grass, wet_grass, wet_grass]
  expect page.count(wet_grass) == 3
  expect page.contains("Lost 117,000\n")
}

test "grass that was rained on, and then eaten, rises again" {
  set_time_limit(120s)
  grazing = "  f3        198,000 stand torn              they graze"
  expect replies_to(["f3", "g4", "try g1"])[2].lines().has(grazing)

  page = replies_to(["f3", "g4", "g1"])[2]
  expect page.lines().has(grazing)
  expect page.contains("Night 4 of 15     Living 812,000   Arrived 0   Lost 188,000\n")
  expect drawn(page, "f3") == ["__198__"]
}

test "wet grass that's eaten under the rain leaves wet ground" {
  page = replies_to(["f3", "g3"])[1]
  expect page.lines().has("  e3 > f3   198,000 follow you              they graze")
  expect drawn(page, "f3 f4") == [`,,198,,`, grass]
  expect page.count(wet_grass) == 0
}

test "grass stays wet while the rain stays" {
  expect drawn(replies_to(["f3", "stay"])[1], "f3 f4") == [`,,198,,`, wet_grass]
}

test "wet grass that's left uneaten becomes plain grass" {
  expect drawn(replies_to(["f3", "c3"])[1], "f3 f4 e3 f2 g3") == [grass, grass, grass, grass, grass]
}

test "wet grass feeds a herd" {
  set_time_limit(120s)
  page = replies_to(["f3", "g4", "f5"])[2]
  expect page.lines().has("  f3 > f4   198,000 follow you              they graze")
  expect drawn(page, "f4 f3 g5") == [`,,198,,`, grass, wet_grass]
  expect page.count(wet_grass) == 1
}
