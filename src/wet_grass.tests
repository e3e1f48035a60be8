// What a player sees of rain on standing grass, in the first nights on ndutu.
import ./board { column, row }
import ./helpers { at, replies_to }

const wet = `,,,,,,,`
const grass = `"""""""`
const wet_grass = `",",","`

// How the ground is drawn on each of the named squares.
fn drawn(page: Str, names: Str) -> List<Text> {
  names.words().map(name => {
    square = at(name)
    cells = page.cut_text("\n {row(square) + 1} |").1 else panic("no such row")
    "{cells.split('|').list()[column(square)]}"
  })
}

test "the rain wets grass as well as bare ground" {
  page = replies_to(["f3"])[0]
  expect drawn(page, "f3 f4 f2 g3 e3") == [wet_grass, wet_grass, wet, wet, `,,198,,`]
  expect page.contains("Night 2 of 15     Living 943,000   Arrived 0   Lost 57,000\n")
  expect page.contains(`"," wet grass`)
}

test "grass rises under a herd that has just eaten wet grass" {
  page = replies_to(["f3", "g4"])[1]
  expect drawn(page, "f3 f4 g5 h4") == [`""198""`, wet_grass, wet_grass, wet_grass]
  expect page.count(wet_grass) == 3
  expect page.contains("Lost 117,000\n")
}

test "grass that was rained on, and then eaten, rises again" {
  set_time_limit(120s)
  grazing = "  f3        198,000 stand torn              they graze"
  expect replies_to(["f3", "g4", "try g1"])[2].lines().has(grazing)

  page = replies_to(["f3", "g4", "g1"])[2]
  expect page.lines().has(grazing)
  expect page.contains("Night 4 of 15     Living 812,000   Arrived 0   Lost 188,000\n")
  expect drawn(page, "f3") == ["__198__"]
}

test "wet grass that's eaten under the rain leaves wet ground" {
  page = replies_to(["f3", "g3"])[1]
  expect page.lines().has("  e3 > f3   198,000 follow you              they graze")
  expect drawn(page, "f3 f4") == [`,,198,,`, grass]
  expect page.count(wet_grass) == 0
}

test "grass stays wet while the rain stays" {
  expect drawn(replies_to(["f3", "stay"])[1], "f3 f4") == [`,,198,,`, wet_grass]
}

test "wet grass that's left uneaten becomes plain grass" {
  expect drawn(replies_to(["f3", "c3"])[1], "f3 f4 e3 f2 g3") == [grass, grass, grass, grass, grass]
}

test "wet grass feeds a herd" {
  set_time_limit(120s)
  page = replies_to(["f3", "g4", "f5"])[2]
  expect page.lines().has("  f3 > f4   198,000 follow you              they graze")
  expect drawn(page, "f4 f3 g5") == [`,,198,,`, grass, wet_grass]
  expect page.count(wet_grass) == 1
}
