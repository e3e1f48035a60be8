// Plays every march on every plain against the real storm, and fails if any of them wins. A march
// goes anywhere on the first night, and then due north at any pace, until it waits over the river.
// Run it after a change to a map, the rules or the storm's measure. It takes some minutes:
//
//     stet build slow/marches.stet -o tmp/marches && tmp/marches
import cores
import /src/board { Square, column, is_river, row }
import /src/clouds
import /src/plains { Plain }
import /src/prophecy { Prophecy }
import /src/season { Season }

fn marches_on(from: Square, to: Square) -> Bool {
  column(to) == column(from) and (row(to) > row(from) or (to == from and is_river(to)))
}

// Returns the moves of each march that wins from here, after those in `route`.
fn winning_marches(season: Season, route: Str) -> List<Text> {
  if season.is_won() { return ["{route}"] }
  if season.is_over() or not season.has_half_left() { return [] }

  storm = Prophecy(season).storm()
  clouds.rain_moves(season.rain)
    .filter(to => marches_on(season.rain, to))
    .flat_map(to => winning_marches(season.after(storm, to), "{route} {board.name(to)}"))
}

fn winning_marches_from(opening: Season, first: Square) -> List<Text> {
  require not opening.is_over() and clouds.rain_can_reach(opening.rain, first)

  winning_marches(opening.after(Prophecy(opening).storm(), first), board.name(first))
}

fn main() -> u8 {
  var wins = 0
  for plain in Plain.all {
    opening = plain.opening()
    found = cores.map(clouds.rain_moves(opening.rain), to => winning_marches_from(opening, to))
    for route in found.join([]) {
      Console.print("{plain.name} is won by {route}")
      wins += 1
    }
  }

  Console.print("Marches that win: {wins}")
  if wins == 0 { 0 } else { 1 }
}
