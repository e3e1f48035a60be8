// Tells what happens in a night, or on a line of play.
import ./board { Square, name, squares }
import ./herds
import ./picture { head_count }
import ./season { Season }

// Gives each herd a line. Herds that meet are listed together, and share one fate.
pub fn night(before: Season, after: Season) -> Text {
  (rain, storm) = (after.rain, after.storm.square)
  walked = herds.walk(before.herds, rain, storm)
  var lines = List<Text>()
  for to in reverse 0..squares {
    var origins = List<Square>()
    for from, size in before.herds {
      if size > 0 and herds.destination(from, rain, storm) == to { origins.push(from) }
    }

    for at, from in origins {
      path = if from == to { name(to) } else { "{name(from)} > {name(to)}" }
      size = head_count(before.herds[from]).pad_start(9)
      deed = "  {path.pad_end(7)} {size} {conduct(from, rain, storm)}"
      if at < origins.size - 1 {
        lines.push(deed)
      } else {
        together = if origins.size > 1 { "as one herd, " } else { "" }
        lines.push(deed.pad_end(44) + together + fate(to, walked[to] - after.herds[to]))
      }
    }
  }

  lines.join("\n")
}

fn conduct(herd: Square, rain: Square, storm: Square) -> Text {
  thunder = herds.nearer_thunder(herd, rain, storm) else return "stand torn"
  caller = if thunder == rain { "you" } else { "the storm" }
  if thunder == herd { "wait under {caller}" } else { "follow {caller}" }
}

// `gone` is how many came to the square and aren't on it by morning.
fn fate(square: Square, gone: Int) -> Text {
  if board.is_river(square) { return "they reach the river" }
  if gone == 0 { "they graze" } else { "{head_count(gone)} lie down" }
}

// Returns none unless half was won or lost on this night.
pub fn news(before: Season, after: Season) -> Str? {
  // The news of half lost says that no herd can arrive just when all are too far, and never
  // promises.
  claim if before.lost <= 500 < after.lost {
    result
      == if season.is_too_late(after) {
        "Fewer than half are left. You can't win now, and no herd can arrive in time."
      } else {
        "Fewer than half are left. You can't win now. Bring some home if you can."
      }
  }

  if after.is_won() and not before.is_won() {
    return "Half the million has reached the river. You have won. Bring the rest if you can."
  }

  if before.has_half_left() and not after.has_half_left() {
    if after.has_herd_in_time() {
      return "Fewer than half are left. You can't win now. Bring some home if you can."
    }

    return "Fewer than half are left. You can't win now, and no herd can arrive in time."
  }

  none
}

// Gives a row to each of the nights that follow `start`, and then their totals.
pub fn table_of_nights(start: Season, nights: [Season], shows_rain: Bool) -> Text {
  var lines: List<Text> = [table_row(["night", "storm", "rain", "lie down", "arrive"])]
  for at, after in nights {
    before = if at == 0 { start } else { nights[at - 1] }
    lines.push(table_row([
      "{after.nights_passed}",
      name(after.storm.square),
      if shows_rain { name(after.rain) } else { "?" },
      head_count(after.lost - before.lost),
      head_count(after.arrived - before.arrived),
    ]))
  }

  end = nights.last() else start
  lines.push(table_row([
    "in all",
    "",
    "",
    head_count(end.lost - start.lost),
    head_count(end.arrived - start.arrived),
  ]))
  lines.join("\n")
}

fn table_row(cells: [Text]) -> Text { cells.map(cell => cell.pad_start(10)).join("") }
