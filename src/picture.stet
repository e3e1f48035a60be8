// Draws the plain. Each row takes two lines: the sky, and the ground below it.
import ./board { Square, columns, rows }
import ./clouds { Storm }
import ./grass { Ground }
import ./season { Season, season_nights }

const cell_width = 7

pub const legend =
  `___ bare  ,,, wet  """ grass  "," wet grass` + "\n200 herd, in thousands  ? storm's next squares"

pub fn head_count(thousands: Int) -> Text { (thousands * 1000).with_commas() }

pub fn tally(season: Season) -> Text {
  "Living {head_count(season.living())}   Arrived {head_count(season.arrived)}"
    + "   Lost {head_count(season.lost)}"
}

// Shows the plain as the rain finds it on its turn, once the dry storm has blown to `storm`.
pub fn draw(season: Season, storm: Storm) -> Text {
  var lines: List<Text> = [
    "Night {season.nights_passed + 1} of {season_nights}     {tally(season)}",
  ]
  for y in reverse 0..rows {
    lines.push(draw_row("", y, square => centered(sky(square, season, storm), " ")))
    lines.push(draw_row("{y + 1}", y, square => floor(square, season)))
  }

  letters = draw_row("", 0, square => centered("{board.column_letter(square)}", " "))
  lines.push(letters.replace("|", " ").trim_end())
  lines.join("\n")
}

fn draw_row(label: Str, y: Int, cell: fn(Square) -> Text) -> Text {
  var line = label.pad_start(2) + " |"
  for x in 0..columns { line.add(cell(y * columns + x) + "|") }
  line
}

fn sky(square: Square, season: Season, storm: Storm) -> Str {
  may_be_next = not season.is_last_night() and storm.moves().any(next => next.square == square)
  if square == season.rain and square == storm.square { return "(R)<D>" }
  if square == storm.square { return "<DRY>" }
  if square == season.rain {
    return if may_be_next { "(RAIN)?" } else { "(RAIN)" }
  }

  if may_be_next { "?" } else { "" }
}

fn floor(square: Square, season: Season) -> Text {
  if board.is_river(square) { return "~".repeat(cell_width) }
  size = season.herds[square]
  centered(if size > 0 { "{size}" } else { "" }, texture(season.land[square]))
}

table texture(ground: Ground) -> Str {
  :bare      => `_`
  :wet       => `,`
  :grass     => `"`
  :wet_grass => `",`
}

fn centered(text: Str, fill: Str) -> Text {
  background = fill.repeat(cell_width)
  start = (cell_width - text.size) / 2
  background[..start] + text + background[start + text.size..cell_width]
}
