// What a player can tell from a printed plain, and what the model says that they should.
import ./model { Course, Model, Place }

pub data View {
  header: Text,
  herds: Map<Place, Int> = Map(),
  grass: Set<Place> = Set(),
  wet: Set<Place> = Set(),
  rains: List<Place> = [],
  storms: List<Place> = [],
  marks: Set<Place> = Set(),
}

pub fn in_figures(thousands: Int) -> Text {
  match thousands {
    0 => "0"
    1000 => "1,000,000"
    else => "{thousands},000"
  }
}

pub fn tally_of(state: Model) -> Text {
  "Living {in_figures(state.herds.values().sum())}   Arrived {in_figures(state.arrived)}"
    + "   Lost {in_figures(state.lost)}"
}

// The plain once the storm has blown to `storm`, and before the rain has moved.
pub fn view_of(state: Model, storm: Course) -> View {
  tomorrow: List<Course> = if state.has_tomorrow() { storm.moves() } else { [] }
  View {
    header: "Night {state.nights + 1} of 15     {tally_of(state)}",
    herds: state.herds,
    grass: state.grass,
    wet: Set.of(state.last_rain.keys()),
    rains: [state.rain],
    storms: [storm.place],
    marks: Set.of(tomorrow.map(next => next.place)),
  }
}

// Where a player who sees only this would expect grass tomorrow, after moving to `rain`.
pub fn View.grass_after(self, rain: Place) -> Set<Place> {
  grazed = @herds.keys().map(herd => herd.led_by(@storms[0], rain))
  standing = @grass.keys().filter(spot => not grazed.has(spot))
  rising = @wet.keys().filter(spot => spot.steps_to(rain) > 1)
  Set.of(standing + rising)
}

// Reads the first plain in the text. It panics at anything that the legend doesn't explain.
pub fn read_plain(text: Str) -> View {
  lines = text.lines()
  top = lines.find_where(line => line.starts_with("Night ")) else panic("no plain")
  var view = View { header: lines[top] }
  for spot in model.places {
    sky_line = top + 1 + 2 * (6 - spot.y)
    view.read_sky(spot, lines[sky_line].split('|').list()[spot.x + 1].trim())
    view.read_ground(spot, lines[sky_line + 1].split('|').list()[spot.x + 1])
  }

  view
}

fn View.read_sky(edit self, spot: Place, cell: Str) {
  if cell is not ("" | "?" | "(RAIN)" | "(RAIN)?" | "<DRY>" | "(R)<D>") { panic("an unknown sky") }
  if cell.contains("(R") { @rains.push(spot) }
  if cell.contains("<D") { @storms.push(spot) }
  if cell.contains("?") { _ = @marks.add(spot) }
}

fn View.read_ground(edit self, spot: Place, cell: Str) {
  texture = cell[..1]
  if (texture == "~") != (spot.y == 6) { panic("the river is out of place") }
  if cell == `",",","` {
    _ = @grass.add(spot)
    _ = @wet.add(spot)
    return
  }

  match texture {
    "\"" => _ = @grass.add(spot)
    "," => _ = @wet.add(spot)
    "_" | "~" => {}
    else => panic("unknown ground")
  }

  digits = cell.replace(texture, "")
  if not digits.is_empty() { @herds[spot] = digits.to_int() else panic("not a herd") }
}
