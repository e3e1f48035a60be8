// A slow model of the rules, which shares no code with them. It only reads a Season's fields.
import ./clouds { Storm }
import ./season { Season }

pub data Place { x: Int, y: Int }

// Where the storm is, and its compass bearing in degrees.
pub data Course { place: Place, bearing: Int }

pub data Model {
  herds: Map<Place, Int> = Map(),
  grass: Set<Place> = Set(),
  last_rain: Map<Place, Int> = Map(),  // The night on which each wet place was last watered.
  rain: Place,
  storm: Course,
  nights: Int,
  arrived: Int,
  lost: Int,
}

pub const compass: List<Text> = [
  "north", "north-east", "east", "south-east", "south", "south-west", "west", "north-west",
]

pub fn place(square: Int) -> Place { Place { x: square % 9, y: square / 9 } }
pub const places: List<Place> = List.filled_by(63, square => place(square))

pub fn course(storm: Storm) -> Course {
  point = compass.find(storm.heading.name.replace("_", "-")) else panic("no such heading")
  Course { place: place(storm.square), bearing: 45 * point }
}

pub fn Model.new(season: Season) -> Model {
  var model = Model {
    rain: place(season.rain),
    storm: course(season.storm),
    nights: season.nights_passed,
    arrived: season.arrived,
    lost: season.lost,
  }

  for square, spot in places {
    if season.herds[square] > 0 { model.herds[spot] = season.herds[square] }
    if season.land[square] is :grass | :wet_grass { _ = model.grass.add(spot) }
    if season.land[square] is :wet | :wet_grass { model.last_rain[spot] = season.nights_passed }
  }

  model
}

pub fn Place.steps_to(self, other: Place) -> Int { (@x - other.x).abs() + (@y - other.y).abs() }

fn Place.toward(self, thunder: Place) -> Place {
  if self == thunder { return self }
  if (thunder.y - @y).abs() >= (thunder.x - @x).abs() {
    Place { x: @x, y: if thunder.y > @y { @y + 1 } else { @y - 1 } }
  } else {
    Place { x: if thunder.x > @x { @x + 1 } else { @x - 1 }, y: @y }
  }
}

pub fn Place.led_by(self, storm: Place, rain: Place) -> Place {
  if @steps_to(rain) < @steps_to(storm) { return @toward(rain) }
  if @steps_to(storm) < @steps_to(rain) { return @toward(storm) }
  self
}

pub fn Place.rain_moves(self) -> List<Place> { places.filter(to => @steps_to(to) <= 3) }

pub fn Course.moves(self) -> List<Course> {
  onward = @turning([-90, -45, 0, 45, 90])
  if onward.is_empty() { @turning([135, 180, 225]) } else { onward }
}

fn Course.turning(self, turns: [Int]) -> List<Course> {
  var courses = List<Course>()
  for turn in turns {
    bearing = (@bearing + turn).floor_mod(360)
    var to = @place
    for word in compass[bearing / 45].split('-') {
      if word == "north" { to.y += 2 }
      if word == "south" { to.y -= 2 }
      if word == "east" { to.x += 2 }
      if word == "west" { to.x -= 2 }
    }

    if places.has(to) { courses.push(Course { place: to, bearing }) }
  }

  courses
}

pub fn Model.is_over(self) -> Bool { @nights == 15 or @herds.is_empty() }

// Whether the season has another night after the one that's about to be played.
pub fn Model.has_tomorrow(self) -> Bool { @nights + 1 < 15 }

pub fn Model.play(edit self, storm: Course, rain: Place) {
  @storm = storm
  @rain = rain
  @nights += 1

  var moved = Map<Place, Int>()
  for from, size in @herds {
    to = from.led_by(storm.place, rain)
    if to.y == 6 { @arrived += size } else { moved.get_or_insert(to, 0) += size }
  }

  @herds = Map()
  for spot, size in moved {
    fallen = if @grass.has(spot) { 0 } else { (size + 9) / 10 }
    @grass.retain(other => other != spot)
    @lost += fallen
    if fallen < size { @herds[spot] = size - fallen }
  }

  for spot in places {
    if spot.y < 6 and spot.steps_to(rain) <= 1 { @last_rain[spot] = @nights }
  }

  tomorrow = @nights + 1
  for spot, rained in @last_rain {
    if rained + 2 == tomorrow { _ = @grass.add(spot) }
  }

  @last_rain.retain((_, rained) => rained + 2 > tomorrow)
}

pub fn Model.after(self, storm: Course, rain: Place) -> Model {
  var next = self
  next.play(storm, rain)
  next
}

const worth_by_row = [52, 60, 68, 76, 84, 92]

// How many have arrived, or are still near enough to.
pub fn Model.in_time(self) -> Int {
  @arrived
    + @herds
      .filter_map((spot, size) => if @nights + 6 - spot.y <= 15 { some(size) } else { none })
      .sum()
}

pub fn Model.worth(self) -> Int {
  var total = 100 * @arrived + if @in_time() >= 500 { 100_000 } else { 0 }
  for spot, size in @herds {
    earliest_arrival = @nights + 6 - spot.y
    total += size * if earliest_arrival <= 15 { worth_by_row[spot.y] } else { 10 }
  }

  total
}

// Whether the storm can keep the season's worth down to `limit`, whatever the rain does.
pub fn Model.can_hold(self, nights: Int, limit: Int) -> Bool {
  if nights == 0 or @is_over() { return @worth() <= limit }
  rains = @rain.rain_moves()
  @storm.moves().any(storm => rains.all(rain => @after(storm, rain).can_hold(nights - 1, limit)))
}
