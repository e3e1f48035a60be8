// A game as a conversation: a command comes in, and text goes out.
import big { Nat }
import ./board { Square, name }
import ./clouds
import ./commands { Command, Count, Move, Moves }
import ./pages
import ./picture { head_count }
import ./plains { Plain }
import ./prophecy { Prophecy }
import ./report
import ./search
import ./season { Season, follows, goal }
import ./voice

pub type Game {
  pub readonly plain: Plain,
  pub readonly season: Season,
  pub readonly latest: Prophecy,
  earlier: List<Prophecy> = [],
  pub readonly taken_back: Nat = Nat.zero(),  // Nothing limits how many nights are taken back.
}
  // What the storm says and does tonight was worked out from the plain as it really is.
  claim @season.is_over() or @latest.start == @season
  claim if @season.is_over() { @earlier.last() == @latest }
  // Each night so far has left one prophecy, made from the plain as it stood, whose storm then
  // blew.
  claim every at in 0..@earlier.size {
    led_to(@earlier[at], if at + 1 < @earlier.size { @earlier[at + 1].start } else { @season })
  }
  claim every at in 0..@earlier.size {
    @earlier[at].start.nights_passed + (@earlier.size - at) == @season.nights_passed
  }

spec fn led_to(prophecy: Prophecy, next: Season) -> Bool {
  follows(prophecy.start, next) and next.storm == prophecy.nights[0].storm
}

// The plain after the first `count` of these moves, if each is made on a night of its own against
// the storm's choice, until the season ends. It's none if one of them is out of reach.
spec fn after_moves(start: Season, moves: [Move], count: Int) -> Season? {
  if not 0 < count <= moves.size { return start }
  before = try after_moves(start, moves, count - 1)
  if before.is_over() { return before }
  rain = if moves[count - 1] is :to(square) { square } else { before.rain }
  if board.distance(before.rain, rain) > 3 { return none }

  // The search always gives a legal move, but a spec needs a value even for a call that doesn't
  // return.
  storm = (try search.best_line(before, 4).nights.first()).storm
  if clouds.may_blow(before.storm, storm) { before.after(storm, rain) } else { none }
}

// Once the season has ended, or a move was out of reach, the later moves make no difference.
proof fn rest_is_dropped(start: Season, moves: [Move], stop: Int, count: Int) {
  require 0 <= stop <= count <= moves.size
  require if after_moves(start, moves, stop) is some(season) { season.is_over() }
  decreases count
  claim after_moves(start, moves, count) == after_moves(start, moves, stop)

  if count > stop { rest_is_dropped(start, moves, stop, count - 1) }
}

// A night has been played for each move, or until the season ended, and the rain went where each
// said. The prophecy that was spoken joins the earlier ones, and those don't change.
spec fn has_played(before: Game, after: Game, moves: [Move]) -> Bool {
  kept = before.earlier.size
  nights = after.earlier.size - kept
  1 <= nights <= moves.size
    and (nights == moves.size or after.season.is_over())
    and after.earlier[..kept + 1] == before.earlier + [before.latest]
    and after.plain == before.plain
    and after.taken_back == before.taken_back
    and every at in 0..nights {
      after.stood(kept + at + 1).rain
        == if moves[at] is :to(square) { square } else { after.stood(kept + at).rain }
    }
}

// The game is back where it was that many nights ago, and has counted each of them.
spec fn is_rewound(before: Game, after: Game, nights: Int) -> Bool {
  kept = before.earlier.size - nights
  0 <= kept < before.earlier.size
    and after.earlier == before.earlier[..kept]
    and after.latest == before.earlier[kept]
    and after.season == before.earlier[kept].start
    and after.taken_back.value() == before.taken_back.value() + nights
}

// Two games with the same moves standing differ only in their counts, however they got there.
pub proof fn only_standing_moves_matter(one: Game, other: Game) {
  require one.plain == other.plain and one.opening() == other.opening()
  require one.earlier.size == other.earlier.size
  require every at in 0..one.earlier.size { one.stood(at + 1).rain == other.stood(at + 1).rain }

  claim one.season == other.season and one.latest == other.latest and one.earlier == other.earlier

  same_so_far(one, other, one.earlier.size)
}

// The storm always answers a plain in the same way, so the two games agree night by night.
proof fn same_so_far(one: Game, other: Game, nights: Int) {
  require one.opening() == other.opening() and 0 <= nights <= one.earlier.size == other.earlier.size
  require every at in 0..nights { one.stood(at + 1).rain == other.stood(at + 1).rain }
  decreases nights
  claim one.stood(nights) == other.stood(nights)
  claim every at in 0..nights { one.earlier[at] == other.earlier[at] }

  if nights > 0 { same_so_far(one, other, nights - 1) }
}

// The plain after that many of the nights that stand.
spec fn Game.stood(self, nights: Int) -> Season {
  if 0 <= nights < @earlier.size { @earlier[nights].start } else { @season }
}

pub fn Game.new(plain: Plain, take taken_back: Nat = Nat.zero()) -> Game {
  claim result.plain == plain and result.season == plain.opening()
  claim result.earlier.is_empty() and result.taken_back == taken_back

  season = plain.opening()
  Game { plain, season, latest: Prophecy(season), taken_back }
}

pub fn Game.introduce(self) -> Text { "{pages.welcome}\n\n{@view()}" }

pub fn Game.welcome_back(self) -> Text {
  "{pages.welcome}\n\nYou return to {@plain.name}.\n\n{@view()}"
}

pub fn Game.respond(edit self, command: Command) -> Text {
  // A line of legal moves plays a night for each, until the season ends. Nothing else plays one.
  claim if command is :play(moves)
      and not (old @season).is_over()
      and after_moves(old @season, moves, moves.size) is some(end) {
    @season == end and has_played(old self, self, moves)
  } else if command is :undo(nights) and nights <= (old @earlier).size {
    is_rewound(old self, self, nights)
  } else {
    identical(self, old self)
  }

  // One move alone plays a night just if it's within reach, against the storm's move that was
  // shown.
  claim if command is :play([move]) and not (old @season).is_over() {
    spec to = if move is :to(square) { square } else { old @season.rain }
    if board.distance(old @season.rain, to) <= 3 {
      follows(old @season, @season)
        and @season.rain == to
        and @season.storm == (old @latest).storm()
    } else {
      identical(self, old self)
    }
  }

  // Whatever is typed, it's still the same season, and the count never falls.
  claim @plain == old @plain and @opening() == (old self).opening()
  claim @taken_back.value() >= (old @taken_back).value()

  match command {
    :play(_) | :preview(_) | :why if @season.is_over() => "No night is left to play.\n{@prompt()}"
    :play(moves) => @pass_nights(moves)
    :preview(to) => @preview(to)
    :why => @explain()
    :undo(nights) => @undo(nights)
    :log => @log()
    :board => @view()
    :help => "{pages.help}\n\n{@prompt()}"
    :quit => "The rain moves off.\n{picture.tally(@season)}"
    :unknown => "The herds don't know that sound.\n{@prompt()}"
  }
}

// In a line of several moves, `from` may not be the square that the prompt gives, so it's named.
fn Game.refusal(self, from: Square, to: Square, is_one_of_several: Bool = false) -> Text {
  gap = "{name(to)} is {board.distance(from, to)} steps away"
  limit = "and you can go {clouds.rain_reach}."
  if not is_one_of_several { return "{gap}, {limit}\n{@prompt()}" }
  "{gap} from {name(from)}, {limit} None of the line was played.\n{@prompt()}"
}

fn Game.preview(self, rain: Square) -> Text {
  proved require not @season.is_over()

  if not clouds.rain_can_reach(@season.rain, rain) { return @refusal(@season.rain, rain) }
  after = @season.after(@latest.storm(), rain)
  "If you rain on {name(rain)}:\n{report.night(@season, after)}\n\n{@prompt()}"
}

// Plays one night, whether it was typed or read from a file.
pub fn Game.play(edit self, rain: Square) {
  proved require not @season.is_over() and clouds.rain_can_reach(@season.rain, rain)

  after = @season.after(@latest.storm(), rain)
  @season = after
  @earlier.push(@latest)
  if not after.is_over() { @latest = Prophecy(after) }
}

// A mistyped line never costs a night, so the nights are played on a copy until all are known to be
// legal. Their reach can't be checked beforehand, since those after the ending don't count.
fn Game.pass_nights(edit self, moves: Moves) -> Text {
  proved require not @season.is_over()
  claim if after_moves(old @season, moves, moves.size) is some(end) {
    @season == end and has_played(old self, self, moves)
  } else {
    identical(self, old self)
  }

  var ahead = copy self, passages = List<Text>()
  for at, move in moves {
    invariant after_moves(@season, moves, at) == ahead.season
    invariant if at == 0 { identical(ahead, self) } else { has_played(self, ahead, moves[..at]) }

    if ahead.season.is_over() {
      proof rest_is_dropped(@season, moves, at, moves.size)
      break
    }

    from = ahead.season.rain
    rain = match move {
      :to(square) => square
      :stay => from
    }

    if not clouds.rain_can_reach(from, rain) {
      proof rest_is_dropped(@season, moves, at + 1, moves.size)
      return @refusal(from, rain, is_one_of_several: moves.size > 1)
    }

    passages.push(ahead.pass_night(rain))
  }

  self = ahead
  passages.push(@view())
  passages.join("\n\n")
}

// Plays one night, and tells what the herds did, with any news of half won or lost.
fn Game.pass_night(edit self, rain: Square) -> Text {
  proved require not @season.is_over() and clouds.rain_can_reach(@season.rain, rain)

  before = @season
  @play(rain)
  after = @season

  var passages: List<Text> = ["You rain on {name(rain)}.\n{report.night(before, after)}"]
  if not after.is_over() and turning_point(before, after) is some(news) { passages.push(news) }
  passages.join("\n\n")
}

// The plain before the first night.
pub fn Game.opening(self) -> read Season {
  if @earlier.first() is some(first) { first.start } else { @season }
}

// The plain after each night that stands, with the clouds where they moved to that night.
pub fn Game.nights(self) -> List<Season> {
  claim result.size == @earlier.size and search.is_play(@opening(), result)
  claim (result.last() else @opening()) == @season

  List.filled_by(@earlier.size, at => {
    if at + 1 < @earlier.size { @earlier[at + 1].start } else { @season }
  })
}

fn Game.undo(edit self, count: Count) -> Text {
  standing = @earlier.size
  if standing == 0 { return "There is no night to take back.\n{@prompt()}" }
  if count > standing { return "You can take back {standing} at most.\n{@prompt()}" }

  kept = standing - count
  moves = @nights()[kept..].map(night => name(night.rain)).join(" ")
  last = @season.nights_passed
  span = if count == 1 { "night {last}" } else { "nights {last - count + 1} to {last}" }

  // Each prophecy holds the plain that it was made from, so the storm needn't search again.
  @latest = @earlier[kept]
  @season = @latest.start
  @earlier.truncate(kept)
  @taken_back = @taken_back.add(Nat.from_u64(u64(count)))
  "You take back {span}: {moves}.\n\n{@scene()}"
}

fn Game.log(self) -> Text {
  rows = report.table_of_nights(@opening(), @nights(), shows_rain: true)
  "The season so far, on {@plain.name}:\n{@with_count(rows)}\n\n{@prompt()}"
}

// Puts the count of nights taken back on a line under the text, once there are any.
fn Game.with_count(self, text: Str) -> Text {
  if @taken_back.is_zero() { text } else { "{text}\nNights taken back: {@taken_back}" }
}

// The rain's moves on tonight's line are the best that the storm could find for it, so showing them
// now would play the game for the player. They're shown a night later.
fn Game.explain(self) -> Text {
  claim before report.table_of_nights(start, nights, shows_rain) {
    if shows_rain {
      @earlier.last() is some(previous) and start == previous.start and nights == previous.nights
    } else {
      start == @latest.start and nights == @latest.nights
    }
  }

  claim report.table_of_nights.calls.size == if @earlier.is_empty() { 1 } else { 2 }

  caveat = if @season.is_last_night() {
    "Your own move stays hidden."
  } else {
    "Your own moves stay hidden until tomorrow,\nand the storm will think again each night."
  }

  tonight = report.table_of_nights(@latest.start, @latest.nights, shows_rain: false)
  var passages: List<Text> = ["The line behind tonight's prophecy. {caveat}\n{tonight}"]
  if @earlier.last() is some(previous) {
    last_night = report.table_of_nights(previous.start, previous.nights, shows_rain: true)
    passages.push("The line behind last night's:\n{last_night}")
  }

  passages.push(@prompt())
  passages.join("\n\n")
}

// Finds the prophecy that the storm has to own up to now.
fn Game.due(self) -> read Prophecy? {
  // It's the one that was spoken four nights ago, unless that foresaw an earlier end to the game.
  claim if @earlier.get(@earlier.size - 4) is some(spoken) and spoken.nights.size == 4 {
    result == spoken
  } else {
    result is none
  }

  @earlier.first_where(prophecy => prophecy.is_due(@season))
}

fn Game.reckoning(self) -> Text? {
  claim before voice.reckon(prophecy, now) { @due() == prophecy and now == @season }
  claim (result is none) == (@due() is none)

  voice.quoted(voice.reckon(try @due(), @season))
}

// What `board` shows.
fn Game.view(self) -> Text {
  if @season.is_over() { @ending() } else { @scene() }
}

fn Game.scene(self) -> Text {
  // The plain that's drawn is the one that `respond` plays the night on, with the same storm.
  claim before picture.draw(drawn, blown) { drawn == @season and blown == @latest.storm() }
  claim picture.draw.calls.size == 1
  claim before voice.foretell(spoken) { spoken == @latest }
  claim voice.foretell.calls.size == 1

  storm = @latest.storm()
  var lines: List<Text> = [
    picture.draw(@season, storm),
    picture.legend,
    "",
    "The dry storm blows {storm.heading.words} to {name(storm.square)}, and says quietly:",
  ]
  if @reckoning() is some(words) { lines.push(words) }

  lines.push(voice.quoted(voice.foretell(@latest)))
  "{lines.join("\n")}\n\n{@prompt()}"
}

fn Game.prompt(self) -> Text {
  if @season.is_over() { return "The season is done. (undo, log, quit)" }
  "You are over {name(@season.rain)}. Where to? (a square, stay, try SQUARE, why, undo, help, quit)"
}

fn turning_point(before: Season, after: Season) -> Str? {
  // The news of half lost says that no herd can arrive just when all are too far, and never
  // promises.
  claim if before.lost <= 500 < after.lost {
    result
      == if season.is_too_late(after) {
        "Fewer than half are left. You can't win now, and no herd can arrive in time."
      } else {
        "Fewer than half are left. You can't win now. Bring some home if you can."
      }
  }

  if after.is_won() and not before.is_won() {
    return "Half the million has reached the river. You have won. Bring the rest if you can."
  }

  if before.has_half_left() and not after.has_half_left() {
    if after.has_herd_in_time() {
      return "Fewer than half are left. You can't win now. Bring some home if you can."
    }

    return "Fewer than half are left. You can't win now, and no herd can arrive in time."
  }

  none
}

fn Game.ending(self) -> Text {
  closing = if @season.living() == 0 { "The plain is empty." } else { "The season is over." }
  verdict = if @season.is_won() {
    "You win: {head_count(@season.arrived)} stand in the river."
  } else {
    "The dry storm wins: you are {head_count(goal - @season.arrived)} short."
  }

  var speeches = List<Text>()
  if @reckoning() is some(words) { speeches.push(words) }
  speeches.push(voice.quoted(voice.farewell(@season)))
  "{closing}\n{picture.tally(@season)}\n\n{speeches.join("\n")}\n\n{@with_count(verdict)}\n\n{@prompt()}"
}
