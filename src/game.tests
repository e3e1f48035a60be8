import ./board { name, squares }
import ./clouds { Storm }
import ./helpers { at, herds_of, torn_for }
import ./herds { Thousands }
import ./model { Model }
import ./save_format
import ./grass
import ./replies
import ./pages
import ./report

const asked = "Where to? (a square, stay, try SQUARE, why, undo, help, quit)"
const done = "The season is done. (undo, log, quit)"

// A game that begins from any position, under ndutu's name.
pub fn game_from(season: Season) -> Game {
  Game { plain: :ndutu, season, latest: Prophecy(season) }
}

// The rain starts by the river on the east, and the storm far away in the south-west.
fn game_of(sizes: [(Str, Thousands)]) -> Game {
  storm = Storm { square: at("a1"), heading: :east }
  game_from(Season.new(herds_of(sizes), [:bare; squares], at("i6"), storm))
}

fn Game.hear(edit self, line: Str) -> Text { replies.respond(edit self, commands.parse(line)) }

test "only a legal move costs a night" {
  var game = game_of([("i6", 1000)])
  expect game.hear("e6").starts_with("e6 is 4 steps away, and you can go 3.\n")
  expect game.hear("moo").starts_with("The herds don't know that sound.\n")
  expect game.hear("help").contains("Bring 500,000 to the river")
  expect game.hear("board").starts_with("Night 1 of 15 ")
  expect game.season.nights_passed == 0
  expect game.hear("stay").contains("Night 2 of 15     Living 900,000   Arrived 0   Lost 100,000")
}

test "a move can be tried for free, and then does just that" {
  var game = game_of([("i6", 600), ("a2", 400)])
  expect game.hear("try e6").starts_with("e6 is 4 steps away")
  tried = game.hear("try h6").lines()[1..3].join("\n")
  expect tried.starts_with("  i6 > h6   600,000 follow you              60,000 lie down\n  a2")
  expect game.season.nights_passed == 0
  expect game.hear("h6").starts_with("You rain on h6.\n{tried}\n")
}

test "why shows the storm's part of tonight's line, and all of last night's" {
  var game = game_of([("i5", 1000)])

  // The storm is too far off to matter, so its moves tie. So do several of the rain's, and each
  // cloud takes the first.
  expect game.hear("why").lines()[2..6].join("\n") == """
         night     storm      rain  lie down    arrive
             1        a3         ?   100,000         0
             2        a5         ?         0   900,000
        in all                       100,000   900,000
    """

  _ = game.hear("stay")
  expect game.hear("why").contains("""
    The line behind last night's:
         night     storm      rain  lie down    arrive
             1        a3        h6   100,000         0
             2        a5        h7         0   900,000
    """)
}

test "the storm owns up to a prophecy when it comes due" {
  var game = game_of([("a1", 1000)])
  for _ in 0..3 { expect not game.hear("stay").contains("nights ago") }
  unwrapped = game.hear("stay").words().list().join(" ")
  expect unwrapped.contains(
    "Four nights ago I said three hundred and forty-four thousand. Count them."
  )
}

test "the storm owns up to the prophecy that comes due as the game ends" {
  var game = game_from(torn_for(11, [("i1", 1000)], :bare))
  expect pages.introduction(game).contains("In four nights, eighty-six thousand of these lie down.")
  for _ in 0..3 { _ = game.hear("stay") }

  // 311,000 were left, and 32 + 28 + 26 + 23 of them starve.
  unwrapped = game.hear("stay").words().list().join(" ")
  expect game.season.is_over()
  expect unwrapped.contains(
    `"Four nights ago I said eighty-six thousand. It was one hundred and nine thousand."`
  )
}

test "the last night doesn't tell of a tomorrow" {
  var game = game_from(torn_for(14, [("i1", 1000)], :bare))
  expect game.hear("board").lines().all(line => not (line.contains("|") and line.contains("?")))
  expect game.hear("why").lines()[0]
    == "The line behind tonight's prophecy. Your own move stays hidden."
}

test "exactly half wins, and the season goes on" {
  var game = game_of([("i6", 500), ("a2", 500)])
  expect game.hear("i7").contains("You have won.")
  expect not game.hear("stay").contains("You have won.")
}

test "a thousand short of half loses" {
  var game = game_of([("i6", 499), ("a2", 501)]), last = game.hear("i7")
  while not game.season.is_over() { last = game.hear("stay") }

  expect game.season.nights_passed == 15
  expect last.contains("The season is over.\n")
  expect last.ends_with("The dry storm wins: you are 1,000 short.\n\n{done}")
}

test "the player is told once when fewer than half are left" {
  var game = game_of([("i6", 1000)])
  for _ in 0..6 { expect not game.hear("stay").contains("You can't win now") }
  expect game.hear("stay").contains("You can't win now")
  expect not game.hear("stay").contains("You can't win now")
}

test "a herd is in time if it has a night for each step" {
  // Half is lost between these two plains, and then five nights are left.
  (home, ending) =
    each(("i2", "Bring some home if you can."), ("i1", "no herd can arrive in time."))
  before = torn_for(7, [(home, 1000)], :grass)
  after = torn_for(10, [(home, 1000)], :grass)
  expect report.news(before, after) is some(news) and news.ends_with(ending)
}

// Any square but the river's.
type Ashore = Int where 0 <= it < 54

test "half lost is told once, and truly" (
  homes: [Ashore; 2],
  is_grassy: Bool,
  choices: [(u8, u8); 15],
) {
  var sizes: herds.Herds = [0; squares]
  for home in homes { sizes[home] += 500 }

  ground: grass.Ground = if is_grassy { :grass } else { :bare }
  var before =
    Season.new(sizes, [ground; squares], at("e1"), Storm { square: at("a1"), heading: :east })
  for (storm_choice, rain_choice) in choices {
    (storms, rains) = (before.storm.moves(), clouds.rain_moves(before.rain))
    after = before.after(storms[storm_choice % storms.size], rains[rain_choice % rains.size])
    if after.is_over() { break }

    told = report.news(before, after)?.strip_prefix("Fewer than half are left. You can't win now")
    if not before.lost <= 500 < after.lost {
      expect told is none
    } else if Model(after).in_time() == after.arrived {
      expect told == ", and no herd can arrive in time."
    } else {
      expect told == ". Bring some home if you can."
    }

    before = after
  }
}

test "the game ends when the plain is empty" {
  var game = game_of([("i6", 1000)])
  reply = game.hear("i7")
  expect game.season.is_over()
  expect reply.contains("The plain is empty.\nLiving 0   Arrived 1,000,000   Lost 0\n")
  expect reply.ends_with("You win: 1,000,000 stand in the river.\n\n{done}")
}

test "undo names the nights and their moves, and shows the plain as it was" {
  var game = game_of([("i6", 1000)]), boards = List<Text>()
  for line in ["h6", "stay", "g5"] {
    boards.push(game.hear("board"))
    _ = game.hear(line)
  }

  expect game.hear("undo") == "You take back night 3: g5.\n\n{boards[2]}"
  expect game.hear("undo 2") == "You take back nights 1 to 2: h6 h6.\n\n{boards[0]}"
}

test "an undo of more nights than stand changes nothing" {
  var game = game_of([("i6", 1000)])
  expect game.hear(each("undo", "undo 3"))
    == "There is no night to take back.\nYou are over i6. {asked}"

  _ = game.hear("stay")
  before = game
  for line in ["undo 2", "undo 99999999999999999999999"] {
    expect game.hear(line) == "You can take back 1 at most.\nYou are over i6. {asked}"
    expect game == before
  }
}

test "every night that's taken back is counted under the verdict" {
  var game = game_of([("i6", 1000)])
  for line in ["stay", "stay", "undo 2", "undo", "stay", "undo"] { _ = game.hear(line) }
  expect game.hear("i7")
    .ends_with("You win: 1,000,000 stand in the river.\nNights taken back: 3\n\n{done}")
}

test "the news of half won is told again once its night is taken back" {
  var game = game_of([("i6", 500), ("a2", 500)])
  news = game.hear("i7")
  expect news.contains("You have won.") and not game.hear("undo").contains("You have won.")
  expect game.hear("i7") == news
}

test "the log has the nights that stand, and then the count of those that don't" {
  var game = game_of([("i6", 500), ("a2", 500)])
  expect game.hear("log") == """
    The season so far, on ndutu:
         night     storm      rain  lie down    arrive
        in all                             0         0

    You are over i6. {asked}
    """

  for line in ["stay", "i7", "stay", "undo"] { _ = game.hear(line) }
  expect game.hear("log") == """
    The season so far, on ndutu:
         night     storm      rain  lie down    arrive
             1        a3        i6   100,000         0
             2        c3        i7    45,000   450,000
        in all                       145,000   450,000
    Nights taken back: 1

    You are over i7. {asked}
    """
}

test "after the ending, no night is left to play, and the rest works as usual" {
  var game = game_of([("i6", 1000)])
  ending = game.hear("i7").cut_text("\n\n").1
  finished = game

  for line in ["i6", "a1", "stay", "i6 stay a1", "try i6", "try a1", "why"] {
    expect game.hear(line) == "No night is left to play.\n{done}"
  }

  expect game.hear("board") == ending and game.hear("") == ending
  expect game.hear("help") == "{pages.help}\n\n{done}"
  expect game.hear("moo") == "The herds don't know that sound.\n{done}"
  expect game.hear("undo 2") == "You can take back 1 at most.\n{done}"
  expect game.hear("log").ends_with("0 1,000,000\n\n{done}")
  expect game.hear("quit") == "The rain moves off.\nLiving 0   Arrived 1,000,000   Lost 0"
  expect game == finished
}

test "the last night can be taken back, and played another way" {
  var game = game_from(torn_for(14, [("a6", 1000)], :grass))
  board = game.hear("board")
  expect game.hear("stay").contains("The season is over.\n")
  expect game.hear("undo") == "You take back night 15: c3.\n\n{board}"
  expect game.hear("c4").starts_with("You rain on c4.\n") and game.season.is_over()
}

// What's told of a night before the plain is drawn.
fn before_the_plain(reply: Str) -> Str { reply.cut_text("\n\nNight ").0 }

test "a line tells its last night in full, and of the others just the herds and the news" {
  var game = game_of([("i6", 500), ("a2", 500)]), slowly = copy game
  [won, stayed, last] = ["i7", "stay", "g6"].map(line => slowly.hear(line)) else panic("few")
  expect before_the_plain(won).ends_with("You have won. Bring the rest if you can.")
  expect game.hear(" I7  Stay g6")
    == "{before_the_plain(won)}\n\n{before_the_plain(stayed)}\n\n{last}"
  expect game == slowly
}

test "the help shows a line of several moves" {
  expect game_of([("i6", 1000)]).hear("help").contains(" f3 g4 stay g1,")
}

test "each move of a line starts where the last one left the rain" {
  var game = game_of([("i6", 1000)])
  _ = game.hear("f6 c6 stay")
  expect game.nights().map(night => name(night.rain)) == ["f6", "c6", "c6"]
  expect game.hear("undo").starts_with("You take back night 3: c6.\n")
}

test "a line with a slip anywhere in it costs no night" {
  var game = game_of([("i6", 1000)])
  before = game
  unplayed = "and you can go 3. None of the line was played."
  for (line, reason) in [
    ("e6", "e6 is 4 steps away, and you can go 3."),
    ("e6 i6", "e6 is 4 steps away from i6, {unplayed}"),
    ("f6 stay i5 a1", "i5 is 4 steps away from f6, {unplayed}"),
    ("h6 a1", "a1 is 12 steps away from h6, {unplayed}"),
    ("h6 moo g6", "The herds don't know that sound."),
    ("i7 undo", "The herds don't know that sound."),
  ] {
    expect game.hear(line) == "{reason}\nYou are over i6. {asked}"
    expect game == before
  }
}

test "the moves that are left when the season ends are dropped, even those out of reach" {
  var emptied = game_of([("i6", 1000)]), slowly = copy emptied
  leftover = each("stay", "i6 i5", "a1")
  expect emptied.hear("i7 {leftover}") == slowly.hear("i7") and emptied == slowly

  var late = game_from(torn_for(13, [("i1", 1000)], :bare))
  expect late.hear("stay stay {leftover}").contains("\n\nThe season is over.\n")
  expect late.nights().size == 2
}

// What a player may do. A pick is one of the rain's legal moves.
type Step = pick(u8) | take_back(Few) | ask_why
type Few = Int where 1 <= it <= 3
type Steps = List<Step> where it.size <= 10

// All that the game says of its position, apart from the count of nights taken back.
fn Game.answers(edit self) -> List<Text> {
  ["board", "why", "log", "try {name(@season.rain)}", "help"].flat_map(line => {
    @hear(line)
      .lines()
      .filter(told => not told.starts_with("Nights taken back"))
      .map(told => "{told}")
  })
}

test "after any undos, the game answers as a fresh one would after the same moves" (steps: Steps) {
  set_time_limit(120s)
  fresh = game_from(torn_for(12, [("c5", 900), ("i1", 100)], :grass))
  var game = copy fresh, standing = List<Square>(), count = 0
  for step in steps {
    match step {
      :pick(choice) => {
        moves = clouds.rain_moves(game.season.rain)
        rain = moves[choice % moves.size]
        if not game.season.is_over() { standing.push(rain) }
        _ = game.hear(name(rain))
      }
      :take_back(nights) => {
        if nights <= standing.size {
          standing.truncate(standing.size - nights)
          count += nights
        }

        _ = game.hear("undo {nights}")
      }
      :ask_why => _ = game.hear("why")
    }
  }

  var replayed = fresh
  for rain in standing { _ = replayed.hear(name(rain)) }
  expect game.answers() == replayed.answers() and "{game.taken_back}" == "{count}"
}

// A word of a line: one of the rain's legal moves, `stay`, or any square at all.
type Word = pick(u8) | stay | anywhere(Square)
type Words = List<Word> where 1 <= it.size <= 5

test "a line does what its moves would one at a time, or nothing if one is refused" (words: Words) {
  set_time_limit(120s)
  fresh = game_from(torn_for(12, [("c5", 900), ("i1", 100)], :grass))
  var slowly = copy fresh, typed = List<Text>(), replies = List<Text>()
  for word in words {
    moves = clouds.rain_moves(slowly.season.rain)
    move = match word {
      :pick(choice) => name(moves[choice % moves.size])
      :stay => "stay"
      :anywhere(square) => name(square)
    }

    typed.push(move)
    if not slowly.season.is_over() { replies.push(slowly.hear(move)) }
  }

  var game = copy fresh
  reply = game.hear(typed.join(" "))
  if replies.first_where(told => not told.starts_with("You rain on")) is some(refusal) {
    expect game == fresh and reply.starts_with(refusal.cut(',').0)
    return
  }

  last = replies.size - 1
  expect reply
    == replies[..last].map(told => "{before_the_plain(told)}\n\n").join("") + replies[last]
  expect game == slowly and game.answers() == slowly.answers()
  expect save_format.write(game) == save_format.write(slowly)
}
