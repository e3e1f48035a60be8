import ./board { name, squares }
import ./helpers {
  answers, final_prompt, game_of, hear, pick_moves, pick_rain, prompt, season_of, torn_for,
  unwrapped,
}
import ./model { Model }
import ./save_format
import ./pages
import ./report

// A game that begins from any position, under ndutu's name.
pub fn game_from(season: Season) -> Game {
  Game { plain: :ndutu, season, latest: Prophecy(season) }
}

test "only a legal move costs a night" {
  var game = game_of([("i6", 1000)])
  expect hear(edit game, "e6").starts_with("e6 is 4 steps away, and you can go 3.\n")
  expect hear(edit game, "moo").starts_with("The herds don't know that sound.\n")
  expect hear(edit game, "help").contains("Bring 500,000 to the river")
  expect hear(edit game, "board").starts_with("Night 1 of 15 ")
  expect game.season.nights_passed == 0
  expect hear(edit game, "stay")
    .contains("Night 2 of 15     Living 900,000   Arrived 0   Lost 100,000")
}

test "a move can be tried for free, and then does just that" {
  var game = game_of([("i6", 600), ("a2", 400)])
  expect hear(edit game, "try e6").starts_with("e6 is 4 steps away")
  tried = hear(edit game, "try h6").lines()[1..3].join("\n")
  expect tried.starts_with("  i6 > h6   600,000 follow you              60,000 lie down\n  a2")
  expect game.season.nights_passed == 0
  expect hear(edit game, "h6").starts_with("You rain on h6.\n{tried}\n")
}

test "why shows the storm's part of tonight's line, and all of last night's" {
  var game = game_of([("i5", 1000)])

  // The storm is too far off to matter, so its moves tie. So do several of the rain's, and each
  // cloud takes the first.
  expect hear(edit game, "why").lines()[2..6].join("\n") == """
         night     storm      rain  lie down    arrive
             1        a3         ?   100,000         0
             2        a5         ?         0   900,000
        in all                       100,000   900,000
    """

  _ = hear(edit game, "stay")
  expect hear(edit game, "why").contains("""
    The line behind last night's:
         night     storm      rain  lie down    arrive
             1        a3        h6   100,000         0
             2        a5        h7         0   900,000
    """)
}

test "the storm owns up to a prophecy when it comes due" {
  var game = game_of([("a1", 1000)])
  for _ in 0..3 { expect not hear(edit game, "stay").contains("nights ago") }
  reply = unwrapped(hear(edit game, "stay"))
  expect reply.contains("Four nights ago I said three hundred and forty-four thousand. Count them.")
}

test "the storm owns up to the prophecy that comes due as the game ends" {
  var game = game_from(torn_for(11, [("i1", 1000)], :bare))
  expect pages.introduction(game).contains("In four nights, eighty-six thousand of these lie down.")
  for _ in 0..3 { _ = hear(edit game, "stay") }

  // 311,000 were left, and 32 + 28 + 26 + 23 of them starve.
  reply = unwrapped(hear(edit game, "stay"))
  expect game.season.is_over()
  expect reply.contains(
    `"Four nights ago I said eighty-six thousand. It was one hundred and nine thousand."`
  )
}

test "the last night doesn't tell of a tomorrow" {
  var game = game_from(torn_for(14, [("i1", 1000)], :bare))
  expect hear(edit game, "board")
    .lines()
    .all(line => not (line.contains("|") and line.contains("?")))
  expect hear(edit game, "why").lines()[0]
    == "The line behind tonight's prophecy. Your own move stays hidden."
}

test "exactly half wins, and the season goes on" {
  var game = game_of([("i6", 500), ("a2", 500)])
  expect hear(edit game, "i7").contains("You have won.")
  expect not hear(edit game, "stay").contains("You have won.")
}

test "a thousand short of half loses" {
  var game = game_of([("i6", 499), ("a2", 501)]), last = hear(edit game, "i7")
  while not game.season.is_over() { last = hear(edit game, "stay") }

  expect game.season.nights_passed == 15
  expect last.contains("The season is over.\n")
  expect last.ends_with("The dry storm wins: you are 1,000 short.\n\n{final_prompt}")
}

test "the player is told once when fewer than half are left" {
  var game = game_of([("i6", 1000)])
  for _ in 0..6 {
    expect not hear(edit game, "stay").contains("You can't win now")
  }

  expect hear(edit game, "stay").contains("You can't win now")
  expect not hear(edit game, "stay").contains("You can't win now")
}

test "a herd is in time if it has a night for each step" {
  // Half is lost between these two plains, and then five nights are left.
  (home, ending) =
    each(("i2", "Bring some home if you can."), ("i1", "no herd can arrive in time."))
  before = torn_for(7, [(home, 1000)], :grass)
  after = torn_for(10, [(home, 1000)], :grass)
  expect report.news(before, after) is some(news) and news.ends_with(ending)
}

// Any square but the river's.
type Ashore = Int where 0 <= it < 54

test "half lost is told once, and truly" (
  homes: [Ashore; 2],
  is_grassy: Bool,
  choices: [(u8, u8); 15],
) {
  (one, other) = (name(homes[0]), name(homes[1]))
  var before = season_of([(one, 500), (other, 500)], "e1", if is_grassy { :grass } else { :bare })
  for choice in choices {
    (storm, rain) = pick_moves(before, choice)
    after = before.after(storm, rain)
    if after.is_over() { break }

    told = report.news(before, after)?.strip_prefix("Fewer than half are left. You can't win now")
    if not before.lost <= 500 < after.lost {
      expect told is none
    } else if Model(after).in_time() == after.arrived {
      expect told == ", and no herd can arrive in time."
    } else {
      expect told == ". Bring some home if you can."
    }

    before = after
  }
}

test "the game ends when the plain is empty" {
  var game = game_of([("i6", 1000)])
  reply = hear(edit game, "i7")
  expect game.season.is_over()
  expect reply.contains("The plain is empty.\nLiving 0   Arrived 1,000,000   Lost 0\n")
  expect reply.ends_with("You win: 1,000,000 stand in the river.\n\n{final_prompt}")
}

test "undo names the nights and their moves, and shows the plain as it was" {
  var game = game_of([("i6", 1000)]), boards = List<Text>()
  for line in ["h6", "stay", "g5"] {
    boards.push(hear(edit game, "board"))
    _ = hear(edit game, line)
  }

  expect hear(edit game, "undo") == "You take back night 3: g5.\n\n{boards[2]}"
  expect hear(edit game, "undo 2") == "You take back nights 1 to 2: h6 h6.\n\n{boards[0]}"
}

test "an undo of more nights than stand changes nothing" {
  var game = game_of([("i6", 1000)])
  expect hear(edit game, each("undo", "undo 3"))
    == "There is no night to take back.\n{prompt("i6")}"

  _ = hear(edit game, "stay")
  before = game
  for line in ["undo 2", "undo 99999999999999999999999"] {
    expect hear(edit game, line) == "You can take back 1 at most.\n{prompt("i6")}"
    expect game == before
  }
}

test "every night that's taken back is counted under the verdict" {
  var game = game_of([("i6", 1000)])
  for line in ["stay", "stay", "undo 2", "undo", "stay", "undo"] { _ = hear(edit game, line) }
  expect hear(edit game, "i7")
    .ends_with("You win: 1,000,000 stand in the river.\nNights taken back: 3\n\n{final_prompt}")
}

test "the news of half won is told again once its night is taken back" {
  var game = game_of([("i6", 500), ("a2", 500)])
  news = hear(edit game, "i7")
  expect news.contains("You have won.") and not hear(edit game, "undo").contains("You have won.")
  expect hear(edit game, "i7") == news
}

test "the log has the nights that stand, and then the count of those that don't" {
  var game = game_of([("i6", 500), ("a2", 500)])
  expect hear(edit game, "log") == """
    The season so far, on ndutu:
         night     storm      rain  lie down    arrive
        in all                             0         0

    {prompt("i6")}
    """

  for line in ["stay", "i7", "stay", "undo"] { _ = hear(edit game, line) }
  expect hear(edit game, "log") == """
    The season so far, on ndutu:
         night     storm      rain  lie down    arrive
             1        a3        i6   100,000         0
             2        c3        i7    45,000   450,000
        in all                       145,000   450,000
    Nights taken back: 1

    {prompt("i7")}
    """
}

test "after the ending, no night is left to play, and the rest works as usual" {
  var game = game_of([("i6", 1000)])
  ending = hear(edit game, "i7").cut_text("\n\n").1
  finished = game

  for line in ["i6", "a1", "stay", "i6 stay a1", "try i6", "try a1", "why"] {
    expect hear(edit game, line) == "No night is left to play.\n{final_prompt}"
  }

  expect hear(edit game, "board") == ending and hear(edit game, "") == ending
  expect hear(edit game, "help") == "{pages.help}\n\n{final_prompt}"
  expect hear(edit game, "moo") == "The herds don't know that sound.\n{final_prompt}"
  expect hear(edit game, "undo 2") == "You can take back 1 at most.\n{final_prompt}"
  expect hear(edit game, "log").ends_with("0 1,000,000\n\n{final_prompt}")
  expect hear(edit game, "quit") == "The rain moves off.\nLiving 0   Arrived 1,000,000   Lost 0"
  expect game == finished
}

test "the last night can be taken back, and played another way" {
  var game = game_from(torn_for(14, [("a6", 1000)], :grass))
  board = hear(edit game, "board")
  expect hear(edit game, "stay").contains("The season is over.\n")
  expect hear(edit game, "undo") == "You take back night 15: c3.\n\n{board}"
  expect hear(edit game, "c4").starts_with("You rain on c4.\n") and game.season.is_over()
}

// What's told of a night before the plain is drawn.
fn before_the_plain(reply: Str) -> Str { reply.cut_text("\n\nNight ").0 }

test "a line tells its last night in full, and of the others just the herds and the news" {
  var game = game_of([("i6", 500), ("a2", 500)]), slowly = copy game
  [won, stayed, last] = ["i7", "stay", "g6"].map(line => hear(edit slowly, line)) else panic("few")
  expect before_the_plain(won).ends_with("You have won. Bring the rest if you can.")
  expect hear(edit game, " I7  Stay g6")
    == "{before_the_plain(won)}\n\n{before_the_plain(stayed)}\n\n{last}"
  expect game == slowly
}

test "the help shows a line of several moves" {
  var game = game_of([("i6", 1000)])
  expect hear(edit game, "help").contains(" f3 g4 stay g1,")
}

test "each move of a line starts where the last one left the rain" {
  var game = game_of([("i6", 1000)])
  _ = hear(edit game, "f6 c6 stay")
  expect game.nights().map(night => name(night.rain)) == ["f6", "c6", "c6"]
  expect hear(edit game, "undo").starts_with("You take back night 3: c6.\n")
}

test "a line with a slip anywhere in it costs no night" {
  var game = game_of([("i6", 1000)])
  before = game
  unplayed = "and you can go 3. None of the line was played."
  for (line, reason) in [
    ("e6", "e6 is 4 steps away, and you can go 3."),
    ("e6 i6", "e6 is 4 steps away from i6, {unplayed}"),
    ("f6 stay i5 a1", "i5 is 4 steps away from f6, {unplayed}"),
    ("h6 a1", "a1 is 12 steps away from h6, {unplayed}"),
    ("h6 moo g6", "The herds don't know that sound."),
    ("i7 undo", "The herds don't know that sound."),
  ] {
    expect hear(edit game, line) == "{reason}\n{prompt("i6")}"
    expect game == before
  }
}

test "the moves that are left when the season ends are dropped, even those out of reach" {
  var emptied = game_of([("i6", 1000)]), slowly = copy emptied
  leftover = each("stay", "i6 i5", "a1")
  expect hear(edit emptied, "i7 {leftover}") == hear(edit slowly, "i7") and emptied == slowly

  var late = game_from(torn_for(13, [("i1", 1000)], :bare))
  expect hear(edit late, "stay stay {leftover}").contains("\n\nThe season is over.\n")
  expect late.nights().size == 2
}

// What a player may do. A pick is one of the rain's legal moves.
type Step = pick(u8) | take_back(Few) | ask_why
type Few = Int where 1 <= it <= 3
type Steps = List<Step> where it.size <= 10

test "after any undos, the game answers as a fresh one would after the same moves" (steps: Steps) {
  set_time_limit(120s)
  fresh = game_from(torn_for(12, [("c5", 900), ("i1", 100)], :grass))
  var game = copy fresh, standing = List<Square>(), count = 0
  for step in steps {
    match step {
      :pick(choice) => {
        rain = pick_rain(game.season, choice)
        if not game.season.is_over() { standing.push(rain) }
        _ = hear(edit game, name(rain))
      }
      :take_back(nights) => {
        if nights <= standing.size {
          standing.truncate(standing.size - nights)
          count += nights
        }

        _ = hear(edit game, "undo {nights}")
      }
      :ask_why => _ = hear(edit game, "why")
    }
  }

  var replayed = fresh
  for rain in standing { _ = hear(edit replayed, name(rain)) }
  expect answers(edit game) == answers(edit replayed) and "{game.taken_back}" == "{count}"
}

// A word of a line: one of the rain's legal moves, `stay`, or any square at all.
type Word = pick(u8) | stay | anywhere(Square)
type Words = List<Word> where 1 <= it.size <= 5

test "a line does what its moves would one at a time, or nothing if one is refused" (words: Words) {
  set_time_limit(120s)
  fresh = game_from(torn_for(12, [("c5", 900), ("i1", 100)], :grass))
  var slowly = copy fresh, typed = List<Text>(), replies = List<Text>()
  for word in words {
    move = match word {
      :pick(choice) => name(pick_rain(slowly.season, choice))
      :stay => "stay"
      :anywhere(square) => name(square)
    }

    typed.push(move)
    if not slowly.season.is_over() { replies.push(hear(edit slowly, move)) }
  }

  var game = copy fresh
  reply = hear(edit game, typed.join(" "))
  if replies.first_where(told => not told.starts_with("You rain on")) is some(refusal) {
    expect game == fresh and reply.starts_with(refusal.cut(',').0)
    return
  }

  last = replies.size - 1
  expect reply
    == replies[..last].map(told => "{before_the_plain(told)}\n\n").join("") + replies[last]
  expect game == slowly and answers(edit game) == answers(edit slowly)
  expect save_format.write(game) == save_format.write(slowly)
}
