// Taking nights back.
import ./board { Square, name }
import ./game { game_from }
import ./helpers { answers, final_prompt, game_of, hear, pick_rain, prompt, replies_to, torn_for }

test "undo names the nights and their moves, and shows the plain as it was" {
  var game = game_of([("i6", 1000)]), boards = List<Text>()
  for line in ["h6", "stay", "g5"] {
    boards.push(hear(edit game, "board"))
    _ = hear(edit game, line)
  }

  expect hear(edit game, "undo") == "You take back night 3: g5.\n\n{boards[2]}"
  expect hear(edit game, "undo 2") == "You take back nights 1 to 2: h6 h6.\n\n{boards[0]}"
}

test "an undo of more nights than stand changes nothing" {
  var game = game_of([("i6", 1000)])
  expect hear(edit game, each("undo", "undo 3"))
    == "There is no night to take back.\n{prompt("i6")}"

  _ = hear(edit game, "stay")
  before = game
  for line in ["undo 2", "undo 99999999999999999999999"] {
    expect hear(edit game, line) == "You can take back 1 at most.\n{prompt("i6")}"
    expect game == before
  }
}

test "only an undo that's possible takes a night back" {
  set_time_limit(120s)
  replies = replies_to([
    "board", "why", "undo", "undo 3", "stay", "undo 2", "undo 0", "undo two", "  UNDO  1 ", "why",
  ])
  none_played = "There is no night to take back.\n{prompt("e4")}"
  unknown = "The herds don't know that sound.\n{prompt("e4")}"
  expect replies[2..4] == [none_played, none_played]
  expect replies[5..] == [
    "You can take back 1 at most.\n{prompt("e4")}",
    unknown,
    unknown,
    "You take back night 1: e4.\n\n{replies[0]}",
    replies[1],
  ]
}

test "the last night can be taken back, and played another way" {
  var game = game_from(torn_for(14, [("a6", 1000)], :grass))
  board = hear(edit game, "board")
  expect hear(edit game, "stay").contains("The season is over.\n")
  expect hear(edit game, "undo") == "You take back night 15: c3.\n\n{board}"
  expect hear(edit game, "c4").starts_with("You rain on c4.\n") and game.season.is_over()
}

test "every night that's taken back is counted under the verdict" {
  var game = game_of([("i6", 1000)])
  for line in ["stay", "stay", "undo 2", "undo", "stay", "undo"] { _ = hear(edit game, line) }
  expect hear(edit game, "i7")
    .ends_with("You win: 1,000,000 stand in the river.\nNights taken back: 3\n\n{final_prompt}")
}

// What a player may do. A pick is one of the rain's legal moves.
type Step = pick(u8) | take_back(Few) | ask_why
type Few = Int where 1 <= it <= 3
type Steps = List<Step> where it.size <= 10

test "after any undos, the game answers as a fresh one would after the same moves" (steps: Steps) {
  set_time_limit(120s)
  fresh = game_from(torn_for(12, [("c5", 900), ("i1", 100)], :grass))
  var game = copy fresh, standing = List<Square>(), count = 0
  for step in steps {
    match step {
      :pick(choice) => {
        rain = pick_rain(game.season, choice)
        if not game.season.is_over() { standing.push(rain) }
        _ = hear(edit game, name(rain))
      }
      :take_back(nights) => {
        if nights <= standing.size {
          standing.truncate(standing.size - nights)
          count += nights
        }

        _ = hear(edit game, "undo {nights}")
      }
      :ask_why => _ = hear(edit game, "why")
    }
  }

  var replayed = fresh
  for rain in standing { _ = hear(edit replayed, name(rain)) }
  expect answers(edit game) == answers(edit replayed) and "{game.taken_back}" == "{count}"
}
