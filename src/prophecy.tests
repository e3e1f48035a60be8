// What `why` shows of a prophecy, and when the storm owns up to one. Its words are in voice.tests.
import ./game { game_from }
import ./helpers { game_of, hear, replies_to, torn_for, unwrapped }
import ./pages

test "why shows the storm's part of tonight's line, and all of last night's" {
  var game = game_of([("i5", 1000)])

  // The storm is too far off to matter, so its moves tie. So do several of the rain's, and each
  // cloud takes the first.
  expect hear(edit game, "why").lines()[2..6].join("\n") == """
         night     storm      rain  lie down    arrive
             1        a3         ?   100,000         0
             2        a5         ?         0   900,000
        in all                       100,000   900,000
    """

  _ = hear(edit game, "stay")
  expect hear(edit game, "why").contains("""
    The line behind last night's:
         night     storm      rain  lie down    arrive
             1        a3        h6   100,000         0
             2        a5        h7         0   900,000
    """)
}

test "the last night doesn't tell of a tomorrow" {
  var game = game_from(torn_for(14, [("i1", 1000)], :bare))
  expect hear(edit game, "board")
    .lines()
    .all(line => not (line.contains("|") and line.contains("?")))
  expect hear(edit game, "why").lines()[0]
    == "The line behind tonight's prophecy. Your own move stays hidden."
}

test "the storm owns up to a prophecy when it comes due" {
  var game = game_of([("a1", 1000)])
  for _ in 0..3 { expect not hear(edit game, "stay").contains("nights ago") }
  reply = unwrapped(hear(edit game, "stay"))
  expect reply.contains("Four nights ago I said three hundred and forty-four thousand. Count them.")
}

test "the storm owns up to the prophecy that comes due as the game ends" {
  var game = game_from(torn_for(11, [("i1", 1000)], :bare))
  expect pages.introduction(game).contains("In four nights, eighty-six thousand of these lie down.")
  for _ in 0..3 { _ = hear(edit game, "stay") }

  // 311,000 were left, and 32 + 28 + 26 + 23 of them starve.
  reply = unwrapped(hear(edit game, "stay"))
  expect game.season.is_over()
  expect reply.contains(
    `"Four nights ago I said eighty-six thousand. It was one hundred and nine thousand."`
  )
}

test "a reckoning goes by the nights that stand" {
  set_time_limit(120s)
  replies = replies_to(["e4", "d6", "c5", "c6", "undo 3", "f3", "f5", "e5", "why"])
  said = "Four nights ago I said one hundred and ninety-eight thousand. It was two\n   hundred and"
  expect replies[3].contains("{said} fifty-one thousand.")
  expect replies[4].starts_with("You take back nights 2 to 4: d6 c5 c6.\n\nNight 2 of 15 ")
  expect replies[4..7].all(reply => not reply.contains("nights ago"))
  expect replies[7].contains("{said} forty-five thousand.")
  expect replies[8].contains("""
    The line behind last night's:
         night     storm      rain  lie down    arrive
             4        e1        e4    26,000         0
             5        c3        f3    11,000         0
    """)
}
