// Making one move, trying one, and having one refused.
import ./helpers { game_of, hear, prompt, replies_to }

test "only a legal move costs a night" {
  var game = game_of([("i6", 1000)])
  expect hear(edit game, "e6").starts_with("e6 is 4 steps away, and you can go 3.\n")
  expect hear(edit game, "moo").starts_with("The herds don't know that sound.\n")
  expect hear(edit game, "help").contains("Bring 500,000 to the river")
  expect hear(edit game, "board").starts_with("Night 1 of 15 ")
  expect game.season.nights_passed == 0
  expect hear(edit game, "stay")
    .contains("Night 2 of 15     Living 900,000   Arrived 0   Lost 100,000")
}

test "a move can be tried for free, and then does just that" {
  var game = game_of([("i6", 600), ("a2", 400)])
  expect hear(edit game, "try e6").starts_with("e6 is 4 steps away")
  tried = hear(edit game, "try h6").lines()[1..3].join("\n")
  expect tried.starts_with("  i6 > h6   600,000 follow you              60,000 lie down\n  a2")
  expect game.season.nights_passed == 0
  expect hear(edit game, "h6").starts_with("You rain on h6.\n{tried}\n")
}

test "a move that's tried or refused leaves nothing in the log" {
  replies = replies_to(["try f3", "try a1", "try stay", "a1", "g3 i1", "f3 moo g4", "log"])
  expect replies[0] == """
    If you rain on f3:
      h3 > i3   170,000 follow the storm        17,000 lie down
      e2 > e3   220,000 follow you              22,000 lie down
      b3 > c3   180,000 follow you              18,000 lie down
      g1 > g2   140,000 follow you              they graze
      d1 > d2   140,000 follow you
      c2 > d2   150,000 follow you              as one herd, they graze

    {prompt("e4")}
    """

  too_far = "a1 is 7 steps away, and you can go 3.\n{prompt("e4")}"
  unknown = "The herds don't know that sound.\n{prompt("e4")}"
  expect replies[1..6] == [
    too_far,
    unknown,
    too_far,
    "i1 is 4 steps away from g3, and you can go 3. None of the line was played.\n{prompt("e4")}",
    unknown,
  ]
  expect replies[6] == """
    The season so far, on ndutu:
         night     storm      rain  lie down    arrive
        in all                             0         0

    {prompt("e4")}
    """
}
