// What a player sees of undo, the log and a line of moves, in the first nights on ndutu.
import ./helpers { prompt, replies_to }

test "the log and why go by the nights that stand" {
  set_time_limit(120s)
  [_, board, why, _, _, log, undo, why_again, log_again] =
    replies_to(["f3", "board", "why", "g4", "g1", "log", "undo 2", "why", "log"]) else panic("few")

  expect log == """
    The season so far, on ndutu:
         night     storm      rain  lie down    arrive
             1        i3        f3    57,000         0
             2        i1        g4    60,000         0
             3        g1        g1    71,000         0
        in all                       188,000         0

    {prompt("g1")}
    """
  expect undo == "You take back nights 2 to 3: g4 g1.\n\n{board}" and why_again == why
  expect log_again == """
    The season so far, on ndutu:
         night     storm      rain  lie down    arrive
             1        i3        f3    57,000         0
        in all                        57,000         0
    Nights taken back: 2

    {prompt("f3")}
    """
}

test "only an undo that's possible takes a night back" {
  set_time_limit(120s)
  replies = replies_to([
    "board", "why", "undo", "undo 3", "stay", "undo 2", "undo 0", "undo two", "  UNDO  1 ", "why",
  ])
  none_played = "There is no night to take back.\n{prompt("e4")}"
  unknown = "The herds don't know that sound.\n{prompt("e4")}"
  expect replies[2..4] == [none_played, none_played]
  expect replies[5..] == [
    "You can take back 1 at most.\n{prompt("e4")}",
    unknown,
    unknown,
    "You take back night 1: e4.\n\n{replies[0]}",
    replies[1],
  ]
}

test "a reckoning goes by the nights that stand" {
  set_time_limit(120s)
  replies = replies_to(["e4", "d6", "c5", "c6", "undo 3", "f3", "f5", "e5", "why"])
  said = "Four nights ago I said one hundred and ninety-eight thousand. It was two\n   hundred and"
  expect replies[3].contains("{said} fifty-one thousand.")
  expect replies[4].starts_with("You take back nights 2 to 4: d6 c5 c6.\n\nNight 2 of 15 ")
  expect replies[4..7].all(reply => not reply.contains("nights ago"))
  expect replies[7].contains("{said} forty-five thousand.")
  expect replies[8].contains("""
    The line behind last night's:
         night     storm      rain  lie down    arrive
             4        e1        e4    26,000         0
             5        c3        f3    11,000         0
    """)
}

test "the moves that an undo lists can be given back on one line" {
  set_time_limit(120s)
  [_, _, board, why, undo, line, why_again] =
    replies_to(["f3", "g4", "board", "why", "undo 2", "f3 g4", "why"]) else panic("few")

  expect undo.starts_with("You take back nights 1 to 2: f3 g4.\n") and why_again == why
  expect line == """
    You rain on f3.
      h3 > i3   170,000 follow the storm        17,000 lie down
      e2 > e3   220,000 follow you              22,000 lie down
      b3 > c3   180,000 follow you              18,000 lie down
      g1 > g2   140,000 follow you              they graze
      d1 > d2   140,000 follow you
      c2 > d2   150,000 follow you              as one herd, they graze

    You rain on g4.
      g2 > g3   140,000 follow you              14,000 lie down
      e3 > f3   198,000 follow you              they graze
      c3 > d3   162,000 follow you              17,000 lie down
      i3 > i2   153,000 follow the storm        they graze
      d2 > e2   290,000 follow you              29,000 lie down

    {board}
    """
}

test "a move that's tried or refused leaves nothing in the log" {
  replies = replies_to(["try f3", "try a1", "try stay", "a1", "g3 i1", "f3 moo g4", "log"])
  expect replies[0] == """
    If you rain on f3:
      h3 > i3   170,000 follow the storm        17,000 lie down
      e2 > e3   220,000 follow you              22,000 lie down
      b3 > c3   180,000 follow you              18,000 lie down
      g1 > g2   140,000 follow you              they graze
      d1 > d2   140,000 follow you
      c2 > d2   150,000 follow you              as one herd, they graze

    {prompt("e4")}
    """

  too_far = "a1 is 7 steps away, and you can go 3.\n{prompt("e4")}"
  unknown = "The herds don't know that sound.\n{prompt("e4")}"
  expect replies[1..6] == [
    too_far,
    unknown,
    too_far,
    "i1 is 4 steps away from g3, and you can go 3. None of the line was played.\n{prompt("e4")}",
    unknown,
  ]
  expect replies[6] == """
    The season so far, on ndutu:
         night     storm      rain  lie down    arrive
        in all                             0         0

    {prompt("e4")}
    """
}
