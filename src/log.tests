// The log of the nights that stand.
import ./helpers { game_of, hear, prompt, replies_to }

test "the log has the nights that stand, and then the count of those that don't" {
  var game = game_of([("i6", 500), ("a2", 500)])
  expect hear(edit game, "log") == """
    The season so far, on ndutu:
         night     storm      rain  lie down    arrive
        in all                             0         0

    {prompt("i6")}
    """

  for line in ["stay", "i7", "stay", "undo"] { _ = hear(edit game, line) }
  expect hear(edit game, "log") == """
    The season so far, on ndutu:
         night     storm      rain  lie down    arrive
             1        a3        i6   100,000         0
             2        c3        i7    45,000   450,000
        in all                       145,000   450,000
    Nights taken back: 1

    {prompt("i7")}
    """
}

test "the log and why go by the nights that stand" {
  set_time_limit(120s)
  [_, board, why, _, _, log, undo, why_again, log_again] =
    replies_to(["f3", "board", "why", "g4", "g1", "log", "undo 2", "why", "log"]) else panic("few")

  expect log == """
    The season so far, on ndutu:
         night     storm      rain  lie down    arrive
             1        i3        f3    57,000         0
             2        i1        g4    60,000         0
             3        g1        g1    71,000         0
        in all                       188,000         0

    {prompt("g1")}
    """
  expect undo == "You take back nights 2 to 3: g4 g1.\n\n{board}" and why_again == why
  expect log_again == """
    The season so far, on ndutu:
         night     storm      rain  lie down    arrive
             1        i3        f3    57,000         0
        in all                        57,000         0
    Nights taken back: 2

    {prompt("f3")}
    """
}
