// Several moves typed on one line.
import ./board { Square, name }
import ./game { game_from }
import ./helpers { answers, game_of, hear, pick_rain, prompt, replies_to, torn_for }
import ./save_format

// What's told of a night before the plain is drawn.
fn before_the_plain(reply: Str) -> Str { reply.cut_text("\n\nNight ").0 }

test "a line tells its last night in full, and of the others just the herds and the news" {
  var game = game_of([("i6", 500), ("a2", 500)]), slowly = copy game
  [won, stayed, last] = ["i7", "stay", "g6"].map(line => hear(edit slowly, line)) else panic("few")
  expect before_the_plain(won).ends_with("You have won. Bring the rest if you can.")
  expect hear(edit game, " I7  Stay g6")
    == "{before_the_plain(won)}\n\n{before_the_plain(stayed)}\n\n{last}"
  expect game == slowly
}

test "each move of a line starts where the last one left the rain" {
  var game = game_of([("i6", 1000)])
  _ = hear(edit game, "f6 c6 stay")
  expect game.nights().map(night => name(night.rain)) == ["f6", "c6", "c6"]
  expect hear(edit game, "undo").starts_with("You take back night 3: c6.\n")
}

test "a line with a slip anywhere in it costs no night" {
  var game = game_of([("i6", 1000)])
  before = game
  unplayed = "and you can go 3. None of the line was played."
  for (line, reason) in [
    ("e6", "e6 is 4 steps away, and you can go 3."),
    ("e6 i6", "e6 is 4 steps away from i6, {unplayed}"),
    ("f6 stay i5 a1", "i5 is 4 steps away from f6, {unplayed}"),
    ("h6 a1", "a1 is 12 steps away from h6, {unplayed}"),
    ("h6 moo g6", "The herds don't know that sound."),
    ("i7 undo", "The herds don't know that sound."),
  ] {
    expect hear(edit game, line) == "{reason}\n{prompt("i6")}"
    expect game == before
  }
}

test "the moves that are left when the season ends are dropped, even those out of reach" {
  var emptied = game_of([("i6", 1000)]), slowly = copy emptied
  leftover = each("stay", "i6 i5", "a1")
  expect hear(edit emptied, "i7 {leftover}") == hear(edit slowly, "i7") and emptied == slowly

  var late = game_from(torn_for(13, [("i1", 1000)], :bare))
  expect hear(edit late, "stay stay {leftover}").contains("\n\nThe season is over.\n")
  expect late.nights().size == 2
}

test "the moves that an undo lists can be given back on one line" {
  set_time_limit(120s)
  [_, _, board, why, undo, line, why_again] =
    replies_to(["f3", "g4", "board", "why", "undo 2", "f3 g4", "why"]) else panic("few")

  expect undo.starts_with("You take back nights 1 to 2: f3 g4.\n") and why_again == why
  expect line == """
    You rain on f3.
      h3 > i3   170,000 follow the storm        17,000 lie down
      e2 > e3   220,000 follow you              22,000 lie down
      b3 > c3   180,000 follow you              18,000 lie down
      g1 > g2   140,000 follow you              they graze
      d1 > d2   140,000 follow you
      c2 > d2   150,000 follow you              as one herd, they graze

    You rain on g4.
      g2 > g3   140,000 follow you              14,000 lie down
      e3 > f3   198,000 follow you              they graze
      c3 > d3   162,000 follow you              17,000 lie down
      i3 > i2   153,000 follow the storm        they graze
      d2 > e2   290,000 follow you              29,000 lie down

    {board}
    """
}

test "the help shows a line of several moves" {
  var game = game_of([("i6", 1000)])
  expect hear(edit game, "help").contains(" f3 g4 stay g1,")
}

// A word of a line: one of the rain's legal moves, `stay`, or any square at all.
type Word = pick(u8) | stay | anywhere(Square)
type Words = List<Word> where 1 <= it.size <= 5

test "a line does what its moves would one at a time, or nothing if one is refused" (words: Words) {
  set_time_limit(120s)
  fresh = game_from(torn_for(12, [("c5", 900), ("i1", 100)], :grass))
  var slowly = copy fresh, typed = List<Text>(), replies = List<Text>()
  for word in words {
    move = match word {
      :pick(choice) => name(pick_rain(slowly.season, choice))
      :stay => "stay"
      :anywhere(square) => name(square)
    }

    typed.push(move)
    if not slowly.season.is_over() { replies.push(hear(edit slowly, move)) }
  }

  var game = copy fresh
  reply = hear(edit game, typed.join(" "))
  if replies.first_where(told => not told.starts_with("You rain on")) is some(refusal) {
    expect game == fresh and reply.starts_with(refusal.cut(',').0)
    return
  }

  last = replies.size - 1
  expect reply
    == replies[..last].map(told => "{before_the_plain(told)}\n\n").join("") + replies[last]
  expect game == slowly and answers(edit game) == answers(edit slowly)
  expect save_format.write(game) == save_format.write(slowly)
}
