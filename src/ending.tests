// How a season ends, and what can be done afterward.
import ./helpers { final_prompt, game_of, hear }
import ./pages

test "the game ends when the plain is empty" {
  var game = game_of([("i6", 1000)])
  reply = hear(edit game, "i7")
  expect game.season.is_over()
  expect reply.contains("The plain is empty.\nLiving 0   Arrived 1,000,000   Lost 0\n")
  expect reply.ends_with("You win: 1,000,000 stand in the river.\n\n{final_prompt}")
}

test "a thousand short of half loses" {
  var game = game_of([("i6", 499), ("a2", 501)]), last = hear(edit game, "i7")
  while not game.season.is_over() { last = hear(edit game, "stay") }

  expect game.season.nights_passed == 15
  expect last.contains("The season is over.\n")
  expect last.ends_with("The dry storm wins: you are 1,000 short.\n\n{final_prompt}")
}

test "after the ending, no night is left to play, and the rest works as usual" {
  var game = game_of([("i6", 1000)])
  ending = hear(edit game, "i7").cut_text("\n\n").1
  finished = game

  for line in ["i6", "a1", "stay", "i6 stay a1", "try i6", "try a1", "why"] {
    expect hear(edit game, line) == "No night is left to play.\n{final_prompt}"
  }

  expect hear(edit game, "board") == ending and hear(edit game, "") == ending
  expect hear(edit game, "help") == "{pages.help}\n\n{final_prompt}"
  expect hear(edit game, "moo") == "The herds don't know that sound.\n{final_prompt}"
  expect hear(edit game, "undo 2") == "You can take back 1 at most.\n{final_prompt}"
  expect hear(edit game, "log").ends_with("0 1,000,000\n\n{final_prompt}")
  expect hear(edit game, "quit") == "The rain moves off.\nLiving 0   Arrived 1,000,000   Lost 0"
  expect game == finished
}
