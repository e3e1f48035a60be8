// A game as a conversation: a command comes in, and text goes out.
import ./board { Square, distance, name }
import ./clouds { rain_reach }
import ./commands { Command, Count, Moves }
import ./game { Game, TooFar, after_moves, has_played, is_rewound }
import ./pages { prompt }
import ./picture
import ./report
import ./season { Season, follows }

pub fn respond(edit game: Game, command: Command) -> Text {
  // A line of legal moves plays a night for each, until the season ends. Nothing else plays one.
  claim if command is :play(moves)
      and not (old game.season).is_over()
      and after_moves(old game.season, moves, moves.size) is some(end) {
    game.season == end and has_played(old game, game, moves)
  } else if command is :undo(nights) and nights <= (old game.earlier).size {
    is_rewound(old game, game, nights)
  } else {
    identical(game, old game)
  }

  // One move alone plays a night just if it's within reach, against the storm's move that was
  // shown.
  claim if command is :play([move]) and not (old game.season).is_over() {
    spec to = if move is :to(square) { square } else { old game.season.rain }
    if distance(old game.season.rain, to) <= 3 {
      follows(old game.season, game.season)
        and game.season.rain == to
        and game.season.storm == (old game.latest).storm()
    } else {
      identical(game, old game)
    }
  }

  // Whatever is typed, it's still the same season, and the count never falls.
  claim game.plain == old game.plain and game.opening() == (old game).opening()
  claim game.taken_back.value() >= (old game.taken_back).value()

  match command {
    :play(_) | :preview(_) | :why if game.season.is_over() =>
      "No night is left to play.\n{prompt(game)}"
    :play(moves) => answer_moves(edit game, moves)
    :preview(to) => answer_try(game, to)
    :why => pages.why(game)
    :undo(nights) => answer_undo(edit game, nights)
    :log => pages.log(game)
    :board => pages.current(game)
    :help => "{pages.help}\n\n{prompt(game)}"
    :quit => "The rain moves off.\n{picture.tally(game.season)}"
    :unknown => "The herds don't know that sound.\n{prompt(game)}"
  }
}

fn answer_moves(edit game: Game, moves: Moves) -> Text {
  proved require not game.season.is_over()

  standing = game.earlier.size
  game.play_line(moves) catch move {
    refusal = if moves.size == 1 { move_refusal(move) } else { line_refusal(move) }
    return "{refusal}\n{prompt(game)}"
  }

  nights = game.nights()
  var passages = List<Text>()
  for at in standing..nights.size {
    passages.push(tell_night(game.earlier[at].start, nights[at]))
  }

  passages.push(pages.current(game))
  passages.join("\n\n")
}

// Tells what the herds did, with any news of half won or lost.
fn tell_night(before: Season, after: Season) -> Text {
  steps = "You rain on {name(after.rain)}.\n{report.night(before, after)}"
  if not after.is_over() and report.news(before, after) is some(news) { return "{steps}\n\n{news}" }
  steps
}

fn answer_try(game: Game, rain: Square) -> Text {
  proved require not game.season.is_over()

  if not clouds.rain_can_reach(game.season.rain, rain) {
    return "{move_refusal(TooFar { from: game.season.rain, to: rain })}\n{prompt(game)}"
  }

  after = game.season.after(game.latest.storm(), rain)
  "If you rain on {name(rain)}:\n{report.night(game.season, after)}\n\n{prompt(game)}"
}

fn move_refusal(move: TooFar) -> Text { "{steps_away(move)}, and you can go {rain_reach}." }

// The move may not start from the square that the prompt gives, so its start is named.
fn line_refusal(move: TooFar) -> Text {
  "{steps_away(move)} from {name(move.from)}, and you can go {rain_reach}."
    + " None of the line was played."
}

fn steps_away(move: TooFar) -> Text {
  "{name(move.to)} is {distance(move.from, move.to)} steps away"
}

fn answer_undo(edit game: Game, count: Count) -> Text {
  standing = game.earlier.size
  if standing == 0 { return "There is no night to take back.\n{prompt(game)}" }
  if count > standing {
    return "You can take back {standing} at most.\n{prompt(game)}"
  }

  moves = game.nights()[standing - count..].map(night => name(night.rain)).join(" ")
  last = game.season.nights_passed
  span = if count == 1 { "night {last}" } else { "nights {last - count + 1} to {last}" }

  game.take_back(count)
  "You take back {span}: {moves}.\n\n{pages.coming_night(game)}"
}
