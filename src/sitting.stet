// One sitting at the terminal, from its welcome to its farewell.
import io
import ./commands
import ./game { Game }
import ./pages
import ./plains { Plain }
import ./replies
import ./saves { SaveFile, has_gained_only_own }

// Returns the exit code.
pub fn run(path: Path?, plain: Plain?) -> u8 {
  claim if path is none {
    io.stat never called and io.read never called and io.save never called
  }

  // Nothing is written until the file has been accepted, or found not to exist.
  claim before io.save(_, _, _) { SaveFile.load returned _ }

  var file = path.map(named => SaveFile(named))
  var game = begin(edit file, plain)
  converse(edit file, edit game)
}

// Resumes the file's season, or else begins a new one and saves it.
//
// The storm's first search comes between finding no file and saving one, and a file may appear in
// that time. It has to be resumed or refused like any other, so this then starts over.
fn begin(edit file: SaveFile?, plain: Plain?) -> Game {
  loop {
    invariant has_gained_only_own(old file, file)

    if edit file is some(kept) and kept.load(plain) is some(resumed) {
      Console.print(pages.welcome_back(resumed))
      return resumed
    }

    game = Game(plain else :ndutu)
    if edit file is some(kept) {
      kept.save(game) catch io.Error { reason: :changed, .. } { continue }
    }

    Console.print(pages.introduction(game))
    return game
  }
}

// Returns the exit code.
fn converse(edit file: SaveFile?, edit game: Game) -> u8 {
  // Whoever leaves has had their latest night or undo saved, or is told that it wasn't.
  claim if succeeds and (old file) is not none {
    is_saved(old game, game) or (last Console.print(farewell) returned _ and is_warning(farewell))
  }

  claim if succeeds and (old file) is not none { is_saved(old game, game) or result == 2 }

  var input = io.stdin()
  loop {
    invariant has_gained_only_own(old file, file)
    invariant if (old file) is not none {
      file is some(kept) and (kept.is_behind or is_saved(old game, game))
    }

    command = if input.read_line() is some(line) { commands.parse(line) } else { :quit }
    nights_before = game.season.nights_passed
    var reply = replies.respond(edit game, command)
    has_changed = game.season.nights_passed != nights_before
    if edit file is some(kept) and (has_changed or (command == :quit and kept.is_behind)) {
      kept.save(game) catch e { reply = "{warning(e)}\n{reply}" }
    }

    Console.print("\n{reply}")
    if command == :quit {
      return if file is some(kept) and kept.is_behind { 2 } else { 0 }
    }
  }
}

fn warning(failure: io.Error) -> Str {
  if failure.reason == :changed {
    return "Your season wasn't saved, because its file has changed."
  }

  "Your season wasn't saved."
}

// The latest save worked and was of the game as it stands, or there's been nothing to save.
spec fn is_saved(first: Game, now: Game) -> Bool {
  (SaveFile.save never called and identical(now, first))
    or (last SaveFile.save(_, saved) returned _ and identical(saved, now))
}

spec fn is_warning(reply: Str) -> Bool { reply.starts_with("\nYour season wasn't saved") }
