// The Other Thunder, a game for the terminal. Only this module reads, prints or saves.
import cli
import io
import system
import ./commands
import ./game { Game }
import ./pages
import ./plains { Plain }
import ./replies
import ./saves { BadLine }

// A file is only ever replaced whole.
claim never uses files except [files.read, io.save]

// Every save looks at its file first, and never replaces what someone else has put there.
claim before io.save(path, _, _) inside SaveFile.save {
  io.stat(path) returned none or io.read(path) returned _
}

claim before io.save(_, _, _) {
  last io.stat returned none or (last io.read returned held and is_own(held))
}

// This sitting resumed from these bytes, or tried to write them.
spec fn is_own(held: [u8]) -> Bool { saves.read(held) returned _ or io.save(data: held) called }

// Lead a million wildebeest to the river as the rain, while a dry storm calls them the other way.
data Options {
  plain: Plain?,    // ndutu, the default, is the kindest, then seronera, and grumeti is the hardest
  save: cli.File?,  // keep the season in FILE, and resume it if FILE exists
}

Options is cli.Cli { plain as "--plain", save as "--save FILE" }

// The file's season is on another plain than the one that was asked for.
data OtherPlain { saved: Plain }

type SaveFile {
  path: Path,
  // What this sitting last read from the file or wrote to it. There are several only if there's no
  // telling whether a failed write took effect.
  own: List<List<u8>> = [],
}

// Nobody else's text has come to count as this sitting's.
spec fn has_gained_only_own(before: SaveFile?, now: SaveFile?) -> Bool {
  if now is some(kept) {
    before is some(earlier) and every text in kept.own { earlier.own.has(text) or is_own(text) }
  }
}

// Returns none if there's no such file.
fn contents(path: Path, max_bytes: Int = system.no_limit) -> List<u8>? {
  found = try io.stat(path)
  if found.kind == :folder { fail io.error(path, :is_folder) }

  // A pipe or a device can't keep a season, and reading one might never end.
  if found.kind != :file { fail io.error(path, :not_file) }
  io.read(path, max_bytes)
}

// Returns the one that the file holds, or none if it's gone. Anything else fails with `changed`.
fn find_held(path: Path, expected: [List<u8>]) -> List<u8>? {
  longest = expected.map(text => text.size).max() else 0
  found = contents(path, longest) catch io.Error { reason: :too_large, .. } {
    fail io.error(path, :changed)
  }

  if found is some(held) and not expected.has(held) { fail io.error(path, :changed) }
  found
}

// Returns none if there's no such file.
fn SaveFile.load(edit self, plain: Plain?) -> Game? {
  claim if succeeds and result is none { io.stat returned none }
  claim if succeeds and result is some(game) {
    last saves.read returned saved and saved == game and (plain is none or plain == game.plain)
  }

  held = try contents(@path)
  game = saves.read(held)
  if plain is some(asked) and asked != game.plain { fail OtherPlain { saved: game.plain } }
  @own = [held]
  game
}

// Fails with `changed` if someone else has written the file.
fn SaveFile.save(edit self, game: Game) {
  claim if succeeds {
    last io.save(_, written) returned _ and written == saves.write(game).bytes
  }

  text = saves.write(game).into_bytes()
  if find_held(@path, @own) is some(held) { @own = [held] }
  io.save(@path, text) catch e {
    @recall_failed_write(text)
    fail e
  }

  @own = [text]
}

// A write can fail after its file is in place. This looks at once, since later on the same text
// could be another game's.
fn SaveFile.recall_failed_write(edit self, text: List<u8>) {
  found = find_held(@path, [text]) catch e {
    if e.reason != :changed { @own.push(text) }
    return
  }

  if found is not none { @own = [text] }
}

fn begin(edit file: SaveFile?, plain: Plain?) -> Game {
  loop {
    invariant has_gained_only_own(old file, file)

    if edit file is some(kept) and kept.load(plain) is some(resumed) {
      Console.print(pages.welcome_back(resumed))
      return resumed
    }

    game = Game(plain else :ndutu)
    if edit file is some(kept) {
      // A file that has appeared during the storm's first search is loaded like any other.
      kept.save(game) catch io.Error { reason: :changed, .. } { continue }
    }

    Console.print(pages.introduction(game))
    return game
  }
}

fn play(path: Path?, plain: Plain?) -> u8 {
  claim if path is none {
    io.stat never called and io.read never called and io.save never called
  }

  // Nothing is written until the file has been accepted, or found not to exist.
  claim before io.save(_, _, _) { SaveFile.load returned _ }

  var file = path.map(named => SaveFile { path: named })
  var game = begin(edit file, plain)
  converse(edit file, edit game)
}

// The latest save worked and was of the game as it stands, or there's been nothing to save.
spec fn is_saved(first: Game, now: Game) -> Bool {
  (SaveFile.save never called and identical(now, first))
    or (last SaveFile.save(_, saved) returned _ and identical(saved, now))
}

spec fn is_warning(reply: Str) -> Bool { reply.starts_with("\nYour season wasn't saved") }

// Returns the exit code.
fn converse(edit file: SaveFile?, edit game: Game) -> u8 {
  // Whoever leaves has had their latest night or undo saved, or is told that it wasn't.
  claim if succeeds and (old file) is not none {
    is_saved(old game, game) or (last Console.print(farewell) returned _ and is_warning(farewell))
  }

  claim if succeeds and (old file) is not none { is_saved(old game, game) or result == 2 }

  var input = io.stdin(), is_unsaved = false
  loop {
    invariant has_gained_only_own(old file, file)
    invariant if (old file) is not none {
      file is not none and (is_unsaved or is_saved(old game, game))
    }

    command = if input.read_line() is some(line) { commands.parse(line) } else { :quit }
    nights_before = game.season.nights_passed
    var reply = replies.respond(edit game, command)
    needs_saving = game.season.nights_passed != nights_before or (command == :quit and is_unsaved)
    if needs_saving and edit file is some(kept) {
      is_unsaved = false
      kept.save(game) catch e {
        is_unsaved = true
        reply = "{warning(e)}\n{reply}"
      }
    }

    Console.print("\n{reply}")
    if command == :quit {
      return if is_unsaved { 2 } else { 0 }
    }
  }
}

fn warning(failure: io.Error) -> Str {
  if failure.reason == :changed {
    return "Your season wasn't saved, because its file has changed."
  }

  "Your season wasn't saved."
}

fn main() -> u8 {
  options = cli.read<Options>("thunder") catch e { return cli.report(e) }
  play(options.save?.path(), options.plain) catch e {
    return io.report(2, match e {
      BadLine(bad) => "thunder: line {bad.number} of the saved season: {bad.fault.message}"
      OtherPlain(other) => "thunder: the saved season is on {other.saved.name}"
      io.Error(reason) => "thunder: {reason}"
    })
  }
}
