// The Other Thunder, a game for the terminal. Only this module reads, prints or saves.
import cli
import io
import ./commands
import ./game { Game }
import ./plains { Region }
import ./saves { BadLine }

// A file is only ever replaced whole.
claim never uses files except [files.read, io.save]

// Every save looks at its file first, and never replaces what someone else has put there.
claim before io.save(path, _, _) inside save {
  io.stat(path) returned none or io.read(path) returned _
}

claim before io.save(_, _, _) {
  last io.stat returned none or (last io.read returned held and is_own(held))
}

// This sitting resumed from these bytes, or tried to write them.
spec fn is_own(held: [u8]) -> Bool { saves.read(held) returned _ or io.save(data: held) called }

// Lead a million wildebeest to the river as the rain, while a dry storm calls them the other way.
data Options {
  plain: Region?,   // ndutu, the default, is the kindest, then seronera, and grumeti is the hardest
  save: cli.File?,  // keep the season in FILE, and resume it if FILE exists
}

Options is cli.Cli { plain as "--plain", save as "--save FILE" }

// The file's season is on another plain than the one that was asked for.
data OtherPlain { saved: Region }

// Returns none if there's no such file.
fn load(file: Path, plain: Region?) -> Game? {
  claim if succeeds and result is none { io.stat returned none }
  claim if succeeds and result is some(game) {
    last saves.read returned saved and saved == game and (plain is none or plain == game.plain)
  }

  // A pipe or a device can't keep a season, and reading one might never end.
  found = try io.stat(file)
  if found.kind != :file { fail io.error(file, :not_file) }

  game = saves.read(io.read(file))
  if plain is some(asked) and asked != game.plain { fail OtherPlain { saved: game.plain } }
  game
}

fn save(file: Path, game: Game) { io.save(file, saves.write(game)) }

fn begin(file: Path?, plain: Region?) -> Game {
  if file is some(path) and load(path, plain) is some(resumed) {
    Console.print(resumed.welcome_back())
    return resumed
  }

  game = Game(plain else :ndutu)
  if file is some(path) { save(path, game) }
  Console.print(game.introduce())
  game
}

fn play(file: Path?, plain: Region?) {
  claim if file is none {
    io.stat never called and io.read never called and io.save never called
  }

  // Nothing is written until the file has been accepted, or found not to exist.
  claim before io.save(_, _, _) { load returned _ }

  var game = begin(file, plain)
  converse(file, edit game)
}

fn converse(file: Path?, edit game: Game) {
  var input = io.stdin()
  loop {
    command = if input.read_line() is some(line) { commands.parse(line) } else { :quit }
    nights_before = game.season.nights_passed
    var reply = game.respond(command)
    if file is some(path) and game.season.nights_passed != nights_before {
      save(path, game) catch _ { reply = "Your season wasn't saved.\n{reply}" }
    }

    Console.print("\n{reply}")
    if command == :quit { return }
  }
}

fn main() -> u8 {
  options = cli.read<Options>("thunder") catch e { return cli.report(e) }
  play(options.save?.path(), options.plain) catch e {
    return io.report(2, match e {
      BadLine(bad) => "thunder: line {bad.number} of the saved season: {bad.fault.message}"
      OtherPlain(other) => "thunder: the saved season is on {other.saved.name}"
      io.Error(reason) => "thunder: {reason}"
    })
  }

  0
}
