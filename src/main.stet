// The Other Thunder, a game for the terminal. Only this module reads or prints.
import cli
import io
import ./commands
import ./game { Game }
import ./plains { Region }

// Lead a million wildebeest to the river as the rain, while a dry storm calls them the other way.
data Options {
  plain: Region = :ndutu,  // ndutu is the kindest, then seronera, and grumeti is the hardest
}

Options is cli.Cli { plain as "--plain" }

fn play(plain: Region) {
  var game = Game(plain), input = io.stdin()
  Console.print(game.introduce())
  loop {
    command = if input.read_line() is some(line) { commands.parse(line) } else { :quit }
    Console.print("\n{game.respond(command)}")
    if command == :quit { return }
  }
}

fn main() -> u8 {
  options = cli.read<Options>("thunder") catch e { return cli.report(e) }
  play(options.plain) catch e { return io.report(2, "thunder: {e}") }
  0
}
