// The Other Thunder, a game for the terminal.
import cli
import ./board

// Lead a million wildebeest to the river as the rain, while a dry storm calls them the other way.
data Options {}

Options is cli.Cli

fn main() -> u8 {
  _ = cli.read<Options>("thunder") catch e { return cli.report(e) }
  Console.print("The plain runs from {board.name(0)} to {board.name(board.squares - 1)}.")
  0
}
