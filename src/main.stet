// The Other Thunder, a game for the terminal.
import cli
import ./picture
import ./plains

// Lead a million wildebeest to the river as the rain, while a dry storm calls them the other way.
data Options {}

Options is cli.Cli

fn main() -> u8 {
  _ = cli.read<Options>("thunder") catch e { return cli.report(e) }
  season = plains.opening()
  Console.print(picture.draw(season, season.storm))
  Console.print(picture.legend)
  0
}
