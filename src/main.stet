// The Other Thunder, a game for the terminal: its options, and the rules on all of its writes.
import cli
import io
import ./plains { Plain }
import ./save_format { BadLine }
import ./saves { OtherPlain, SaveFile }
import ./sitting

// These three claims stand here, and not in saves.stet, so that they cover the whole program.

// How a file is written: only by `io.save`, which replaces it whole.
claim never uses files except [files.read, io.save]

// When: only in `SaveFile.save`, once that very call has looked at the same path. It sees nothing
// from before that call, so it can't say whose text was found.
claim before io.save(path, _, _) inside SaveFile.save {
  io.stat(path) returned none or io.read(path) returned _
}

// Over what: the latest look found no file, or this sitting's own text. That takes the whole run's
// calls, so without the claim above it would allow a stale look, or one at another path.
claim before io.save(_, _, _) {
  last io.stat returned none or (last io.read returned held and saves.is_own(held))
}

// Lead a million wildebeest to the river as the rain, while a dry storm calls them the other way.
data Options {
  plain: Plain?,    // ndutu, the default, is the kindest, then seronera, and grumeti is the hardest
  save: cli.File?,  // keep the season in FILE, and resume it if FILE exists
}

Options is cli.Cli { plain as "--plain", save as "--save FILE" }

fn main() -> u8 {
  options = cli.read<Options>("thunder") catch e { return cli.report(e) }
  sitting.run(options.save?.path(), options.plain) catch e {
    return io.report(2, match e {
      BadLine(bad) => "thunder: line {bad.number} of the saved season: {bad.fault.message}"
      OtherPlain(other) => "thunder: the saved season is on {other.saved.name}"
      io.Error(reason) => "thunder: {reason}"
    })
  }
}
