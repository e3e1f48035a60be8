// These tests run the real main on a simulated machine.
import server/scenarios { CommandResult, run_command }
import ./pages

pub fn with_game(scene: fn()) { scenarios.run(main, autostart: false, scene) }

test "quitting, or the end of input, leaves the game" with scenarios {
  input = each("", "quit\ne3\n", "QUIT\r\n")
  with_game(() => {
    result = run_command("", input: input)
    expect result.exit_code == 0 and result.stderr == ""
    expect result.stdout.starts_with("THE OTHER THUNDER\n")
    expect result.stdout.ends_with("The rain moves off.\nLiving 1,000,000   Arrived 0   Lost 0\n")
  })
}

test "help, ? and an empty line play no night, and nothing is read after quit" with scenarios {
  with_game(() => {
    (opening, some(farewell)) = run_command("").stdout.cut_text("\nThe rain") else panic("no end")
    board = opening.trim_prefix("{pages.welcome}\n")
    help = "\n{pages.help}\n\n{board.lines().last() else panic("no prompt")}\n"
    expect run_command("", input: "help\n?\n\nQUIT\nf3\n")
      == CommandResult { exit_code: 0, stdout: "{opening}{help}{help}{board}\nThe rain{farewell}" }
  })
}

test "an unknown plain is refused, with the names of those that there are" with scenarios {
  with_game(() => {
    result = run_command("--plain sahara", input: "stay\n")
    expect result.exit_code == 2 and result.stdout == ""
    expect result.stderr.contains("ndutu, seronera, grumeti")
  })
}
