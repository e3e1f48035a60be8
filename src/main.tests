// These tests run the real main on a simulated machine.
import server/scenarios { run_command }

fn with_game(scene: fn()) { scenarios.run(main, autostart: false, scene) }

test "quitting, or the end of input, leaves the game" with scenarios {
  input = each("", "quit\ne3\n", "QUIT\r\n")
  with_game(() => {
    result = run_command("", input: input)
    expect result.exit_code == 0 and result.stderr == ""
    expect result.stdout.starts_with("THE OTHER THUNDER\n")
    expect result.stdout.ends_with("The rain moves off.\nLiving 1,000,000   Arrived 0   Lost 0\n")
  })
}

test "an unknown plain is refused" with scenarios {
  with_game(() => { expect run_command("--plain sahara").exit_code == 2 })
}
