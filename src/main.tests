// These tests run the real main on a simulated machine.
import server/scenarios { CommandResult, read_file, run_command, write_file }
import ./pages

const new_season = "The Other Thunder 1\nplain ndutu\ntaken back 0\n"

fn with_game(scene: fn()) { scenarios.run(main, autostart: false, scene) }

test "quitting, or the end of input, leaves the game" with scenarios {
  input = each("", "quit\ne3\n", "QUIT\r\n")
  with_game(() => {
    result = run_command("", input: input)
    expect result.exit_code == 0 and result.stderr == ""
    expect result.stdout.starts_with("THE OTHER THUNDER\n")
    expect result.stdout.ends_with("The rain moves off.\nLiving 1,000,000   Arrived 0   Lost 0\n")
  })
}

test "an unknown plain is refused" with scenarios {
  with_game(() => { expect run_command("--plain sahara").exit_code == 2 })
}

test "a new season is written at once" with scenarios {
  with_game(() => {
    expect run_command("--save season.txt") == run_command("")
    expect read_file("season.txt") == new_season
  })
}

test "a season resumes where it was left, and only on its own plain" with scenarios {
  set_time_limit(120s)
  with_game(() => {
    first = run_command("--plain seronera --save season.txt", input: "f4\nd3\nd4\nundo\n")
    expect first.exit_code == 0
    expect read_file("season.txt")
      == "The Other Thunder 1\nplain seronera\ntaken back 1\nc3 f4\ne1 d3\n"

    board = first.stdout.cut_text("You take back night 3: d4.\n\n").1 else panic("no undo")
    scene = board.cut_text("The rain moves off.").0
    second = run_command("--save season.txt", input: "why\nundo 2\nf4\nd3\nlog\n")
    expect second.exit_code == 0
    expect second.stdout.starts_with(
      "{pages.welcome}\n\nYou return to seronera.\n\n{scene}The line"
    )
    expect second.stdout.contains("You take back nights 1 to 2: f4 d3.\n")
    expect second.stdout.contains("100,000         0\nNights taken back: 3\n\nYou are over d3.")

    saved = "The Other Thunder 1\nplain seronera\ntaken back 3\nc3 f4\ne1 d3\n"
    expect read_file("season.txt") == saved
    expect run_command("--plain ndutu --save season.txt", input: "stay\n")
      == CommandResult { exit_code: 2, stderr: "thunder: the saved season is on seronera\n" }
    expect read_file("season.txt") == saved
  })
}

test "--plain may repeat the file's plain" with scenarios {
  with_game(() => {
    write_file("season.txt", new_season)
    expect run_command("--save season.txt --plain ndutu").stdout.contains("You return to ndutu.")
  })
}

test "a bad file is refused, and left as it was" with scenarios {
  set_time_limit(120s)
  (file, reason) = each(
    ("", "line 1 of the saved season: the file ends too soon"),
    (
      new_season + "i3 f3\ng1 g4\n",
      "line 5 of the saved season: the storm wouldn't have chosen that square",
    ),
  )
  with_game(() => {
    write_file("edited.txt", file)
    expect run_command("--save edited.txt", input: "stay\n")
      == CommandResult { exit_code: 2, stderr: "thunder: {reason}\n" }
    expect read_file("edited.txt") == file
  })
}

test "a file that can't be read, or can't be begun, is refused" with scenarios {
  path = each("folder", "nowhere/season.txt")
  with_game(() => {
    write_file("folder/season.txt", new_season)
    result = run_command("--save {path}", input: "stay\n")
    expect result.exit_code == 2 and result.stdout == "" and result.stderr.contains(path)
  })
}
