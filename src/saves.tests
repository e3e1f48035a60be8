// Beginning a save file, resuming it, and refusing it. Later saves are in failed_saves.tests,
// changed_file.tests and leaving.tests.
import sim
import server/scenarios { CommandResult, read_file, run_command, write_file }
import ./pages
import ./helpers { file_text, new_season }
import ./main { with_game }

// What a sitting knows of season.txt once it has read a new season there.
pub fn as_if_loaded() -> SaveFile {
  SaveFile { path: "season.txt", own: [copy new_season.bytes] }
}

test "a new season is written at once" with scenarios {
  with_game(() => {
    expect run_command("--save season.txt") == run_command("")
    expect read_file("season.txt") == new_season
  })
}

test "a season resumes where it was left, and only on its own plain" with scenarios {
  set_time_limit(120s)
  with_game(() => {
    first = run_command("--plain seronera --save season.txt", input: "f4\nd3\nd4\nundo\n")
    expect first.exit_code == 0
    expect read_file("season.txt")
      == file_text(["c3 f4", "e1 d3"], taken_back: "1", plain: "seronera")

    board = first.stdout.cut_text("You take back night 3: d4.\n\n").1 else panic("no undo")
    scene = board.cut_text("The rain moves off.").0
    second = run_command("--save season.txt", input: "why\nundo 2\nf4\nd3\nlog\n")
    expect second.exit_code == 0
    expect second.stdout.starts_with(
      "{pages.welcome}\n\nYou return to seronera.\n\n{scene}The line"
    )
    expect second.stdout.contains("You take back nights 1 to 2: f4 d3.\n")
    expect second.stdout.contains("100,000         0\nNights taken back: 3\n\nYou are over d3.")

    saved = file_text(["c3 f4", "e1 d3"], taken_back: "3", plain: "seronera")
    expect read_file("season.txt") == saved
    expect run_command("--plain ndutu --save season.txt", input: "stay\n")
      == CommandResult { exit_code: 2, stderr: "thunder: the saved season is on seronera\n" }
    expect read_file("season.txt") == saved
  })
}

test "--plain may repeat the file's plain" with scenarios {
  with_game(() => {
    write_file("season.txt", new_season)
    expect run_command("--save season.txt --plain ndutu").stdout.contains("You return to ndutu.")
  })
}

test "a bad file is refused, and left as it was" with scenarios {
  set_time_limit(120s)
  (file, reason) = each(
    ("", "line 1 of the saved season: the file ends too soon"),
    (
      file_text(["i3 f3", "g1 g4"]),
      "line 5 of the saved season: the storm wouldn't have chosen that square",
    ),
  )
  with_game(() => {
    write_file("edited.txt", file)
    expect run_command("--save edited.txt", input: "stay\n")
      == CommandResult { exit_code: 2, stderr: "thunder: {reason}\n" }
    expect read_file("edited.txt") == file
  })
}

test "a file that can't be read, or can't be begun, is refused" with scenarios {
  path = each("folder", "nowhere/season.txt")
  with_game(() => {
    write_file("folder/season.txt", new_season)
    result = run_command("--save {path}", input: "stay\n")
    expect result.exit_code == 2 and result.stdout == "" and result.stderr.contains(path)
  })
}

test "a folder is refused as a folder, and left as it was" with scenarios {
  with_game(() => {
    write_file("saves/keep.txt", "keep\n")
    result = run_command("--save saves", input: "stay\n")
    expect result.exit_code == 2 and result.stdout == ""
    expect result.stderr.contains("a folder") and not result.stderr.contains("pipe")
    expect read_file("saves/keep.txt") == "keep\n"
  })
}

test "a file that appears as a season begins is resumed or refused, not replaced" with scenarios {
  set_time_limit(120s)
  (file, exit_code) = each((file_text(taken_back: "7"), 0), ("shopping\n", 2))
  with_game(() => {
    // The first operation finds that there's no file.
    (result, _) = sim.pause_at_file_operation(
      2,
      1m,
      () => run_command("--save season.txt"),
      _ => write_file("season.txt", file),
    )
    expect read_file("season.txt") == file and result.exit_code == exit_code
    expect result == run_command("--save season.txt")
  })
}
