// Saving through a full or failing disk, a kill and a power cut.
import server/scenarios { CommandResult, read_file, run_command, write_file }
import ./helpers { file_text, new_season }
import ./main { with_game }
import ./sitting { answer, play_last_night, play_last_two_nights, sit_down, unsaved }
import ./two_sittings { Stranger, check_saving }

test "a change that can't be saved stands, and the next change tries again" with scenarios {
  set_time_limit(120s)
  with_game(() => {
    sitting = sit_down()
    scenarios.set_disk_fault(:full)
    expect answer(sitting, "f3").starts_with("\n{unsaved}You rain on f3.\n")
    expect answer(sitting, "undo 2").starts_with("\nYou can take back 1 at most.\n")
    expect answer(sitting, "undo").starts_with("\n{unsaved}You take back night 1")

    scenarios.set_disk_fault(:ok)
    expect answer(sitting, "board").starts_with("\nNight 1 of 15 ")
    expect read_file("season.txt") == new_season
    expect answer(sitting, "stay").starts_with("\nYou rain on e4.\n")
    expect read_file("season.txt") == file_text(["i3 e4"], taken_back: "1")
  })
}

test "a line that can't be saved says so once, and all of its nights stand" with scenarios {
  scenarios.run(play_last_two_nights, autostart: false, () => {
    saved = run_command("", input: "stay c2\nlog\n")
    write_file("season.txt", new_season)
    scenarios.set_disk_fault(:full)
    told = saved.stdout.replace("The rain moves off.", "{unsaved}The rain moves off.")
    expect run_command("", input: "stay c2\nlog\n")
      == CommandResult { exit_code: 2, stdout: "\n{unsaved}{told.trim_prefix("\n")}" }
  })
}

test "whatever fails, the file holds a whole season, with any change that was told" with scenarios {
  scenarios.run(play_last_night, autostart: false, () => {
    write_file("season.txt", new_season)
    result = simulate(() => run_command("", input: "stay\nundo\n"))
    scenarios.power_loss()

    // The file may be ahead of the replies, but never behind one that didn't own up.
    seasons = [new_season, file_text(["c5 c3"]), file_text(taken_back: "1")]
    has_left_quietly = result.stdout.contains("\n\nThe rain moves off")
    told = if result.stdout.contains("\n\nYou take back") or has_left_quietly {
      2
    } else if result.stdout.starts_with("\nYou rain on") {
      1
    } else {
      0
    }

    expect read_file("season.txt") is some(file) and seasons[told..].has(file)
  })
}

test "whatever fails, the file holds all of a line's nights or none" with scenarios {
  set_time_limit(120s)
  scenarios.run(play_last_two_nights, autostart: false, () => {
    write_file("season.txt", new_season)
    result = simulate(() => run_command("", input: "c2 i7\nstay c2\n"))
    scenarios.power_loss()

    // The first line is refused. Once any of the second has been told, both nights are safe.
    file = read_file("season.txt")
    is_told = result.stdout.contains("\n\nYou rain on c1")
    expect file == file_text(["c3 c1", "c5 c2"]) or (file == new_season and not is_told)
  })
}

test "a file that was away during a failed write hasn't changed" with scenarios {
  check_saving([:remove, :turn(0, :full), :put(:unplayed), :turn(0, :sound)])
}

test "a failed write that took effect is what the sitting last wrote" with scenarios {
  check_saving([:turn(0, :fails_late), :put(each(Stranger.all)), :turn(0, :sound)])
}

test "a failed write never counts as a change, even if the disk fails again at once"
    with scenarios {
  set_time_limit(120s)
  (before, failures) = (each(0..=30), each(1..=4))
  scenarios.run(play_last_night, autostart: false, () => {
    write_file("season.txt", new_season)
    sitting = scenarios.start_command("")
    host = scenarios.main_host()
    host.edit_disk(disk => { disk.failing_calls = [before] + List.filled(failures - 1, 0) })
    reply = answer(sitting, "stay")
    if before == 30 { expect reply.starts_with("\nYou rain on") }  // So no call was left out.

    host.edit_disk(disk => { disk.failing_calls = [] })
    expect answer(sitting, "undo").starts_with("\nYou take back")
    expect read_file("season.txt") == file_text(taken_back: "1")
  })
}
