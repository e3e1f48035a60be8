// A save leaves alone what another game or program has put in its file.
import file_details
import server/scenarios { read_file, run_command, write_file }
import ./helpers { file_text, new_season }
import ./main { with_game }
import ./sitting { answer, changed, play_last_night, sit_down, unsaved }
import ./two_sittings { Events, check_saving }

test "a save replaces just what its sitting last read or wrote" (events: Events) with scenarios {
  set_time_limit(120s)
  check_saving(events)
}

test "an added line is a change, even on a full disk" with scenarios {
  check_saving([:append, :turn(0, :full)])
}

test "each save looks again, so a file that's put back is saved to" with scenarios {
  check_saving([:put(:list), :turn(0, :sound), :turn(0, :sound), :put(:unplayed), :turn(0, :sound)])
}

test "another game's night is left alone, though this one failed to write the same" with scenarios {
  check_saving([:turn(0, :full), :turn(1, :sound), :turn(0, :sound)])
}

test "a file that can be written but not read is left alone" with scenarios {
  file = each(new_season, new_season.repeat(2))
  scenarios.run(play_last_night, autostart: false, () => {
    write_file("season.txt", file)
    host = scenarios.main_host()
    host.run_function(() => file_details.chmod("season.txt", 0o200))
    expect run_command("", input: "stay\n").stdout.starts_with("\n{unsaved}You rain on")
    host.run_function(() => file_details.chmod("season.txt", 0o600))
    expect read_file("season.txt") == file
  })
}

test "two saves at the same instant leave one whole season, which is then safe" with scenarios {
  set_time_limit(120s)
  with_game(() => {
    (first, second) = (sit_down(), sit_down())
    first.type_text("f3\n")
    second.type_text("e4\n")
    scenarios.wait_for(1m, () => [first, second].all(one => one.stdout().contains("Night 2")))
    file = read_file("season.txt")
    expect file == file_text(["i3 f3"]) or file == file_text(["i3 e4"])

    (keeper, other) = if file == file_text(["i3 f3"]) { (first, second) } else { (second, first) }
    expect answer(other, "undo").starts_with("\n{changed}You take back")
    expect read_file("season.txt") == file
    expect answer(keeper, "undo").starts_with("\nYou take back")
    expect read_file("season.txt") == file_text(taken_back: "1")
  })
}
