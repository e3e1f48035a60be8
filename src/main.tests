// These tests run the real main on a simulated machine.
import file_details
import sim
import server/scenarios {
  CommandResult, DiskFault, HostProcess, read_file, run_command, write_file,
}
import ./helpers { file_text, new_season }
import ./pages

const unsaved = "Your season wasn't saved.\n"
const changed = "Your season wasn't saved, because its file has changed.\n"

fn with_game(scene: fn()) { scenarios.run(main, autostart: false, scene) }

test "quitting, or the end of input, leaves the game" with scenarios {
  input = each("", "quit\ne3\n", "QUIT\r\n")
  with_game(() => {
    result = run_command("", input: input)
    expect result.exit_code == 0 and result.stderr == ""
    expect result.stdout.starts_with("THE OTHER THUNDER\n")
    expect result.stdout.ends_with("The rain moves off.\nLiving 1,000,000   Arrived 0   Lost 0\n")
  })
}

test "help, ? and an empty line play no night, and nothing is read after quit" with scenarios {
  with_game(() => {
    (opening, some(farewell)) = run_command("").stdout.cut_text("\nThe rain") else panic("no end")
    board = opening.trim_prefix("{pages.welcome}\n")
    help = "\n{pages.help}\n\n{board.lines().last() else panic("no prompt")}\n"
    expect run_command("", input: "help\n?\n\nQUIT\nf3\n")
      == CommandResult { exit_code: 0, stdout: "{opening}{help}{help}{board}\nThe rain{farewell}" }
  })
}

test "an unknown plain is refused, with the names of those that there are" with scenarios {
  with_game(() => {
    result = run_command("--plain sahara", input: "stay\n")
    expect result.exit_code == 2 and result.stdout == ""
    expect result.stderr.contains("ndutu, seronera, grumeti")
  })
}

test "a new season is written at once" with scenarios {
  with_game(() => {
    expect run_command("--save season.txt") == run_command("")
    expect read_file("season.txt") == new_season
  })
}

test "a season resumes where it was left, and only on its own plain" with scenarios {
  set_time_limit(120s)
  with_game(() => {
    first = run_command("--plain seronera --save season.txt", input: "f4\nd3\nd4\nundo\n")
    expect first.exit_code == 0
    expect read_file("season.txt")
      == file_text(["c3 f4", "e1 d3"], taken_back: "1", plain: "seronera")

    board = first.stdout.cut_text("You take back night 3: d4.\n\n").1 else panic("no undo")
    scene = board.cut_text("The rain moves off.").0
    second = run_command("--save season.txt", input: "why\nundo 2\nf4\nd3\nlog\n")
    expect second.exit_code == 0
    expect second.stdout.starts_with(
      "{pages.welcome}\n\nYou return to seronera.\n\n{scene}The line"
    )
    expect second.stdout.contains("You take back nights 1 to 2: f4 d3.\n")
    expect second.stdout.contains("100,000         0\nNights taken back: 3\n\nYou are over d3.")

    saved = file_text(["c3 f4", "e1 d3"], taken_back: "3", plain: "seronera")
    expect read_file("season.txt") == saved
    expect run_command("--plain ndutu --save season.txt", input: "stay\n")
      == CommandResult { exit_code: 2, stderr: "thunder: the saved season is on seronera\n" }
    expect read_file("season.txt") == saved
  })
}

test "--plain may repeat the file's plain" with scenarios {
  with_game(() => {
    write_file("season.txt", new_season)
    expect run_command("--save season.txt --plain ndutu").stdout.contains("You return to ndutu.")
  })
}

test "a bad file is refused, and left as it was" with scenarios {
  set_time_limit(120s)
  (file, reason) = each(
    ("", "line 1 of the saved season: the file ends too soon"),
    (
      file_text(["i3 f3", "g1 g4"]),
      "line 5 of the saved season: the storm wouldn't have chosen that square",
    ),
  )
  with_game(() => {
    write_file("edited.txt", file)
    expect run_command("--save edited.txt", input: "stay\n")
      == CommandResult { exit_code: 2, stderr: "thunder: {reason}\n" }
    expect read_file("edited.txt") == file
  })
}

test "a file that can't be read, or can't be begun, is refused" with scenarios {
  path = each("folder", "nowhere/season.txt")
  with_game(() => {
    write_file("folder/season.txt", new_season)
    result = run_command("--save {path}", input: "stay\n")
    expect result.exit_code == 2 and result.stdout == "" and result.stderr.contains(path)
  })
}

test "a folder is refused as a folder, and left as it was" with scenarios {
  with_game(() => {
    write_file("saves/keep.txt", "keep\n")
    result = run_command("--save saves", input: "stay\n")
    expect result.exit_code == 2 and result.stdout == ""
    expect result.stderr.contains("a folder") and not result.stderr.contains("pipe")
    expect read_file("saves/keep.txt") == "keep\n"
  })
}

// Starts a game that's kept in season.txt, and waits for its first prompt.
fn sit_down() -> HostProcess {
  sitting = scenarios.start_command("--save season.txt")
  scenarios.wait_for(1m, () => sitting.stdout().ends_with("quit)\n"))
  sitting
}

// Types a line, and returns the reply.
fn answer(sitting: HostProcess, line: Str) -> Text {
  printed = sitting.stdout().size
  sitting.type_text("{line}\n")
  scenarios.wait_for(1m, () => sitting.stdout()[printed..].ends_with("quit)\n"))
  sitting.stdout()[printed..]
}

test "a change that can't be saved stands, and the next change tries again" with scenarios {
  set_time_limit(120s)
  with_game(() => {
    sitting = sit_down()
    scenarios.set_disk_fault(:full)
    expect answer(sitting, "f3").starts_with("\n{unsaved}You rain on f3.\n")
    expect answer(sitting, "undo 2").starts_with("\nYou can take back 1 at most.\n")
    expect answer(sitting, "undo").starts_with("\n{unsaved}You take back night 1")

    scenarios.set_disk_fault(:ok)
    expect answer(sitting, "board").starts_with("\nNight 1 of 15 ")
    expect read_file("season.txt") == new_season
    expect answer(sitting, "stay").starts_with("\nYou rain on e4.\n")
    expect read_file("season.txt") == file_text(["i3 e4"], taken_back: "1")
  })
}

test "two saves at the same instant leave one whole season, which is then safe" with scenarios {
  set_time_limit(120s)
  with_game(() => {
    (first, second) = (sit_down(), sit_down())
    first.type_text("f3\n")
    second.type_text("e4\n")
    scenarios.wait_for(1m, () => [first, second].all(one => one.stdout().contains("Night 2")))
    file = read_file("season.txt")
    expect file == file_text(["i3 f3"]) or file == file_text(["i3 e4"])

    (keeper, other) = if file == file_text(["i3 f3"]) { (first, second) } else { (second, first) }
    expect answer(other, "undo").starts_with("\n{changed}You take back")
    expect read_file("season.txt") == file
    expect answer(keeper, "undo").starts_with("\nYou take back")
    expect read_file("season.txt") == file_text(taken_back: "1")
  })
}

test "a file that appears as a season begins is resumed or refused, not replaced" with scenarios {
  set_time_limit(120s)
  (file, exit_code) = each((file_text(taken_back: "7"), 0), ("shopping\n", 2))
  with_game(() => {
    // The first operation finds that there's no file.
    (result, _) =
      sim.pause_at_file_operation(2, 1m, () => run_command("--save season.txt"), _ => put(file))
    expect read_file("season.txt") == file and result.exit_code == exit_code
    expect result == run_command("--save season.txt")
  })
}

// On the last night, the storm's search is short enough to try every fault.
fn play_last_night() -> u8 { sitting.play_after(14) }

test "whatever fails, the file holds a whole season, with any change that was told" with scenarios {
  scenarios.run(play_last_night, autostart: false, () => {
    write_file("season.txt", new_season)
    result = simulate(() => run_command("", input: "stay\nundo\n"))
    scenarios.power_loss()

    // The file may be ahead of the replies, but never behind one that didn't own up.
    seasons = [new_season, file_text(["c5 c3"]), file_text(taken_back: "1")]
    has_left_quietly = result.stdout.contains("\n\nThe rain moves off")
    told = if result.stdout.contains("\n\nYou take back") or has_left_quietly {
      2
    } else if result.stdout.starts_with("\nYou rain on") {
      1
    } else {
      0
    }

    expect read_file("season.txt") is some(file) and seasons[told..].has(file)
  })
}

// A line of moves needs two nights.
fn play_last_two_nights() -> u8 { sitting.play_after(13) }

test "a line that can't be saved says so once, and all of its nights stand" with scenarios {
  scenarios.run(play_last_two_nights, autostart: false, () => {
    saved = run_command("", input: "stay c2\nlog\n")
    write_file("season.txt", new_season)
    scenarios.set_disk_fault(:full)
    told = saved.stdout.replace("The rain moves off.", "{unsaved}The rain moves off.")
    expect run_command("", input: "stay c2\nlog\n")
      == CommandResult { exit_code: 2, stdout: "\n{unsaved}{told.trim_prefix("\n")}" }
  })
}

test "whatever fails, the file holds all of a line's nights or none" with scenarios {
  set_time_limit(120s)
  scenarios.run(play_last_two_nights, autostart: false, () => {
    write_file("season.txt", new_season)
    result = simulate(() => run_command("", input: "c2 i7\nstay c2\n"))
    scenarios.power_loss()

    // The first line is refused. Once any of the second has been told, both nights are safe.
    file = read_file("season.txt")
    is_told = result.stdout.contains("\n\nYou rain on c1")
    expect file == file_text(["c3 c1", "c5 c2"]) or (file == new_season and not is_told)
  })
}

// What may happen to a file that two sittings share. A turn plays the last night, or takes it back.
type Event = turn(Seat, Health) | put(Stranger) | append | remove
type Seat = Int where 0 <= it <= 1
type Events = List<Event> where it.size <= 12

// How the disk treats a save. A write can fail with its file in place, as the folder is synced.
table Health | fault: DiskFault | lands: Bool {
  sound      | :ok              | true
  full       | :full            | false
  fails_late | :error_after(1)  | true
  unreadable | :ok              | false
}

// Another program may put back an old season, or the very one that a sitting failed to write.
table Stranger | text: Str {
  empty        | ""
  list         | "shopping\n"
  unplayed     | new_season
  played       | file_text(["c5 c3"])
}

// How both sittings leave, one after the other, once the events are over.
data Parting { types_quit: Bool = true, health: Health = :sound }

// A sitting, and a model of what it should save.
data Player {
  sitting: HostProcess,
  has_played: Bool = false,
  taken_back: Int = 0,
  last_in_file: Text = new_season,  // what it last read from the file or wrote to it
  is_saved: Bool = true,
}

// `file` is what the file should hold. Returns the warning that the player should get.
fn Player.model_save(edit self, edit file: Text?, health: Health) -> Text {
  if health == :unreadable { return unsaved }
  if file is some(held) and held != @last_in_file { return changed }
  if health.lands {
    nights: List<Str> = if @has_played { ["c5 c3"] } else { [] }
    @last_in_file = file_text(nights, taken_back: "{@taken_back}")
    file = @last_in_file
  }

  if health == :sound { "" } else { unsaved }
}

fn Player.take_turn(edit self, edit file: Text?, health: Health) {
  (line, told) = if @has_played { ("undo", "You take back") } else { ("stay", "You rain on") }
  if @has_played { @taken_back += 1 }
  @has_played = not @has_played

  warning = @model_save(edit file, health)
  @is_saved = warning == ""
  set_health(health)
  expect answer(@sitting, line).starts_with("\n{warning}{told}")
  set_health(:sound)
}

fn Player.leave(edit self, edit file: Text?, parting: Parting) {
  warning = if @is_saved { "" } else { @model_save(edit file, parting.health) }
  set_health(parting.health)
  printed = @sitting.stdout().size
  if parting.types_quit { @sitting.type_text("quit\n") } else { @sitting.close_input() }

  expect @sitting.wait_for_exit(1m) == if warning == "" { 0 } else { 2 }
  expect @sitting.stdout()[printed..].starts_with("\n{warning}The rain moves off.\n")
  set_health(:sound)
}

fn set_health(health: Health) {
  scenarios.set_disk_fault(health.fault, optional: true)
  scenarios.main_host().edit_disk(disk => {
    disk.denied = if health == :unreadable { ["season.txt"] } else { [] }
  })
}

fn put(text: Str) -> Text {
  write_file("season.txt", text)
  text
}

fn check_saving(events: [Event], parting: Parting = Parting {}) {
  scenarios.run(play_last_night, autostart: false, () => {
    var file: Text? = put(new_season)
    var players = List.filled_by(2, _ => Player { sitting: scenarios.start_command("") })
    for event in events {
      match event {
        :turn(seat, health) => players[seat].take_turn(edit file, health)
        :put(stranger) => file = put(stranger.text)
        :append => file = put("{file else ""}\n")
        :remove => if file.take() is not none { scenarios.remove_file("season.txt") }
      }

      expect read_file("season.txt") == file
    }

    for edit player in players {
      player.leave(edit file, parting)
      expect read_file("season.txt") == file
    }
  })
}

test "a save replaces just what its sitting last read or wrote" (events: Events) with scenarios {
  set_time_limit(120s)
  check_saving(events)
}

test "leaving saves what's unsaved, or says so" (events: Events, parting: Parting) with scenarios {
  set_time_limit(120s)
  check_saving(events, parting)
}

test "leaving after a failed save tries once more, whatever the disk does" with scenarios {
  parting = Parting { types_quit: each(true, false), health: each(Health.all) }
  check_saving([:turn(0, each(:full, :fails_late, :unreadable))], parting)
}

test "an added line is a change, even on a full disk" with scenarios {
  check_saving([:append, :turn(0, :full)])
}

test "each save looks again, so a file that's put back is saved to" with scenarios {
  check_saving([:put(:list), :turn(0, :sound), :turn(0, :sound), :put(:unplayed), :turn(0, :sound)])
}

test "a file that was away during a failed write hasn't changed" with scenarios {
  check_saving([:remove, :turn(0, :full), :put(:unplayed), :turn(0, :sound)])
}

test "a failed write that took effect is what the sitting last wrote" with scenarios {
  check_saving([:turn(0, :fails_late), :put(each(Stranger.all)), :turn(0, :sound)])
}

test "another game's night is left alone, though this one failed to write the same" with scenarios {
  check_saving([:turn(0, :full), :turn(1, :sound), :turn(0, :sound)])
}

test "a failed write never counts as a change, even if the disk fails again at once"
    with scenarios {
  set_time_limit(120s)
  (before, failures) = (each(0..=30), each(1..=4))
  scenarios.run(play_last_night, autostart: false, () => {
    write_file("season.txt", new_season)
    sitting = scenarios.start_command("")
    host = scenarios.main_host()
    host.edit_disk(disk => { disk.failing_calls = [before] + List.filled(failures - 1, 0) })
    reply = answer(sitting, "stay")
    if before == 30 { expect reply.starts_with("\nYou rain on") }  // So no call was left out.

    host.edit_disk(disk => { disk.failing_calls = [] })
    expect answer(sitting, "undo").starts_with("\nYou take back")
    expect read_file("season.txt") == file_text(taken_back: "1")
  })
}

test "a file that can be written but not read is left alone" with scenarios {
  file = each(new_season, new_season.repeat(2))
  scenarios.run(play_last_night, autostart: false, () => {
    write_file("season.txt", file)
    host = scenarios.main_host()
    host.run_function(() => file_details.chmod("season.txt", 0o200))
    expect run_command("", input: "stay\n").stdout.starts_with("\n{unsaved}You rain on")
    host.run_function(() => file_details.chmod("season.txt", 0o600))
    expect read_file("season.txt") == file
  })
}
