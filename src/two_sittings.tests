// A model of two sittings that share a file with other programs, on a disk that may fail.
import server/scenarios { DiskFault, HostProcess, read_file, write_file }
import ./helpers { file_text, new_season }
import ./sitting { answer, changed, play_last_night, unsaved }

// What may happen to a file that two sittings share. A turn plays the last night, or takes it back.
pub type Event = turn(Seat, Health) | put(Stranger) | append | remove
pub type Seat = Int where 0 <= it <= 1
pub type Events = List<Event> where it.size <= 12

// How the disk treats a save. A write can fail with its file in place, as the folder is synced.
pub table Health | fault: DiskFault | lands: Bool {
  sound          | :ok              | true
  full           | :full            | false
  fails_late     | :error_after(1)  | true
  unreadable     | :ok              | false
}

// Another program may put back an old season, or the very one that a sitting failed to write.
pub table Stranger | text: Str {
  empty            | ""
  list             | "shopping\n"
  unplayed         | new_season
  played           | file_text(["c5 c3"])
}

// How both sittings leave, one after the other, once the events are over.
pub data Parting { types_quit: Bool = true, health: Health = :sound }

// A sitting, and a model of what it should save.
data Player {
  sitting: HostProcess,
  has_played: Bool = false,
  taken_back: Int = 0,
  last_in_file: Text = new_season,  // what it last read from the file or wrote to it
  is_saved: Bool = true,
}

// `file` is what the file should hold. Returns the warning that the player should get.
fn Player.model_save(edit self, edit file: Text?, health: Health) -> Text {
  if health == :unreadable { return unsaved }
  if file is some(held) and held != @last_in_file { return changed }
  if health.lands {
    nights: List<Str> = if @has_played { ["c5 c3"] } else { [] }
    @last_in_file = file_text(nights, taken_back: "{@taken_back}")
    file = @last_in_file
  }

  if health == :sound { "" } else { unsaved }
}

fn Player.take_turn(edit self, edit file: Text?, health: Health) {
  (line, told) = if @has_played { ("undo", "You take back") } else { ("stay", "You rain on") }
  if @has_played { @taken_back += 1 }
  @has_played = not @has_played

  warning = @model_save(edit file, health)
  @is_saved = warning == ""
  set_health(health)
  expect answer(@sitting, line).starts_with("\n{warning}{told}")
  set_health(:sound)
}

fn Player.leave(edit self, edit file: Text?, parting: Parting) {
  warning = if @is_saved { "" } else { @model_save(edit file, parting.health) }
  set_health(parting.health)
  printed = @sitting.stdout().size
  if parting.types_quit { @sitting.type_text("quit\n") } else { @sitting.close_input() }

  expect @sitting.wait_for_exit(1m) == if warning == "" { 0 } else { 2 }
  expect @sitting.stdout()[printed..].starts_with("\n{warning}The rain moves off.\n")
  set_health(:sound)
}

fn set_health(health: Health) {
  scenarios.set_disk_fault(health.fault, optional: true)
  scenarios.main_host().edit_disk(disk => {
    disk.denied = if health == :unreadable { ["season.txt"] } else { [] }
  })
}

fn put(text: Str) -> Text {
  write_file("season.txt", text)
  text
}

// Puts two real sittings through the events, and compares each reply and the file with the model.
pub fn check_saving(events: [Event], parting: Parting = Parting {}) {
  scenarios.run(play_last_night, autostart: false, () => {
    var file: Text? = put(new_season)
    var players = List.filled_by(2, _ => Player { sitting: scenarios.start_command("") })
    for event in events {
      match event {
        :turn(seat, health) => players[seat].take_turn(edit file, health)
        :put(stranger) => file = put(stranger.text)
        :append => file = put("{file else ""}\n")
        :remove => if file.take() is not none { scenarios.remove_file("season.txt") }
      }

      expect read_file("season.txt") == file
    }

    for edit player in players {
      player.leave(edit file, parting)
      expect read_file("season.txt") == file
    }
  })
}
