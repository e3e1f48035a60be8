// Ways to run a sitting on a simulated machine and to talk to it, for the tests of saving.
import server/scenarios { HostProcess }
import ./helpers { torn_for }

pub const unsaved = "Your season wasn't saved.\n"
pub const changed = "Your season wasn't saved, because its file has changed.\n"

// Starts a game that's kept in season.txt, and waits for its first prompt.
pub fn sit_down() -> HostProcess {
  sitting = scenarios.start_command("--save season.txt")
  scenarios.wait_for(1m, () => sitting.stdout().ends_with("quit)\n"))
  sitting
}

// Types a line, and returns the reply.
pub fn answer(sitting: HostProcess, line: Str) -> Text {
  printed = sitting.stdout().size
  sitting.type_text("{line}\n")
  scenarios.wait_for(1m, () => sitting.stdout()[printed..].ends_with("quit)\n"))
  sitting.stdout()[printed..]
}

// Like main after it has read a new season from season.txt, but with fewer nights left to play.
fn play_after(nights: Int) -> u8 {
  var late = game.game_from(torn_for(nights, [("i1", 1000)], :bare))
  var file: SaveFile? = saves.as_if_loaded()
  converse(edit file, edit late) catch _ { 2 }
}

// On the last night, the storm's search is short enough to try every fault.
pub fn play_last_night() -> u8 { play_after(14) }

// A line of moves needs two nights.
pub fn play_last_two_nights() -> u8 { play_after(13) }
