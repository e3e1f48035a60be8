import ./helpers { torn_for }

// Like main after it has read a new season from season.txt, but with fewer nights left to play.
pub fn play_after(nights: Int) -> u8 {
  var late = game.game_from(torn_for(nights, [("i1", 1000)], :bare))
  var file: SaveFile? = saves.as_if_loaded()
  converse(edit file, edit late) catch _ { 2 }
}
