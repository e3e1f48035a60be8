// Only this module may build a Game. Its rules are tested by subject, as in undo.tests.

// A game that begins from any position, under ndutu's name.
pub fn game_from(season: Season) -> Game {
  Game { plain: :ndutu, season, latest: Prophecy(season) }
}
