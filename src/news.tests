// The news that half has arrived, or that fewer than half are left.
import ./board { name }
import ./helpers { game_of, hear, pick_moves, season_of, torn_for }
import ./model { Model }
import ./report

test "exactly half wins, and the season goes on" {
  var game = game_of([("i6", 500), ("a2", 500)])
  expect hear(edit game, "i7").contains("You have won.")
  expect not hear(edit game, "stay").contains("You have won.")
}

test "the news of half won is told again once its night is taken back" {
  var game = game_of([("i6", 500), ("a2", 500)])
  news = hear(edit game, "i7")
  expect news.contains("You have won.") and not hear(edit game, "undo").contains("You have won.")
  expect hear(edit game, "i7") == news
}

test "the player is told once when fewer than half are left" {
  var game = game_of([("i6", 1000)])
  for _ in 0..6 {
    expect not hear(edit game, "stay").contains("You can't win now")
  }

  expect hear(edit game, "stay").contains("You can't win now")
  expect not hear(edit game, "stay").contains("You can't win now")
}

test "a herd is in time if it has a night for each step" {
  // Half is lost between these two plains, and then five nights are left.
  (home, ending) =
    each(("i2", "Bring some home if you can."), ("i1", "no herd can arrive in time."))
  before = torn_for(7, [(home, 1000)], :grass)
  after = torn_for(10, [(home, 1000)], :grass)
  expect report.news(before, after) is some(news) and news.ends_with(ending)
}

// Any square but the river's.
type Ashore = Int where 0 <= it < 54

test "half lost is told once, and truly" (
  homes: [Ashore; 2],
  is_grassy: Bool,
  choices: [(u8, u8); 15],
) {
  (one, other) = (name(homes[0]), name(homes[1]))
  var before = season_of([(one, 500), (other, 500)], "e1", if is_grassy { :grass } else { :bare })
  for choice in choices {
    (storm, rain) = pick_moves(before, choice)
    after = before.after(storm, rain)
    if after.is_over() { break }

    told = report.news(before, after)?.strip_prefix("Fewer than half are left. You can't win now")
    if not before.lost <= 500 < after.lost {
      expect told is none
    } else if Model(after).in_time() == after.arrived {
      expect told == ", and no herd can arrive in time."
    } else {
      expect told == ". Bring some home if you can."
    }

    before = after
  }
}
