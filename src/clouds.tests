import ./helpers { at }
import ./model { course, place }

fn storm_choices(square: Str, heading: Heading) -> Text {
  Storm { square: at(square), heading }.moves().map(next => board.name(next.square)).join(" ")
}

test "the rain moves up to three steps, or stays" {
  expect rain_moves(at("a1")).map(to => board.name(to)).join(" ") == "a1 b1 c1 d1 a2 b2 c2 a3 b3 a4"
  expect rain_moves(at("e4")).size == 25
}

test "the storm blows two squares, and turns by a right angle at most" {
  expect storm_choices("e3", :north) == "e5 g5 g3 c3 c5"
  expect storm_choices("e3", :south_west) == "g1 e1 c1 c3 c5"
  expect storm_choices("i3", :east) == "i5 i1"
}

test "a cornered storm turns back" { expect storm_choices("a1", :south_west) == "a3 c3 c1" }

test "the storm always has a move, and never hovers" {
  storm = Storm { square: each(0..squares), heading: each(Heading.all) }
  expect not storm.moves().is_empty()
  expect storm.moves().all(next => next.square != storm.square)
}

test "from every square and heading, each cloud has just the model's moves" {
  storm = Storm { square: each(0..squares), heading: each(Heading.all) }
  expect storm.moves().map(next => course(next))
    == course(storm).moves().sorted_by(next => next.bearing)
  expect rain_moves(storm.square).map(to => place(to)) == place(storm.square).rain_moves()
  expect storm.heading.words == model.compass[course(storm).bearing / 45]
}
