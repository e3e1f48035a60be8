import ./helpers { at }

expect name(0) == "a1"
expect name(squares - 1) == "i7"
expect is_river(at("a7")) and not is_river(at("i6"))
expect distance(at("b2"), at("e4")) == 5

test "every square is found by its name" {
  square: Square = each(0..squares)
  expect parse_square(name(square)) == square
}

test "other text names no square" {
  expect parse_square(each("", "a", "a0", "a8", "j1", "1a", "a11", "é")) is none
}

test "a step closes the longer gap, and goes north or south on a tie" {
  expect step_toward(at("e3"), at("h4")) == at("f3")
  expect step_toward(at("e3"), at("a1")) == at("d3")
  expect step_toward(at("e3"), at("f6")) == at("e4")
  expect step_toward(at("e3"), at("g5")) == at("e4")
  expect step_toward(at("e3"), at("d2")) == at("e2")
}
