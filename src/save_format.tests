import ./helpers { file_text, hear, new_season }

test "a file has the plain, the count and the nights that stand, and reads back as the same game" {
  set_time_limit(120s)
  var game = Game(:seronera)
  for line in ["f4", "d3", "d4", "undo"] { _ = hear(edit game, line) }

  expect write(game) == "The Other Thunder 1\nplain seronera\ntaken back 1\nc3 f4\ne1 d3\n"
  expect read(write(game)) == game
}

test "a bad heading is refused at its first bad line" {
  (file, number, fault) = each(
    ("", 1, Fault.unended),
    ("\n", 1, Fault.no_title),
    ("The Other Thunder 2\nplain sahara\n", 1, Fault.no_title),
    ("\u{feff}{new_season}", 1, Fault.no_title),
    (new_season.replace("\n", "\r\n"), 1, Fault.no_title),
    ("The Other Thunder 1\n", 2, Fault.unended),
    (file_text(plain: "sahara"), 2, Fault.no_plain),
    (file_text(plain: "Ndutu"), 2, Fault.no_plain),
    (file_text(plain: "ndutu "), 2, Fault.no_plain),
    ("The Other Thunder 1\nplain ndutu\n", 3, Fault.unended),
    ("The Other Thunder 1\nplain ndutu\ntaken back 1", 3, Fault.unended),
    ("The Other Thunder 1\nplain ndutu\ni3 f3\n", 3, Fault.no_count),
  )
  expect read(file) fails BadLine { number, fault }
}

test "a count is plain digits" {
  count = each("", "-1", "+1", "01", "00", " 1", "1 ", "1,000", "1_000", "two")
  expect read(file_text(taken_back: count)) fails BadLine { number: 3, fault: :no_count }
}

test "a night is two squares, with one space between" {
  line =
    each("", "i3", "i3 ", "i3 stay", "I3 F3", "i3  f3", "i3\tf3", "i3 f3\r", "i3 f3 f3", "i3 f8")
  expect parse_night(line) is none
}

test "a night that couldn't have been played is refused, before any later line" {
  set_time_limit(120s)
  (nights, number, fault) = each(
    ("i3 f3", 4, Fault.unended),
    ("\ni3 f3\n", 4, Fault.no_night),
    ("g5 f3\nmoo\n", 4, Fault.wrong_storm),  // The storm may go to g5, but it chooses i3.
    ("i3 a4\nmoo", 4, Fault.out_of_reach),
    ("i3 f3\ng1 g4\n", 5, Fault.wrong_storm),
    ("i3 f3\ni1 b3\n", 5, Fault.out_of_reach),
  )
  expect read(new_season + nights) fails BadLine { number, fault }
}

test "a count that's too large for a machine word still goes up" {
  set_time_limit(120s)
  var game = read(file_text(["i3 f3"], taken_back: "18446744073709551615"))
  _ = hear(edit game, "undo")
  expect write(game) == file_text(taken_back: "18446744073709551616")
}
