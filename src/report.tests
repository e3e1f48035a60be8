import ./helpers { night_after, season_of, torn_for }
import ./herds { Thousands }

test "every herd's step and fate is told" {
  sizes: [(Str, Thousands); 6] = [
    ("g6", 300),
    ("h4", 200),
    ("e5", 150),
    ("b3", 100),
    ("a2", 130),
    ("c3", 120),
  ]
  before = season_of(sizes, rain: "g5", grass_on: ["b2"])
  after = night_after(before, "c3", "g7")
  expect night(before, after) == """
      g6 > g7   300,000 follow you              they reach the river
      h4 > h5   200,000 follow you              20,000 lie down
      e5        150,000 stand torn              15,000 lie down
      b3 > c3   100,000 follow the storm
      c3        120,000 wait under the storm    as one herd, 22,000 lie down
      a2 > b2   130,000 follow the storm        they graze
    """
}

test "the smallest loss is told, even when it's the whole herd" {
  before = torn_for(0, [("i2", 1), ("i1", 999)], :bare)
  expect night(before, night_after(before, "c1", "c1")) == """
      i2          1,000 stand torn              1,000 lie down
      i1        999,000 stand torn              100,000 lie down
    """
}
