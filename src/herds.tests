import ./helpers { at, herds_of }

test "a herd steps toward the nearer thunder" {
  expect destination(at("e3"), rain: at("e5"), storm: at("b3")) == at("e4")
  expect destination(at("e3"), rain: at("e6"), storm: at("c3")) == at("d3")
}

test "a torn herd stands still, and so does one right under the nearer cloud" {
  expect destination(at("e3"), rain: at("e5"), storm: at("d2")) == at("e3")
  expect destination(at("e3"), rain: at("a1"), storm: at("a1")) == at("e3")
  expect destination(at("e3"), rain: at("e4"), storm: at("e3")) == at("e3")
}

test "herds that meet become one, and one that follows another doesn't catch it up" {
  before = herds_of([("d4", 100), ("f4", 50), ("e2", 20), ("e3", 7)])
  expect walk(before, rain: at("e4"), storm: at("a7")) == herds_of([("e4", 157), ("e3", 20)])
}
