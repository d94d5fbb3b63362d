import ./samples { set_of }

// A ring that's fed from both ends, with a spur that has no valve of its own:
//
//   main -V1- a -V2- b -V3- main, and b - spur
fn ring() -> Network {
  var network = Network.new()
  network.add_source("main")
  network.connect("main", "a", "V1")
  network.connect("a", "b", "V2")
  network.connect("b", "main", "V3")
  network.connect("b", "spur", none)
  network.add_building(Building { name: "hall", feeds: ["spur"], is_protected: false })
  network.add_building(Building { name: "clinic", feeds: ["a", "b"], is_protected: true })
  network
}

fn dry(closed: Str) -> Text {
  ring().dry_buildings(set_of(closed)).map(it => it.name).join(" ")
}

test "water goes round a closed valve, and through a joint" {
  expect ring().spread(set_of("main"), set_of("V3")) == set_of("main a b spur")
  expect ring().spread(set_of("spur"), set_of("V2 V3")) == set_of("b spur")
}

test "a building is dry only when all of its feeds are" {
  expect dry("") == "" and dry("V1 V2") == ""
  expect dry("V2 V3") == "hall"
  expect dry("V1 V3") == "hall clinic"
}

test "the boundary is the nearest working valve in each direction" {
  expect ring().boundary(set_of("a"), set_of("V1 V2 V3")) == set_of("V1 V2")
  expect ring().boundary(set_of("spur"), set_of("V1 V2 V3")) == set_of("V2 V3")
  expect ring().boundary(set_of("a"), set_of("V1 V3")) == set_of("V1 V3")
}

test "a valve between two of the job's pipes isn't needed" {
  expect ring().boundary(set_of("a b"), set_of("V1 V2 V3")) == set_of("V1 V3")
}

test "a pipe is isolated only if every way to a source is closed" {
  expect ring().isolates(set_of("V1 V3"), set_of("a spur"))
  expect not ring().isolates(set_of("V1"), set_of("a"))
  expect not ring().isolates(set_of("V1 V2 V3"), set_of("main"))
}

test "the defenses go past any valve that isn't sure, as far as the water" {
  closed = set_of("V1 V2 V3")
  expect ring().defenses(set_of("a"), set_of("V1"), closed) == set_of("V1 V2 V3")
  expect ring().defenses(set_of("a"), set_of("V2"), closed) == set_of("V1 V2")
  expect ring().defenses(set_of("a"), set_of(""), set_of("V2 V3")) == set_of("")
  expect ring().defenses(set_of("a spur"), set_of(""), set_of("V2 V3")) == set_of("V2 V3")
}
