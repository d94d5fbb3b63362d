// A ring that's fed from both ends, with a spur that has no valve of its own:
//
//   main -V1- a -V2- b -V3- main, and b - spur
fn ring() -> Network {
  var network = Network.new()
  network.add_source("main")
  network.connect("main", "a", "V1")
  network.connect("a", "b", "V2")
  network.connect("b", "main", "V3")
  network.connect("b", "spur", none)
  network.add_building(Building { name: "hall", feeds: ["spur"], is_protected: false })
  network.add_building(Building { name: "clinic", feeds: ["a", "b"], is_protected: true })
  network
}

fn names(words: Str) -> Set<Text> { Set.of(words.words().map(word => Text(word))) }

fn dry(closed: Str) -> Text {
  ring().dry_buildings(names(closed)).map(it => it.name).join(" ")
}

test "water goes round a closed valve, and through a joint" {
  expect ring().spread(names("main"), names("V3")) == names("main a b spur")
  expect ring().spread(names("spur"), names("V2 V3")) == names("b spur")
}

test "a building is dry only when all of its feeds are" {
  expect dry("") == "" and dry("V1 V2") == ""
  expect dry("V2 V3") == "hall"
  expect dry("V1 V3") == "hall clinic"
}

test "the boundary is the nearest working valve in each direction" {
  expect ring().boundary(names("a"), names("V1 V2 V3")) == names("V1 V2")
  expect ring().boundary(names("spur"), names("V1 V2 V3")) == names("V2 V3")
  expect ring().boundary(names("a"), names("V1 V3")) == names("V1 V3")
}

test "a valve between two of the job's pipes isn't needed" {
  expect ring().boundary(names("a b"), names("V1 V2 V3")) == names("V1 V3")
}

test "a pipe is isolated only if every way to a source is closed" {
  expect ring().isolates(names("V1 V3"), names("a spur"))
  expect not ring().isolates(names("V1"), names("a"))
  expect not ring().isolates(names("V1 V2 V3"), names("main"))
}
