import ./samples { set_of }

// A ring that's fed from both ends, with a spur that has no valve of its own:
//
//   main -V1- a -V2- b -V3- main, and b - spur
fn ring() -> Network {
  var network = Network.new()
  network.add_source("main")
  network.connect("main", "a", "V1")
  network.connect("a", "b", "V2")
  network.connect("b", "main", "V3")
  network.connect("b", "spur", none)
  network.add_building(Building { name: "hall", feeds: ["spur"], is_protected: false })
  network.add_building(Building { name: "clinic", feeds: ["a", "b"], is_protected: true })
  network
}

fn dry(closed: Str) -> Text {
  ring().dry_buildings(set_of(closed)).map(it => it.name).join(" ")
}

test "water goes round a closed valve, and through a joint" {
  expect ring().spread(set_of("main"), set_of("V3")) == set_of("main a b spur")
  expect ring().spread(set_of("spur"), set_of("V2 V3")) == set_of("b spur")
}

test "a building is dry only when all of its feeds are" {
  expect dry("") == "" and dry("V1 V2") == ""
  expect dry("V2 V3") == "hall"
  expect dry("V1 V3") == "hall clinic"
}

test "an enclosure is the nearest working valve in each direction" {
  expect ring().enclosure(set_of("a"), set_of("V1 V2 V3")) == set_of("V1 V2")
  expect ring().enclosure(set_of("spur"), set_of("V1 V2 V3")) == set_of("V2 V3")
  expect ring().enclosure(set_of("a"), set_of("V1 V3")) == set_of("V1 V3")
}

test "there's no enclosure if a source can get past the working valves" {
  expect ring().enclosure(set_of("a"), set_of("V1 V2")) is not none
  expect ring().enclosure(set_of("a"), set_of("V1")) is none
  expect ring().enclosure(set_of("main"), set_of("V1 V2 V3")) is none
}

test "a valve between two of the job's pipes isn't needed" {
  expect ring().enclosure(set_of("a b"), set_of("V1 V2 V3")) == set_of("V1 V3")
}

test "a pipe is isolated only if every way to a source is closed" {
  expect ring().isolates(set_of("V1 V3"), set_of("a spur"))
  expect not ring().isolates(set_of("V1"), set_of("a"))
  expect not ring().isolates(set_of("V1 V2 V3"), set_of("main"))
}

test "the defenses go past any valve that isn't sure, as far as the water" {
  closed = set_of("V1 V2 V3")
  expect ring().defenses(set_of("a"), set_of("V1"), closed) == set_of("V1 V2 V3")
  expect ring().defenses(set_of("a"), set_of("V2"), closed) == set_of("V1 V2")
  expect ring().defenses(set_of("a"), set_of(""), set_of("V2 V3")) == set_of("")
  expect ring().defenses(set_of("a spur"), set_of(""), set_of("V2 V3")) == set_of("V2 V3")
}

test "narrowing settles all but the buildings that the uncertain valves decide" {
  (certain, area) = ring().narrow(ring().unsettled(ring().buildings), set_of("V3"), set_of("V2 V3"))
  expect certain.is_empty() and area.buildings.map(it => it.name) == ["hall"]
  expect area.pipes == set_of("b spur")
}

test "a search that's narrowed twice finds what a search of the whole map does" {
  // Each valve is closed in none of these sets, or in one of them and all the later ones.
  ranks = ["V1", "V2", "V3"].map(valve => (Text(valve), each(0..=3)))
  sets = List.filled_by(3, at => Set.of(ranks.filter(it => it.1 <= at).map(it => it.0)))

  (certain, area) = ring().narrow(ring().unsettled(ring().buildings), sets[0], sets[2])
  (found, rest) = ring().narrow(area, sets[1], sets[1])
  expect Set.of(certain + found) == Set.of(ring().dry_buildings(sets[1]))
  expect rest.pipes.is_empty() and rest.buildings.is_empty()
}
