import ./samples { campus, set_of }

// Each job is named after its pipes.
fn Ledger.start(edit self, pipes: Str) -> Set<Text> {
  @plan(campus(), pipes.replace(" ", "+"), "crew", set_of(pipes))
}

test "neighboring jobs share the valve between them" {
  var ledger = Ledger.new()
  expect ledger.start("north") == set_of("V1 V2")
  expect ledger.start("east") == set_of("V2 V3 V6")
  expect ledger.closed_valves() == set_of("V1 V2 V3 V6")
}

test "of two jobs that together cut off the clinic, only the first is approved" {
  (first, second) = each(("east", "west"), ("west", "east"), ("north", "west"))
  var ledger = Ledger.new()
  _ = ledger.start(first)
  before = copy ledger
  expect ledger.start(second) fails :cuts_off("clinic", _)
  expect ledger == before
}

test "a refusal names only the jobs that are in the way" {
  var ledger = Ledger.new()
  _ = ledger.start("field")
  expect ledger.start("south") fails :cuts_off("clinic", [])
  _ = ledger.start("east")
  expect ledger.start("west") fails :cuts_off("clinic", ["east"])
}

test "a source can't be isolated, and nor can a pipe that isn't on the map" {
  var ledger = Ledger.new()
  expect ledger.start("city") fails :no_enclosure
  expect ledger.start("north moon") fails :unknown_pipe("moon")
}

test "a job can be planned again, but its name can't be taken over" {
  var ledger = Ledger.new()
  expect ledger.start("north") == ledger.start("north") and ledger.jobs.size == 1
  expect ledger.plan(campus(), "north", "others", set_of("north")) fails :other_crew(_, "crew")
  expect ledger.plan(campus(), "north", "crew", set_of("east")) fails :other_pipes(_, _)
}

fn two_neighbors() -> Ledger {
  var ledger = Ledger.new()
  _ = ledger.start("north")
  _ = ledger.start("east")
  ledger
}

test "the last job to finish opens a shared valve, whoever has signed off" {
  var ledger = two_neighbors()
  expect ledger.finish(campus(), "north", "crew") == set_of("V1")
  if each(false, true) { ledger.sign_off(campus(), "north", "crew") }
  expect ledger.finish(campus(), "east", "crew") == set_of("V2 V3 V6")
}

test "finishing again doesn't list a valve that was left to another job" {
  var ledger = two_neighbors()
  _ = ledger.finish(campus(), "north", "crew")
  _ = ledger.finish(campus(), "east", "crew")
  expect ledger.finish(campus(), "north", "crew") == set_of("V1")
}

test "until the sign-off, a valve that's being opened can't be claimed, and counts as closed" {
  var ledger = Ledger.new()
  _ = ledger.start("north")
  _ = ledger.finish(campus(), "north", "crew")
  expect ledger.start("east") fails :being_opened("V2", "north")
  expect ledger.start("west") fails :cuts_off("clinic", ["north"])

  ledger.sign_off(campus(), "north", "crew")
  expect ledger.start("west") == set_of("V4 V5")
}

test "a crew can go back to work before it signs off" {
  var ledger = two_neighbors()
  _ = ledger.finish(campus(), "north", "crew")
  expect ledger.start("north") == set_of("V1 V2")
  expect ledger.finish(campus(), "east", "crew") == set_of("V3 V6")
}

test "going back to work doesn't count a valve as closed that another crew has opened" {
  var ledger = Ledger.new()
  ledger.mark_broken(campus(), "V2")
  expect ledger.start("north") == set_of("V1 V3 V6")
  ledger.mark_repaired(campus(), "V2")
  _ = ledger.start("east")
  expect ledger.finish(campus(), "north", "crew") == set_of("V1")
  expect ledger.finish(campus(), "east", "crew") == set_of("V2 V3 V6")
  ledger.sign_off(campus(), "east", "crew")

  expect ledger.start("north") == set_of("V1 V2")
  expect campus().dry_buildings(ledger.closed_valves()).map(it => it.name) == ["library"]
}

test "only a job's own crew can end it, and only after finishing" {
  var ledger = two_neighbors()
  expect ledger.finish(campus(), "north", "others") fails :other_crew("north", "crew")
  expect ledger.finish(campus(), "west", "crew") fails :unknown_job("west")
  expect ledger.sign_off(campus(), "north", "crew") fails :not_finished("north")
  expect ledger == two_neighbors()

  _ = ledger.finish(campus(), "north", "crew")
  expect ledger.sign_off(campus(), "north", "others") fails :other_crew("north", "crew")
}

test "a job goes round a broken valve, until it's repaired" {
  var ledger = Ledger.new()
  ledger.mark_broken(campus(), "V6")
  expect ledger.start("field") == set_of("V2 V3")
  ledger.mark_broken(campus(), "V1")
  expect ledger.start("north") fails :no_enclosure
  ledger.mark_repaired(campus(), "V1")
  expect ledger.start("north") == set_of("V1 V2")
}

test "a job whose valve breaks is exposed until it's planned again, even after a repair" {
  var ledger = Ledger.new()
  _ = ledger.start("north")
  ledger.mark_broken(campus(), "V2")
  ledger.mark_repaired(campus(), "V2")
  expect ledger.jobs["north"].is_exposed(campus())
  _ = ledger.start("north")
  expect not ledger.jobs["north"].is_exposed(campus())
}

test "a claimed valve that's broken isn't trusted to supply the clinic" {
  var ledger = Ledger.new()
  _ = ledger.start("east")
  ledger.mark_broken(campus(), "V2")
  ledger.mark_broken(campus(), "V3")
  expect ledger.start("west") fails :cuts_off("clinic", ["east"])
}

test "when a shared valve breaks, the valves beyond it pass to the job that's still at work" {
  var ledger = two_neighbors()
  ledger.mark_broken(campus(), "V2")
  expect ledger.finish(campus(), "north", "crew") == set_of("")
  ledger.sign_off(campus(), "north", "crew")
  expect ledger.jobs["east"].is_exposed(campus())
  expect ledger.finish(campus(), "east", "crew") == set_of("V1 V2 V3 V6")
}

test "a crew that's told by phone to leave a valve can sign off, and it isn't forgotten" {
  var ledger = two_neighbors()
  expect ledger.finish(campus(), "north", "crew") == set_of("V1")
  ledger.mark_broken(campus(), "V2")
  ledger.sign_off(campus(), "north", "crew")
  expect ledger.finish(campus(), "east", "crew").has("V1")
}

test "a recalled valve isn't forgotten if the job that needed it finishes or plans again first" {
  var ledger = two_neighbors()
  _ = ledger.finish(campus(), "north", "crew")
  ledger.mark_broken(campus(), "V2")
  if each(false, true) {
    ledger.mark_repaired(campus(), "V2")
    expect ledger.start("east") == set_of("V2 V3 V6")
  }

  expect ledger.finish(campus(), "east", "crew") == set_of("V1 V2 V3 V6")
  ledger.sign_off(campus(), "north", "crew")
  expect ledger.closed_valves().has("V1")
}

test "a valve that's broken or only repaired doesn't stand in for the valves beyond it" {
  var ledger = two_neighbors()
  ledger.mark_broken(campus(), "V2")
  if each(false, true) { ledger.mark_repaired(campus(), "V2") }
  expect ledger.finish(campus(), "east", "crew") == set_of("")
  ledger.sign_off(campus(), "east", "crew")
  expect ledger.finish(campus(), "north", "crew") == set_of("V1 V2 V3 V6")
}

test "a repaired valve isn't trusted just because a crew has been told to close it" {
  var ledger = two_neighbors()
  ledger.mark_broken(campus(), "V2")
  ledger.mark_repaired(campus(), "V2")

  // The neighbor may finish before either crew gets to it.
  _ = ledger.start(each("east", "north"))
  expect ledger.finish(campus(), "east", "crew") == set_of("")
}

test "an exposed job that's planned again keeps a stuck valve that it needed, until it ends" {
  var ledger = Ledger.new()
  _ = ledger.start("north")
  _ = ledger.start("field")
  ledger.mark_stuck_shut(campus(), "V3")
  ledger.mark_broken(campus(), "V6")
  ledger.mark_repaired(campus(), "V6")
  for _ in 0..2 { expect ledger.start("field") == set_of("V6") }
  expect ledger.jobs["field"].claims == set_of("V1 V2 V3 V6")

  ledger.mark_repaired(campus(), "V3")
  expect ledger.finish(campus(), "north", "crew") == set_of("")
  expect ledger.finish(campus(), "field", "crew") == set_of("V1 V2 V3 V6")
}

test "a broken valve is left closed if it may be all that's holding the water back" {
  var ledger = two_neighbors()
  ledger.mark_broken(campus(), "V2")
  ledger.mark_broken(campus(), "V3")
  expect ledger.finish(campus(), "east", "crew") == set_of("")
}

test "an exposed job takes no valve from a job that's across a wet pipe, or behind its own" {
  var ledger = Ledger.new()
  _ = ledger.start("north")
  _ = ledger.start("field")
  ledger.mark_broken(campus(), each("V1", "V2"))
  expect ledger.finish(campus(), "field", "crew") == set_of("V6")
}

test "a broken valve that has left the map stays on record until its own repair" {
  var ledger = Ledger.new()
  ledger.mark_broken(campus(), "V1")
  ledger.mark_broken(campus(), "V2")
  ledger.mark_repaired(Network.new(), "V1")
  expect ledger.broken == set_of("V2")
  expect ledger.mark_repaired(Network.new(), "V1") fails :unknown_valve("V1")
}

test "a valve that's stuck shut never counts toward an isolation" {
  var ledger = Ledger.new()
  _ = ledger.start("field")
  ledger.mark_stuck_shut(campus(), "V6")
  expect ledger.jobs["field"].is_exposed(campus())
  expect ledger.start("field") == set_of("V2 V3")
}

test "a refusal doesn't name a job whose only part in it is a valve that's stuck shut" {
  var ledger = Ledger.new()
  _ = ledger.start("west")
  ledger.mark_stuck_shut(campus(), "V4")
  expect ledger.start("east") fails :cuts_off("clinic", [])
}

test "a valve that's stuck shut and has left the map stays on record until its own repair" {
  var ledger = Ledger.new()
  ledger.mark_stuck_shut(campus(), "V1")
  ledger.mark_stuck_shut(campus(), "V2")
  ledger.mark_repaired(Network.new(), "V1")
  expect ledger.stuck_shut == set_of("V2") and ledger.broken == set_of("V2")
}

test "a valve is fresh until it's left closed, and not again until it has been opened" {
  var ledger = two_neighbors()
  expect ledger.fresh_valves == set_of("V1 V2 V3 V6")
  _ = ledger.finish(campus(), "north", "crew")
  ledger.sign_off(campus(), "north", "crew")
  _ = ledger.start("east")
  expect ledger.fresh_valves == set_of("V3 V6")

  _ = ledger.finish(campus(), "east", "crew")
  ledger.sign_off(campus(), "east", "crew")
  expect ledger.fresh_valves == set_of("")
  _ = ledger.start("north")
  expect ledger.fresh_valves == set_of("V1 V2")
}

test "a valve that a warning took off a list isn't fresh once that list is signed off" {
  var ledger = two_neighbors()
  _ = ledger.finish(campus(), "north", "crew")
  ledger.mark_broken(campus(), "V2")
  ledger.sign_off(campus(), "north", "crew")
  expect ledger.jobs["east"].claims.has("V1") and ledger.fresh_valves == set_of("V3 V6")
}
