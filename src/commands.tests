// Which valves each reply locks. The tests in models/ try the commands on random maps.
import ./samples { campus, hours, set_of }

test "a report on a valve locks all that an exposed job now needs" {
  var ledger = Ledger.new()
  _ = plan(campus(), edit ledger, "leak", "ann", ["north"])
  _ = plan(campus(), edit ledger, "meter", "bob", ["east"])
  expect mark_broken(campus(), edit ledger, "V5").valves == set_of("V5")
  expect mark_broken(campus(), edit ledger, "V2").valves == set_of("V1 V2 V3 V6")
  expect mark_repaired(campus(), edit ledger, "V2").valves == set_of("V1 V2 V3 V6")
}

test "booking and unbooking lock no valve, so they hold up no plan while they print" {
  var ledger = Ledger.new()
  expect book(campus(), edit ledger, "leak", "ann", ["north"], hours(8, 12)).valves.is_empty()
  expect unbook(edit ledger, "leak", "ann").valves.is_empty()
}
