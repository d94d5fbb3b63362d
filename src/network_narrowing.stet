// Finds the dry buildings for many sets of closed valves, without searching the whole map for each.
// What's wet with all of their valves closed, or dry with just those that they share, is the same
// for every one of the sets. Only the rest has to be looked at again.
part of network

// The pipes and buildings that aren't yet known to be wet or dry.
pub type Unsettled { pipes: Set<Text>, pub readonly buildings: List<Building> }

// Whether what's outside `area` is known, so long as all of `least` and only some of `most` are
// closed. Any way out of it leads to water, and none of its buildings gets water from outside it.
pub spec fn Network.is_settled_around(
  self,
  area: Unsettled,
  least: Set<Text>,
  most: Set<Text>,
) -> Bool {
  @leads_to_water(area.pipes, least, most) and every building in area.buildings {
    every feed in building.feeds { area.pipes.has(feed) or not @has_water(feed, least) }
  }
}

spec fn Network.leads_to_water(self, pipes: Set<Text>, least: Set<Text>, most: Set<Text>) -> Bool {
  every pipe in pipes {
    every exit in @exits_of(pipe) {
      if exit.is_open(least) { pipes.has(exit.to) or @has_water(exit.to, most) }
    }
  }
}

// Starts a search for which of these buildings are dry.
pub fn Network.unsettled(self, take buildings: List<Building>) -> Unsettled {
  claim result.buildings == old buildings
  claim every least: Set<Text> {
    every most: Set<Text> { @is_settled_around(result, least, most) }
  }

  Unsettled { pipes: Set.of(@exits.keys() + buildings.flat_map(it => it.feeds)), buildings }
}

// Returns the area's buildings that are dry with only `least` closed, and the part of it that has
// water then, but not with all of `most` closed.
pub fn Network.narrow(
  self,
  area: Unsettled,
  least: Set<Text>,
  most: Set<Text>,
) -> (List<Building>, Unsettled) {
  proved require most.has_all(least) and @is_settled_around(area, least, most)
  claim @is_settled_around(result.1, least, most)
  claim every building: Building {
    result.0.has(building) == (area.buildings.has(building) and @is_dry(building, least))
  }

  claim every building: Building {
    result.1.buildings.has(building)
      == (area.buildings.has(building) and @is_dry(building, most) and not @is_dry(building, least))
  }

  proof @closing_adds_no_water(least, most)
  wet = @supplied_among(area.pipes, most)
  unsure = area.pipes.difference(wet)
  pipes = @supplied_among(unsure, least)
  prove @leads_to_water(pipes, least, most) by { @water_goes_on(least) }
  at_risk = area.buildings.filter(building => not building.is_fed_by(wet))
  buildings = at_risk.filter(building => building.is_fed_by(pipes))
  dry = at_risk.filter(building => not building.is_fed_by(pipes))
  prove every building in area.buildings { building.is_fed_by(wet) == not @is_dry(building, most) }

  prove every building in area.buildings {
    (building.is_fed_by(wet) or building.is_fed_by(pipes)) == not @is_dry(building, least)
  }

  prove every building in buildings { area.buildings.has(building) and not building.is_fed_by(wet) }
  (dry, Unsettled { pipes, buildings })
}

// Returns those of `pipes` that have water, and looks at no others.
fn Network.supplied_among(self, pipes: Set<Text>, closed: Set<Text>) -> Set<Text> {
  proved require @leads_to_water(pipes, closed, closed)
  claim every pipe: Text {
    result.has(pipe) == (pipes.has(pipe) and @has_water(pipe, closed))
  }

  var wet = pipes.filter(pipe => {
    @sources.has(pipe)
      or @exits_of(pipe).any(exit => exit.is_open(closed) and not pipes.has(exit.to))
  })

  prove every pipe in wet { @has_water(pipe, closed) } by { @water_comes_in(closed, pipe) }

  var waiting = wet.keys()
  spec inlets = wet
  while waiting.pop() is some(pipe) {
    invariant wet.has_all(inlets) and every other in waiting { wet.has(other) }
    invariant every other in wet { pipes.has(other) and @has_water(other, closed) }
    invariant every other in wet { waiting.has(other) or @fills(pipes, wet, closed, other) }

    for at, exit in @exits_of(pipe) {
      invariant wet.has_all(inlets) and wet.has(pipe) and every other in waiting { wet.has(other) }
      invariant every other in wet { pipes.has(other) and @has_water(other, closed) }
      invariant every other in wet {
        other == pipe or waiting.has(other) or @fills(pipes, wet, closed, other)
      }

      invariant every done in @exits_of(pipe)[..at] {
        if done.is_open(closed) and pipes.has(done.to) { wet.has(done.to) }
      }

      if exit.is_open(closed) and pipes.has(exit.to) and wet.add(exit.to) {
        proof @reaches_next(@sources, closed, pipe, exit)
        waiting.push(exit.to)
      }
    }
  }

  proof @unfilled_is_dry(pipes, wet, closed)
  wet
}
