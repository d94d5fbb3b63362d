// The pipes, valves and buildings of a campus, and where water can get to in them.
part network_narrowing, network_proofs

// A way out of a pipe. One with no valve is a plain joint.
pub data Exit { to: Text, valve: Text? }

pub data Building { name: Text, feeds: List<Text>, is_protected: Bool }

pub fn Building.is_fed_by(self, pipes: Set<Text>) -> Bool { @feeds.any(feed => pipes.has(feed)) }

pub type Network {
  exits: Map<Text, List<Exit>> = Map(),
  pub readonly valves: Set<Text> = Set(),
  pub readonly sources: Set<Text> = Set(),  // the pipes that are always under pressure
  pub readonly buildings: List<Building> = [],
}
  // Water can pass either way.
  claim every pipe, exits in @exits {
    every exit in exits {
      @exits.get(exit.to) is some(back) and back.has(Exit { to: pipe, valve: exit.valve })
    }
  }

// Whether water gets from one of `starts` to `pipe` through at most `steps` open exits.
pub spec fn Network.flows(
  self,
  starts: Set<Text>,
  closed: Set<Text>,
  pipe: Text,
  steps: Int,
) -> Bool {
  if steps <= 0 { return starts.has(pipe) }
  @flows(starts, closed, pipe, steps - 1) or any exit in @exits_of(pipe) {
    exit.is_open(closed) and @flows(starts, closed, exit.to, steps - 1)
  }
}

pub spec data Steps { count: Int }

pub spec fn Network.reaches(self, starts: Set<Text>, closed: Set<Text>, pipe: Text) -> Bool {
  any steps: Steps { @flows(starts, closed, pipe, steps.count) }
}

pub spec fn Network.has_water(self, pipe: Text, closed: Set<Text>) -> Bool {
  @reaches(@sources, closed, pipe)
}

pub spec fn Network.is_dry(self, building: Building, closed: Set<Text>) -> Bool {
  every feed in building.feeds { not @has_water(feed, closed) }
}

pub spec fn Network.are_cut_off(self, pipes: Set<Text>, closed: Set<Text>) -> Bool {
  every pipe in pipes { not @has_water(pipe, closed) }
}

// Whether opening some valves lets water into none of `pipes`. Only those in `sure` are known to be
// holding, so this has to be true whichever of the rest of `closed` are.
pub spec fn Network.is_safe_to_open(
  self,
  opened: Set<Text>,
  pipes: Set<Text>,
  sure: Set<Text>,
  closed: Set<Text>,
) -> Bool {
  every holding: Set<Text> {
    every left: Set<Text> {
      if holding.has_all(sure)
          and closed.has_all(holding)
          and every valve in holding { left.has(valve) or opened.has(valve) } {
        @adds_no_water(pipes, holding, left)
      }
    }
  }
}

// Whether each of `pipes` that's dry with the valves `was` closed is also dry with `now` closed.
pub spec fn Network.adds_no_water(self, pipes: Set<Text>, was: Set<Text>, now: Set<Text>) -> Bool {
  every pipe in pipes {
    if @has_water(pipe, now) { @has_water(pipe, was) }
  }
}

pub fn Network.new() -> Network { Network {} }

pub fn Network.add_pipe(edit self, pipe: Str) {
  if not @has_pipe(pipe) { @exits[pipe] = [] }
}

pub fn Network.add_source(edit self, pipe: Str) {
  @add_pipe(pipe)
  @sources.add(pipe)
}

pub fn Network.add_building(edit self, take building: Building) { @buildings.push(building) }

// Joins two pipes through a valve, or directly if that's none.
pub fn Network.connect(edit self, a: Text, b: Text, valve: Text?) {
  @exits.get_or_insert(a, []).push(Exit { to: b, valve })
  @exits.get_or_insert(b, []).push(Exit { to: a, valve })
  if valve is some(name) { @valves.add(name) }
}

pub fn Network.has_pipe(self, pipe: Str) -> Bool { @exits.has(pipe) }

pub fn Network.protected_buildings(self) -> List<Building> {
  @buildings.filter(it => it.is_protected)
}

pub fn Network.pipe_count(self) -> Size { @exits.size }

fn Network.exits_of(self, pipe: Str) -> [Exit] {
  if @exits.get(pipe) is some(exits) { exits[..] } else { [] }
}

fn Exit.is_open(self, closed: Set<Text>) -> Bool { not (@valve is some(name) and closed.has(name)) }

// Returns the pipes that water in `starts` can get to while these valves are closed.
pub fn Network.spread(self, starts: Set<Text>, closed: Set<Text>) -> Set<Text> {
  claim every pipe: Text { result.has(pipe) == @reaches(starts, closed, pipe) }
  claim result.has_all(starts) and @is_sealed(result, closed)

  var reached = copy starts, waiting = starts.keys()
  prove every pipe in starts { @reaches(starts, closed, pipe) } by {
    @reaches_after(starts, closed, pipe, 0)
  }

  while waiting.pop() is some(pipe) {
    invariant reached.has_all(starts) and every other in waiting { reached.has(other) }
    invariant every other in reached { @reaches(starts, closed, other) }
    invariant every other in reached { waiting.has(other) or @stays_in(reached, closed, other) }

    for at, exit in @exits_of(pipe) {
      invariant reached.has_all(starts) and every other in waiting { reached.has(other) }
      invariant reached.has(pipe) and every other in reached { @reaches(starts, closed, other) }
      invariant every other in reached {
        other == pipe or waiting.has(other) or @stays_in(reached, closed, other)
      }

      invariant every done in @exits_of(pipe)[..at] {
        if done.is_open(closed) { reached.has(done.to) }
      }

      if exit.is_open(closed) and not reached.has(exit.to) {
        proof @reaches_next(starts, closed, pipe, exit)
        reached.add(exit.to)
        waiting.push(exit.to)
      }
    }
  }

  proof @sealed_holds_all(starts, closed, reached)
  reached
}

// Returns the buildings that no source can supply while these valves are closed.
pub fn Network.dry_buildings(self, closed: Set<Text>) -> List<Building> {
  claim result == @buildings.filter(building => @is_dry(building, closed))

  supplied = @spread(@sources, closed)
  @buildings.filter(building => not building.is_fed_by(supplied))
}

// Whether closing these valves keeps every source's water out of `pipes`. It searches from the
// pipes, so it's quick when they are cut off.
pub fn Network.isolates(self, closed: Set<Text>, pipes: Set<Text>) -> Bool {
  claim result == @are_cut_off(pipes, closed)

  zone = @spread(pipes, closed)
  proof @zone_decides(pipes, closed, zone)
  not @sources.has_any(zone)
}

// Returns the nearest of the `working` valves in each direction from `pipes`, or none if no set of
// them keeps every source away. That includes one that leads to a dead end, since the water behind
// it would drain into the work.
pub fn Network.enclosure(self, pipes: Set<Text>, working: Set<Text>) -> Set<Text>? {
  claim (result is not none) == @are_cut_off(pipes, working)
  claim if result is some(valves) { working.has_all(valves) and @are_cut_off(pipes, valves) }

  zone = @spread(pipes, working)
  proof @zone_decides(pipes, working, zone)
  if @sources.has_any(zone) { return none }
  valves = @valves_around(zone)
  proof @sealed_keeps_out(valves, zone)
  valves
}

// Returns those of the `closed` valves that may be keeping water from `pipes`. Any that isn't in
// `sure` may really be open, so the search goes past it, up to the pipes that have water anyway.
pub fn Network.defenses(self, pipes: Set<Text>, sure: Set<Text>, closed: Set<Text>) -> Set<Text> {
  claim closed.has_all(result)
  claim every opened: Set<Text> {
    if not opened.has_any(result) { @is_safe_to_open(opened, pipes, sure, closed) }
  }

  wet = @spread(@sources, closed)
  var area = pipes.difference(wet), valves = Set<Text>()
  var waiting = area.keys()
  while waiting.pop() is some(pipe) {
    invariant closed.has_all(valves) and every other in pipes { area.has(other) or wet.has(other) }
    invariant every other in area {
      waiting.has(other)
        or every exit in @exits_of(other) { exit.is_covered(area, wet, sure, closed, valves) }
    }

    for at, exit in @exits_of(pipe) {
      invariant closed.has_all(valves)
        and every other in pipes { area.has(other) or wet.has(other) }
      invariant every other in area {
        other == pipe
          or waiting.has(other)
          or every way in @exits_of(other) { way.is_covered(area, wet, sure, closed, valves) }
      }

      invariant every done in @exits_of(pipe)[..at] {
        done.is_covered(area, wet, sure, closed, valves)
      }

      if exit.valve is some(valve) and closed.has(valve) { valves.add(valve) }
      if exit.is_open(sure) and not wet.has(exit.to) and area.add(exit.to) { waiting.push(exit.to) }
    }
  }

  proof @covered_area_is_safe(pipes, area, wet, sure, closed, valves)
  valves
}

// Returns the valves that have one end in `zone`, and the other outside it.
pub fn Network.valves_around(self, zone: Set<Text>) -> Set<Text> {
  claim every valve in result { @borders(zone, valve) }
  claim every pipe in zone { @leaves_only_by(result, zone, pipe) }

  var valves = Set<Text>()
  for pipe in zone {
    spec earlier = valves
    for at, exit in @exits_of(pipe) {
      invariant valves.has_all(earlier) and every valve in valves { @borders(zone, valve) }
      invariant every done in @exits_of(pipe)[..at] {
        if done.valve is some(valve) and not zone.has(done.to) { valves.has(valve) }
      }

      if exit.valve is some(valve) and not zone.has(exit.to) { valves.add(valve) }
    }
  }

  valves
}

pub spec fn Network.borders(self, zone: Set<Text>, valve: Text) -> Bool {
  any pipe in zone {
    any exit in @exits_of(pipe) { exit.valve == valve and not zone.has(exit.to) }
  }
}

spec fn Network.leaves_only_by(self, valves: Set<Text>, zone: Set<Text>, pipe: Text) -> Bool {
  every exit in @exits_of(pipe) {
    if exit.valve is some(valve) and not zone.has(exit.to) { valves.has(valve) }
  }
}
