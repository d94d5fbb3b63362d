// Lemmas about where water can get to.
part of network

// Whether each open exit of this pipe leads to another in `region`.
spec fn Network.stays_in(self, region: Set<Text>, closed: Set<Text>, pipe: Text) -> Bool {
  every exit in @exits_of(pipe) {
    if exit.is_open(closed) { region.has(exit.to) }
  }
}

spec fn Network.is_sealed(self, region: Set<Text>, closed: Set<Text>) -> Bool {
  every pipe in region { @stays_in(region, closed, pipe) }
}

proof fn Network.reaches_after(self, starts: Set<Text>, closed: Set<Text>, pipe: Text, count: Int) {
  require @flows(starts, closed, pipe, count)
  claim @reaches(starts, closed, pipe)
}

proof fn Network.reaches_next(self, starts: Set<Text>, closed: Set<Text>, pipe: Text, exit: Exit) {
  require @reaches(starts, closed, pipe), @exits_of(pipe).has(exit), exit.is_open(closed)
  claim @reaches(starts, closed, exit.to)

  prove every steps: Steps {
    if @flows(starts, closed, pipe, steps.count) { @reaches(starts, closed, exit.to) }
  } by {
    @reaches_after(starts, closed, exit.to, max(steps.count, 0) + 1)
  }
}

proof fn Network.never_flows_out(
  self,
  starts: Set<Text>,
  closed: Set<Text>,
  region: Set<Text>,
  steps: Int,
) {
  require @is_sealed(region, closed), region.has_all(starts)
  claim every pipe: Text {
    if @flows(starts, closed, pipe, steps) { region.has(pipe) }
  }

  if steps > 0 { @never_flows_out(starts, closed, region, steps - 1) }
}

// Water that starts in a sealed region stays there.
proof fn Network.sealed_holds_all(self, starts: Set<Text>, closed: Set<Text>, region: Set<Text>) {
  require @is_sealed(region, closed), region.has_all(starts)
  claim every pipe: Text {
    if @reaches(starts, closed, pipe) { region.has(pipe) }
  }

  prove every steps: Steps {
    every pipe: Text {
      if @flows(starts, closed, pipe, steps.count) { region.has(pipe) }
    }
  } by {
    @never_flows_out(starts, closed, region, steps.count)
  }
}

// No water gets into a sealed region that has no source.
proof fn Network.sealed_keeps_out(self, closed: Set<Text>, region: Set<Text>) {
  require @is_sealed(region, closed), not @sources.has_any(region)
  claim @are_cut_off(region, closed)

  prove every steps: Steps {
    every pipe in region { not @flows(@sources, closed, pipe, steps.count) }
  } by {
    @never_flows_in(closed, region, steps.count)
  }
}

proof fn Network.never_flows_in(self, closed: Set<Text>, region: Set<Text>, steps: Int) {
  require @is_sealed(region, closed), not @sources.has_any(region)
  claim every pipe in region { not @flows(@sources, closed, pipe, steps) }

  if steps > 0 { @never_flows_in(closed, region, steps - 1) }
}

// Whatever is joined to pipes that are cut off is cut off too.
proof fn Network.dryness_spreads(self, pipes: Set<Text>, closed: Set<Text>, steps: Int) {
  require @are_cut_off(pipes, closed)
  claim every pipe: Text {
    if @flows(pipes, closed, pipe, steps) { not @has_water(pipe, closed) }
  }

  if steps > 0 {
    @dryness_spreads(pipes, closed, steps - 1)
    prove every pipe: Text {
      every exit in @exits_of(pipe) {
        if @has_water(pipe, closed) and exit.is_open(closed) { @has_water(exit.to, closed) }
      }
    } by {
      @reaches_next(@sources, closed, pipe, exit)
    }
  }
}

// Pipes are cut off just when all that's joined to them has no source.
proof fn Network.zone_decides(self, pipes: Set<Text>, closed: Set<Text>, zone: Set<Text>) {
  require @is_sealed(zone, closed), zone.has_all(pipes)
  require every pipe in zone { @reaches(pipes, closed, pipe) }
  claim @are_cut_off(pipes, closed) == not @sources.has_any(zone)

  if not @sources.has_any(zone) { @sealed_keeps_out(closed, zone) }
  if @are_cut_off(pipes, closed) {
    prove every steps: Steps {
      every pipe: Text {
        if @flows(pipes, closed, pipe, steps.count) { not @has_water(pipe, closed) }
      }
    } by {
      @dryness_spreads(pipes, closed, steps.count)
    }

    prove every pipe in @sources { @has_water(pipe, closed) } by {
      @reaches_after(@sources, closed, pipe, 0)
    }
  }
}

proof fn Network.flows_with_fewer_closed(self, fewer: Set<Text>, more: Set<Text>, steps: Int) {
  require more.has_all(fewer)
  claim every pipe: Text {
    if @flows(@sources, more, pipe, steps) { @flows(@sources, fewer, pipe, steps) }
  }

  if steps > 0 { @flows_with_fewer_closed(fewer, more, steps - 1) }
}

// Closing more valves never brings water to a pipe. So an isolation holds whatever other valves do,
// and a building that has water with all the claimed valves closed has it with only some closed.
pub proof fn Network.closing_adds_no_water(self, fewer: Set<Text>, more: Set<Text>) {
  require more.has_all(fewer)
  claim every pipe: Text {
    if @has_water(pipe, more) { @has_water(pipe, fewer) }
  }

  prove every steps: Steps {
    every pipe: Text {
      if @flows(@sources, more, pipe, steps.count) { @flows(@sources, fewer, pipe, steps.count) }
    }
  } by {
    @flows_with_fewer_closed(fewer, more, steps.count)
  }
}

// Whether the search for defenses has noted any closed valve on this exit, and gone on past it
// unless it had reason to stop.
spec fn Exit.is_covered(
  self,
  area: Set<Text>,
  wet: Set<Text>,
  sure: Set<Text>,
  closed: Set<Text>,
  defenses: Set<Text>,
) -> Bool {
  (@is_open(closed) or not @is_open(defenses))
    and (not @is_open(sure) or wet.has(@to) or area.has(@to))
}

// Water can only come into the area from a pipe that already had it, by an exit that was open.
proof fn Network.nothing_new_flows_in(
  self,
  area: Set<Text>,
  holding: Set<Text>,
  left: Set<Text>,
  steps: Int,
) {
  require every pipe in area {
    every exit in @exits_of(pipe) {
      if exit.is_open(left) {
        exit.is_open(holding) and (area.has(exit.to) or @has_water(exit.to, holding))
      }
    }
  }

  claim every pipe in area {
    if @flows(@sources, left, pipe, steps) { @has_water(pipe, holding) }
  }

  if steps > 0 {
    @nothing_new_flows_in(area, holding, left, steps - 1)
    prove every pipe in area {
      every exit in @exits_of(pipe) {
        if exit.is_open(holding) and @has_water(exit.to, holding) { @has_water(pipe, holding) }
      }
    } by {
      @reaches_next(@sources, holding, exit.to, Exit { to: pipe, valve: exit.valve })
    }
  }
}

proof fn Network.covered_area_is_safe(
  self,
  pipes: Set<Text>,
  area: Set<Text>,
  wet: Set<Text>,
  sure: Set<Text>,
  closed: Set<Text>,
  defenses: Set<Text>,
) {
  require every pipe in pipes { area.has(pipe) or wet.has(pipe) }
  require every pipe in wet { @has_water(pipe, closed) }
  require every pipe in area {
    every exit in @exits_of(pipe) { exit.is_covered(area, wet, sure, closed, defenses) }
  }

  claim every opened: Set<Text> {
    if not opened.has_any(defenses) { @is_safe_to_open(opened, pipes, sure, closed) }
  }

  prove every holding: Set<Text> {
    every left: Set<Text> {
      if holding.has_all(sure)
          and closed.has_all(holding)
          and every valve in holding { left.has(valve) or not defenses.has(valve) } {
        @adds_no_water(pipes, holding, left)
      }
    }
  } by {
    @closing_adds_no_water(holding, closed)
    prove every steps: Steps {
      every pipe in area {
        if @flows(@sources, left, pipe, steps.count) { @has_water(pipe, holding) }
      }
    } by {
      @nothing_new_flows_in(area, holding, left, steps.count)
    }
  }
}

// Pipes that are cut off stay so while those valves are left alone.
pub proof fn Network.isolation_is_enough(
  self,
  pipes: Set<Text>,
  sure: Set<Text>,
  closed: Set<Text>,
) {
  require @are_cut_off(pipes, sure)
  claim every opened: Set<Text> {
    if not opened.has_any(sure) { @is_safe_to_open(opened, pipes, sure, closed) }
  }

  prove every left: Set<Text> {
    if left.has_all(sure) { @are_cut_off(pipes, left) }
  } by {
    @closing_adds_no_water(sure, left)
  }
}

// Whether each open exit of this pipe that leads to one of `pipes` leads to one that's in `wet`.
spec fn Network.fills(
  self,
  pipes: Set<Text>,
  wet: Set<Text>,
  closed: Set<Text>,
  pipe: Text,
) -> Bool {
  every exit in @exits_of(pipe) {
    if exit.is_open(closed) and pipes.has(exit.to) { wet.has(exit.to) }
  }
}

proof fn Network.water_comes_in(self, closed: Set<Text>, pipe: Text) {
  claim if @sources.has(pipe) { @has_water(pipe, closed) }
  claim every exit in @exits_of(pipe) {
    if exit.is_open(closed) and @has_water(exit.to, closed) { @has_water(pipe, closed) }
  } by {
    @reaches_next(@sources, closed, exit.to, Exit { to: pipe, valve: exit.valve })
  }
}

// Water that has filled all that it can from every inlet gets to no more of `pipes`.
proof fn Network.unfilled_is_dry(self, pipes: Set<Text>, wet: Set<Text>, closed: Set<Text>) {
  require @is_filled(pipes, wet, closed)
  claim every pipe in pipes { wet.has(pipe) or not @has_water(pipe, closed) }

  prove every steps: Steps {
    every pipe in pipes {
      wet.has(pipe) or not @flows(@sources, closed, pipe, steps.count)
    }
  } by {
    @never_flows_to_unfilled(pipes, wet, closed, steps.count)
  }
}

proof fn Network.never_flows_to_unfilled(
  self,
  pipes: Set<Text>,
  wet: Set<Text>,
  closed: Set<Text>,
  steps: Int,
) {
  require @is_filled(pipes, wet, closed)
  claim every pipe in pipes { wet.has(pipe) or not @flows(@sources, closed, pipe, steps) }

  if steps > 0 { @never_flows_to_unfilled(pipes, wet, closed, steps - 1) }
}

spec fn Network.is_filled(self, pipes: Set<Text>, wet: Set<Text>, closed: Set<Text>) -> Bool {
  (every pipe in wet { @fills(pipes, wet, closed, pipe) }) and every pipe in pipes {
    wet.has(pipe) or (not @sources.has(pipe) and @stays_in(pipes, closed, pipe))
  }
}

proof fn Network.water_goes_on(self, closed: Set<Text>) {
  claim every pipe: Text {
    every exit in @exits_of(pipe) {
      if exit.is_open(closed) and @has_water(pipe, closed) { @has_water(exit.to, closed) }
    }
  } by {
    @reaches_next(@sources, closed, pipe, exit)
  }
}

// What's settled stays so as more becomes known about the valves.
pub proof fn Network.stays_settled(
  self,
  area: Unsettled,
  least: Set<Text>,
  most: Set<Text>,
  more: Set<Text>,
  fewer: Set<Text>,
) {
  require @is_settled_around(area, least, most), more.has_all(least), most.has_all(fewer)
  claim @is_settled_around(area, more, fewer)

  @closing_adds_no_water(least, more)
  @closing_adds_no_water(fewer, most)
}
