// Lemmas about where water can get to.
part of network

// Whether each open exit of this pipe leads to another in `region`.
spec fn Network.stays_in(self, region: Set<Text>, closed: Set<Text>, pipe: Text) -> Bool {
  every exit in @exits_of(pipe) {
    if exit.is_open(closed) { region.has(exit.to) }
  }
}

spec fn Network.is_sealed(self, region: Set<Text>, closed: Set<Text>) -> Bool {
  every pipe in region { @stays_in(region, closed, pipe) }
}

proof fn Network.reaches_after(self, starts: Set<Text>, closed: Set<Text>, pipe: Text, count: Int) {
  require @flows(starts, closed, pipe, count)
  claim @reaches(starts, closed, pipe)

  steps = Steps { count }
  prove @flows(starts, closed, pipe, steps.count)
}

proof fn Network.reaches_next(self, starts: Set<Text>, closed: Set<Text>, pipe: Text, exit: Exit) {
  require @reaches(starts, closed, pipe), @exits_of(pipe).has(exit), exit.is_open(closed)
  claim @reaches(starts, closed, exit.to)

  prove @exits_of(exit.to).has(Exit { to: pipe, valve: exit.valve })
  prove every steps: Steps {
    if @flows(starts, closed, pipe, steps.count) { @reaches(starts, closed, exit.to) }
  } by {
    prove @flows(starts, closed, pipe, max(steps.count, 0))
    @reaches_after(starts, closed, exit.to, max(steps.count, 0) + 1)
  }
}

proof fn Network.never_flows_out(
  self,
  starts: Set<Text>,
  closed: Set<Text>,
  region: Set<Text>,
  steps: Int,
) {
  require @is_sealed(region, closed), region.has_all(starts)
  claim every pipe: Text {
    if @flows(starts, closed, pipe, steps) { region.has(pipe) }
  }

  if steps > 0 {
    @never_flows_out(starts, closed, region, steps - 1)
    prove every pipe: Text {
      every exit in @exits_of(pipe) {
        if exit.is_open(closed) and region.has(exit.to) { region.has(pipe) }
      }
    }
  }
}

// Water that starts in a sealed region stays there.
proof fn Network.sealed_holds_all(self, starts: Set<Text>, closed: Set<Text>, region: Set<Text>) {
  require @is_sealed(region, closed), region.has_all(starts)
  claim every pipe: Text {
    if @reaches(starts, closed, pipe) { region.has(pipe) }
  }

  prove every steps: Steps {
    every pipe: Text {
      if @flows(starts, closed, pipe, steps.count) { region.has(pipe) }
    }
  } by {
    @never_flows_out(starts, closed, region, steps.count)
  }
}
