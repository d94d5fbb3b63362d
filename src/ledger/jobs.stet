// One open job: its stage, the valves that it holds, and those that keep it dry.
part of ledger

pub type Stage =
  | working(isolation: Set<Text>)  // The crew was told to close these valves.
  | reopening(to_open: Set<Text>)  // The work is over, and the crew was told to open these.

pub data Job {
  crew: Name,
  pipes: Set<Text>,
  claims: Set<Text>,  // every valve that the job has taken on
  stage: Stage,
}

pub fn Job.isolates_with(self, valve: Str) -> Bool {
  @stage is :working(isolation) and isolation.has(valve)
}

pub fn Job.relies_on(self, valve: Str) -> Bool { @stage is :working(_) and @claims.has(valve) }

pub fn Job.is_opening(self, valve: Str) -> Bool {
  @stage is :reopening(to_open) and to_open.has(valve)
}

// Returns the valves that count as closed for this job. One that's being opened does until the
// sign-off, since nobody knows when the crew will get to it.
pub fn Job.held(self) -> Set<Text> {
  match @stage {
    :working(_) => @claims
    :reopening(to_open) => to_open
  }
}

pub spec fn Job.carries_on(self, was: Job) -> Bool {
  identical(self, Job { ..was, claims: @claims }) and @claims.has_all(was.claims)
}

// Whether a crew is at work on pipes that its own valves no longer cut off.
pub fn Job.is_exposed(self, network: Network) -> Bool {
  claim result == (@stage is :working(isolation) and not network.are_cut_off(@pipes, isolation))

  @stage is :working(isolation) and not network.isolates(isolation, @pipes)
}

// Whether opening these valves can't let water into the pipes of a crew that's at work, whichever
// of the `closed` valves beyond its own isolation are really holding.
pub spec fn Job.is_spared_by(self, network: Network, closed: Set<Text>, opened: Set<Text>) -> Bool {
  match @stage {
    :working(isolation) => network.is_safe_to_open(opened, @pipes, isolation, closed)
    :reopening(_) => true
  }
}

// Whether the job is spared so long as these valves and its own isolation are left alone.
pub spec fn Job.is_defended_by(self, network: Network, closed: Set<Text>, kept: Set<Text>) -> Bool {
  every opened: Set<Text> {
    if every valve in opened { not kept.has(valve) and not @isolates_with(valve) } {
      @is_spared_by(network, closed, opened)
    }
  }
}

// Returns the valves that may be all that keeps water from an exposed job. They may be other jobs'.
// None outside its isolation is trusted to be enough: a broken one may leak, a repaired one may
// have been left open, and another crew may never have closed its own.
pub fn Job.last_defense(self, network: Network, closed: Set<Text>) -> Set<Text> {
  claim closed.has_all(result) and (@stage is :working(_) or result.is_empty())
  claim @is_defended_by(network, closed, result)

  :working(isolation) = @stage else return Set()
  if @is_exposed(network) { return network.defenses(@pipes, isolation, closed) }
  proof network.isolation_is_enough(@pipes, isolation, closed)
  Set()
}
