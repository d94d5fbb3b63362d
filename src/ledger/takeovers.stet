// An exposed job may be dry only thanks to valves that it was never told to close. Those that it
// needs are its `last_defense`. Before one of them could be opened, the job takes it over, which
// adds it to the job's claims. It then stays closed, and is on that job's own list later.
//
//   When                          Which of those that it needs        Function
//   It's planned again            All of them                         taken_over_by_new_plan
//   A job finishes                Those that the finishing job holds  take_over_from_finishing
//   A stuck valve is repaired     That one, with one exception        take_over_repaired
//   A job ends, or a site saves   Those on any crew's list to open    take_over_recalled
//
// There are no other takeovers. It takes none from a cancelled job, whose crew closed none.
part of ledger

// Returns the valves that a job takes over if it's planned again. They keep it dry until its crew
// gets to the new ones. They count toward the plan's check, so `plan` records them itself.
fn Ledger.taken_over_by_new_plan(self, network: Network, name: Str) -> Set<Text> {
  claim @closes_all_but(result, Set())
  claim if @jobs.get(name) is some(job) {
    result == job.last_defense(network, @closed_valves())
      and job.is_defended_by(network, @closed_valves(), result)
  }

  job = @jobs.get(name) else return Set()
  job.last_defense(network, @closed_valves())
}

// Returns the valves that a finishing job answers for, once exposed jobs have taken over what they
// need of them. They include any that are recalled for the finishing job itself.
fn Ledger.take_over_from_finishing(edit self, network: Network, name: Str) -> Set<Text> {
  require @jobs.has(name)
  claim every other, job in old @jobs {
    @jobs.get(other) is some(now)
      and now.has_taken_over(job, network, (old self).closed_valves(), result)
  }

  claim result.has_all((old @jobs)[name].held())
  claim every other, job in old @jobs {
    other != name or result.has_all((old self).recalled_for(network, job))
  }

  claim @jobs[name].held().has_all(result)

  recalled = @recalled_for(network, @jobs[name])
  held = @jobs[name].held().union(recalled)
  spec was = @jobs[name]
  spec defense = was.last_defense(network, @closed_valves())
  prove defense.has_all(recalled) and held.has_all(recalled)
  prove @held_valves().has_all(held)

  @take_over_needed(network, held)
  prove @jobs[name].carries_on(was)
  prove every valve in defense { @jobs[name].claims.has(valve) or not held.has(valve) }
  prove @jobs[name].claims.has_all(recalled)
  held
}

// Has exposed jobs take over a valve that's about to be recorded as repaired.
fn Ledger.take_over_repaired(edit self, network: Network, valve: Text) {
  claim identical(self, Ledger { ..old self, jobs: @jobs })
  claim every _, job in @jobs { (old self).closes_all_but(job.held(), Set()) }
  claim if (old @stuck_shut).has(valve)
      and not (old self).withholds_from_protected(network, valve) {
    (every name, _ in @jobs { (old @jobs).has(name) }) and every name, job in old @jobs {
      if job.last_defense(network, (old self).closed_valves()) returns needed {
        @jobs[name].gains_just(job, needed, Set.of([valve]))
      }
    }
  } else {
    identical(@jobs, old @jobs)
  }

  claim if (old @stuck_shut).has(valve)
      and not (old self).withholds_from_protected(network, valve) {
    (any _, job in @jobs { job.held().has(valve) }) or every _, job in old @jobs {
      job.is_spared_by(network, (old self).closed_valves(), Set.of([valve]))
    }
  }

  // Any other valve counts as closed after its repair just if it did before.
  if not @stuck_shut.has(valve) { return }

  // The exception: a dry protected building comes first, even if opening the valve floods a job.
  if @withholds_from_protected(network, valve) { return }

  spec was = self
  spec closed = @closed_valves()
  valves = Set.of([valve])
  @take_over_needed(network, valves)
  prove every name, job in was.jobs { @jobs[name].has_taken_over(job, network, closed, valves) }
  prove every name, job in was.jobs {
    @jobs[name].held().has(valve) or job.is_spared_by(network, closed, valves)
  }
}

// Has exposed jobs take over the valves that other crews are to be told not to open.
pub fn Ledger.take_over_recalled(edit self, network: Network) {
  claim every name, job in old @jobs {
    @jobs.get(name) is some(now)
      and now.carries_on(job)
      and now.claims.has_all((old self).recalled_for(network, job))
  }

  opening = @opening_valves()
  if not opening.is_empty() { @take_over_needed(network, opening) }
}

// Returns the valves that an exposed job needs, and that another crew has been given to open. The
// warning says to stop that crew, so they may stay closed. The job has to take them over before
// anything ends its need, or that crew's sign-off would leave them closed and on nobody's list.
pub fn Ledger.recalled_for(self, network: Network, job: Job) -> Set<Text> {
  claim every valve: Text {
    result.has(valve)
      == (job.last_defense(network, @closed_valves()).has(valve) and @opening_valves().has(valve))
  }

  job.last_defense(network, @closed_valves()).intersection(@opening_valves())
}

// Returns the valves that are recalled for any job.
pub fn Ledger.recalled_valves(self, network: Network) -> Set<Text> {
  claim every _, job in @jobs { result.has_all(@recalled_for(network, job)) }

  (closed, opening) = (@closed_valves(), @opening_valves())
  if opening.is_empty() { return Set() }

  var needed = Set<Text>()
  for _, job in @jobs { needed.add_all(job.last_defense(network, closed)) }
  needed.intersection(opening)
}

// Has each exposed job claim those of the offered valves that it needs.
fn Ledger.take_over_needed(edit self, network: Network, offered: Set<Text>) {
  proved require @closes_all_but(offered, Set())
  claim identical(self, Ledger { ..old self, jobs: @jobs })
  claim every name, _ in @jobs { (old @jobs).has(name) }
  claim every name, job in old @jobs {
    @jobs.get(name) is some(now)
      and now.has_taken_over(job, network, (old self).closed_valves(), offered)
  }

  claim every name, job in old @jobs {
    if job.last_defense(network, (old self).closed_valves()) returns needed {
      @jobs[name].gains_just(job, needed, offered)
    }
  }

  // No valve comes to count as closed. Nor does one come to be held, unless it's stuck shut.
  claim every _, job in @jobs { (old self).closes_all_but(job.held(), Set()) }
  claim if (old self).held_valves().has_all(offered) { @holds_within(old self) }

  closed = @closed_valves()
  for _, edit job in @jobs { job.take_over_needed(network, closed, offered) }
}

fn Job.take_over_needed(edit self, network: Network, closed: Set<Text>, offered: Set<Text>) {
  claim @has_taken_over(old self, network, closed, offered)
  claim @gains_just(old self, (old self).last_defense(network, closed), offered)

  @claims.add_all(@last_defense(network, closed).intersection(offered))
}

// Whether a job now has all that it needs of the offered valves.
spec fn Job.has_taken_over(
  self,
  was: Job,
  network: Network,
  closed: Set<Text>,
  offered: Set<Text>,
) -> Bool {
  @carries_on(was)
    and (every valve in @claims { was.claims.has(valve) or offered.has(valve) })
    and every opened: Set<Text> {
      if every valve in opened {
        offered.has(valve) and not @claims.has(valve) and not was.isolates_with(valve)
      } {
        was.is_spared_by(network, closed, opened)
      }
    }
}

// Whether the job is as it was, apart from claiming each valve that's both needed and offered.
pub spec fn Job.gains_just(self, was: Job, needed: Set<Text>, offered: Set<Text>) -> Bool {
  @carries_on(was) and every valve: Text {
    @claims.has(valve) == (was.claims.has(valve) or (needed.has(valve) and offered.has(valve)))
  }
}
