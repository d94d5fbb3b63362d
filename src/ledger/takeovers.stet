// How an exposed job comes to claim valves that it was never told to close.
part of ledger

// Returns the valves that a finishing job answers for, once exposed jobs have claimed what they
// need of them.
fn Ledger.offer_valves(edit self, network: Network, name: Str) -> Set<Text> {
  require @jobs.has(name)
  claim every other, job in old @jobs {
    @jobs.get(other) is some(now)
      and now.has_taken_over(job, network, (old self).closed_valves(), result)
  }

  claim result.has_all((old @jobs)[name].held())
  claim every other, job in old @jobs {
    other != name or result.has_all((old self).recalled_for(network, job))
  }

  claim @jobs[name].held().has_all(result)

  recalled = @recalled_for(network, @jobs[name])
  held = @jobs[name].held().union(recalled)
  closed = @closed_valves()
  spec was = @jobs[name]
  spec defense = was.last_defense(network, closed)
  prove defense.has_all(recalled) and held.has_all(recalled)
  prove every valve in recalled {
    any _, job in @jobs { job.held().has(valve) }
  }

  @hand_over(network, closed, held)
  prove @jobs[name].carries_on(was)
  prove every valve in defense { @jobs[name].claims.has(valve) or not held.has(valve) }
  prove @jobs[name].claims.has_all(recalled)
  held
}

// Has each exposed job claim the valves that other crews are to be told not to open.
pub fn Ledger.claim_recalled(edit self, network: Network) {
  claim every name, job in old @jobs {
    @jobs.get(name) is some(now)
      and now.carries_on(job)
      and now.claims.has_all((old self).recalled_for(network, job))
  }

  @hand_over(network, @closed_valves(), @opening_valves())
}

// Returns the valves that an exposed job needs, and that another crew has been given to open. The
// warning says to stop that crew, so they may stay closed. The job has to claim them before
// anything ends its need, or that crew's sign-off would leave them closed and on nobody's list.
pub fn Ledger.recalled_for(self, network: Network, job: Job) -> Set<Text> {
  claim every valve: Text {
    result.has(valve)
      == (job.last_defense(network, @closed_valves()).has(valve) and @opening_valves().has(valve))
  }

  job.last_defense(network, @closed_valves()).intersection(@opening_valves())
}

// Returns the valves that are recalled for any job.
pub fn Ledger.recalled_valves(self, network: Network) -> Set<Text> {
  claim every _, job in @jobs { result.has_all(@recalled_for(network, job)) }

  (closed, opening) = (@closed_valves(), @opening_valves())
  if opening.is_empty() { return Set() }

  var needed = Set<Text>()
  for _, job in @jobs { needed.add_all(job.last_defense(network, closed)) }
  needed.intersection(opening)
}

// Has each exposed job that needs a valve that's stuck shut claim it.
fn Ledger.pass_on(edit self, network: Network, closed: Set<Text>, valve: Text) {
  proved require @stuck_shut.has(valve)
  claim identical(self, Ledger { ..old self, jobs: @jobs })
  claim every name, _ in @jobs { (old @jobs).has(name) }
  claim every name, job in old @jobs {
    if job.last_defense(network, closed) returns needed {
      @jobs[name].gains_if_needed(job, needed, valve)
    }
  }

  claim every _, job in @jobs { (old self).closes_all_but(job.held(), Set()) }
  claim (any _, job in @jobs { job.held().has(valve) })
    or every _, job in old @jobs { job.is_spared_by(network, closed, Set.of([valve])) }

  spec was = self
  valves = Set.of([valve])
  for _, edit job in @jobs { job.take_over(network, closed, valves) }
  prove every name, job in was.jobs { @jobs[name].has_taken_over(job, network, closed, valves) }
  prove every name, job in was.jobs {
    @jobs[name].held().has(valve) or job.is_spared_by(network, closed, valves)
  }
}

// Whether the job is as it was, apart from having claimed this valve if it's one of those `needed`.
pub spec fn Job.gains_if_needed(self, was: Job, needed: Set<Text>, valve: Text) -> Bool {
  @carries_on(was) and (@claims.has(valve) or not needed.has(valve)) and every other in @claims {
    was.claims.has(other) or (other == valve and needed.has(valve))
  }
}

// An exposed job may be dry only thanks to a neighbor's valves. Before the neighbor gives those up,
// the exposed job takes them on, so that they stay closed and are on its own list later.
fn Ledger.hand_over(edit self, network: Network, closed: Set<Text>, valves: Set<Text>) {
  proved require every valve in valves {
    any _, job in @jobs { job.held().has(valve) }
  }

  claim every name, job in old @jobs {
    @jobs.get(name) is some(now) and now.has_taken_over(job, network, closed, valves)
  }

  claim every name, job in old @jobs {
    if job.last_defense(network, closed) returns defense {
      every valve in defense { @jobs[name].claims.has(valve) or not valves.has(valve) }
    }
  }

  for _, edit job in @jobs { job.take_over(network, closed, valves) }
}

fn Job.take_over(edit self, network: Network, closed: Set<Text>, valves: Set<Text>) {
  claim @has_taken_over(old self, network, closed, valves)
  claim every valve in (old self).last_defense(network, closed) {
    @claims.has(valve) or not valves.has(valve)
  }

  claim every valve in @claims {
    (old @claims).has(valve) or (old self).last_defense(network, closed).has(valve)
  }

  @claims.add_all(@last_defense(network, closed).intersection(valves))
}
