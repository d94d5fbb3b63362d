// Approving a job, and claiming the valves around its pipes.
part of ledger

// Approves a job, and claims the valves around its pipes. Returns those valves. Planning a job
// again is safe, and is how a crew gets its list after a crash, or goes back to work after
// finishing.
pub fn Ledger.plan(
  edit self,
  network: Network,
  name: Name,
  crew: Name,
  pipes: Set<Text>,
) -> Set<Text> {
  claim if fails { identical(self, old self) } else { @keeps_others(old self, name) }
  claim if succeeds {
    network.are_cut_off(pipes, result) and not result.has_any(@broken)
  }

  claim if succeeds {
    @jobs.get(name) is some(job)
      and job.crew == crew
      and job.pipes == pipes
      and job.stage == :working(result)
  }

  claim if succeeds { @spares_protected(network) }

  // No plan is approved while a protected building is dry.
  claim if succeeds { (old self).dry_protected(network).is_empty() }
  claim if succeeds and (old @jobs).get(name) is some(earlier) {
    @jobs[name].claims.has_all(earlier.last_defense(network, (old self).closed_valves()))
  }

  // Even before its crew closes the new valves, the job is as safe behind its claims as it was.
  claim if succeeds and (old @jobs).get(name) is some(earlier) {
    earlier.is_defended_by(network, (old self).closed_valves(), @jobs[name].claims)
  }

  // No valve comes to be held unless the crew is told to close it, or it's stuck shut.
  claim if succeeds {
    every _, job in @jobs { (old self).closes_all_but(job.held(), result) }
  }

  claim if succeeds {
    every valve in result {
      not @is_recorded_left_closed(valve) or any _, job in old @jobs { job.held().has(valve) }
    }
  }

  // A job on pipes of the map, new or planned again, is refused only for one of three reasons.
  claim if fails
      and @is_free_for(name, crew, pipes)
      and every pipe in pipes { network.has_pipe(pipe) } {
    usable = network.valves.difference(@broken)
    not network.are_cut_off(pipes, usable)
      or (network.enclosure(pipes, usable) is some(nearest)
        and (@is_other_opening(name, nearest) or @would_endanger(network, nearest)))
  }

  check_pipes(network, pipes)
  @check_same_job(name, crew, pipes)
  @check_same_booking(name, crew, pipes)
  isolation = @isolation_for(network, pipes)
  @check_not_opening(name, isolation)

  // A job that had finished doesn't take back the valves that it left for others to open.
  own = (@jobs.get(name)?.held() else Set<Text>()).union(isolation)
  taken_over = @taken_over_by_new_plan(network, name)
  claims = own.union(taken_over)
  proof if @jobs.get(name) is some(earlier) {
    earlier.more_defends(network, @closed_valves(), taken_over, claims)
  }

  prove @closes_all_but(claims, isolation)

  var next = copy self
  next.record_left_closed_for_plan(name, isolation)
  next.jobs[name] = Job { crew, pipes, claims, stage: :working(isolation) }
  prove every _, job in next.jobs { @closes_all_but(job.held(), isolation) }
  proof @endangers_by(next, network, isolation)
  @check_spares_protected(next, network, name, own)
  proof @left_closed_stays(next, name)
  self = next
  isolation
}

// Returns the valves that a crew would be told to close for these pipes.
fn Ledger.isolation_for(self, network: Network, pipes: Set<Text>) -> Set<Text> {
  network.enclosure(pipes, @working_valves(network)) else fail Refusal.no_enclosure
}

fn Ledger.check_same_booking(self, name: Str, crew: Str, pipes: Set<Text>) {
  booking = @bookings.get(name) else return
  if booking.crew != crew { fail Refusal.other_crew(name, booking.crew) }
  if booking.pipes != pipes { fail Refusal.booked_on_other_pipes(name, booking.pipes) }
}

// Fails if a job other than `name` is opening one of these valves.
fn Ledger.check_not_opening(self, name: Str, valves: Set<Text>) {
  claim succeeds == every other, job in @jobs {
    other == name or every valve in valves { not job.is_opening(valve) }
  }

  for other, job in @jobs {
    if other != name and valves.keys().first_where(it => job.is_opening(it)) is some(valve) {
      fail Refusal.being_opened(valve, other)
    }
  }
}

// Whether the name is unused, or is that of this very job, open or booked.
pub spec fn Ledger.is_free_for(self, name: Str, crew: Str, pipes: Set<Text>) -> Bool {
  (not @jobs.has(name) or (@jobs[name].crew == crew and @jobs[name].pipes == pipes))
    and (not @bookings.has(name)
      or (@bookings[name].crew == crew and @bookings[name].pipes == pipes))
}

pub spec fn Ledger.is_other_opening(self, name: Str, valves: Set<Text>) -> Bool {
  any other, job in @jobs {
    other != name and any valve in valves { job.is_opening(valve) }
  }
}
