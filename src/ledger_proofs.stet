// Lemmas about the ledger.
part of ledger

// Whether a job that was exposed now has all that it needs of these valves.
spec fn Job.has_taken_over(
  self,
  was: Job,
  network: Network,
  shut: Set<Text>,
  valves: Set<Text>,
) -> Bool {
  @carries_on(was)
    and (every valve in @claims { was.claims.has(valve) or shut.has(valve) })
    and (not was.needs_defense(network, shut) or any defense: Set<Text> {
      network.are_cut_off(was.pipes, defense) and every valve in defense {
        shut.has(valve) and (@claims.has(valve) or not valves.has(valve))
      }
    })
}

spec fn Job.needs_defense(self, network: Network, shut: Set<Text>) -> Bool {
  @stage is :working(isolation)
    and not network.are_cut_off(@pipes, isolation)
    and network.are_cut_off(@pipes, shut)
}

// After the hand-over, a job stays dry if none of its own valves is opened.
proof fn Job.is_spared(
  self,
  was: Job,
  network: Network,
  shut: Set<Text>,
  held: Set<Text>,
  listed: Set<Text>,
) {
  require @has_taken_over(was, network, shut, held)
  require was.stage is :working(isolation)
    and shut.has_all(isolation)
    and was.claims.has_all(isolation)
  require every valve in listed { held.has(valve) and not @claims.has(valve) }
  claim network.stays_cut_off(was.pipes, shut, listed)
}

proof fn Ledger.list_spares_others(
  self,
  handed: Ledger,
  finished: Ledger,
  network: Network,
  name: Str,
  shut: Set<Text>,
  held: Set<Text>,
  listed: Set<Text>,
) {
  require every _, job in @jobs {
    every valve in job.held() { shut.has(valve) or @broken.has(valve) }
  }

  require every other, job in @jobs {
    handed.jobs.get(other) is some(now) and now.has_taken_over(job, network, shut, held)
  }

  require finished.keeps_others(handed, name)
  require every valve in listed { held.has(valve) and not finished.is_relied_on(valve) }
  claim every other, job in @jobs {
    if other != name and job.stage is :working(_) { network.stays_cut_off(job.pipes, shut, listed) }
  } by {
    prove handed.jobs[other].has_taken_over(job, network, shut, held)
    prove finished.jobs[other].carries_on(handed.jobs[other])
    prove every valve in listed { not finished.jobs[other].relies_on(valve) }
    prove every valve in listed { not handed.jobs[other].claims.has(valve) }
    handed.jobs[other].is_spared(job, network, shut, held, listed)
  }
}

proof fn Ledger.closes_no_more(self, middle: Ledger, end: Ledger) {
  require middle.closes_within(self), end.closes_within(middle)
  claim end.closes_within(self)
}
