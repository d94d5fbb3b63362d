// Lemmas about the ledger.
part of ledger

proof fn Ledger.list_spares_others(
  self,
  handed: Ledger,
  finished: Ledger,
  network: Network,
  name: Str,
  closed: Set<Text>,
  held: Set<Text>,
  listed: Set<Text>,
) {
  require every other, job in @jobs {
    handed.jobs.get(other) is some(now) and now.has_taken_over(job, network, closed, held)
  }

  require finished.keeps_others(handed, name)
  require every valve in listed { held.has(valve) and not finished.is_relied_on(valve) }
  claim every other, job in @jobs { other == name or job.is_spared_by(network, closed, listed) }

  prove every other, job in @jobs {
    if other != name and job.stage is :working(_) { job.is_spared_by(network, closed, listed) }
  } by {
    prove finished.jobs[other].carries_on(handed.jobs[other])
    prove every valve in listed { not finished.jobs[other].relies_on(valve) }
  }
}

proof fn Ledger.endangers_by(self, next: Ledger, network: Network, valves: Set<Text>) {
  require identical(@stuck_shut, next.stuck_shut)
  require every _, job in next.jobs { @closes_all_but(job.held(), valves) }
  claim if next.would_endanger(network, Set()) { @would_endanger(network, valves) }
}

proof fn Ledger.others_keep_them(self, next: Ledger, name: Str, valves: Set<Text>) {
  require next.keeps_others(self, name) and not @would_strand(name, valves)
  claim every valve in valves { not @may_be_left_closed(valve) or next.is_relied_on(valve) }
}

proof fn Ledger.left_closed_stays(self, next: Ledger, name: Str) {
  require next.keeps_others(self, name) and identical(@broken, next.broken)
  require every _, job in @jobs {
    every valve in job.held() {
      if @is_recorded_left_closed(valve) { next.is_recorded_left_closed(valve) }
    }
  }

  require every valve: Text {
    if @jobs.get(name) is some(job) and job.is_opening(valve) {
      next.is_recorded_left_closed(valve)
    }
  }

  claim every _, job in @jobs {
    every valve in job.held() {
      if @may_be_left_closed(valve) { next.may_be_left_closed(valve) }
    }
  }
}

proof fn Job.more_defends(
  self,
  network: Network,
  closed: Set<Text>,
  kept: Set<Text>,
  more: Set<Text>,
) {
  require @is_defended_by(network, closed, kept) and more.has_all(kept)
  claim @is_defended_by(network, closed, more)
}
