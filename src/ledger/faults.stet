// Reports that a valve is broken, stuck shut or repaired.
part of ledger

// The valve stops isolating any job, even after a repair, until that job's crew is told to close it
// again.
pub fn Ledger.mark_broken(edit self, network: Network, valve: Str) {
  claim succeeds == network.valves.has(valve)
  claim if fails { identical(self, old self) }
  claim if succeeds {
    every other: Text {
      @broken.has(other) == (other == valve or (old @broken).has(other))
    }
  }

  // Every crew at work stays at work, behind the rest of its valves.
  claim every name, job in old @jobs {
    if job.stage is :working(was) {
      @jobs.get(name) is some(now)
        and now.stage is :working(isolation)
        and every other in was { other == valve or isolation.has(other) }
    }
  }

  if not network.valves.has(valve) { fail Refusal.unknown_valve(valve) }
  for _, edit job in @jobs { job.distrust(valve) }
  @broken.add(valve)  // It counts as left closed while it's broken, so that needs no record yet.
}

fn Job.distrust(edit self, valve: Str) {
  claim identical(self, Job { ..old self, stage: @stage })
  claim match old @stage {
    :working(was) => {
      @stage is :working(now)
        and every other: Text { now.has(other) == (was.has(other) and other != valve) }
    }
    :reopening(_) => identical(@stage, old @stage)
  }

  if edit @stage is :working(isolation) { isolation.retain(it => it != valve) }
}

// Records a valve as broken, and as one that no water passes.
pub fn Ledger.mark_stuck_shut(edit self, network: Network, valve: Str) {
  claim succeeds == network.valves.has(valve)
  claim if fails { identical(self, old self) }
  claim if succeeds {
    every other: Text {
      @stuck_shut.has(other) == (other == valve or (old @stuck_shut).has(other))
        and @broken.has(other) == (other == valve or (old @broken).has(other))
    }
  }

  @mark_broken(network, valve)
  @stuck_shut.add(valve)
}

// A valve that was stuck shut passes to each exposed job that needed it, unless no job holds it and
// a protected building needs it open.
pub fn Ledger.mark_repaired(edit self, network: Network, valve: Str) {
  claim succeeds == (network.valves.has(valve) or (old @broken).has(valve))
  claim every other: Text {
    @broken.has(other) == (other != valve and (old @broken).has(other))
  }

  claim if fails {
    identical(self, old self)
  } else {
    every other: Text {
      @stuck_shut.has(other) == (other != valve and (old @stuck_shut).has(other))
    }
  }

  // Only this valve can stop counting as closed, and none comes to.
  claim (old self).closed_valves().has_all(@closed_valves())
  claim every other in (old self).closed_valves() { other == valve or @closed_valves().has(other) }

  // If it does, it can be opened without flooding a job, unless a protected building needs it.
  claim if (old self).closed_valves().has(valve)
      and not @closed_valves().has(valve)
      and not (old self).withholds_from_protected(network, valve) {
    every _, job in old @jobs {
      job.is_spared_by(network, (old self).closed_valves(), Set.of([Text(valve)]))
    }
  }

  // Each job that needed a stuck valve gains it, and that's all. So one that it exposed is still
  // warned, and still takes over its neighbors' valves.
  claim if succeeds {
    if (old @stuck_shut).has(valve) and not (old self).withholds_from_protected(network, valve) {
      (every name, _ in @jobs { (old @jobs).has(name) }) and every name, job in old @jobs {
        if job.last_defense(network, (old self).closed_valves()) returns needed {
          @jobs[name].gains_just(job, needed, Set.of([Text(valve)]))
        }
      }
    } else {
      identical(@jobs, old @jobs)
    }
  }

  if not network.valves.has(valve) and not @broken.has(valve) { fail Refusal.unknown_valve(valve) }
  spec was = self
  @take_over_repaired(network, valve)

  // If a job needs it, the reply says to keep it closed, and being broken will no longer show that.
  @record_left_closed(Set.of([Text(valve)]))
  @stuck_shut.retain(it => it != valve)
  @broken.retain(it => it != valve)
  prove was.holds_within(self)
}
