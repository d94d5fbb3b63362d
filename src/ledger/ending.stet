// Ending a job, either by `finish` and then `sign_off`, or by `cancel`.
part of ledger

// Ends a job's work, and returns the valves that its crew should open. They stay reserved until the
// sign-off, so that no other crew starts to rely on one. It's safe to call this again.
pub fn Ledger.finish(edit self, network: Network, name: Str, crew: Str) -> Set<Text> {
  claim succeeds == ((old @jobs).get(name) is some(job) and job.crew == crew)
  claim @keeps_others(old self, name)
  claim if succeeds {
    every valve in result { not @is_relied_on(valve) }
  }

  // Opening them lets no water into a job's pipes, whoever's valves were keeping it out.
  claim if succeeds {
    every other, job in old @jobs {
      other == name or job.is_spared_by(network, (old self).closed_valves(), result)
    }
  }

  claim if succeeds {
    @jobs.get(name) is some(job) and every valve in result { job.is_opening(valve) }
  }

  // No valve is forgotten.
  claim if succeeds {
    (old @jobs).get(name) is some(job)
      and every valve in job.held() { result.has(valve) or @is_relied_on(valve) }
  }

  // Nor is one that another crew was told to leave for this job.
  claim if succeeds {
    every other, job in old @jobs {
      other != name or every valve in (old self).recalled_for(network, job) {
        result.has(valve) or @is_relied_on(valve)
      }
    }
  }

  // Nor can a cancel forget one that this crew leaves closed.
  claim if succeeds {
    (old @jobs).get(name) is some(job) and every valve in job.held() {
      @jobs[name].is_opening(valve) or @is_recorded_left_closed(valve)
    }
  }

  spec was = self
  _ = @job_of(name, crew)
  held = @take_over_from_finishing(network, name)
  spec handed = self
  @stop_work(name)

  listed = held.filter(valve => not @is_relied_on(valve))
  prove every valve in held { listed.has(valve) or @is_relied_on(valve) }
  proof was.list_spares_others(handed, self, network, name, was.closed_valves(), held, listed)
  listed
}

// Reserves the job's valves for opening, apart from those that another job relies on.
fn Ledger.stop_work(edit self, name: Str) {
  require @jobs.has(name)
  claim @keeps_others(old self, name) and @jobs.has(name)
  claim every valve in (old @jobs)[name].held() {
    @jobs[name].is_opening(valve) or @is_relied_on(valve)
  }

  claim every valve in (old @jobs)[name].held() {
    @jobs[name].is_opening(valve) or @is_recorded_left_closed(valve)
  }

  if @jobs[name].stage is :reopening(_) { return }
  to_open = @jobs[name].claims.filter(valve => {
    not @jobs.any((other, job) => other != name and job.relies_on(valve))
  })

  @record_left_closed(@jobs[name].claims.difference(to_open))
  @jobs[name].stage = :reopening(to_open)
}

// Ends a job and any booking for it, once its crew has opened the valves on its list. Returns the
// claims that it had.
pub fn Ledger.sign_off(edit self, network: Network, name: Str, crew: Str) -> ignorable Set<Text> {
  claim succeeds
    == ((old @jobs).get(name) is some(job) and job.crew == crew and job.stage is :reopening(_))
  claim if succeeds { not @jobs.has(name) } else { identical(self, old self) }
  claim if succeeds { (old @jobs).get(name) is some(job) and result == job.claims }
  claim if succeeds {
    not @bookings.has(name) and @keeps_other_bookings(old self, name)
  }

  claim @keeps_others(old self, name)
  claim if succeeds {
    every other, job in old @jobs {
      other == name or @jobs[other].claims.has_all((old self).recalled_for(network, job))
    }
  }

  claim if succeeds {
    (old @jobs).get(name) is some(job)
      and every valve in job.held() { @is_recorded_left_closed(valve) }
  }

  ended = @job_of(name, crew)
  if ended.stage is :working(_) { fail Refusal.not_finished(name) }
  @end_job(network, name)

  // Each valve on its list is now open, or was left closed because a warning took it back.
  @record_left_closed(ended.held())
  ended.claims
}

// Ends a job and any booking for it, on its crew's word that it has turned no valve. Returns the
// claims that it had. An exposed job takes over none of them, since they keep no water out.
pub fn Ledger.cancel(edit self, network: Network, name: Str, crew: Str) -> ignorable Set<Text> {
  claim if succeeds {
    (old @jobs).get(name) is some(job)
      and job.crew == crew
      and job.stage is :working(_)
      and result == job.claims
  }

  claim if succeeds { not @jobs.has(name) } else { identical(self, old self) }
  claim if succeeds {
    not @bookings.has(name) and @keeps_other_bookings(old self, name)
  }

  claim @keeps_others(old self, name)
  claim if succeeds {
    every other, job in old @jobs {
      if (old self).recalled_for(network, job) returns needed {
        other == name or @jobs[other].claims.has_all(needed)
      }
    }
  }

  // No valve is forgotten: one that may have been left closed is still with a job at work.
  claim if succeeds and (old @jobs).get(name) is some(job) {
    every valve in job.claims.union((old self).recalled_for(network, job)) {
      not (old self).may_be_left_closed(valve) or @is_relied_on(valve)
    }
  }

  // That's the only reason to refuse a crew its own job, before it has finished.
  claim if fails
      and @jobs.get(name) is some(job)
      and job.crew == crew
      and job.stage is :working(_) {
    @would_strand(name, job.claims.union(@recalled_for(network, job)))
  }

  ended = @job_of(name, crew)
  if ended.stage is :reopening(_) { fail Refusal.already_finished(name) }
  valves = ended.claims.union(@recalled_for(network, ended))
  @check_none_stranded(name, valves)

  spec was = self
  @end_job(network, name)
  @forget_unheld_valves()
  proof was.others_keep_them(self, name, valves)
  ended.claims
}

// Removes a job and any booking for it, once exposed jobs have taken over what's recalled for them.
fn Ledger.end_job(edit self, network: Network, name: Str) {
  claim not @jobs.has(name) and @keeps_others(old self, name)
  claim not @bookings.has(name) and @keeps_other_bookings(old self, name)
  claim every other, job in old @jobs {
    other == name or @jobs[other].claims.has_all((old self).recalled_for(network, job))
  }

  @take_over_recalled(network)
  @jobs.retain((other, _) => other != name)
  @bookings.retain((other, _) => other != name)
}
