// The commands that change the ledger. Each applies one rule, and words its answer.
import ./forecast { Booking }
import ./ledger { Ledger }
import ./names { Name }
import ./network { Network }
import ./report
import ./site { Reply }
import ./times { Period }

pub fn plan(network: Network, edit ledger: Ledger, job: Name, crew: Name, pipes: [Name]) -> Reply {
  claim if succeeds {
    ledger.jobs.get(job) is some(now) and result.valves.has_all(now.claims)
  }

  // No list that this plan takes a valve back from can still be on its way to a crew.
  claim if succeeds {
    every _, open in ledger.jobs {
      if ledger.recalled_for(network, open) returns needed { result.valves.has_all(needed) }
    }
  }

  isolation = ledger.plan(network, job, crew, pipe_set(pipes))
  var text = report.approval(network, ledger, job, isolation)

  // With more valves closed, an exposed job may come to need one that's already on a list to open.
  recalled = ledger.recalled_valves(network)
  if not recalled.is_empty() { text.add(report.exposure_warnings(network, ledger)) }
  Reply { text, valves: ledger.jobs[job].claims.union(recalled) }
}

pub fn finish(network: Network, edit ledger: Ledger, job: Name, crew: Name) -> Reply {
  claim if succeeds {
    ledger.jobs.get(job) is some(now) and result.valves.has_all(now.claims)
  }

  to_open = ledger.finish(network, job, crew)
  Reply { text: report.opening_list(ledger, job, to_open), valves: ledger.jobs[job].claims }
}

pub fn sign_off(network: Network, edit ledger: Ledger, job: Name, crew: Name) -> Reply {
  claim if succeeds {
    (old ledger).jobs.get(job) is some(was) and result.valves.has_all(was.claims)
  }

  valves = ledger.sign_off(network, job, crew)
  Reply { text: report.sign_off(network, ledger, job), valves }
}

pub fn cancel(network: Network, edit ledger: Ledger, job: Name, crew: Name) -> Reply {
  claim if succeeds {
    (old ledger).jobs.get(job) is some(was) and result.valves.has_all(was.claims)
  }

  valves = ledger.cancel(network, job, crew)
  Reply { text: report.cancellation(network, ledger, job), valves }
}

// A booking locks no valve, so it can't hold up a plan while it's printed.
pub fn book(
  network: Network,
  edit ledger: Ledger,
  job: Name,
  crew: Name,
  pipes: [Name],
  period: Period,
) -> Reply {
  ledger.book(network, job, Booking { crew, pipes: pipe_set(pipes), period })
  Reply { text: report.booking(network, ledger, job), valves: Set() }
}

pub fn unbook(edit ledger: Ledger, job: Name, crew: Name) -> Reply {
  ledger.unbook(job, crew)
  Reply { text: report.unbooking(job), valves: Set() }
}

fn pipe_set(pipes: [Name]) -> Set<Text> { Set.of(pipes.map(pipe => Text(pipe))) }

pub fn mark_broken(
  network: Network,
  edit ledger: Ledger,
  valve: Name,
  is_shut: Bool = false,
) -> Reply {
  claim if succeeds {
    result.valves.has(valve) and covers_every_job(result, network, ledger)
  }

  // If the reply says to keep the valve closed, no cancel can forget it.
  claim if succeeds and ledger.is_relied_on(valve) { ledger.may_be_left_closed(valve) }

  if is_shut { ledger.mark_stuck_shut(network, valve) } else { ledger.mark_broken(network, valve) }
  condition_reply(network, ledger, valve)
}

pub fn mark_repaired(network: Network, edit ledger: Ledger, valve: Name) -> Reply {
  claim if succeeds {
    result.valves.has(valve) and covers_every_job(result, network, ledger)
  }

  // If the reply says to keep the valve closed, no cancel can forget it.
  claim if succeeds and ledger.is_relied_on(valve) { ledger.may_be_left_closed(valve) }

  ledger.mark_repaired(network, valve)
  condition_reply(network, ledger, valve)
}

// Whether a reply locks each valve that could flood a job by being opened, apart from the job's own
// isolation. So no list that has one can still be on its way to a crew when the warning is given.
pub spec fn covers_every_job(reply: Reply, network: Network, ledger: Ledger) -> Bool {
  every _, job in ledger.jobs {
    job.is_defended_by(network, ledger.closed_valves(), reply.valves)
  }
}

fn condition_reply(network: Network, ledger: Ledger, valve: Text) -> Reply {
  claim result.valves.has(valve) and covers_every_job(result, network, ledger)

  closed = ledger.closed_valves()
  var valves = Set.of([valve])
  for _, job in ledger.jobs {
    invariant valves.has(valve) and every name, done in ledger.jobs {
      _rest.has(name) or done.is_defended_by(network, closed, valves)
    }

    valves.add_all(job.last_defense(network, closed))
  }

  Reply { text: report.valve_condition(network, ledger, valve), valves }
}
