// The commands that change the ledger. Each applies one rule, and words its answer.
import ./ledger { Ledger }
import ./names { Name }
import ./network { Network }
import ./report
import ./site { Reply }

pub fn plan(network: Network, edit ledger: Ledger, job: Name, crew: Name, pipes: [Name]) -> Reply {
  isolation = ledger.plan(network, job, crew, Set.of(pipes.map(pipe => Text(pipe))))
  Reply { text: report.approval(network, ledger, job, isolation), valves: ledger.jobs[job].claims }
}

pub fn finish(network: Network, edit ledger: Ledger, job: Name, crew: Name) -> Reply {
  to_open = ledger.finish(network, job, crew)
  Reply { text: report.opening_list(ledger, job, to_open), valves: ledger.jobs[job].claims }
}

pub fn sign_off(network: Network, edit ledger: Ledger, job: Name, crew: Name) -> Reply {
  valves = ledger.sign_off(network, job, crew)
  Reply { text: report.sign_off(network, ledger, job), valves }
}

pub fn mark_broken(network: Network, edit ledger: Ledger, valve: Name) -> Reply {
  ledger.mark_broken(network, valve)
  condition_reply(network, ledger, valve)
}

pub fn mark_repaired(network: Network, edit ledger: Ledger, valve: Name) -> Reply {
  ledger.mark_repaired(network, valve)
  condition_reply(network, ledger, valve)
}

fn condition_reply(network: Network, ledger: Ledger, valve: Text) -> Reply {
  closed = ledger.closed_valves()
  var valves = Set.of([valve])
  for _, job in ledger.jobs { valves.add_all(job.last_defense(network, closed)) }
  Reply { text: report.valve_condition(network, ledger, valve), valves }
}
