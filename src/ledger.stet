// The open jobs and their claims on valves, with the rules for changing them.
import ./names { Name }
import ./network { Network }

pub data Job {
  crew: Name,
  pipes: Set<Text>,
  claims: Set<Text>,  // every valve that the job has taken on
}

pub type Ledger { pub readonly jobs: Map<Text, Job> = Map() }

pub type Refusal =
  | unknown_pipe(Text)
  | other_crew(job: Text, crew: Text)
  | other_pipes(job: Text, pipes: Set<Text>)
  | no_enclosure
  | cuts_off(building: Text, other_jobs: List<Text>)

pub fn Ledger.new() -> Ledger { Ledger {} }

// Returns the valves that may be closed for any job.
pub fn Ledger.closed_valves(self) -> Set<Text> {
  claim every valve: Text {
    result.has(valve) == any _, job in @jobs { job.claims.has(valve) }
  }

  var closed = Set<Text>()
  for _, job in @jobs { closed.add_all(job.claims) }
  closed
}

// Approves a job, and claims the valves around its pipes. Returns those valves. Planning a job
// again is safe, and is how a crew gets its list after a crash.
pub fn Ledger.plan(
  edit self,
  network: Network,
  name: Name,
  crew: Name,
  pipes: Set<Text>,
) -> Set<Text> {
  claim if fails { identical(self, old self) }
  claim if succeeds { network.are_cut_off(pipes, result) }
  claim if succeeds { @jobs.get(name) is some(job) and job.claims.has_all(result) }
  claim if succeeds {
    every building in network.buildings {
      if building.is_protected { not network.is_dry(building, @closed_valves()) }
    }
  }

  for pipe in pipes {
    if not network.has_pipe(pipe) { fail Refusal.unknown_pipe(pipe) }
  }

  var claims = Set<Text>()
  if @jobs.get(name) is some(earlier) {
    if earlier.crew != crew { fail Refusal.other_crew(name, earlier.crew) }
    if earlier.pipes != pipes { fail Refusal.other_pipes(name, earlier.pipes) }
    claims = earlier.claims
  }

  if not network.isolates(network.valves, pipes) { fail Refusal.no_enclosure }
  isolation = network.boundary(pipes, network.valves)
  claims.add_all(isolation)

  var next = copy self
  next.jobs[name] = Job { crew, pipes, claims }
  next.check_protected(network, name)
  self = next
  isolation
}

// Fails if the jobs together leave a protected building dry, and names those other than `name` that
// have a part in it.
pub fn Ledger.check_protected(self, network: Network, name: Str) {
  claim fails == any building in network.buildings {
    building.is_protected and network.is_dry(building, @closed_valves())
  }

  closed = @closed_valves()
  dry = network.dry_buildings(closed)
  building = dry.first_where(it => it.is_protected) else return
  around = network.valves_around(network.spread(Set.of(building.feeds), closed))
  others = @names_where((other, job) => other != name and job.claims.has_any(around))
  fail Refusal.cuts_off(building.name, others)
}

pub fn Ledger.names_where(self, is_wanted: fn(Str, Job) -> Bool) -> List<Text> {
  var found = List<Text>()
  for name, job in @jobs {
    if is_wanted(name, job) { found.push(name) }
  }

  found
}
