// Whether the protected buildings have water, and whether a plan or a repair would change that.
part of ledger

// Returns the names of the protected buildings that are dry, in order.
pub fn Ledger.dry_protected(self, network: Network) -> List<Text> {
  claim result.is_sorted() and result.is_empty() == @spares_protected(network)

  dry = network.dry_buildings(@closed_valves())
  dry.filter(it => it.is_protected).map(it => it.name).sorted()
}

pub spec fn Ledger.spares_protected(self, network: Network) -> Bool {
  every building in network.buildings {
    if building.is_protected { not network.is_dry(building, @closed_valves()) }
  }
}

// Fails if a protected building is dry in `next`, which has the job's plan, and says so if one was
// dry already. That takes another search, so it's only asked of a plan that's refused.
fn Ledger.check_plan(self, next: Ledger, network: Network, name: Str, own: Set<Text>) {
  proved require @holds_within(next) and identical(@stuck_shut, next.stuck_shut)
  claim succeeds == next.spares_protected(network)
  claim if succeeds {
    @dry_protected(network).is_empty()
  } else {
    next.would_endanger(network, Set())
  }

  spec was = @closed_valves()
  spec now = next.closed_valves()
  proof network.closing_adds_no_water(was, now)
  next.check_protected(network, name, own) catch reason {
    if @dry_protected(network).first() is some(building) { fail Refusal.already_dry(building) }
    fail reason
  }
}

// Fails if the jobs together leave a protected building dry, and names the others that have a part
// in it, unless the job that's asking would do it with just its `own` valves. Those leave out any
// that it's taking over.
fn Ledger.check_protected(self, network: Network, asking: Str, own: Set<Text>) {
  claim succeeds == @spares_protected(network)
  claim if fails { @would_endanger(network, Set()) }

  closed = @closed_valves()
  dry = network.dry_buildings(closed)
  building = dry.first_where(it => it.is_protected) else return
  feeds = Set.of(building.feeds)
  if network.isolates(own.union(@stuck_shut), feeds) { fail Refusal.cuts_off(building.name, []) }

  around = network.valves_around(network.spread(feeds, closed)).difference(@stuck_shut)
  others = @names_where((other, job) => other != asking and job.held().has_any(around))
  fail Refusal.cuts_off(building.name, others)
}

// Whether closing these valves, as well as the jobs' own and those that are stuck shut, could leave
// a protected building dry.
pub spec fn Ledger.would_endanger(self, network: Network, valves: Set<Text>) -> Bool {
  any closed: Set<Text> {
    (every valve in closed {
      valves.has(valve) or @stuck_shut.has(valve) or any _, job in @jobs { job.held().has(valve) }
    })
      and any building in network.buildings {
        building.is_protected and network.is_dry(building, closed)
      }
  }
}

// Whether no job holds the valve, and opening it alone would give a dry protected building water.
pub fn Ledger.withholds_from_protected(self, network: Network, valve: Text) -> Bool {
  claim result
    == (not @held_valves().has(valve) and any building in network.buildings {
      building.is_protected
        and network.is_dry(building, @closed_valves())
        and not network.is_dry(building, @closed_valves().difference(Set.of([valve])))
    })

  if @held_valves().has(valve) { return false }
  closed = @closed_valves()
  supplied = network.spread(network.sources, closed.difference(Set.of([valve])))
  network.dry_buildings(closed).any(it => it.is_protected and it.is_fed_by(supplied))
}
