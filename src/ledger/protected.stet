// Whether the protected buildings have water, and whether a plan or a repair would change that.
part of ledger

// Returns the names of the protected buildings that are dry, in order.
pub fn Ledger.dry_protected(self, network: Network) -> List<Text> {
  claim result.is_sorted() and result.is_empty() == @spares_protected(network)

  dry = network.dry_buildings(@closed_valves())
  dry.filter(it => it.is_protected).map(it => it.name).sorted()
}

pub spec fn Ledger.spares_protected(self, network: Network) -> Bool {
  every building in network.buildings {
    if building.is_protected { not network.is_dry(building, @closed_valves()) }
  }
}

// Fails if a protected building is dry in `next`, which has the plan of the job that's asking. That
// job's `own` valves leave out any that it's taking over.
fn Ledger.check_spares_protected(
  self,
  next: Ledger,
  network: Network,
  asking: Str,
  own: Set<Text>,
) {
  proved require @holds_within(next) and identical(@stuck_shut, next.stuck_shut)
  claim succeeds == next.spares_protected(network)
  claim if succeeds {
    @dry_protected(network).is_empty()
  } else {
    next.would_endanger(network, Set())
  }

  closed = next.closed_valves()
  spec was = @closed_valves()
  proof network.closing_adds_no_water(was, closed)
  dry = network.dry_buildings(closed)
  building = dry.first_where(it => it.is_protected) else return

  // This takes another search, so it's only asked of a plan that's refused.
  if @dry_protected(network).first() is some(first) { fail Refusal.already_dry(first) }
  fail Refusal.cuts_off(building.name, next.others_cutting_off(network, building, asking, own))
}

// Returns the other jobs that have a part in a building's being dry. There are none if the job
// that's asking would do it with just its `own` valves, and those that are stuck shut.
fn Ledger.others_cutting_off(
  self,
  network: Network,
  building: Building,
  asking: Str,
  own: Set<Text>,
) -> List<Text> {
  feeds = Set.of(building.feeds)
  if network.isolates(own.union(@stuck_shut), feeds) { return [] }

  around = network.valves_around(network.spread(feeds, @closed_valves())).difference(@stuck_shut)
  @names_where((other, job) => other != asking and job.held().has_any(around))
}

// Whether closing these valves, as well as the jobs' own and those that are stuck shut, could leave
// a protected building dry.
pub spec fn Ledger.would_endanger(self, network: Network, valves: Set<Text>) -> Bool {
  any closed: Set<Text> {
    (every valve in closed {
      valves.has(valve) or @stuck_shut.has(valve) or any _, job in @jobs { job.held().has(valve) }
    })
      and any building in network.buildings {
        building.is_protected and network.is_dry(building, closed)
      }
  }
}

// Whether no job holds the valve, and opening it alone would give a dry protected building water.
pub fn Ledger.withholds_from_protected(self, network: Network, valve: Text) -> Bool {
  claim result
    == (not @held_valves().has(valve) and any building in network.buildings {
      building.is_protected
        and network.is_dry(building, @closed_valves())
        and not network.is_dry(building, @closed_valves().difference(Set.of([valve])))
    })

  if @held_valves().has(valve) { return false }
  closed = @closed_valves()
  supplied = network.spread(network.sources, closed.difference(Set.of([valve])))
  network.dry_buildings(closed).any(it => it.is_protected and it.is_fed_by(supplied))
}
