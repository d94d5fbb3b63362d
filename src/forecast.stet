// Work that's booked ahead, and when it will leave each building dry.
import ./names { Name }
import ./network { Building, Network, Unsettled }
import ./times { Period, Time, Timeline, all_time }

part forecast_proofs

pub data Booking { crew: Name, pipes: Set<Text>, period: Period }

pub data Shutoff { valves: Set<Text>, period: Period }

// The valves that are closed at each moment. The shutoffs go by the names of their jobs.
pub data Forecast { stuck_shut: Set<Text>, shutoffs: Map<Text, Shutoff> }

pub spec fn Forecast.closes(self, valve: Text, moment: Time) -> Bool {
  @stuck_shut.has(valve)
    or any _, shutoff in @shutoffs { shutoff.period.covers(moment) and shutoff.valves.has(valve) }
}

// Closing a valve never brings water, so this is whether it's dry with all of those valves closed.
pub spec fn Forecast.has_dry(self, network: Network, building: Building, moment: Time) -> Bool {
  any closed: Set<Text> {
    (every valve in closed { @closes(valve, moment) }) and network.is_dry(building, closed)
  }
}

// Whether the job has a shutoff, and no protected building is dry at any moment of it.
pub spec fn Forecast.allows(self, network: Network, job: Str) -> Bool {
  @shutoffs.get(job) is some(shutoff) and @spares_protected(network, shutoff.period)
}

pub spec fn Forecast.spares_protected(self, network: Network, period: Period) -> Bool {
  every building in network.buildings {
    every moment: Time {
      if building.is_protected and period.covers(moment) { not @has_dry(network, building, moment) }
    }
  }
}

// Returns when each of these buildings is dry during the period.
pub fn Forecast.outages(self, network: Network, buildings: [Building], period: Period) -> Outages {
  claim every building: Building {
    every moment: Time {
      result.has(building, moment)
        == (buildings.has(building)
          and period.covers(moment)
          and @has_dry(network, building, moment))
    }
  }

  var found = Outages {}
  @find_outages(network, network.unsettled(buildings), period, edit found)
  found
}

// Settles what it can for the whole period, and then looks at the rest in each half of it.
fn Forecast.find_outages(
  self,
  network: Network,
  area: Unsettled,
  period: Period,
  edit found: Outages,
) {
  proved require @is_settled_around(network, area, period)
  claim every building: Building {
    every moment: Time {
      found.has(building, moment)
        == ((old found).has(building, moment)
          or (area.buildings.has(building)
            and period.covers(moment)
            and @has_dry(network, building, moment)))
    }
  }

  (throughout, at_times) = @closed_during(period)
  (dry, rest) = network.narrow(area, throughout, at_times)
  proof @dryness_is_between(network, period, throughout, at_times)
  found.add(dry, period)
  if rest.buildings.is_empty() { return }

  middle = @middle_change(period) else panic("a building can only change when a valve does")
  (early, late) = (Period { from: period.from, to: middle }, Period { from: middle, to: period.to })
  proof @part_is_settled(network, rest, period, throughout, at_times, early)
  proof @part_is_settled(network, rest, period, throughout, at_times, late)
  @find_outages(network, rest, early, edit found)
  @find_outages(network, rest, late, edit found)
}

// Returns valves that are closed for the whole period, and all that are closed for any of it.
fn Forecast.closed_during(self, period: Period) -> (Set<Text>, Set<Text>) {
  claim every valve: Text { result.0.has(valve) == @closes_throughout(valve, period) }
  claim every valve: Text { result.1.has(valve) == @closes_at_times(valve, period) }

  var throughout = copy @stuck_shut, at_times = copy @stuck_shut
  for _, shutoff in @shutoffs {
    if shutoff.period.includes(period) { throughout.add_all(shutoff.valves) }
    if shutoff.period.overlaps(period) { at_times.add_all(shutoff.valves) }
  }

  (throughout, at_times)
}

// Returns the middle one of the times, after the period's start, at which a shutoff starts or ends.
fn Forecast.middle_change(self, period: Period) -> Time? {
  claim if result is some(middle) { period.from < middle < period.to }

  var changes = List<Time>()
  for _, shutoff in @shutoffs {
    for change in [shutoff.period.from, shutoff.period.to] {
      if period.from < change < period.to { changes.push(change) }
    }
  }

  changes.sort()
  changes.get(changes.size / 2)
}

// Returns when each building is dry, but wouldn't be without this job's shutoff.
pub fn Forecast.added_by(self, network: Network, job: Str) -> Outages {
  require @shutoffs.has(job)
  claim @is_beyond(@without(job), network, @shutoffs[job].period, result)

  @outages_beyond(@without(job), network, @shutoffs[job].period)
}

pub fn Forecast.without(self, job: Str) -> Forecast {
  claim identical(result.stuck_shut, @stuck_shut) and not result.shutoffs.has(job)
  claim every other: Text {
    other == job or identical(result.shutoffs.get(other), @shutoffs.get(other))
  }

  Forecast { ..self, shutoffs: @shutoffs.filter((name, _) => name != job) }
}

// Returns when each building is dry, leaving out those that the stuck valves alone leave dry.
pub fn Forecast.booked_outages(self, network: Network) -> Outages {
  claim @is_beyond(Forecast { stuck_shut: @stuck_shut, shutoffs: Map() }, network, all_time, result)

  @outages_beyond(Forecast { stuck_shut: @stuck_shut, shutoffs: Map() }, network, all_time)
}

// Returns those of the jobs whose shutoff, with just `closed` and whatever its time, would leave
// water in all of the area's buildings.
pub fn Forecast.sparing(
  self,
  network: Network,
  area: Unsettled,
  closed: Set<Text>,
  jobs: [Text],
) -> List<Text> {
  proved require @is_settled_for_any(network, area, closed, jobs)

  var most = copy closed
  for at, job in jobs {
    invariant every valve: Text {
      most.has(valve) == (closed.has(valve) or @is_used_by(jobs[..at], valve))
    }

    most.add_all(@shutoffs[job].valves)
  }

  (dry, rest) = network.narrow(area, closed, most)
  if not dry.is_empty() { return [] }
  if rest.buildings.is_empty() { return jobs }
  if jobs.size <= 1 { return [] }

  half = jobs.size / 2
  proof @fewer_are_settled(network, rest, closed, most, jobs[..half])
  proof @fewer_are_settled(network, rest, closed, most, jobs[half..])
  @sparing(network, rest, closed, jobs[..half]) + @sparing(network, rest, closed, jobs[half..])
}

// Whether the outages are just those in the period that this forecast has, and `base` doesn't.
pub spec fn Forecast.is_beyond(
  self,
  base: Forecast,
  network: Network,
  period: Period,
  outages: Outages,
) -> Bool {
  every building: Building {
    every moment: Time {
      outages.has(building, moment)
        == (network.buildings.has(building)
          and period.covers(moment)
          and @has_dry(network, building, moment)
          and not base.has_dry(network, building, moment))
    }
  }
}

fn Forecast.outages_beyond(self, base: Forecast, network: Network, period: Period) -> Outages {
  claim @is_beyond(base, network, period, result)

  anyway = base.outages(network, network.buildings, period)
  @outages(network, network.buildings, period).without(anyway)
}

pub type Outages { by_building: Map<Building, Timeline> = Map() }

pub data Outage { building: Building, period: Period }

pub spec fn Outages.has(self, building: Building, moment: Time) -> Bool {
  @by_building.get(building) is some(timeline) and timeline.covers(moment)
}

pub fn Outages.overlaps(self, period: Period) -> Bool {
  claim result == any building: Building {
    any moment: Time { @has(building, moment) and period.covers(moment) }
  }

  @by_building.any((_, timeline) => timeline.overlaps(period))
}

fn Outages.add(edit self, buildings: [Building], period: Period) {
  claim every building: Building {
    every moment: Time {
      @has(building, moment)
        == ((old self).has(building, moment) or (buildings.has(building) and period.covers(moment)))
    }
  }

  for building in buildings {
    @by_building.get_or_insert(building, Timeline.new()).add(period)
  }
}

fn Outages.without(self, other: Outages) -> Outages {
  claim every building: Building {
    every moment: Time {
      result.has(building, moment) == (@has(building, moment) and not other.has(building, moment))
    }
  }

  var rest = copy self
  for building, edit timeline in rest.by_building {
    if other.by_building.get(building) is some(gaps) { timeline = timeline.without(gaps) }
  }

  rest
}

// Returns each longest unbroken period in which a building is dry, by name and then by time.
pub fn Outages.list(self) -> List<Outage> {
  claim every building: Building {
    every moment: Time {
      @has(building, moment)
        == any it in result { it.building == building and it.period.covers(moment) }
    }
  }

  claim every a in result {
    every b in result {
      if a.building == b.building and a.period != b.period {
        a.period.to < b.period.from or b.period.to < a.period.from
      }
    }
  }

  var all = List<Outage>()
  for building, timeline in @by_building {
    invariant every it: Outage { all.has(it) == (@lists(it) and not _rest.has(it.building)) }

    all.append(timeline.periods.map(period => Outage { building, period }))
  }

  all.sort_by(it => (it.building.name[..], it.period.from))
  proof @list_is_exact(all)
  all
}
