// Work that's booked ahead, and when it will leave each building dry.
import ./names { Name }
import ./network { Building, Network, Unsettled }
import ./times { Period, Time, Timeline, all_time }

pub data Booking { crew: Name, pipes: Set<Text>, period: Period }

pub data Shutoff { valves: Set<Text>, period: Period }

// The valves that are closed at each moment. The shutoffs go by the names of their jobs.
pub data Forecast { stuck_shut: Set<Text>, shutoffs: Map<Text, Shutoff> }

pub spec fn Forecast.closes(self, valve: Text, moment: Time) -> Bool {
  @stuck_shut.has(valve)
    or any _, shutoff in @shutoffs { shutoff.period.covers(moment) and shutoff.valves.has(valve) }
}

// Closing a valve never brings water, so this is whether it's dry with all of those valves closed.
pub spec fn Forecast.has_dry(self, network: Network, building: Building, moment: Time) -> Bool {
  any closed: Set<Text> {
    (every valve in closed { @closes(valve, moment) }) and network.is_dry(building, closed)
  }
}

// Returns when each of these buildings is dry during the period.
pub fn Forecast.outages(self, network: Network, buildings: [Building], period: Period) -> Outages {
  claim every building: Building {
    every moment: Time {
      result.has(building, moment)
        == (buildings.has(building)
          and period.covers(moment)
          and @has_dry(network, building, moment))
    }
  }

  var found = Outages {}
  @find_outages(network, network.unsettled(buildings), period, edit found)
  found
}

// Settles what it can for the whole period, and then looks at the rest in each half of it.
fn Forecast.find_outages(
  self,
  network: Network,
  area: Unsettled,
  period: Period,
  edit found: Outages,
) {
  (throughout, at_times) = @closed_during(period)
  (dry, rest) = network.narrow(area, throughout, at_times)
  for building in dry { found.add(building, period) }
  if rest.buildings.is_empty() { return }

  middle = @middle_change(period) else panic("a building can only change when a valve does")
  @find_outages(network, rest, Period { from: period.from, to: middle }, edit found)
  @find_outages(network, rest, Period { from: middle, to: period.to }, edit found)
}

// Returns valves that are closed for the whole period, and all that are closed for any of it.
fn Forecast.closed_during(self, period: Period) -> (Set<Text>, Set<Text>) {
  var throughout = copy @stuck_shut, at_times = copy @stuck_shut
  for _, shutoff in @shutoffs {
    if shutoff.period.includes(period) { throughout.add_all(shutoff.valves) }
    if shutoff.period.overlaps(period) { at_times.add_all(shutoff.valves) }
  }

  (throughout, at_times)
}

// Returns the middle one of the times, after the period's start, at which a shutoff starts or ends.
fn Forecast.middle_change(self, period: Period) -> Time? {
  var changes = List<Time>()
  for _, shutoff in @shutoffs {
    for change in [shutoff.period.from, shutoff.period.to] {
      if period.from < change < period.to { changes.push(change) }
    }
  }

  changes.sort()
  changes.get(changes.size / 2)
}

// Returns when each building is dry, but wouldn't be without this job's shutoff.
pub fn Forecast.added_by(self, network: Network, job: Str) -> Outages {
  require @shutoffs.has(job)

  var others = copy self
  others.shutoffs.retain((name, _) => name != job)
  @outages_beyond(others, network, @shutoffs[job].period)
}

// Returns when each building is dry, leaving out those that the stuck valves alone leave dry.
pub fn Forecast.booked_outages(self, network: Network) -> Outages {
  @outages_beyond(Forecast { stuck_shut: @stuck_shut, shutoffs: Map() }, network, all_time)
}

// Returns those of the jobs whose shutoff, with just `closed` and whatever its time, would leave
// water in all of the area's buildings.
pub fn Forecast.sparing(
  self,
  network: Network,
  area: Unsettled,
  closed: Set<Text>,
  jobs: [Text],
) -> List<Text> {
  var most = copy closed
  for job in jobs { most.add_all(@shutoffs[job].valves) }
  (dry, rest) = network.narrow(area, closed, most)
  if not dry.is_empty() { return [] }
  if rest.buildings.is_empty() { return jobs }
  if jobs.size <= 1 { return [] }

  half = jobs.size / 2
  @sparing(network, rest, closed, jobs[..half]) + @sparing(network, rest, closed, jobs[half..])
}

fn Forecast.outages_beyond(self, base: Forecast, network: Network, period: Period) -> Outages {
  anyway = base.outages(network, network.buildings, period)
  @outages(network, network.buildings, period).without(anyway)
}

pub type Outages { by_building: Map<Building, Timeline> = Map() }

pub data Outage { building: Building, period: Period }

pub spec fn Outages.has(self, building: Building, moment: Time) -> Bool {
  @by_building.get(building) is some(timeline) and timeline.covers(moment)
}

pub fn Outages.overlaps(self, period: Period) -> Bool {
  @by_building.any((_, timeline) => timeline.overlaps(period))
}

fn Outages.add(edit self, building: Building, period: Period) {
  @by_building.get_or_insert(building, Timeline.new()).add(period)
}

fn Outages.without(take self, other: Outages) -> Outages {
  var rest = self
  for building, edit timeline in rest.by_building {
    if other.by_building.get(building) is some(gaps) { timeline = timeline.without(gaps) }
  }

  rest
}

// Returns each longest unbroken period in which a building is dry, by name and then by time.
pub fn Outages.list(self) -> List<Outage> {
  var all = List<Outage>()
  for building, timeline in @by_building {
    for period in timeline.periods { all.push(Outage { building, period }) }
  }

  all.sorted_by(it => (it.building.name[..], it.period.from))
}
