// Lemmas about the forecast.
part of forecast

spec fn Forecast.closes_throughout(self, valve: Text, period: Period) -> Bool {
  @stuck_shut.has(valve) or any _, shutoff in @shutoffs {
    shutoff.period.includes(period) and shutoff.valves.has(valve)
  }
}

spec fn Forecast.closes_at_times(self, valve: Text, period: Period) -> Bool {
  @stuck_shut.has(valve) or any _, shutoff in @shutoffs {
    shutoff.period.overlaps(period) and shutoff.valves.has(valve)
  }
}

// Whether what's outside the area stays the same for the whole period.
spec fn Forecast.is_settled_around(
  self,
  network: Network,
  area: Unsettled,
  period: Period,
) -> Bool {
  every least: Set<Text> {
    every most: Set<Text> {
      if (every valve: Text {
        if @closes_throughout(valve, period) { least.has(valve) }
      }) and every valve in most { @closes_at_times(valve, period) } {
        network.is_settled_around(area, least, most)
      }
    }
  }
}

proof fn Forecast.part_is_settled(
  self,
  network: Network,
  area: Unsettled,
  period: Period,
  throughout: Set<Text>,
  at_times: Set<Text>,
  half: Period,
) {
  require period.includes(half), network.is_settled_around(area, throughout, at_times)
  require every valve in throughout { @closes_throughout(valve, period) }
  require every valve: Text {
    if @closes_at_times(valve, period) { at_times.has(valve) }
  }

  claim @is_settled_around(network, area, half)

  prove every least: Set<Text> {
    every most: Set<Text> {
      if least.has_all(throughout) and at_times.has_all(most) {
        network.is_settled_around(area, least, most)
      }
    }
  } by {
    network.stays_settled(area, throughout, at_times, least, most)
  }
}

proof fn Forecast.dryness_is_between(
  self,
  network: Network,
  period: Period,
  throughout: Set<Text>,
  at_times: Set<Text>,
) {
  require every valve in throughout { @closes_throughout(valve, period) }
  require every valve: Text {
    if @closes_at_times(valve, period) { at_times.has(valve) }
  }

  claim every building: Building {
    every moment: Time {
      if period.covers(moment) and network.is_dry(building, throughout) {
        @has_dry(network, building, moment)
      }
    }
  }

  claim every building: Building {
    every moment: Time {
      if period.covers(moment) and @has_dry(network, building, moment) {
        network.is_dry(building, at_times)
      }
    }
  }

  prove every closed: Set<Text> {
    if at_times.has_all(closed) {
      every pipe: Text {
        if network.has_water(pipe, at_times) { network.has_water(pipe, closed) }
      }
    }
  } by {
    network.closing_adds_no_water(closed, at_times)
  }
}

// Whether what's outside the area stays the same whichever of these jobs' valves join `closed`.
spec fn Forecast.is_settled_for_any(
  self,
  network: Network,
  area: Unsettled,
  closed: Set<Text>,
  jobs: [Text],
) -> Bool {
  every most: Set<Text> {
    if every valve in most { closed.has(valve) or @is_used_by(jobs, valve) } {
      network.is_settled_around(area, closed, most)
    }
  }
}

spec fn Forecast.is_used_by(self, jobs: [Text], valve: Text) -> Bool {
  any job in jobs {
    @shutoffs.get(job) is some(shutoff) and shutoff.valves.has(valve)
  }
}

proof fn Forecast.fewer_are_settled(
  self,
  network: Network,
  area: Unsettled,
  closed: Set<Text>,
  most: Set<Text>,
  jobs: [Text],
) {
  require network.is_settled_around(area, closed, most), most.has_all(closed)
  require every valve: Text {
    if @is_used_by(jobs, valve) { most.has(valve) }
  }

  claim @is_settled_for_any(network, area, closed, jobs)

  prove every fewer: Set<Text> {
    if most.has_all(fewer) { network.is_settled_around(area, closed, fewer) }
  } by {
    network.stays_settled(area, closed, most, closed, fewer)
  }
}

spec fn Outages.lists(self, outage: Outage) -> Bool {
  @by_building.get(outage.building) is some(timeline) and timeline.periods.has(outage.period)
}

proof fn Outages.list_is_exact(self, all: [Outage]) {
  require every it: Outage { all.has(it) == @lists(it) }
  claim every building: Building {
    every moment: Time {
      @has(building, moment)
        == any it in all { it.building == building and it.period.covers(moment) }
    }
  }

  claim every a in all {
    every b in all {
      if a.building == b.building and a.period != b.period {
        a.period.to < b.period.from or b.period.to < a.period.from
      }
    }
  }

  prove every building, timeline in @by_building {
    every period in timeline.periods { all.has(Outage { building, period }) }
  }
}
