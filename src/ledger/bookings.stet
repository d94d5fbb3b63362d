// The rules for booking work ahead. A booking claims no valve.
part of ledger

// Books a job, or replaces its booking.
pub fn Ledger.book(edit self, network: Network, name: Name, booking: Booking) {
  claim identical(self, Ledger { ..old self, bookings: @bookings })
  claim if fails { identical(self, old self) } else { @keeps_other_bookings(old self, name) }
  claim if succeeds { @bookings.get(name) is some(now) and identical(now, booking) }

  claim if succeeds and (old @bookings).get(name) is some(was) { was.crew == booking.crew }

  // No protected building is dry at any moment of a booking that's accepted.
  claim if succeeds { @forecast(network).allows(network, name) }

  // One that the forecast allows is refused only if its name is taken.
  claim if fails and @is_free_to_book(name, booking) {
    if @with_booking(name, booking) returns next {
      if next.forecast(network) returns forecast { not forecast.allows(network, name) }
    }
  }

  check_pipes(network, booking.pipes)
  if @bookings.get(name) is some(was) and was.crew != booking.crew {
    fail Refusal.other_crew(name, was.crew)
  }

  @check_same_job(name, booking.crew, booking.pipes)
  _ = @isolation_for(network, booking.pipes)  // The forecast leaves out a booking that has none.

  next = @with_booking(name, booking)
  next.check_forecast(network, name, booking.period)
  self = next
}

// Whether any booking of that name is this crew's, and any open job is this very work.
pub spec fn Ledger.is_free_to_book(self, name: Str, booking: Booking) -> Bool {
  (not @bookings.has(name) or @bookings[name].crew == booking.crew)
    and (not @jobs.has(name)
      or (@jobs[name].crew == booking.crew and @jobs[name].pipes == booking.pipes))
}

pub fn Ledger.with_booking(self, name: Str, booking: Booking) -> Ledger {
  var next = copy self
  next.bookings[name] = booking
  next
}

// Fails if a protected building is dry at any moment of the period, and names the bookings other
// than `asking` that cover the first.
fn Ledger.check_forecast(self, network: Network, asking: Str, period: Period) {
  claim succeeds == @forecast(network).spares_protected(network, period)

  forecast = @forecast(network)
  outages = forecast.outages(network, network.protected_buildings(), period).list()
  first = outages.min_by(it => (it.period.from, it.building.name[..])) else return
  moment = first.period.from
  prove network.protected_buildings().has(first.building) and period.covers(moment)
  prove forecast.has_dry(network, first.building, moment)
  others = @bookings.filter((name, it) => name != asking and it.period.covers(moment)).keys()
  fail Refusal.would_be_dry(first.building.name, moment, others)
}

// Returns the names of the bookings that couldn't be booked again as they stand, in order.
pub fn Ledger.failing_bookings(self, network: Network) -> List<Text> {
  claim if @forecast(network) returns forecast {
    every name: Text {
      result.has(name) == (@bookings.has(name) and not forecast.allows(network, name))
    }
  }

  if @bookings.is_empty() { return [] }

  forecast = @forecast(network)
  danger = forecast.outages(network, network.protected_buildings(), all_time)
  prove every _, it in @bookings {
    danger.overlaps(it.period) == not forecast.spares_protected(network, it.period)
  }

  failing =
    @bookings.filter((name, it) => not forecast.shutoffs.has(name) or danger.overlaps(it.period))
  failing.keys().sorted()
}

// Returns the names of the bookings that have no open job, and that `plan` would approve now.
// Trying each plan would search the whole map for every booking.
pub fn Ledger.ready_bookings(self, network: Network) -> Set<Text> {
  (forecast, opening) = (@forecast(network), @opening_valves())
  waiting =
    forecast.shutoffs.filter((name, it) => not @jobs.has(name) and not it.valves.has_any(opening))
  protected = network.unsettled(network.protected_buildings())
  Set.of(forecast.sparing(network, protected, @closed_valves(), waiting.keys()))
}

// Works out each booking's valves afresh. One that has lost a pipe or its enclosure is left out.
pub fn Ledger.forecast(self, network: Network) -> Forecast {
  claim identical(result.stuck_shut, @stuck_shut)
  claim every name: Text {
    result.shutoffs.has(name)
      == (@bookings.get(name) is some(booking)
        and (every pipe in booking.pipes { network.has_pipe(pipe) })
        and network.are_cut_off(booking.pipes, network.valves.difference(@broken)))
  }

  claim every name, shutoff in result.shutoffs {
    @bookings.get(name) is some(booking)
      and shutoff.period == booking.period
      and network.enclosure(booking.pipes, network.valves.difference(@broken)) == shutoff.valves
  }

  working = @working_valves(network)
  var shutoffs = Map<Text, Shutoff>()
  for name, booking in @bookings {
    pipes = booking.pipes
    if pipes.all(pipe => network.has_pipe(pipe))
        and network.enclosure(pipes, working) is some(valves) {
      shutoffs[name] = Shutoff { valves, period: booking.period }
    }
  }

  Forecast { stuck_shut: @stuck_shut, shutoffs }
}

// Ends a booking. Any open job of that name carries on.
pub fn Ledger.unbook(edit self, name: Str, crew: Str) {
  claim succeeds == ((old @bookings).get(name) is some(was) and was.crew == crew)
  claim identical(self, Ledger { ..old self, bookings: @bookings })
  claim if fails { identical(self, old self) } else { @keeps_other_bookings(old self, name) }
  claim if succeeds { not @bookings.has(name) }

  booking = @bookings.get(name) else fail Refusal.not_booked(name)
  if booking.crew != crew { fail Refusal.other_crew(name, booking.crew) }
  @bookings.retain((other, _) => other != name)
}

pub fn Ledger.bookings_match_jobs(self) -> Bool {
  every name, booking in @bookings {
    not (@jobs.get(name) is some(job) and (job.crew != booking.crew or job.pipes != booking.pipes))
  }
}

// Whether no booking but `name` has been made, changed or ended.
pub spec fn Ledger.keeps_other_bookings(self, was: Ledger, name: Str) -> Bool {
  every other: Text {
    other == name or identical(@bookings.get(other), was.bookings.get(other))
  }
}
