// What the crews are told.
import ./forecast { Outages }
import ./ledger { Ledger, Refusal }
import ./network { Network }

pub fn new_map(network: Network, ledger: Ledger) -> Text {
  map_summary(network) + warnings(network, ledger)
}

fn map_summary(network: Network) -> Text {
  pipes = network.pipe_count().with_noun("pipe", "pipes")
  buildings = network.buildings.size.with_noun("building", "buildings")
  protected = network.buildings.count(building => building.is_protected)
  "The map has {pipes}, {count_of_valves(network.valves)} and {buildings} ({protected} protected).\n"
}

pub fn status(network: Network, ledger: Ledger) -> Text {
  var text = "Open jobs: {ledger.jobs.size}\n"
  for name, job in ledger.jobs {
    stage = match job.stage {
      :working(_) => "working on"
      :reopening(_) => "finished, but not signed off, on"
    }

    text.add("  {name} (crew {job.crew})  {stage} {listed(job.pipes.keys())}\n")
  }

  held = ledger.held_valves()
  text.add("Closed valves: {held.size}\n")
  text.add(valve_lines(held, valve => reason_to_leave(ledger, valve)))
  if not ledger.broken.is_empty() { text.add("Broken valves: {listed(ledger.broken.keys())}\n") }
  if not ledger.stuck_shut.is_empty() {
    text.add("Stuck shut: {listed(ledger.stuck_shut.keys())}\n")
  }

  text + dry_line(network, ledger) + warnings(network, ledger)
}

pub fn approval(network: Network, ledger: Ledger, name: Str, isolation: Set<Text>) -> Text {
  var text = "Job {name} is approved.\nClose {count_of_valves(isolation)} before you start:\n"
  text.add(valve_lines(isolation, valve => {
    // The other crew may not have got to a shared valve yet.
    sharing = ledger.names_where((other, job) => other != name and job.relies_on(valve))
    if sharing.is_empty() { return "close" }
    "check that it's closed: shared with {with_crews(ledger, sharing)}"
  }))

  others = ledger.jobs[name].claims.difference(isolation)
  if not others.is_empty() {
    text.add("Leave {count_of_valves(others)}:\n")
    text.add(valve_lines(others, _ => "leave: this job still holds it from earlier"))
  }

  text + dry_line(network, ledger)
}

pub fn opening_list(ledger: Ledger, name: Str, to_open: Set<Text>) -> Text {
  var text = "Job {name} is finished.\nOpen {count_of_valves(to_open)}:\n"
  text.add(valve_lines(to_open, valve => {
    caution = if ledger.broken.has(valve) { ", but it was reported broken" } else { "" }
    "open: no other job needs it{caution}"
  }))

  to_leave = ledger.jobs[name].claims.difference(to_open)
  if not to_leave.is_empty() {
    text.add("Leave {count_of_valves(to_leave)}:\n")
    text.add(valve_lines(to_leave, valve => "leave: {reason_to_leave(ledger, valve)}"))
  }

  text + "Sign off when you've done that.\n"
}

pub fn sign_off(network: Network, ledger: Ledger, name: Str) -> Text {
  "Job {name} is signed off.\n" + dry_line(network, ledger)
}

pub fn cancellation(network: Network, ledger: Ledger, name: Str) -> Text {
  "Job {name} is cancelled.\n" + dry_line(network, ledger)
}

pub fn booking(network: Network, ledger: Ledger, name: Str) -> Text {
  added = ledger.forecast(network).added_by(network, name)
  "Job {name} is booked.\n" + outage_lines("Outages that it adds", added)
}

pub fn unbooking(name: Str) -> Text { "Job {name} is no longer booked.\n" }

pub fn schedule(network: Network, ledger: Ledger) -> Text {
  ready = ledger.ready_bookings(network)
  var text = "Bookings: {ledger.bookings.size}\n"
  for name in ledger.bookings.keys().sorted_by(it => (ledger.bookings[it].period.from, it[..])) {
    booked = ledger.bookings[name]
    state = if ledger.jobs.has(name) {
      "started"
    } else if ready.has(name) {
      "ready"
    } else {
      "blocked"
    }

    pipes = listed(booked.pipes.keys())
    text.add("  {name} (crew {booked.crew})  {booked.period.text()}  on {pipes}  {state}\n")
  }

  outages = ledger.forecast(network).booked_outages(network)
  text + outage_lines("Outages", outages) + warnings(network, ledger)
}

fn outage_lines(title: Str, outages: Outages) -> Text {
  lines = outages.list().map(it => "  {it.building.name}  {it.period.text()}\n")
  "{title}: {lines.size}\n" + lines.join("")
}

pub fn valve_condition(network: Network, ledger: Ledger, valve: Str) -> Text {
  var text = "Valve {valve} is recorded as {condition_of(ledger, valve)}.\n"
  if ledger.is_relied_on(valve) {
    text.add("Keep it closed if you can: it's {reason_to_leave(ledger, valve)}.\n")
  }

  text + warnings(network, ledger)
}

fn condition_of(ledger: Ledger, valve: Str) -> Str {
  if ledger.stuck_shut.has(valve) { return "stuck shut" }
  if ledger.broken.has(valve) { "broken" } else { "working" }
}

fn warnings(network: Network, ledger: Ledger) -> Text {
  var text = exposure_warnings(network, ledger) + protected_warnings(network, ledger)
  for name in ledger.failing_bookings(network) {
    text.add("WARNING: booking {name} (crew {ledger.bookings[name].crew}) would now be refused.\n")
  }

  for valve in ledger.broken.difference(network.valves).keys().sorted() {
    text.add("WARNING: faulty valve {valve} isn't on the map. ")
    text.add("Report it under any new name, then run `repaired {valve}`.\n")
  }

  text
}

// Warns of each job that's NOT ISOLATED, and of the valves that it needs kept closed.
pub fn exposure_warnings(network: Network, ledger: Ledger) -> Text {
  closed = ledger.closed_valves()
  var text = ""
  for name, job in ledger.jobs {
    if not job.is_exposed(network) { continue }
    text.add("WARNING: {name} (crew {job.crew}) is NOT ISOLATED. Stop work, and plan it again.\n")
    for valve in job.last_defense(network, closed).keys().sorted() {
      opening = ledger.names_where((_, other) => other.is_opening(valve))
      if opening.is_empty() { continue }
      text.add(
        "WARNING: {name} now needs {valve}. Tell {with_crews(ledger, opening)} not to open it.\n"
      )
    }
  }

  text
}

pub fn protected_warnings(network: Network, ledger: Ledger) -> Text {
  ledger.dry_protected(network).map(name => "WARNING: protected building {name} is dry.\n").join("")
}

pub fn refusal(reason: Refusal) -> Text {
  match reason {
    :unknown_pipe(pipe) => "the map has no pipe {pipe}"
    :unknown_valve(valve) => "the map has no valve {valve}"
    :unknown_job(job) => "there's no open job {job}"
    :other_crew(job, crew) => "job {job} belongs to crew {crew}"
    :other_pipes(job, pipes) => "job {job} is already open, on {listed(pipes.keys())}"
    :booked_on_other_pipes(job, pipes) => "job {job} is booked on {listed(pipes.keys())}"
    :not_booked(job) => "job {job} isn't booked"
    :no_enclosure => "no set of working valves keeps every source away from that work"
    :being_opened(valve, job) => "job {job} is opening {valve}, so wait for its sign-off"
    :cuts_off(building, []) => "that would cut off protected building {building}"
    :cuts_off(building, jobs) => {
      "together with {listed(jobs)}, that would cut off protected building {building}"
    }
    :already_dry(building) => "protected building {building} is already dry"
    :would_be_dry(building, moment, []) => "protected building {building} would be dry at {moment}"
    :would_be_dry(building, moment, jobs) => {
      "together with {listed(jobs)}, protected building {building} would be dry at {moment}"
    }
    :still_in_use(name, job) => "the new map has no {name}, which job {job} is using"
    :not_finished(job) => "job {job} has to be finished first, to get its list of valves to open"
    :already_finished(job) => "job {job} is finished, so sign it off"
    :left_closed(job, valves) => {
      names = listed(valves.keys())
      "{names} may have been left closed for job {job}, so finish it and sign it off"
    }
  }
}

fn reason_to_leave(ledger: Ledger, valve: Str) -> Text {
  relying = ledger.names_where((_, job) => job.relies_on(valve))
  if not relying.is_empty() { return "needed by {with_crews(ledger, relying)}" }

  opening = ledger.names_where((_, job) => job.is_opening(valve))
  if opening.is_empty() { return "another job has opened it since" }
  "being opened by {with_crews(ledger, opening)}"
}

fn dry_line(network: Network, ledger: Ledger) -> Text {
  dry = network.dry_buildings(ledger.closed_valves()).map(building => building.name)
  names = if dry.is_empty() { "" } else { " ({listed(dry)})" }
  "Dry buildings, for all jobs together: {dry.size} of {network.buildings.size}{names}\n"
}

fn valve_lines(valves: Set<Text>, note: fn(Str) -> Text) -> Text {
  valves.keys().sorted().map(valve => "  {valve}  {note(valve)}\n").join("")
}

fn count_of_valves(valves: Set<Text>) -> Text { valves.size.with_noun("valve", "valves") }

fn with_crews(ledger: Ledger, jobs: [Text]) -> Text {
  listed(jobs.map(name => "{name} (crew {ledger.jobs[name].crew})"))
}

fn listed(names: [Text]) -> Text { names.sorted().join(", ") }
