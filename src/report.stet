// What the crews are told.
import ./ledger { Ledger }
import ./network { Network }

pub fn map_summary(network: Network) -> Text {
  pipes = network.pipe_count().with_noun("pipe", "pipes")
  buildings = network.buildings.size.with_noun("building", "buildings")
  protected = network.buildings.count(building => building.is_protected)
  "The map has {pipes}, {count_of_valves(network.valves)} and {buildings} ({protected} protected).\n"
}

pub fn status(network: Network, ledger: Ledger) -> Text {
  var text = "Open jobs: {ledger.jobs.size}\n"
  for name, job in ledger.jobs {
    stage = match job.stage {
      :working(_) => "working on"
      :reopening(_) => "finished, but not signed off, on"
    }

    text.add("  {name} (crew {job.crew})  {stage} {listed(job.pipes.keys())}\n")
  }

  closed = ledger.closed_valves()
  text.add("Closed valves: {closed.size}\n")
  text.add(valve_lines(closed, valve => reason_to_leave(ledger, valve)))
  text + dry_line(network, ledger)
}

fn reason_to_leave(ledger: Ledger, valve: Str) -> Text {
  relying = ledger.names_where((_, job) => job.relies_on(valve))
  if not relying.is_empty() { return "needed by {with_crews(ledger, relying)}" }

  "being opened by {with_crews(ledger, ledger.names_where((_, job) => job.is_opening(valve)))}"
}

fn dry_line(network: Network, ledger: Ledger) -> Text {
  dry = network.dry_buildings(ledger.closed_valves()).map(building => building.name)
  names = if dry.is_empty() { "" } else { " ({listed(dry)})" }
  "Dry buildings, for all jobs together: {dry.size} of {network.buildings.size}{names}\n"
}

fn valve_lines(valves: Set<Text>, note: fn(Str) -> Text) -> Text {
  valves.keys().sorted().map(valve => "  {valve}  {note(valve)}\n").join("")
}

fn count_of_valves(valves: Set<Text>) -> Text { valves.size.with_noun("valve", "valves") }

fn with_crews(ledger: Ledger, jobs: [Text]) -> Text {
  listed(jobs.map(name => "{name} (crew {ledger.jobs[name].crew})"))
}

fn listed(names: [Text]) -> Text { names.sorted().join(", ") }
