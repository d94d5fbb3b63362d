// Random bookings on random maps. The model works out who is dry an hour at a time.
import json
import random
import /src/commands { book, cancel, finish, mark_broken, mark_repaired, plan, sign_off, unbook }
import /src/ledger { Ledger }
import /src/map_file
import /src/names { Name }
import /src/network { Network }
import /src/report
import /src/samples { hour, hours, lost_fault_warning }
import ./world { World, pipe_count, random_world }

const day_hours = 8
const protected_buildings: [Int] = [0, 2]

data Entry { crew: Text, pipes: List<Int>, from: Int, to: Int }

fn Entry.pipe_names(self) -> List<Name> { @pipes.map(pipe => Name("p{pipe}")) }

fn Entry.covers(self, at: Int) -> Bool { @from <= at < @to }

data Diary {
  world: World,
  lost_pipe: Int? = none,  // The map has renamed this one.
  entries: Map<Text, Entry> = Map(),
  broken: Set<Text> = Set(),
  stuck: Set<Text> = Set(),
}

fn Diary.network(self) -> Network {
  map = @world.map().replace("building b2", "protected b2")
  map_file.parse(if @lost_pipe is some(pipe) { map.replace("p{pipe}", "renamed") } else { map })
}

fn Diary.valves_of(self, entry: Entry) -> Set<Text>? {
  zone = @world.joined_to(entry.pipes, @world.valves().difference(@broken))
  if zone.has(0) or zone.has(1) or entry.pipes.any(pipe => pipe == @lost_pipe) { return none }
  edge = @world.links.filter(link => zone.has(link.a) != zone.has(link.b))
  Set.of(edge.filter_map(link => link.valve))
}

// Returns the buildings that are dry in each hour, counting only some of the bookings.
fn Diary.dry_by_hour(self, counts: fn(Str) -> Bool) -> List<List<Int>> {
  var closed = List.filled(day_hours, @stuck)
  for name, entry in @entries {
    if counts(name) and @valves_of(entry) is some(valves) {
      for at in entry.from..entry.to { closed[at].add_all(valves) }
    }
  }

  closed.map(valves => {
    wet = @world.joined_to([0, 1], valves)
    [0, 1, 2, 3].filter(at => not wet.has(@world.feeds[at].0) and not wet.has(@world.feeds[at].1))
  })
}

fn Diary.outage_lines(self, title: Str, counts_anyway: fn(Str) -> Bool) -> Text {
  (dry, anyway) = (@dry_by_hour(_ => true), @dry_by_hour(counts_anyway))
  var lines = List<Text>()
  for building in 0..4 {
    var from = 0
    for at in 0..=day_hours {
      if at < day_hours and dry[at].has(building) and not anyway[at].has(building) { continue }
      if from < at { lines.push("  b{building}  {hour(from)} to {hour(at)}\n") }
      from = at + 1
    }
  }

  "{title}: {lines.size}\n" + lines.join("")
}

// Returns a part of the reason why a booking that's in the diary would be refused.
fn Diary.objection(self, name: Str) -> Text? {
  entry = @entries[name]
  if entry.pipes.any(pipe => pipe == @lost_pipe) { return "the map has no pipe" }
  if @valves_of(entry) is none { return "no set of working valves" }
  for at, dry in @dry_by_hour(_ => true) {
    if entry.covers(at) and protected_buildings.first_where(it => dry.has(it)) is some(building) {
      others = @entries.filter((other, it) => other != name and it.covers(at)).keys().sorted()
      together = if others.is_empty() { "" } else { "together with {others.join(", ")}, " }
      return "{together}protected building b{building} would be dry at {hour(at)}"
    }
  }

  none
}

type Week {
  diary: Diary,
  network: Network,
  ledger: Ledger = Ledger.new(),
  unbooked: Ledger = Ledger.new(),  // This has every change but the bookings.
  open: Map<Text, Entry> = Map(),
}

fn is_other_work(known: Map<Text, Entry>, name: Str, entry: Entry) -> Bool {
  known.get(name) is some(was)
    and (was.crew != entry.crew or Set.of(was.pipes) != Set.of(entry.pipes))
}

fn Week.book(edit self, name: Name, entry: Entry) {
  var next = copy @diary
  next.entries[name] = entry
  is_taken = is_other_work(@open, name, entry)
    or (@diary.entries.get(name) is some(was) and was.crew != entry.crew)

  period = hours(entry.from, entry.to)
  reply = book(@network, edit @ledger, name, entry.crew, entry.pipe_names(), period) catch e {
    expect is_taken or (next.objection(name) is some(why) and report.refusal(e).starts_with(why))
    return
  }

  expect not is_taken and next.objection(name) is none
  expect reply.text
    == "Job {name} is booked.\n" + next.outage_lines("Outages that it adds", it => it != name)
  @diary = next
}

fn Week.unbook(edit self, name: Name, crew: Name) {
  if @diary.entries.get(name)?.crew == Text(crew) {
    expect unbook(edit @ledger, name, crew) succeeds
    @diary.entries.swap_remove(name)
  } else {
    expect unbook(edit @ledger, name, crew) fails _
  }
}

fn Week.plan(edit self, name: Name, entry: Entry) {
  pipes = entry.pipe_names()
  told = plan(@network, edit @ledger, name, entry.crew, pipes).text catch _ { "refused" }
  if is_other_work(@diary.entries, name, entry) {
    expect told == "refused"
    return
  }

  expect told
    == (plan(@network, edit @unbooked, name, entry.crew, pipes).text catch _ { "refused" })
  if told != "refused" { @open[name] = entry }
}

fn Week.finish(edit self, name: Name, signs_off: Bool) {
  crew = @open.get(name)?.crew else return
  expect finish(@network, edit @ledger, name, crew) == finish(@network, edit @unbooked, name, crew)
  if not signs_off { return }

  expect sign_off(@network, edit @ledger, name, crew)
    == sign_off(@network, edit @unbooked, name, crew)
  @open.swap_remove(name)
  @diary.entries.swap_remove(name)
}

fn Week.cancel(edit self, name: Name, crew: Name) {
  told = cancel(@network, edit @ledger, name, crew).text catch _ { "refused" }
  expect told == (cancel(@network, edit @unbooked, name, crew).text catch _ { "refused" })
  if told == "refused" { return }

  expect @open.swap_remove(name)?.crew == Text(crew)
  @diary.entries.swap_remove(name)
}

fn Week.break_or_repair(edit self, valve: Text, is_shut: Bool) {
  if @diary.broken.add(valve) {
    if is_shut { @diary.stuck.add(valve) }
    _ = mark_broken(@network, edit @ledger, valve, is_shut)
    _ = mark_broken(@network, edit @unbooked, valve, is_shut)
  } else {
    @diary.broken.swap_remove(valve)
    @diary.stuck.swap_remove(valve)
    _ = mark_repaired(@network, edit @ledger, valve)
    _ = mark_repaired(@network, edit @unbooked, valve)
  }
}

fn Week.remap(edit self, world: World, lost_pipe: Int?) {
  next = Diary { ..@diary, world, lost_pipe }
  @unbooked.check_map(next.network()) catch _ { return }
  expect @ledger.check_map(next.network()) succeeds
  (@network, @diary) = (next.network(), next)
}

fn Week.state_of(self, name: Text, entry: Entry) -> Str {
  if @open.has(name) { return "started" }
  var trial = copy @ledger
  _ = plan(@network, edit trial, name, entry.crew, entry.pipe_names()) catch _ { return "blocked" }
  "ready"
}

fn Week.inspect(self) {
  names = @diary.entries.keys().sorted()
  var schedule = "Bookings: {names.size}\n", warnings = ""
  for name in names.sorted_by(it => @diary.entries[it].from) {
    entry = @diary.entries[name]
    pipes = Set.of(entry.pipes).keys().sorted().map(pipe => "p{pipe}").join(", ")
    schedule.add("  {name} (crew {entry.crew})  {hour(entry.from)} to {hour(entry.to)}")
    schedule.add("  on {pipes}  {@state_of(name, entry)}\n")
  }

  for name in names.filter(it => @diary.objection(it) is not none) {
    warnings.add(
      "WARNING: booking {name} (crew {@diary.entries[name].crew}) would now be refused.\n"
    )
  }

  lost = @diary.broken.difference(@diary.world.valves()).keys().sorted()
  faults = lost.map(valve => lost_fault_warning(valve)).join("")
  schedule.add(@diary.outage_lines("Outages", _ => false))
  schedule.add(report.exposure_warnings(@network, @unbooked))
  schedule.add(report.protected_warnings(@network, @unbooked))
  expect report.schedule(@network, @ledger) == schedule + warnings + faults
  expect report.status(@network, @ledger)
    == report.status(@network, @unbooked).trim_suffix(faults) + warnings + faults
}

fn random_entry(edit rng: random.Rng) -> Entry {
  from = rng.below(day_hours)
  Entry {
    crew: if rng.below(8) == 0 { "bob" } else { "ann" },
    pipes: List.filled_by(1 + rng.below(4) / 3, _ => 2 + rng.below(pipe_count - 2)),
    from,
    to: from + 1 + rng.below(day_hours - from),
  }
}

test "bookings agree with an hourly model, and change nothing that crews are told about valves" {
  set_time_limit(120s)
  var rng = random.new(each(0..300))
  diary = Diary { world: random_world(edit rng) }
  var week = Week { diary, network: diary.network() }

  for _ in 0..60 {
    name = Name("job{rng.below(6)}")
    entry = random_entry(edit rng)
    match rng.below(17) {
      0 => week.unbook(name, entry.crew)
      1 => week.plan(name, entry)
      2 | 3 => week.plan(name, week.diary.entries.get(name) else entry)
      4 | 5 => week.finish(name, rng.below(2) == 0)
      6 | 7 => {
        valves = week.diary.world.valves().keys()
        if rng.choice(if rng.below(2) == 0 { valves } else { week.diary.broken.keys() })
            is some(valve) {
          if valves.has(valve) { week.break_or_repair(valve, rng.below(2) == 0) }
        }
      }
      8 => {
        world = if rng.below(3) == 0 { random_world(edit rng) } else { week.diary.world }
        week.remap(world, if rng.below(2) == 0 { entry.pipes[0] } else { none })
      }
      9 => week.book(name, Entry { ..entry, pipes: week.open.get(name)?.pipes else entry.pipes })
      10 => week.cancel(name, entry.crew)
      else => week.book(name, entry)
    }

    week.ledger = json.decode_saved<Ledger>(json.encode(week.ledger))
    week.inspect()
  }
}
