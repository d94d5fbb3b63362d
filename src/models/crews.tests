// Crews work on random maps, and turn valves only as the printed lists tell them, whenever they get
// round to it. The model of the water then says whether anyone came to harm.
import json
import random
import /src/commands { cancel, finish, mark_broken, mark_repaired, plan, sign_off }
import /src/ledger { Ledger }
import /src/map_file
import /src/network { Network }
import /src/report
import ./world { World, pipe_count, random_world }

type Phase = idle | told_to_close | cutting | told_to_open | opened

data Crew {
  phase: Phase = :idle,
  pipe: Int = 0,
  list: Set<Text> = Set(),
  left: Set<Text> = Set(),       // the valves that it was told to leave when it finished
  isolation: Set<Text> = Set(),  // the valves that it was last told to close, less any that broke
  has_stayed_dry: Bool = false,  // whether it began cutting with no warning, and has had no water
  has_turned: Bool = false,      // whether it has turned any valve since it last went to work
}

type Day {
  world: World,
  network: Network,
  ledger: Ledger = Ledger.new(),
  crews: List<Crew> = List.filled(4, Crew {}),
  turned_off: Set<Text> = Set(),  // where the valves really are
  kept_shut: Set<Text> = Set(),   // those that are closed only because a report's reply said so
  broken: Set<Text> = Set(),
  leaking: Set<Text> = Set(),  // the broken valves that let water by even when they're turned off
  stuck: Set<Text> = Set(),    // the broken valves that are shut however they're turned
  // the valves that crews were told to leave or to open, and that are still held
  left_closed: Set<Text> = Set(),
  // Once a claimed valve has broken, the model no longer predicts which valves a job holds, and
  // only looks for harm.
  is_exact: Bool = true,
}

fn valves_marked(text: Str, marks: [Str]) -> Set<Text> {
  Set.of(text.lines().filter_map(line => {
    (valve, note) = (try line.strip_prefix("  ")).cut_text("  ")
    if note is some(words) and marks.any(mark => words.starts_with(mark)) {
      Text(valve)
    } else {
      none
    }
  }))
}

fn Day.lists_of(self, phases: [Phase]) -> Set<Text> {
  Set.of(@crews.filter(crew => phases.has(crew.phase)).flat_map(crew => crew.list.keys()))
}

fn Day.all_lists(self) -> Set<Text> {
  @lists_of([:told_to_close, :cutting, :told_to_open, :opened])
}

fn Day.plan(edit self, at: Int, pipe: Int) {
  working = @world.valves().difference(@broken)
  nearest = @world.nearest(pipe, working)
  closed = @all_lists().union(nearest).union(@stuck)
  should_pass = not @world.is_wet(pipe, working)
    and not nearest.has_any(@lists_of([:told_to_open, :opened]).difference(@crews[at].list))
    and not @world.is_dry(0, closed)

  reply = plan(@network, edit @ledger, "job{at}", "crew", ["p{pipe}"]) catch _ {
    expect not (@is_exact and should_pass)
    return
  }

  expect valves_marked(reply.text, ["close", "check"]) == nearest
  expect not @world.is_dry(0, @really_shut().union(nearest))
  for other, crew in @crews {
    expect other == at or crew.phase is not :told_to_open or not crew.list.has_any(nearest)
  }

  if @is_exact {
    dry_count = [0, 1, 2, 3].count(building => @world.is_dry(building, closed))
    expect should_pass and reply.text.contains("together: {dry_count} of 4")
  }

  // After a repair the new list may be shorter, but what the crew closed before is still closed.
  list = nearest.union(@crews[at].list)
  has_turned = @crews[at].has_turned and @crews[at].phase is :told_to_close | :cutting

  // Its pipe stays cut while it walks to the new valves.
  @crews[at] = Crew {
    phase: :told_to_close,
    pipe,
    list,
    isolation: nearest,
    has_stayed_dry: @crews[at].has_stayed_dry,
    has_turned,
  }

  @phone_crews(reply.text)
}

fn Day.finish(edit self, at: Int) {
  reply = finish(@network, edit @ledger, "job{at}", "crew")
  (to_open, had) = (valves_marked(reply.text, ["open"]), copy @crews[at].list)
  left = had.difference(to_open).union(@crews[at].left)
  (pipe, has_turned) = (@crews[at].pipe, @crews[at].has_turned)
  @crews[at] = Crew { phase: :told_to_open, pipe, list: to_open, left, has_turned }
  @left_closed.add_all(had)
  expect not @crews.any(crew => crew.isolation.has_any(to_open))

  needed = @lists_of([:told_to_close, :cutting])
  if @is_exact {
    expect to_open == had.difference(needed)
    expect valves_marked(reply.text, ["leave: needed by"]) == had.union(left).intersection(needed)
  }
}

// A crew cancels only if it really has turned no valve since the plan that put it to work.
fn Day.cancel(edit self, at: Int) {
  crew = copy @crews[at]
  if crew.has_turned { return }

  @crews[at] = Crew {}
  only_its = crew.list.difference(@all_lists())
  should_pass = crew.phase is :told_to_close and not only_its.has_any(@left_closed)
  reply = cancel(@network, edit @ledger, "job{at}", "crew") catch _ {
    expect not (@is_exact and should_pass)
    @crews[at] = crew
    return
  }

  if @is_exact {
    closed = @all_lists().union(@stuck)
    dry_count = [0, 1, 2, 3].count(building => @world.is_dry(building, closed))
    expect should_pass and reply.text.contains("together: {dry_count} of 4")
  }
}

// Has a crew do whatever comes next.
fn Day.advance(edit self, at: Int, new_pipe: Int) {
  match @crews[at].phase {
    :idle => @plan(at, new_pipe)
    :told_to_close => {
      @turned_off.add_all(@crews[at].isolation)
      @crews[at].phase = :cutting
      @crews[at].has_turned = true
      if not @is_exposed(@crews[at]) { @crews[at].has_stayed_dry = true }
    }
    :cutting => @finish(at)
    :told_to_open => {
      @turned_off.remove_all(@crews[at].list)
      @kept_shut.remove_all(@crews[at].list)
      @crews[at].phase = :opened
      @crews[at].has_turned = true

      // Even a crew that has been warned may still be in its trench.
      expect not @crews.any(crew => crew.has_stayed_dry and @has_water(crew))
    }
    :opened => {
      _ = sign_off(@network, edit @ledger, "job{at}", "crew")
      @left_closed.remove_all(@crews[at].list)
      @crews[at] = Crew {}
    }
  }
}

fn Day.is_exposed(self, crew: Crew) -> Bool {
  crew.phase is :told_to_close | :cutting and @world.is_wet(crew.pipe, crew.isolation)
}

fn Day.really_shut(self) -> Set<Text> {
  @turned_off.union(@kept_shut).difference(@leaking).union(@stuck)
}

fn Day.has_water(self, crew: Crew) -> Bool { @world.is_wet(crew.pipe, @really_shut()) }

// A broken valve may leak or hold, and a repaired one may be left open or as it was.
fn Day.break_or_repair(edit self, valve: Text, lets_water_by: Bool) {
  if @all_lists().has(valve) { @is_exact = false }
  if @broken.has(valve) {
    @repair(valve)
    if lets_water_by {
      @turned_off.swap_remove(valve)
      @kept_shut.swap_remove(valve)
    }
  } else {
    @broken.add(valve)
    if lets_water_by { @leaking.add(valve) }
    for edit crew in @crews { crew.isolation.swap_remove(valve) }
    @obey(valve, mark_broken(@network, edit @ledger, valve).text)
  }
}

// A fitter who does as the reply says floods nobody, unless the protected building needs the valve.
fn Day.repair(edit self, valve: Text) {
  held = valves_marked(report.status(@network, @ledger), ["needed by", "being opened by"])
  dry_crews = @crews.filter(crew => crew.has_stayed_dry and not @has_water(crew))
  was_cut_off = @world.is_dry(0, held.union(@stuck))

  @broken.swap_remove(valve)
  @leaking.swap_remove(valve)
  @stuck.swap_remove(valve)
  reply = mark_repaired(@network, edit @ledger, valve).text
  @obey(valve, reply)

  if was_cut_off and not @world.is_dry(0, held.union(@stuck)) {
    expect not reply.contains("Keep it closed") and not reply.contains("b0 is dry")
  } else {
    expect not dry_crews.any(crew => @has_water(crew))
  }
}

// Any valve may turn out to be stuck shut, whether or not it's claimed or already broken.
fn Day.stick(edit self, valve: Text) {
  if @all_lists().has(valve) { @is_exact = false }
  @broken.add(valve)
  @stuck.add(valve)
  for edit crew in @crews { crew.isolation.swap_remove(valve) }
  @obey(valve, mark_broken(@network, edit @ledger, valve, is_shut: true).text)
}

// Whoever reported on a valve does what the reply says.
fn Day.obey(edit self, valve: Text, reply: Str) {
  if reply.contains("Keep it closed") { @kept_shut.add(valve) }
  @phone_crews(reply)
}

// Tells the crews that a warning names not to open a valve.
fn Day.phone_crews(edit self, warnings: Str) {
  for line in warnings.lines() {
    (need, some(whom)) = line.cut_text(". Tell ") else continue
    for at, edit crew in @crews {
      if whom.contains("job{at} ") { crew.list.retain(valve => not need.ends_with(" {valve}")) }
    }
  }
}

// Looks at the water and the status after a step.
fn Day.inspect(edit self) {
  expect not @world.is_dry(0, @turned_off)

  status = report.status(@network, @ledger)
  for at, crew in @crews {
    is_warned = status.contains("job{at} (crew crew) is NOT ISOLATED")
    expect is_warned == @is_exposed(crew)
    if crew.phase is :cutting and @world.is_wet(crew.pipe, @turned_off.difference(@broken)) {
      expect not @is_exact and is_warned
    }
  }

  // Nobody has to run `status` to learn that a crew must be stopped: some reply has said so.
  lists = @crews.map(crew => crew.list)
  @phone_crews(status)
  expect @crews.map(crew => crew.list) == lists

  closed = valves_marked(status, ["needed by", "being opened by"])
  expect closed.has_all(@turned_off) and (closed == @all_lists() or not @is_exact)
  expect closed.has_all(@kept_shut)
  shut = closed.union(@stuck)
  dry = [0, 1, 2, 3].filter(building => @world.is_dry(building, shut)).map(it => "b{it}")
  names = if dry.is_empty() { "" } else { " ({dry.join(", ")})" }
  expect status.contains("together: {dry.size} of 4{names}\n")
  expect status.ends_with("WARNING: protected building b0 is dry.\n") == dry.has("b0")

  for at in 0..@crews.size {
    if @has_water(@crews[at]) { @crews[at].has_stayed_dry = false }
  }
}

fn Day.end(edit self) {
  for at in 0..4 {
    while @crews[at].phase is not :idle {
      @advance(at, 0)
      @inspect()
    }
  }

  expect @turned_off.is_empty() and @kept_shut.is_empty() and @ledger.jobs.is_empty()
}

// What may happen in one step of a day. All but a fault and a repair happen to a random crew.
type Event =
  | advance  // The crew does whatever comes next.
  | plan_again
  | finish_out_of_turn  // It finishes before it has closed its valves, or a second time.
  | cancel
  | fault(Among)  // A valve sticks shut or breaks, or else is repaired if it's already broken.
  | repair

// Which valves a fault picks from. The more that are broken, the likelier the last two are to pick
// one of those, so that repairs keep up.
type Among = all | all_or_broken | claimed_or_broken

// All that differs between one kind of day and another.
data Mix {
  steps: Int,
  events: List<(Event, Int)>,  // each with its weight
  claimed_valves_may_fail: Bool,
  sticks_shut_one_time_in: Int? = none,  // of the faults

  // A site takes over recalled valves whenever it saves. A day with stuck valves needs that, since
  // a repair can end a job's need. The others go without, to show that the ledger's own rules
  // forget no valve there, even with no help from the site.
  takes_over_when_saved: Bool,
}

fn one_in(count: Int, edit rng: random.Rng) -> Bool { rng.below(count) == 0 }

fn Mix.draw_event(self, edit rng: random.Rng) -> Event {
  events = @events.flat_map(((event, weight)) => List.filled(weight, event))
  events[rng.below(events.size)]
}

fn random_day(edit rng: random.Rng) -> Day {
  world = random_world(edit rng)
  Day { world, network: map_file.parse(world.map()) }
}

fn Day.run(edit self, edit rng: random.Rng, mix: Mix) {
  for _ in 0..mix.steps {
    at = rng.below(4)
    phase = @crews[at].phase
    match mix.draw_event(edit rng) {
      :advance => @advance(at, rng.below(pipe_count))
      :plan_again => if phase is not :idle { @plan(at, @crews[at].pipe) }
      :finish_out_of_turn => if phase is :told_to_close | :told_to_open { @finish(at) }
      :cancel => @cancel(at)
      :fault(among) => @random_fault(edit rng, mix, among)
      :repair => if rng.choice(@broken.keys()) is some(valve) {
        @break_or_repair(valve, one_in(2, edit rng))
      }
    }

    if mix.takes_over_when_saved { @ledger.take_over_recalled(@network) }
    @ledger = json.decode_saved<Ledger>(json.encode(@ledger))
    @inspect()
  }

  @end()
}

fn Day.random_fault(edit self, edit rng: random.Rng, mix: Mix, among: Among) {
  valves = match among {
    :all => @world.valves()
    :all_or_broken => if one_in(@broken.size + 1, edit rng) { @world.valves() } else { @broken }
    :claimed_or_broken => if one_in(@broken.size + 1, edit rng) { @all_lists() } else { @broken }
  }

  names = valves.keys()
  valve = rng.choice(names) else return
  if @all_lists().has(valve) and not mix.claimed_valves_may_fail { return }
  if mix.sticks_shut_one_time_in is some(count) and one_in(count, edit rng) {
    @stick(valve)
  } else {
    @break_or_repair(valve, one_in(2, edit rng))
  }
}

test "crews flood nobody and leave every valve open, when a valve breaks now and then" {
  set_time_limit(120s)
  var rng = random.new(each(0..400))
  var day = random_day(edit rng)
  mix = Mix {
    steps: 80,
    events: [(:fault(:all), 1), (:plan_again, 1), (:advance, 10)],
    claimed_valves_may_fail: one_in(2, edit rng),
    takes_over_when_saved: false,
  }

  day.run(edit rng, mix)
}

test "crews flood nobody and leave every valve open, when claimed valves break and minds change" {
  set_time_limit(120s)
  var rng = random.new(each(0..400))
  var day = random_day(edit rng)
  mix = Mix {
    steps: 120,
    events: [
      (:fault(:claimed_or_broken), 2),
      (:plan_again, 1),
      (:finish_out_of_turn, 1),
      (:advance, 8),
    ],
    claimed_valves_may_fail: true,
    takes_over_when_saved: false,
  }

  day.run(edit rng, mix)
}

test "crews flood nobody and leave every valve open, when valves stick shut and are repaired" {
  set_time_limit(120s)
  var rng = random.new(each(0..400))
  var day = random_day(edit rng)
  mix = Mix {
    steps: 120,
    events: [(:fault(:all), 2), (:repair, 1), (:plan_again, 1), (:advance, 8)],
    claimed_valves_may_fail: not one_in(4, edit rng),
    sticks_shut_one_time_in: 2,
    takes_over_when_saved: true,
  }

  day.run(edit rng, mix)
}

test "crews flood nobody and leave every valve open, when they cancel jobs before starting" {
  set_time_limit(120s)
  var rng = random.new(each(0..400))
  var day = random_day(edit rng)
  mix = Mix {
    steps: 120,
    events: [
      (:fault(:all_or_broken), 2),
      (:plan_again, 1),
      (:finish_out_of_turn, 1),
      (:cancel, 4),
      (:advance, 8),
    ],
    claimed_valves_may_fail: one_in(2, edit rng),
    sticks_shut_one_time_in: 4,
    takes_over_when_saved: true,
  }

  day.run(edit rng, mix)
  expect day.ledger.fresh_valves.is_empty()
}

test "a crew whose valves fail isn't flooded by its neighbors, even if it closes no others" {
  set_time_limit(120s)
  var rng = random.new(each(0..1000))
  var day = random_day(edit rng)
  world = copy day.world

  // The last crew gets to work first, and stays in its trench until the others have signed off.
  for at in reverse 0..4 {
    for _ in 0..6 {
      if day.crews[at].phase is not :cutting { day.advance(at, rng.below(pipe_count)) }
    }
  }

  for _ in 0..1 + rng.below(2) {
    if rng.below(2) == 0 and rng.choice(world.valves().keys()) is some(valve) { day.stick(valve) }
    crew = copy day.crews[3]
    if rng.choice(crew.isolation.keys()) is some(valve) {
      // The valves beyond it may be stuck shut.
      working = world.valves().filter(it => it != valve and not day.broken.has(it))
      for other in world.nearest(crew.pipe, working).difference(crew.isolation) {
        if rng.below(2) == 0 { day.stick(other) }
      }

      day.break_or_repair(valve, true)
    }

    day.inspect()

    if rng.below(2) == 0 and rng.choice(day.broken.keys()) is some(valve) {
      day.break_or_repair(valve, rng.below(4) == 0)
    }

    if rng.below(2) == 0 and day.crews[3].phase is not :idle { day.plan(3, day.crews[3].pipe) }
    day.inspect()
  }

  day.end()
}
