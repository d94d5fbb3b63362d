// Runs the real main on a simulated machine, for the tests in end_to_end/.
import server/scenarios { CommandResult, read_file, remove_file, run_command, write_file }
import ./end_to_end/scenes {
  Change, cancel_leak, finish_leak, finish_meter, plan_leak, plan_meter, unbook_leak,
}
import ./samples { campus_map }

// Runs the scene on a machine that has no site yet. Its file first.map holds `map`, and halls.map
// is the campus with the halls protected.
pub fn with_machine(map: [u8] = campus_map, scene: fn()) {
  halls_map = campus_map.replace("building halls", "protected halls")
  files: [(Str, [u8])] = [("first.map", map), ("halls.map", halls_map)]
  scenarios.run(main, autostart: false, settings: ["VALVES_SITE=site"], files: files, scene)
}

// Sets up a site with first.map, plays each of the scripts on it, and then runs the scene.
pub fn with_site(scripts: [Str], map: [u8] = campus_map, scene: fn()) {
  with_machine(map: map, () => {
    play("init first.map")
    for script in scripts { play(script) }
    scene()
  })
}

// Runs a script such as "lose the map; init new.map", and returns what each of its steps printed.
pub fn play(script: Str) -> ignorable List<Text> {
  script.split_text("; ").map(step => take_step(step))
}

pub fn last_reply(script: Str) -> Text { play(script).last() else panic("a script has a step") }

// Damages the site, or runs a command that has to succeed.
fn take_step(step: Str) -> Text {
  match step {
    "lose the map" => remove_file("site/map")
    "damage the map" => write_file("site/map", "valve")
    "edit the map" => write_file("site/map", campus_map.replace("protected clinic south\n", ""))
    "use the first release's ledger" => write_file("site/ledger.json", first_release_ledger)
    else => return output(step)
  }

  ""
}

// Returns what a command prints, less its last newline. The command has to succeed.
pub fn output(arguments: Str) -> Text {
  result = run_command(arguments)
  expect result.stderr == "" and result.exit_code == 0
  result.stdout.trim_suffix("\n")
}

pub fn failure(exit_code: Int, message: Str) -> CommandResult {
  CommandResult { exit_code, stderr: "valves: {message}\n" }
}

pub fn site_files() -> List<Text?> {
  [read_file("site/locks"), read_file("site/map"), read_file("site/ledger.json")]
}

pub fn contents_of(file: Str) -> Text {
  read_file(file) else panic("the test's machine has that file")
}

// The ledger of `busy_day`, as the first release saved it, with no checksum of the map.
pub const first_release_ledger = """
  \{"broken": [], "jobs": \{
    "leak": \{"crew": "ann", "pipes": ["north"], "claims": ["V1", "V2"],
      "stage": \{"working": ["V1", "V2"]}},
    "tap": \{"crew": "eve", "pipes": ["field"], "claims": ["V6"],
      "stage": \{"reopening": ["V6"]}}}}
  """

test "a new site has no jobs, and can't be set up again" with scenarios {
  with_machine(() => {
    expect output("init first.map")
      == "The map has 7 pipes, 6 valves and 5 buildings (1 protected)."
    expect output("status")
      == "Open jobs: 0\nClosed valves: 0\nDry buildings, for all jobs together: 0 of 5"
    expect run_command("init first.map") == failure(1, "refused: that folder is already set up")
  })
}

test "a bad map or a wrong folder is reported" with scenarios {
  with_site([], () => {
    write_file("bad.map", "source s\npipe a\n")
    expect run_command("--site other init bad.map")
      == failure(2, "the map can't be used: line 2: pipe a isn't connected to any source")
    expect run_command("--site other init none.map")
      == failure(2, `the map can't be used: "none.map": no such file or folder`)
    expect run_command("--site other status")
      == failure(2, "that folder hasn't been set up with `init`")
    expect run_command("VALVES_SITE= status")
      == failure(2, "name the shared folder with --site or VALVES_SITE")
  })
}

test "two crews share a valve, and the last to finish opens it" with scenarios {
  with_site([plan_leak], () => {
    expect output(plan_meter) == """
      Job meter is approved.
      Close 3 valves before you start:
        V2  check that it's closed: shared with leak (crew ann)
        V3  close
        V6  close
      Dry buildings, for all jobs together: 3 of 5 (labs, library, pavilion)
      """
    expect output(finish_leak) == """
      Job leak is finished.
      Open 1 valve:
        V1  open: no other job needs it
      Leave 1 valve:
        V2  leave: needed by meter (crew bob)
      Sign off when you've done that.
      """
    expect output("status") == """
      Open jobs: 2
        leak (crew ann)  finished, but not signed off, on north
        meter (crew bob)  working on east
      Closed valves: 4
        V1  being opened by leak (crew ann)
        V2  needed by meter (crew bob)
        V3  needed by meter (crew bob)
        V6  needed by meter (crew bob)
      Dry buildings, for all jobs together: 3 of 5 (labs, library, pavilion)
      """
    expect output(finish_meter).contains("Open 3 valves:\n  V2  open")
    expect output(finish_leak).contains("V2  leave: being opened by meter (crew bob)")
    expect output("signoff meter --crew bob")
      == "Job meter is signed off.\nDry buildings, for all jobs together: 0 of 5"
    expect output(finish_leak).contains("V2  leave: another job has opened it since")
  })
}

test "each refusal about a job or a valve says why, and changes nothing" with scenarios {
  with_site([plan_meter, "plan tap field --crew cy", plan_leak, finish_leak], () => {
    before = read_file("site/ledger.json")
    for (command, reason) in [
      ("plan j moon --crew c", "the map has no pipe moon"),
      ("plan j city --crew c", "no set of working valves keeps every source away from that work"),
      ("plan j south --crew c", "that would cut off protected building clinic"),
      ("plan j west --crew c", "together with meter, that would cut off protected building clinic"),
      ("plan j north --crew c", "job leak is opening V1, so wait for its sign-off"),
      ("plan meter west --crew bob", "job meter is already open, on east"),
      ("finish meter --crew ann", "job meter belongs to crew bob"),
      ("broken V9", "the map has no valve V9"),
      ("broken V9 --shut", "the map has no valve V9"),
      ("repaired V9", "the map has no valve V9"),
      ("finish j --crew ann", "there's no open job j"),
      ("cancel j --crew ann", "there's no open job j"),
      ("cancel tap --crew ann", "job tap belongs to crew cy"),
      ("cancel leak --crew bob", "job leak belongs to crew ann"),
      (cancel_leak, "job leak is finished, so sign it off"),
      (
        "signoff tap --crew cy",
        "job tap has to be finished first, to get its list of valves to open",
      ),
    ] {
      expect run_command(command) == failure(1, "refused: {reason}")
    }

    expect run_command("plan 'a b' north --crew c").exit_code == 2
    expect run_command("plan j --crew c").exit_code == 2
    expect read_file("site/ledger.json") == before
  })
}

test "a ledger that's damaged or lost isn't taken as empty" with scenarios {
  with_site([plan_leak], () => {
    damage = each(none, "", "\{}", `{"jobs":`)
    if damage is some(text) {
      write_file("site/ledger.json", text)
    } else {
      remove_file("site/ledger.json")
    }

    result = run_command(plan_meter)
    expect result.exit_code == 3 and result.stdout == "" and result.stderr.contains("ledger.json")
  })
}

const locks_lost =
  "the site has lost its file `locks`: once no command is running, make an empty one"

test "a lost file of locks is reported, and `init` doesn't make another" with scenarios {
  with_site([plan_leak], () => {
    remove_file("site/locks")
    expect run_command(plan_meter) == failure(3, locks_lost)
    expect run_command("init first.map") == failure(3, locks_lost)
    expect read_file("site/locks") is none

    write_file("site/locks", "")
    expect output("status").contains("V1  needed by leak")
  })
}

test "whichever file a site has lost, a command that fails leaves it as it was" with scenarios {
  lost = each("locks", "map", "ledger.json")
  command = each(
    "init first.map",
    "remap first.map",
    "status",
    plan_meter,
    finish_leak,
    cancel_leak,
    "schedule",
    Change.book.arguments,
  )
  with_site([plan_leak], () => {
    remove_file("site/{lost}")
    before = site_files()
    puts_map_back = lost == "map" and command.ends_with(".map")
    expect (run_command(command).exit_code == 0) == puts_map_back
    expect puts_map_back or site_files() == before
  })
}

// Has job a working behind V6, and job b finished.
fn saved_ledger(a_claims: Str = `"V6"`, b_opens: Str = `"V5"`, broken: Str = "") -> Text {
  a = `{"crew":"c","pipes":["field"],"claims":[` + a_claims + `],"stage":{"working":["V6"]}}`
  b = `{"crew":"c","pipes":["west"],"claims":["V6","V5"],"stage":{"reopening":[` + b_opens + "]}}"
  `{"jobs":{"a":` + a + `,"b":` + b + `},"broken":[` + broken + "]}"
}

test "a ledger that contradicts itself gives no crew a list" with scenarios {
  with_site([], () => {
    for (saved, problem) in [
      (saved_ledger(a_claims: ""), "a job lists a valve that it hasn't claimed"),
      (saved_ledger(b_opens: `"V4"`), "a job lists a valve that it hasn't claimed"),
      (saved_ledger(broken: `"V6"`), "a job is isolated by a broken valve"),
      (saved_ledger(b_opens: `"V6"`), "a job is opening a valve that isolates another"),
      (`{"jobs":{},"broken":[],"stuck_shut":["V1"]}`, "a valve is stuck shut but isn't broken"),
    ] {
      write_file("site/ledger.json", saved)
      result = run_command("finish b --crew c")
      expect result.exit_code == 3 and result.stdout == "" and result.stderr.contains(problem)
    }

    write_file("site/ledger.json", saved_ledger())
    expect output("finish b --crew c").contains("Open 1 valve:\n  V5")
  })
}

test "names that look like JSON are read back as they were saved" with scenarios {
  name = each(`a"b`, `a\`, `{[,:]}`, `\u0041`, "Hörsaal")
  with_site([], map: "source s\npipe {name}\nvalve {name} s {name}\n", () => {
    play("plan '{name}' '{name}' --crew '{name}'")
    expect output("status").contains("  {name}  needed by {name} (crew {name})\n")
    expect output("finish '{name}' --crew '{name}'").contains("  {name}  open")
  })
}

test "a booking that's damaged, or contradicts its job, stops the commands" with scenarios {
  with_site([plan_leak], () => {
    saved = contents_of("site/ledger.json")
    booking = `"leak":{"crew":"ann","pipes":["north"],`
      + `"period":{"from":"2027-03-01T08:00","to":"2027-03-01T12:00"}}`
    for (from, to, problem) in [
      ("ann", "bob", "a job and its booking have different crews or pipes"),
      ("north", "east", "a job and its booking have different crews or pipes"),
      ("12:00", "08:00", "the end must be after the start"),
      ("12:00", "24:00", "must be a real date and time"),
    ] {
      write_file(
        "site/ledger.json",
        saved.replace(`"bookings": {`, `"bookings": {` + booking.replace(from, to)),
      )
      result = run_command(unbook_leak)
      expect result.exit_code == 3 and result.stdout == "" and result.stderr.contains(problem)
    }

    write_file("site/ledger.json", saved.replace(`"bookings": {`, `"bookings": {` + booking))
    expect output(unbook_leak) == "Job leak is no longer booked."
  })
}

test "a map is refused if one of its pipes is connected to nothing" with scenarios {
  with_machine(() => {
    write_file("bad.map", "source city\npipe north east\nvalve V1 city north\n")
    expect run_command("init bad.map")
      == failure(2, "the map can't be used: line 2: pipe east isn't connected to any source")
  })
}
