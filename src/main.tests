// Runs the real main on a simulated machine, for the tests in end_to_end/.
import server/scenarios { CommandResult, read_file, remove_file, run_command, write_file }
import ./samples { campus_map }

// Runs the scene on a machine that has no site yet. Its file first.map holds `map`, and halls.map
// is the campus with the halls protected.
pub fn with_machine(map: [u8] = campus_map, scene: fn()) {
  halls_map = campus_map.replace("building halls", "protected halls")
  files: [(Str, [u8])] = [("first.map", map), ("halls.map", halls_map)]
  scenarios.run(main, autostart: false, settings: ["VALVES_SITE=site"], files: files, scene)
}

// Sets up a site with first.map, plays each of the scripts on it, and then runs the scene.
pub fn with_site(scripts: [Str], map: [u8] = campus_map, scene: fn()) {
  with_machine(map: map, () => {
    play("init first.map")
    for script in scripts { play(script) }
    scene()
  })
}

// Runs a script such as "lose the map; init new.map", and returns what each of its steps printed.
pub fn play(script: Str) -> ignorable List<Text> {
  script.split_text("; ").map(step => take_step(step))
}

pub fn last_reply(script: Str) -> Text { play(script).last() else panic("a script has a step") }

// Damages the site, or runs a command that has to succeed.
fn take_step(step: Str) -> Text {
  match step {
    "lose the map" => remove_file("site/map")
    "damage the map" => write_file("site/map", "valve")
    "edit the map" => write_file("site/map", campus_map.replace("protected clinic south\n", ""))
    "use the first release's ledger" => write_file("site/ledger.json", first_release_ledger)
    else => return output(step)
  }

  ""
}

// Returns what a command prints, less its last newline. The command has to succeed.
pub fn output(arguments: Str) -> Text {
  result = run_command(arguments)
  expect result.stderr == "" and result.exit_code == 0
  result.stdout.trim_suffix("\n")
}

pub fn failure(exit_code: Int, message: Str) -> CommandResult {
  CommandResult { exit_code, stderr: "valves: {message}\n" }
}

pub fn site_files() -> List<Text?> {
  [read_file("site/locks"), read_file("site/map"), read_file("site/ledger.json")]
}

pub fn contents_of(file: Str) -> Text {
  read_file(file) else panic("the test's machine has that file")
}

// The ledger of `busy_day`, as the first release saved it, with no checksum of the map.
pub const first_release_ledger = """
  \{"broken": [], "jobs": \{
    "leak": \{"crew": "ann", "pipes": ["north"], "claims": ["V1", "V2"],
      "stage": \{"working": ["V1", "V2"]}},
    "tap": \{"crew": "eve", "pipes": ["field"], "claims": ["V6"],
      "stage": \{"reopening": ["V6"]}}}}
  """
