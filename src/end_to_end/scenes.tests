// The commands, maps, sites and checks that tests on several subjects share.
import codec
import sha256
import server/scenarios { run_command, write_file }
import /src/main { failure, site_files, with_site }
import /src/samples { campus_map, hour }

pub const plan_leak = "plan leak north --crew ann"
pub const plan_meter = "plan meter east --crew bob"
pub const plan_drain = "plan drain west --crew cy"
pub const finish_leak = "finish leak --crew ann"
pub const finish_meter = "finish meter --crew bob"
pub const finish_drain = "finish drain --crew cy"
pub const sign_off_leak = "signoff leak --crew ann"
pub const sign_off_drain = "signoff drain --crew cy"
pub const cancel_leak = "cancel leak --crew ann"
pub const cancel_meter = "cancel meter --crew bob"
pub const unbook_leak = "unbook leak --crew ann"

// Returns the command that books a job between two hours of 1 March.
pub fn book(job_and_pipes: Str, crew: Str, from: Int, to: Int) -> Text {
  "book {job_and_pipes} --crew {crew} --from {hour(from)} --to {hour(to)}"
}

pub const book_tap = "book tap lane --crew bob --from 2027-03-01T14:00 --to 2027-03-02T09:00"

pub const busy_day: [Str] = [plan_leak, "plan tap field --crew eve", "finish tap --crew eve"]

// These are run after `busy_day`, while job leak is working on north and job tap has finished.
pub table Change      | arguments: Str {
  share_a_valve       | "plan joint north --crew cy"
  need_an_opening     | "plan meter east --crew bob"
  endanger_the_clinic | "plan drain west --crew dee"
  plan_again          | "plan leak north --crew ann"
  finish              | "finish leak --crew ann"
  finish_again        | "finish tap --crew eve"
  sign_off            | "signoff tap --crew eve"
  cancel              | "cancel leak --crew ann"
  break_a_valve       | "broken V2"
  stick_a_valve       | "broken V4 --shut"
  protect_the_halls   | "remap halls.map"
  book                | "book meter west --crew bob --from 2027-03-01T08:00 --to 2027-03-01T12:00"
}

// Only V2 and V3 keep the water from job tap.
pub const behind_v3: [Str] = [
  plan_leak,
  "plan tap field --crew di",
  "broken V3 --shut",
  "broken V6",
]

pub const tap_is_exposed = "WARNING: tap (crew di) is NOT ISOLATED. Stop work, and plan it again."

// city -A- a -B- b -C- c -D- city, and b -N- n -M- city
pub const fork_map = """
  source city
  pipe a b c n
  valve A city a
  valve B a b
  valve C b c
  valve D c city
  valve N b n
  valve M n city
  """

// On fork_map, Ann is at work on a, and Cy has been told to open C and D.
pub const list_is_out: [Str] = [
  "plan leak a --crew ann",
  "plan tap c --crew cy",
  "finish tap --crew cy",
]

// The ways that Cy comes to be told not to open C, after `list_is_out`.
pub const recalls: [Str] = [
  "plan meter n --crew bob; broken B",
  "broken B; plan meter n --crew bob",
  "broken B; broken N --shut",
  "plan meter n --crew bob; remap bypass.map",
  "plan meter n --crew bob; lose the map; init bypass.map",
]

// Three mains feed the core, and a lane runs off the east one.
pub const mains_map = """
  source city
  pipe north east west core lane
  valve V1 city north
  valve V2 city east
  valve V3 city west
  valve V4 north core
  valve V5 east core
  valve V6 west core
  valve V7 east lane
  building library north
  building labs east
  building halls north west
  building pavilion lane
  protected clinic core
  """

// Ann is told not to open V1, and then moved.map shows that meter never needed it.
pub fn with_recalled_valve(scene: fn()) {
  with_site([plan_leak, plan_meter, finish_leak, "broken V2"], () => {
    write_file("moved.map", campus_map.replace("V2 north east", "V2 north west"))
    scene()
  })
}

// The corrected map shows that the library is protected, and that east has a bypass.
pub fn with_corrected_map(scene: fn()) {
  with_site([plan_leak, plan_meter], () => {
    protected = campus_map.replace("building library", "protected library")
    write_file("corrected.map", concat([protected, "valve V7 city east\n"]))
    scene()
  })
}

// The site is as the release that added `book` saved it, with two jobs at work and two bookings.
pub fn with_site_from_book_release(scene: fn()) {
  with_site([], map: mains_map, () => {
    write_file(
      "site/ledger.json",
      """
        \{"broken": [], "stuck_shut": [],
          "map_checksums": ["{codec.hex(sha256.sha256(mains_map))}"],
          "jobs": \{
            "leak": \{"crew": "ann", "pipes": ["north"], "claims": ["V1", "V4"],
              "stage": \{"working": ["V1", "V4"]}},
            "tap": \{"crew": "di", "pipes": ["lane"], "claims": ["V7"],
              "stage": \{"working": ["V7"]}}},
          "bookings": \{
            "meter": \{"crew": "bob", "pipes": ["east"],
              "period": \{"from": "2027-03-01T08:00", "to": "2027-03-01T12:00"}},
            "drain": \{"crew": "cy", "pipes": ["west"],
              "period": \{"from": "2027-03-01T12:00", "to": "2027-03-01T16:00"}}}}
        """,
    )
    scene()
  })
}

pub fn expect_left_closed(job: Str, crew: Str, valves: Str) {
  before = site_files()
  expect run_command("cancel {job} --crew {crew}") == failure(
    1,
    "refused: {valves} may have been left closed for job {job}, so finish it and sign it off",
  )
  expect site_files() == before
}

pub const map_changed =
  "the map was changed by hand: run `remap` with the right one, or put back the exact file"

pub fn expect_every_command_to_stop() {
  before = site_files()
  for command in Change.all.map(it => it.arguments)
      + ["status", "schedule", "repaired V1", "finish j --crew c", "unbook j --crew c"] {
    if not command.starts_with("remap") { expect run_command(command) == failure(3, map_changed) }
  }

  expect run_command("init first.map") == failure(1, "refused: that folder is already set up")
  expect site_files() == before
}
