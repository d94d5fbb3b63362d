// What happens while a protected building is dry.
import server/scenarios { run_command, write_file }
import /src/main { failure, last_reply, output, play, with_site }
import /src/samples { campus_map }
import ./scenes {
  cancel_meter, finish_leak, finish_meter, plan_drain, plan_leak, plan_meter, with_corrected_map,
}

const library_is_dry = "WARNING: protected building library is dry."

test "a map that shows a protected building dry is taken, and the crews are warned" with scenarios {
  with_corrected_map(() => {
    expect output("remap corrected.map") == """
      The map has 7 pipes, 7 valves and 5 buildings (2 protected).
      WARNING: meter (crew bob) is NOT ISOLATED. Stop work, and plan it again.
      {library_is_dry}
      """
    expect run_command("plan tap field --crew cy")
      == failure(1, "refused: protected building library is already dry")
  })
}

// Jobs leak and meter leave labs, library and pavilion dry, and halls has water.
test "whichever buildings a new map protects, each report names those that are dry" with scenarios {
  set_time_limit(120s)
  by_name: [Str] = ["halls", "labs", "library", "pavilion"]
  protected = by_name.filter(_ => each(false, true))
  arrival = each("remap new.map", "lose the map; init new.map")
  with_site([plan_leak, plan_meter], () => {
    var map = concat([campus_map, "valve V7 city east\n"])
    for name in protected { map = map.replace("building {name}", "protected {name}") }
    write_file("new.map", map)

    // The bypass feeds the labs, until it sticks shut.
    for (script, dry) in [
      (arrival, "library pavilion"),
      ("broken V7 --shut", "labs library pavilion"),
      ("broken V4", "labs library pavilion"),
      ("status", "labs library pavilion"),
      ("repaired V7", "library pavilion"),
    ] {
      names = protected.filter(name => dry.contains(name))
      (_, after) = last_reply(script).cut_text("meter (crew bob) is NOT ISOLATED.")
      expect after
        == " Stop work, and plan it again."
          + names.map(name => "\nWARNING: protected building {name} is dry.").join("")

      // Nothing encloses east while the bypass is stuck, and that reason comes first.
      if names.first() is some(first) {
        for plan in [plan_leak, plan_meter, plan_drain, "plan tap field --crew cy"] {
          if plan == plan_meter and dry.contains("labs") {
            expect run_command(plan).stderr.contains("no set of working valves")
            continue
          }

          expect run_command(plan)
            == failure(1, "refused: protected building {first} is already dry")
        }
      }
    }
  })
}

test "valves that are stuck shut are recorded even if they cut off the clinic" with scenarios {
  with_site(["broken V4 --shut"], () => {
    warning = "WARNING: protected building clinic is dry."
    expect output("broken V3 --shut") == "Valve V3 is recorded as stuck shut.\n{warning}"
    expect output("status") == """
      Open jobs: 0
      Closed valves: 0
      Broken valves: V3, V4
      Stuck shut: V3, V4
      Dry buildings, for all jobs together: 1 of 5 (clinic)
      {warning}
      """
  })
}

test "a plan's other refusals come before a building that's already dry" with scenarios {
  with_corrected_map(() => {
    play("remap corrected.map")
    play(finish_leak)
    for (command, reason) in [
      ("plan j moon --crew c", "the map has no pipe moon"),
      ("plan j city --crew c", "no set of working valves keeps every source away from that work"),
      ("plan j north --crew c", "job leak is opening V1, so wait for its sign-off"),
      ("plan meter west --crew bob", "job meter is already open, on east"),
      ("plan meter east --crew ann", "job meter belongs to crew bob"),
    ] {
      expect run_command(command) == failure(1, "refused: {reason}")
    }
  })
}

test "ending a job, a repair or a corrected map lets plans be approved again" with scenarios {
  way_out =
    each("{finish_meter}; signoff meter --crew bob", cancel_meter, "repaired V4", "remap fed.map")
  with_site([plan_meter, "broken V4 --shut"], () => {
    write_file("fed.map", campus_map.replace("clinic south", "clinic south west"))
    plan_tap = "plan tap field --crew cy"
    expect run_command(plan_tap) == failure(1, "refused: protected building clinic is already dry")
    expect not play(way_out).any(reply => reply.contains("WARNING"))
    expect output(plan_tap).starts_with("Job tap is approved.")
  })
}
