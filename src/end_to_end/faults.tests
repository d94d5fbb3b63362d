// Valves that break, stick shut, are repaired or leave the map.
import server/scenarios { run_command, write_file }
import /src/main { failure, last_reply, output, play, with_site }
import /src/samples { campus_map, lost_fault_warning }
import ./scenes {
  finish_drain, finish_leak, plan_drain, plan_leak, plan_meter, sign_off_drain, tap_is_exposed,
}

test "a crew that finds a valve broken is warned, and gets a wider isolation" with scenarios {
  with_site([plan_leak], () => {
    warning = "WARNING: leak (crew ann) is NOT ISOLATED. Stop work, and plan it again."
    expect output("broken V2") == """
      Valve V2 is recorded as broken.
      Keep it closed if you can: it's needed by leak (crew ann).
      {warning}
      """
    expect output("status").contains("Broken valves: V2\n") and output("status").ends_with(warning)
    expect output(plan_leak) == """
      Job leak is approved.
      Close 3 valves before you start:
        V1  close
        V3  close
        V6  close
      Leave 1 valve:
        V2  leave: this job still holds it from earlier
      Dry buildings, for all jobs together: 3 of 5 (labs, library, pavilion)
      """
    expect output(finish_leak)
      .contains("V2  open: no other job needs it, but it was reported broken")
    expect output("repaired V2") == "Valve V2 is recorded as working."
  })
}

test "a valve that won't reopen isn't trusted to supply the clinic" with scenarios {
  with_site([plan_drain, finish_drain], () => {
    expect output("broken V4 --shut") == "Valve V4 is recorded as stuck shut."
    expect output(sign_off_drain)
      == "Job drain is signed off.\nDry buildings, for all jobs together: 0 of 5"
    expect run_command(plan_meter)
      == failure(1, "refused: that would cut off protected building clinic")
  })
}

test "a valve stays stuck shut until its own repair, and then counts as open" with scenarios {
  with_site(["broken V6", "broken V6 --shut", "broken V1 --shut", "broken V5"], () => {
    expect output("broken V6") == "Valve V6 is recorded as stuck shut."
    play("repaired V5")
    play("remap first.map")
    expect output("status") == """
      Open jobs: 0
      Closed valves: 0
      Broken valves: V1, V6
      Stuck shut: V1, V6
      Dry buildings, for all jobs together: 1 of 5 (pavilion)
      """
    expect output("repaired V6") == "Valve V6 is recorded as working."
    expect output("status")
      .ends_with("Stuck shut: V1\nDry buildings, for all jobs together: 0 of 5")
  })
}

test "a job's own valve that sticks shut exposes it, and is still held after the repair"
    with scenarios {
  with_site([plan_leak], () => {
    expect output("broken V2 --shut") == """
      Valve V2 is recorded as stuck shut.
      Keep it closed if you can: it's needed by leak (crew ann).
      WARNING: leak (crew ann) is NOT ISOLATED. Stop work, and plan it again.
      """
    play("repaired V2")
    expect output("status").contains("together: 1 of 5 (library)")
  })
}

test "a map that renames faulty valves is taken, with a warning for each" with scenarios {
  with_site(["plan tap field --crew di", "broken V4 --shut", "broken V2", "broken V6"], () => {
    renamed = campus_map.replace("V2 north", "V2a north").replace("V4 south", "V4a south")
    write_file("renamed.map", renamed)
    expect output("remap renamed.map") == """
      The map has 7 pipes, 6 valves and 5 buildings (1 protected).
      {tap_is_exposed}
      WARNING: faulty valve V2 isn't on the map. Report it under any new name, then run `repaired V2`.
      WARNING: faulty valve V4 isn't on the map. Report it under any new name, then run `repaired V4`.
      """
  })
}

test "whichever faulty valves a map lacks, each report ends with them until they're repaired"
    with scenarios {
  set_time_limit(120s)
  by_name: [Str] = ["V2", "V4", "V6"]
  renamed = by_name.filter(_ => each(false, true))
  arrival = each("remap new.map", "lose the map; init new.map")
  with_site(["broken V6", "broken V2 --shut", "broken V4"], () => {
    var map = campus_map.replace("valve V5", "valve V5a"), lost = copy renamed
    for valve in renamed { map = map.replace("valve {valve}", "valve {valve}a") }
    write_file("new.map", map)

    for script in [
      arrival,
      "status",
      "schedule",
      "broken V3",
      "repaired V3",
      "repaired V4",
      "status",
    ] {
      if script == "repaired V4" { lost.retain(valve => valve != "V4") }
      reply = last_reply(script) + "\n"
      expect reply.ends_with(lost.map(valve => lost_fault_warning(valve)).join(""))
      expect reply.count("WARNING") == lost.size
    }

    expect not output(plan_leak).contains("WARNING")
  })
}
