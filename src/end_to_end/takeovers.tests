// The valves that an exposed job takes over, and those that a warning takes back from a list.
import server/scenarios { remove_file, run_command, write_file }
import /src/main { failure, last_reply, output, play, with_site }
import /src/samples { campus_map }
import ./scenes {
  behind_v3, expect_left_closed, finish_leak, finish_meter, fork_map, list_is_out, plan_leak,
  plan_meter, recalls, sign_off_leak, tap_is_exposed, with_recalled_valve,
}

test "a repair doesn't free the valves that keep an exposed job dry" with scenarios {
  with_site([plan_leak, plan_meter, "broken V2", "repaired V2"], () => {
    expect output(finish_meter) == """
      Job meter is finished.
      Open 0 valves:
      Leave 3 valves:
        V2  leave: needed by leak (crew ann)
        V3  leave: needed by leak (crew ann)
        V6  leave: needed by leak (crew ann)
      Sign off when you've done that.
      """
  })
}

const line_map = """
  source city
  pipe a b c d
  valve V1 city a
  valve V2 a b
  valve V3 b c
  valve V4 c d
  building library a
  building labs d
  """

// On line_map, Ann is at work on a, and Bob on d.
const at_both_ends: [Str] = ["plan one a --crew ann", "plan two d --crew bob"]

test "planning an exposed job again doesn't free the valves that keep it dry" with scenarios {
  with_site(at_both_ends, map: line_map, () => {
    play("broken V4")
    expect output("plan two d --crew bob") == """
      Job two is approved.
      Close 1 valve before you start:
        V3  close
      Leave 3 valves:
        V1  leave: this job still holds it from earlier
        V2  leave: this job still holds it from earlier
        V4  leave: this job still holds it from earlier
      Dry buildings, for all jobs together: 2 of 2 (labs, library)
      """
    expect output("finish one --crew ann") == """
      Job one is finished.
      Open 0 valves:
      Leave 2 valves:
        V1  leave: needed by two (crew bob)
        V2  leave: needed by two (crew bob)
      Sign off when you've done that.
      """
    expect output("finish two --crew bob").contains("Open 4 valves:")
  })
}

test "an exposed job's refused plan names the neighbor whose valves it would have kept"
    with scenarios {
  ring_map = line_map + "\npipe e\nvalve V5 d e\nvalve V6 e city\nprotected clinic a e"
  with_site(at_both_ends + ["broken V4", "broken V5"], map: ring_map, () => {
    expect run_command("plan two d --crew bob")
      == failure(1, "refused: together with one, that would cut off protected building clinic")
  })
}

test "repairing a stuck valve doesn't free the valves that keep an exposed job dry" with scenarios {
  with_site(behind_v3, () => {
    expect output("repaired V3") == """
      Valve V3 is recorded as working.
      Keep it closed if you can: it's needed by tap (crew di).
      {tap_is_exposed}
      """
    expect output("status").contains("  V3  needed by tap (crew di)\n")
    expect output(finish_leak) == """
      Job leak is finished.
      Open 0 valves:
      Leave 2 valves:
        V1  leave: needed by tap (crew di)
        V2  leave: needed by tap (crew di)
      Sign off when you've done that.
      """
    expect_left_closed("tap", "di", "V1, V2, V3, V6")
    expect output("finish tap --crew di").contains("Open 4 valves:")
  })
}

test "a repaired stuck valve counts as open if that alone gives the clinic its water"
    with scenarios {
  with_site(behind_v3 + ["broken V4 --shut"], () => {
    expect output("repaired V4") == "Valve V4 is recorded as working.\n{tap_is_exposed}"
    expect output("status").contains("Closed valves: 3\n")
  })
}

test "a repaired stuck valve is taken over if opening it would leave the clinic dry"
    with scenarios {
  with_site(behind_v3 + ["broken V4 --shut"], () => {
    expect output("repaired V3") == """
      Valve V3 is recorded as working.
      Keep it closed if you can: it's needed by tap (crew di).
      {tap_is_exposed}
      WARNING: protected building clinic is dry.
      """
  })
}

test "a repaired stuck valve that a job holds is taken over, even if a protected building needs it"
    with scenarios {
  with_site([plan_meter, "plan tap field --crew di", "broken V3 --shut", "broken V6"], () => {
    write_file("new.map", campus_map.replace("building labs", "protected labs"))
    play("remap new.map")
    expect output("repaired V3").contains("it's needed by meter (crew bob), tap (crew di).")
  })
}

test "a valve comes off a list if a break makes another job need it" with scenarios {
  with_site([plan_leak, plan_meter, finish_leak], () => {
    expect output("broken V2").ends_with("meter now needs V1. Tell leak (crew ann) not to open it.")
    expect output(finish_leak)
      .contains("Open 0 valves:\nLeave 2 valves:\n  V1  leave: needed by meter")

    // Ann may be working from the first list, so V1 can't be trusted until she signs off.
    expect run_command(plan_meter)
      == failure(1, "refused: job leak is opening V1, so wait for its sign-off")
    play(sign_off_leak)
    expect output(plan_meter).contains("Close 3 valves before you start:\n  V1  close")
  })
}

test "a valve that a break takes off a list is opened by the job that needed it" with scenarios {
  with_site([plan_leak, plan_meter, finish_leak], () => {
    expect output("broken V2") == """
      Valve V2 is recorded as broken.
      Keep it closed if you can: it's needed by meter (crew bob).
      WARNING: meter (crew bob) is NOT ISOLATED. Stop work, and plan it again.
      WARNING: meter now needs V1. Tell leak (crew ann) not to open it.
      """
    expect run_command(plan_meter)
      == failure(1, "refused: job leak is opening V1, so wait for its sign-off")
    expect output(sign_off_leak) == """
      Job leak is signed off.
      Dry buildings, for all jobs together: 3 of 5 (labs, library, pavilion)
      """
    expect output(finish_meter) == """
      Job meter is finished.
      Open 4 valves:
        V1  open: no other job needs it
        V2  open: no other job needs it, but it was reported broken
        V3  open: no other job needs it
        V6  open: no other job needs it
      Sign off when you've done that.
      """
  })
}

test "a warning names every crew that has the valve on its list" with scenarios {
  plans: [Str] = [plan_leak, plan_meter, "plan tap field --crew cy"]
  with_site(plans + [finish_leak, "broken V2", finish_meter], () => {
    expect output("broken V6")
      .contains("tap now needs V1. Tell leak (crew ann), meter (crew bob) not to open it.")
  })
}

test "a plan that makes an exposed job need a listed valve says whom to stop" with scenarios {
  with_site(list_is_out, map: fork_map, () => {
    expect not output("broken B").contains("Tell")
    expect output("plan meter n --crew bob") == """
      Job meter is approved.
      Close 2 valves before you start:
        M  close
        N  close
      Dry buildings, for all jobs together: 0 of 0
      WARNING: leak (crew ann) is NOT ISOLATED. Stop work, and plan it again.
      WARNING: leak now needs C. Tell tap (crew cy) not to open it.
      WARNING: leak now needs D. Tell tap (crew cy) not to open it.
      """
  })
}

// What may come after one of the `recalls`, including the ways that Ann stops needing C.
const reliefs: [Str] = [
  "status",
  "finish leak --crew ann",
  "repaired B; plan leak a --crew ann",
  "repaired N",
  "remap apart.map",
  "damage the map; remap apart.map",
  "edit the map; remap apart.map",
  "lose the map; init apart.map",
]

test "a valve that any warning takes back ends up on a list, whatever comes next" with scenarios {
  (recall, relief) = (each(recalls), each(reliefs))
  with_site(list_is_out, map: fork_map, () => {
    write_file("bypass.map", fork_map + "\nvalve X a b")
    write_file("apart.map", fork_map.replace("B a b", "B a city") + "\nvalve X a city")
    expect last_reply(recall).contains("needs C. Tell tap (crew cy) not to open it.")

    play(relief)
    play("signoff tap --crew cy")
    expect output("finish leak --crew ann").contains("  C  open")
  })
}

test "a valve that a warning took back isn't forgotten under a new map" with scenarios {
  with_recalled_valve(() => {
    expect not output("remap moved.map").contains("WARNING")
    play(sign_off_leak)
    expect output(finish_meter).contains("V1  open")
  })
}

test "a valve that a warning took back isn't forgotten if the old map was lost" with scenarios {
  with_recalled_valve(() => {
    remove_file("site/map")
    play("init moved.map")
    play(sign_off_leak)
    expect output(finish_meter).contains("V1  open")
  })
}
