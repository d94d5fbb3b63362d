// Setting up the shared folder, and finding its files lost or damaged.
import server/scenarios { read_file, remove_file, run_command, write_file }
import /src/main { contents_of, failure, output, play, site_files, with_machine, with_site }
import ./scenes { Change, cancel_leak, finish_leak, plan_leak, plan_meter, unbook_leak }

test "a new site has no jobs, and can't be set up again" with scenarios {
  with_machine(() => {
    expect output("init first.map")
      == "The map has 7 pipes, 6 valves and 5 buildings (1 protected)."
    expect output("status")
      == "Open jobs: 0\nClosed valves: 0\nDry buildings, for all jobs together: 0 of 5"
    expect run_command("init first.map") == failure(1, "refused: that folder is already set up")
  })
}

test "a bad map or a wrong folder is reported" with scenarios {
  with_site([], () => {
    write_file("bad.map", "source s\npipe a\n")
    expect run_command("--site other init bad.map")
      == failure(2, "the map can't be used: line 2: pipe a isn't connected to any source")
    expect run_command("--site other init none.map")
      == failure(2, `the map can't be used: "none.map": no such file or folder`)
    expect run_command("--site other status")
      == failure(2, "that folder hasn't been set up with `init`")
    expect run_command("VALVES_SITE= status")
      == failure(2, "name the shared folder with --site or VALVES_SITE")
  })
}

test "a map is refused if one of its pipes is connected to nothing" with scenarios {
  with_machine(() => {
    write_file("bad.map", "source city\npipe north east\nvalve V1 city north\n")
    expect run_command("init bad.map")
      == failure(2, "the map can't be used: line 2: pipe east isn't connected to any source")
  })
}

test "a ledger that's damaged or lost isn't taken as empty" with scenarios {
  with_site([plan_leak], () => {
    damage = each(none, "", "\{}", `{"jobs":`)
    if damage is some(text) {
      write_file("site/ledger.json", text)
    } else {
      remove_file("site/ledger.json")
    }

    result = run_command(plan_meter)
    expect result.exit_code == 3 and result.stdout == "" and result.stderr.contains("ledger.json")
  })
}

const locks_lost =
  "the site has lost its file `locks`: once no command is running, make an empty one"

test "a lost file of locks is reported, and `init` doesn't make another" with scenarios {
  with_site([plan_leak], () => {
    remove_file("site/locks")
    expect run_command(plan_meter) == failure(3, locks_lost)
    expect run_command("init first.map") == failure(3, locks_lost)
    expect read_file("site/locks") is none

    write_file("site/locks", "")
    expect output("status").contains("V1  needed by leak")
  })
}

test "whichever file a site has lost, a command that fails leaves it as it was" with scenarios {
  lost = each("locks", "map", "ledger.json")
  command = each(
    "init first.map",
    "remap first.map",
    "status",
    plan_meter,
    finish_leak,
    cancel_leak,
    "schedule",
    Change.book.arguments,
  )
  with_site([plan_leak], () => {
    remove_file("site/{lost}")
    before = site_files()
    puts_map_back = lost == "map" and command.ends_with(".map")
    expect (run_command(command).exit_code == 0) == puts_map_back
    expect puts_map_back or site_files() == before
  })
}

// Has job a working behind V6, and job b finished.
fn saved_ledger(a_claims: Str = `"V6"`, b_opens: Str = `"V5"`, broken: Str = "") -> Text {
  a = `{"crew":"c","pipes":["field"],"claims":[` + a_claims + `],"stage":{"working":["V6"]}}`
  b = `{"crew":"c","pipes":["west"],"claims":["V6","V5"],"stage":{"reopening":[` + b_opens + "]}}"
  `{"jobs":{"a":` + a + `,"b":` + b + `},"broken":[` + broken + "]}"
}

test "a ledger that contradicts itself gives no crew a list" with scenarios {
  with_site([], () => {
    for (saved, problem) in [
      (saved_ledger(a_claims: ""), "a job lists a valve that it hasn't claimed"),
      (saved_ledger(b_opens: `"V4"`), "a job lists a valve that it hasn't claimed"),
      (saved_ledger(broken: `"V6"`), "a job is isolated by a broken valve"),
      (saved_ledger(b_opens: `"V6"`), "a job is opening a valve that isolates another"),
      (`{"jobs":{},"broken":[],"stuck_shut":["V1"]}`, "a valve is stuck shut but isn't broken"),
    ] {
      write_file("site/ledger.json", saved)
      result = run_command("finish b --crew c")
      expect result.exit_code == 3 and result.stdout == "" and result.stderr.contains(problem)
    }

    write_file("site/ledger.json", saved_ledger())
    expect output("finish b --crew c").contains("Open 1 valve:\n  V5")
  })
}

test "a booking that's damaged, or contradicts its job, stops the commands" with scenarios {
  with_site([plan_leak], () => {
    saved = contents_of("site/ledger.json")
    booking = `"leak":{"crew":"ann","pipes":["north"],`
      + `"period":{"from":"2027-03-01T08:00","to":"2027-03-01T12:00"}}`
    for (from, to, problem) in [
      ("ann", "bob", "a job and its booking have different crews or pipes"),
      ("north", "east", "a job and its booking have different crews or pipes"),
      ("12:00", "08:00", "the end must be after the start"),
      ("12:00", "24:00", "must be a real date and time"),
    ] {
      write_file(
        "site/ledger.json",
        saved.replace(`"bookings": {`, `"bookings": {` + booking.replace(from, to)),
      )
      result = run_command(unbook_leak)
      expect result.exit_code == 3 and result.stdout == "" and result.stderr.contains(problem)
    }

    write_file("site/ledger.json", saved.replace(`"bookings": {`, `"bookings": {` + booking))
    expect output(unbook_leak) == "Job leak is no longer booked."
  })
}

test "names that look like JSON are read back as they were saved" with scenarios {
  name = each(`a"b`, `a\`, `{[,:]}`, `\u0041`, "Hörsaal")
  with_site([], map: "source s\npipe {name}\nvalve {name} s {name}\n", () => {
    play("plan '{name}' '{name}' --crew '{name}'")
    expect output("status").contains("  {name}  needed by {name} (crew {name})\n")
    expect output("finish '{name}' --crew '{name}'").contains("  {name}  open")
  })
}
