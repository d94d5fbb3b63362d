// Commands that are killed, lose their output, or meet a power cut or a failing disk.
import server/scenarios { check_all_or_nothing, start_command, write_file }
import /src/main { output, play, with_machine, with_site }
import /src/samples { campus_map }
import ./scenes {
  Change, behind_v3, book, busy_day, cancel_leak, finish_leak, plan_leak, plan_meter, sign_off_leak,
  unbook_leak, with_recalled_valve,
}

test "whatever fails, a site is set up fully or not at all" with scenarios {
  with_machine(() => check_all_or_nothing("init first.map", reads: ["status"]))
}

test "whatever fails, a change is recorded fully or not at all" with scenarios {
  set_time_limit(120s)
  change = each(
    Change.share_a_valve, Change.finish, Change.sign_off, Change.break_a_valve,
    Change.stick_a_valve, Change.book,
  )
  with_site(busy_day, () => check_all_or_nothing(change.arguments, reads: ["status", "schedule"]))
}

test "a crew whose list was lost keeps its claims, and can ask again" with scenarios {
  with_site([], () => {
    process = start_command(plan_leak)
    process.close_output()
    expect process.wait_for_exit(1m) == 3
    expect process.stderr().starts_with("valves: that was recorded, but its output was lost")

    expect output("status").contains("V1  needed by leak")
    expect output(plan_leak).contains("Close 2 valves")
  })
}

test "whatever fails, a valve is taken over with its repair or its job's new plan" with scenarios {
  set_time_limit(120s)
  takeover = each("repaired V3", "plan tap field --crew di")
  with_site(behind_v3 + ["repaired V6"], () => check_all_or_nothing(takeover, reads: ["status"]))
}

test "whatever fails, a cancelled job and its booking both stay or both go" with scenarios {
  set_time_limit(120s)
  with_site([book("leak north", "ann", 8, 12), plan_leak, plan_meter], () => {
    check_all_or_nothing(cancel_leak, reads: ["status", "schedule"])
  })
}

test "whatever fails, the map is the old one or the new one" with scenarios {
  // The ledger lists both maps meanwhile, so the next test looks at the jobs through `status`.
  with_site([plan_leak], () => {
    check_all_or_nothing("remap halls.map", ignored_files: ["site/ledger.json"])
  })
}

test "whatever fails, and whatever became of the old map, a new one leaves the site no worse"
    with scenarios {
  set_time_limit(120s)
  (event, command) = each(
    ("status", "remap new.map"),
    ("use the first release's ledger", "remap new.map"),
    ("edit the map", "remap new.map"),
    ("lose the map", "init new.map"),
  )
  with_site(busy_day, () => {
    write_file("new.map", concat([campus_map, "building gym south\n"]))
    play(event)
    check_all_or_nothing(command, reads: ["status", "repaired V3", "status"])
  })
}

test "whatever fails in a remap, a valve that a warning took back isn't forgotten" with scenarios {
  set_time_limit(120s)
  with_recalled_valve(() => check_all_or_nothing("remap moved.map", reads: [finish_leak]))
}

test "whatever fails, a booking is replaced or ended fully or not at all" with scenarios {
  set_time_limit(120s)
  command = each(book("leak north", "ann", 9, 14), unbook_leak, sign_off_leak, "remap halls.map")
  with_site([book("leak north", "ann", 8, 12), plan_leak, finish_leak], () => {
    check_all_or_nothing(command, reads: ["repaired V3", "status", "schedule"])
  })
}
