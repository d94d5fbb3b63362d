// Cancelling a job, and the valves left closed that prevent it.
import server/scenarios { run_command, write_file }
import /src/main { failure, output, play, site_files, with_site }
import ./scenes {
  book, cancel_leak, cancel_meter, expect_left_closed, finish_leak, finish_meter, fork_map,
  list_is_out, plan_drain, plan_leak, plan_meter, recalls, sign_off_leak,
  with_site_from_book_release,
}

test "a cancel ends the crew's own job and its booking, and nothing else" with scenarios {
  with_site_from_book_release(() => {
    expect output(plan_meter) == """
      Job meter is approved.
      Close 3 valves before you start:
        V2  close
        V5  close
        V7  check that it's closed: shared with tap (crew di)
      Dry buildings, for all jobs together: 3 of 5 (labs, library, pavilion)
      """
    expect run_command("cancel meter --crew ann")
      == failure(1, "refused: job meter belongs to crew bob")
    expect output(cancel_meter) == """
      Job meter is cancelled.
      Dry buildings, for all jobs together: 2 of 5 (library, pavilion)
      """
    expect run_command("cancel drain --crew cy") == failure(1, "refused: there's no open job drain")
    expect output("schedule") == """
      Bookings: 1
        drain (crew cy)  2027-03-01T12:00 to 2027-03-01T16:00  on west  ready
      Outages: 0
      """
    expect output("finish tap --crew di") == """
      Job tap is finished.
      Open 1 valve:
        V7  open: no other job needs it
      Sign off when you've done that.
      """
    expect run_command("cancel tap --crew di")
      == failure(1, "refused: job tap is finished, so sign it off")
    expect output("status") == """
      Open jobs: 2
        leak (crew ann)  working on north
        tap (crew di)  finished, but not signed off, on lane
      Closed valves: 3
        V1  needed by leak (crew ann)
        V4  needed by leak (crew ann)
        V7  being opened by tap (crew di)
      Dry buildings, for all jobs together: 2 of 5 (library, pavilion)
      """
  })
}

test "a cancelled job's name and valves are free at once" with scenarios {
  with_site([], () => {
    before = site_files()
    play(book("leak north", "ann", 8, 12))
    play("{plan_leak}; {cancel_leak}")
    expect site_files() == before
    expect run_command(cancel_leak) == failure(1, "refused: there's no open job leak")
    expect output("plan leak east --crew bob").contains("  V2  close\n")
    expect run_command("--help").stdout.contains("cancel")
  })
}

test "a cancel works while the clinic stays dry, and stuck valves still count" with scenarios {
  with_site([plan_leak, "broken V3 --shut", "broken V4 --shut"], () => {
    expect output(cancel_leak)
      == "Job leak is cancelled.\nDry buildings, for all jobs together: 1 of 5 (clinic)"
  })
}

test "a job that has gone back to work can be cancelled if another holds its list" with scenarios {
  with_site([plan_leak, finish_leak, plan_leak, "plan joint north --crew cy"], () => {
    expect output(cancel_leak).ends_with("together: 1 of 5 (library)")
    expect_left_closed("joint", "cy", "V1, V2")
  })
}

test "an exposed job keeps its own valves, and takes none from a cancelled job" with scenarios {
  with_site([plan_leak, plan_meter, "broken V2"], () => {
    expect output(cancel_meter).ends_with("together: 1 of 5 (library)")
    expect output("status").contains("Closed valves: 2\n")
    expect output("status").contains("leak (crew ann) is NOT ISOLATED")
  })
}

test "a valve that was left closed for a job isn't forgotten by a cancel" with scenarios {
  (first, second) = each((plan_leak, plan_meter), (plan_meter, plan_leak))
  meanwhile = each("status", sign_off_leak, "{sign_off_leak}; {plan_meter}; remap first.map")
  with_site([first, second, finish_leak], () => {
    play(meanwhile)
    expect_left_closed("meter", "bob", "V2")
    expect output(finish_meter).contains("V2  open")
  })
}

test "only the last job to hold a valve that was left closed has to see it opened" with scenarios {
  with_site(
    [plan_leak, plan_meter, finish_leak, sign_off_leak, "plan joint north --crew cy"],
    () => {
      expect output(cancel_meter).ends_with("together: 1 of 5 (library)")
      expect_left_closed("joint", "cy", "V2")
    },
  )
}

test "a cancel doesn't forget a valve that any warning takes back" with scenarios {
  (recall, relief) = (each(recalls), each("status", "signoff tap --crew cy", "repaired B"))
  with_site(list_is_out, map: fork_map, () => {
    write_file("bypass.map", fork_map + "\nvalve X a b")
    play("{recall}; {relief}")
    is_b_reported = recall.contains("broken B") or relief == "repaired B"
    expect_left_closed("leak", "ann", if is_b_reported { "B, C, D" } else { "C, D" })
  })
}

test "a cancel doesn't forget the list to open of a job that went back to work" with scenarios {
  with_site([plan_leak, finish_leak], () => {
    expect output(plan_leak) == """
      Job leak is approved.
      Close 2 valves before you start:
        V1  close
        V2  close
      Dry buildings, for all jobs together: 1 of 5 (library)
      """
    expect_left_closed("leak", "ann", "V1, V2")
    expect run_command(plan_drain)
      == failure(1, "refused: together with leak, that would cut off protected building clinic")
  })
}

test "a cancel doesn't forget a repaired valve that was to be kept closed" with scenarios {
  with_site([plan_leak, "broken V1 --shut"], () => {
    expect output("repaired V1") == """
      Valve V1 is recorded as working.
      Keep it closed if you can: it's needed by leak (crew ann).
      WARNING: leak (crew ann) is NOT ISOLATED. Stop work, and plan it again.
      """
    expect_left_closed("leak", "ann", "V1")
    expect run_command(plan_drain)
      == failure(1, "refused: together with leak, that would cut off protected building clinic")
  })
}

test "whatever reports are made, a cancel is refused just if one said to keep a valve closed"
    with scenarios {
  set_time_limit(120s)
  reports: [Str] = ["broken V1", "broken V1 --shut", "repaired V1", "broken V5", "repaired V5"]
  (first, second) = (each(reports), each(reports))
  with_site([plan_leak], () => {
    replies = output(first) + output(second)
    if each(false, true) { _ = run_command(plan_leak) }
    if replies.contains("Keep it closed") {
      expect_left_closed("leak", "ann", "V1")
    } else {
      expect output(cancel_leak).starts_with("Job leak is cancelled.")
    }
  })
}
