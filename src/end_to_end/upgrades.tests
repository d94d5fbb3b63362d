// Sites that an earlier release saved.
import server/scenarios { run_command, write_file }
import /src/main { first_release_ledger, output, play, with_site }
import /src/samples { campus_map }
import ./scenes {
  Change, cancel_leak, expect_every_command_to_stop, expect_left_closed, finish_leak, finish_meter,
  plan_leak, plan_meter, sign_off_leak, with_recalled_valve, with_site_from_book_release,
}

test "a site from the first release has no bookings" with scenarios {
  with_site([], () => {
    write_file("site/ledger.json", first_release_ledger)
    expect output("schedule") == "Bookings: 0\nOutages: 0"
  })
}

test "the map of a site from the first release is accepted, and guarded once any change is saved"
    with scenarios {
  change = each(
    "plan joint north --crew cy",
    finish_leak,
    "signoff tap --crew eve",
    "broken V3",
    "repaired V3",
    "remap halls.map",
    Change.book.arguments,
  )
  with_site([], () => {
    write_file("site/ledger.json", first_release_ledger)
    write_file("site/map", concat([campus_map, "# Checked in May.\n"]))
    expect output("status").contains("V1  needed by leak")

    play(change)
    write_file("site/map", campus_map)
    expect_every_command_to_stop()
  })
}

test "a damaged map on a site from the first release is reported, and can be replaced"
    with scenarios {
  with_site([], () => {
    write_file("site/ledger.json", first_release_ledger)
    play("damage the map")
    expect run_command("status").stderr.starts_with("valves: the site's map is damaged")
    play("remap first.map")
    expect output("status").contains("V6  being opened by tap")
  })
}

test "a valve that the first release's warning took back isn't forgotten under a new map"
    with scenarios {
  with_recalled_valve(() => {
    write_file(
      "site/ledger.json",
      """
        \{"broken": ["V2"], "jobs": \{
          "leak": \{"crew": "ann", "pipes": ["north"], "claims": ["V1", "V2"],
            "stage": \{"reopening": ["V1"]}},
          "meter": \{"crew": "bob", "pipes": ["east"], "claims": ["V2", "V3", "V6"],
            "stage": \{"working": ["V3", "V6"]}}}}
        """,
    )
    play("remap moved.map")
    play(sign_off_leak)
    expect output(finish_meter).contains("V1  open")
  })
}

test "a job that the first release planned can't be cancelled" with scenarios {
  with_site([], () => {
    write_file(
      "site/ledger.json",
      """
        \{"broken": [], "jobs": \{
          "leak": \{"crew": "ann", "pipes": ["north"], "claims": ["V1", "V2"],
            "stage": \{"working": ["V1", "V2"]}}}}
        """,
    )
    expect_left_closed("leak", "ann", "V1, V2")
  })
}

test "any valve that was held under the release that added `book` may have been left closed"
    with scenarios {
  with_site_from_book_release(() => {
    expect_left_closed("leak", "ann", "V1, V4")
    play(plan_meter)
    expect output("cancel tap --crew di").starts_with("Job tap is cancelled.")
    expect_left_closed("meter", "bob", "V7")

    play("{finish_leak}; {sign_off_leak}; {plan_leak}")
    expect output(cancel_leak).starts_with("Job leak is cancelled.")
  })
}

test "a valve that the release that added `cancel` said to keep closed counts as left closed"
    with scenarios {
  with_site([], () => {
    write_file(
      "site/ledger.json",
      """
        \{"broken": ["V1"], "stuck_shut": ["V1"], "fresh_valves": ["V1", "V2"], "jobs": \{
          "leak": \{"crew": "ann", "pipes": ["north"], "claims": ["V1", "V2"],
            "stage": \{"working": ["V2"]}}}}
        """,
    )
    if each(false, true) { play("repaired V1") }
    expect_left_closed("leak", "ann", "V1")
  })
}
