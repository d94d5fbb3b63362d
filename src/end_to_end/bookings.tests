// Booking ahead, and the schedule.
import server/scenarios { run_command, write_file }
import /src/main { failure, output, play, site_files, with_site }
import ./scenes {
  book, book_tap, finish_leak, fork_map, list_is_out, mains_map, plan_drain, plan_leak, plan_meter,
  sign_off_leak, unbook_leak,
}

test "a booking claims no valve, and lasts until it's unbooked" with scenarios {
  with_site([], () => {
    status = output("status")
    expect output(book("leak north", "ann", 8, 12)).starts_with("Job leak is booked.")
    expect output("status") == status
    expect output(plan_drain).starts_with("Job drain is approved.")
    expect output(unbook_leak) == "Job leak is no longer booked."
    expect run_command(unbook_leak) == failure(1, "refused: job leak isn't booked")
  })
}

test "a booking's times have to be real, and in order" with scenarios {
  with_site([], () => {
    before = site_files()
    for (times, problem) in [
      ("--from 2027-02-29T08:00 --to 2027-03-01T12:00", "--from must be a real date and time"),
      ("--from 2027-03-01T08:00 --to 2027-03-01T12:00:00", "--to must be a real date and time"),
      ("--from 2027-03-01T08:00 --to 2027-03-01T08:00", "--to must be after --from"),
      ("--from 2027-03-01T08:00 --to 2027-03-01T07:59", "--to must be after --from"),
      ("--from 2027-03-01T08:00", "--to"),
    ] {
      result = run_command("book leak north --crew ann {times}")
      expect result.exit_code == 2 and result.stdout == "" and result.stderr.contains(problem)
    }

    expect site_files() == before
  })
}

test "each refusal about a booking says why, and changes nothing" with scenarios {
  with_site([book("leak north", "ann", 8, 12), plan_meter], () => {
    before = site_files()
    for (command, reason) in [
      (book("leak north moon", "ann", 8, 9), "the map has no pipe moon"),
      (
        book("leak city", "ann", 8, 9),
        "no set of working valves keeps every source away from that work",
      ),
      (book("leak north", "bob", 8, 9), "job leak belongs to crew ann"),
      (book("meter east", "ann", 8, 9), "job meter belongs to crew bob"),
      (book("meter east field", "bob", 8, 9), "job meter is already open, on east"),
      ("plan leak north --crew bob", "job leak belongs to crew ann"),
      ("plan leak north field --crew ann", "job leak is booked on north"),
      ("unbook leak --crew bob", "job leak belongs to crew ann"),
      ("unbook meter --crew bob", "job meter isn't booked"),
      (finish_leak, "there's no open job leak"),
      (sign_off_leak, "there's no open job leak"),
    ] {
      expect run_command(command) == failure(1, "refused: {reason}")
    }

    expect site_files() == before
  })
}

test "booking again replaces the pipes, until the job is open" with scenarios {
  with_site([book("leak field", "ann", 8, 12), book("leak north east", "ann", 8, 12)], () => {
    play("plan leak east north east --crew ann")
    expect run_command(book("leak field", "ann", 8, 12))
      == failure(1, "refused: job leak is already open, on east, north")
    play(book("leak east north", "ann", 8, 14))
  })
}

test "a sign-off ends its job's booking, and an unbook leaves the job open" with scenarios {
  with_site([plan_leak, book("leak north", "ann", 8, 12), book("tap field", "cy", 8, 12)], () => {
    status = output("status")
    play(unbook_leak)
    expect output("status") == status

    play(book("leak north", "ann", 8, 12))
    play("{finish_leak}; {sign_off_leak}")
    expect run_command(unbook_leak) == failure(1, "refused: job leak isn't booked")
    expect output("unbook tap --crew cy") == "Job tap is no longer booked."
  })
}

test "a job that's at work can be unbooked" with scenarios {
  with_site([plan_leak, book("leak north", "ann", 8, 12)], () => {
    expect output(unbook_leak) == "Job leak is no longer booked."
  })
}

test "a booking lists the outages that it adds, whatever jobs are open" with scenarios {
  with_site([plan_leak, "plan burst east --crew di"], map: mains_map, () => {
    expect output(book("leak north", "ann", 8, 12)) == """
      Job leak is booked.
      Outages that it adds: 1
        library  2027-03-01T08:00 to 2027-03-01T12:00
      """
    expect output(book("drain west", "cy", 10, 16)) == """
      Job drain is booked.
      Outages that it adds: 1
        halls  2027-03-01T10:00 to 2027-03-01T12:00
      """
    expect run_command(book("meter east", "bob", 9, 14)) == failure(
      1,
      "refused: together with drain, leak, protected building clinic would be dry at 2027-03-01T10:00",
    )
    expect output(book("meter east", "bob", 12, 14)) == """
      Job meter is booked.
      Outages that it adds: 2
        labs  2027-03-01T12:00 to 2027-03-01T14:00
        pavilion  2027-03-01T12:00 to 2027-03-01T14:00
      """
    expect output(book_tap) == """
      Job tap is booked.
      Outages that it adds: 1
        pavilion  2027-03-01T14:00 to 2027-03-02T09:00
      """
  })
}

test "an outage is added only where the building would otherwise have water" with scenarios {
  bookings = [book("meter east", "bob", 10, 12), book("tap lane", "cy", 9, 11)]
  with_site(bookings, map: mains_map, () => {
    expect output(book("tap lane", "cy", 8, 14)) == """
      Job tap is booked.
      Outages that it adds: 2
        pavilion  2027-03-01T08:00 to 2027-03-01T10:00
        pavilion  2027-03-01T12:00 to 2027-03-01T14:00
      """
    expect output(book("joint lane", "di", 9, 13))
      == "Job joint is booked.\nOutages that it adds: 0"
  })
}

test "a booking that's moved doesn't clash with itself, and stands if the move is refused"
    with scenarios {
  bookings = [book("leak north east", "ann", 8, 12), book("drain west", "cy", 12, 16)]
  with_site(bookings, map: mains_map, () => {
    before = site_files()
    expect run_command(book("leak north east", "ann", 8, 13)) == failure(
      1,
      "refused: together with drain, protected building clinic would be dry at 2027-03-01T12:00",
    )
    expect site_files() == before
    play(book("leak west", "ann", 8, 13))
  })
}

test "a refusal gives the earliest moment, and the first building that's dry then" with scenarios {
  bookings = [book("drain west", "cy", 10, 16), book("tap lane", "di", 7, 8)]
  with_site(bookings, map: mains_map, () => {
    write_file(
      "new.map",
      mains_map.replace("building", "protected").replace("protected pav", "building pav"),
    )
    play("remap new.map")
    expect run_command(book("leak north east", "ann", 8, 12))
      == failure(1, "refused: protected building labs would be dry at 2027-03-01T08:00")
  })
}

// On mains_map, job leak has started, and so has burst, which isn't booked.
const four_bookings: [Str] = [
  plan_leak,
  "plan burst east --crew di",
  "book leak north --crew ann --from 2027-03-01T08:00 --to 2027-03-01T12:00",
  "book drain west --crew cy --from 2027-03-01T10:00 --to 2027-03-01T16:00",
  "book meter east --crew bob --from 2027-03-01T12:00 --to 2027-03-01T14:00",
  book_tap,
]

const warnings_for_v1 = """
  WARNING: leak (crew ann) is NOT ISOLATED. Stop work, and plan it again.
  WARNING: booking drain (crew cy) would now be refused.
  WARNING: booking leak (crew ann) would now be refused.
  WARNING: booking meter (crew bob) would now be refused.
  """

test "each report warns of the bookings that would now be refused, until a repair" with scenarios {
  with_site(four_bookings, map: mains_map, () => {
    expect output("broken V1 --shut") == """
      Valve V1 is recorded as stuck shut.
      Keep it closed if you can: it's needed by leak (crew ann).
      {warnings_for_v1}
      """
    play("lose the map")
    for command in ["init first.map", "remap first.map", "repaired V7", "status"] {
      expect output(command).ends_with(warnings_for_v1)
    }

    expect run_command(book("meter east", "bob", 12, 14)).exit_code == 1
    expect not output("repaired V1").contains("booking")
    expect output("unbook meter --crew bob") == "Job meter is no longer booked."
  })
}

test "a map may drop a booking's pipe, and the booking then closes nothing" with scenarios {
  with_site([book("leak north east", "ann", 8, 12)], map: mains_map, () => {
    write_file("new.map", mains_map.replace("north", "top"))
    expect output("remap new.map") == """
      The map has 6 pipes, 7 valves and 5 buildings (1 protected).
      WARNING: booking leak (crew ann) would now be refused.
      """
    expect output(book("drain west", "cy", 8, 9)).ends_with("Outages that it adds: 0")
    expect output("remap first.map").ends_with("""
      WARNING: booking drain (crew cy) would now be refused.
      WARNING: booking leak (crew ann) would now be refused.
      """)
  })
}

test "while stuck valves leave the clinic dry, every booking is refused" with scenarios {
  with_site([book("tap field", "cy", 8, 12), "broken V4 --shut"], () => {
    expect output("broken V3 --shut").ends_with("""
      WARNING: protected building clinic is dry.
      WARNING: booking tap (crew cy) would now be refused.
      """)
    expect run_command(book("joint field", "di", 12, 13))
      == failure(1, "refused: protected building clinic would be dry at 2027-03-01T12:00")
  })
}

test "a plan's warnings leave out the bookings" with scenarios {
  with_site(list_is_out, map: fork_map, () => {
    play(book("spare c", "di", 8, 12))
    play("broken B")
    expect output("broken D").contains("booking spare")
    expect output("plan meter n --crew bob").ends_with("Tell tap (crew cy) not to open it.")
  })
}

test "the schedule lists the bookings and all of their outages, and changes nothing"
    with scenarios {
  bookings = """
    Bookings: 4
      leak (crew ann)  2027-03-01T08:00 to 2027-03-01T12:00  on north  started
      drain (crew cy)  2027-03-01T10:00 to 2027-03-01T16:00  on west  blocked
      meter (crew bob)  2027-03-01T12:00 to 2027-03-01T14:00  on east  ready
      tap (crew bob)  2027-03-01T14:00 to 2027-03-02T09:00  on lane  ready
    """
  with_site(four_bookings, map: mains_map, () => {
    before = site_files()
    expect output("schedule") == """
      {bookings}
      Outages: 4
        halls  2027-03-01T10:00 to 2027-03-01T12:00
        labs  2027-03-01T12:00 to 2027-03-01T14:00
        library  2027-03-01T08:00 to 2027-03-01T12:00
        pavilion  2027-03-01T12:00 to 2027-03-02T09:00
      """
    expect site_files() == before

    play("broken V1 --shut")
    expect output("schedule") == """
      {bookings}
      Outages: 5
        clinic  2027-03-01T12:00 to 2027-03-01T14:00
        halls  2027-03-01T12:00 to 2027-03-01T14:00
        labs  2027-03-01T12:00 to 2027-03-01T14:00
        library  2027-03-01T12:00 to 2027-03-01T14:00
        pavilion  2027-03-01T12:00 to 2027-03-02T09:00
      {warnings_for_v1}
      """
  })
}

test "the schedule breaks ties by name, and leaves out what stuck valves alone leave dry"
    with scenarios {
  for_ever = "book b lane east --crew cy --from 0000-01-01T00:00 --to 9999-12-31T23:59"
  bookings = [book("z lane", "ann", 8, 9), book("a lane", "bob", 8, 12), for_ever]
  with_site(bookings, map: mains_map, () => {
    play("broken V7 --shut")
    expect output("schedule") == """
      Bookings: 3
        b (crew cy)  0000-01-01T00:00 to 9999-12-31T23:59  on east, lane  ready
        a (crew bob)  2027-03-01T08:00 to 2027-03-01T12:00  on lane  ready
        z (crew ann)  2027-03-01T08:00 to 2027-03-01T09:00  on lane  ready
      Outages: 1
        labs  0000-01-01T00:00 to 9999-12-31T23:59
      """
  })
}

test "a booking is blocked while another crew is opening one of its valves" with scenarios {
  with_site(
    [book("meter east", "bob", 8, 12), book("leak north", "ann", 8, 9), plan_leak, finish_leak],
    () => {
      expect output("schedule").contains("on north  started\n")
      expect output("schedule").contains("on east  blocked\n")
      play(sign_off_leak)
      expect output("schedule").starts_with("Bookings: 1\n")
      expect output("schedule").contains("on east  ready\n")
    },
  )
}
