// Commands that run at the same time.
import sim
import tasks
import server/scenarios { check_concurrent, run_command, write_file }
import /src/main { output, with_machine, with_site }
import /src/samples { campus_map }
import ./scenes {
  Change, behind_v3, book, busy_day, cancel_leak, cancel_meter, finish_leak, finish_meter,
  plan_leak, plan_meter, sign_off_leak, unbook_leak,
}

test "of two commands that set up one site, only one does" with scenarios {
  with_machine(() => {
    write_file("small.map", "source s\n")
    check_concurrent("init first.map", "init small.map", reads: ["status"])
  })
}

test "two commands at once act as if one ran after the other" with scenarios {
  set_time_limit(120s)
  (first, second) = (each(Change.all), each(Change.all))
  with_site(busy_day, () => {
    check_concurrent(first.arguments, second.arguments, reads: ["status", "schedule"])
  })
}

test "two jobs with no valve in common can't both cut off the clinic" with scenarios {
  with_site([], () => {
    check_concurrent(plan_meter, "plan drain west --crew dee", reads: ["status"])
  })
}

test "of many crews that ask at once, those approved leave the clinic its water" with scenarios {
  with_site([], () => {
    pipes: [Str] = ["north", "east", "west", "field"]
    results = simulate(only: [], () => {
      sim.set_max_delay(100ms)
      tasks.map_index(4, at => run_command("plan job{at} {pipes[at]} --crew crew{at}"))
    })

    codes = results.map(result => result.exit_code)
    expect codes == [0, 0, 1, 0] or codes == [1, 1, 0, 0]
    status = output("status")
    for at, code in codes {
      expect status.contains("job{at} (crew crew{at})  working") == (code == 0)
    }
  })
}

test "taking over a valve takes turns with a neighbor's finish or cancel" with scenarios {
  set_time_limit(120s)
  takeover = each("repaired V3", "plan tap field --crew di")
  other = each(finish_leak, cancel_leak, "cancel tap --crew di")
  with_site(behind_v3 + ["repaired V6"], () => check_concurrent(takeover, other, reads: ["status"]))
}

test "a cancel takes turns with a neighbor's finish or cancel, and with its booking"
    with scenarios {
  other = each(Text(finish_meter), cancel_meter, book("leak north", "ann", 9, 14), unbook_leak)
  with_site([book("leak north", "ann", 8, 12), plan_leak, plan_meter], () => {
    (first, second) = each((Text(cancel_leak), other), (other, Text(cancel_leak)))
    check_concurrent(first, second, reads: ["status", "schedule"])
  })
}

test "a plan and a map that protects what it cuts off take turns" with scenarios {
  with_site([], () => {
    write_file("new.map", campus_map.replace("building library", "protected library"))
    (first, second) = each((plan_leak, "remap new.map"), ("remap new.map", plan_leak))
    check_concurrent(first, second, reads: ["status"])
  })
}

test "two crews that book at once can't both cut off the clinic" with scenarios {
  with_site([], () => {
    check_concurrent(book("meter east", "bob", 8, 12), book("drain west", "cy", 11, 16))
  })
}

test "of many crews that book at once, those accepted leave the clinic its water" with scenarios {
  with_site([], () => {
    (meter, drain) = (book("meter east", "bob", 8, 12), book("drain west", "cy", 11, 16))
    results = simulate(only: [], () => {
      sim.set_max_delay(100ms)
      tasks.map([meter, drain, book("leak north", "ann", 9, 13)], command => run_command(command))
    })

    codes = results.map(result => result.exit_code)
    expect codes == [0, 1, 0] or codes == [1, 0, 1]
    for at, unbook in ["unbook meter --crew bob", "unbook drain --crew cy", unbook_leak] {
      expect run_command(unbook).exit_code == codes[at]
    }
  })
}

test "a sign-off and a change to its job's booking take turns" with scenarios {
  other = each(book("leak north", "ann", 9, 14), book("leak field", "bob", 9, 14), unbook_leak)
  with_site([book("leak north", "ann", 8, 12), plan_leak, finish_leak], () => {
    (first, second) = each((Text(sign_off_leak), other), (other, Text(sign_off_leak)))
    check_concurrent(first, second, reads: ["status", "schedule"])
  })
}
