// Replacing the map, and noticing that it was changed by hand.
import codec
import sha256
import server/scenarios { read_file, remove_file, run_command, write_file }
import /src/main { contents_of, failure, output, play, with_site }
import /src/samples { campus_map }
import ./scenes {
  busy_day, expect_every_command_to_stop, finish_leak, map_changed, plan_drain, plan_leak,
  plan_meter, with_corrected_map,
}

test "a new map can't drop what a job uses" with scenarios {
  with_site([plan_leak], () => {
    for (from, to, reason) in [
      ("V2 north", "V22 north", "the new map has no V2, which job leak is using"),
      ("north", "top", "the new map has no north, which job leak is using"),
    ] {
      write_file("new.map", campus_map.replace(from, to))
      expect run_command("remap new.map") == failure(1, "refused: {reason}")
    }

    expect read_file("site/map") == read_file("first.map")
  })
}

test "a link that's added to the map exposes a job, which then closes it" with scenarios {
  with_site([plan_leak], () => {
    write_file("new.map", concat([campus_map, "valve V7 north city\n"]))
    expect output("remap new.map").contains("WARNING: leak (crew ann) is NOT ISOLATED")
    expect output(plan_leak).contains("V7  close")
    expect not output("status").contains("WARNING")
  })
}

test "a damaged map can be replaced while a list is out" with scenarios {
  with_site([plan_leak, finish_leak], () => {
    write_file("site/map", "valve")
    expect run_command("status").exit_code == 3
    play("remap first.map")
    expect output("status").contains("V1  being opened by leak")
  })
}

test "a site that has lost its map takes only one that suits its jobs" with scenarios {
  with_site([plan_leak], () => {
    remove_file("site/map")
    write_file("new.map", campus_map.replace("V2 north", "V22 north"))
    expect run_command("init new.map")
      == failure(1, "refused: the new map has no V2, which job leak is using")

    play("init first.map")
    expect output("status").contains("V1  needed by leak")
  })
}

test "a map that's put back warns of a job that it exposes" with scenarios {
  with_site([plan_leak], () => {
    remove_file("site/map")
    write_file("new.map", concat([campus_map, "valve V7 north city\n"]))
    expect output("init new.map") == """
      The map has 7 pipes, 7 valves and 5 buildings (1 protected).
      WARNING: leak (crew ann) is NOT ISOLATED. Stop work, and plan it again.
      """
  })
}

test "a map that has lost its last line isn't trusted" with scenarios {
  with_site([plan_meter], () => {
    write_file("site/map", campus_map.replace("protected clinic south\n", ""))
    expect run_command(plan_drain) == failure(3, map_changed)
  })
}

test "a corrected map that has lost its bypass isn't trusted" with scenarios {
  with_corrected_map(() => {
    play("remap corrected.map")
    write_file("site/map", contents_of("corrected.map").trim_suffix("valve V7 city east\n"))
    expect run_command(finish_leak) == failure(3, map_changed)
  })
}

test "any edit to the map stops every command, until it's undone or remapped" (
  at: u16,
  removed: u8,
  added: List<u8>,
  is_put_back: Bool,
) with scenarios {
  set_time_limit(120s)
  (start, end) = (Int(at) % (campus_map.size + 1), campus_map.size)
  edited = concat([campus_map[..start], added, campus_map[min(start + removed, end)..]])
  if edited == campus_map { return }

  with_site(busy_day, () => {
    status = output("status")
    write_file("site/map", edited)
    expect_every_command_to_stop()

    if is_put_back { write_file("site/map", campus_map) } else { play("remap first.map") }
    expect output("status") == status
  })
}

test "after a remap, neither the old map nor a harmless edit is trusted" with scenarios {
  arrival = each("remap halls.map", "lose the map; init halls.map")
  with_site(busy_day, () => {
    play(arrival)
    write_file("site/map", each(copy campus_map, concat([contents_of("halls.map"), "\n"]), []))
    expect_every_command_to_stop()
  })
}

test "after a remap that was cut short, the next change guards the map that it finds"
    with scenarios {
  (found, other) = each(("first.map", "halls.map"), ("halls.map", "first.map"))
  with_site([], () => {
    checksums = [found, other].map(file => "\"{codec.hex(sha256.sha256(contents_of(file)))}\"")
    write_file(
      "site/ledger.json",
      `{"jobs":{},"broken":[],"map_checksums":[` + checksums.join(",") + "]}",
    )
    write_file("site/map", contents_of(found))
    play(plan_leak)
    write_file("site/map", contents_of(other))
    expect_every_command_to_stop()
  })
}
