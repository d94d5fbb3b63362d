// Planning, finishing and signing off.
import server/scenarios { read_file, run_command }
import /src/main { failure, output, with_site }
import ./scenes { cancel_leak, finish_leak, finish_meter, plan_leak, plan_meter }

test "two crews share a valve, and the last to finish opens it" with scenarios {
  with_site([plan_leak], () => {
    expect output(plan_meter) == """
      Job meter is approved.
      Close 3 valves before you start:
        V2  check that it's closed: shared with leak (crew ann)
        V3  close
        V6  close
      Dry buildings, for all jobs together: 3 of 5 (labs, library, pavilion)
      """
    expect output(finish_leak) == """
      Job leak is finished.
      Open 1 valve:
        V1  open: no other job needs it
      Leave 1 valve:
        V2  leave: needed by meter (crew bob)
      Sign off when you've done that.
      """
    expect output("status") == """
      Open jobs: 2
        leak (crew ann)  finished, but not signed off, on north
        meter (crew bob)  working on east
      Closed valves: 4
        V1  being opened by leak (crew ann)
        V2  needed by meter (crew bob)
        V3  needed by meter (crew bob)
        V6  needed by meter (crew bob)
      Dry buildings, for all jobs together: 3 of 5 (labs, library, pavilion)
      """
    expect output(finish_meter).contains("Open 3 valves:\n  V2  open")
    expect output(finish_leak).contains("V2  leave: being opened by meter (crew bob)")
    expect output("signoff meter --crew bob")
      == "Job meter is signed off.\nDry buildings, for all jobs together: 0 of 5"
    expect output(finish_leak).contains("V2  leave: another job has opened it since")
  })
}

test "each refusal about a job or a valve says why, and changes nothing" with scenarios {
  with_site([plan_meter, "plan tap field --crew cy", plan_leak, finish_leak], () => {
    before = read_file("site/ledger.json")
    for (command, reason) in [
      ("plan j moon --crew c", "the map has no pipe moon"),
      ("plan j city --crew c", "no set of working valves keeps every source away from that work"),
      ("plan j south --crew c", "that would cut off protected building clinic"),
      ("plan j west --crew c", "together with meter, that would cut off protected building clinic"),
      ("plan j north --crew c", "job leak is opening V1, so wait for its sign-off"),
      ("plan meter west --crew bob", "job meter is already open, on east"),
      ("finish meter --crew ann", "job meter belongs to crew bob"),
      ("broken V9", "the map has no valve V9"),
      ("broken V9 --shut", "the map has no valve V9"),
      ("repaired V9", "the map has no valve V9"),
      ("finish j --crew ann", "there's no open job j"),
      ("cancel j --crew ann", "there's no open job j"),
      ("cancel tap --crew ann", "job tap belongs to crew cy"),
      ("cancel leak --crew bob", "job leak belongs to crew ann"),
      (cancel_leak, "job leak is finished, so sign it off"),
      (
        "signoff tap --crew cy",
        "job tap has to be finished first, to get its list of valves to open",
      ),
    ] {
      expect run_command(command) == failure(1, "refused: {reason}")
    }

    expect run_command("plan 'a b' north --crew c").exit_code == 2
    expect run_command("plan j --crew c").exit_code == 2
    expect read_file("site/ledger.json") == before
  })
}
