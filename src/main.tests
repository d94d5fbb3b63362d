// These tests run the real main on a simulated machine.
import server/scenarios {
  CommandResult, check_all_or_nothing, check_concurrent, read_file, remove_file, run_command,
  write_file,
}
import ./samples { campus_map }

fn with_machine(scene: fn()) {
  files: [(Str, [u8])] = [("campus.map", campus_map)]
  scenarios.run(main, autostart: false, settings: ["VALVES_SITE=site"], files: files, scene)
}

// Runs each of `commands` on a new site, and then the scene.
fn with_site(commands: [Str], scene: fn()) {
  with_machine(() => {
    _ = output("init campus.map")
    for command in commands { _ = output(command) }
    scene()
  })
}

// Returns what a command prints, less its last newline. The command has to succeed.
fn output(arguments: Str) -> Text {
  result = run_command(arguments)
  expect result.stderr == "" and result.exit_code == 0
  result.stdout.trim_suffix("\n")
}

fn failure(exit_code: Int, message: Str) -> CommandResult {
  CommandResult { exit_code, stderr: "valves: {message}\n" }
}

test "a new site has no jobs, and can't be set up again" with scenarios {
  with_machine(() => {
    expect output("init campus.map")
      == "The map has 7 pipes, 6 valves and 5 buildings (1 protected)."
    expect output("status")
      == "Open jobs: 0\nClosed valves: 0\nDry buildings, for all jobs together: 0 of 5"
    expect run_command("init campus.map") == failure(1, "refused: that folder is already set up")
  })
}

test "a bad map or a wrong folder is reported" with scenarios {
  with_site([], () => {
    write_file("bad.map", "source s\npipe a\n")
    expect run_command("--site other init bad.map")
      == failure(2, "the map can't be used: line 2: pipe a isn't connected to any source")
    expect run_command("--site other init none.map")
      == failure(2, `the map can't be used: "none.map": no such file or folder`)
    expect run_command("--site other status")
      == failure(2, "that folder hasn't been set up with `init`")
    expect run_command("VALVES_SITE= status")
      == failure(2, "name the shared folder with --site or VALVES_SITE")
  })
}

test "whatever fails, a site is set up fully or not at all" with scenarios {
  with_machine(() => check_all_or_nothing("init campus.map", reads: ["status"]))
}

test "of two commands that set up one site, only one does" with scenarios {
  with_machine(() => {
    write_file("small.map", "source s\n")
    check_concurrent("init campus.map", "init small.map", reads: ["status"])
  })
}
