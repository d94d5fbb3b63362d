// Which maps the open jobs can go with, and the checksum of the one that they do.
part of ledger

// Fails unless the open jobs can carry on under a new map. A job that it exposes, or a protected
// building that it shows dry, is no reason to refuse: that's so whether or not it's recorded.
pub fn Ledger.check_map(self, network: Network) {
  claim succeeds == every _, job in @jobs {
    (every pipe in job.pipes { network.has_pipe(pipe) }) and network.valves.has_all(job.claims)
  }

  for name, job in @jobs {
    for pipe in job.pipes {
      if not network.has_pipe(pipe) { fail Refusal.still_in_use(pipe, name) }
    }

    for valve in job.claims {
      if not network.valves.has(valve) { fail Refusal.still_in_use(valve, name) }
    }
  }
}

pub fn Ledger.accepts_map(self, checksum: Str) -> Bool {
  @map_checksums.is_empty() or @map_checksums.has(checksum)
}

pub fn Ledger.expect_map(edit self, checksum: Text) { @map_checksums.add(checksum) }

pub fn Ledger.expect_only_map(edit self, checksum: Text) {
  claim every other: Text { @accepts_map(other) == (other == checksum) }

  @map_checksums = Set.of([checksum])
}
