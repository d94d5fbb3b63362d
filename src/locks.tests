import system { FakeDisk }
import ./samples { set_of }

with Fs, Disk, FileInfo, FileControl = FakeDisk.new()

fn command(mode: system.Lock = :shared) -> Locks { lock_map(io.open_to_write("locks"), mode, 1s) }

test "commands share the map, unless it's being replaced" {
  first = command()
  second = command()
  expect command(:exclusive) fails Busy { what: "the map" }

  _ = take first
  _ = take second
  _replacing = command(:exclusive)
  expect command() fails Busy { what: "the map" }
}

test "a command keeps its valves after it lets go of the ledger" {
  first = command()
  first.lock_ledger(set_of("V1 V2"))
  expect command().lock_ledger(set_of("V3")) fails Busy { what: "the ledger" }

  first.unlock_ledger()
  command().lock_ledger(set_of("V3"))
  expect command().lock_ledger(set_of("V3 V2")) fails Busy { what: "one of the valves" }
}

test "locking other valves lets go of the earlier ones" {
  first = command()
  first.lock_ledger(set_of("V1"))
  first.lock_ledger(set_of("V2"))
  first.unlock_ledger()
  command().lock_ledger(set_of("V1"))
}

test "valves are locked in one order, however they're listed" {
  expect bytes_in_order(set_of("V1 V2 V3")) == bytes_in_order(set_of("V3 V1 V2"))
}
