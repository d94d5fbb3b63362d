// The folder that the crews share. It holds the pipe map, the ledger and the file of locks. A
// command changes a file only by replacing it whole, so a crash leaves the old one or the new.
import io
import json
import ./ledger { Ledger }
import ./locks
import ./map_file
import ./network { Network }

// `wait` is how long a command waits for others.
pub data Site { folder: Path, wait: Duration }

pub type SiteError = not_set_up | already_set_up | damaged(file: Text, problem: Text)

// Makes a site with this map and no jobs.
pub fn Site.create(self, map: [u8]) -> Network {
  network = map_file.parse(map)
  io.make_folders(@folder)
  _locks = locks.lock_map(io.open_to_write("{@folder}/locks"), :exclusive, @wait)
  if io.exists("{@folder}/map") { fail SiteError.already_set_up }

  // The map comes last, so a site that has a map and no ledger has lost its claims.
  if not io.exists("{@folder}/ledger.json") { @save_ledger(Ledger.new()) }
  io.save("{@folder}/map", map)
  network
}

// This needs only permission to read, and doesn't wait for crews' commands.
pub fn Site.read(self) -> (Network, Ledger) {
  _locks = locks.lock_map(or_not_set_up(() => io.open("{@folder}/locks")), :shared, @wait)
  (@load_network(), @load_ledger())
}

fn or_not_set_up<T: Owned>(open: fn() -> T fails io.Error) -> T {
  open() catch io.Error { reason: :missing, .. } { fail SiteError.not_set_up }
}

fn Site.load_network(self) -> Network {
  map = or_not_set_up(() => io.read("{@folder}/map"))
  map_file.parse(map) catch e { fail SiteError.damaged("map", e.message) }
}

// A ledger that's missing or unreadable is never taken as empty, which would free every valve.
fn Site.load_ledger(self) -> Ledger {
  saved = io.read("{@folder}/ledger.json")
  json.decode_saved<Ledger>(saved) catch e { fail SiteError.damaged("ledger.json", "{e}") }
}

fn Site.save_ledger(self, ledger: Ledger) {
  claim if succeeds { io.save(_, _, true) returned _ }

  io.save("{@folder}/ledger.json", json.pretty(json.encode(ledger)) + "\n")
}
