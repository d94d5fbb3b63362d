// The folder that the crews share. It holds the pipe map, the ledger and the file of locks. A
// command changes a file only by replacing it whole, so a crash leaves the old one or the new.
import codec
import io
import json
import sha256
import ./ledger { Ledger }
import ./locks { Locks }
import ./map_file
import ./network { Network }

// `wait` is how long a command waits for others.
pub data Site { folder: Path, wait: Duration }

pub type SiteError =
  | not_set_up
  | already_set_up
  | locks_lost
  | map_changed
  | damaged(file: Text, problem: Text)

// What a crew is told about a change, and the valves that this depends on.
pub data Reply { text: Text, valves: Set<Text> }

// The change was saved, but its crew may not have seen all of the reply.
pub data ReplyLost { cause: io.Error }

// The folder's map as it was read. Only the ledger says whether it can be trusted.
data FoundMap { network: Network, checksum: Text }

// Makes a site with this map. If one has lost only its map, it keeps its jobs.
pub fn Site.create(self, map: [u8]) -> (Network, Ledger) {
  network = map_file.parse(map)
  io.make_folders(@folder)
  _locks = locks.lock_map(@open_locks(:set_up), :exclusive, @wait)
  if io.exists("{@folder}/map") { fail SiteError.already_set_up }

  // The map comes last, so a site that has a map and no ledger has lost its claims.
  if not @has_ledger() {
    var empty = Ledger.new()
    @save_with_takeovers(network, edit empty)
  }

  var ledger = @load_ledger()
  ledger.check_map(network)
  @install_map(map, network, edit ledger)
  (network, ledger)
}

// Waits until no other command is running, and replaces the map.
pub fn Site.replace_map(self, map: [u8]) -> (Network, Ledger) {
  network = map_file.parse(map)
  _locks = locks.lock_map(@open_locks(:change), :exclusive, @wait)
  var ledger = @load_ledger()
  ledger.check_map(network)
  if ledger.map_checksums.is_empty() { @adopt_old_map(edit ledger) }
  @install_map(map, network, edit ledger)
  (network, ledger)
}

// A ledger from an earlier release doesn't name its map. Nor may it record the valves that its
// warnings took back, and the next map may not show them. A map that's lost or damaged shows
// nothing, and can still be replaced.
fn Site.adopt_old_map(self, edit ledger: Ledger) {
  found = @load_map() catch SiteError(_) { return }
  ledger.expect_only_map(found.checksum)
  ledger.take_over_recalled(found.network)
}

// The two files can't be replaced at once, so the ledger accepts both the old map and the new until
// the new one is saved. If a crash leaves it so, the next change keeps the one that it finds.
fn Site.install_map(self, map: [u8], network: Network, edit ledger: Ledger) {
  checksum = checksum_of(map)
  ledger.expect_map(checksum)
  @save_with_takeovers(network, edit ledger)
  @save_map(map)
  ledger.expect_only_map(checksum)
  @save_with_takeovers(network, edit ledger)
}

// This needs only permission to read, and doesn't wait for crews' commands.
pub fn Site.read(self) -> (Network, Ledger) {
  claim if succeeds {
    any Site.load_map(_) returned found {
      identical(result.0, found.network) and Site.load_ledger_for(_, found.checksum) returned _
    }
  }

  _locks = locks.lock_map(@open_locks(:look), :shared, @wait)
  found = @load_map()
  ledger = @load_ledger_for(found.checksum)
  (found.network, ledger)
}

// Changes the ledger, and then prints the reply. `decide` may be called more than once.
pub fn Site.change<E>(self, decide: readonly fn(Network, edit Ledger) -> Reply fails E) {
  // A crew is told nothing until it's on the disk.
  claim before io.write_stdout(_) { Site.save_with_takeovers returned _ }
  claim if succeeds {
    Site.save_with_takeovers returned _ and io.write_stdout returned _
  }

  // No other command can come between reading the ledger and saving it.
  claim before Site.save_with_takeovers(_, _, _) {
    last Locks.lock_ledger returned _
      and Locks.unlock_ledger never called
      and after Locks.lock_ledger(_, _) returned _ { Site.load_ledger_for returned _ }
  }

  // Nothing is saved, and so nothing is printed, unless the ledger accepts the map that was used.
  claim before Site.save_with_takeovers(_, used, _) {
    any Site.load_map(_) returned found {
      identical(used, found.network) and last Site.load_ledger_for(_, found.checksum) returned _
    }
  }

  // The reply's valves are locked while it's printed.
  claim before tell(reply) {
    last Locks.lock_ledger(_, valves) returned _ and valves.has_all(reply.valves)
  }

  claim never uses io.write_stdout except [tell]

  held = locks.lock_map(@open_locks(:change), :shared, @wait)
  map = @load_map()

  // The valves are locked before the ledger, but only the ledger says which they are. So this goes
  // round again until it holds them all, which usually takes two rounds.
  var valves = Set<Text>()
  loop {
    held.lock_ledger(valves)
    var ledger = @load_ledger_for(map.checksum)
    reply = decide(map.network, edit ledger)
    if valves.has_all(reply.valves) {
      // It's saved even if nothing changed, since an earlier try may have died before its sync.
      @save_with_takeovers(map.network, edit ledger)
      held.unlock_ledger()
      tell(reply)
      return
    }

    valves.add_all(reply.valves)
  }
}

fn tell(reply: Reply) {
  io.write_stdout(reply.text) catch cause { fail ReplyLost { cause } }
}

type Purpose = look | change | set_up

// The file is made before the ledger, and never again, since other commands may still hold locks on
// one that was removed.
fn Site.open_locks(self, purpose: Purpose) -> io.File {
  was_made = @has_ledger()
  path: Path = "{@folder}/locks"
  {
    match purpose {
      :look => io.open(path)
      :change => io.open_to_write(path, create: false)
      :set_up => io.open_to_write(path, create: not was_made)
    }
  } catch io.Error { reason: :missing, .. } {
    fail if was_made { SiteError.locks_lost } else { SiteError.not_set_up }
  }
}

fn Site.has_ledger(self) -> Bool { io.exists("{@folder}/ledger.json") }

fn checksum_of(map: [u8]) -> Text { codec.hex(sha256.sha256(map)) }

fn Site.load_map(self) -> FoundMap {
  claim if succeeds {
    any map_file.parse(text) returned network {
      identical(result.network, network) and result.checksum == checksum_of(text)
    }
  }

  map = io.read("{@folder}/map") catch io.Error { reason: :missing, .. } {
    fail SiteError.not_set_up
  }

  checksum = checksum_of(map)
  network = map_file.parse(map) catch e {
    _ = @load_ledger_for(checksum)  // If the damage is a change by hand, this says so.
    fail SiteError.damaged("map", e.message)
  }

  FoundMap { network, checksum }
}

fn Site.save_map(self, map: [u8]) { io.save("{@folder}/map", map) }

// A ledger that's missing or unreadable is never taken as empty, which would free every valve.
fn Site.load_ledger(self) -> Ledger {
  saved = io.read("{@folder}/ledger.json")
  ledger = json.decode_saved<Ledger>(saved) catch e { fail SiteError.damaged("ledger.json", "{e}") }
  if not ledger.broken.has_all(ledger.stuck_shut) {
    fail SiteError.damaged("ledger.json", "a valve is stuck shut but isn't broken")
  }

  if not ledger.bookings_match_jobs() {
    fail SiteError.damaged("ledger.json", "a job and its booking have different crews or pipes")
  }

  ledger
}

// Fails unless the jobs go with this map. Once the ledger is saved again, they go with no other.
fn Site.load_ledger_for(self, checksum: Text) -> Ledger {
  claim if succeeds {
    (any Site.load_ledger(_) returned saved { saved.accepts_map(checksum) })
      and every other: Text { result.accepts_map(other) == (other == checksum) }
  }

  var ledger = @load_ledger()
  if not ledger.accepts_map(checksum) { fail SiteError.map_changed }
  ledger.expect_only_map(checksum)
  ledger
}

// Saves the ledger. A crew may be told not to open a valve as soon as this returns, and the map
// that shows why could be lost. So the job that needs the valve takes it over first.
fn Site.save_with_takeovers(self, network: Network, edit ledger: Ledger) {
  claim if succeeds { io.save(_, _, true) returned _ }

  ledger.take_over_recalled(network)
  io.save("{@folder}/ledger.json", json.pretty(json.encode(ledger)) + "\n")
}
