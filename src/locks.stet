// The locks that crews' commands take, each on one byte of a shared file. The kernel drops them
// when a command dies, so they're never stale.
//
// They're always taken in the order of their bytes, so no two commands can wait for each other:
// 1. The map. It's shared, except while it's being replaced.
// 2. The valves that the command will talk about, until its crew has been told. So a list that's
//    slow to print can't be overtaken by a change to one of its valves.
// 3. The ledger, only while it's read and saved. Jobs with no valve in common can still cut off a
//    building together, so the valves' locks alone wouldn't do.
import crc
import io
import system { Disk }
import tasks

// The kernel searches a file's locks one by one, so their number is kept down. Two valves may
// share a byte, which at worst makes a command wait.
const valve_bytes = 4096
const map_byte = 0
const ledger_byte = valve_bytes + 1

type Byte = Int where map_byte <= it <= ledger_byte

// Dropping this releases all of its locks.
pub type Locks { file: io.File, deadline: MonotonicTime }

pub data Busy { what: Text }

// `wait` is for this lock and all the later ones together.
pub fn lock_map(take file: io.File, mode: system.Lock, wait: Duration) -> Locks {
  claim if succeeds { Locks.acquire(_, map_byte, mode, _) returned _ }

  locks = Locks { file, deadline: Clock.monotonic() + wait }
  locks.acquire(map_byte, mode, "the map")
  locks
}

// Locks these valves, and then the ledger. It first lets go of any from an earlier call, since
// adding to those would break the order.
pub fn Locks.lock_ledger(self, valves: Set<Text>) {
  claim if succeeds { Locks.acquire(_, ledger_byte, :exclusive, _) returned _ }
  claim if succeeds {
    every valve in valves { Locks.acquire(_, byte_of(valve), :exclusive, _) returned _ }
  }

  claim before Locks.acquire(_, byte, _, _) {
    Locks.release_from(_, map_byte + 1) returned _
      and every Locks.acquire(_, earlier, _, _) returned _ { earlier <= byte }
  }

  claim before Locks.release_from(_, first) { first > map_byte and Locks.acquire never called }

  @release_from(map_byte + 1)
  bytes = bytes_in_order(valves)
  for at, byte in bytes {
    invariant every done in bytes[..at] { Locks.acquire(_, done, :exclusive, _) returned _ }

    @acquire(byte, :exclusive, "one of the valves")
  }

  @acquire(ledger_byte, :exclusive, "the ledger")
}

pub fn Locks.unlock_ledger(self) {
  claim before Disk.lock(_, first, _, _) { first == ledger_byte }

  @release_from(ledger_byte)
}

// A valve's byte comes from its name, so it's the same for every command and on every map.
fn byte_of(valve: Str) -> Byte {
  claim map_byte < result < ledger_byte

  1 + Int(crc.crc32(0, valve)) % valve_bytes
}

fn bytes_in_order(valves: Set<Text>) -> List<Byte> {
  claim result.is_sorted() and every byte in result { map_byte < byte < ledger_byte }
  claim every valve in valves { result.has(byte_of(valve)) }

  valves.keys().map(valve => byte_of(valve)).sorted()
}

fn Locks.acquire(self, byte: Byte, mode: system.Lock, what: Str) {
  claim if succeeds { last Disk.lock(_, byte, 1, mode) returned :done }

  loop {
    match Disk.lock(@file.handle, byte, 1, mode) {
      :done => return
      :failed(:busy) => {}
      :failed(reason) => fail @file.error(reason)
    }

    // The pause varies, so that waiting commands don't keep trying at the same moment.
    pause = Duration.from_ms(1 + Random.below(20))
    if Clock.monotonic() >= @deadline or tasks.sleep(pause) is not :woke { fail Busy { what } }
  }
}

fn Locks.release_from(self, first: Byte) {
  if Disk.lock(@file.handle, first, ledger_byte - first + 1, :unlock) is :failed(reason) {
    fail @file.error(reason)
  }
}
