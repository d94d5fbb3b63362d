// The record that the crews share: the open jobs, the faulty valves and the bookings. This file has
// the rules that every change keeps, and the questions that they all ask. Each part has one
// subject.
import json { Json }
import ./forecast { Booking, Forecast, Shutoff }
import ./names { Name }
import ./network { Building, Network }
import ./times { Period, Time, all_time }

part ledger/jobs
part ledger/refusals
part ledger/planning
part ledger/ending
part ledger/faults
part ledger/takeovers
part ledger/left_closed
part ledger/protected
part ledger/bookings
part ledger/maps
part ledger/proofs

// Only the fields that an earlier release didn't save have defaults, so that a file that lacks
// another is refused.
pub type Ledger {
  pub readonly jobs: Map<Text, Job>,
  // A broken valve may be stuck anywhere between open and closed. So it never counts toward an
  // isolation, but while it's claimed it still counts as cutting off buildings.
  pub readonly broken: Set<Text>,
  // The broken valves that are known not to open. They count as closed even if no job holds them.
  pub readonly stuck_shut: Set<Text> = Set(),
  // The checksum of the map that these jobs go with. There's more than one while that's being
  // replaced, and none if an earlier release saved the ledger.
  pub readonly map_checksums: Set<Text> = Set(),
  pub readonly bookings: Map<Text, Booking> = Map(),  // by the name of their job
  // The saved form of the record of valves left closed. See ledger/left_closed.stet.
  pub readonly fresh_valves: Set<Text> = Set(),
}
  claim every _, job in @jobs {
    match job.stage {
      :working(isolation) => job.claims.has_all(isolation)
      :reopening(to_open) => job.claims.has_all(to_open)
    }
  },
    "a job lists a valve that it hasn't claimed"
  claim every _, job in @jobs {
    if job.stage is :working(isolation) { not isolation.has_any(@broken) }
  },
    "a job is isolated by a broken valve"
  // No crew is out to open a valve that another was told to work behind.
  // allow(slow-guard): There are only as many jobs as the crews have open at once.
  claim every _, job in @jobs {
    if job.stage is :reopening(to_open) {
      every valve in to_open {
        every _, other in @jobs { not other.isolates_with(valve) }
      }
    }
  },
    "a job is opening a valve that isolates another"
  // Only a sign-off or a cancel ends a job or its claim on a valve that it holds, and a job's crew
  // and pipes never change.
  claim every method except [sign_off, cancel, end_job] {
    every name, job in old @jobs {
      @jobs.get(name) is some(now)
        and now.claims.has_all(job.held())
        and now.crew == job.crew
        and now.pipes == job.pipes
    }
  }
  // Its other claims, on valves that it left to other jobs, end only if it goes back to work.
  claim every method except [plan, sign_off, cancel, end_job] {
    every name, job in old @jobs {
      @jobs.get(name) is some(now) and now.claims.has_all(job.claims)
    }
  }
  // A valve is held until a crew signs off on having opened it, or on never having closed it.
  claim every method except [sign_off, cancel, end_job] { (old self).holds_within(self) }
  // A list to open stays reserved until its job is signed off, or goes back to work.
  claim every method except [plan, sign_off, end_job] {
    every name, job in old @jobs {
      if job.stage is :reopening(to_open) {
        every valve in to_open { @jobs.get(name) is some(now) and now.is_opening(valve) }
      }
    }
  }
  // Only a plan, which tells the crew to close it, makes a valve part of an isolation.
  claim every method except [plan] {
    every name, job in @jobs {
      if job.stage is :working(isolation) {
        every valve in isolation {
          (old @jobs).get(name) is some(was) and was.isolates_with(valve)
        }
      }
    }
  }
  // Only a plan, which checks the protected buildings, adds to the valves that jobs hold. A repair
  // may too, but only one that already counted as closed.
  claim every method except [plan, mark_repaired, take_over_repaired, take_over_needed] {
    @holds_within(old self)
  }
  // A valve stays recorded as broken until a repair, and only a report records it so.
  claim every method except [mark_broken, mark_stuck_shut, mark_repaired] {
    identical(@broken, old @broken)
  }
  // The same goes for one that's stuck shut.
  claim every method except [mark_stuck_shut, mark_repaired] {
    identical(@stuck_shut, old @stuck_shut)
  }
  // Such a valve is always broken too. `Site.load_ledger` tests that, since Stet can't compare the
  // saved type with an earlier release's if it gains a claim on its values.
  claim every method {
    if (old @broken).has_all(old @stuck_shut) { @broken.has_all(@stuck_shut) }
  }
  // No job or report on a valve changes which map is accepted.
  claim every method except [expect_map, expect_only_map] {
    identical(@map_checksums, old @map_checksums)
  }
  // No plan, report or map changes a booking.
  claim every method except [book, unbook, sign_off, cancel, end_job] {
    identical(@bookings, old @bookings)
  }
  // Only a plan takes a valve off the record of those left closed, and only one that no job holds.
  claim every method except [plan, record_left_closed_for_plan] {
    every valve: Text {
      if (old self).is_recorded_left_closed(valve) { @is_recorded_left_closed(valve) }
    }
  }
  claim every method {
    every _, job in old @jobs {
      every valve in job.held() {
        if (old self).is_recorded_left_closed(valve) { @is_recorded_left_closed(valve) }
      }
    }
  }
  // Once a valve that's held may have been left closed, no change loses that.
  claim every method except [end_job] {
    every _, job in old @jobs {
      every valve in job.held() {
        if (old self).may_be_left_closed(valve) { @may_be_left_closed(valve) }
      }
    }
  }
  // A job and its booking are the same work. `Site.load_ledger` tests that too.
  claim every method {
    if (old self).bookings_match_jobs() { @bookings_match_jobs() }
  }

pub Ledger is Json { is_saved = true }

pub fn Ledger.new() -> Ledger { Ledger { jobs: Map(), broken: Set() } }

// Returns the valves that may count toward an isolation.
fn Ledger.working_valves(self, network: Network) -> Set<Text> { network.valves.difference(@broken) }

// Returns the valves that may be closed for any job.
pub fn Ledger.held_valves(self) -> Set<Text> {
  claim every valve: Text {
    result.has(valve) == any _, job in @jobs { job.held().has(valve) }
  }

  var held = Set<Text>()
  for _, job in @jobs { held.add_all(job.held()) }
  held
}

// Returns the valves that count as closed in working out where water can be.
pub fn Ledger.closed_valves(self) -> Set<Text> {
  claim every valve: Text {
    result.has(valve) == (@stuck_shut.has(valve) or any _, job in @jobs { job.held().has(valve) })
  }

  var closed = @held_valves()
  closed.add_all(@stuck_shut)
  closed
}

// Returns the valves on the lists that crews have been given to open.
pub fn Ledger.opening_valves(self) -> Set<Text> {
  claim every valve: Text {
    result.has(valve) == any _, job in @jobs { job.is_opening(valve) }
  }

  var opening = Set<Text>()
  for _, job in @jobs {
    if job.stage is :reopening(to_open) { opening.add_all(to_open) }
  }

  opening
}

pub fn Ledger.is_relied_on(self, valve: Str) -> Bool { @jobs.any((_, job) => job.relies_on(valve)) }

pub fn Ledger.names_where(self, is_wanted: fn(Str, Job) -> Bool) -> List<Text> {
  var found = List<Text>()
  for name, job in @jobs {
    if is_wanted(name, job) { found.push(name) }
  }

  found
}

pub spec fn Ledger.holds_within(self, was: Ledger) -> Bool {
  every _, job in @jobs {
    every valve in job.held() {
      any _, earlier in was.jobs { earlier.held().has(valve) }
    }
  }
}

// Whether each of `valves` counts as closed, or is one of `extra`.
pub spec fn Ledger.closes_all_but(self, valves: Set<Text>, extra: Set<Text>) -> Bool {
  every valve in valves {
    extra.has(valve) or @stuck_shut.has(valve) or any _, job in @jobs { job.held().has(valve) }
  }
}

// Whether every job but `name` is as it was, apart from any claims that it has gained.
pub spec fn Ledger.keeps_others(self, was: Ledger, name: Str) -> Bool {
  every other, job in was.jobs {
    other == name or (@jobs.get(other) is some(now) and now.carries_on(job))
  }
}
