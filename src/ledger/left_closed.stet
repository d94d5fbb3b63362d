// A valve that a job holds may have been left closed by someone other than that job's crew, or by
// that crew before it went back to work. A cancel mustn't forget such a valve. It counts as one:
// - while it's broken, since whoever reported it was told to keep it closed;
// - while it's on a list to open, since the crew may not have got to it;
// - once it's recorded as left closed, and until no job holds it.
//
// The first two need no record while they last. So a valve is recorded when it's repaired, when its
// list ends by a sign-off or by going back to work, and when a finishing crew is told to leave it.
//
// That record is saved the other way round, as `fresh_valves`, which are the held valves that it
// doesn't have. The releases before `cancel` saved none, so all that was held then is left closed.
// Only this file needs to know that.
part of ledger

// This and the next are about a valve that a job holds, and mean nothing for any other.
pub spec fn Ledger.may_be_left_closed(self, valve: Text) -> Bool {
  @is_recorded_left_closed(valve)
    or @broken.has(valve)
    or any _, job in @jobs { job.is_opening(valve) }
}

pub spec fn Ledger.is_recorded_left_closed(self, valve: Text) -> Bool {
  not @fresh_valves.has(valve)
}

fn Ledger.record_left_closed(edit self, valves: Set<Text>) {
  claim identical(self, Ledger { ..old self, fresh_valves: @fresh_valves })
  claim every valve: Text {
    @is_recorded_left_closed(valve)
      == (valves.has(valve) or (old self).is_recorded_left_closed(valve))
  }

  @fresh_valves.remove_all(valves)
}

// Brings the record up to date for a plan, just before its job claims these valves.
fn Ledger.record_left_closed_for_plan(edit self, name: Str, isolation: Set<Text>) {
  claim identical(self, Ledger { ..old self, fresh_valves: @fresh_valves })
  claim every valve in isolation {
    if @is_recorded_left_closed(valve) {
      any _, job in @jobs { job.held().has(valve) }
    }
  }

  claim every valve: Text {
    if @jobs.get(name) is some(job) and job.is_opening(valve) { @is_recorded_left_closed(valve) }
  }

  // A job that goes back to work ends its list to open, and those valves may still be closed.
  if @jobs.get(name) is some(job) and job.stage is :reopening(to_open) {
    @record_left_closed(to_open)
  }

  // Nobody can have left a valve closed if no job holds it yet.
  @fresh_valves.add_all(isolation.difference(@held_valves()))
}

// Keeps the saved record from naming valves that no job holds any longer.
fn Ledger.forget_unheld_valves(edit self) { @fresh_valves.retain_all(@held_valves()) }

// Whether one of a job's valves may have been left closed, with no other job at work to see it
// opened.
pub spec fn Ledger.would_strand(self, name: Str, valves: Set<Text>) -> Bool {
  any valve in valves {
    @may_be_left_closed(valve)
      and every other, job in @jobs { other == name or not job.relies_on(valve) }
  }
}

fn Ledger.check_none_stranded(self, name: Str, valves: Set<Text>) {
  claim fails == @would_strand(name, valves)

  opening = @opening_valves()
  stranded = valves.filter(valve => {
    (not @fresh_valves.has(valve) or @broken.has(valve) or opening.has(valve))
      and not @jobs.any((other, job) => other != name and job.relies_on(valve))
  })

  if not stranded.is_empty() { fail Refusal.left_closed(name, stranded) }
}
