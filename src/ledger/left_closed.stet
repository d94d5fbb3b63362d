// Which valves may have been left closed, so that no cancel forgets one.
part of ledger

// Of a valve that a job holds. Whoever reported a broken one was told to keep it closed, and one
// that's on a list to open may not have been opened.
pub spec fn Ledger.may_be_left_closed(self, valve: Text) -> Bool {
  not @fresh_valves.has(valve)
    or @broken.has(valve)
    or any _, job in @jobs { job.is_opening(valve) }
}

// A job that goes back to work ends its list to open, and those valves may still be closed.
fn Ledger.fresh_after_plan(self, name: Str, isolation: Set<Text>) -> Set<Text> {
  claim every valve in result {
    @fresh_valves.has(valve) or every _, job in @jobs { not job.held().has(valve) }
  }

  claim every valve in isolation { result.has(valve) or @held_valves().has(valve) }
  claim every valve in result { not (@jobs.get(name) is some(job) and job.is_opening(valve)) }

  var fresh = copy @fresh_valves
  if @jobs.get(name) is some(job) and job.stage is :reopening(to_open) { fresh.remove_all(to_open) }
  fresh.union(isolation.difference(@held_valves()))
}

fn Ledger.check_none_stranded(self, name: Str, valves: Set<Text>) {
  claim fails == @would_strand(name, valves)

  opening = @opening_valves()
  stranded = valves.filter(valve => {
    (not @fresh_valves.has(valve) or @broken.has(valve) or opening.has(valve))
      and not @jobs.any((other, job) => other != name and job.relies_on(valve))
  })

  if not stranded.is_empty() { fail Refusal.left_closed(name, stranded) }
}

// Whether one of a job's valves may have been left closed, with no other job at work to see it
// opened.
pub spec fn Ledger.would_strand(self, name: Str, valves: Set<Text>) -> Bool {
  any valve in valves {
    @may_be_left_closed(valve)
      and every other, job in @jobs { other == name or not job.relies_on(valve) }
  }
}
