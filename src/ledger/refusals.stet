// The reasons to refuse a change, and the checks on names that several changes share.
part of ledger

pub type Refusal =
  | unknown_pipe(Text)
  | unknown_valve(Text)
  | unknown_job(Text)
  | other_crew(job: Text, crew: Text)
  | other_pipes(job: Text, pipes: Set<Text>)
  | booked_on_other_pipes(job: Text, pipes: Set<Text>)
  | not_booked(job: Text)
  | no_enclosure
  | being_opened(valve: Text, job: Text)
  | cuts_off(building: Text, other_jobs: List<Text>)
  | already_dry(building: Text)
  | would_be_dry(building: Text, moment: Time, other_bookings: List<Text>)
  | not_finished(job: Text)
  | already_finished(job: Text)
  | left_closed(job: Text, valves: Set<Text>)
  | still_in_use(name: Text, job: Text)

fn Ledger.job_of(self, name: Str, crew: Str) -> Job {
  job = @jobs.get(name) else fail Refusal.unknown_job(name)
  if job.crew != crew { fail Refusal.other_crew(name, job.crew) }
  job
}

fn check_pipes(network: Network, pipes: Set<Text>) {
  claim succeeds == every pipe in pipes { network.has_pipe(pipe) }

  for pipe in pipes {
    if not network.has_pipe(pipe) { fail Refusal.unknown_pipe(pipe) }
  }
}

fn Ledger.check_same_job(self, name: Str, crew: Str, pipes: Set<Text>) {
  job = @jobs.get(name) else return
  if job.crew != crew { fail Refusal.other_crew(name, job.crew) }
  if job.pipes != pipes { fail Refusal.other_pipes(name, job.pipes) }
}
