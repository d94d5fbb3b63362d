# Notes

There are no open questions.

## Rules that must always hold
1. I'm never told to open a valve that another crew's isolation relies on.
2. If I close the valves on my approved list, no water can reach my pipes, and none of those valves
   is known to be broken or is about to be opened by another crew.
3. No plan is approved that leaves a protected building dry, together with the other jobs and the
   stuck valves. No booking is accepted that does so during its time, together with the other
   bookings and the stuck valves. That holds even if two crews ask at the same moment.
4. Once I've seen the reply, my claims and my booking survive any crash. Only my own sign-off or
   `cancel` ends my job, and only those or my `unbook` end my booking. A cancel takes no valve from
   another job, and one that's killed ends both the job and its booking, or neither.
5. No valve is forgotten: each one that I closed is on my list to open, or is held by another job.
   No cancel forgets one that anyone was told to keep closed, or that was on my list to open.
   README.md gives the one exception, under Upgrading.
6. The count of dry buildings is right for all the open jobs and stuck valves together, and the
   outages show exactly when each building will be dry for all the bookings together.
7. A valve that's reported broken or stuck shut stays on record as such until its own repair, and
   never leaves the map without a warning.
8. No list is worked out from a map that was changed by hand since the site began guarding it.
9. A booking and an open job with one name have the same crew and pipes. Apart from that, a booking
   changes no list of valves, and stops no `plan`, report on a valve or new map.
10. Planning my NOT ISOLATED job again never frees a valve that was keeping it dry. Nor does a
    repair, unless no job holds the valve and opening it alone gives a dry protected building water.

## Other rules

### Planning and ending a job
- A job gets the nearest working valve in every direction, even toward a dead end, and even if
  another job has already drained its pipes. So it never depends on that job's other valves.
- No job may cut off a protected building, even alone and on purpose. There's no override.
- A job that's open can't change its pipes. Plan a second job for more.
- A job keeps every valve that it holds, even if a later plan no longer needs it.
- Running `plan` on a finished job puts it back to work, as when a repair leaks on refilling, and it
  no longer counts as finished. It keeps its list to open, but doesn't take back the valves that it
  left to other jobs.
- A job that's signed off or cancelled leaves no record, and its name is free. Ending it again is
  refused.
- A valve counts as left closed even if it's stuck shut, or nobody ever closed it. So does one that
  a warning took off a list, or that a job took over while it was stuck shut.

### Faulty valves and takeovers
- A broken valve never counts toward an isolation, but cuts off buildings while it's claimed.
- A valve that's stuck shut is a broken valve too, so a job that it isolated is NOT ISOLATED. A
  plain `broken` leaves it stuck shut.
- A NOT ISOLATED job trusts only the valves that its own crew was told to close, and that haven't
  broken since. It needs every other closed valve between it and the water, even one that's broken,
  or that's repaired and that another crew has been told to close.
- If it needs a valve on a list that was already given out, that valve passes to it at once, and
  stays with it even if it stops needing it. A `remap` that fails partway may already have passed
  the valve on.
- It takes over no valve from a cancelled job, whose crew closed none. It keeps any that it has
  already taken over.
- A neighbor's new plan can add to what it needs. If that takes a valve back from a list, the
  approval ends with the warnings about jobs, and no others. The neighbor has to pass them on.

### Bookings
- A time's year is from 0000 to 9999, and its hour from 00 to 23. Every day has 24 hours, even when
  the clocks change. A booking may be in the past.
- A job that's booked again lists its outages compared with having no booking, and not with the old
  one. So the crew gets its whole list again, but isn't told of outages that went with the old one.
- A booking is refused for a protected building that's dry in its time even if it has no part in
  that.
- A job that's finished but not signed off is still open, so its booking shows as `started`.

### What a refusal says
- `cancel` gives the first of these reasons: no open job, another crew's job, a finished job, a
  valve that may have been left closed.
- `book` gives the first of these reasons: an unknown pipe, another crew's name, an open job's other
  pipes, no enclosure, a dry protected building. For the last, it names every other booking that
  covers the moment, even one that closes nothing.
- `plan` gives a protected building as its last reason. If any is dry already, it names the first of
  those by name, even if the plan would cut off another. Otherwise it names the jobs that have a
  part in it. That includes one whose valves the plan would have taken over, but not one whose only
  part is a stuck valve.

### The map and the shared folder
- Water passes either way through a valve, and never through a building from one feed to another.
- Names are case-sensitive.
- Whoever gives a job's crew name may end it. That catches a mistyped job, but it isn't a password:
  anyone who can write the shared folder is trusted.
- A command whose output is stalled holds up others that concern its valves, and any `remap`. `book`
  and `unbook` concern no valve.
- If the ledger is missing or damaged, commands stop until someone restores it.
- If the file `locks` is lost, they stop too, and `init` doesn't replace it. Once no command is
  running, make an empty one that all the crews can write.
- A map that was changed by hand is reported as changed, even if it can't be read. `init` is refused
  while the folder has any map.
- If the folder's map is lost, commands ask for `init`, which puts one back and keeps the jobs. It's
  checked as a new map is, and gives the same warnings.
