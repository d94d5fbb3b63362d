# Notes

## Open questions
- **May a job be cancelled if the last release told someone to keep its valve closed, or put it back
  to work?** It's refused while that valve is still broken. That release recorded neither a repair
  nor going back to work, so otherwise it's accepted, and can forget the valve, against rule 15. The
  only way to stop that is to refuse every job that it planned, most of which are safe to cancel.

## Rules that must always hold
1. I'm never told to open a valve that another crew's isolation relies on.
2. If I close the valves on my approved list, no water can reach my pipes, and none of those valves
   is known to be broken or is about to be opened by another crew.
3. Jobs that together would cut off a protected building are never both approved, even if both
   crews ask at the same moment. No plan is approved that leaves one dry, counting the valves that
   are stuck shut.
4. Once I've seen my list, my claims survive any crash, and only my sign-off ends my job. A
   `cancel` is my sign-off for a job on which I've turned no valve.
5. No valve is forgotten: each one that I closed is on my list to open, or is held by another job.
6. The count of dry buildings is right for all the current jobs and stuck valves together.
7. A valve that's reported broken or stuck shut stays on record as such until its own repair.
8. No list is worked out from a map that was changed by hand since the site began guarding it.
9. No booking is accepted that, together with the others, leaves a protected building dry during its
   time, even if two crews book at once.
10. The outages show exactly when each building will be dry, for all bookings together.
11. A booking changes no list of valves, survives any crash, and ends only by its crew's `unbook`,
    sign-off or `cancel`.
12. A booking and an open job with one name have the same crew and pipes. Otherwise no booking stops
    a `plan`, a report on a valve or a new map.
13. Only my crew can cancel my job, and cancelling it takes no valve from another crew's job.
14. A cancel that's killed leaves the job and its booking either both as they were, or both gone.
15. No cancel forgets a valve that anyone was told to keep closed, or that was on my list to open.
16. Planning my NOT ISOLATED job again never frees a valve that was keeping it dry. Nor does a
    repair, unless no job holds the valve and opening it alone gives a dry protected building water.
17. No faulty valve leaves the map without a warning.

## Other rules
- A job gets the nearest working valve in every direction, even toward a dead end, and even if
  another job has already drained its pipes. So it never depends on that job's other valves.
- A crew is told to check a shared valve, since the other crew may not have closed it yet.
- Water passes either way through a valve, and never through a building from one feed to another.
- A job that's open can't change its pipes. Plan a second job for more.
- Running `plan` on a finished job puts it back to work, as when a repair leaks on refilling.
- Claims never expire.
- `cancel` gives the first of these reasons to refuse: no open job, another crew's job, a finished
  job, a valve that may have been left closed. A job that has gone back to work isn't finished.
- A valve counts as left closed once a finishing crew is told to leave it, a warning takes it off a
  list, `broken` or `repaired` says to keep it closed, or a job that has it on its list goes back to
  work, and until no job holds it. That's so even if it's stuck shut, or nobody ever closed it.
- A valve that a job took over while it was stuck shut counts as left closed too.
- A NOT ISOLATED job takes over no valve from a cancelled job, whose crew closed none. It keeps any
  that it has already taken over.
- If a valve won't reopen, report it with `broken --shut` before signing off, or it counts as open.
- A job that's signed off or cancelled leaves no record, and its name is free. Ending it again is
  refused.
- A broken valve never counts toward an isolation, but cuts off buildings while it's claimed.
- A valve that's stuck shut counts as closed for dry buildings, protected buildings and what a
  NOT ISOLATED job needs. Otherwise it's a broken valve, so a job that it isolated is NOT ISOLATED.
  A plain `broken` leaves it stuck shut. After its repair it counts as open, unless a job holds it
  or takes it over.
- A refusal for a protected building doesn't name a job whose only part in it is a stuck valve. It
  does name one whose valves the plan would have taken over.
- A job is NOT ISOLATED when a source can get past its own working valves. A repair doesn't clear
  that: only planning it again does, which may be refused like any plan.
- Such a job trusts only the valves that its own crew was told to close, and that haven't broken
  since. Any other claimed valve between it and the water may be what keeps it dry, even a broken
  one, so it takes them all over as their jobs finish. If one is on a list that was already given
  out, the warning says which crew to stop. That valve passes to the job at once, and stays with it
  even if the job stops needing it. A `remap` that fails partway may already have passed it on.
- A neighbor's new plan can add to what such a job needs. If that takes a valve back from a list,
  the approval ends with the warnings, which the neighbor has to pass on.
- A job keeps every valve that it holds, even if a later plan no longer needs it. One that goes back
  to work keeps its list to open, but doesn't take back the valves that it left to other jobs.
- A new map is refused if it drops a pipe or a valve of an open job.
- While a protected building is dry, a plan's refusal names the first such building by name, even
  if the plan would cut off another. Any other reason to refuse the plan comes first.
- A command whose output is stalled holds up others that concern its valves, and any `remap`.
- If the ledger is missing or damaged, commands stop until someone restores it.
- If the file `locks` is lost, they stop too, and `init` doesn't replace it. Once no command is
  running, make an empty one that all the crews can write.
- A map that was changed by hand is reported as changed, even if it can't be read. `init` is still
  refused while the folder has any map, and a map that's missing still asks for `init`.
- Names are case-sensitive.
- If the folder's map is lost, `init` puts one back and keeps the jobs. It's checked as a new map is,
  and gives the same warnings.
- A time's year is from 0000 to 9999, and its hour from 00 to 23. Every day has 24 hours, even when
  the clocks change. A booking may be in the past, and stays after its end has gone by.
- `book` gives the first of these reasons to refuse: an unknown pipe, another crew's name, an open
  job's other pipes, no enclosure, a dry protected building.
- A booking is refused for a protected building that's dry in its time even if it has no part in
  that. The refusal names every other booking that covers the moment, even one that closes nothing.
- A job that's finished but not signed off is still open, so its booking shows as `started`.
- A `plan` that ends with warnings leaves out those about bookings, and about faulty valves that
  the map lacks.
- `book` and `unbook` lock no valve, so one whose output is stalled holds up only a `remap`.

### Settled by the owner
- A job can't be cancelled if a valve was left closed for it, unless another job at work holds that
  valve too. Its crew is told to finish the job and sign it off, which gets the valve opened.
- A job that was open before the release that added `cancel` can be cancelled only if other jobs at
  work hold all of its valves, since any that was held then may have been left closed. That goes for
  a new job that's the last to hold one, too.
- A job that's booked again lists its outages compared with having no booking, and not with the old
  one. So the crew gets its whole list again, but isn't told of outages that went with the old one.
- A new map may drop or rename a faulty valve, unless an open job has claimed it. The record stays
  under the old name, with a warning. A renamed valve counts as working until it's reported again.
- After an `init` or a `remap` is killed partway, either the old map or the new one is accepted, since
  each was checked against the jobs. The next saved change keeps the one that it finds. Until then,
  swapping one for the other by hand goes unnoticed.
- A crew can't report that it had already opened a valve when it was told not to. The valve counts
  as closed until the job that needed it signs off: too high a dry count is the safe mistake.
- Finishing isn't signing off. A crew needs time to walk its list, and another crew could close one
  of those valves and start cutting meanwhile. So `finish` gives the list and reserves its valves,
  and `signoff` ends the job once they're open.
- No job may cut off a protected building, even alone and on purpose. There's no override.
- Whoever gives a job's crew name may finish it or sign it off. That catches a mistyped job, but it
  isn't a password: anyone who can write the shared folder is trusted.
- A repaired valve may be open or closed. So a job that it exposed keeps its neighbors' valves
  closed, even if a crew has been told to close the repaired one. That can leave buildings dry for
  longer than was needed.
