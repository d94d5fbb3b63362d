# Reviews

Each review describes the program at the commit that it names. The first one's bug has since been
fixed, as have gaps 1, 2 and 7 of the second. Gap 1 of the first now gets a warning.

## 2027-01-09, at 1b9eb87

One bug was found. Each example starts from `valves init campus.map`.

### Bug: `cancel` forgets a valve that the program said to keep closed

    $ valves plan leak north --crew ann      # V1 and V2. Ann turns neither.
    $ valves broken V1 --shut                # V1 is found stuck shut.
    $ valves repaired V1
    Valve V1 is recorded as working.
    Keep it closed if you can: it's needed by leak (crew ann).
    WARNING: leak (crew ann) is NOT ISOLATED. Stop work, and plan it again.
    $ valves cancel leak --crew ann          # The fitter has left V1 closed, as told.
    Job leak is cancelled.
    Dry buildings, for all jobs together: 0 of 5
    $ valves plan drain west --crew cy
    Job drain is approved.
    Close 2 valves before you start:
      V4  close
      V5  close
    Dry buildings, for all jobs together: 0 of 5

**What it did.** Everyone followed the program, and Ann's word was true. Yet V1 is closed, counts as
open and is on nobody's list. When Cy closes V4 and V5, all five buildings are dry, **including the
protected clinic,** while the program says 0 of 5 and gives no warning.

**The right answer.** V1 has to count as closed until someone is told to open it, and until then
`drain` has to be refused (NOTES.md's rules 3, 5 and 6). That's what happens without the cancel:
`drain` is refused for the clinic, and `finish leak` lists V1. A cancel is already refused, for this
very reason, when it was a finishing crew that was told to leave the valve closed.

A plain `broken V1` also says "Keep it closed if you can", and the cancel drops V1 then too.

### For the owner to decide

These gaps are known or look deliberate, but could hurt a user. Each was tried, and the worst come
first.

1. **A new map that renames a faulty valve loses its fault, with no warning.** After `broken V2
   --shut` and a `remap` that calls it V2a, `plan drain west` is approved though it cuts off the
   clinic. NOTES.md has that as settled, but not this: after a plain `broken V2` and the same
   `remap`, `plan leak north` tells Ann to work behind V2a, which won't close.
2. **Nobody is told to open a valve that was stuck shut.** Ann finishes job leak, reports `broken V1
   --shut` and signs off. `repaired V1` says only that it's working, and from then on it counts as
   open. If the fitter left it shut, `plan drain west` is approved and cuts off the clinic. So it is
   if Ann reports a valve that won't reopen without `--shut`.
3. **A ledger that's wrong but well formed is believed.** With `north` changed to `nosth` in
   ledger.json, job leak is on a pipe that the map lacks. Commands carry on, and `broken V1` no
   longer warns that it's NOT ISOLATED. NOTES.md says that damage stops the commands. Restoring an
   older copy drops the later jobs silently, as does `init` once both the map and the ledger are lost.
4. **A job that's NOT ISOLATED can't get a new list while any protected building is dry,** even one
   that it has no part in. Plan `field`, report V3 and V4 stuck shut and V6 broken: the crew is told
   to plan again, and that's refused.
5. **A booking ignores open jobs that aren't booked.** With job leak open, `west` can be booked for
   today with "Outages that it adds: 0". The schedule does say `blocked`, and `plan` would refuse it.
6. **`cancel` refuses some jobs for which nobody turned a valve,** though the ticket lists no such
   refusal. One is a job that was planned with the last release, and has no neighbor. Another is job
   meter, after Ann finishes job leak without closing V2. NOTES.md's open questions cover these.
7. **Bookings on a very long ring main hold up urgent work.** With 40,000 pipes and 1,200 bookings,
   `broken` took 32 seconds, and a `plan` behind it gave up with exit 3. `schedule` took 59 seconds.
   With 5,000 pipes and 500 bookings, no command took much over a second.

### What else was tried, and held

- 1,000 random days of 120 steps on the built program, against a new model of the real valves. They
  had cancels, new maps, jobs on two pipes, going back to work, and valves that break, stick and are
  repaired. No crew was flooded by a list, no valve was forgotten, and every count and NOT ISOLATED
  warning in `status` was right. Once fitters obeyed "Keep it closed", 10 of 200 days forgot a valve.
- 150 races of `cancel`, `finish`, `plan`, `remap` and `status`, as many of three `init`s, and 200
  kills of `cancel` at random moments.
- A ledger cut short at every byte, and with a bit flipped in each byte (see 3). A lost ledger, a map
  changed by hand, a site or a ledger reached through a link, one site inside another, a map read
  from a pipe, and closed or full output.
- Maps with `#`, odd spaces, byte order marks, CR, keywords as names and doubled links. Names that
  look like JSON or options, the first and last times, leap days, malformed times and a huge `--wait`.
- Branching maps, with 40,000 pipes and 1,200 bookings, or 2,000 and 5,000: about 0.3 seconds at most.

## 2027-01-09, at f5b1ddf

This second review looked where the first didn't, and found no new bug. **The bug above is still
open.** Each example starts from `valves init campus.map`, unless it gives another map.

### For the owner to decide

Each of these follows a rule in a ticket, README.md or NOTES.md, or is left open by them, but could
hurt a user. Each was tried, and the worst come first.

1. **Repairing a valve that was stuck shut can free the valves that keep a NOT ISOLATED job dry.**
   Plan `leak north` and `tap field`, and report `broken V3 --shut` and `broken V6`. Now V2 and V3
   keep water from tap, and `finish leak` would leave V1 and V2 closed for it. But `repaired V3`
   doesn't say to keep V3 closed, and after it `finish leak` says to open V1 and V2, since "no other
   job needs it". Opening V3 floods tap, and if the fitter leaves it shut, that list does. Tap's crew
   has been told only to stop work.
2. **Planning a NOT ISOLATED job again frees those valves before its new ones are closed.** Take the
   map `city -V1- a -V2- b -V3- c -V4- d`, with Ann at work on `a` and Bob on `d`. After `broken V4`,
   Ann's `finish` would leave V1 and V2 for Bob. Once he plans again and is told to close V3, it says
   to open both. If she gets there first, water reaches the pipe that he has already cut.
3. **`remap` takes a map that was cut short, with no warning.** Given campus.map less its last line,
   it exits with 0, and the only sign is "4 buildings (0 protected)". `plan x south` is then approved
   with "0 of 4" dry, and cuts off the clinic. Likewise a map that has lost a last line of `valve V7
   city field` is taken, and a job on `field` is told to close V6 alone.
4. **Replacing `locks` while a command runs loses an approved job.** With `plan leak north` held up in
   its save by a slow disk, a copy of `locks` was renamed over it, as a restore or a tool that syncs
   folders might do. `plan drain west` then ran. Both were approved with exit 0, though together they
   cut off the clinic, and `status` had no job drain. Only a lost `locks` is noticed.
5. **The schedule can leave out buildings that a started job has dry.** Report `broken V2`, and then
   plan and book `leak north`, which closes V1, V3 and V6. After `repaired V2`, `schedule` shows only
   the library's outage, while `status` has labs, library and pavilion dry until the job ends.
6. **A booking's outages can grow without a word.** Book `north`, which lists the library. After
   `broken V2` it cuts off labs and the pavilion too, but only `schedule` shows that. And of two
   bookings of `field` for one time, the second adds 0 outages, and nobody is told when `unbook` of
   the first leaves the pavilion's outage to it.
7. **`cancel` takes a job that has finished once and gone back to work.** Ann closes V1 and V2,
   finishes, runs `plan` again before opening them, and cancels to undo that. Both then count as
   open, and `plan drain west` is approved. README.md says that her word covers the time since she
   first planned the job, but neither the help nor the reply does.
8. **A sign-off silently ends a booking for a later date.** Finish job tap, book it for next month,
   and sign off. The reply doesn't mention the booking, and `schedule` has none.
9. **A stalled list keeps a fault from being recorded.** While the output of `plan leak north` is
   blocked, `broken V2` gives up with exit 3. The list then prints with V2 on it, and no warning.
10. **A refusal can name a job that makes no difference.** With `leak north` and `tap field` open,
    `plan drain west` is refused "together with leak, tap". It's refused just the same without tap.
11. **A new folder that already has a file named `map` can't be set up.** `init` says that it's
    "already set up", and `status` and `remap` that ledger.json is missing. None says to move the map.

### What else was tried, and held

- A search of every order of steps by two or three crews on four small maps, with the built program
  giving each answer. Crews closed and opened their lists at any later time, went back to work and
  cancelled, while valves broke, stuck shut and were repaired. One map was searched in full (2.2
  million states), and the others to 9 to 14 steps. No valve was forgotten, and no list flooded a
  crew that had closed its valves. Fitters opened each valve that had been stuck shut, and a crew
  didn't count as at work until it had closed its latest list, so this leaves out 1 and 2. Letting
  fitters leave such a valve shut found the first review's bug.
- 6,440 runs of every kind of change but `book` and `repaired`, and of `status`, with one system call
  made to fail (EIO, ENOSPC, EACCES, ESTALE or EINTR) or to bring SIGINT, SIGTERM or SIGKILL. The
  jobs were always the old ones or the new, and no list was printed that hadn't been saved.
- Sites made by five earlier releases, built from the history. Each opened with its jobs, and each of
  those releases refused the site after this one had changed it.
- Every Unicode character in the names of a job and a crew: each was refused, or read back as given.
  Also 24 odd names for the folder, and repeated, misplaced and misspelled options.
- A job with 40,001 valves, a job on 40,000 pipes and a building with 40,000 feeds, each under half
  a second, and a run of 300,000 joints, under 3 seconds. On a grid of 40,000 pipes with 1,200 jobs,
  100 plans at once were all approved in 15 seconds, and `remap` got past four loops of `status`.
  With 100 of those jobs NOT ISOLATED, commands took 3 to 11 seconds, within README.md's figure.
