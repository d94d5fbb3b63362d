# Reviews

## 2027-01-09, at 1b9eb87

One bug was found. Each example starts from `valves init campus.map`.

### Bug: `cancel` forgets a valve that the program said to keep closed

    $ valves plan leak north --crew ann      # V1 and V2. Ann turns neither.
    $ valves broken V1 --shut                # V1 is found stuck shut.
    $ valves repaired V1
    Valve V1 is recorded as working.
    Keep it closed if you can: it's needed by leak (crew ann).
    WARNING: leak (crew ann) is NOT ISOLATED. Stop work, and plan it again.
    $ valves cancel leak --crew ann          # The fitter has left V1 closed, as told.
    Job leak is cancelled.
    Dry buildings, for all jobs together: 0 of 5
    $ valves plan drain west --crew cy
    Job drain is approved.
    Close 2 valves before you start:
      V4  close
      V5  close
    Dry buildings, for all jobs together: 0 of 5

**What it did.** Everyone followed the program, and Ann's word was true. Yet V1 is closed, counts as
open and is on nobody's list. When Cy closes V4 and V5, all five buildings are dry, **including the
protected clinic,** while the program says 0 of 5 and gives no warning.

**The right answer.** V1 has to count as closed until someone is told to open it, and until then
`drain` has to be refused (NOTES.md's rules 3, 5 and 6). That's what happens without the cancel:
`drain` is refused for the clinic, and `finish leak` lists V1. A cancel is already refused, for this
very reason, when it was a finishing crew that was told to leave the valve closed.

A plain `broken V1` also says "Keep it closed if you can", and the cancel drops V1 then too.

### For the owner to decide

These gaps are known or look deliberate, but could hurt a user. Each was tried, and the worst come
first.

1. **A new map that renames a faulty valve loses its fault, with no warning.** After `broken V2
   --shut` and a `remap` that calls it V2a, `plan drain west` is approved though it cuts off the
   clinic. NOTES.md has that as settled, but not this: after a plain `broken V2` and the same
   `remap`, `plan leak north` tells Ann to work behind V2a, which won't close.
2. **Nobody is told to open a valve that was stuck shut.** Ann finishes job leak, reports `broken V1
   --shut` and signs off. `repaired V1` says only that it's working, and from then on it counts as
   open. If the fitter left it shut, `plan drain west` is approved and cuts off the clinic. So it is
   if Ann reports a valve that won't reopen without `--shut`.
3. **A ledger that's wrong but well formed is believed.** With `north` changed to `nosth` in
   ledger.json, job leak is on a pipe that the map lacks. Commands carry on, and `broken V1` no
   longer warns that it's NOT ISOLATED. NOTES.md says that damage stops the commands. Restoring an
   older copy drops the later jobs silently, as does `init` once both the map and the ledger are lost.
4. **A job that's NOT ISOLATED can't get a new list while any protected building is dry,** even one
   that it has no part in. Plan `field`, report V3 and V4 stuck shut and V6 broken: the crew is told
   to plan again, and that's refused.
5. **A booking ignores open jobs that aren't booked.** With job leak open, `west` can be booked for
   today with "Outages that it adds: 0". The schedule does say `blocked`, and `plan` would refuse it.
6. **`cancel` refuses some jobs for which nobody turned a valve,** though the ticket lists no such
   refusal. One is a job that was planned with the last release, and has no neighbor. Another is job
   meter, after Ann finishes job leak without closing V2. NOTES.md's open questions cover these.
7. **Bookings on a very long ring main hold up urgent work.** With 40,000 pipes and 1,200 bookings,
   `broken` took 32 seconds, and a `plan` behind it gave up with exit 3. `schedule` took 59 seconds.
   With 5,000 pipes and 500 bookings, no command took much over a second.

### What else was tried, and held

- 1,000 random days of 120 steps on the built program, against a new model of the real valves. They
  had cancels, new maps, jobs on two pipes, going back to work, and valves that break, stick and are
  repaired. No crew was flooded by a list, no valve was forgotten, and every count and NOT ISOLATED
  warning in `status` was right. Once fitters obeyed "Keep it closed", 10 of 200 days forgot a valve.
- 150 races of `cancel`, `finish`, `plan`, `remap` and `status`, as many of three `init`s, and 200
  kills of `cancel` at random moments.
- A ledger cut short at every byte, and with a bit flipped in each byte (see 3). A lost ledger, a map
  changed by hand, a site or a ledger reached through a link, one site inside another, a map read
  from a pipe, and closed or full output.
- Maps with `#`, odd spaces, byte order marks, CR, keywords as names and doubled links. Names that
  look like JSON or options, the first and last times, leap days, malformed times and a huge `--wait`.
- Branching maps, with 40,000 pipes and 1,200 bookings, or 2,000 and 5,000: about 0.3 seconds at most.
