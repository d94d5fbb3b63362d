# valves

Plumbers isolate a pipe by closing the valves around it. When two shutoffs overlap, one crew's
reopening can flood the other's work, and together they can cut off a building that must have water.

`valves` is a Linux command that keeps all the crews' jobs in one shared folder. It tells each crew
which valves to close, and afterward which to open and which to leave. It refuses a job that would
leave a protected building dry. Work can also be booked ahead, to learn which buildings need notice.

Every crew should read its [limits](#limits).

## Running a shutoff

Build it with `stet release -o out/valves`. Then run this in the project's folder, where
[campus.map](campus.map) describes a small campus with a protected clinic:

    $ export PATH="$PWD/out:$PATH" VALVES_SITE="$(mktemp -d)"
    $ valves init campus.map
    The map has 7 pipes, 6 valves and 5 buildings (1 protected).
    $ valves plan leak north --crew ann
    Job leak is approved.
    Close 2 valves before you start:
      V1  close
      V2  close
    Dry buildings, for all jobs together: 1 of 5 (library)
    $ valves plan meter east --crew bob
    Job meter is approved.
    Close 3 valves before you start:
      V2  check that it's closed: shared with leak (crew ann)
      V3  close
      V6  close
    Dry buildings, for all jobs together: 3 of 5 (labs, library, pavilion)
    $ valves plan drain west --crew cy
    valves: refused: together with meter, that would cut off protected building clinic
    $ valves finish leak --crew ann
    Job leak is finished.
    Open 1 valve:
      V1  open: no other job needs it
    Leave 1 valve:
      V2  leave: needed by meter (crew bob)
    Sign off when you've done that.
    $ valves signoff leak --crew ann
    Job leak is signed off.
    Dry buildings, for all jobs together: 2 of 5 (labs, pavilion)

Every shutoff has those three steps. You `plan` the job, and close its valves. Check the shared ones
too, since the other crew may not have got to them. When the work is over, you `finish`, and open
the valves on your list. Then you `signoff`. Until you do, however long that takes, those valves
count as closed and no other job may plan on them.

| Command | What it does |
|-|-|
| `init MAP` | Sets up the shared folder, with a copy of the map. |
| `remap MAP` | Replaces the map, unless the new one lacks a pipe or a valve of an open job. |
| `plan JOB PIPE... --crew NAME` | Claims the valves around the pipes, and lists them. |
| `finish JOB --crew NAME` | Ends the work, and lists the valves to open and to leave. |
| `signoff JOB --crew NAME` | Reports that those valves are open, and ends the job and its booking. |
| `cancel JOB --crew NAME` | Ends an unfinished job on which the crew has turned no valve, and its booking. |
| `broken VALVE` | Reports a valve that won't close. With `--shut`, it reports one that won't open. |
| `repaired VALVE` | Reports that a valve works again. |
| `status` | Shows the jobs, the closed and faulty valves, the dry buildings and any warnings. |
| `book JOB PIPE... --crew NAME --from TIME --to TIME` | Records future work, or replaces the job's booking. |
| `unbook JOB --crew NAME` | Ends a booking. If its job is open, it stays open. |
| `schedule` | Shows the bookings, when each building will be dry, and any warnings. |

`--site FOLDER` overrides `VALVES_SITE`. A command waits up to 30 seconds for others, or as long as
`--wait` says.

The exit code is 0 if the command is done, 1 if it's refused, and 2 for a bad argument or map. It's
3 if the folder is busy, damaged or failing, or the output was lost. After a 3 or a crash, the
change may have been recorded, so run the command again. `plan` and `finish` print their lists
again.

### If a valve fails

Report it with `broken`. If it won't reopen, add `--shut`, and do so before you sign off. It then
counts as closed until it's repaired, even if no job holds it.

If water could now get past a job's own working valves, the reply warns that the job is
**NOT ISOLATED.** Its crew should stop work and run its `plan` again, since a repair alone doesn't
clear that. Meanwhile it may be dry only thanks to other valves, so it *takes over* those that it
needs: when a neighbor finishes, when it's planned again, and when a stuck one is repaired. If one
is already on a list to open, the warning says which crew to stop.

### If you don't start

`cancel` ends your claims at once, with no list to open. It's refused if yours is the last job at
work to hold a valve that may have been *left closed*, and then you finish and sign off instead. A
valve counts as left closed once a finishing crew is told to leave it, `broken` or `repaired` says
to keep it closed, or a job that has it on its list to open is planned again. That lasts until no
job holds it. Above, Ann was told to leave V2, so it's Bob's to open even if he never started:

    $ valves cancel meter --crew bob
    valves: refused: V2 may have been left closed for job meter, so finish it and sign it off

### Booking ahead

    $ valves book tap field --crew di --from 2027-03-01T10:00 --to 2027-03-02T09:00
    Job tap is booked.
    Outages that it adds: 1
      pavilion  2027-03-01T10:00 to 2027-03-02T09:00

A time has exactly that form, with no zone. A booking covers its start, but not its end. It's
refused if a protected building would be dry at any moment of it, counting the other bookings and
the valves that are stuck shut.

On the day, run `plan` with the booking's name, crew and pipes. `schedule` says `started` if the job
is open, `blocked` if `plan` would refuse it now, and otherwise `ready`. If a fault or a new map
means that a booking would now be refused, it stays, with a warning.

## Setting up a site

Each line of a map is one of these, in any order. A name is one word, and `#` starts a comment. A
map is refused if it has a `#` inside a word, or a line break other than LF or CR LF.

| Line | Meaning |
|-|-|
| `source NAME...` | These pipes are always under pressure, like a city main or a tank. |
| `pipe NAME...` | These are other runs of pipe. Each has to be connected to a source. |
| `valve NAME PIPE PIPE` | This valve is between the two pipes. |
| `joint PIPE PIPE` | The two pipes meet with no valve. |
| `building NAME PIPE...` | The pipes feed this building, which is dry when all of them are. |
| `protected NAME PIPE...` | This is a building that no plan may leave dry. |

The folder holds a copy of the map, the *ledger* of jobs, faults and bookings, and a file of locks.
Don't edit that copy of the map. If it changes at all, commands stop with exit code 3 until you run
`remap` or put back the exact file.

If the crews have their own accounts, make the folder writable by their group (`chmod 2775`), and
run `init` under `umask 002`. The files keep those permissions.

## Limits

### Valves

- **The program can't see a real valve.** It takes each crew's word, and a `cancel` says that you've
  turned no valve since you first planned the job.
- **It can't take back a list.** If a job comes to need a valve that's on one, it can only warn. A
  crew can't report that it had already opened that valve, so the valve counts as closed until the
  job that needed it signs off, and the count of dry buildings can be too high.
- **Nobody is told to open a repaired valve that was stuck shut.** If no job holds it or takes it
  over, it counts as open at once, so whoever repairs it has to open it.
- **Opening such a valve can flood a NOT ISOLATED job,** in one case. If no job holds it, and
  opening it alone would give a dry protected building its water back, the job doesn't take it over.
  Its neighbors may then be told to open their valves too, so get its crew out first.
- **Buildings may stay dry for longer than they had to,** since a job keeps each valve that it takes
  over until it ends.
- **While a protected building is dry, no plan is approved, new or repeated.** A stuck valve or a
  corrected map can cause that, and is recorded with a warning. A NOT ISOLATED job then can't get a
  wider isolation, and a crew can't have its list to close printed again. Nor is a booking accepted
  while stuck valves alone leave the building dry. The ways out are to end a job, repair the valve
  or correct the map. If one repair isn't enough, a NOT ISOLATED job may take that valve over, and
  then has to end too.

### Bookings

- **A booking claims no valve.** It reserves only its name, so an urgent job may get in its way.
- **An open job counts in the schedule only through its booking,** so book a job that overruns.
- **The schedule counts a started job by today's nearest valves,** and not by those that it holds.
- **A booking's outages can grow after a report on a valve,** and only `schedule` shows that.
- **The schedule leaves out** buildings that stuck valves alone leave dry, and the outages of a
  booking that has lost a pipe, or that no working valves enclose.
- **The program never looks at the date.** A booking lasts until its crew ends it, and a sign-off
  ends the job's booking, even one for a later date.

### The map and the shared folder

- **`remap` takes a map that was cut short,** even one that has lost a protected building. The
  counts that it prints are the only sign, so check them.
- **A renamed valve loses its fault.** It counts as working and open until it's reported under its
  new name, so a crew can be told to work behind it. `init`, `remap`, `broken`, `repaired`, `status`
  and `schedule` warn of each faulty valve that the map lacks, until its old name is `repaired`.
  `plan` doesn't warn, and no plan is refused for it.
- **Don't replace the file `locks` while commands run,** as a restore or a folder sync might. That
  can approve two clashing jobs, and lose one. Network file systems aren't tested.
- **The ledger is believed if it's well formed** and doesn't contradict itself. That misses
  an older copy, or an altered name, even of a pipe that the map doesn't have.
- **If `init` or `remap` is killed,** the site may accept both the old map and the new until the
  next change, which keeps the one that it finds. Each was checked against the jobs.

### Speed

With 40,000 pipes and 1,200 open jobs, a command takes about 0.2 seconds, and each NOT ISOLATED job
adds up to about 0.15. With 1,200 bookings that each cut off one pipe, it takes under half a second.

Bookings are slower if those next to each other in time would together cut off much of the map, as
on a single ring main. With 2,000 pipes in a ring and 200 bookings, `schedule` takes 0.3 seconds.
With 40,000 and 1,200, it takes minutes, and `status` about 35 seconds. A report on a valve does
that work twice while other changes wait, so a `plan` could then need a longer `--wait`.

## Upgrading

This release opens a site from any earlier one. Give it to every crew at once. Releases are named
here by what they added.

- **The releases before `broken --shut`** didn't guard the map. Such a site's map is accepted as it
  is, and is guarded once any change is saved.
- **The releases before `cancel`** can't read a site once this one has saved a change. They kept no
  record of valves left closed, so every valve that was held under one of them counts as left
  closed, until its last job is signed off.
- **The release that added `cancel`** can still use a site, but frees valves that this one keeps. It
  didn't record that a job went back to work, or that a valve was repaired. If either happened to a
  job under that release, **a cancel may be accepted and forget the valve,** so end that job by
  `finish` and `signoff`.

## What's proved

`stet prove` proves these of the map and the records. A job is *at work* from its `plan` until its
`finish`. It *holds* all the valves that it has claimed while it's at work, and after that just
those on its list to open.

**Planning**
- The valves chosen for an approved job keep every source from its pipes, whatever other valves do.
  None is recorded as broken, or is on another crew's list to open.
- A plan is refused only for an unknown pipe, a name that's taken, no enclosing valves, a valve that
  another crew is opening, or a dry protected building.
- The valves that count as closed are exactly those that jobs hold and those that are stuck shut. A
  plan adds only those chosen for it. The dry buildings are exactly those that no source then
  reaches.
- A valve is on record as broken or stuck shut just from its report until its own repair.

**Opening valves**
- When a list to open is made, no job at work holds a valve on it, and opening all of it floods no
  job at work, even one that's NOT ISOLATED.
- When a job at work is planned again, opening the valves that it doesn't then hold wouldn't flood
  it, even before its crew closes the new ones.
- If a repaired valve stops counting as closed, opening it floods no job at work, apart from the one
  case under Limits.

Those three assume that the job's crew closed its valves, that those not reported broken since still
seal, and that any valve that doesn't count as closed is open. Other closed valves may leak.

**Ending a job**
- Only a job's crew ends it, by a sign-off or a cancel, and nothing else stops a valve from being
  held. Every other job keeps its claims and its list.
- Each valve that a finishing job holds goes on its list to open, or is held by a job at work.
- A valve that a warning takes off a list isn't forgotten when the job that needs it is planned
  again or finished, or when that list is signed off.
- Once the ledger counts a valve as left closed, it does so while any job holds it. A crew can
  cancel its own unfinished job just when it isn't the last job at work to hold such a valve.

**Booking**
- The outages that are worked out cover exactly the moments at which a building is dry, with the
  stuck valves and those chosen for each booking closed. The schedule's leave out what stuck valves
  alone cause, and a new booking's leave out what would happen without it.
- A booking is marked for a warning just when it has lost a pipe or its enclosure, or a protected
  building is dry during it. It's refused only for those reasons, or a name that's taken.
- Booking and unbooking change no job and no record of a valve. Only its crew replaces or ends a
  booking, and a job and its booking always have the same crew and pipes.

**The shared folder**
- A change takes its locks in one order, reads and saves the ledger under one lock, and prints only
  after that save. Unless it's about a booking, it first locks the valves that it's about.
- No command reads or saves the map without taking its lock. A new map is checked against the saved
  jobs, and that refuses it just when it lacks one of their pipes or valves.
- Apart from `init` and `remap`, a command goes ahead only if the ledger accepts the checksum of the
  map that it read.

**Checked on every call**
- Each plan and each booking is checked for a dry protected building, and refused if there is one.
  Those checks are proved right, and proved to run. No other command adds to the valves that jobs
  hold, except a repair, whose valve already counted as closed.

## What's only tested

Simulated crews follow the printed lists on random maps, against a separate model of the water, and
random bookings are compared with an hourly model. Other tests race commands, kill them and fail
their disk. `stet test --thorough --scripts` runs them all. These things are only tested:

- The valves chosen for a job or a booking are the nearest working ones.
- Each command applies the right rule to its arguments, and the printed lists, reasons, counts,
  warnings, `ready` and `blocked` match what was decided.
- The ledger counts as left closed every valve that anyone was told to keep closed, and no needless
  ones.
- A valve that a warning takes off a list isn't forgotten after a repair or a new map.
- The locks last and keep other commands out, so commands that run at once act as if they took
  turns.
- The ledger that's saved is the changed one, and it survives a kill, a power cut or a failing disk.
  A cancel that's cut short ends both the job and its booking, or neither.
- The map's checksum is saved, an edit changes it, and a site still works if `init` or `remap` is
  killed.
- Maps are read correctly, and times are read, compared and printed correctly.
