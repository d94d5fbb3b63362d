# valves

Maintenance crews plan overlapping water shutoffs through a shared folder. `valves` finds the working
valves that enclose a job, shares those that another job has closed, and counts the buildings that
all the jobs leave dry. When a crew finishes, it says which valves to open and which to leave, and why.
Work can be booked ahead, to learn which buildings need notice.

It runs on Linux. `stet release -o out/valves` builds it.

## A shutoff

With `valves` on the PATH, and this folder's [campus.map](campus.map):

    $ export VALVES_SITE=/tmp/campus-site
    $ valves init campus.map
    The map has 7 pipes, 6 valves and 5 buildings (1 protected).
    $ valves plan leak north --crew ann
    Job leak is approved.
    Close 2 valves before you start:
      V1  close
      V2  close
    Dry buildings, for all jobs together: 1 of 5 (library)
    $ valves plan meter east --crew bob
    Job meter is approved.
    Close 3 valves before you start:
      V2  check that it's closed: shared with leak (crew ann)
      V3  close
      V6  close
    Dry buildings, for all jobs together: 3 of 5 (labs, library, pavilion)
    $ valves plan drain west --crew cy
    valves: refused: together with meter, that would cut off protected building clinic
    $ valves finish leak --crew ann
    Job leak is finished.
    Open 1 valve:
      V1  open: no other job needs it
    Leave 1 valve:
      V2  leave: needed by meter (crew bob)
    Sign off when you've done that.
    $ valves signoff leak --crew ann
    Job leak is signed off.
    Dry buildings, for all jobs together: 2 of 5 (labs, pavilion)

| Command | What it does |
|-|-|
| `init MAP` | Sets up the shared folder, with a copy of the map. |
| `plan JOB PIPE... --crew NAME` | Claims the valves around the pipes, and lists them. |
| `finish JOB --crew NAME` | Ends the work, and lists the valves to open and to leave. |
| `signoff JOB --crew NAME` | Reports that those valves are open, and ends the job and any booking for it. Until then, they count as closed, and no other job may plan on them. |
| `cancel JOB --crew NAME` | Ends an unfinished job on which the crew has turned no valve, and any booking for it. There's no list, and its valves are free at once. |
| `broken VALVE`, `repaired VALVE` | Records that a valve won't close, or works again, and warns of any job that's no longer isolated. Its crew should stop, and run its `plan` again. |
| `broken VALVE --shut` | Records that a valve won't open. It's a broken valve that also counts as closed, even if no job holds it, until it's `repaired`. |
| `remap MAP` | Replaces the map, with the same warnings. Don't edit the folder's copy. |
| `status` | Shows the jobs, the valves that they hold closed, those that are broken or stuck shut, the dry buildings and any warnings. |
| `book JOB PIPE... --crew NAME --from TIME --to TIME` | Records future work, or replaces the job's booking, and lists the outages that it adds. It claims no valve. |
| `unbook JOB --crew NAME` | Ends the booking. If the job is open, it stays so. |
| `schedule` | Shows the bookings, when each building will be dry, and the warnings of `status`. |

`--site FOLDER` overrides `VALVES_SITE`. A command waits up to 30 seconds for others, or as `--wait` says.

The exit code is 0 if it's done, 1 if it's refused, and 2 for a bad argument or map. It's 3 if the
folder is busy, damaged or failing, its map was changed by hand, or the output was lost. After a 3
or a crash, the change may have been recorded, so run the command again: `plan` and `finish` print
their lists again.

If the folder's map differs at all from what `init` or `remap` last saved, every other command
changes nothing and exits with 3. Run `remap`, or put back the exact file, and the jobs carry on. A
site from an earlier release has its map accepted as it is, and guarded once any change is saved.
Give every crew this release. The last one can still use a site, but frees valves that this one
keeps, and those before it can't read a site once this one has saved a change.

The count of dry buildings can be too high. A crew that's told not to open a valve can't report that
it already has, so the valve counts as closed until the job that needed it signs off.

For crews with their own accounts, make the folder writable by their group (`chmod 2775`), and run
`init` under `umask 002`. The files keep those permissions.

## When a valve fails

A job that's NOT ISOLATED may be dry only thanks to its neighbors' valves, or to one that's stuck
shut. It takes over those that it needs as their jobs finish, and also in two other cases:

- **When it's planned again,** it takes over every closed valve that it needed just before, since
  its crew has yet to close the new ones. Those outside its new isolation are listed under `Leave`.
- **When a valve that was stuck shut is repaired,** each such job that needed it takes it over, and
  the reply says to keep it closed. There's one exception: if no job holds the valve, and opening it
  alone would give a dry protected building its water back, it counts as open. **Opening it can then
  flood the job,** and its neighbors may be told to open their valves, so get its crew out first.

A job keeps those valves until it ends, so **buildings may stay dry for longer** than they had to.

The program knows a valve by its name, and doesn't guess at renames. For each broken or stuck valve
that the map lacks, `init`, `remap`, `broken`, `repaired`, `status` and `schedule` end with:

    WARNING: faulty valve V2 isn't on the map. Report it under any new name, then run `repaired V2`.

**No plan is refused for that,** and `plan` doesn't print it. Until the valve is reported under its
new name, it counts as working and open, so a crew can be told to work behind it.

## Cancelling a job

    $ valves plan spare field --crew di
    Job spare is approved.
    Close 1 valve before you start:
      V6  check that it's closed: shared with meter (crew bob)
    Dry buildings, for all jobs together: 2 of 5 (labs, pavilion)
    $ valves cancel spare --crew di
    Job spare is cancelled.
    Dry buildings, for all jobs together: 2 of 5 (labs, pavilion)
    $ valves cancel meter --crew bob
    valves: refused: V2 may have been left closed for job meter, so finish it and sign it off

The program takes the crew's word that it has turned no valve since it first planned the job. A
valve that another job holds, or that's stuck shut, still counts as closed.

Above, Ann was told to leave V2 closed for job meter, so it's Bob's to open even if he never
started. A valve also counts as left closed once `broken` or `repaired` says to keep it closed, or a
job that has it on its list to open goes back to work. **The last job at work that holds such a
valve can't be cancelled,** and ends by `finish` and `signoff`.

The releases before `cancel` kept no record of those valves, so every valve that was held under one
of them counts as left closed, until its last job is signed off. The last release didn't record that
a job went back to work, or that a valve was repaired. If either happened to a job under that
release, end it by `finish` and `signoff`, since a cancel may be accepted and forget the valve.

## Booking ahead

    $ valves book flush west --crew cy --from 2027-03-01T08:00 --to 2027-03-01T12:00
    Job flush is booked.
    Outages that it adds: 0
    $ valves book tap field --crew di --from 2027-03-01T10:00 --to 2027-03-02T09:00
    Job tap is booked.
    Outages that it adds: 1
      pavilion  2027-03-01T10:00 to 2027-03-02T09:00
    $ valves book joint north --crew ann --from 2027-03-01T11:00 --to 2027-03-01T13:00
    valves: refused: together with flush, tap, protected building clinic would be dry at 2027-03-01T11:00
    $ valves schedule
    Bookings: 2
      flush (crew cy)  2027-03-01T08:00 to 2027-03-01T12:00  on west  blocked
      tap (crew di)  2027-03-01T10:00 to 2027-03-02T09:00  on field  ready
    Outages: 1
      pavilion  2027-03-01T10:00 to 2027-03-02T09:00

A time has exactly that form, with no zone. A booking covers its start, but not its end. The program
never looks at the date, so a booking lasts until its crew's `unbook`, sign-off or `cancel`.

The forecast for a moment closes the nearest working valves of every booking that covers it, and
those that are stuck shut. **An open job counts only through its booking,** so book a job that
overruns. A booking is refused if the forecast has a protected building dry at any moment of it.
The schedule leaves out buildings that stuck valves alone leave dry.

The crew starts with `plan`, giving the booking's name, crew and pipes. Apart from keeping its name,
a booking never stops a plan, so an urgent job may get in its way. The schedule says `started` if
its job is open, else `blocked` if `plan` would refuse it now, else `ready`. Above, job meter is
still open, and blocks flush.

No report or map is refused for a booking's sake. If one can no longer be booked as it stands, it
stays, and `init`, `remap`, `broken`, `repaired`, `status` and `schedule` print a line such as
`WARNING: booking flush (crew cy) would now be refused.` One that has lost a pipe or its enclosure
closes nothing in the forecast.

## When a protected building is dry

A corrected map, or a valve that's stuck shut, may show that a protected building has no water. It's
recorded all the same, and `init`, `remap`, `broken`, `repaired`, `status` and `schedule` then print
a line such as `WARNING: protected building clinic is dry.`

Until it has water again, **no plan is approved, new or repeated.** So a job that's NOT ISOLATED
can't get a wider isolation, and a crew can't have its list to close printed again. Every other
command works, though no booking is accepted while stuck valves alone leave it dry. The ways out are
to end a job (`finish` and then `signoff`, or `cancel`), repair the valve, or correct the map. If
one repair isn't enough, a NOT ISOLATED job may take that valve over, and then has to end too.

## The map

Each line is one of these, in any order. A name is one word, and `#` starts a comment. A map is
refused if it has a `#` inside a word, or a line break other than LF or CR LF.

| Line | Meaning |
|-|-|
| `source NAME...` | Pipes that are always under pressure, such as a city main or a tank. |
| `pipe NAME...` | Other runs of pipe. Each has to be connected to a source. |
| `valve NAME PIPE PIPE` | A valve between two pipes. |
| `joint PIPE PIPE` | Two pipes that meet with no valve. |
| `building NAME PIPE...` | A building, and the pipes that feed it. It's dry when all of them are. |
| `protected NAME PIPE...` | A building that no plan may leave dry. |

## What's proved

These are about the map and the records. The program can't see a real valve.

A job is *at work* from its `plan` until its `finish`. It *holds* all the valves that it has claimed
while it's at work, and after that just those on its list to open. The valves *chosen* for a job or
a booking are meant to be the nearest working ones, but that they're the nearest is only tested.

**Planning**
- The valves chosen for an approved job keep every source from its pipes, whatever other valves do.
  None is recorded as broken, or is on a list that another crew has been given to open.
- A plan is refused only if a pipe isn't on the map, its name is taken by another crew or for other
  pipes, no working valves enclose it, another crew is opening one of those chosen, or a protected
  building would be dry with it, the open jobs and the stuck valves.
- A new map is refused for the open jobs' sake just when it lacks one of their pipes or valves.
- A plan adds no valve to those that count as closed, except the ones chosen for it.
- A valve is recorded as broken, or as stuck shut, from that report until its own repair, and at no
  other time. One that's stuck shut is always broken too.
- The valves that count as closed are exactly those that jobs hold and those that are stuck shut.
  The dry buildings are exactly those that no source reaches with all of them closed.

**Finishing**
- When a list to open is made, no job at work holds a valve on it. If a job comes to need one later,
  the program can only warn.
- At that moment, opening the whole list lets no water into a dry pipe of a job at work, even one
  that's NOT ISOLATED. This assumes that the job's crew closed its valves, that those not reported
  broken since still seal, and that any valve that doesn't count as closed is open. Other closed
  valves may leak.
- Each valve that a finishing job holds goes on its list to open, or is held by a job at work.
- If a job that's NOT ISOLATED needs a valve on another crew's list, the valve isn't forgotten when
  the job is planned again or finished, or when that crew signs off. That it isn't forgotten after a
  repair or a new map is only tested.
- Only a job's crew ends it, by a sign-off once it has finished or a cancel while it's at work.
  Nothing else stops a valve from being held.
- Until then a job keeps its claims, except that one which goes back to work may give up those that
  it left to other jobs.

**Planning again, and repairs**

The first two make the same assumptions as for a list to open.
- When a job at work is planned again, opening all the valves that it doesn't then hold would let no
  water into a dry pipe of its, even if its crew has closed none of the new ones.
- If a repaired valve stops counting as closed, opening it lets no water into a dry pipe of a job at
  work, apart from the one exception for a dry protected building. No other valve stops or starts
  counting as closed.
- A repair changes a job only by having it take over that valve. That happens just if the valve was
  stuck shut, is among those found to be needed by the job, and isn't the exception.

**Cancelling**
- A cancel removes the job and its booking. Every other job keeps its claims and its list, and every
  other booking stays. If it's refused, it changes nothing.
- A valve is recorded as left closed when a finishing job leaves it to another, when a job that has
  it on its list to open signs off or goes back to work, or when it's reported broken, stuck shut or
  repaired while a job at work holds it. It stays so while any job holds it.
- A crew can cancel its own unfinished job unless it's the last job at work to hold a valve that's
  recorded as left closed, or that's on another crew's list to open. Then it's always refused.
- That this record has every valve that anyone was told to keep closed, and no needless ones, is
  only tested.

**Booking**
- The forecast closes the valves that are stuck shut and, during each booking, those chosen for it,
  unless it has lost a pipe or its enclosure. It closes no others, not even those of open jobs.
- The outages that are worked out for the schedule cover exactly the moments at which the forecast
  has a building dry, and stuck valves alone don't. Those for a booking cover exactly the moments of
  it at which a building is dry, and wouldn't be without it. No two for one building touch or overlap.
- A booking is marked for a warning just when it has lost a pipe or its enclosure, or a protected
  building is dry at some moment of it.
- A crew's booking is refused only for those reasons, or because its name is another crew's or is
  that of an open job on other pipes.
- Booking and unbooking change no job and no record of a valve. If refused, they change nothing.
- A booking is replaced only by its crew, and ends only by that crew's `unbook`, or the sign-off or
  cancel of the job with its name. No change gives a job and its booking different crews or pipes.

**The shared folder**
- A change reads and saves the ledger under one lock, and prints its list only after that save.
- It takes its valves' locks in one order, and then the ledger's ([src/locks.stet](src/locks.stet)).
- Before they print, `plan`, `finish`, `signoff` and `cancel` lock all of their job's valves, and
  `plan` also locks any that has to come off another crew's list. `broken` and `repaired` lock their
  valve, and every other that a NOT ISOLATED job may need beyond its own.
- No command reads the map without taking its lock. None saves one without taking that lock for
  itself alone, and checking that map against the saved jobs.
- Apart from `init` and `remap`, a command goes ahead only if the ledger accepts the checksum of the
  map that it read. A ledger from an earlier release has none, and accepts any.
- These proofs cover the order of the calls. That the locks last and keep others out, and that the
  ledger that's saved is the changed one, are only tested.

## What's checked on every call

- Every plan is checked for a dry protected building, counting the valves that are stuck shut, and
  refused if there is one. That check is proved right, proved to run, and proved to refuse every
  plan while one is already dry. No other command adds to the valves that jobs hold, except a
  repair, and its valve already counted as closed.
- Every booking is checked for a dry protected building at each moment that it covers, together with
  the other bookings, and refused if there is one. That check is proved right, and proved to run.
- Each time the ledger is read, it's checked that it's well formed and doesn't contradict itself.
  That misses an older copy, or an altered name, even of a pipe that the map doesn't have.

## What's only tested

- That each command applies the right rule to its arguments, and that the printed lists, reasons,
  counts and warnings match what was decided. Crews follow them on random maps, against a separate
  model of the water, while jobs are cancelled, and valves break, leak, stick shut and are kept
  closed or left open after repairs. A crew stays in its trench while it plans again.
- That each faulty valve that the map lacks is warned of.
- Reading, comparing and printing times, the order of the lines, which moment, building and bookings
  a refusal names, and `ready` and `blocked`. Random bookings are compared with a separate hourly
  model, with trying each `plan`, and with the lists of a site that has no bookings.
- That commands which run at once act as if they took turns. Network file systems aren't tested.
- That claims and bookings survive a kill, a power cut or a failing disk, and read back as they were
  saved. That a cancel that's cut short ends both the job and its booking, or neither.
- That the map's checksum is saved, that an edit changes it, and that a site still works if `init`
  or `remap` is killed. Until the next change, such a site may accept both the old map and the new,
  each of which was checked against its jobs.
- Reading the map, and building the network of pipes from it.

On a map of 40,000 pipes with 1,200 open jobs, a command takes about 0.2 seconds. Each job that's
NOT ISOLATED there adds up to about 0.15 seconds. With 1,200 bookings that each cut off one pipe,
commands take under half a second.

Bookings are slower if those next to each other in time would together cut off much of the map, as
on a single ring main. With 2,000 pipes in a ring and 200 bookings, `schedule` takes 0.3 seconds.
With 40,000 and 1,200, it takes minutes and `status` about 35 seconds. A report on a valve does that
work twice while other changes wait, so at that size a `plan` could need a longer `--wait`.
