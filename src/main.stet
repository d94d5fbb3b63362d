// The `valves` command: its arguments, its messages and its exit codes.
import cli
import io
import settings
import system { Disk }
import ./commands
import ./ledger { Ledger, Refusal }
import ./locks { Busy }
import ./map_file { BadMap }
import ./names { Name }
import ./report
import ./site { ReplyLost, Site, SiteError }
import ./times { Period, Time }

// Plans water shutoffs that overlap, and says which valves are safe to open afterward.
data Options {
  site: cli.File?,       // the folder that the crews share, if VALVES_SITE isn't set
  wait: Duration = 30s,  // how long to wait for other crews' commands
  command: Command,
}

type Command =
  | init(map: cli.File)  // set up the shared folder with a pipe map
  | remap(map: cli.File)  // replace the pipe map, and keep the jobs
  | plan(job: Name, pipes: Pipes, By)  // claim the valves around some pipes, and list them
  | finish(job: Name, By)  // end the work, and list the valves to open and to leave
  | signoff(job: Name, By)  // report that the valves are open, and end the job's claims
  | cancel(job: Name, By)  // end a job on which the crew has turned no valve
  | broken(valve: Name, Fault)  // report a valve that won't close, or won't open
  | repaired(valve: Name)  // report that a valve works again
  | status  // show the jobs, the closed valves and the dry buildings
  | book(job: Name, pipes: Pipes, Slot)  // record future work, and list the outages that it adds
  | unbook(job: Name, By)  // end a booking
  | schedule  // show the bookings, and when each building will be dry

type Pipes = List<Name> where it.size > 0

data By {
  crew: Name,  // the crew whose job it is
}

data Slot {
  crew: Name,  // the crew whose job it is
  from: Time,  // when the work starts, such as 2027-03-01T08:00
  to: Time,    // when it's over
} where from < to, "--to must be after --from"

data Fault {
  shut: Bool,  // the valve is stuck shut
}

Options is cli.Cli { site as "--site FOLDER", command as "COMMAND" }
By is cli.Cli { crew as "--crew NAME" }

Slot is cli.Cli {
  crew as "--crew NAME", from as "--from TIME", to as "--to TIME"
}

const refused: u8 = 1
const bad_input: u8 = 2
const trouble: u8 = 3

// No command saves a map until it has the site to itself, and has checked that very map against the
// saved jobs.
claim before Site.save_map(_, map) {
  locks.lock_map(_, :exclusive, _) returned _ and any map_file.parse(text) returned network {
    text == map
      and any Site.load_ledger(_) returned saved {
        any Ledger.check_map(jobs, checked) returned _ {
          identical(jobs, saved) and identical(checked, network)
        }
      }
  }
}

// The valves that a new map takes back from a list are saved as claimed before the map is.
claim before Site.save_map(_, map) {
  any map_file.parse(text) returned network {
    text == map and any Site.save_with_takeovers(_, used, _) returned _ { identical(used, network) }
  }
}

// No command reads the map without its lock, which could pair it with another map's jobs.
claim before Site.load_map(_) { locks.lock_map returned _ }

// Nor does one read it without comparing it with the ledger, except to start guarding it.
claim never uses Site.load_map except [Site.read, Site.change, Site.adopt_old_map]

// No command saves the ledger without a lock that keeps the others out.
claim before Site.save_with_takeovers(_, _, _) {
  locks.Locks.lock_ledger returned _ or locks.lock_map(_, :exclusive, _) returned _
}

// There's no other way to write or remove a file, or to start again with an empty ledger.
claim never uses files except [
  files.read,
  io.make_folders,
  io.open_to_write,
  Disk.lock,
  Site.save_with_takeovers,
  Site.save_map,
]

claim never uses Ledger.new except [Site.create]

fn run(site: Site, command: Command) {
  match command {
    :init(map) => {
      (network, ledger) = site.create(read_map(map))
      io.write_stdout(report.new_map(network, ledger))
    }
    :remap(map) => {
      (network, ledger) = site.replace_map(read_map(map))
      io.write_stdout(report.new_map(network, ledger))
    }
    :plan(job, pipes, by) => {
      site.change(
        (network, edit ledger) => commands.plan(network, edit ledger, job, by.crew, pipes)
      )
    }
    :finish(job, by) => {
      site.change((network, edit ledger) => commands.finish(network, edit ledger, job, by.crew))
    }
    :signoff(job, by) => {
      site.change((network, edit ledger) => commands.sign_off(network, edit ledger, job, by.crew))
    }
    :cancel(job, by) => {
      site.change((network, edit ledger) => commands.cancel(network, edit ledger, job, by.crew))
    }
    :broken(valve, fault) => {
      site.change(
        (network, edit ledger) => commands.mark_broken(network, edit ledger, valve, fault.shut)
      )
    }
    :repaired(valve) => {
      site.change((network, edit ledger) => commands.mark_repaired(network, edit ledger, valve))
    }
    :status => {
      (network, ledger) = site.read()
      io.write_stdout(report.status(network, ledger))
    }
    :book(job, pipes, slot) => {
      period = Period { from: slot.from, to: slot.to }
      site.change(
        (network, edit ledger) => commands.book(network, edit ledger, job, slot.crew, pipes, period)
      )
    }
    :unbook(job, by) => site.change((_, edit ledger) => commands.unbook(edit ledger, job, by.crew))
    :schedule => {
      (network, ledger) = site.read()
      io.write_stdout(report.schedule(network, ledger))
    }
  }
}

fn read_map(file: cli.File) -> List<u8> {
  io.read(file.path()) catch e { fail BadMap { message: "{e}" } }
}

fn stop(exit_code: u8, message: Str) -> u8 {
  io.report(exit_code, "valves: {system.unquoted_line(message)}")
}

fn main() -> u8 {
  options = cli.read<Options>("valves") catch e { return cli.report(e) }
  chosen = (options.site?.path() else settings.path("VALVES_SITE")) catch e {
    return stop(bad_input, "{e}")
  }

  folder = chosen else return stop(bad_input, "name the shared folder with --site or VALVES_SITE")

  run(Site { folder, wait: options.wait }, options.command) catch e {
    return match e {
      Refusal(reason) => stop(refused, "refused: {report.refusal(reason)}")
      BadMap(bad) => stop(bad_input, "the map can't be used: {bad.message}")
      SiteError(:not_set_up) => stop(bad_input, "that folder hasn't been set up with `init`")
      SiteError(:already_set_up) => stop(refused, "refused: that folder is already set up")
      SiteError(:locks_lost) => stop(
        trouble,
        "the site has lost its file `locks`: once no command is running, make an empty one",
      )
      SiteError(:map_changed) => stop(
        trouble,
        "the map was changed by hand: run `remap` with the right one, or put back the exact file",
      )
      SiteError(:damaged(file, problem)) => stop(trouble, "the site's {file} is damaged: {problem}")
      Busy(busy) => stop(trouble, "another command is holding {busy.what}, so try again")
      ReplyLost(lost) => stop(trouble, "that was recorded, but its output was lost: {lost.cause}")
      io.Error(error) => stop(trouble, "{error}")
    }
  }

  0
}
