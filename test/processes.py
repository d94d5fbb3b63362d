#!/usr/bin/env python3
"""Runs the built program as real processes, which race, stall and are killed."""
import contextlib
import datetime
import fcntl
import json
import os
import random
import subprocess
import time
from concurrent.futures import ThreadPoolExecutor

PROGRAM = os.environ["PROGRAM"]


def start(line, stdout=subprocess.PIPE):
    return subprocess.Popen([PROGRAM, *line.split()], stdout=stdout, stderr=subprocess.PIPE, text=True)


def run(line, code=0):
    process = start(line)
    out, err = process.communicate(timeout=120)
    assert process.returncode == code, (line, process.returncode, err)
    return out + err


def new_site(name, lines):
    os.environ["VALVES_SITE"] = name
    with open(f"{name}.map", "w") as file:
        file.write("\n".join(lines))
    run(f"init {name}.map")


def jobs():
    with open(os.environ["VALVES_SITE"] + "/ledger.json") as file:
        return json.load(file)["jobs"]


def hour(count):
    return (datetime.datetime(2027, 3, 1) + datetime.timedelta(hours=count)).isoformat()[:16]


def book(job, pipes, start, end):
    return f"book {job} {pipes} --crew c --from {hour(start)} --to {hour(end)}"


def spurs(count):
    return ["source city"] + [f"pipe p{i}\nvalve V{i} city p{i}" for i in range(count)]


def racing_crews_leave_the_clinic_one_feed():
    new_site("race", spurs(24) + ["protected clinic " + " ".join(f"p{i}" for i in range(24))])
    crews = [start(f"--wait 100s plan j{i} p{i} --crew c{i}") for i in range(24)]
    assert sorted(crew.wait(timeout=120) for crew in crews) == [0] * 23 + [1]
    assert len(jobs()) == 23


def racing_bookings_leave_the_clinic_one_feed():
    new_site("book-race", spurs(24) + ["protected clinic " + " ".join(f"p{i}" for i in range(24))])
    crews = [start("--wait 100s " + book(f"j{i}", f"p{i}", i, 24 + i)) for i in range(24)]
    assert sorted(crew.wait(timeout=120) for crew in crews) == [0] * 23 + [1]
    schedule = run("schedule")
    assert schedule.startswith("Bookings: 23\n") and schedule.endswith("Outages: 0\n")


def shared_valves_are_each_opened_once():
    new_site("shared", spurs(6))

    def plan(i):
        pipes = " ".join(f"p{n}" for n in random.Random(i).sample(range(6), 6))
        return run(f"--wait 100s plan j{i} {pipes} --crew c")

    with ThreadPoolExecutor(12) as pool:
        assert "".join(pool.map(plan, range(12))).count("  close\n") == 6
        lists = pool.map(lambda i: run(f"--wait 100s finish j{i} --crew c"), range(12))
        assert "".join(lists).count("  open:") == 6


def racing_cancels_leave_one_job_to_open_a_valve():
    new_site("cancel-race", spurs(1))
    for i in range(13):
        run(f"plan j{i} p0 --crew c")
    assert "V0  leave" in run("finish j12 --crew c")
    run("signoff j12 --crew c")

    crews = [start(f"--wait 100s cancel j{i} --crew c") for i in range(12)]
    assert sorted(crew.wait(timeout=120) for crew in crews) == [0] * 11 + [1]
    [last] = jobs()
    assert "V0  open" in run(f"finish {last} --crew c")


def a_kill_loses_no_claim_and_leaves_no_lock():
    new_site("kill", spurs(40))
    for i in range(40):
        process = start(f"plan j{i} p{i} --crew c")
        time.sleep(i * 0.0003)
        process.kill()
        if "approved" in process.communicate()[0]:
            assert f"j{i}" in jobs()
        run(f"--wait 0s plan j{i} p{i} --crew c")
        assert len(jobs()) == i + 1


def a_killed_cancel_ends_the_job_and_its_booking_or_neither():
    new_site("killed-cancel", spurs(1))
    for i in range(40):
        run("--wait 0s " + book("j", "p0", 8, 12))
        run("--wait 0s plan j p0 --crew c")
        process = start("cancel j --crew c")
        time.sleep(i * 0.0003)
        process.kill()
        if "cancelled" in process.communicate()[0]:
            assert not jobs()
        assert run("schedule").startswith(f"Bookings: {len(jobs())}\n")


def a_killed_remap_leaves_a_site_that_works_and_is_guarded():
    new_site("killed-remap", spurs(1))
    run("plan j p0 --crew c")
    for i in range(40):
        with open("next.map", "w") as file:
            file.write("\n".join(spurs(i + 2)))
        process = start("remap next.map")
        time.sleep(i * 0.0005)
        process.kill()
        process.communicate()
        assert "V0  needed by j" in run("--wait 0s status")

        size = os.path.getsize("killed-remap/map")
        with open("killed-remap/map", "a") as file:
            file.write("\n")
        assert "the map was changed" in run("status", code=3)
        os.truncate("killed-remap/map", size)


@contextlib.contextmanager
def stalled_finish(job):
    """Runs a finish that has been saved, and can't print its list because its pipe is full."""
    reader, writer = os.pipe()
    os.write(writer, bytes(fcntl.fcntl(writer, fcntl.F_GETPIPE_SZ)))
    stalled = start(f"finish {job} --crew c", stdout=writer)
    try:
        deadline = time.monotonic() + 60
        while "reopening" not in jobs()[job]["stage"]:
            assert time.monotonic() < deadline
            time.sleep(0.01)
        yield
    finally:
        stalled.kill()
        stalled.wait()


def a_stalled_list_holds_only_its_own_valves():
    new_site("stall", spurs(2))
    run("plan slow p0 --crew c")
    with stalled_finish("slow"):
        run("plan other p1 --crew d")
        run(book("later", "p0", 8, 12))
        assert "on p0  blocked" in run("schedule")
        assert "holding one of the valves" in run("--wait 100ms plan slow p0 --crew c", code=3)
        assert "holding one of the valves" in run("--wait 100ms signoff slow --crew c", code=3)
        assert "holding the map" in run("--wait 100ms remap stall.map", code=3)

    assert "V0  open" in run("--wait 0s finish slow --crew c")


def a_cancel_waits_for_a_list_that_names_its_valve():
    new_site("stall-cancel", spurs(1))
    for job in ["slow", "spare", "other"]:
        run(f"plan {job} p0 --crew c")
    with stalled_finish("slow"):
        assert "holding one of the valves" in run("--wait 100ms cancel spare --crew c", code=3)

    run("--wait 0s cancel spare --crew c")


def a_warning_waits_for_the_list_that_it_takes_back():
    # The jobs share no valve, so only what the exposed job comes to need ties B to the list.
    ring = ["valve A city a", "valve B a b", "valve C b c", "valve D c city"]
    new_site("recall", spurs(1) + ["pipe a b c"] + ring)
    run("plan leak a --crew d")
    run("plan slow c --crew c")
    with stalled_finish("slow"):
        run("broken V0")
        assert "holding one of the valves" in run("--wait 100ms broken B", code=3)

    assert "leak now needs C. Tell slow (crew c) not to open it" in run("--wait 0s broken B")


def files_stay_shared_whatever_a_crews_umask():
    os.umask(0o002)
    new_site("modes", spurs(1))
    os.umask(0o077)
    run("plan j p0 --crew c")
    run("remap modes.map")
    modes = {entry.name: entry.stat().st_mode & 0o777 for entry in os.scandir("modes")}
    assert modes == {"map": 0o664, "ledger.json": 0o664, "locks": 0o664}, modes


def new_grid(name):
    """Sets up 40,000 pipes, and returns some that are apart, so each has four valves of its own."""
    side = 200
    cells = [(x, y) for x in range(side) for y in range(side)]
    lines = ["source city", "valve inlet city p0.0", "protected clinic p199.199"]
    for x, y in cells:
        lines += [f"pipe p{x}.{y}", f"building b{x}.{y} p{x}.{y}"]
        lines += [f"valve H{x}.{y} p{x}.{y} p{x - 1}.{y}"] if x else []
        lines += [f"valve V{x}.{y} p{x}.{y} p{x}.{y - 1}"] if y else []
    new_site(name, lines)
    return [f"p{x}.{y}" for x, y in cells if x % 4 == 2 and y % 4 == 2]


def a_map_far_larger_than_a_campus():
    pipes = new_grid("grid")
    run(f"plan big {' '.join(pipes)} --crew c")
    assert "together: 0 of 40001" in run("cancel big --crew c")
    assert "Close 10,000 valves" in run(f"plan big {' '.join(pipes)} --crew c")
    assert "together: 2501 of 40001" in run("plan small p2.3 --crew d")
    assert "big (crew c) is NOT ISOLATED" in run("broken H2.2")
    assert "stuck shut" in run("broken H199.199 --shut")
    assert "clinic is dry" in run("broken V199.199 --shut")
    assert "clinic is already dry" in run("plan small p2.3 --crew d", code=1)
    assert "clinic is dry" in run("remap grid.map")
    assert "clinic is dry" not in run("repaired V199.199")
    run("status")
    assert "Leave 1 valve:\n  V2.3" in run("finish big --crew c")
    assert "together: 1 of 40001" in run("signoff big --crew c")
    assert "V2.3 may have been left closed" in run("cancel small --crew d", code=1)


def a_large_job_takes_over_what_keeps_it_dry():
    pipes = " ".join(new_grid("takeover"))
    run(f"plan big {pipes} --crew c")
    run("plan small p2.3 --crew d")
    for valve in ["H6.7", "H7.7", "V6.8"]:
        run(f"broken {valve} --shut")
    run("broken V6.7")
    assert "Keep it closed if you can: it's needed by big" in run("repaired V6.8")

    run("broken V2.3")
    run("repaired V2.3")
    lines = run(f"plan big {pipes} --crew c").splitlines()
    left = [line.split()[0] for line in lines if "  leave: " in line]
    assert left == ["H2.3", "H3.3", "H6.7", "H7.7", "V2.4", "V6.7"], left
    assert "Open 0 valves" in run("finish small --crew d")
    assert "may have been left closed" in run("cancel big --crew c", code=1)

    run("broken inlet")
    with open("takeover.map") as file:
        renamed = file.read().replace("valve inlet", "valve main")
    with open("takeover.map", "w") as file:
        file.write(renamed)
    assert run("remap takeover.map").endswith("then run `repaired inlet`.\n")


def a_large_map_with_many_bookings():
    pipes = new_grid("booked")[:1200]

    # Booking these one by one would take minutes. Each overlaps the next few.
    with open("booked/ledger.json") as file:
        ledger = json.load(file)
    for i, pipe in enumerate(pipes):
        period = {"from": hour(2 * i), "to": hour(2 * i + 7)}
        ledger["bookings"][f"j{i}"] = {"crew": "c", "pipes": [pipe], "period": period}
    with open("booked/ledger.json", "w") as file:
        json.dump(ledger, file)

    # Each of these two pairs would cut off nearly everything, if it were booked for one time.
    for i, pipe in enumerate(["p0.1", "p1.0", "p199.198", "p198.199"]):
        assert "adds: 1\n" in run(book(f"k{i}", pipe, 600 * i, 600 * i + 600))
    assert f"clinic would be dry at {hour(0)}" in run(book("all", "p0.0", 0, 3000), code=1)

    # It adds an outage before and after each pipe's own booking, except before the first.
    assert "adds: 2399\n" in run(book("big", " ".join(pipes), 0, 3000))
    run("unbook big --crew c")

    run("plan k0 p0.1 --crew c")
    schedule = run("schedule")
    assert "Outages: 1204\n" in schedule and schedule.count("  ready\n") == 1202
    assert "on p1.0  blocked" in schedule

    # The clinic is now dry for all of k2 and k3, and 603 of the others overlap those.
    assert run("broken V199.199 --shut").count("would now be refused") == 605
    assert run("broken inlet --shut").count("would now be refused") == 1204
    assert "Outages: 0\n" in run("schedule")


racing_crews_leave_the_clinic_one_feed()
racing_bookings_leave_the_clinic_one_feed()
shared_valves_are_each_opened_once()
racing_cancels_leave_one_job_to_open_a_valve()
a_kill_loses_no_claim_and_leaves_no_lock()
a_killed_cancel_ends_the_job_and_its_booking_or_neither()
a_killed_remap_leaves_a_site_that_works_and_is_guarded()
a_stalled_list_holds_only_its_own_valves()
a_cancel_waits_for_a_list_that_names_its_valve()
a_warning_waits_for_the_list_that_it_takes_back()
files_stay_shared_whatever_a_crews_umask()
a_map_far_larger_than_a_campus()
a_large_job_takes_over_what_keeps_it_dry()
a_large_map_with_many_bookings()
