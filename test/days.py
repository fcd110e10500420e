#!/usr/bin/env python3
"""Runs $PROGRAM day after day on real files, and checks it against one run of all the reads.

It also checks what only real files and pipes show of a save: that a run which fails or is killed
leaves the state alone, that a link is followed, and which permissions a state gets.

An optional argument sets the number of cars.
"""
import json, os, random, signal, subprocess, sys, time
from common import DAY, PROGRAM, ring_road, seconds_in, stamp, write_reads, write_table

CARS = int(sys.argv[1]) if len(sys.argv) > 1 else 1000
DAYS, GANTRIES = 20, 40
START = 1_800_000_000 // DAY * DAY
rng = random.Random(1)


def traffic(day):
    """Most cars drive daily, some of them over midnight. A tenth are never seen again."""
    for car in range(CARS):
        tag = f"T{car}" if car % 10 else f"V{day:02}-{car}"
        now, gantry = START + day * DAY + rng.randrange(DAY), rng.randrange(GANTRIES)
        for _ in range(rng.randint(1, 10)):
            yield tag, f"G{gantry}", now
            again = now
            while rng.random() < 0.2:
                again += rng.randint(0, 3)
                yield tag, f"G{gantry}", again
            now, gantry = now + rng.randint(60, 310), (gantry + 1) % GANTRIES


def command(reads, *options):
    settings = ["--limit", "10m", "--repeat-window", "2s"]
    return [PROGRAM, "roads.csv", reads, *settings, *options]


def printed(*arguments):
    return subprocess.run(command(*arguments), stdout=subprocess.PIPE, check=True).stdout


def contents(name):
    with open(name, "rb") as file:
        return file.read()


def check_days(state, *options):
    """Returns the size of each day's state."""
    started = time.monotonic()
    whole = printed("all.csv", *options)
    print(f"{state}: {len(reads)} reads in one run, {time.monotonic() - started:.1f} s")

    output, sizes = b"", []
    for day in range(DAYS):
        resume = ["--resume", state] if day else []
        until = stamp(START + (day + 1) * DAY)
        started = time.monotonic()
        output += printed(f"{day}.csv", *options, *resume, "--save", state, "--until", until)
        sizes.append(os.path.getsize(state))

    elapsed = time.monotonic() - started
    print(f"{state}: the last day takes {elapsed:.1f} s, and saves {sizes[-1]} bytes")
    output += printed("rest.csv", *options, "--resume", state)
    assert output == whole, f"{state}: the runs don't print what one run does"
    assert b'"amendment"' in whole and (b'"too_late"' in whole) == bool(options)
    return sizes


def check_changes(cutoffs):
    """Changes the cutoff, which is in days, at the start of each day that's a key of `cutoffs`."""
    lines, taken, cutoff_horizon, held_back = [], [], 0, 0
    for day in range(DAYS):
        cutoff = cutoffs[max(start for start in cutoffs if start <= day)]
        options = ["--cutoff", f"{cutoff}d"] if cutoff else []
        if day:
            options += ["--resume", "changing"] + (["--change-cutoff"] if day in cutoffs else [])
        until = START + (day + 1) * DAY
        started = time.monotonic()
        output = printed(f"{day}.csv", *options, "--save", "changing", "--until", stamp(until))
        if day in cutoffs:
            print(f"changing: day {day} takes {time.monotonic() - started:.1f} s")

        reported = set()
        for line in output.splitlines():
            if b'"too_late"' in line:
                late = json.loads(line)
                times = seconds_in(late["time"]), seconds_in(late["at"])
                reported.add((late["tag"], late["gantry"], *times))
            else:
                lines.append(line)

        for read in days[day]:
            if cutoff and read[3] - read[2] > cutoff * DAY:
                assert read in reported, f"{read} is beyond the cutoff"
            elif read in reported:
                assert read[2] < cutoff_horizon, f"{read} is within every cutoff so far"
                held_back += 1
            else:
                taken.append(read)
        if cutoff:
            cutoff_horizon = max(cutoff_horizon, until - cutoff * DAY)

    write_reads("taken.csv", taken)
    whole = printed("taken.csv", "--save", "whole", "--until", stamp(until))
    assert lines == whole.splitlines(), "changing: the trips aren't those of the reads taken in"
    assert held_back > 0


def second_day(target="state"):
    return "1.csv", "--resume", "state", "--save", target


def exit_if_redirected(redirection):
    return subprocess.run(["sh", "-c", f'exec "$@" {redirection}', "sh", *command(*second_day())]).returncode


def exit_if_stopped(stop):
    """Calls `stop` on a run that has begun to print."""
    with subprocess.Popen(command(*second_day()), stdout=subprocess.PIPE) as run:
        run.stdout.read(1)
        stop(run)
        return run.wait()


def check_failures_leave_the_state(lines):
    before = contents("state")

    def check(name, status, expected_status):
        assert status == expected_status, f"{name}: it exits with {status}"
        assert contents("state") == before, f"{name}: the state has changed"

    check("a full disk for the output", exit_if_redirected("> /dev/full"), 3)
    check("output that's read-only", exit_if_redirected("1< /dev/null"), 3)

    # The output is more than a pipe holds, so the run is still writing when it's stopped.
    assert len(lines) > 1 << 17
    check("a closed pipe", exit_if_stopped(lambda run: run.stdout.close()), 3)
    check("a kill", exit_if_stopped(lambda run: run.kill()), -signal.SIGKILL)

    nowhere = subprocess.run(command(*second_day("missing/state")), stdout=subprocess.DEVNULL)
    check("a missing folder", nowhere.returncode, 3)


def check_save_through_link(lines, saved):
    """A link to the resumed file is that file."""
    os.symlink("state", "link")
    assert printed(*second_day("link")) == lines
    assert os.path.islink("link") and contents("state") == saved


def check_permissions():
    """A new state is private, and one that's replaced keeps its permissions."""
    write_reads("none.csv", [])
    printed("none.csv", "--save", "private", "--until", stamp(START))
    assert os.stat("private").st_mode & 0o777 == 0o600

    os.chmod("private", 0o640)
    before = contents("private")
    printed("none.csv", "--resume", "private", "--save", "private", "--until", stamp(START + DAY))
    assert contents("private") != before and os.stat("private").st_mode & 0o777 == 0o640


write_table("roads.csv", ring_road(GANTRIES, 60, 300))
reads = [(*read, read[2] + rng.randrange(3 * DAY if rng.random() < 0.05 else 900))
         for day in range(DAYS) for read in traffic(day)]
write_reads("all.csv", reads)
days = [[] for _ in range(DAYS + 1)]
for read in reads:
    days[min((read[3] - START) // DAY, DAYS)].append(read)
for day, rows in enumerate(days):
    write_reads(f"{day}.csv" if day < DAYS else "rest.csv", rows)

check_days("remembering")
sizes = check_days("forgetting", "--cutoff", "2d")
assert max(sizes[5:]) <= 1.1 * sizes[5], f"the state doesn't level off: {sizes}"
check_changes({0: None, 5: 2, 8: 1, 12: 2, 16: None})

# After all of its failures, the second day is run again, and has to go as if there had been none.
printed("0.csv", "--save", "state")
expected = printed(*second_day("expected"))
check_failures_leave_the_state(expected)
check_save_through_link(expected, contents("expected"))
check_permissions()
