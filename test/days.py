#!/usr/bin/env python3
"""Runs $PROGRAM day after day on real files, and checks it against one run of all the reads.

An optional argument sets the number of cars.
"""
import json, os, random, signal, subprocess, sys, time
from common import DAY, PROGRAM, ring_road, seconds_in, stamp, write_reads, write_table

CARS = int(sys.argv[1]) if len(sys.argv) > 1 else 1000
DAYS, GANTRIES = 20, 40
START = 1_800_000_000 // DAY * DAY
rng = random.Random(1)


def traffic(day):
    """Most cars drive daily, some of them over midnight. A tenth are never seen again."""
    for car in range(CARS):
        tag = f"T{car}" if car % 10 else f"V{day:02}-{car}"
        now, gantry = START + day * DAY + rng.randrange(DAY), rng.randrange(GANTRIES)
        for _ in range(rng.randint(1, 10)):
            yield tag, f"G{gantry}", now
            again = now
            while rng.random() < 0.2:
                again += rng.randint(0, 3)
                yield tag, f"G{gantry}", again
            now, gantry = now + rng.randint(60, 310), (gantry + 1) % GANTRIES


def command(reads, *options):
    settings = ["--limit", "10m", "--repeat-window", "2s"]
    return [PROGRAM, "roads.csv", reads, *settings, *options]


def printed(*arguments):
    return subprocess.run(command(*arguments), stdout=subprocess.PIPE, check=True).stdout


def contents(name):
    with open(name, "rb") as file:
        return file.read()


def check_days(state, *options):
    """Returns the size of each day's state."""
    started = time.monotonic()
    whole = printed("all.csv", *options)
    print(f"{state}: {len(reads)} reads in one run, {time.monotonic() - started:.1f} s")

    output, sizes = b"", []
    for day in range(DAYS):
        resume = ["--resume", state] if day else []
        until = stamp(START + (day + 1) * DAY)
        started = time.monotonic()
        output += printed(f"{day}.csv", *options, *resume, "--save", state, "--until", until)
        sizes.append(os.path.getsize(state))

    elapsed = time.monotonic() - started
    print(f"{state}: the last day takes {elapsed:.1f} s, and saves {sizes[-1]} bytes")
    output += printed("rest.csv", *options, "--resume", state)
    assert output == whole, f"{state}: the runs don't print what one run does"
    assert b'"amendment"' in whole and (b'"too_late"' in whole) == bool(options)
    return sizes


def check_changes(cutoffs):
    """Changes the cutoff, which is in days, at the start of each day that's a key of `cutoffs`."""
    lines, taken, cutoff_horizon, held_back = [], [], 0, 0
    for day in range(DAYS):
        cutoff = cutoffs[max(start for start in cutoffs if start <= day)]
        options = ["--cutoff", f"{cutoff}d"] if cutoff else []
        if day:
            options += ["--resume", "changing"] + (["--change-cutoff"] if day in cutoffs else [])
        until = START + (day + 1) * DAY
        started = time.monotonic()
        output = printed(f"{day}.csv", *options, "--save", "changing", "--until", stamp(until))
        if day in cutoffs:
            print(f"changing: day {day} takes {time.monotonic() - started:.1f} s")

        reported = set()
        for line in output.splitlines():
            if b'"too_late"' in line:
                late = json.loads(line)
                times = seconds_in(late["time"]), seconds_in(late["at"])
                reported.add((late["tag"], late["gantry"], *times))
            else:
                lines.append(line)

        for read in days[day]:
            if cutoff and read[3] - read[2] > cutoff * DAY:
                assert read in reported, f"{read} is beyond the cutoff"
            elif read in reported:
                assert read[2] < cutoff_horizon, f"{read} is within every cutoff so far"
                held_back += 1
            else:
                taken.append(read)
        if cutoff:
            cutoff_horizon = max(cutoff_horizon, until - cutoff * DAY)

    write_reads("taken.csv", taken)
    whole = printed("taken.csv", "--save", "whole", "--until", stamp(until))
    assert lines == whole.splitlines(), "changing: the trips aren't those of the reads taken in"
    assert held_back > 0


write_table("roads.csv", ring_road(GANTRIES, 60, 300))
reads = [(*read, read[2] + rng.randrange(3 * DAY if rng.random() < 0.05 else 900))
         for day in range(DAYS) for read in traffic(day)]
write_reads("all.csv", reads)
days = [[] for _ in range(DAYS + 1)]
for read in reads:
    days[min((read[3] - START) // DAY, DAYS)].append(read)
for day, rows in enumerate(days):
    write_reads(f"{day}.csv" if day < DAYS else "rest.csv", rows)

check_days("remembering")
sizes = check_days("forgetting", "--cutoff", "2d")
assert max(sizes[5:]) <= 1.1 * sizes[5], f"the state doesn't level off: {sizes}"
check_changes({0: None, 5: 2, 8: 1, 12: 2, 16: None})

# A run that fails or is killed leaves the state alone, and can be run again.
printed("0.csv", "--save", "state")
before = contents("state")
expected = printed("1.csv", "--resume", "state", "--save", "expected")
second_day = command("1.csv", "--resume", "state", "--save", "state")


def check_failure(name, status, expected_status):
    assert status == expected_status, f"{name}: it exits with {status}"
    assert contents("state") == before, f"{name}: the state has changed"


for redirection in ["> /dev/full", "1< /dev/null"]:
    shell = ["sh", "-c", f'exec "$@" {redirection}', "sh"]
    check_failure(redirection, subprocess.run(shell + second_day).returncode, 3)

# The output is more than a pipe holds, so the run is still writing when its reader stops.
assert len(expected) > 1 << 17
with subprocess.Popen(second_day, stdout=subprocess.PIPE) as run:
    run.stdout.read(1)
    run.stdout.close()
    check_failure("a closed pipe", run.wait(), 3)

with subprocess.Popen(second_day, stdout=subprocess.PIPE) as run:
    run.stdout.read(1)
    run.kill()
    check_failure("a kill", run.wait(), -signal.SIGKILL)

nowhere = command("1.csv", "--resume", "state", "--save", "missing/state")
check_failure("a missing folder", subprocess.run(nowhere, stdout=subprocess.DEVNULL).returncode, 3)

# A link to the resumed file is that file.
os.symlink("state", "link")
assert printed("1.csv", "--resume", "state", "--save", "link") == expected
assert os.path.islink("link") and contents("state") == contents("expected")

# A new state is private, and one that's replaced keeps its permissions.
write_reads("none.csv", [])
printed("none.csv", "--save", "private", "--until", stamp(START))
assert os.stat("private").st_mode & 0o777 == 0o600
os.chmod("private", 0o640)
before = contents("private")
printed("none.csv", "--resume", "private", "--save", "private", "--until", stamp(START + DAY))
assert contents("private") != before and os.stat("private").st_mode & 0o777 == 0o640
