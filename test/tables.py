#!/usr/bin/env python3
"""Checks that listing every pair of 300 gantries makes $PROGRAM at most three times as slow.

An optional argument sets the number of reads.
"""
import os, random, re, resource, subprocess, sys
from common import PROGRAM, seconds_in, write_reads, write_table

READS = int(sys.argv[1]) if len(sys.argv) > 1 else 1_000_000
GANTRIES, START = 300, seconds_in("2027-01-01T00:00:00Z")


def links_within(reach):
    return [(f"G{a}", f"G{b}", 60 * abs(a - b), 300 * abs(a - b))
            for a in range(GANTRIES) for b in range(GANTRIES) if 0 < abs(a - b) <= reach]


def run(table, reads, *options):
    """Returns the processor time, which other work on the machine disturbs least, and the ids."""
    def used():
        return sum(resource.getrusage(resource.RUSAGE_CHILDREN)[:2])

    before = used()
    command = [PROGRAM, table, reads, "--limit", "10m", "--cutoff", "30d", *options]
    output = subprocess.check_output(command)
    return used() - before, re.findall(rb'"id":"(\w+)"', output)


def measure(table):
    state = f"{table}.state"
    replay, ids = run(table, "reads.csv", "--save", state)
    resume = min(run(table, "none.csv", "--resume", state, "--save", state)[0] for _ in range(3))
    ids += run(table, "none.csv", "--resume", state)[1]
    os.remove(state)
    return {"the replay": replay, "a resume": resume}, sorted(ids)


def check(name, reads):
    write_reads("reads.csv", ((f"car{tag}", f"G{gantry}", START + seconds, START + seconds)
                              for tag, gantry, seconds in reads))

    # A busy machine only ever adds time, so each job counts at its best.
    best = {}
    for _ in range(3):
        (few, few_ids), (many, many_ids) = measure("neighbors.csv"), measure("all.csv")
        assert few_ids == many_ids, f"{name}: the trips differ"
        for job in few:
            times = many[job], few[job]
            best[job] = tuple(map(min, times, best.get(job, times)))
        report = name + "".join(f"; {job} takes {slow:.2f} s, against {quick:.2f}"
                                for job, (slow, quick) in best.items())
        if all(slow <= 3 * quick for slow, quick in best.values()):
            print(report)
            return
    sys.exit(report)


def daily_trips():
    tags = READS // 100
    for trip in range(READS // 5):
        for step in range(5):
            yield trip % tags, trip % 295 + step, trip // tags * 86_400 + trip % tags % 24 * 3600 + step * 120


def short_trips(longest_stop, entries):
    """A stop that some drive could span leaves the most links to choose from."""
    rng = random.Random(1)
    for tag in range(READS // 50):
        now, gantry = rng.randrange(86_400), 0
        for _ in range(25):
            while True:
                stop, entry = rng.randint(1, longest_stop), rng.choice(entries)
                if not 60 * abs(entry - gantry) <= stop <= 300 * abs(entry - gantry):
                    break
            yield tag, entry, now + stop
            now, gantry = now + stop + 120, entry + 1
            yield tag, gantry, now


write_table("neighbors.csv", links_within(1))
write_table("all.csv", links_within(GANTRIES))
write_reads("none.csv", [])

check("stops of up to two days", short_trips(2 * 86_400, range(GANTRIES - 1)))
check("brief stops, at the names that sort first and last", short_trips(1800, [0, 1, 97, 98]))
check("daily trips", daily_trips())
