#!/usr/bin/env python3
"""Replays large files through $PROGRAM, and checks the books against a plain sort of the reads.

An optional argument sets the number of reads in each file.
"""
import hashlib, json, random, subprocess, sys, time
from common import PROGRAM, ring_road, seconds_in, write_reads, write_table

READS = int(sys.argv[1]) if len(sys.argv) > 1 else 200_000
GANTRIES, SHORTEST, LONGEST = 40, 60, 300  # The gantries make a ring road.
START = 1_800_000_000
rng = random.Random(1)


def drive(tag, count, stop_chance):
    now, gantry = START + rng.randrange(86_400), rng.randrange(GANTRIES)
    for _ in range(count):
        yield tag, now, f"G{gantry}"
        now += rng.randint(SHORTEST, LONGEST) + (3600 if rng.random() < stop_chance else 0)
        gantry = (gantry + 1) % GANTRIES


def stamped_again(reads, chance):
    """Adds reads 1 to 3 seconds after others, so a window of 2 seconds leaves some as passages."""
    for tag, seconds, gantry in reads:
        yield tag, seconds, gantry
        while rng.random() < chance:
            seconds += rng.randint(1, 3)
            yield tag, seconds, gantry


def without_repeats(reads, window):
    return [(tag, seconds, gantry) for tag, seconds, gantry in reads
            if not any((tag, seconds - gap, gantry) in reads for gap in range(1, window + 1))]


def expected_ids(reads, window):
    texts, last = [], None
    for tag, seconds, gantry in sorted(without_repeats(set(reads), window)):
        joins = (last and last[0] == tag and SHORTEST <= seconds - last[1] <= LONGEST
                 and (int(last[2][1:]) + 1) % GANTRIES == int(gantry[1:]))
        if not joins:
            texts.append([f"{len(tag)}:{tag}"])
        texts[-1].append(f"{seconds * 1_000_000} {len(gantry)}:{gantry}")
        last = tag, seconds, gantry
    return {hashlib.sha256(" ".join(text).encode()).hexdigest()[:32] for text in texts}


def printed_id(tag, passages):
    """The id of the passages that a line shows, so that it can't show others under a right id."""
    text = [f"{len(tag)}:{tag}"]
    for passage in passages:
        gantry = passage["gantry"]
        text.append(f"{seconds_in(passage['time']) * 1_000_000} {len(gantry)}:{gantry}")
    return hashlib.sha256(" ".join(text).encode()).hexdigest()[:32]


def check(name, reads, limit, arrival, has_amendments, window=0):
    write_reads("reads.csv", ((tag, gantry, seconds, arrival(seconds)) for tag, seconds, gantry in reads))
    command = [PROGRAM, "roads.csv", "reads.csv", "--limit", limit]
    if window:
        command += ["--repeat-window", f"{window}s"]
    started = time.monotonic()
    output = subprocess.run(command, stdout=subprocess.PIPE, check=True, timeout=120).stdout
    elapsed = time.monotonic() - started

    books, amendments = set(), 0
    for line in map(json.loads, output.splitlines()):
        issued = [line]
        unmatched = [line] if line["type"] == "unmatched" else line.get("unmatched", [])
        if line["type"] == "amendment":
            amendments += 1
            issued = line["trips"] + line["unmatched"]
            for replaced in line["replaces"]:
                books.remove(replaced)
        assert unmatched == [trip for trip in issued if len(trip["passages"]) == 1], line
        for trip in issued:
            assert trip["id"] == printed_id(line["tag"], trip["passages"]), line
            assert trip["id"] not in books, f"{name}: {trip['id']} is issued twice"
            books.add(trip["id"])

    assert books == expected_ids(reads, window), f"{name}: the books are wrong"
    assert (amendments > 0) == has_amendments, f"{name}: {amendments} amendments"
    print(f"{name}: {len(reads)} reads, {len(books)} trips, {amendments} amendments, {elapsed:.1f} s")


write_table("roads.csv", ring_road(GANTRIES, SHORTEST, LONGEST))

fleet = [read for n in range(READS // 22) for read in drive(f"T{n}", 20, 0.2)]
fleet += rng.sample(fleet, len(fleet) // 10)
check("a fleet, on time", fleet, "10m", lambda t: t + rng.randint(0, 600), False)
check("a fleet, often late", fleet, "10m", lambda t: t + int(rng.expovariate(1 / 400)), True)

bus = list(drive("bus", READS, 0.1))
check("one tag, often late", bus, "10m", lambda t: t + int(rng.expovariate(1 / 400)), True)

endless = list(drive("bus", READS, 0))
check("one endless trip", endless, "24h", lambda t: t + rng.randint(0, 86_400), False)

# A read that's older than all of its tag's others moves them along in memory, so these are shorter.
bus, endless = bus[:READS // 5], endless[:READS // 5]
check("one tag, backwards", bus, "10m", lambda t: 2 * bus[-1][1] + 86400 - t, True)
check("one endless trip, backwards", endless, "100000h", lambda t: 2 * endless[-1][1] - t, False)

stamped = list(stamped_again(fleet[:READS // 2], 0.3))
check("repeats, on time", stamped, "10m", lambda t: t + rng.randint(0, 600), False, window=2)
check("repeats, often late", stamped, "10m", lambda t: t + int(rng.expovariate(1 / 400)), True, 2)

parked = [("bus", START + n, "G0") for n in range(READS // 2)]
check("one long wait", parked, "10m", lambda t: t + rng.randint(0, 600), False, window=2)
