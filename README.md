# Gantry trip assembler

A Stet library that groups late, repeated and out-of-order toll gantry reads into feasible trips,
and amends a final trip when a very late read changes it. A small command replays a file through it.

## The command

    stet build
    tmp/main example/roads.csv example/reads.csv --limit 10m

This prints [example/output.jsonl](example/output.jsonl): two trips, an unmatched read, and then an
amendment that merges the trips when the read between them arrives three hours late.

- The roads file is CSV with the columns `from,to,shortest,longest`, as in `A,B,90s,5m`.
- The reads file is CSV with the columns `tag,gantry,time,arrived`, or `-` for standard input. Times
  are RFC 3339, with a zone. Rows are replayed in order of `arrived`, and then the clock runs on
  until all is final.
- Each line of output has a `type`, a `tag`, and `at`, the time when it was settled. A `trip` or an
  `unmatched` has an `id` and its `passages`. An `amendment` has the ids that it `replaces`, and the
  `trips` and `unmatched` that take their place.
- It exits with 1 for a bad row, before it prints anything, with 2 for a bad option or a file that
  can't be read, and with 3 if output was lost.

## The library

It's the folder src/gantry, which uses no files and no clock. From a module in src/:

```stet
import ./gantry/assembler { Assembler, Read }
import ./gantry/roads { Link, Roads }

fn main() {
  links = [Link { from: "A", to: "B", shortest: 1m, longest: 5m }]
  var office = Assembler(Roads(links), lateness_limit: 10m)

  start = Moment.from_seconds(1_800_000_000)
  var notices = office.receive(Read { tag: "car", gantry: "B", time: start + 2m }, start + 3m)
  notices += office.receive(Read { tag: "car", gantry: "A", time: start }, start + 4m)
  notices += office.advance(start + 1h)  // Call this as time passes, and finish() at the end.

  for notice in notices {
    match notice.change {
      :final(trip) => if trip.is_unmatched() {
        Console.print("look into {trip.id}")
      } else {
        Console.print("bill {trip.tag} for {trip.id}")
      }
      :amendment(revision) => {
        for trip in revision.replaces { Console.print("withdraw {trip.id}") }
        for trip in revision.trips { Console.print("issue {trip.id}") }
      }
    }
  }
}
```

## How it decides

- **Trips.** A tag's reads are sorted by time, and then by gantry name. Neighbors join if the table
  has that link and the time between them is within its bounds. A read that joins nothing is
  *unmatched*: it has an id and can be amended like a trip. A duplicate has the same tag, gantry and
  time as an earlier read.
- **Finality.** A trip is issued once the limit has passed for the latest read that could alter it.
  That depends on the links from its last gantry, and on the tag's next read.
- **Amendments.** A very late read can extend, split or merge trips. An amendment issues only final
  trips, so it waits if the read reopens a trip that may still go on. Until then the old trips stand.
- **Ids** are hashes of the tag and the passages. So they don't depend on arrival, and a replaced id
  comes back if a still later read restores that very trip. Apply notices in order.

[NOTES.md](NOTES.md) has the finer rules, and the open questions.

All reads stay in memory, and nothing is saved: after a restart, replay the reads to get the same
notices. The command takes about 10 seconds and 750 MB for 3 million reads. A late read costs time
in proportion to its own tag's later reads, so 200,000 reads of one tag, backwards, take 40 seconds.

## What's proved, and what's tested

Proved of the library, for every input, on calls that return:
- Each step of every trip that's issued, or that an amendment puts in, is a drive that a row of the
  table allows. The test for a drive accepts all that a row allows.
- Recording a duplicate changes nothing. No read that was received is forgotten, and a tag's reads
  are stored in the same order however they arrived.
- When a tag's reads are settled, one that was issued before is issued again only if that same
  amendment replaces it, and each read of a replaced trip is in a new one.
- As long as every read arrives within the limit, there's no amendment.
- No read after a trip's deadline could extend it, and if the deadline is after the trip's end, a
  read at the deadline could.

Only tested, against a slow model that tries every read that could still arrive:
- Every read is in fact issued, once, and as soon as it's final.
- Any order of arrival gives the same trips and ids, and amendments leave the books as if every read
  had been on time.
- An amendment names exactly the ids that were standing.

The command's CSV and JSON are only tested too, by examples and by files of 200,000 reads that a
separate Python version checks. That different trips have different ids rests on 128 bits of SHA-256.
