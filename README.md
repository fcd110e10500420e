# Gantry trip assembler

A Stet library that groups late, repeated and out-of-order toll gantry reads into feasible trips,
and amends a final trip when a very late read changes it. A small command replays a file through it.

## The command

    stet build
    tmp/main example/roads.csv example/reads.csv --limit 10m

This prints [example/output.jsonl](example/output.jsonl): two trips, an unmatched read, and then an
amendment that merges the trips when the read between them arrives three hours late.

- The roads file is CSV with the columns `from,to,shortest,longest`, as in `A,B,90s,5m`.
- The reads file is CSV with the columns `tag,gantry,time,arrived`, or `-` for standard input. Times
  are RFC 3339, with a zone. Rows are replayed in order of `arrived`, and then the clock runs on
  until all is final.
- In both files, spaces around a name are trimmed. It's a bad row if the name then holds a control
  character, such as a line break or a tab, or any of U+200B to U+200F, U+2028, U+2029, U+2060 and
  U+FEFF. A file may begin with a byte-order mark.
- Each line of output has a `type`, a `tag`, and `at`, the time when it was settled. A `trip` or an
  `unmatched` has an `id` and its `passages`. An `amendment` has the ids that it `replaces`, and the
  `trips` and `unmatched` that take their place.
- It exits with 1 for a bad row, before it prints anything, with 2 for a bad option or a file that
  can't be read, and with 3 if output was lost.

## The library

It uses no files and no clock. In your own project, run `stet add THIS_FOLDER toll/gantry`.
[gantry.stet](gantry.stet) lists its types.

```stet
import toll/gantry { Assembler, Link, Read, Roads }

fn main() {
  links = [Link { from: "A", to: "B", shortest: 1m, longest: 5m }]
  var office = Assembler(Roads(links), lateness_limit: 10m)

  start = Moment.from_seconds(1_800_000_000)
  var notices = office.receive(Read { tag: "car", gantry: "B", time: start + 2m }, start + 3m)
  notices += office.receive(Read { tag: "car", gantry: "A", time: start }, start + 4m)
  notices += office.advance(start + 1h)  // Call this as time passes, and finish() at the end.

  for notice in notices {
    match notice.change {
      :final(trip) => if trip.is_unmatched() {
        Console.print("look into {trip.id}")
      } else {
        Console.print("bill {trip.tag} for {trip.id}")
      }
      :amendment(revision) => {
        for trip in revision.replaces { Console.print("withdraw {trip.id}") }
        for trip in revision.trips { Console.print("issue {trip.id}") }
      }
    }
  }
}
```

## How it decides

- **Trips.** A tag's reads are sorted by time, and then by gantry name. Neighbors join if the table
  has that link and the time between them is within its bounds. A read that joins nothing is
  *unmatched*: it has an id and can be amended like a trip. A duplicate has the same tag, gantry and
  time as an earlier read.
- **Finality.** A trip is issued once the limit has passed for the latest read that could alter it.
  That depends on the links from its last gantry, and on the tag's next read.
- **Amendments.** A very late read can extend, split or merge trips. An amendment issues only final
  trips, so it waits if the read reopens a trip that may still go on. Until then the old trips stand.
- **Ids** are hashes of the tag and the passages. So they don't depend on arrival, and a replaced id
  comes back if a still later read restores that very trip. Apply notices in order.

[NOTES.md](NOTES.md) has the finer rules, and the open questions.

All reads stay in memory, and nothing is saved: after a restart, replay the reads to get the same
notices. The command takes about 10 seconds and 750 MB for 3 million reads. A late read costs time
in proportion to its own tag's later reads, so 200,000 reads of one tag, backwards, take 40 seconds.
It also costs the length of any issued trip that it lands in or next to, and an amendment repeats
its trips whole. So one trip of 4,000 reads that are all very late prints 400 MB.

## What's proved, and what's tested

Proved of the library, for every table, limit and series of calls. The numbers are those of the rules
in [NOTES.md](NOTES.md). A trip here may be an unmatched read, and it *stands* from the notice that
issues it until an amendment names it.

1. **Only real drives.** Every trip that's issued is made of reads that were received for its tag, and
   each step is a drive that a row of the table allows. The test for a drive accepts all that a row
   allows, and a table is refused exactly if it has a bad row.
2. **No double charge.** Receiving a duplicate returns the same notices, and leaves the same state, as
   just advancing the clock. No read is ever in two standing trips.
3. **No read is lost.** After `finish`, every read is in a standing trip. An amendment puts each read
   of the trips that it replaces into a new one.
4. **Arrival doesn't matter.** After `finish`, the standing trips are exactly the grouping of the
   reads. So the same reads leave the same trips and ids, whatever their order, repeats and lateness.
   If every read is within the limit, there's no amendment on the way.
5. **Final on time.** `receive` and `advance` issue a trip only if the limit has passed for its last
   read, and no read within the limit could alter it. When they return, every such trip stands,
   unless it's part of an amendment that's waiting for a later trip to be final.
6. **Amendments are exact.** An amendment names only trips that stand, by the ids that they were
   issued with, and names every standing trip that shares a read with a new one. It replaces only
   trips that the reads have made wrong, and only a read of its own tag from beyond the limit can do
   that to a final trip. If rule 5 called for a trip by the time that a read arrived, it's issued
   even if you hadn't called `advance`, so the read can change it only by an amendment.

`receive`, `advance` and `finish` always end, and never panic unless memory runs out. A read is
refused only if it arrives before a time that the assembler was already given, which changes nothing.

The claims about one call are in src/gantry/assembler.stet, and those about a whole run in
proved.stet. They mean what the definitions in books.stet and trips.stet say, so read those too.

The proofs stop at these, which are only tested:
- **A notice's `at`,** and that notices come oldest first, against a slow model that tries every read
  that could still arrive. That model is written apart from the claims, and checks the six rules too.
  The order of notices that tie has a test of its own.
- **How an id is spelled.** It's proved to depend on the tag and the passages alone. The text that's
  hashed is tested against `sha256sum` and Python. That different trips have different ids is tested,
  and rests on 128 bits of SHA-256.
- **Telling a trip from an unmatched read,** which `Trip.is_unmatched` does.
- **The command:** reading CSV, feeding the library, writing JSON and its exit codes. It's tested by
  examples, and by files of 200,000 reads whose printed trips and ids a separate Python version
  checks.

Checked at run time: that a name isn't empty, and that the limit isn't negative. Code that builds a
`Read`, a `Link` or an `Assembler` that breaks those panics, so test outside input first, as with
`Name.of`.
