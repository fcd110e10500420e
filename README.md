# Gantry trip assembler

A Stet library that groups late, repeated and out-of-order toll gantry reads into feasible trips,
and amends a final trip when a very late read changes it. A small command replays a file through it.

## The command

    stet build
    tmp/main example/roads.csv example/reads.csv --limit 10m

This prints [example/output.jsonl](example/output.jsonl): two trips, an unmatched read, and then an
amendment that merges the trips when the read between them arrives three hours late.

- `--limit` is how late a read may arrive without amending a trip. `--repeat-window 2s` says how soon
  a second read at a gantry is only a repeat. It's zero unless given, and neither can be negative.
- The roads file is CSV with the columns `from,to,shortest,longest`, as in `A,B,90s,5m`.
- The reads file is CSV with the columns `tag,gantry,time,arrived`, or `-` for standard input. Times
  are RFC 3339, with a zone. Rows are replayed in order of `arrived`, and then the clock runs on
  until all is final.
- In both files, spaces around a name are trimmed. It's a bad row if the name then holds a control
  character, such as a line break or a tab, or any of U+200B to U+200F, U+2028, U+2029, U+2060 and
  U+FEFF. A file may begin with a byte-order mark.
- Each line of output has a `type`, a `tag`, and `at`, the time when it was settled. A `trip` or an
  `unmatched` has an `id` and its `passages`. An `amendment` has the ids that it `replaces`, and the
  `trips` and `unmatched` that take their place, if any.
- It exits with 1 for a bad row, before it prints anything, with 2 for a bad option or a file that
  can't be read, and with 3 if output was lost.

## The library

It uses no files and no clock. In your own project, run `stet add THIS_FOLDER toll/gantry`.
[gantry.stet](gantry.stet) lists its types. `repeat_window` is zero if you leave it out, and names
are taken as they're given.

```stet
import toll/gantry { Assembler, Link, Read, Roads }

fn main() {
  links = [Link { from: "A", to: "B", shortest: 1m, longest: 5m }]
  var office = Assembler(Roads(links), lateness_limit: 10m, repeat_window: 2s)

  start = Moment.from_seconds(1_800_000_000)
  var notices = office.receive(Read { tag: "car", gantry: "B", time: start + 2m }, start + 3m)
  notices += office.receive(Read { tag: "car", gantry: "A", time: start }, start + 4m)
  notices += office.advance(start + 1h)  // Call this as time passes, and finish() at the end.

  for notice in notices {
    match notice.change {
      :final(trip) => if trip.is_unmatched() {
        Console.print("look into {trip.id}")
      } else {
        Console.print("bill {trip.tag} for {trip.id}")
      }
      :amendment(revision) => {
        for trip in revision.replaces { Console.print("withdraw {trip.id}") }
        for trip in revision.trips { Console.print("issue {trip.id}") }
      }
      :too_late(reading) => Console.print("{reading.tag} at {reading.gantry} came too late")
    }
  }
}
```

## How it decides

- **Repeats.** A *duplicate* has the same tag, gantry and time as another read. A read is a *repeat*
  if its tag has another at the same gantry that's earlier by no more than the window, whichever
  arrived first. That one may be a repeat too, so a car that waits under a gantry makes one
  *passage*, which has the time of its earliest read. Repeats aren't listed.
- **Trips.** A tag's passages are sorted by time, and then by gantry name. Neighbors join if the table
  has that link and the time between them is within its bounds. A passage that joins nothing is an
  *unmatched* read: it has an id and can be amended like a trip.
- **Finality.** A trip is issued once the limit has passed for the latest read that could alter it.
  That depends on the links from its last gantry, and on the tag's next passage. With a window, it
  also waits until no more repeats could arrive within the limit for its own passages or its tag's
  earlier ones, and no longer. So a car that's still being stamped holds up its tag's later trips.
- **Amendments.** A very late read can extend, split or merge trips, move a passage earlier, or make
  two passages one. One that leaves the passages as they were gives no notice. An amendment issues
  only final trips, so it waits if the read reopens a trip that may still go on. Until then the old
  trips stand. It issues none if all that it replaces only repeats trips that are still right.
- **Ids** are hashes of the tag and the passages. So they don't depend on arrival, and a replaced id
  comes back if a still later read restores that very trip. Apply notices in order.

[NOTES.md](NOTES.md) has the finer rules, and the open questions.

## Limits

- **All reads are remembered,** since a read may be any amount late. So memory only grows. Nothing is
  saved: after a restart, replay the reads to get the same notices.
- **Every tag is one vehicle.** Take out placeholders such as `UNKNOWN` beforehand, or different cars
  can join in one trip.
- **The office's clock is trusted.** One time of arrival that's far ahead makes all that's open final,
  and the library then refuses reads with true times until it's rebuilt by a replay.

The command takes 10 to 16 seconds and 750 MB for 3 million reads, and up to a quarter more with a
window. A late read costs time in proportion to its own tag's later reads, so 200,000 reads of one
tag, backwards, take 40 seconds. It also costs the length of any issued trip that it lands in or next
to, and an amendment repeats its trips whole. So one trip of 4,000 reads that are all very late
prints 400 MB. A repeat costs time in proportion to its tag's passages since the one that it repeats.
So a tag that's stamped 200,000 times at one gantry, while it makes 20,000 passages elsewhere, takes
about 10 seconds, or minutes if the limit is zero.

## What's proved, and what's tested

Proved of the library, for every table, limit, window and series of calls. The numbers are those of
the rules in [NOTES.md](NOTES.md). A trip here may be an unmatched read, and it *stands* from the
notice that issues it until an amendment names it.

1. **Only real drives.** Every trip that's issued is made of reads that were received for its tag, and
   each step is a drive that a row of the table allows. The test for a drive accepts all that a row
   allows, and a table is refused exactly if it has a bad row.
2. **No double charge.** Receiving a duplicate returns the same notices, and leaves the same state, as
   just advancing the clock. No read is ever in two standing trips. A passage is issued only by a
   notice that replaces every standing trip that lists it or a repeat of it. After `finish`, no two
   listed reads of one tag at one gantry are within the window of each other.
3. **No read is lost.** After `finish`, every read is in a standing trip, or repeats a passage that
   is. After an amendment, that's true of each read of the trips that it replaced.
4. **Arrival doesn't matter.** After `finish`, the standing trips and ids are exactly those that the
   same reads give with their repeats left out and no window, whatever their order, duplicates and
   lateness. If every read is within the limit, there's no amendment on the way.
5. **Final on time.** `receive` and `advance` issue a trip only if the limit has passed for its last
   passage, and no reads within the limit could alter it, alone or together, or repeat one of its
   passages or its tag's earlier ones. When they return, every such trip stands, unless it's part of
   an amendment that's waiting for a later trip to be final.
6. **Amendments are exact.** An amendment names only trips that stand, by the ids that they were
   issued with, and names every standing trip that shares a read with a new one. It replaces only
   trips that the reads have made wrong, and only a read of its own tag from beyond the limit can do
   that to a final trip. If rule 5 called for a trip by the time that a read arrived, it's issued
   even if you hadn't called `advance`, so the read can change it only by an amendment.

`receive`, `advance` and `finish` always end, and never panic unless memory runs out. A read is
refused only if it arrives before a time that the assembler was already given, which changes nothing.

The claims about one call are in src/gantry/assembler.stet, and those about a whole run in
proved.stet. They mean what the definitions in books.stet, repeats.stet and trips.stet say, so read
those too. They take std's sort on trust.

The proofs stop at these, which are only tested:
- **A notice's `at`,** and that notices come oldest first, against a slow model that tries every read
  that could still arrive. That model is written apart from the claims, and checks the six rules too.
  The order of notices that tie has a test of its own.
- **How an id is spelled.** It's proved to depend on the tag and the passages alone. The text that's
  hashed is tested against `sha256sum` and Python. That different trips have different ids is tested,
  and rests on 128 bits of SHA-256.
- **Telling a trip from an unmatched read,** which `Trip.is_unmatched` does.
- **The command:** reading CSV, refusing damaged names, feeding the library, writing JSON and its exit
  codes. It's tested by examples, by damaged files, and by files of up to 200,000 reads whose printed
  trips and ids a separate Python version checks.

Checked at run time: that a name isn't empty, and that the limit and the window aren't negative. Code
that builds a `Read`, a `Link` or an `Assembler` that breaks those panics, so test outside input
first, as with `Name.of`.
