# Gantry trip assembler

A Stet library that groups late, repeated and out-of-order toll gantry reads into feasible trips,
and amends a final trip when a very late read changes it. A small command replays a file through it,
all at once or a day at a time.

## The command

    stet build
    tmp/main example/roads.csv example/reads.csv --limit 10m

This prints [example/output.jsonl](example/output.jsonl): two trips, an unmatched read, and then an
amendment that merges the trips when the read between them arrives three hours late.

- `--limit` is how late a read may arrive without amending a trip. `--repeat-window 2s` says how
  soon a second read at a gantry is only a repeat. It's zero unless given, and neither can be
  negative.
- `--cutoff 30d` says how late a read may be at all. A later one is only reported. There's none
  unless given, and it can't be below the limit.
- The roads file is CSV with the columns `from,to,shortest,longest`, as in `A,B,90s,5m`.
- The reads file is CSV with the columns `tag,gantry,time,arrived`, or `-` for standard input. Times
  are RFC 3339, with a zone. Rows are replayed in order of `arrived`, and then the clock runs on
  until all is final, unless the run saves.
- In both files, spaces around a name are trimmed. It's a bad row if the name then holds a control
  character, such as a line break or a tab, U+2028, U+2029, or any of Unicode's default-ignorable
  code points: U+00AD, 034F, 061C, 115F–1160, 17B4–17B5, 180B–180F, 200B–200F, 202A–202E, 2060–206F,
  3164, FE00–FE0F, FEFF, FFA0, FFF0–FFF8, 1BCA0–1BCA3, 1D173–1D17A and E0000–E0FFF. So is a row with
  a CR or an LF inside any cell, even in a heading, at the edge of a name or in a column that's
  ignored. A file may begin with a byte-order mark.
- Each line of output has a `type`, a `tag`, and `at`, the time when it was settled. A `trip` or an
  `unmatched` has an `id` and its `passages`. An `amendment` has the ids that it `replaces`, and the
  `trips` and `unmatched` that take their place, if any. A `too_late` has the read's `gantry` and
  `time`, and is printed every time that it arrives.
- It exits with 1 for a bad row or a damaged state, and with 2 for a bad option, a file that can't
  be read or a state that has other settings. Those print nothing and change no file. It exits with
  3 if output was lost or the save failed.

## Day after day

However the reads are cut into runs, in order of arrival, the runs together print what one run
would.

- `--save FILE` stops the clock at the last arrival, prints what's settled by then, and saves the
  rest. The file has to be new, or the one that's resumed. It's replaced whole, after all the
  output.
- `--until TIME`, with `--save`, stops the clock at that time instead. A row that arrives after it
  is a bad row.
- `--resume FILE` carries on from a state. A row that arrives before its clock is a bad row, and
  `--until` can't be before it either. The table, limit, window and cutoff are given each time, and
  have to mean the same. Without `--save`, the run goes on to the end and leaves the file alone.
- With a cutoff, a state forgets each trip that only a read that's too late could still change.
- `--change-cutoff`, with `--resume`, puts this run's `--cutoff` in place of the saved one. If
  `--cutoff` is left out, there's none from then on. Without `--save`, that's for this run alone.

The daily routine, for the reads that arrived on 6 January. On the first day, leave out `--resume`.
It needs the `flock` command, which is part of util-linux.

```sh
yesterday=2027-01-05 day=2027-01-06 midnight=2027-01-07T00:00:00Z
(
  flock 9 || exit
  if [ -e bills/$day.jsonl ]; then sync bills && echo "$day is done"; exit; fi
  if [ -e bills/$yesterday.ready ]; then echo "run $yesterday again first" >&2; exit 2; fi
  rm -f states/$day.part
  tmp/main roads.csv reads/$day.csv --limit 10m --cutoff 30d \
      --resume states/$yesterday --save states/$day.part --until $midnight > bills/$day.part &&
    mv bills/$day.part bills/$day.ready && sync bills/$day.ready bills &&
    mv states/$day.part states/$day && sync states &&
    mv bills/$day.ready bills/$day.jsonl && sync bills
) 9< bills  # Billing applies only bills/$day.jsonl
```

**Billing applies a run's lines only if it exits with 0.** With this routine, it applies a day's
.jsonl file, and no other. From the moment that it exists, that bill is whole, and the day's state
goes with it. Yesterday's state can go once the routine has exited with 0.

- **A day that has its bill** is left as it is. The routine says that it's done, and exits with 0.
  So leave the bills in that folder.
- **A day with no bill,** because its run failed or was killed, is just run again, which prints the
  same lines. Billing ignores what the failed run printed, since applying both would charge twice.
  The next day is refused until then.
- **A second start** waits for the first to end. The lock is on the folder of bills, so a kill
  leaves nothing to clear. On a network disk it may hold only within one machine, so keep to one.

`--resume state --save state` works too. But if such a run is killed in the instant after it saves,
its output is whole and won't be printed again. So keep a copy of the state, and put that back
before you run the day again.

### Changing the cutoff

To go from 30 days to 45 on 7 January, add `--change-cutoff` to that day's run:

```sh
yesterday=2027-01-06 day=2027-01-07 midnight=2027-01-08T00:00:00Z
(
  flock 9 || exit
  if [ -e bills/$day.jsonl ]; then sync bills && echo "$day is done"; exit; fi
  if [ -e bills/$yesterday.ready ]; then echo "run $yesterday again first" >&2; exit 2; fi
  rm -f states/$day.part
  tmp/main roads.csv reads/$day.csv --limit 10m --cutoff 45d --change-cutoff \
      --resume states/$yesterday --save states/$day.part --until $midnight > bills/$day.part &&
    mv bills/$day.part bills/$day.ready && sync bills/$day.ready bills &&
    mv states/$day.part states/$day && sync states &&
    mv bills/$day.ready bills/$day.jsonl && sync bills
) 9< bills  # Billing applies only bills/$day.jsonl
```

From the next day on, give `--cutoff 45d` without the option, so that a slip in typing is still
refused. The change takes effect at the resumed clock, and earlier runs' reads aren't judged again.
With a shorter cutoff, or a first one, that very save forgets what can no longer matter.

**A longer cutoff doesn't bring back what's been forgotten.** A state records the latest time of a
read that could alter or repeat a trip that it forgot. Reads up to that time stay too late, for any
tag and even with no cutoff, since they could be charged twice. So when a gantry's line goes down,
lengthen the cutoff before it has been down for as long as the old one.

## The library

It uses no files and no clock. In your own project, run `stet add THIS_FOLDER toll/gantry`.
[gantry.stet](gantry.stet) lists its types. `repeat_window` is zero and there's no `cutoff` if you
leave them out, and names are taken as they're given.

```stet
import toll/gantry { Assembler, Link, Read, Roads }

fn main() {
  links = [Link { from: "A", to: "B", shortest: 1m, longest: 5m }]
  var office = Assembler(Roads(links), lateness_limit: 10m, repeat_window: 2s)

  start = Moment.from_seconds(1_800_000_000)
  var notices = office.receive(Read { tag: "car", gantry: "B", time: start + 2m }, start + 3m)
  notices += office.receive(Read { tag: "car", gantry: "A", time: start }, start + 4m)
  notices += office.advance(start + 1h)  // Call this as time passes, and finish() at the end.

  for notice in notices {
    match notice.change {
      :final(trip) => if trip.is_unmatched() {
        Console.print("look into {trip.id}")
      } else {
        Console.print("bill {trip.tag} for {trip.id}")
      }
      :amendment(revision) => {
        for trip in revision.replaces { Console.print("withdraw {trip.id}") }
        for trip in revision.trips { Console.print("issue {trip.id}") }
      }
      :too_late(reading) => Console.print("{reading.tag} at {reading.gantry} came too late")
    }
  }
}
```

To stop and carry on later, deal with the notices so far, and then store the bytes that
`office.save()` returns. `Assembler.resume(bytes, roads, lateness_limit, repeat_window, cutoff)`
gives the assembler back, or fails with `DamagedState` or `OtherSettings`. A state has a checksum,
which catches damage but not forgery. To change the cutoff, pass the new one, or `none`, and
`change_cutoff: true`. Reads from before `office.remembers_from` stay too late.

## How it decides

- **Repeats.** A *duplicate* has the same tag, gantry and time as another read. A read is a *repeat*
  if its tag has another at the same gantry that's earlier by no more than the window, whichever
  arrived first. That one may be a repeat too, so a car that waits under a gantry makes one
  *passage*, which has the time of its earliest read. Repeats aren't listed.
- **Trips.** A tag's passages are sorted by time, and then by gantry name. Neighbors join if the
  table has that link and the time between them is within its bounds. A passage that joins nothing
  is an *unmatched* read: it has an id and can be amended like a trip.
- **Finality.** A trip is issued once the limit has passed for the latest read that could alter it.
  That depends on the links from its last gantry, and on the tag's next passage. With a window, it
  also waits until no more repeats could arrive within the limit for its own passages or its tag's
  earlier ones, and no longer. So a car that's still being stamped holds up its tag's later trips.
- **Amendments.** A very late read can extend, split or merge trips, move a passage earlier, or make
  two passages one. One that leaves the passages as they were gives no notice. An amendment issues
  only final trips, so it waits if the read reopens a trip that may still go on. Until then the old
  trips stand. It issues none if all that it replaces only repeats trips that are still right.
- **The cutoff.** A read that arrives more than the cutoff after its time is *too late*. So is one
  from a time that a shorter cutoff has forgotten. It moves the clock, and is reported after all
  that's settled by then. It changes no trip, and nothing repeats it. The other reads can still
  amend a trip that's older than the cutoff, as by extending it.
- **Ids** are hashes of the tag and the passages. So they don't depend on arrival, and a replaced id
  comes back if a still later read restores that very trip. Apply notices in order.

[NOTES.md](NOTES.md) has the finer rules.

## Limits

- **With no cutoff, all passages are remembered,** since a read may be any amount late. So memory
  and the state only grow. With one, it's the saved state that forgets, so a program that keeps
  running has to save and resume to free memory. A trip is kept whole for as long as it goes on, and
  a tag that's stamped without a break keeps all of its later trips too.
- **States from before `--change-cutoff`** still resume, but don't say what they forgot. So if one
  has a cutoff, every read from more than that long before its clock stays too late. A build from
  before the option refuses a new state, as damaged.
- **Every tag is one vehicle.** Take out placeholders such as `UNKNOWN` beforehand, or different
  cars can join in one trip.
- **Names that look alike are different names,** unless they're refused. So `é` as one character or
  as two, or a Latin and a Cyrillic `A`, make two tags, and each is billed.
- **A table with an invisible character in a name is refused, even on a resume.** Taking it out
  makes another table, so the command can't carry on from a state that was saved with one. A state
  that has such a tag still resumes, and its trips are printed under that tag.
- **The office's clock is trusted.** One time of arrival that's far ahead makes all that's open
  final, and the library then refuses reads with true times, until you go back to an earlier state
  or replay. An `--until` that's far ahead does the same.
- **The command doesn't sync its output,** as it does the state. The routine above does that.

The command takes 10 to 16 seconds and 750 MB for 3 million reads, and up to a quarter more with a
window. A late read costs time in proportion to its own tag's later reads, so 200,000 reads of one
tag, backwards, take 40 seconds. It also costs the length of any issued trip that it lands in or
next to, and an amendment repeats its trips whole. So one trip of 4,000 reads that are all very late
prints 400 MB. A repeat costs time in proportion to its tag's passages since the one that it
repeats. So a tag that's stamped 200,000 times at one gantry, while it makes 20,000 passages
elsewhere, takes about 10 seconds, or minutes if the limit is zero.

At 150,000 reads a day, a day's run takes about 1 second with a cutoff of 2 days, and the state
stays at 6 MB. With no cutoff, the state is 58 MB after 3 million reads, and the run takes 3 seconds
and 700 MB. An amendment that's waiting because of a repeat slows a resume by its length times its tag's
other trips, so 200,000 passages and 20,000 trips take 24 seconds.

With every pair of 300 gantries listed, replaying or resuming 3 million reads takes up to about twice
as long as with only neighbors. Loading that table adds a tenth of a second to any run.

## What's proved, and what's tested

Rules 1 to 7 are proved of the library **within one run,** which starts with a new assembler, for
every table, limit, window, cutoff and series of calls. Across runs that save and resume, they're
mostly only tested.

The numbers are those of the rules in [NOTES.md](NOTES.md). A trip here may be an unmatched read,
and it *stands* from the notice that issues it until an amendment names it. Rules 1 to 6 leave out
reads that are too late.

1. **Only real drives.** Every trip that's issued is made of reads that were received for its tag,
   and each step is a drive that a row of the table allows. The test for a drive accepts all that a
   row allows, and a table is refused exactly if it has a bad row.
2. **No double charge.** Receiving a duplicate returns the same notices, and leaves the same state,
   as just advancing the clock. No read is ever in two standing trips. A passage is issued only by a
   notice that replaces every standing trip that lists it or a repeat of it. After `finish`, no two
   listed reads of one tag at one gantry are within the window of each other.
3. **No read is lost.** After `finish`, every read is in a standing trip, or repeats a passage that
   is. After an amendment, that's true of each read of the trips that it replaced.
4. **Arrival doesn't matter.** After `finish`, the standing trips and ids are exactly those that the
   same reads give with their repeats left out and no window, whatever their order, duplicates and
   lateness. If every read is within the limit, there's no amendment on the way.
5. **Final on time.** `receive` and `advance` issue a trip only if the limit has passed for its last
   passage, and no reads within the limit could alter it, alone or together, or repeat one of its
   passages or its tag's earlier ones. When they return, every such trip stands, unless it's part of
   an amendment that's waiting for a later trip to be final.
6. **Amendments are exact.** An amendment names only trips that stand, by the ids that they were
   issued with, and names every standing trip that shares a read with a new one. It replaces only
   trips that the reads have made wrong, and only a read of its own tag from beyond the limit can do
   that to a final trip. If rule 5 called for a trip by the time that a read arrived, it's issued
   even if you hadn't called `advance`, so the read can change it only by an amendment.
7. **Too late.** A read is reported as too late exactly if it's beyond the cutoff. It's reported
   each time that it arrives, last among that call's notices. Apart from that report, it only moves
   the clock. No read within the limit is too late.

Of saving, resuming and changing the cutoff (rules 8 to 10), just these parts are proved:
- A resumed assembler keeps the rules for each call, judged by the passages and trips that it starts
  with. It also reports a read as too late if it's from before `remembers_from`, the time that the
  state remembers back to. That never catches a read within the limit.
- The trips that a save picks to forget are whole and have been issued. No read could alter or
  repeat them if it's within the cutoff, or from the new `remembers_from` on. With no cutoff, a save
  picks none.
- A save never moves `remembers_from` back, and moves it on only over times that are beyond its
  cutoff. A resume takes that time and the clock from the state that it decodes, and accepts another
  cutoff only if it's asked to.
- Decoding a state, and checking each tag in it, end and never panic, whatever its bytes.
- The command changes files only in the function that saves, and calls that only after the one that
  writes its output has returned without failing.

`receive`, `advance` and `finish` always end, and never panic unless memory runs out. A read is
refused only if it arrives before a time that the assembler was already given, which changes
nothing.

The claims about one call are in src/gantry/assembler.stet and saving.stet, and those about a whole
run in proved.stet. They mean what the definitions in books.stet, repeats.stet and trips.stet say,
so read those too. They take std's sort on trust, and that there's memory to work out any trip's id.

The proofs stop at these, which are only tested:
- **A notice's `at`,** and that notices come oldest first, against a slow model that tries every
  read that could still arrive. That model is written apart from the claims, and checks the six
  rules too. The order of notices that tie has a test of its own.
- **That a save keeps all that it didn't pick to forget, and that a resume accepts it and brings it
  all back.** So it's only tested that runs together give what one run does, and that no read is
  lost or charged twice across runs. The tests use the model's random reads, with a save at every
  tick and every read, and 20 days of files, byte for byte. They also check that a state's size
  levels off.
- **That a change of cutoff prints nothing, changes no trip and charges nothing twice.** That's
  tested with random changes against the model, which never forgets and is told `remembers_from`,
  and on the 20 days of files. States from before the option are tested by three samples.
- **Refusing a state** that's damaged or has other settings. Every one-bit change and every cut of a
  sample state is tried.
- **How an id is spelled.** It's proved to depend on the tag and the passages alone. The text that's
  hashed is tested against `sha256sum` and Python. That different trips have different ids is
  tested, and rests on 128 bits of SHA-256.
- **Telling a trip from an unmatched read,** which `Trip.is_unmatched` does.
- **The command:** reading CSV, refusing damaged names, feeding the library, writing JSON and its
  exit codes. It's tested by examples, by damaged files, and by files of up to 200,000 reads whose
  printed trips and ids a separate Python version checks. Its saves are tested with lost output, a
  failing disk, a kill or a power cut at each file operation, and two runs at once (rule 12). One of
  those is paused at each file operation, while each change to the disk fails in turn.
- **The two routines** (rule 11), which a test takes from this page. They're killed, and started a
  second time, before and after each program that they run. Power cuts aren't tried on them.
- **Speed with a large table.** Three kinds of traffic, of a million reads each, have to replay and
  resume in at most three times as long with every pair of 300 gantries as with only neighbors.

Checked at run time: that a name isn't empty, that the limit and the window aren't negative, and
that the cutoff isn't below the limit. Code that builds a `Read`, a `Link` or an `Assembler` that
breaks those panics, so test outside input first, as with `Name.of`.
