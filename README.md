# Gantry trip assembler

A toll gantry is a frame over a highway that records each passing vehicle's tag and the time. Its
reads reach the billing office late, repeated and out of order. This Stet library groups them into
trips that a vehicle could really have driven, and issues each trip once it's final. If a very late
read then changes a trip, the library issues an amendment that names what it replaces.

A small command replays a file of reads through the library, all at once or a day at a time.

## An example

Run this in the project's folder:

    stet build
    tmp/main example/roads.csv example/reads.csv --limit 10m

The first file is the operator's table, which says that each drive from A to B, B to C, C to D and
D to E takes one to five minutes. The second has the reads. A car drives from A to E, but its read
at C arrives three hours late, and a van is seen only once. `--limit 10m` says that reads normally
arrive within ten minutes. The command prints these lines:

```json
{"type":"trip","at":"2027-01-05T08:16:00.000Z","tag":"car","id":"dbeda3f87d897e887fc4968f52a82104","passages":[{"time":"2027-01-05T08:00:00.000Z","gantry":"A"},{"time":"2027-01-05T08:02:00.000Z","gantry":"B"}]}
{"type":"trip","at":"2027-01-05T08:18:00.000Z","tag":"car","id":"afe623da6c897be66d3467a7ab882850","passages":[{"time":"2027-01-05T08:06:00.000Z","gantry":"D"},{"time":"2027-01-05T08:08:00.000Z","gantry":"E"}]}
{"type":"unmatched","at":"2027-01-05T08:25:00.000Z","tag":"van","id":"f22ac745ff8c29282f167b00111c8bbc","passages":[{"time":"2027-01-05T08:10:00.000Z","gantry":"C"}]}
{"type":"amendment","at":"2027-01-05T11:00:00.000Z","tag":"car","replaces":["dbeda3f87d897e887fc4968f52a82104","afe623da6c897be66d3467a7ab882850"],"trips":[{"id":"adee2e3a0dc4ca0198b932e37a2bb22e","passages":[{"time":"2027-01-05T08:00:00.000Z","gantry":"A"},{"time":"2027-01-05T08:02:00.000Z","gantry":"B"},{"time":"2027-01-05T08:04:00.000Z","gantry":"C"},{"time":"2027-01-05T08:06:00.000Z","gantry":"D"},{"time":"2027-01-05T08:08:00.000Z","gantry":"E"}]}],"unmatched":[]}
```

The car is first billed for two trips, A-B and D-E, and the van's read is reported as unmatched.
When C arrives, an amendment replaces both of the car's trips with one.

## The command

The table is a CSV file with the columns `from,to,shortest,longest`, as in `A,B,90s,5m`. The reads
are a CSV file with the columns `tag,gantry,time,arrived`, or `-` for standard input. Times are in
RFC 3339, with a zone. Spaces around a name are trimmed. A row is refused if a name holds a control
character or an invisible one, or if any cell holds a line break (CR or LF), even in a heading, at
the edge of a name or in a column that's ignored.

The command replays the reads in order of `arrived`. Unless it saves, it then runs the clock on
until every trip is final.

| Option | What it does |
|-|-|
| `--limit 10m` | It says how late a read may arrive without amending a trip. It's required. |
| `--repeat-window 2s` | It says how soon a second read at a gantry is only a repeat. It's zero unless given. |
| `--cutoff 30d` | It says how late a read may be at all. There's none unless given, and it can't be below the limit. |
| `--save FILE` | It stops the clock at the last arrival, prints what's settled by then, and saves the rest as a *state*. The file has to be new, or the one that's resumed. |
| `--until TIME` | With `--save`, it stops the clock at that time instead. A row that arrives later is refused. |
| `--resume FILE` | It carries on from a state. The table, limit, window and cutoff are given again, and have to mean the same. No arrival or `--until` may be before the state's clock. |
| `--change-cutoff` | With `--resume`, it puts this run's `--cutoff` in place of the saved one. If `--cutoff` is left out, there's none from then on. |

Each line of output has a `type`, a `tag`, and `at`, which is the time when it was settled.
- A `trip` has an `id` and its `passages`.
- An `unmatched` has the same, for a lone read that joins nothing.
- An `amendment` has the ids that it `replaces`, and the `trips` and `unmatched` that take their
  place, if any.
- A `too_late` has the `gantry` and `time` of a read that came too late to count.

The command exits with 1 for a bad row or a damaged state. It exits with 2 for a bad option, a file
that can't be read or a state that has other settings. In those cases it prints no lines and changes
no file. It exits with 3 if output was lost or the save failed. **Billing applies a run's lines only
if it exits with 0.**

## The daily routine

An office runs the command once a day, and each run resumes the day before's state. Together the
runs print what one long run would. The routine needs `flock`, which is part of util-linux. It also
needs three folders, the table in roads.csv, and each day's reads in a file that's named for the day
when they arrived. To try it with the example's files, run this once in the project's folder:

    mkdir bills states reads
    cp example/roads.csv roads.csv
    cp example/reads.csv reads/2027-01-06.csv

This is the routine for 6 January. Change the dates in its first line each day.

```sh
yesterday=2027-01-05 day=2027-01-06 midnight=2027-01-07T00:00:00Z
(
  flock 9 || exit
  if [ -e bills/$day.jsonl ]; then sync bills && echo "$day is done"; exit; fi
  if [ -e bills/$yesterday.ready ]; then echo "run $yesterday again first" >&2; exit 2; fi
  rm -f states/$day.part
  tmp/main roads.csv reads/$day.csv --limit 10m --cutoff 30d \
      --resume states/$yesterday --save states/$day.part --until $midnight > bills/$day.part &&
    mv bills/$day.part bills/$day.ready && sync bills/$day.ready bills &&
    mv states/$day.part states/$day && sync states &&
    mv bills/$day.ready bills/$day.jsonl && sync bills
) 9< bills  # Billing applies only bills/$day.jsonl
```

- **On the first day,** which includes your trial, there's no state yet, so leave out
  `--resume states/$yesterday`.
- **To change the cutoff** to 45 days, write `--cutoff 45d --change-cutoff` in place of
  `--cutoff 30d` for one day. From then on, give `--cutoff 45d` alone, so that a slip in typing is
  still refused.

Billing applies a day's .jsonl file, and no other. From the moment that it exists, that bill is
whole, and the day's state goes with it. Yesterday's state can go once the routine exits with 0.

It's always safe to start the routine again:
- If the day has its bill, the routine says that it's done and exits with 0. So leave the bills in
  their folder.
- If the day has no bill, because its run failed or was killed, the routine prints the same lines
  afresh. Billing ignores what the failed run printed. The next day is refused until then.
- If the routine is already running, the second start waits for it. A kill leaves no lock to clear.

## How it decides

- **Repeats.** A *duplicate* has the same tag, gantry and time as another read. A read is a *repeat*
  if its tag has another at the same gantry that's earlier by no more than the window. A read and
  its repeats make one *passage*, which has the earliest one's time. Repeats aren't listed.
- **Trips.** A tag's passages are sorted by time, and then by gantry name. Neighbors join if the
  table has that link and the time between them is within its bounds. A passage that joins nothing
  is *unmatched*, and can be amended like a trip.
- **Finality.** A trip is issued once the limit has passed for the latest read that could alter it,
  or repeat one of its tag's passages up to its end.
- **Amendments.** A very late read can extend, split or merge trips, move a passage earlier, or make
  two passages one. An amendment issues only final trips, so it may have to wait. Until then the old
  trips stand.
- **The cutoff.** A read that arrives more than the cutoff after its time is *too late*. It's
  reported each time that it arrives, and changes no trip. A saved state forgets each trip that only
  such a read could still change.
- **Ids.** An id is a hash of the tag and the passages, so it doesn't depend on arrival. A replaced
  id comes back if a still later read restores that very trip, so apply the lines in order.

[NOTES.md](NOTES.md) has the finer rules.

## The library

The library uses no files and no clock, and takes names exactly as they're given. To use it in your
own project, run `stet add THIS_FOLDER toll/gantry`. [gantry.stet](gantry.stet) lists its types.

```stet
import toll/gantry { Assembler, Link, Read, Roads }

fn main() {
  links = [Link { from: "A", to: "B", shortest: 1m, longest: 5m }]
  var office = Assembler(Roads(links), lateness_limit: 10m, repeat_window: 2s)

  start = Moment.from_seconds(1_800_000_000)
  var notices = office.receive(Read { tag: "car", gantry: "B", time: start + 2m }, start + 3m)
  notices += office.receive(Read { tag: "car", gantry: "A", time: start }, start + 4m)
  notices += office.advance(start + 1h)  // Call this as time passes, and finish() at the end.

  for notice in notices {
    match notice.change {
      :final(trip) => if trip.is_unmatched() {
        Console.print("look into {trip.id}")
      } else {
        Console.print("bill {trip.tag} for {trip.id}")
      }
      :amendment(revision) => {
        for trip in revision.replaces { Console.print("withdraw {trip.id}") }
        for trip in revision.trips { Console.print("issue {trip.id}") }
      }
      :too_late(reading) => Console.print("{reading.tag} at {reading.gantry} came too late")
    }
  }
}
```

If you leave them out, `repeat_window` is zero and there's no `cutoff`.

To stop and carry on later, deal with the notices so far, and then store the bytes that
`office.save()` returns. `Assembler.resume(bytes, roads, lateness_limit, repeat_window, cutoff)`
gives the assembler back, or fails with `DamagedState` or `OtherSettings`. To change the cutoff,
pass the new one, or `none`, and `change_cutoff: true`. `office.remembers_from` says how far back
the state remembers.

## Limits

### Reads
- **Every tag is one vehicle.** Take out placeholders such as `UNKNOWN` beforehand, or different
  cars can join in one trip.
- **Names that only look alike are different names.** So `é` as one character or as two, or a Latin
  and a Cyrillic `A`, make two tags, and each is billed.
- **The office's clock is trusted.** One arrival or `--until` that's far ahead makes all that's open
  final. Reads with true times are then refused, until you go back to an earlier state or replay.
- **A read that's dated far ahead isn't printed** by the daily routine until that date.
- **A `too_late` line may be a read that's billed already,** or one that's billed later, if it's
  sent again under a longer cutoff. So charging those by hand can charge twice.
- **A tag that's stamped without a break holds up its later trips,** if there's a window.

### Forgetting
- **With no cutoff, every passage is remembered,** so memory and the state only grow. With one, it's
  the saved state that forgets, so a program that keeps running has to save and resume to free
  memory. A trip is kept whole for as long as it goes on, and a tag that's stamped without a break
  keeps all of its later trips too.
- **A longer cutoff doesn't bring back what's been forgotten.** Reads from a forgotten time stay too
  late, for any tag and even with no cutoff, since they could be charged twice. So when a gantry's
  line goes down, lengthen the cutoff before it has been down for as long as the old one.
- **A slip such as `45m` for `45d`, with `--change-cutoff`, forgets for good.** Only an earlier
  state undoes it.

### States
- **The table can't change across a resume,** even to add a gantry.
- **A table with an invisible character in a name is refused, even on a resume.** Taking it out
  makes another table, so the command can't carry on from a state that was saved with one. A state
  that has such a tag still resumes, and its trips are printed under that tag.
- **States from before `--change-cutoff` existed still resume,** but don't say what they forgot. So
  if one has a cutoff, every read from more than that long before its clock stays too late. A build
  from that time refuses a new state, as damaged.
- **A state's checksum catches damage, but not forgery.**
- **The command doesn't sync its output,** as it does the state. The routine does that.
- **The routine's lock may hold only within one machine** on a network disk, so keep to one.
- **`--resume state --save state` is less safe than the routine.** If such a run is killed just
  after it saves, its output is whole and won't be printed again. So keep a copy of the state, and
  put that back before you run the day again.

### Speed
The command takes 10 to 16 seconds and 750 MB for 3 million reads, and up to a quarter more with a
window. At 150,000 reads a day, with a cutoff of 2 days, a day's run takes about 1 second and the
state stays at 6 MB. With no cutoff, the state is 58 MB after 3 million reads, and a day's run takes
3 seconds and 700 MB. Some unusual inputs are slower:
- A table of every pair of 300 gantries makes a large replay or resume take up to about twice as
  long as one of only neighbors. Loading it adds a tenth of a second to any run.
- A late read costs time in proportion to its own tag's later reads. So 200,000 reads of one tag,
  backwards, take 40 seconds.
- A late read also costs the length of any issued trip that it lands in or next to, and an amendment
  repeats its trips whole. So one trip of 4,000 reads that are all very late prints 400 MB.
- A repeat costs time in proportion to its tag's passages since the one that it repeats. So a tag
  that's stamped 200,000 times at one gantry, while it makes 20,000 passages elsewhere, takes about
  10 seconds, or minutes if the limit is zero.
- An amendment that's waiting because of a repeat slows a resume by its length times its tag's other
  trips. So 200,000 passages and 20,000 trips take 24 seconds.

## What's proved

These are rules 1 to 7 of [NOTES.md](NOTES.md). They're proved of the library **within one run,**
which starts with a new assembler, for every table, limit, window, cutoff and series of calls. Rules
1 to 6 leave out reads that are too late. A trip here may be an unmatched read, and it *stands* from
when it's issued until an amendment names it. "In the end" means after `finish`.

1. **Only real drives are billed.** Every trip is made of reads that were received for its tag, and
   each step is a drive that the table allows. No such drive is ruled out, and a table is
   refused exactly if it has a bad row.
2. **Nobody is charged twice.** A duplicate only moves the clock. No read is ever in two standing
   trips, and a passage is issued only in place of every standing trip that lists it or a repeat of
   it. In the end, no two listed reads of one tag at one gantry are within the window of each other.
3. **No read is lost.** In the end, every read is in a standing trip, or repeats a passage that is.
   After an amendment, that's true of each read of the trips that it replaced.
4. **The order of arrival doesn't matter.** In the end, the standing trips and ids are those that
   the same reads give with their repeats left out and no window, however they arrived. If every
   read is within the limit, there's no amendment on the way.
5. **Trips are final on time.** Before `finish`, a trip is issued only when the limit has passed for
   its last passage, and no reads within the limit could alter it, alone or together, or repeat one
   of its tag's passages up to its end. It's issued then, unless it's part of an amendment that's
   waiting for a later trip.
6. **Amendments are exact.** An amendment names only standing trips that the reads have made wrong,
   and names every standing trip that shares a read with a new one. Only a read of its own tag, from
   beyond the limit, can make a final trip wrong. A trip that was due when that read arrived is
   issued first, even if you hadn't called `advance`.
7. **A read is too late exactly if it's beyond the cutoff.** It's reported each time, last among
   that call's notices, and otherwise only moves the clock. No read within the limit is too late.

It's also proved that `receive`, `advance` and `finish` always end, and never panic unless memory
runs out. A read is refused only if it arrives before a time that the assembler was already given,
and that changes nothing.

Of saving, resuming and changing the cutoff (rules 8 to 10), just these parts are proved:
- A resumed assembler keeps the rules for each call, judged by the passages and trips that it starts
  with. It also reports a read from before `remembers_from` as too late, which never catches a read
  within the limit.
- A save picks only whole, issued trips to forget, and none if there's no cutoff. No read could
  alter or repeat them if it's within the cutoff, or from the new `remembers_from` on.
- A save never moves `remembers_from` back, and moves it on only over times that are beyond its
  cutoff. A resume takes that time and the clock from the state, and accepts another cutoff only if
  it's asked to.
- Decoding a state, and checking each tag in it, end and never panic, whatever its bytes.
- The command changes files only in the function that saves, and calls that only after the one that
  writes its output has succeeded.

The claims are in assembler.stet, saving.stet and proved.stet, in src/gantry/. They mean what the
definitions in terms.stet, books.stet, repeats.stet and trips.stet say, so read those too. They take
std's sort on trust, and that there's memory to work out any trip's id.

A few things are checked at run time instead: that a name isn't empty, that the limit and the window
aren't negative, and that the cutoff isn't below the limit. The library panics if you break those,
so test outside input first, as with `Name.of`.

## What's only tested
`stet test --scripts` runs the tests of these:
- **When each notice is settled, and their order.** A slow model, which is written apart from the
  claims, checks every notice by trying each read that could still arrive.
- **That a resume brings back all that a save should keep.** So it's only tested that several runs
  print what one would, and that no read is lost or charged twice across them. The tests use the
  model's random reads and 20 days of files, and also check that a state's size levels off.
- **That changing the cutoff prints nothing, changes no trip and charges nothing twice.** The model
  is told `remembers_from` for that. Three samples stand for states from before `--change-cutoff`.
- **Refusing a state** that's damaged or has other settings.
- **How an id is spelled.** It's proved to depend on the tag and the passages alone, but that
  different trips have different ids rests on 128 bits of SHA-256.
- **Telling a trip from an unmatched read,** which `Trip.is_unmatched` does.
- **The command's reading, printing and exit codes.** The tests include damaged files, and files of
  up to 200,000 reads whose trips a separate Python version checks.
- **The command's saves** (rules 9 and 12). They meet lost output, a failing disk, a kill or a power
  cut at each file operation, and a second run at the same time.
- **The example and the routine** (rule 11), which a test takes from this page. The routine is
  killed at every step on the first day, on an ordinary day and with a new cutoff. The last two also
  meet a second start at every step. Power cuts aren't tried on it.
- **Speed with every pair of 300 gantries.** A million reads may take at most three times as long as
  with only neighbors.
