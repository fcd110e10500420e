# Reviews

## 2027-01-06, at 9b0cf81, a second look

Three bugs were found. Two lose data in README.md's daily routine, which the review below didn't run
as a script, and one is slowness. No wrong answer was found in the library or the command. The code
hasn't changed since the review below, so its bug is still open.

Bugs 1 and 2 each start from this, in a new folder that has README.md and tmp/main. The day has
75,000 trips to bill, and 75,000 more that are still open at midnight.

```sh
mkdir states bills reads
sed -n '/^yesterday=2027-01-05/,/jsonl$/p' README.md > routine.sh
printf 'from,to,shortest,longest\nA,B,1m,5m\n' > roads.csv
echo tag,gantry,time,arrived | tee none.csv > reads/2027-01-06.csv
for hour in 08 23; do
  seq 75000 | sed "s/.*/car&,A,2027-01-06T$hour:55:00Z,2027-01-06T$hour:58:00Z/; p; s/,A,/,B,/; s/:55:/:57:/"
done >> reads/2027-01-06.csv
tmp/main roads.csv none.csv --limit 10m --cutoff 30d --save states/2027-01-05 --until 2027-01-06T00:00:00Z
```

### Bug 1: running a finished day's routine again deletes the office's only state
**Input.** The day is run, and yesterday's state is let go, as README.md allows "once today's bill
is safe". Then the routine is run once more, as when someone forgets to change its dates.

```sh
sh routine.sh && rm states/2027-01-05
sh routine.sh; echo "exit $?"; ls states
```

**The right answer.** The second run is refused, or does nothing, and states/2027-01-06 stays.
README.md says that a run that exits with 2 changes no file, and rule 3 that no read is lost.

**What it did.** It exited with 2, saying only that yesterday's state is missing, and left states/
empty. The 75,000 open trips are gone, with all that's known of what was billed. The next day exits
with 2, and this day can't be run again. Only a backup or a replay of old reads brings it back.

### Bug 2: a second start of the routine spoils the bill of a run that exits with 0
**Input.** The routine is started again while it's printing, and the second one is then stopped, as
by someone who sees the mistake. The disk is sound.

```sh
sh routine.sh & first=$!
until [ -s bills/2027-01-06.part ]; do :; done
timeout 0.1 sh routine.sh
wait $first; echo "exit $?"; grep -ac '"trip"' bills/2027-01-06.jsonl
```

**The right answer.** The bill has 75,000 trips, or else the day has no .jsonl file. README.md tells
billing to apply any day that has one, and rule 9 says that a state is never ahead of the output.

**What it did.** In 10 tries of 10, the first run exited with 0 and saved, and its .jsonl had only
64,968 to 68,312 trips, after a block of NUL bytes. A later second start left 26,360. The next day
ran without a warning, and didn't print the missing trips. If the second run is left to finish, it
exits with 3 and the file ends up whole. But until then the .jsonl can be partial, or have no lines.

### Bug 3: a table with many links from each gantry takes minutes
**Input.** A road of 300 gantries, whose operator lists every pair so that a missed read doesn't cut
a trip. There are 3 million reads over 20 days, all on time, in trips of five.

```sh
awk 'BEGIN { print "from,to,shortest,longest"; for (a = 0; a < 300; a++) for (b = 0; b < 300; b++)
  if (a != b) { d = a < b ? b - a : a - b; print "G" a ",G" b "," d "m," 5 * d "m" } }' > all.csv
grep -e ^from -e ',1m,5m$' all.csv > neighbors.csv
awk 'BEGIN { print "tag,gantry,time,arrived"; for (c = 0; c < 600000; c++) for (k = 0; k < 5; k++) {
  t = sprintf("2027-01-%02dT%02d:0%d:00Z", 1 + c / 30000, c % 24, 2 * k)
  print "car" c % 30000 ",G" c % 295 + k "," t "," t } }' > big.csv
time tmp/main all.csv big.csv --limit 10m > /dev/null
```

**The right answer.** README.md gives 10 to 16 seconds for 3 million reads, and its limits don't
mention the table. With neighbors.csv, the same 600,000 trips and ids take 14 s.

**What it did.** It took 160 s. With those reads saved under a cutoff of 30d, a day with no reads at
all takes 37 s, against 1.4 s.

### For the owner to decide
README.md or NOTES.md names each of these, and the review below doesn't list them. Each was tried.
1. **The table can never change.** With one link added for a new gantry, a resume exits with 2. The
   office has to replay its history, or start a new state that doesn't know what was billed.
2. **A gantry whose clock is far ahead hides its reads from the daily routine.** With A 08:00, C
   08:04, and B's 08:02 dated 2072, A and C are printed as unmatched. B still wasn't printed or
   reported by a save a year later, with a cutoff of 2d.
3. **Some invisible characters still make a second tag.** A drive that's sent again with U+00AD,
   U+202C or U+2069 after its tag is billed twice, under tags that look the same.

### What else was tried
- 5,000 random worlds through the command, with awkward names, quoted cells, CRLF and columns in
  another order. The clock was stopped at sampled notices' `at`, and a microsecond later. Each came
  on time, the resumed rest matched one run, and all ids matched a hash worked out apart.
- From another project: README.md's sample, and a save and resume after every read, with the
  earliest and latest times and the longest durations that there are. It matched one run.
- 48 spellings of a duration and 35 of a time, with leap seconds and the years 0 and 9999. Each was
  read sensibly or refused.
- 240 runs that got a signal at a random moment, output that's full, read-only or stalled for 35 s,
  and input that stalls. No exit 0 came with short output, and no state was ahead of the output.
- A state of 2.3 GB saved and resumed. A car parked under a gantry for a week took half a second.

## 2027-01-06, at 15aa8e9, after `--change-cutoff`

One bug was found, in the command's save. None was found in the library.

### Bug: a run whose save fails can undo another run's save
This is rare. It takes two runs of the same day at once, with one `--save` file, and a disk fault in
just one of them. But reads are then lost without warning.

**Input.** Here strace gives the first run a full disk for one write, and then pauses it for a
second. The other run is an ordinary one.

```sh
printf 'from,to,shortest,longest\nA,B,1m,5m\n' > roads.csv
printf 'tag,gantry,time,arrived\n' | tee none.csv > day.csv
printf 'car,%s,2027-01-05T08:0%s:00Z,2027-01-05T08:03:00Z\n' A 0 B 2 >> day.csv
tmp/main roads.csv none.csv --limit 10m --save state --until 2027-01-05T00:00:00Z
day='tmp/main roads.csv day.csv --limit 10m --resume state --save state --until 2027-01-05T08:05:00Z'
strace -o /dev/null -e inject=pwrite64:error=ENOSPC:when=1 -e inject=fstatfs:delay_enter=1s:when=2 $day &
sleep 0.5; $day; echo "exit $?"; wait
tmp/main roads.csv none.csv --limit 10m --resume state
```

**The right answer.** The ordinary run exits with 0, so its state stays, and the last command prints
the trip A-B, as it does without the strace line. NOTES.md says that no read is lost (rule 3), and
that of two runs that save to one file, the later to finish "saves nothing".

**What it did.** The ordinary run exited with 0, the other with 3, and `state` was the old state
again. The last command printed nothing and exited with 0, so the trip was never billed.
- With `--until` at 09:00, the ordinary run bills A-B. If both reads are sent again at 09:01, the
  next run bills A-B a second time, against rule 2.
- With `--save next`, as in README.md's routine, the ordinary run exits with 0 and `next` is gone.
  That at least stops the next day's run.
- It needs neither strace nor a pause. With two runs started together, one of them under a limit on
  file size that its new state exceeds (and SIGXFSZ ignored), it happened in 15 of 5,000 pairs.

### For the owner to decide
README.md or NOTES.md names each of these gaps. Each was tried, and could hurt an office.
1. **A longer cutoff can come too late for an outage,** which is the open question in NOTES.md. With
   a cutoff of 2d, save `car`'s A-B of 5 January, 08:00, until 8 January. Change the cutoff to 10d,
   or to none. On 12 January, `van`'s A 07:00 and B 07:02 of 5 January are both reported as too
   late, though the ticket lets them in and `van` was never seen. A drive at 08:06, 08:08 and 08:10
   is billed without its first gantry. The report looks like any other `too_late`, and the command
   never says how far back a state remembers. A state from the old build does this even if it has
   never held a read.
2. **A slip in the run that changes the cutoff is for good.** `--cutoff 45m` for `45d` exits with 0
   and forgets at once. Changing to 45d next doesn't help. Only an earlier state does, and the
   routine lets yesterday's go as soon as today's bill is safe.
3. **A `too_late` line may be a read that's billed.** A duplicate of a billed read is reported like
   a new one. And a read that was reported under 1h amends its trip if it's sent again under 3h. So
   an office that charges these reports by hand can charge twice.
4. **One wrong time of arrival stops the next day.** Without `--until`, a row that arrives in 2072
   is saved as the clock, with exit 0, and true rows are then refused. `--until` guards against it.
5. **The old build calls a new state damaged,** even if the cutoff was never changed.

### What else was tried
- 22,000 random worlds through the built command, with many ties, loops, duplicates, repeats and
  microsecond edges, cut into runs with random changes of cutoff. The runs matched one run of the
  reads taken in, and the final books matched a grouping written apart. A quarter of the worlds
  mostly began with the build from before the ticket, and matched it if the cutoff never changed.
- Misspelled, empty and huge options; odd times and zones; CR line ends; output fed back as input.
- A state that's cut short, a folder, a pipe, a hard link or a dangling link; closed output; and
  2,000 races of four runs on a sound disk, in each of which just one run billed.
- The backlog of a week's outage, 140,000 reads on top of 980,000, took 2.5 s. 500,000 tied tags and
  one trip of 200,000 reads each saved or resumed in 2 s or less. Moving each of one tag's 200,000
  passages by a very late read was stopped after 90 s. README.md names that cost, and no real tag
  has so many.
