# Reviews

## 2027-01-06, at 15aa8e9, after `--change-cutoff`

One bug was found, in the command's save. None was found in the library.

### Bug: a run whose save fails can undo another run's save
This is rare. It takes two runs of the same day at once, with one `--save` file, and a disk fault in
just one of them. But reads are then lost without warning.

**Input.** Here strace gives the first run a full disk for one write, and then pauses it for a
second. The other run is an ordinary one.

```sh
printf 'from,to,shortest,longest\nA,B,1m,5m\n' > roads.csv
printf 'tag,gantry,time,arrived\n' | tee none.csv > day.csv
printf 'car,%s,2027-01-05T08:0%s:00Z,2027-01-05T08:03:00Z\n' A 0 B 2 >> day.csv
tmp/main roads.csv none.csv --limit 10m --save state --until 2027-01-05T00:00:00Z
day='tmp/main roads.csv day.csv --limit 10m --resume state --save state --until 2027-01-05T08:05:00Z'
strace -o /dev/null -e inject=pwrite64:error=ENOSPC:when=1 -e inject=fstatfs:delay_enter=1s:when=2 $day &
sleep 0.5; $day; echo "exit $?"; wait
tmp/main roads.csv none.csv --limit 10m --resume state
```

**The right answer.** The ordinary run exits with 0, so its state stays, and the last command prints
the trip A-B, as it does without the strace line. NOTES.md says that no read is lost (rule 3), and
that of two runs that save to one file, the later to finish "saves nothing".

**What it did.** The ordinary run exited with 0, the other with 3, and `state` was the old state
again. The last command printed nothing and exited with 0, so the trip was never billed.
- With `--until` at 09:00, the ordinary run bills A-B. If both reads are sent again at 09:01, the
  next run bills A-B a second time, against rule 2.
- With `--save next`, as in README.md's routine, the ordinary run exits with 0 and `next` is gone.
  That at least stops the next day's run.
- It needs neither strace nor a pause. With two runs started together, one of them under a limit on
  file size that its new state exceeds (and SIGXFSZ ignored), it happened in 15 of 5,000 pairs.

### For the owner to decide
README.md or NOTES.md names each of these gaps. Each was tried, and could hurt an office.
1. **A longer cutoff can come too late for an outage,** which is the open question in NOTES.md. With
   a cutoff of 2d, save `car`'s A-B of 5 January, 08:00, until 8 January. Change the cutoff to 10d,
   or to none. On 12 January, `van`'s A 07:00 and B 07:02 of 5 January are both reported as too
   late, though the ticket lets them in and `van` was never seen. A drive at 08:06, 08:08 and 08:10
   is billed without its first gantry. The report looks like any other `too_late`, and the command
   never says how far back a state remembers. A state from the old build does this even if it has
   never held a read.
2. **A slip in the run that changes the cutoff is for good.** `--cutoff 45m` for `45d` exits with 0
   and forgets at once. Changing to 45d next doesn't help. Only an earlier state does, and the
   routine lets yesterday's go as soon as today's bill is safe.
3. **A `too_late` line may be a read that's billed.** A duplicate of a billed read is reported like
   a new one. And a read that was reported under 1h amends its trip if it's sent again under 3h. So
   an office that charges these reports by hand can charge twice.
4. **One wrong time of arrival stops the next day.** Without `--until`, a row that arrives in 2072
   is saved as the clock, with exit 0, and true rows are then refused. `--until` guards against it.
5. **The old build calls a new state damaged,** even if the cutoff was never changed.

### What else was tried
- 22,000 random worlds through the built command, with many ties, loops, duplicates, repeats and
  microsecond edges, cut into runs with random changes of cutoff. The runs matched one run of the
  reads taken in, and the final books matched a grouping written apart. A quarter of the worlds
  mostly began with the build from before the ticket, and matched it if the cutoff never changed.
- Misspelled, empty and huge options; odd times and zones; CR line ends; output fed back as input.
- A state that's cut short, a folder, a pipe, a hard link or a dangling link; closed output; and
  2,000 races of four runs on a sound disk, in each of which just one run billed.
- The backlog of a week's outage, 140,000 reads on top of 980,000, took 2.5 s. 500,000 tied tags and
  one trip of 200,000 reads each saved or resumed in 2 s or less. Moving each of one tag's 200,000
  passages by a very late read was stopped after 90 s. README.md names that cost, and no real tag
  has so many.
