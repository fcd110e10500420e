# Notes

## Rules that must always hold
These hold with any repeat window, and across runs that resume one another, even if they change the
cutoff. A repeat counts as part of its passage. A read that's too late is only reported, and counts
for nothing in rules 1, 2 and 4 to 6.
1. Nobody is billed for a drive that they couldn't have made.
2. Nobody is charged twice: a duplicate changes nothing, a repeat adds no charge, and no read is in
   two standing trips.
3. No read is lost: each ends up in a trip, or is reported as unmatched or as too late.
4. In any order of arrival, the final trips and identifiers are those that the same reads give with
   their repeats left out and no window.
5. A trip is final as soon as no reads within the lateness limit could alter it, alone or together,
   or repeat one of its passages or its tag's earlier ones, and no sooner. So reads that are all
   within the limit never cause an amendment.
6. A final trip changes only by an amendment that names all that it replaces.
7. A read is too late if it arrives more than its run's cutoff after its time, or if a read of that
   time or later could alter or repeat a forgotten trip of any tag. That's the only way in which
   forgetting changes an answer. It never catches a read within the limit, and catches one within
   the cutoff only once the cutoff has been lengthened or dropped. A read that's too late moves the
   clock and is reported, every time, after all that's settled by then. It changes nothing else.
8. However the reads are cut into runs, in order of arrival, the runs together print exactly what
   one run prints. It matters when the cutoff changes, but not where else the runs are cut.
9. A run that's refused, fails or is killed never leaves a damaged state, or one that's ahead of
   what was printed.
10. Changing the cutoff, by itself, prints nothing and changes no trip.
11. However README.md's routine is repeated, overlapped or killed, a day's bill is whole or absent,
    and the office has the state that it needs to carry on.
12. Of two runs that save to one file at once, at most one exits with 0, and its state stays. A run
    exits with 3, and saves nothing, if another has replaced its `--save` file since it began, even
    with the same bytes, or is still saving the state that it resumed from there.

## Other rules
These are the ones that neither SPEC.md nor README.md gives.

### The files
- In either file, a name is refused if, once it's trimmed, it holds a control character, U+2028,
  U+2029 or any of Unicode's default-ignorable code points: U+00AD, 034F, 061C, 115F–1160,
  17B4–17B5, 180B–180F, 200B–200F, 202A–202E, 2060–206F, 3164, FE00–FE0F, FEFF, FFA0, FFF0–FFF8,
  1BCA0–1BCA3, 1D173–1D17A and E0000–E0FFF.
- A file may begin with a byte-order mark.

### The table
- A link allows one direction, and both its bounds are inclusive. It may end where it starts.
- A table is refused for a negative time, a shortest time above the longest, or two rows for one
  link with different times.
- Two tables mean the same if they have the same links with the same times, in any order, and
  however often a row is repeated.

### Reads
- The case of a name matters. The spaces that the command trims include no-break and other Unicode
  spaces.
- Times are kept to the microsecond, and finer digits are dropped.
- A read that arrives exactly the limit after its time is within the limit.
- A read that arrives before its own time, from a gantry whose clock is ahead, is accepted.
- The read that a repeat follows may arrive after it, and may be a repeat too. So a car that waits
  under a gantry makes one passage.
- Nothing is a repeat of a read that was too late. If that's sent again, it's judged afresh.

### Trips
- Two reads at the same instant never join, even if the link's shortest time is zero.
- A read that doesn't fit cuts a trip, which never steps over it. That includes a read from a gantry
  that isn't in the table, which has no links and so is unmatched.
- Billing decides whether to charge an unmatched read.
- An unmatched read waits at least until the limit has passed for its own time, plus the window.
- Trips that the clock makes final at the same instant come in order of tag, and then of their last
  read.

### Amendments
- Very late reads are settled one by one, even if they arrive together.
- A very late passage that changes nothing final is issued as an ordinary trip or unmatched read.
- A very late read that leaves the passages as they were gives no notice.
- A read within the cutoff can amend a trip that's older than the cutoff, as by extending it.
- An amendment issues no trip if all that it replaces only repeats trips that are still right.
- If another late read undoes a change while its amendment is waiting, there's no amendment.
- If a trip lists a read that turns out to be a repeat, its amendment also issues all that isn't yet
  issued back to the passage that was repeated. Trips in between that are still right stay standing.

### Saving
- A run may resume with a read that arrives exactly at the saved clock, or with `--until` that time.
- A run without `--save` leaves the resumed file alone, so its `--change-cutoff` is for it alone.
- A new cutoff takes effect at the resumed clock, and earlier runs' reads aren't judged again. If
  it's shorter, or the first, that very save forgets by it.
- A new state file can be read only by its owner. One that's replaced keeps its permissions.
- If a save is in place but can't be synced, the command takes it back and exits with 3. If the disk
  won't allow even that, it warns and exits with 0. A power cut could then bring back the old state.
- With `--save`, a reader that closes the output is exit 3. Without it, that's 141.
