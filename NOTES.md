# Notes

## Open questions
- **Can billing take an amendment that issues nothing?** A very late read can show that an unmatched
  read, or a whole trip, only repeats passages of trips that are still right. The amendment then
  names what it withdraws, and has no new trip. The alternative is to replace a right trip with
  itself.
- **Should a column that the command ignores be checked too?** Two stray quotes in such a column make
  one cell of the rows between, and those reads are lost without a word. It's accepted, since it
  can't be told from a note that has several lines.

## Rules that must always hold
These hold with any repeat window. A repeat counts as part of its passage.
1. Nobody is billed for a drive that they couldn't have made.
2. Nobody is charged twice: a duplicate changes nothing, a repeat adds no charge, and no read is in
   two standing trips.
3. No read is lost: each ends up in a trip, or is reported as unmatched.
4. In any order of arrival, the final trips and identifiers are those that the same reads give with
   their repeats left out and no window.
5. A trip is final as soon as no reads within the lateness limit could alter it, alone or together,
   or repeat one of its passages or its tag's earlier ones, and no sooner. So reads that are all
   within the limit never cause an amendment.
6. A final trip changes only by an amendment that names all that it replaces.

## Other rules
These are decided:
- A single passage is unmatched, and billing decides whether to charge it.
- A read that doesn't fit cuts a trip. A trip never steps over it.
- Very late reads are settled one by one, even if they arrive together.
- A read may be any amount late, so all are remembered.
- Every tag is one vehicle. The office takes out placeholders such as `UNKNOWN` beforehand.
- The office's clock is trusted.

These are the finer points:
- A read that arrives exactly the limit after its time is within the limit.
- A read that arrives before its own time, from a gantry whose clock is ahead, is accepted.
- A link allows one direction, and both its bounds are inclusive. It may lead back to its own gantry.
- Two reads at the same instant never join, even if the link's shortest time is zero.
- A table is refused for a negative time, a shortest time above the longest, or two rows for one
  link with different times.
- A gantry that isn't in the table has no links, so its read is unmatched, and cuts a trip that it
  falls inside.
- An unmatched read waits at least until the limit has passed for its own time, plus the window.
- A very late passage that changes nothing final is issued as an ordinary trip or unmatched read.
- If another late read undoes a change while its amendment is waiting, there's no amendment.
- If a trip lists a read that turns out to be a repeat, its amendment also issues all that isn't yet
  issued back to the passage that was repeated. Trips in between that are still right stay standing.
- Trips that the clock makes final at the same instant come in order of tag, and then of their last
  read.
- The library refuses a read that arrives before a time that it has already been given.
- Tags and gantry names can't be empty, and their case matters. The command trims spaces around them,
  no-break and other Unicode spaces included. The library takes them exactly as they're given.
- Times are kept to the microsecond, and finer digits are dropped.
