# Notes

## Open questions
- **Is a single read chargeable?** It shows no drive, so it's reported as unmatched, and billing
  decides.
- **Should a trip step over a read that doesn't fit?** It doesn't: if the tag was seen elsewhere
  between two reads, the vehicle can't be shown to have driven from one to the other. So a misread
  or a cloned tag cuts a trip in two.
- **How late can a read be?** SPEC.md gives no end, so every read is remembered.
- **Do gantries send a placeholder, such as `UNKNOWN`, for a tag that they couldn't read?** It's
  taken for one vehicle, so different cars can join in a trip. It's also how one tag could get
  enough reads to be slow: a million, a tenth of them three days late, take 35 seconds. Such reads
  could be refused or set aside, given the placeholder's name.
- **Should very late reads that arrive together share one amendment?** Each is settled as it comes,
  so a backlog of one trip's 10 reads gives an unmatched read and 9 amendments. A call that took a
  batch could issue just the outcome.
- **Can the office's clock jump?** One time of arrival that's far ahead makes all that's open final,
  and the library then refuses reads with true times until it's rebuilt by a replay. The alternative
  is a limit on how far the clock may move at once.

## Rules that must always hold
1. Nobody is billed for a drive that they couldn't have made.
These hold with any repeat window. A repeat counts as part of its passage.
1. Nobody is billed for a drive that they couldn't have made.
2. Nobody is charged twice: a duplicate changes nothing, a repeat adds no charge, and no read is in
   two standing trips.
3. No read is lost: each ends up in a trip, or is reported as unmatched.
4. In any order of arrival, the final trips and identifiers are those that the same reads give with
   their repeats left out and no window.
5. A trip is final as soon as no reads within the lateness limit could alter it, alone or together,
   or repeat one of its passages or its tag's earlier ones, and no sooner. So reads that are all
   within the limit never cause an amendment.
6. A final trip changes only by an amendment that names all that it replaces.

## Other rules
- A read that arrives exactly the limit after its time is within the limit.
- A read that arrives before its own time, from a gantry whose clock is ahead, is accepted.
- A link allows one direction, and both its bounds are inclusive. It may lead back to its own gantry.
- Two reads at the same instant never join, even if the link's shortest time is zero.
- A table is refused for a negative time, a shortest time above the longest, or two rows for one
  link with different times.
- A gantry that isn't in the table has no links, so its read is unmatched, and cuts a trip that it
  falls inside.
- An unmatched read waits at least until the limit has passed for its own time.
- A very late read that changes nothing final is issued as an ordinary trip or unmatched read.
- If another late read undoes a change while its amendment is waiting, there's no amendment.
- Trips that the clock makes final at the same instant come in order of tag, and then of their last
  read.
- The library refuses a read that arrives before a time that it has already been given.
- Tags and gantry names can't be empty, and their case matters. The command trims spaces around them,
  no-break and other Unicode spaces included. The library takes them exactly as they're given.
- Times are kept to the microsecond, and finer digits are dropped.
