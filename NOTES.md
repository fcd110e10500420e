# Notes

## Open questions
- **Can a gantry record one passage twice, with different times?** SPEC.md speaks only of reads that
  arrive repeatedly, so a duplicate is a read with the same tag, gantry and time. Two reads a moment
  apart count as two passages, and the second starts a new trip. If gantries do that, the operator
  has to say how close is too close.
- **Is a single read chargeable?** It shows no drive, so it's reported as unmatched, and billing
  decides.
- **Should a trip step over a read that doesn't fit?** It doesn't: if the tag was seen elsewhere
  between two reads, the vehicle can't be shown to have driven from one to the other. So a misread
  or a cloned tag cuts a trip in two.
- **How late can a read be?** SPEC.md gives no end, so every read is remembered.

## Rules that must always hold
1. Nobody is billed for a drive that they couldn't have made.
2. Nobody is charged twice: a duplicate changes nothing, and no read is in two standing trips.
3. No read is lost: each ends up in a trip, or is reported as unmatched.
4. The same reads give the same final trips and identifiers, in any order of arrival.
5. A trip is final as soon as no read within the lateness limit could alter it, and no sooner.
6. A final trip changes only by an amendment that names all that it replaces.
