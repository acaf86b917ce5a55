# Notes

## Open questions
SPEC.md is a short brief. These are the choices that most change a result.

1. **When does a placement use its copies?** The brief divides placements by date, but doesn't say
   how their copies divide. They're spread evenly over the days, rounding toward the start. If the
   owner's licensors count a whole print run against every license that it touches, this counts too few.
2. **Who gets a print run that's too small for everyone?** The placement that's earlier in the file,
   provided that it can be cleared in full. That doesn't always clear the most placements.
3. **May two licenses share one use's copies?** Yes, if each of them alone permits its picture,
   country, medium and days. Adding up two print runs isn't taken to be mixing terms.
4. **Does a picture that's in a layout twice use two copies?** No. A copy is a copy of the ad.

## Rules that must always hold
1. No license covers more copies than it allows.
2. A placement is cleared only when every picture in it is covered, however deep in its layouts, on
   every day and for every copy.
3. Terms from two licenses are never mixed to cover a use that neither permits alone.
4. Dividing a placement loses no day and no copy, and counts none twice.
5. A placement isn't refused if the licenses could cover it along with the cleared placements above
   it, and no more copies are called uncovered than have to be.
6. If we get every extension that's listed, every placement is cleared.
7. We could give up all the licenses that are called never needed, together, and lose no coverage.
