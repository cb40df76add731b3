# Notes

## Open questions
- **Should a very long gap be spread?** SPEC.md spreads each milking back to the previous complete
  one, with no limit. After a dry period, that makes weeks of tiny yields, which start with a drop.
  That's what happens by default. `--max-gap` sets a limit, and it has no default because a limit
  also hides a sick cow who stays away for longer. The barn should choose one.
- **Do the log's columns and the old module's thresholds match the barn's?** SPEC.md gives neither,
  so both were chosen here.

## Rules that always hold
1. Every gram collected belongs to exactly one day or to a reported unassigned remainder.
2. An interrupted milking never starts a new production interval. Its milk counts with the cow's
   next complete milking.
3. A day that isn't fully covered by recorded intervals is never reported as a drop. Every day that
   is fully covered is given to the old function.
4. A milking's milk goes to the days that produced it, in proportion to their share of its hours.
5. Both sets of totals are judged by the same old function, and every warning that it gives for one
   set and not for the other is listed.
6. A cow's totals come from her own visits, all of them. That goes for the midnight totals too.

## Other rules
- A day is fully covered if intervals span it from midnight to midnight. It may be 23 or 25 hours
  long. Its total isn't scaled to 24, which the old totals aren't either.
- A partly covered day keeps its milk in `totals`, but isn't part of any usual yield for the spread
  totals. A midnight warning on such a day is listed as vanished, and marked "not covered".
- The old function only judges a day if three of the seven dates before it have a total. So a warning
  can also vanish because too few earlier days are fully covered, as on a cow's fourth day in the log.
- The midnight totals count interrupted attempts too, and have no total for a date with no visit.
- The summary of flagged cows leaves out warnings on days that aren't fully covered.
- An interval's running total is rounded down at each midnight, so an odd gram goes to a later day.
- An interval of exactly `--max-gap` is still spread.
- `totals` has no row for an empty remainder, or for a day that no interval reaches.
- One bad row refuses the whole log, and so do two visits by one cow that end at the same instant.
- Grams are whole numbers from 0 to 4,294,967,295, and times are in the years 2 to 9998.
- Other columns are ignored, and plain spaces and tabs around a cell are dropped.
- Around a cow's name, no-break, zero-width and other spaces are dropped too. Names are otherwise
  compared exactly, and sorted as text.
- A row is bad if the cow's name has a control character, a line break or a mark that sets the
  direction of text.
- In `totals`, a name that a spreadsheet would run as a formula gets a `'` before it.
