# Notes

## Open questions
- **Should a very long gap be spread?** SPEC.md spreads each milking back to the previous complete
  one, with no limit. After a dry period, that makes weeks of tiny yields, which start with a drop.
  That's what happens by default. `--max-gap` sets a limit, and it has no default because a limit
  also hides a sick cow who stays away for longer. The barn should choose one. With none, a mistyped
  year is spread too: 9027 for 2027 makes 2.6 million days for that cow, and takes about 800 MB.
- **Do the log's columns and the old module's thresholds match the barn's?** SPEC.md gives neither,
  so both were chosen here.
- **Should a warning count as vanished if the spread totals couldn't judge its day?** A cow's first
  day in the log is seldom fully covered. So if her yield halves on her fourth day, that real warning
  vanishes, and looks just like a false alarm. Marking it "not judged" would need the old function to
  say which days it skips.
- **Should a 23-hour day be scaled to 24 hours before it's judged?** It isn't, so a cow who is only
  17% down is flagged on the day that the clocks go forward.
- **Can a cell in the robot's log span lines?** CSV allows it, so an ignored column may. But then a
  stray `"` in that column on two rows makes one cell of the visits between them, whose milk is lost.
  If the robot never writes such a cell, it should be refused.
- **Are `Bella` and `bella` one cow?** They're two here, and so are the two ways to encode `Zoë`. Each
  then lacks the other's milk. Merging them would be wrong if case tells two tags apart.

## Rules that always hold
1. Every gram collected belongs to exactly one day or to a reported unassigned remainder.
2. An interrupted milking never starts a new production interval. Its milk counts with the cow's
   next complete milking.
3. A day that isn't fully covered by recorded intervals is never reported as a drop. Every day that
   is fully covered is given to the old function.
4. A milking's milk goes to the days that produced it, in proportion to their share of its hours.
5. Both sets of totals are judged by the same old function, and every warning that it gives for one
   set and not for the other is listed.
6. A cow's totals come from her own visits, all of them. That goes for the midnight totals too.

## Other rules
- A day is fully covered if intervals span it from midnight to midnight. It may be 23 or 25 hours
  long. Its total isn't scaled to 24, which the old totals aren't either.
- A partly covered day keeps its milk in `totals`, but isn't part of any usual yield for the spread
  totals. A midnight warning on such a day is listed as vanished, and marked "not covered".
- The old function only judges a day if three of the seven dates before it have a total. It rounds
  their average down to a whole gram before it compares.
- The midnight totals count interrupted attempts too, and have no total for a date with no visit.
- The summary of flagged cows leaves out warnings on days that aren't fully covered.
- An interval's running total is rounded down at each midnight, so an odd gram goes to a later day.
- An interval of exactly `--max-gap` is still spread.
- `totals` has no row for an empty remainder, or for a day that no interval reaches.
- One bad row refuses the whole log, and so do two visits by one cow that end at the same instant, and
  two columns with one name, even if they'd be ignored. A row of empty cells is skipped.
- Grams are whole numbers from 0 to 4,294,967,295, and times are in the years 2 to 9998.
- Other columns are ignored, and plain spaces and tabs around a cell are dropped.
- Around a cow's name, no-break, zero-width and other spaces are dropped too. Names are otherwise
  compared exactly, and sorted as text.
- A row is bad if the cow's name has a control character, a line break or a mark that sets the
  direction of text.
- In `totals`, a name that a spreadsheet would run as a formula gets a `'` before it.
