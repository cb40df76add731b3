# Notes

## Open questions
None.

## Rules that always hold
1. Every gram collected belongs to exactly one day or to a reported unassigned remainder. In a log
   that's accepted, every line after the header is one visit, unless it's empty or only empty cells.
2. An interrupted milking never starts a new production interval. Its milk counts with the cow's
   next complete milking.
3. A milking's milk goes to the days that produced it, in proportion to their share of its hours. None
   is spread across a cow's time away, in any `--away` file and whatever their order.
4. A cow's spread and midnight totals come from her own visits, all of them, and no midnight total is
   ever lost, even one of 0 g. In `morning`, that's all that end by its time, and valid visits after
   that time never change the list.
5. A day that isn't fully covered by recorded intervals is never reported as a drop, or counted in a
   cow's `days`, even with `--fallback`. Every day that is fully covered is given to the old function.
6. Both sets of totals are judged by the same old function, and every warning that it gives for one
   set and not for the other is listed.
7. A vanished warning is marked "not covered" or "not judged" if, and only if, the spread totals
   didn't judge its day. A note never adds, removes or moves a warning, or changes a total.
8. Each cow with a visit by the morning list's time is in exactly one of its groups.
9. A cow is never Fine if the spread totals judged neither of her recent days, if the latest of them
   that's fully covered has a spread total of 0 g, or if yesterday is only partly covered and its
   spread total per covered second is more than a fifth below that of the day before. Each of these
   only moves a cow from Fine to Not judged.
10. Midnight totals never overrule the spread totals on a day that those judged, and `--fallback` only
    ever moves a cow into Dropping.

## Other rules

### Reading the files and the options
- One bad row refuses the whole log, and so do two visits by one cow that end at the same instant, and
  two columns with one name, even if they'd be ignored. A row of empty cells is skipped.
- A log is refused if any cell holds an LF or a CR, even in the header or an ignored column. The
  message gives the line on which the first such cell begins. It comes before any about a bad value.
- Grams are whole numbers from 0 to 4,294,967,295, and times are in the years 2 to 9998.
- Other columns are ignored, and plain spaces and tabs around a cell are dropped. Around a cow's name,
  no-break, zero-width and other spaces are dropped too. Names are sorted as text.
- A row is bad if the cow's name is blank, or has a control character, a line break or a mark that sets
  the direction of text.
- Each `--away` file has its own header, and is read by the log's rules. A cow may have several rows.
  Repeats, and cows that aren't in the log, have to be valid too. A message about a file begins with
  its name.
- The log is read first, and then the files in the order given. The first that's bad or unreadable
  fails the run. Naming `-` more than once, counting the log, exits with 2 before any is read.
- For any option but `--away` that's repeated, the last value wins. Only `morning` takes `--at`,
  `--overdue` and `--fallback`.

### The spread totals
- A day may be 23 or 25 hours long, and its total isn't scaled to 24. So a cow who is only 17% down is
  flagged on the day that the clocks go forward.
- An interval's running total is rounded down at each midnight, so an odd gram goes to a later day.
- An interval of exactly `--max-gap` is still spread. Its days are of 24 hours, and a value that's
  given replaces the default, even a longer one.
- An interval that starts on or before one of the cow's `left_on` dates, and ends on a later date,
  isn't spread. That includes one that ends just at midnight. Its milk, with any pooled attempts, is
  `unassigned_away`, her last row in `totals`, even if it's also longer than `--max-gap`.
- For time away and the morning list, a time's date is the one that the barn's clock shows, even in
  an hour that's repeated across midnight.
- A partly covered day keeps its milk in `totals`, but isn't part of any usual yield for the spread
  totals. `totals` has no row for an empty remainder, or for a day that no interval reaches.
- In `totals`, a name that a spreadsheet would run as a formula gets a `'` before it.

### The comparison
- The midnight totals count interrupted attempts too, and have no total for a date with no visit.
- The old function rounds the average of the earlier totals down to a whole gram before it compares.
- A note such as `96h interval` only counts intervals that are spread, and not one that just touches
  the day at midnight. It gives the longest one's whole length, in hours that really passed, rounded
  down. One line after the three lists then explains it.
- A list of warnings only has the column `note` if one of its rows has a note.
- The summary of flagged cows leaves out warnings on days that aren't fully covered. A warning that's
  `not judged` doesn't count as a midnight one either. Each cow who has one is on a last line, even
  if she's on another too, and that line is left out if there's no such cow.
- With `--away`, the account of the milk ends with `unassigned, after time away`, even if that's 0 g.

### The morning list
- A visit that ends at the very time of `--at` counts. The whole log has to be valid, even after that
  time. Without `--at`, a log with no visits exits with 2.
- An interrupted visit brings a cow back from Away, as a complete one does.
- The fifth in rule 9 is fixed, whatever the old module's threshold. It goes by the whole grams that
  `totals` shows, and the time that really passed, with no further rounding. Covered time on both sides
  of a hole counts.
- Dropping is sorted by `down` as shown, greatest first. Overdue has `never` first, and then the
  longest exact wait. Ties, and the other lists, go by name.
- A drop in the spread totals has the note of a long interval as it would in `compare`. Dropping only
  has the column `note` if one of its rows has a note, and no line explains it.
- `morning` exits with 4 if a drop that it would show has no percentage, as with a usual yield of 0 g,
  which today's module never flags.
- Only with `--fallback` does `morning` ask the old module for midnight totals, and check them.
- With `--fallback`, one run of `days` may have days that either set of totals flagged. The usual yield
  of a midnight total is the old report's, so it may include days that aren't fully covered, and days
  from before her time away.
