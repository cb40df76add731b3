# Notes

## Open questions
None.

## Rules that always hold
1. Every gram collected belongs to exactly one day or to a reported unassigned remainder. In a log
   that's accepted, every line after the header is one visit, unless it's empty or only empty cells.
2. An interrupted milking never starts a new production interval. Its milk counts with the cow's
   next complete milking.
3. A milking's milk goes to the days that produced it, in proportion to their share of its hours. None
   is spread across a cow's time away, in any `--away` file and whatever their order.
4. A cow's spread and midnight totals come from her own visits, all of them, and no midnight total is
   ever lost, even one of 0 g. In `morning`, that's all that end by its time, and valid visits after
   that time never change the list.
5. A day that isn't fully covered by recorded intervals is never reported as a drop, or counted in a
   cow's `days`, even with `--fallback`. Every day that is fully covered is given to the old function.
6. Both sets of totals are judged by the same old function, and every warning that it gives for one
   set and not for the other is listed.
7. A vanished warning is marked "not covered" or "not judged" if, and only if, the spread totals
   didn't judge its day. A note never adds, removes or moves a warning, or changes a total.
8. Each cow with a visit by the morning list's time is in exactly one of its groups.
9. A cow is never Fine if the spread totals judged neither of her recent days, if the latest of them
   that's fully covered has a spread total of 0 g, or if yesterday is only partly covered and its
   spread total per covered second is more than a fifth below that of the day before. Each of these
   only moves a cow from Fine to Not judged.
10. Midnight totals never overrule the spread totals on a day that those judged, and `--fallback` only
    ever moves a cow into Dropping.

## Other rules
- A day is fully covered if intervals span it from midnight to midnight. It may be 23 or 25 hours
  long. Its total isn't scaled to 24, which the old totals aren't either. So a cow who is only 17%
  down is flagged on the day that the clocks go forward.
- A partly covered day keeps its milk in `totals`, but isn't part of any usual yield for the spread
  totals. A midnight warning on such a day is listed as vanished, and marked "not covered".
- The old function only judges a day if three of the seven dates before it have a total. It rounds
  their average down to a whole gram before it compares.
- A vanished warning gets the note `not judged` if its day is fully covered, but the old function
  skips it in the spread totals. The note follows the old module's three days and its seven.
- A warning that appears or stays gets a note such as `96h interval` if a spread interval longer than
  24 hours overlaps its day, and doesn't just touch it at midnight. The note gives the longest one's
  whole length, in hours that really passed, rounded down. One line after the three lists then
  explains it.
- A list of warnings only has the column `note` if one of its rows has a note.
- The midnight totals count interrupted attempts too, and have no total for a date with no visit.
- `compare` exits with 4 if the old module gives two totals for one cow's day, or none for a date on
  which she made a visit, or if her totals don't add up to her milk.
- The summary of flagged cows leaves out warnings on days that aren't fully covered. A warning that's
  `not judged` doesn't count as a midnight one either. Each cow who has one is on a last line, even
  if she's on another too, and that line is left out if there's no such cow.
- An interval's running total is rounded down at each midnight, so an odd gram goes to a later day.
- An interval of exactly `--max-gap` is still spread. The default, 365 days of 24 hours, works just as
  if it were given, and a value that's given replaces it, even a longer one.
- `totals` has no row for an empty remainder, or for a day that no interval reaches.
- One bad row refuses the whole log, and so do two visits by one cow that end at the same instant, and
  two columns with one name, even if they'd be ignored. A row of empty cells is skipped.
- A log is refused if any cell holds an LF or a CR, even in the header or an ignored column. The
  message gives the line on which the first such cell begins. It comes before any about a bad value.
- Grams are whole numbers from 0 to 4,294,967,295, and times are in the years 2 to 9998.
- Other columns are ignored, and plain spaces and tabs around a cell are dropped.
- Around a cow's name, no-break, zero-width and other spaces are dropped too. Names are otherwise
  compared exactly, and sorted as text. So `Bella` and `bella` are two cows, as are two encodings of
  one name.
- A row is bad if the cow's name has a control character, a line break or a mark that sets the
  direction of text.
- In `totals`, a name that a spreadsheet would run as a formula gets a `'` before it.

### Time away
- An interval that starts on or before one of the cow's `left_on` dates, and ends on a later date,
  isn't spread. That includes one that ends just at midnight. Its milk, with any pooled attempts, is
  `unassigned_away`, her last row in `totals`, even if it's also longer than `--max-gap`.
- With `--away`, the account in `compare` ends with `unassigned, after time away`, even if that's 0 g.
- Each file is read by the log's rules, and `-` reads it from standard input. Repeats, and cows that
  aren't in the log, are ignored, but their rows have to be valid. A message about a file begins with
  its name.
- The log is read first, and then the files in the order given. The first that's bad or unreadable
  fails the run. Naming `-` more than once, counting the log, exits with 2 before any is read.
- For time away and the morning list, a time's date is the one that the barn's clock shows, even in
  an hour that's repeated across midnight.

### The morning list
- `--at` takes just the times that `ended_at` does. A visit that ends at that very time counts.
  Without `--at`, a log with no visits exits with 2.
- The whole log has to be valid, even after `--at`.
- A cow is only Away from the date after her `left_on`. Any visit on a later date brings her back,
  even an interrupted one.
- A wait of exactly `--overdue` isn't overdue.
- The fifth in rule 9 goes by the whole grams that `totals` shows, and the time that really passed,
  with no further rounding. Covered time on both sides of a hole counts. Exactly a fifth is Fine.
- Dropping shows her latest flagged recent day, and is sorted by `down` as shown, greatest first.
  Overdue has `never` first, and then the longest exact wait. Ties, and the other lists, go by name.
- Dropping only has the column `note` if one of its rows has a note, and no line explains it.
- `morning` exits with 4 if a drop that it would show has no percentage, as with a usual yield of 0 g,
  which today's module never flags.
- Only with `--fallback` does `morning` ask the old module for midnight totals. It checks them as
  `compare` does, and exits with 4 if they're refused.
- With `--fallback`, a day also counts as flagged if `compare` would note its warning as `not judged`,
  on the visits up to the list's time. The usual yield of its midnight total is the old report's, so
  it may include days that aren't fully covered, and days from before her time away.
