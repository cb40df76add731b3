# Daily milk

Cows visit a milking robot whenever they like, so a midnight-to-midnight total may hold two milkings
or four. This command spreads each milking evenly over the hours since the cow's previous complete
one, pooling any interrupted attempts between them. It gives the old totals and the spread ones to
the barn's old flagging function, in barn/milk_report.py, and lists the warnings that appear or
vanish. That function flags a day that's more than 20% below the average of the week before it.
The command also gives the herdsman a morning list of the cows to look at.

## Running it
Build it with `stet build`, which needs Python 3.11 or later and a C compiler. Keep the folder
tmp/main.foreign beside the program.

    tmp/main compare sample/visits.csv --zone Europe/Amsterdam

    Warnings that appear: 1
    cow     date        midnight  usual    spread     usual
    Clover  2027-01-06  22,600 g         19,644 g  26,494 g

    Warnings that vanish: 4
    cow     date        midnight     usual       spread  usual
    Bella   2027-01-05  20,560 g  30,005 g     29,687 g
    Bella   2027-01-08   9,560 g  29,962 g  not covered
    Clover  2027-01-08   8,720 g  25,358 g  not covered
    Daisy   2027-01-08   9,170 g  22,418 g  not covered

    Warnings that stay: 1
    cow    date        midnight     usual    spread     usual
    Daisy  2027-01-06  13,600 g  24,010 g  14,078 g  23,780 g

    Cows flagged on fully covered days
      only by spread totals    Clover
      only by midnight totals  Bella
      by both                  Daisy

    Milk collected                                      571,630 g
      on fully covered days                             463,982 g
      on partly covered days                             79,958 g
      unassigned, up to a cow's first complete milking   26,240 g
      unassigned, with no complete milking after it       1,450 g
      unassigned, after a gap longer than --max-gap           0 g

Bella's evening milking only slipped past midnight. Clover really did drop, but milk from the evening
before hid it. The log ends partway through 8 January, so that day can't be judged. `usual` is shown
beside each total that was flagged.

**A warning that vanishes isn't always a false alarm.** The spread totals only judge a day if three
of the seven before it are fully covered. If they skipped a covered day, its warning has the note
`not judged`, and the summary lists the cow under `not judged by spread totals`. Look at her
yourself. To avoid these, start the log at least eight days before the days that you care about.
The three and the seven are read from the old module's `MIN_BASELINE_DAYS` and `BASELINE_DAYS`, so
build again if you change them.

**A warning that appears or stays isn't always a sick cow.** If an interval longer than 24 hours
overlaps its day, it has a note such as `96h interval`. That may be a dry period or a hole in the
log. A long interval also lowers the next week's usual yield, which can hide a real drop, and that
day gets no note. For example, with no records from 5 to 9 January, the warning for a cow whose
milkings halve on the 12th vanishes like a false alarm. With `--max-gap 72h`, it's `not judged`.

`totals` prints the spread totals as CSV, with a row for each cow's days and unassigned remainders:

    tmp/main totals sample/visits.csv --zone Europe/Amsterdam --max-gap 72h

`morning` lists the cows to look at now:

    tmp/main morning sample/visits.csv --zone Europe/Amsterdam

    Cows at 2027-01-08 10:12: 3

    Dropping: 2
    cow     waiting  attempts  date          spread     usual  down  days
    Daisy        4h         1  2027-01-06  14,078 g  23,780 g   40%     1
    Clover       4h         0  2027-01-06  19,644 g  26,494 g   25%     1

    Overdue: 0

    Not judged: 0

    Away: 0

    Fine: 1

The list is for `--at TIME`, written like `ended_at`, and leaves out any later visits. Its *recent
days* are the two dates before that time's. Each cow is in the first group that fits:

1. **Away:** `--away` says that she left before that date, and she isn't back.
2. **Dropping:** the old function flags a recent day in her spread totals. The row has the latest such
   day. `down` is how far it's below usual, and `days` counts her flagged dates in a row up to it.
3. **Overdue:** she has no complete milking, or her last ended more than `--overdue` ago, which is 12h
   unless you say. `waiting` is the hours since then, and `attempts` her interrupted visits since.
4. **Not judged,** so look at her yourself, if:
   - the spread totals judged neither recent day,
   - her latest fully covered recent day has a spread total of 0 g, or
   - yesterday is only partly covered, and its spread total per covered second is more than a fifth
     below that of the day before. The fifth is fixed, whatever the old module's threshold.
5. **Fine.**

**Without `--at`, the list is for the log's latest visit, and not for now.** So check the time on its
first line. If the robot or its export has stopped, nobody becomes overdue, and one stray future time can
make nearly everyone so. That also empties Dropping. For the present, add `--at "$(date -u +%FT%TZ)"`.

**Fine doesn't mean well.** A slow or lasting fall becomes her usual yield, and then isn't flagged.

After an outage of the log, or when a cow has just calved, the spread totals have too few days to judge
by. `--fallback` then gives you the old report's warning:

    tmp/main morning visits.csv --zone Europe/Amsterdam --max-gap 72h --fallback

    Dropping: 1
    cow     waiting  attempts  date          spread     usual  down  days  note
    Clover       0h         0  2027-01-10  12,000 g  24,000 g   50%     1  midnight total

With it, a fully covered day that the spread totals didn't judge counts as flagged if the old function
flags it in her midnight totals. One run of `days` may have both kinds. In a row with the note
`midnight total`, `spread` is that total, and `usual` and `down` go by the midnight totals too. They
never overrule a day that the spread totals judged, and never clear a cow.

**These warnings include the old report's false alarms,** such as a milking that only slipped past
midnight. **A day that isn't fully covered is still never a drop,** even if the old report flags it,
since some of its milk may only be missing from the log. That's the day on which the log comes back,
and yesterday if she has had no complete milking since midnight. So still look at the cows who are
Overdue or Not judged.

For every command:

- The log is CSV, in any order, and `-` reads it from standard input. Its columns are `cow`,
  `ended_at` (with an offset, as in `2027-01-01T06:12:00+01:00`), `grams`, and `outcome` (`complete`
  or `interrupted`).
- The log is taken at its word. A lost, doubled, cut or mistyped row can pass for real milk or a drop.
- Each visit is on one line. A log is refused if any cell has a line break, since a stray `"` would
  otherwise swallow the visits up to the next one.
- `Bella` and `bella` are two cows, as are two encodings of one name, such as `Zoë` with a separate
  accent. Each then lacks the other's milk, so write a cow's name the same way on every line.
- `--zone` says where the barn's midnight is.
- `--max-gap` treats a longer interval as a hole in the records. Its milk is unassigned, and its days
  aren't covered. It's 365 days of 24 hours unless you give a shorter or a longer one, so a milking
  from a reset clock isn't spread over decades. **Give a shorter one if the log spans an outage, or a
  dry period that isn't in `--away`,** which otherwise looks like a drop.
- `--away FILE` says when cows were dried off or sold. It's CSV, read by the log's rules, with the
  columns `cow` and `left_on`, her last day in milk, as in `2027-01-05`. She's back with any visit on
  a later date, and may have several rows. An interval across her time away isn't spread, and its milk
  is `unassigned_away`. A name that isn't in the log is ignored, so spell it as the log does.
- Repeat `--away` to use the rows of several files, as if they were one. Each has its own header, and
  only one of them or the log can be `-`. For any other option that's repeated, the last value wins.
- The exit code is 0 with or without warnings, 1 for a bad log or `--away` file, 2 for a wrong command
  line or a file that can't be read, 3 if output was lost, and 4 if the old module failed or its
  answer was refused. A closed pipe, as with `| head`, gives 141.

## How sure it is
An *interval* is the time from one of a cow's complete milkings to her next.

**Proved about the milk**
- Every command uses the whole log that was read, the rows of every `--away` file, and the other options
  or their defaults. Reading those from the command line is only tested.
- A cow's spread totals come from all of her visits, and from no other cow's.
- Once its rows are read, a log is only refused as bad if a cow has two visits that end at once.
- The grams on days and in remainders add up to exactly the grams collected, for each cow and for
  the herd. Each remainder has just the milk that its reason describes.
- An interrupted visit never starts an interval. Its milk is pooled with her next complete milking.
- Every interval is spread, unless it's longer than `--max-gap` or crosses her time away.
- No milk is spread onto a day after a cow's `left_on`, until the date of her next complete milking.
- A day's total is the sum of its shares of her intervals. Each share goes by how much of the
  interval lies in that day, to within a gram.
- A day is fully covered if, and only if, spread intervals fill it from midnight to midnight. For a
  cow with no time away, those are just the days with a complete milking before and after them, that no
  interval longer than `--max-gap` overlaps.
- A day's covered time is all the time that spread intervals have in it.
- `totals` has one row for each day that a spread interval reaches, one for each remainder that isn't
  empty, and no others. Each has the right cow, date, grams and kind.

**Proved about the warnings**
- The old function is given the spread total of every fully covered day, and of no other day.
- The old module makes the midnight totals from every visit, at its time by the barn's clock. None of
  the totals that Python answers with is lost, changed or added, even one of 0 g.
- Both sets of totals go to the same old function. Every warning that it gives is kept, with its
  usual yield, and none is added.
- Whether a warning appears, vanishes or stays depends only on which sets of totals gave it.
- A warning has the note `not judged` if, and only if, it vanished from a fully covered day that has
  too few spread totals in the week before it.
- A warning has a note such as `96h interval` if, and only if, it appears or stays, and a spread
  interval of more than 24 hours overlaps its day. The note gives the longest one's whole hours.

**Proved about the morning list**
- It's made from just the visits up to its time. A later one can only get the log refused.
- Each cow with a visit by then is in just one group, the first that fits. No other cow is listed.
- A cow is only Fine if the spread totals judged at least one of her two recent days, and the latest
  of them that's fully covered has some milk. If yesterday is only partly covered, its milk per covered
  second can't be more than a fifth below the day before's. **If none of yesterday is covered, she can
  be Fine by the day before alone.**
- Her wait and her attempts count from her last complete milking. A row of Dropping has her latest
  flagged recent day, with the right total, usual yield, `down`, `days` and note.
- `--fallback` only moves a cow into Dropping, and never out of Away. Without it, the list uses no
  midnight totals.
- Midnight totals never overrule the spread totals on a day that those judged, and only flag a day
  that's fully covered. The usual yield of a midnight total may still include days that aren't.

**Where the proofs stop**
- They start at the visits that were read, and end at the rows, warnings, notes and groups, before
  those become text.
- They say what an answer is, and not that there will be one. They don't rule out a panic, a run that
  never ends, or a needless exit with 4.
- They don't see into Python, or into the glue in src/old_report.py. So in these rules, a fully covered
  day is *judged* if it has enough earlier totals by the old module's two numbers, now three days of
  seven. That the old function really skips the other days is only tested.
- They take Stet's zone library's word for the barn's clock and its midnights. Its data is built into
  the program, so build with a newer Stet if your country changes its clock rules.
- Some rules about days aren't proved from 31 December 9998 on, or for a `left_on` in the year 0.

**Checked on every run**
- Spread totals give no drop for a day that isn't fully covered. `compare` and `morning` fail if
  Python flags a day that it wasn't given, or flags one day twice.
- The old module's midnight totals add up to the milk collected from each cow, with one for each date
  on which she made a visit and never two for a date, or `compare` and `morning --fallback` fail.
- Each piece of an interval lies within one day.
- No cow's name has a control character, so none reaches the output.

The first two checks are proved to refuse just what's described here. `morning` also refuses a drop
from a usual yield of 0 g, which is only tested.

**Only tested**
- Reading the log, the `--away` files and the command line, which rows are refused, which spaces are
  dropped from a name, and the exit codes.
- On generated logs, that each line of an accepted log is one visit, unless it's empty or has only
  empty cells.
- That the zones' data gives the right midnights, including when the clocks change.
- The Python module and its glue: which date a visit's milk goes to, which days are flagged, and the
  usual yields.
- That the days which are `not judged` are those that the old function really skips, with its own
  numbers and with six other pairs. If the way that it counts earlier totals is ever changed,
  `Verdict.has_baseline_for` in src/old_report.stet has to change too.
- On generated visits, that spread totals never flag a steady cow, and do flag a day of half her
  yield if she's milked every 16 hours or less.
- That milkings with a wrong year, far from her others, add no days and little time to a run.
- All that's printed: the order and the labels, the mark `not covered`, the hours of `waiting`, the
  lists of flagged cows, the account of the milk, and that each warning and cow is under the right
  heading. Every line is compared with a plain model, on a year of 120 cows and 200 short stays,
  and for `--fallback` also after an outage.

Once, by hand, 2.8 million visits took 4 s for `totals`, 17 s and 750 MB for `morning`, 46 s and
1.2 GB for `morning --fallback`, and about a minute and 1 GB for `compare`.
