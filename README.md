# Daily milk

This command helps a barn with a milking robot to find the cows whose milk has suddenly dropped.

Cows visit the robot whenever they like, so a total from midnight to midnight may hold two milkings or
four. The barn's old report, barn/milk_report.py, flags a day that's more than 20% below the average
of the week before it, so it can raise false alarms and miss real drops. This command spreads each
milking evenly over its *interval*, which is the time since the cow's previous complete milking. It
has the old function judge both sets of totals, and lists the warnings that appear or vanish.

## The log
The robot's log is a CSV file with one visit on each line, in any order. These lines are from
sample/visits.csv:

    cow,ended_at,grams,outcome
    Bella,2027-01-03T05:49:00+01:00,9550,complete
    Bella,2027-01-03T13:30:00+01:00,2300,interrupted
    Bella,2027-01-03T14:20:00+01:00,8330,complete

Each time needs its offset. The milk of an interrupted visit counts with her next complete milking. A
day is *fully covered* if her intervals fill it from midnight to midnight, and only such a day can be a
drop in the spread totals. Milk that can't be spread is reported as *unassigned*.

## Comparing the warnings
Build the program with `stet build`, which needs Python 3.11 or later and a C compiler. Keep the folder
tmp/main.foreign beside it. Then give it a log and the barn's time zone:

    $ tmp/main compare sample/visits.csv --zone Europe/Amsterdam
    Warnings that appear: 1
    cow     date        midnight  usual    spread     usual
    Clover  2027-01-06  22,600 g         19,644 g  26,494 g

    Warnings that vanish: 4
    cow     date        midnight     usual       spread  usual
    Bella   2027-01-05  20,560 g  30,005 g     29,687 g
    Bella   2027-01-08   9,560 g  29,962 g  not covered
    Clover  2027-01-08   8,720 g  25,358 g  not covered
    Daisy   2027-01-08   9,170 g  22,418 g  not covered

    Warnings that stay: 1
    cow    date        midnight     usual    spread     usual
    Daisy  2027-01-06  13,600 g  24,010 g  14,078 g  23,780 g

    Cows flagged on fully covered days
      only by spread totals    Clover
      only by midnight totals  Bella
      by both                  Daisy

    Milk collected                                      571,630 g
      on fully covered days                             463,982 g
      on partly covered days                             79,958 g
      unassigned, up to a cow's first complete milking   26,240 g
      unassigned, with no complete milking after it       1,450 g
      unassigned, after a gap longer than --max-gap           0 g

Her usual yield is shown beside each total that was flagged. Bella's evening milking only slipped past
midnight. Clover really did drop, but milk from the evening before hid it. The log ends partway through
8 January, so that day can't be judged.

**A warning that vanishes isn't always a false alarm.** The spread totals only judge a day if three of
the seven before it are fully covered. If they skipped a covered day, its warning has the note
`not judged`, and you should look at the cow yourself. To avoid that, start the log at least eight days
before the days that you care about.

**A warning that appears or stays isn't always a sick cow.** If an interval of more than 24 hours
overlaps its day, it has a note such as `96h interval`. That may be a dry period or a hole in the log. A
long interval also lowers the next week's usual yield, which can hide a real drop with no note at all.
Use `--max-gap` or `--away` to leave such intervals out.

The command `totals` prints the spread totals and the unassigned milk as CSV:

    $ tmp/main totals sample/visits.csv --zone Europe/Amsterdam | head -3
    cow,date,grams,kind
    Bella,2027-01-01,22601,partial_day
    Bella,2027-01-02,29885,full_day

## The morning list
The command `morning` lists the cows to look at:

    $ tmp/main morning sample/visits.csv --zone Europe/Amsterdam
    Cows at 2027-01-08 10:12: 3

    Dropping: 2
    cow     waiting  attempts  date          spread     usual  down  days
    Daisy        4h         1  2027-01-06  14,078 g  23,780 g   40%     1
    Clover       4h         0  2027-01-06  19,644 g  26,494 g   25%     1

    Overdue: 0

    Not judged: 0

    Away: 0

    Fine: 1

The list is for the time that `--at` gives, written as in the log, and leaves out any later visits. Its
*recent days* are the two dates before that time's. Each cow is in the first group that fits:

1. She's **Away** if `--away` says that she left before the list's date, and she isn't back.
2. She's **Dropping** if the old function flags a recent day in her spread totals. Her row has the
   latest such day, how far `down` it is, and how many `days` in a row were flagged up to it.
3. She's **Overdue** if she has no complete milking, or her last was more than `--overdue` ago, which
   is 12h unless you say. `waiting` and `attempts` are the hours and the interrupted visits since then.
4. She's **Not judged** if the spread totals judged neither recent day, or the latest of them that's
   fully covered has 0 g. So is a cow whose yesterday is only partly covered, if its milk per covered
   second is more than a fifth below that of the day before. Look at her yourself.
5. Otherwise she's **Fine.**

**Without `--at`, the list is for the log's latest visit, and not for now,** so check its first line.
If the robot's export has stopped, nobody becomes overdue. One stray future time can make nearly
everyone overdue, and empty Dropping. For the present, add `--at "$(date -u +%FT%TZ)"`.

**Fine doesn't mean well.** A slow or lasting fall becomes her usual yield, and then isn't flagged. If
none of yesterday is covered, she can be Fine by the day before alone.

After an outage of the log, or when a cow has just calved, the spread totals have too few days to judge
by. With `--fallback`, a fully covered day that they skipped counts as flagged if the old function
flags it in her midnight totals. A row with the note `midnight total` has its numbers from those:

    $ tmp/main morning sample/outage.csv --zone Europe/Amsterdam --max-gap 72h --fallback
    Cows at 2027-01-11 06:00: 2

    Dropping: 1
    cow     waiting  attempts  date          spread     usual  down  days  note
    Clover       0h         0  2027-01-10  12,000 g  20,000 g   40%     1  midnight total

    Overdue: 0

    Not judged: 1
    Bella

    Away: 0

    Fine: 0

**These warnings include the old report's false alarms.** A day that isn't fully covered is still never
a drop, such as the day on which the log comes back, or yesterday if she has had no complete milking
since midnight. So still look at the cows who are Overdue or Not judged.

## For every command
- **The log is taken at its word.** A lost, doubled, cut or mistyped row can pass for real milk or a drop.
- Write a cow's name the same way on every line. `Bella` and `bella` are two cows, as are two encodings
  of `Zoë`, and each then lacks the other's milk.
- `--max-gap 72h` treats a longer interval as a hole in the records, and leaves its milk unassigned. The
  default is 365 days. **Give a shorter one if the log spans an outage, or a dry period that isn't in
  `--away`,** which otherwise looks like a drop.
- `--away FILE` says when cows were dried off or sold, and you may give several. Each is a CSV file with
  the columns `cow` and `left_on`, which is her last day in milk, as in `Bella,2027-01-05`. She's back
  with any visit on a later date, and the milk of an interval across her time away is unassigned. A name
  that isn't in the log is ignored, so spell it as the log does.
- One of the files may be `-`, for standard input.
- The program keeps the old module and the time zones as they were when it was built. Build it again if
  you change the module, and with a newer Stet if your country changes its clock rules.
- The exit code is 0 with or without warnings, 1 for a bad log or `--away` file, 2 for a wrong command
  line or a file that can't be read, 3 if output was lost, and 4 if the old module failed or its answer
  was refused. A closed pipe gives 141.

NOTES.md has the finer rules.

## How sure it is
**These rules are proved,** from the rows that were read up to the answers, before those become text:
- Every gram collected is on just one day or in one remainder, which has the right reason. A cow's
  spread totals come from all of her visits, and from no other cow's.
- An interrupted visit never starts an interval. Every interval is spread, unless it's longer than
  `--max-gap` or crosses her time away, and each day gets its share by time, to within a gram.
- A day is fully covered if, and only if, spread intervals fill it. The old function is given the spread
  totals of just those days.
- The same old function judges both sets of totals. None of its warnings, and none of the old module's
  midnight totals, is lost, changed or added. Whether a warning appears, vanishes or stays depends only
  on which sets gave it, and it has a note in just the cases given above.
- The morning list is made from just the visits up to its time. Each cow with such a visit is in the
  first group that fits, with the right wait, attempts and drop.
- `--fallback` only moves a cow into Dropping, and never out of Away. It never overrules a day that the
  spread totals judged, or flags one that isn't fully covered.

The proofs say what an answer is, and not that there will be one, so they don't rule out a crash or a
needless exit with 4. They take Stet's word for the time zones, and some don't cover the days from 31
December 9998 on, or a `left_on` in the year 0. They don't see into Python, so to them a day is *judged*
if it has enough earlier totals by the old module's two numbers, now three days of seven.

**Python's answers are checked on every run.** The program exits with 4 if the old module flags a day
twice, or one that it wasn't given. It does the same if a cow's midnight totals don't add up to her
milk, or have none for a date with a visit, or two for one date.

**The rest is only tested:**
- Tests cover reading the files and the command line, which rows are refused, the exit codes, and the
  midnights when the clocks change.
- They cover the old module and the glue that calls it, and that the days which are `not judged` are
  those that it really skips. If its way of counting earlier totals ever changes,
  `Verdict.has_baseline_for` in src/old_report.stet has to change too.
- On generated visits, the spread totals never flag a steady cow, and do flag a day of half her yield
  if she's milked every 16 hours or less.
- Every line that the three commands print is compared with a plain model, on a year of 120 cows and
  200 short stays.

To run the proofs and the tests, use `stet prove --thorough` and `stet test --thorough --scripts`.

Once, by hand, 2.8 million visits took 4 s for `totals`, 17 s and 750 MB for `morning`, 46 s and
1.2 GB for `morning --fallback`, and about a minute and 1 GB for `compare`.
