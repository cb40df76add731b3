# Daily milk

Cows visit a milking robot whenever they like, so a midnight-to-midnight total may hold two milkings
or four. This command spreads each milking evenly over the hours since the cow's previous complete
one, pooling any interrupted attempts between them. It gives the old totals and the spread ones to
the barn's old flagging function, in barn/milk_report.py, and lists the warnings that appear or
vanish. That function flags a day that's more than 20% below the average of the week before it.

## Running it
Build it with `stet build`, which needs Python 3.11 or later and a C compiler. Keep the folder
tmp/main.foreign beside the program.

    tmp/main compare sample/visits.csv --zone Europe/Amsterdam

    Warnings that appear: 1
    cow     date        midnight  usual    spread     usual
    Clover  2027-01-06  22,600 g         19,644 g  26,494 g

    Warnings that vanish: 4
    cow     date        midnight     usual       spread  usual
    Bella   2027-01-05  20,560 g  30,005 g     29,687 g
    Bella   2027-01-08   9,560 g  29,962 g  not covered
    Clover  2027-01-08   8,720 g  25,358 g  not covered
    Daisy   2027-01-08   9,170 g  22,418 g  not covered

    Warnings that stay: 1
    cow    date        midnight     usual    spread     usual
    Daisy  2027-01-06  13,600 g  24,010 g  14,078 g  23,780 g

    Cows flagged on fully covered days
      only by spread totals    Clover
      only by midnight totals  Bella
      by both                  Daisy

    Milk collected                                      571,630 g
      on fully covered days                             463,982 g
      on partly covered days                             79,958 g
      unassigned, up to a cow's first complete milking   26,240 g
      unassigned, with no complete milking after it       1,450 g
      unassigned, after a gap longer than --max-gap           0 g

Bella's evening milking only slipped past midnight. Clover really did drop, but milk from the evening
before hid it. The log ends partway through 8 January, so that day can't be judged. `usual` is shown
beside each total that was flagged.

`totals` prints the spread totals as CSV, with a row for each cow's days and unassigned remainders:

    tmp/main totals sample/visits.csv --zone Europe/Amsterdam --max-gap 72h

- The log is CSV, in any order, and `-` reads it from standard input. Its columns are `cow`,
  `ended_at` (with an offset, as in `2027-01-01T06:12:00+01:00`), `grams`, and `outcome` (`complete`
  or `interrupted`).
- `--zone` says where the barn's midnight is.
- `--max-gap` treats a longer interval as a hole in the records. Its milk is unassigned, and its days
  aren't covered. **Use it if the log spans a dry period or an outage,** which otherwise looks like a
  drop.
- The exit code is 0 with or without warnings, 1 for a bad log, 2 for a wrong command line or a file
  that can't be read, 3 if output was lost, and 4 if the old module failed.

## How sure it is
**Proved**
- The grams on days and in remainders add up to exactly the grams collected, for each cow and for
  the herd.
- An interval runs from one complete milking to the very next, never from an interrupted one, and
  holds exactly the milk collected after its start and up to its end.
- Each piece that an interval is cut into gets its share of the milk by time, to within a gram.
- Every moment of a day that counts as fully covered lies in a recorded interval, and the cow has a
  complete milking on each side of that day.
- A warning is sorted into appear, vanish or stay by just which sets of totals gave it.

**Checked on every run**
- Spread totals give no drop for a day that isn't fully covered. Python is only given fully covered
  days, and the run fails if it flags any other.
- Each piece of an interval lies within one day.

**Only tested**
- Reading the log, which logs are refused, and filing each visit under its own cow.
- Finding midnights, including when the clocks change.
- Adding each piece to the right day, and that no fully covered day is missed. Both are compared with
  plain models, on generated visits and on a year of a 120-cow herd.
- The Python module and its glue, the labels and text of both outputs, and the report's summaries.

Once, by hand, 2.8 million visits took 3 s for `totals`, and 48 s and about 1 GB for `compare`.
