# Reviews
Both bugs below are fixed, and the gap in the checks is closed. The owner has answered the questions:
1 and the first half of 5 became rules 15 and 16 in NOTES.md, and for the rest the behavior stands.

## 2027-01-08, at 876b0c7
No wrong answer, lost milk or panic was found. There's one bug, of speed.

### What was tried
- 1,000 drawn herds of 25 cows, against a model written for this review. It compared every row of
  `totals`, the three lists in `compare`, and all of `morning`, with and without `--fallback`. They had
  time away, gaps, visits at midnight, 0 g visits, clocks that change at midnight or by half an hour,
  and Samoa's skipped day. All agreed, apart from the zone data in question 7.
- Odd grams, times, names, headers, line endings, stray quotes and options, and the extreme years.
- A log that's empty, doubled, cut short, piped or reached through a link, `totals` piped into itself,
  a full disk, eight runs at once, stray Python modules in the working folder and on `PYTHONPATH`, and
  building again after the old module's thresholds were changed.
- Two years of 500 cows (20 s for `compare`), and five days of 50,000 cows (12 s).

### Bug: `morning` takes minutes and gigabytes after the robot's clock was once reset
**Input.** A month of 500 cows, each of whom also has one visit dated 1970. That's 45,500 visits.

    python3 - > reset.csv <<'END'
    from datetime import date, timedelta
    print("cow,ended_at,grams,outcome")
    for cow in range(500):
        print(f"c{cow},1970-01-01T05:00:00Z,8000,complete")
        for back in range(30):
            for hour in ("05", "13", "21"):
                print(f"c{cow},{date(2027, 1, 8) - timedelta(back)}T{hour}:00:00Z,8000,complete")
    END
    tmp/main morning reset.csv --zone UTC

**Right answer.** `Fine: 500`, within seconds. NOTES.md says that such an interval is spread, but this
list only depends on the last nine days. It takes 0.3 s without the 1970 rows, or with `--max-gap 72h`.

**What it did.** It printed that list after 125 s and 3.6 GB, with no hint of why. With 120 cows it
took 39 s. In a log of two cows, one visit whose year was mistyped as 9027 took 37 s.

### For the owner to decide
Each of these follows the written rules, but could hurt. Unless it says otherwise, the cow gives
8,000 g at 05:00, 13:00 and 21:00 from 1 January 2027, the zone is UTC, and the list is for 06:00.

1. **Should a cow be Fine if yesterday wasn't judged?** She's normal up to the 9th, and on the 10th
   gives just 1,000 g, at 20:00. On the 11th she's Fine, even with `--fallback`, though the old report
   flags 1,000 g against 24,000 g. Fine prints no names, so README.md's advice to look at those who are
   Overdue or Not judged misses her. The same goes for any cow whose drop began yesterday, and who hasn't
   been milked since midnight. This bears on the open question in NOTES.md.
2. **Should `morning` warn of a long interval in a cow's usual yield?** With no records from the 5th
   to the 9th, and milkings that halve on the 12th, she's Fine on the 13th and the 14th, with no note.
   With `--max-gap 72h`, she's Not judged on the 13th.
3. **Should `--fallback` look further back after a long outage?** With no records from the 8th to the
   12th, and half her yield from then on, `--max-gap 72h --fallback` has her Not judged from the 15th to
   the 17th, and Fine on the 18th. The old report has too few days as well. After an outage from the 8th
   to the 10th, it does flag her, on the 13th.
4. **Should a last milking just after midnight cancel her time away?** Her `left_on` is the 9th, but
   she's milked at 00:10 on the 10th, and next on the 25th. She's Overdue, and not Away, and her dry
   period is spread as 14 full days of about 526 g. An interrupted visit of 0 g also ends Away.
5. **Should a cow who gives nothing be Fine?** Her complete milkings are all 0 g from the 8th. She's
   Dropping up to the 16th, and Fine from the 17th, since her usual yield is then 0 g. A cow who loses
   5% every day is Fine after four weeks of it, too.
6. **Should a log whose last line has no ending be trusted?** If `grams` is the last column, a file
   cut short in `8000` is accepted as 80 g. With `outcome` last, as in the sample, a cut in a row is refused.
7. **Should the zones' data come from the system?** It's built into the program (2026f), so it goes
   stale without a warning. It and the reviewer's system (2025b) are an hour apart for America/Havana
   in the winter of 2026 to 2027. Which is right wasn't checked, and the model agreed for 2024.
8. **Should a visit that's repeated a second apart be refused?** With the 7th and the 8th exported
   twice in that way, their milk counts double, and a healthy cow is Dropping by 22% on the 10th.

### A gap in the checks
In a scratch copy, `midnight_totals` was made to drop every total of 0 g. Its claims were still proved,
and all the tests and scripts passed. That slip would lose the old warning for a day of only failed
attempts. The program as committed does keep it.

## 2027-01-08, a second review, at 8034288
The code is as it was for the review above, so that bug and those questions are still open. This one
looked elsewhere, and found one more bug, in the command line. README.md's proved part wasn't checked.

### What was tried
- About 40 odd `--away` files and dates, and odd durations, zone names and repeated options.
- 12,000 logs with quotes, line endings, byte-order marks and the like put in at the edges of cells,
  against a CSV reader written for this review. Each one that was accepted had every cow's milk right.
- A year of 300 cows, shuffled and rewritten with random offsets, which gave the same report. The 24
  given cases all pass.
- The program moved, linked, and run with no environment, closed streams, a slow FIFO, pipes that don't
  block, and file names that aren't UTF-8. The log was also replaced during a run.
- Signals and a 12 s pause during a run, and Python killed, short of memory, or printing. None gave a
  wrong report, and no signal left a process behind. A failure exits with 4, or with 101 if the
  runtime's helper process is killed in the first moments. An old module that can't be imported fails
  the build.
- Five years of 2,000 cows, which is 11 million visits (130 s and 3.8 GB for `compare`). Also 20,000
  cows with 500,000 `--away` rows, 500,000 pooled attempts of the most grams, and 20,000 columns, none
  of which took over 4 s.

### Bug: with two `--away` files, the first is ignored without a word
**Input.** A barn keeps one list of dry cows, and another of sold ones.

    printf 'cow,left_on\nBella,2027-01-01\n' > dry.csv
    printf 'cow,left_on\n' > sold.csv
    cat > log.csv <<'END'
    cow,ended_at,grams,outcome
    Bella,2027-01-01T18:00:00Z,8000,complete
    Bella,2027-03-01T06:00:00Z,8000,complete
    END
    tmp/main totals log.csv --zone UTC --away dry.csv --away sold.csv

**Right answer.** Either `Bella,,8000,unassigned_away`, as with the two options the other way round, or
exit code 2 for a wrong command line, as with two logs. NOTES.md's rule 10 says that no milk is spread
across a cow's time away, and README.md says that every command uses the options that were given.
Nothing there or in `--help` says that only the last file counts.

**What it did.** It spread her dry period as 58 full days of about 137 g, and exited with 0, with nothing
on standard error. `morning --at 2027-02-01T06:00:00Z` has her Overdue, waiting 732h, and not Away. The first
file needn't even exist. In a longer log, `compare` gave a dry cow seven false warnings, and on her
return `morning` called her Fine, where one file with both lists has her Not judged.

The last `--zone` or `--max-gap` also wins, but that's usual for a setting, and drops no records.

### For the owner to decide
These go on from the eight above, with the same cow unless it says otherwise.

9. **Should a day with one lost row have a note?** Without her 13:00 row of the 10th, she's Dropping by
   33% on the 11th, with no note, even with `--max-gap 72h`. The interval is only 16 hours, so it looks
   like a real drop. An outage of a few hours would do that to every cow who was milked during it.
10. **Should a milking that no cow could give be refused?** With 80,000 g typed for 8,000 g on the 9th,
    she's Dropping by 29% for each day from the 10th to the 16th, with no note. That row of the log is
    never shown, and only her usual yield of 34,285 g hints at it.
11. **Should `--max-gap` treat a run of failed attempts as a hole in the log?** From the 8th to the 10th,
    all nine of her visits are interrupted, at 2,000 g each. She completes one of 2,000 g at 05:00 on the
    11th. With no options she's Dropping by 67%. With `--max-gap 72h --fallback` she's only Not judged,
    though the log has no hole, and the old report flags all three days. This bears on the open question
    in NOTES.md.
12. **Should `morning` warn if its time comes from one stray visit?** She halves on the 10th, and without
    `--at` is Dropping on the 11th. If another cow has one visit mistyped as 2028, Dropping is empty,
    and she's just Overdue. README.md warns of the overdue cows, but not that the drops go too.
13. **Should a name in `--away` that matches no cow be reported?** If a spreadsheet has turned the tag
    `007` into `7`, her row is ignored without a word, as the ticket asked. She's Overdue, and not Away.
14. **Should an invisible character make a second cow?** A zero-width joiner (U+200D) after her name, in
    the 13:00 row of the 10th, takes that milking from her. She's then both Dropping and Overdue, under
    two names that look the same. A zero-width space there is dropped. A soft hyphen or U+200C isn't.
