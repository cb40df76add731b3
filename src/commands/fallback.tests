// Tests of `morning --fallback`.
import server/scenarios
import ./helpers { expect_list, header, milkings, usual }

// The log is down from 5 to 8 January. Clover and Daisy drop on the 10th, and Daisy recovers.
fn log_after_outage() -> Text {
  (start, restart) = ("2027-01-01T06:00:00+01:00", "2027-01-09T06:00:00+01:00")
  header
    + milkings("Bella", start, usual(8))
    + milkings("Bella", restart, usual(7))
    + milkings("Clover", start, usual(8))
    + milkings("Clover", restart, usual(2) + List.filled(5, 6000))
    + milkings("Daisy", start, usual(8))
    + milkings("Daisy", restart, usual(2) + [9000, 8000] + usual(3))
    + "Daisy,2027-01-10T12:00:00+01:00,1000,interrupted"
}

test "after an outage, nobody is judged without --fallback" with scenarios {
  expected = """
    Cows at 2027-01-11 06:00: 3

    Dropping: 0

    Overdue: 0

    Not judged: 3
    Bella, Clover, Daisy

    Away: 0

    Fine: 0

    """

  expect_list(log_after_outage(), "--max-gap 72h --at 2027-01-11T06:00:00+01:00", expected)
}

test "after an outage, --fallback gives the old report's warnings" with scenarios {
  expected = """
    Cows at 2027-01-11 06:00: 3

    Dropping: 2
    cow     waiting  attempts  date          spread     usual  down  days  note
    Clover       0h         0  2027-01-10  12,000 g  24,000 g   50%     1  midnight total
    Daisy        0h         0  2027-01-10  18,000 g  24,000 g   25%     1  midnight total

    Overdue: 0

    Not judged: 1
    Bella

    Away: 0

    Fine: 0

    """

  options = "--max-gap 72h --at 2027-01-11T06:00:00+01:00 --fallback"
  expect_list(log_after_outage(), options, expected)
}

test "midnight totals give her latest flagged recent day, and its run" with scenarios {
  expected = """
    Cows at 2027-01-12 06:00: 3

    Dropping: 2
    cow     waiting  attempts  date          spread     usual  down  days  note
    Clover       0h         0  2027-01-11  12,000 g  20,000 g   40%     2  midnight total
    Daisy        0h         0  2027-01-10  18,000 g  24,000 g   25%     1  midnight total

    Overdue: 0

    Not judged: 1
    Bella

    Away: 0

    Fine: 0

    """

  expect_list(log_after_outage(), "--fallback --max-gap 72h", expected)
}

test "both kinds of day make one run, and a day that was judged isn't overruled" with scenarios {
  start = "2027-01-01T06:00:00+01:00"
  log = header
    + milkings("Bella", start, usual(9))
    + milkings("Bella", "2027-01-06T01:00:00+01:00", [19000])
    + milkings("Clover", start, usual(6) + List.filled(5, 6000))
    + milkings("Daisy", start, usual(6) + [9000, 9000] + usual(3))

  expected = """
    Cows at 2027-01-06 06:00: 3

    Dropping: 2
    cow     waiting  attempts  date          spread     usual  down  days  note
    Clover       0h         0  2027-01-05  12,000 g  19,000 g   36%     2
    Daisy        0h         0  2027-01-04  18,000 g  24,000 g   25%     1  midnight total

    Overdue: 0

    Not judged: 0

    Away: 0

    Fine: 1

    """

  expect_list(log, "--fallback", expected)
}

test "midnight totals that flag nothing don't clear a cow" with scenarios {
  start = "2027-01-01T06:00:00+01:00"
  log = header
    + milkings("Bella", start, usual(6) + [9600, 9600, 9600])
    + milkings("Clover", start, usual(6) + [9600, 9599, 9600])
    + milkings("Daisy", start, usual(6))
    + milkings("Daisy", "2027-01-05T06:00:00+01:00", [18000])

  expected = """
    Cows at 2027-01-05 06:00: 3

    Dropping: 1
    cow     waiting  attempts  date          spread     usual  down  days  note
    Clover       0h         0  2027-01-04  19,199 g  24,000 g   20%     1  midnight total

    Overdue: 0

    Not judged: 2
    Bella, Daisy

    Away: 0

    Fine: 0

    """

  expect_list(log, "--fallback", expected)
}

test "a midnight drop has its own note, and comes after Away and before Overdue" with scenarios {
  log = header
    + milkings("Bella", "2027-01-01T06:00:00+01:00", usual(15))
    + milkings("Bella", "2027-01-09T12:00:00+01:00", [15000])
    + milkings("Bella", "2027-01-09T18:00:00+01:00", [6000, 12000])
    + milkings("Clover", "2027-01-06T06:00:00+01:00", usual(6))
    + milkings("Daisy", "2027-01-05T06:00:00+01:00", usual(6) + [6000, 6000] + usual(2))
    + milkings("Ella", "2027-01-05T06:00:00+01:00", usual(6) + [6000, 6000, 12000])
    + milkings("Fern", "2027-01-06T06:00:00+01:00", usual(7))
    + """
      Clover,2027-01-09T02:00:00+01:00,8000,complete
      Clover,2027-01-10T04:00:00+01:00,13000,complete
      Ella,2027-01-09T15:00:00+01:00,9000,complete
      Ella,2027-01-10T03:00:00+01:00,500,interrupted
      Fern,2027-01-09T16:00:00+01:00,10000,complete
      """

  expected = """
    Cows at 2027-01-10 06:00: 5

    Dropping: 3
    cow     waiting  attempts  date          spread     usual  down  days  note
    Clover       2h         0  2027-01-09   8,000 g  24,000 g   66%     1  midnight total
    Ella        15h         1  2027-01-08  12,000 g  24,000 g   50%     1  midnight total
    Bella        0h         0  2027-01-09  18,000 g  22,714 g   20%     2  30h interval

    Overdue: 1
    cow   waiting  attempts
    Fern      14h         0

    Not judged: 0

    Away: 1
    Daisy

    Fine: 0

    """

  options = "--away away.csv --at 2027-01-10T06:00:00+01:00 --fallback"
  expect_list(log, options, expected, departures: "Daisy,2027-01-09")
}

// The log comes back on the evening of the 9th, so the old report flags both cows on that day.
test "with --fallback, a day that isn't fully covered is still no drop" with scenarios {
  (start, restart) = ("2027-01-01T06:00:00+01:00", "2027-01-09T18:00:00+01:00")
  log = header
    + milkings("Bella", start, usual(8))
    + milkings("Bella", restart, usual(4))
    + milkings("Clover", start, usual(8))
    + milkings("Clover", restart, [12000, 6000, 6000, 6000])

  expected = """
    Cows at 2027-01-11 06:00: 2

    Dropping: 1
    cow     waiting  attempts  date          spread     usual  down  days  note
    Clover       0h         0  2027-01-10  12,000 g  20,000 g   40%     1  midnight total

    Overdue: 0

    Not judged: 1
    Bella

    Away: 0

    Fine: 0

    """

  expect_list(log, "--max-gap 72h --fallback", expected)
}
