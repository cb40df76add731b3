// Tests of `morning`: its groups, its time, and who may be Fine.
import server/scenarios { CommandResult, run_command }
import ../main { with_tool }
import ./helpers {
  expect_list, header, list_of_one_not_judged, milkings, morning_log, refusal, usual,
}

test "morning puts each cow in the first group that fits" with scenarios {
  expected = """
    Cows at 2027-01-10 06:00: 7

    Dropping: 2
    cow     waiting  attempts  date          spread     usual  down  days
    Daisy       18h         2  2027-01-08  12,000 g  22,800 g   47%     2
    Clover       6h         0  2027-01-09  18,000 g  24,000 g   25%     1

    Overdue: 2
    cow    waiting  attempts
    Hazel      66h         0
    Fern       18h         1

    Not judged: 1
    Greta

    Away: 1
    Ella

    Fine: 1

    """

  options = "--away away.csv --at 2027-01-10T06:00:00+01:00"
  expect_list(morning_log(), options, expected, departures: "Ella,2027-01-06")
}

test "overdue cows are sorted by the exact time that really passed" with scenarios {
  log = """
    cow,ended_at,grams,outcome
    31,2027-03-27T10:00:00+01:00,400,interrupted
    31,2027-03-27T14:10:00+01:00,9000,complete
    8,2027-03-27T14:10:00+01:00,9000,complete
    12,2027-03-27T14:59:59+01:00,9000,complete
    7,2027-03-27T15:00:00+01:00,9000,complete
    40,2027-03-28T01:00:00+01:00,700,interrupted
    5,2027-03-28T05:00:00+02:00,9000,complete
    40,2027-03-28T06:00:00+02:00,300,interrupted
    """

  expected = """
    Cows at 2027-03-28 06:00: 6

    Dropping: 0

    Overdue: 4
    cow  waiting  attempts
    40     never         2
    31       14h         0
    8        14h         0
    12       14h         0

    Not judged: 2
    5, 7

    Away: 0

    Fine: 0

    """

  with_tool(() => {
    expect run_command("morning - --zone Europe/Amsterdam --overdue 14h", input: log)
      == CommandResult { stdout: expected }
  })
}

test "morning notes a long interval, and lists cows who are back from time away" with scenarios {
  log = header
    + milkings("Bella", "2027-01-03T00:00:00+01:00", usual(11) + [6000, 6000] + usual(2))
    + milkings("Clover", "2027-01-03T00:00:00+01:00", usual(12))
    + milkings("Clover", "2027-01-10T00:00:00+01:00", [17950])
    + milkings("Daisy", "2027-01-01T00:00:00+01:00", usual(4))
    + milkings("Daisy", "2027-01-06T12:00:00+01:00", usual(6) + [6000, 6000])
    + milkings("Ella", "2027-01-01T00:00:00+01:00", usual(4))
    + milkings("Fern", "2027-01-03T00:00:00+01:00", usual(9) + [6000, 6000] + usual(4))
    + milkings("Greta", "2027-01-03T00:00:00+01:00", usual(9) + List.filled(5, 6000))
    + "Ella,2027-01-10T05:00:00+01:00,300,interrupted"

  expected = """
    Cows at 2027-01-10 06:00: 6

    Dropping: 2
    cow     waiting  attempts  date          spread     usual  down  days  note
    Bella        6h         0  2027-01-08  12,000 g  24,000 g   50%     1
    Clover       6h         0  2027-01-09  11,967 g  22,997 g   47%     2  36h interval

    Overdue: 1
    cow   waiting  attempts
    Ella     186h         1

    Not judged: 1
    Daisy

    Away: 1
    Greta

    Fine: 1

    """

  departures = "Daisy,2027-01-02\nElla,2027-01-02\nGreta,2027-01-09\n"
  options = "--away away.csv --at 2027-01-10T06:00:00+01:00"
  expect_list(log, options, expected, departures: departures)
}

test "morning leaves out later visits, and a cow isn't away on her last day" with scenarios {
  expected = """
    Cows at 2027-01-06 23:59: 6

    Dropping: 0

    Overdue: 0

    Not judged: 6
    Bella, Clover, Daisy, Ella, Fern, Hazel

    Away: 0

    Fine: 0

    """

  options = "--away away.csv --at 2027-01-06T22:59:59Z"
  expect_list(morning_log(), options, expected, departures: "Ella,2027-01-06")
}

test "a log with no visits only has a morning list at a given time" with scenarios {
  expected = """
    Cows at 2027-01-10 05:00: 0

    Dropping: 0

    Overdue: 0

    Not judged: 0

    Away: 0

    Fine: 0

    """

  with_tool(() => {
    expect run_command("morning - --zone UTC", input: header)
      == refusal(2, "the log has no visits, so --at is needed")
    expect run_command("--at 2027-01-10T06:00+01:00 morning - --zone UTC", input: header)
      == CommandResult { stdout: expected }
  })
}

test "a cow isn't fine after a terrible day that's only partly covered" with scenarios {
  log = header
    + milkings("Bella", "2027-01-01T05:00:00Z", usual(27, 8h), 8h)
    + "Bella,2027-01-10T20:00:00Z,1000,complete\n"
    + milkings("Clover", "2027-01-01T05:00:00Z", usual(30, 8h), 8h)

  with_tool(() => {
    for option in ["", " --fallback"] {
      expect run_command("morning - --zone UTC --at 2027-01-11T06:00:00Z{option}", input: log)
        == list_of_one_not_judged("2027-01-11 06:00", "Bella", fine: 1)
    }
  })
}

test "just a fifth less for each second is fine, even after a day of 23 hours" with scenarios {
  var log: Text = header
  for (cow, grams) in [("Exact", 16000), ("Under", 15999)] {
    log += milkings(cow, "2026-03-24T00:00:00+01:00", usual(11))
    log += milkings(cow, "2026-03-29T12:00:00+02:00", [11000, 12000])
    log += milkings(cow, "2026-03-30T20:00:00+02:00", [grams])
  }

  command = "morning - --zone Europe/Amsterdam --at 2026-03-31T06:00:00+02:00"
  with_tool(() => {
    for option in ["", " --fallback"] {
      expect run_command(command + option, input: log)
        == list_of_one_not_judged("2026-03-31 06:00", "Under", fine: 1)
    }
  })
}

test "the fifth goes by the covered time on both sides of a hole in yesterday" with scenarios {
  var log: Text = header
  for (cow, grams) in [("Exact", 4800), ("Under", 4799)] {
    log += milkings(cow, "2027-01-01T00:00:00Z", usual(16, 8h), 8h)
    log += milkings(cow, "2027-01-06T04:00:00Z", [4000])
    log += milkings(cow, "2027-01-06T20:00:00Z", [16000, grams], 8h)
  }

  with_tool(() => {
    expect run_command("morning - --zone UTC --max-gap 8h --at 2027-01-07T06:00:00Z", input: log)
      == list_of_one_not_judged("2027-01-07 06:00", "Under", fine: 1)
  })
}

test "a cow who gives nothing isn't fine once that's her usual yield" with scenarios {
  log = header + milkings("Bella", "2027-01-01T05:00:00Z", usual(21, 8h) + List.filled(28, 0), 8h)
  with_tool(() => {
    expect run_command("morning - --zone UTC --at 2027-01-16T06:00:00Z", input: log).stdout
      .contains("Dropping: 1\n")
    for option in ["", " --fallback"] {
      expect run_command("morning - --zone UTC --at 2027-01-17T06:00:00Z{option}", input: log)
        == list_of_one_not_judged("2027-01-17 06:00", "Bella", fine: 0)
    }
  })
}
