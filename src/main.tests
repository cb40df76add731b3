// These tests run the real main on a simulated machine.
import glue
import sim
import server/scenarios { CommandResult, run_command, start_command, write_file }
import ./commands/helpers {
  header, milkings, morning_log, refusal, sample_log, sample_report, usual,
}
import ./examples { complete, interrupted, january, moment }
import ./old_report { Baseline, CowDay, Drop, OldReport, OldVisit, Total }

pub const short_log = """
  cow,ended_at,grams,outcome
  Bella,2027-01-01T20:00:00+01:00,9000,complete
  007,2027-01-02T03:00:00+01:00,700,interrupted
  Bella,2027-01-02T06:00:00+01:00,2500,interrupted
  Bella,2027-01-02T08:00:00+01:00,9500,complete
  Bella,2027-01-03T01:00:00+01:00,17000,complete
  Bella,2027-01-03T09:00:00+01:00,1200,interrupted
  """

pub fn with_tool(scene: fn()) {
  scenarios.run(main, autostart: false, files: [("short.csv", short_log)], scene)
}

test "totals lists each day and each remainder" with scenarios {
  expected = """
    cow,date,grams,kind
    007,,700,unassigned_no_end
    Bella,2027-01-01,4000,partial_day
    Bella,2027-01-02,24000,full_day
    Bella,2027-01-03,1000,partial_day
    Bella,,9000,unassigned_no_start
    Bella,,1200,unassigned_no_end

    """

  with_tool(() => {
    expect run_command("totals short.csv --zone Europe/Amsterdam")
      == CommandResult { stdout: expected }
    expect run_command("totals - --zone Europe/Amsterdam", input: short_log)
      == CommandResult { stdout: expected }
  })
}

test "a no-break space after a name doesn't hide the cow's drop" with scenarios {
  log = sample_log.replace("Clover,2027-01-04T05", "Clover\u{a0},2027-01-04T05")
  expect log.size > sample_log.size
  with_tool(() => {
    expect run_command("compare - --zone Europe/Amsterdam", input: log)
      == CommandResult { stdout: sample_report.utf8_lossy() }
  })
}

test "milk after time away is her last remainder, even if the gap is too long" with scenarios {
  log = """
    cow,ended_at,grams,outcome
    Bella,2027-01-01T00:00:00+00:00,10000,complete
    Clover,2027-01-01T00:00:00+00:00,9000,complete
    Clover,2027-01-01T12:00:00+00:00,12000,complete
    Clover,2027-01-02T00:00:00+00:00,11000,complete
    Bella,2027-01-02T06:00:00+00:00,30000,complete
    Bella,2027-01-02T18:00:00+00:00,500,interrupted
    Clover,2027-01-03T00:00:00+00:00,24000,complete
    Bella,2027-01-20T04:00:00+00:00,1000,interrupted
    Bella,2027-01-20T12:00:00+00:00,8000,complete
    Bella,2027-01-21T00:00:00+00:00,12000,complete
    Bella,2027-01-25T00:00:00+00:00,11000,complete
    Bella,2027-01-25T03:00:00+00:00,200,interrupted
    """

  departures = """
    cow,left_on
    Bella,2027-01-25
    Clover,2027-01-01
    Bella,2027-01-02
    Zara,2027-01-02
    Bella,2027-01-02
    """

  expected = """
    cow,date,grams,kind
    Bella,2027-01-01,24000,full_day
    Bella,2027-01-02,6000,partial_day
    Bella,2027-01-20,12000,partial_day
    Bella,,10000,unassigned_no_start
    Bella,,200,unassigned_no_end
    Bella,,11000,unassigned_long_gap
    Bella,,9500,unassigned_away
    Clover,2027-01-01,12000,partial_day
    Clover,2027-01-02,24000,full_day
    Clover,,9000,unassigned_no_start
    Clover,,11000,unassigned_away

    """

  with_tool(() => {
    write_file("visits.csv", log)
    write_file("away.csv", departures)
    for file in ["away.csv", "-"] {
      expect run_command(
        "totals visits.csv --zone UTC --max-gap 72h --away {file}",
        input: departures,
      ) == CommandResult { stdout: expected }
    }
  })
}

test "with --away, a dry period is no drop, and a real drop after it appears" with scenarios {
  log = header
    + milkings("Bella", "2027-01-01T00:00:00+01:00", usual(12))
    + milkings("Bella", "2027-01-12T12:00:00+01:00", usual(10) + [6000, 6000])

  expected = """
    Warnings that appear: 1
    cow    date        midnight  usual    spread     usual
    Bella  2027-01-17  18,000 g         12,000 g  24,000 g

    Warnings that vanish: 1
    cow    date        midnight     usual       spread  usual
    Bella  2027-01-18   6,000 g  21,000 g  not covered

    Warnings that stay: 0

    Cows flagged on fully covered days
      only by spread totals    Bella
      only by midnight totals  none
      by both                  none

    Milk collected                                      276,000 g
      on fully covered days                             228,000 g
      on partly covered days                             24,000 g
      unassigned, up to a cow's first complete milking   12,000 g
      unassigned, with no complete milking after it           0 g
      unassigned, after a gap longer than --max-gap           0 g
      unassigned, after time away                        12,000 g

    """

  with_tool(() => {
    write_file("away.csv", "cow,left_on\nBella,2027-01-06\n")
    expect run_command("compare - --zone Europe/Amsterdam --away away.csv", input: log)
      == CommandResult { stdout: expected }
  })
}

test "with --away, the account has its line even if no cow left" with scenarios {
  last_line = "  unassigned, after time away                             0 g\n"
  with_tool(() => {
    write_file("away.csv", "cow,left_on\n")
    expect run_command("compare - --zone Europe/Amsterdam --away away.csv", input: sample_log)
      == CommandResult { stdout: sample_report.utf8_lossy() + last_line }
  })
}

test "a file of departures is refused as a log is, with its name" with scenarios {
  with_tool(() => {
    write_file("away.csv", "cow,left_on\nBella,2027-01-04\nZara,2027-02-30\n")
    write_file("binary.csv", [0xff])
    for command in ["totals", "compare", "morning"] {
      expect run_command("{command} short.csv --zone UTC --away away.csv")
        == refusal(1, "away.csv: left_on: must be a date, such as 2026-01-02, on line 3")
      expect run_command("{command} short.csv --zone UTC --away binary.csv")
        == refusal(1, "binary.csv: it isn't UTF-8 text")
      expect run_command("{command} short.csv --zone UTC --away x")
        == refusal(2, `"x": no such file or folder`)
      expect run_command("{command} - --zone UTC --away -", input: short_log)
        == refusal(2, "the log and --away can't both be standard input")
    }
  })
}

test "a dry period in the first of two --away files isn't spread" with scenarios {
  log = """
    cow,ended_at,grams,outcome
    Bella,2027-01-01T18:00:00Z,8000,complete
    Bella,2027-03-01T06:00:00Z,8000,complete
    """

  expected = """
    cow,date,grams,kind
    Bella,,8000,unassigned_no_start
    Bella,,8000,unassigned_away

    """

  with_tool(() => {
    write_file("dry.csv", "cow,left_on\nBella,2027-01-01\n")
    write_file("sold.csv", "cow,left_on\n")
    expect run_command("totals - --zone UTC --away dry.csv --away sold.csv", input: log)
      == CommandResult { stdout: expected }
  })
}

test "each --away file has its own header, and one may be standard input" with scenarios {
  log = """
    cow,ended_at,grams,outcome
    Bella,2027-01-01T18:00:00Z,8000,complete
    Clover,2027-01-01T18:00:00Z,8000,complete
    Daisy,2027-01-01T18:00:00Z,8000,complete
    """

  expected = """
    Cows at 2027-02-01 06:00: 3

    Dropping: 0

    Overdue: 1
    cow     waiting  attempts
    Clover     732h         0

    Not judged: 0

    Away: 2
    Bella, Daisy

    Fine: 0

    """

  with_tool(() => {
    write_file("log.csv", log)
    write_file("dry.csv", "cow,left_on\nBella,2027-01-01\n")
    expect run_command(
      "morning log.csv --zone UTC --at 2027-02-01T06:00:00Z --away dry.csv --away -",
      input: "left_on,cow\n2027-01-01,Daisy\n",
    ) == CommandResult { stdout: expected }
  })
}

test "the first --away file that's bad or unreadable fails the run" with scenarios {
  missing = refusal(2, `"missing.csv": no such file or folder`)
  bad = refusal(1, "bad.csv: left_on: there's no column with this name, on line 1")
  with_tool(() => {
    write_file("sold.csv", "cow,left_on\n")
    write_file("bad.csv", "cow\n")
    for command in ["totals", "compare", "morning"] {
      start = "{command} short.csv --zone UTC"
      expect run_command("{start} --away missing.csv --away sold.csv") == missing
      expect run_command("{start} --away missing.csv --away bad.csv") == missing
      expect run_command("{start} --away sold.csv --away bad.csv --away missing.csv") == bad
    }
  })
}

type Third = Int where 0 <= it <= 2
type EarlyDay = Int where 3 <= it <= 9
data AwayRow { cow: Third, left_on: EarlyDay, file: Third }

test "however the rows are shared among --away files, they count as one file" (
  rows: List<AwayRow>,
  first_file: Third,
) with scenarios {
  lines = rows.map(row => "{["Bella", "Ella", "Hazel"][row.cow]},{january(row.left_on)}\n")
  with_tool(() => {
    write_file("log.csv", morning_log())
    write_file("all.csv", "cow,left_on\n" + lines.join(""))
    var options = ""
    for turn in 0..3 {
      file = (first_file + turn) % 3
      var text = "cow,left_on\n"
      for index, row in rows {
        if row.file == file { text += lines[index] }
      }

      write_file("{file}.csv", text)
      options += " --away {file}.csv"
    }

    for command in ["totals", "compare", "morning"] {
      expected = run_command("{command} log.csv --zone UTC --away all.csv")
      expect expected.exit_code == 0
      expect run_command("{command} log.csv --zone UTC{options}") == expected
    }
  })
}

test "standard input can only be named once, counting the log" with scenarios {
  with_tool(() => {
    for command in ["totals", "compare", "morning"] {
      expect run_command("{command} short.csv --zone UTC --away - --away x --away -")
        == refusal(2, "only one --away file can be standard input")
      expect run_command("{command} - --zone UTC --away - --away x", input: short_log)
        == refusal(2, "the log and --away can't both be standard input")
    }
  })
}

test "for the other options, the last value wins" with scenarios {
  earlier = "--zone Asia/Tokyo --max-gap 1h --overdue 1h --at 2027-01-02T09:00:00Z"
  last = "--zone UTC --max-gap 72h --overdue 9h --at 2027-01-08T08:00:00Z"
  with_tool(() => {
    outcome = run_command("morning - {earlier} {last}", input: sample_log)
    expect outcome.exit_code == 0 and outcome == run_command("morning - {last}", input: sample_log)
  })
}

test "morning refuses a log that's only bad after its time" with scenarios {
  command = "morning - --zone UTC --at 2026-01-01T00:00:00Z"
  row = "Bella,2027-01-01T00:00:00Z,5,complete\n"
  with_tool(() => {
    expect run_command(command, input: header + row + row)
      == refusal(1, "cow Bella has two visits that end at 2027-01-01T00:00:00Z")
    expect run_command(command, input: header + row.replace(",5,", ",-5,"))
      == refusal(1, "grams: must be from 0 to 4294967295, on line 2")
  })
}

test "only morning takes --at and --overdue, and only with valid values" with scenarios {
  with_tool(() => {
    for (command, option, value) in [
      ("totals", "--at", "2027-01-04T06:00:00+01:00"),
      ("compare", "--at", "2027-01-04T06:00:00+01:00"),
      ("totals", "--overdue", "12h"),
      ("compare", "--overdue", "12h"),
      ("morning", "--at", "2027-01-04T06:00:00"),
      ("morning", "--at", "9999-01-01T00:00:00Z"),
      ("morning", "--overdue", "0s"),
      ("morning", "--overdue", "-1h"),
    ] {
      outcome = run_command("{command} short.csv --zone UTC {option} {value}")
      expect outcome.exit_code == 2 and outcome.stdout == "" and outcome.stderr.contains(option)
    }
  })
}

test "only morning takes --fallback, and with no value" with scenarios {
  with_tool(() => {
    for (command, option) in [
      ("compare", "--fallback"),
      ("totals", "--fallback"),
      ("morning", "--fallback=yes"),
    ] {
      outcome = run_command("{command} short.csv --zone Europe/Amsterdam {option}")
      expect outcome.exit_code == 2 and outcome.stdout == ""
      expect outcome.stderr.contains("--fallback")
    }
  })
}

test "the first and last times that are allowed work in the furthest zones" with scenarios {
  log = """
    cow,ended_at,grams,outcome
    Bella,0002-01-01T00:00:00Z,4294967295,complete
    Bella,0002-01-04T00:00:00Z,4294967295,complete
    Clover,9998-12-28T00:00:00Z,4294967295,complete
    Clover,9998-12-31T23:59:59Z,4294967295,complete
    """

  with_tool(() => {
    expect run_command("morning - --zone Etc/GMT+12 --at 0002-01-01T00:00:00Z", input: log).stdout
      .starts_with("Cows at 0001-12-31 12:00: 1\n")
    expect run_command("morning - --zone Etc/GMT-14", input: log).stdout
      .starts_with("Cows at 9999-01-01 13:59: 2\n")

    for name in ["Etc/GMT+12", "Etc/GMT-14"] {
      outcome = run_command("compare - --zone {name}", input: log)
      expect outcome.exit_code == 0 and outcome.stdout.contains("17,179,869,180 g")
    }
  })
}

test "the last days, which the proofs leave out, get their own milk" with scenarios {
  log = """
    cow,ended_at,grams,outcome
    Bella,9998-12-30T20:00:00+14:00,9000,complete
    Bella,9998-12-31T12:00:00+14:00,16000,complete
    Bella,9999-01-01T03:00:00+14:00,15000,complete
    """

  expected = """
    cow,date,grams,kind
    Bella,9998-12-30,4000,partial_day
    Bella,9998-12-31,24000,full_day
    Bella,9999-01-01,3000,partial_day
    Bella,,9000,unassigned_no_start

    """

  with_tool(() => {
    expect run_command("totals - --zone Etc/GMT-14", input: log)
      == CommandResult { stdout: expected }
  })
}

test "a failure in Python is reported, and isn't taken for a healthy herd" {
  OldReport.flag_drops.answer_next(glue.LibraryError { message: "broken" })
  expect compare([], [], Zone.new_utc()) fails Failure {
    exit_code: 4,
    message: "the old module failed: broken",
  }
}

// A call into Python panics like this if Python's process ends.
type CrashingReport {}

CrashingReport is OldReport {
  fn daily_totals(self, _log: [OldVisit]) -> List<Total> { [] }
  fn flag_drops(self, _totals: [Total]) -> List<Drop> { panic("Python's process ended") }
  fn baseline(self) -> Baseline { Baseline { days: 7, min_totals: 3 } }
}

test "a crash in Python is the old module's failure" with OldReport = CrashingReport {} {
  sim.allow_panics(1)
  expect compare([], [], Zone.new_utc()) fails Failure {
    exit_code: 4,
    message: "the old module failed: it crashed, or gave an answer that can't be read",
  }
}

test "midnight totals that lose a cow's milk are reported" {
  OldReport.daily_totals.answer_next([])
  log = [complete(5, 900)]
  expect compare(log, yields.of_herd(log, Zone.new_utc()), Zone.new_utc()) fails Failure {
    exit_code: 4,
    message: "the old module failed: its totals for cow Bella don't add up to the milk collected",
  }
}

test "midnight totals that lose a day of 0 g are reported, though they add up" {
  log = [complete(5, 900), interrupted(30, 0)]
  herd = yields.of_herd(log, Zone.new_utc())
  first = Total { day: CowDay { cow: "Bella", date: january(1) }, grams: 900 }
  OldReport.daily_totals.answer_next([first])
  expect compare(log, herd, Zone.new_utc()) fails Failure {
    exit_code: 4,
    message: "the old module failed: it gave no total for cow Bella on 2027-01-02, despite a visit",
  }

  OldReport.daily_totals.answer_next([Total { ..first, grams: 0 }, first])
  expect compare(log[..1], herd, Zone.new_utc()) fails Failure {
    exit_code: 4,
    message: "the old module failed: it gave two totals for cow Bella on 2027-01-01",
  }
}

test "a spreadsheet can't run a cow's name" with scenarios {
  with_tool(() => {
    expect run_command(
      "totals - --zone UTC",
      input: header + "=1,2027-01-01T00:00:00Z,5,complete",
    ).stdout.contains("'=1")
  })
}

test "a cow's name can't clear the screen" with scenarios {
  log = header + "Bella\u{1b}[2J,2027-01-01T00:00:00Z,5,complete"
  with_tool(() => {
    for command in ["totals", "compare", "morning"] {
      expect run_command("{command} - --zone UTC", input: log)
        == refusal(1, "cow: can't contain a control character or a direction mark, on line 2")
    }
  })
}

test "a log that can't be trusted is refused, and nothing is printed" with scenarios {
  row = "Bella,2027-01-01T00:00:00Z,5,complete\n"
  with_tool(() => {
    expect run_command(
      "totals - --zone UTC",
      input: header + row + "Bella,2027-01-02T00:00:00Z,-5,complete",
    ) == refusal(1, "grams: must be from 0 to 4294967295, on line 3")
    expect run_command("totals - --zone UTC", input: header + row + row)
      == refusal(1, "cow Bella has two visits that end at 2027-01-01T00:00:00Z")
    expect run_command("totals - --zone UTC", input: [0xff])
      == refusal(1, "the log isn't UTF-8 text")
  })
}

const stray_quote = "a cell contains a line break, which may come from a stray quote"

test "two stray quotes in remarks can't swallow the visits between them" with scenarios {
  log = """
    cow,ended_at,grams,outcome,remark
    Bella,2027-01-01T00:00:00Z,1000,complete,
    Bella,2027-01-01T08:00:00Z,9000,complete,"kicked
    Bella,2027-01-01T16:00:00Z,9000,complete,
    Bella,2027-01-02T00:00:00Z,9000,complete,liner 2"
    Bella,2027-01-02T08:00:00Z,9000,complete,

    """

  with_tool(() => {
    for command in ["totals", "compare", "morning"] {
      expect run_command("{command} - --zone UTC", input: log)
        == refusal(1, "{stray_quote}, on line 3")
    }
  })
}

test "a stray quote in the header can't swallow the first visit" with scenarios {
  log = """
    cow,ended_at,grams,outcome,"remark
    Bella,2027-01-01T00:00:00Z,1000,complete,"
    Bella,2027-01-01T08:00:00Z,9000,complete,

    """

  with_tool(() => {
    for command in ["totals", "compare", "morning"] {
      expect run_command("{command} - --zone UTC", input: log.replace("\n", "\r\n"))
        == refusal(1, "{stray_quote}, on line 1")
    }
  })
}

test "a quoted cell within one line may have commas and doubled quotes" with scenarios {
  log = [
    `cow,ended_at,grams,outcome,remark`,
    `"Bella",2027-01-01T00:00:00Z,1000,complete,""`,
    `Bella,2027-01-01T08:00:00Z,9000,complete,"kicked, twice"`,
    "",
    `Bella,2027-01-01T16:00:00Z,9000,complete,`,
    `Bella,2027-01-02T00:00:00Z,9000,complete,"liner 2"""`,
    `Bella,2027-01-02T08:00:00Z,9000,complete,"ok"`,
  ].join("\r\n")

  expected = """
    cow,date,grams,kind
    Bella,2027-01-01,27000,full_day
    Bella,2027-01-02,9000,partial_day
    Bella,,1000,unassigned_no_start

    """

  with_tool(() => {
    expect run_command("totals - --zone UTC", input: log) == CommandResult { stdout: expected }
  })
}

test "a wrong command line is refused" with scenarios {
  with_tool(() => {
    expect run_command("totals x --zone UTC") == refusal(2, `"x": no such file or folder`)
    expect run_command("totals short.csv --zone Barn")
      == refusal(2, "there's no time zone named Barn")
    expect run_command("totals short.csv").exit_code == 2
    expect run_command("totals short.csv --zone UTC --max-gap 0s").exit_code == 2
    expect run_command("--help").stdout.contains("usage")
  })
}

// Changes one byte of a valid log, or truncates the log there.
test "a damaged log is either totaled or refused" (position: u16, new_byte: u8?) with scenarios {
  var input = copy short_log.bytes
  index = Int(position) % input.size
  if new_byte is some(byte) { input[index] = byte } else { input.truncate(index) }
  with_tool(() => {
    outcome = run_command("totals - --zone UTC", input: input)
    expect (outcome.exit_code, outcome.stdout.is_empty()) is (0, false) | (1, true)
  })
}

test "a reader that goes away ends the tool with 141" with scenarios {
  with_tool(() => {
    process = start_command("totals short.csv --zone UTC")
    process.close_output()
    expect process.wait_for_exit(1m) == 141
  })
}
