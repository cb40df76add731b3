// These tests run the real main on a simulated machine.
import glue
import sim
import server/scenarios { CommandResult, run_command, start_command, write_file }
import ./commands/helpers { header, refusal, sample_log, sample_report }
import ./examples { complete, interrupted, january, moment }
import ./old_report { Baseline, CowDay, Drop, OldReport, OldVisit, Total }

pub const short_log = """
  cow,ended_at,grams,outcome
  Bella,2027-01-01T20:00:00+01:00,9000,complete
  007,2027-01-02T03:00:00+01:00,700,interrupted
  Bella,2027-01-02T06:00:00+01:00,2500,interrupted
  Bella,2027-01-02T08:00:00+01:00,9500,complete
  Bella,2027-01-03T01:00:00+01:00,17000,complete
  Bella,2027-01-03T09:00:00+01:00,1200,interrupted
  """

pub fn with_tool(scene: fn()) {
  scenarios.run(main, autostart: false, files: [("short.csv", short_log)], scene)
}

test "a file of departures is refused as a log is, with its name" with scenarios {
  with_tool(() => {
    write_file("away.csv", "cow,left_on\nBella,2027-01-04\nZara,2027-02-30\n")
    write_file("binary.csv", [0xff])
    for command in ["totals", "compare", "morning"] {
      expect run_command("{command} short.csv --zone UTC --away away.csv")
        == refusal(1, "away.csv: left_on: must be a date, such as 2026-01-02, on line 3")
      expect run_command("{command} short.csv --zone UTC --away binary.csv")
        == refusal(1, "binary.csv: it isn't UTF-8 text")
      expect run_command("{command} short.csv --zone UTC --away x")
        == refusal(2, `"x": no such file or folder`)
      expect run_command("{command} - --zone UTC --away -", input: short_log)
        == refusal(2, "the log and --away can't both be standard input")
    }
  })
}

test "the first --away file that's bad or unreadable fails the run" with scenarios {
  missing = refusal(2, `"missing.csv": no such file or folder`)
  bad = refusal(1, "bad.csv: left_on: there's no column with this name, on line 1")
  with_tool(() => {
    write_file("sold.csv", "cow,left_on\n")
    write_file("bad.csv", "cow\n")
    for command in ["totals", "compare", "morning"] {
      start = "{command} short.csv --zone UTC"
      expect run_command("{start} --away missing.csv --away sold.csv") == missing
      expect run_command("{start} --away missing.csv --away bad.csv") == missing
      expect run_command("{start} --away sold.csv --away bad.csv --away missing.csv") == bad
    }
  })
}

test "standard input can only be named once, counting the log" with scenarios {
  with_tool(() => {
    for command in ["totals", "compare", "morning"] {
      expect run_command("{command} short.csv --zone UTC --away - --away x --away -")
        == refusal(2, "only one --away file can be standard input")
      expect run_command("{command} - --zone UTC --away - --away x", input: short_log)
        == refusal(2, "the log and --away can't both be standard input")
    }
  })
}

test "for the other options, the last value wins" with scenarios {
  earlier = "--zone Asia/Tokyo --max-gap 1h --overdue 1h --at 2027-01-02T09:00:00Z"
  last = "--zone UTC --max-gap 72h --overdue 9h --at 2027-01-08T08:00:00Z"
  with_tool(() => {
    outcome = run_command("morning - {earlier} {last}", input: sample_log)
    expect outcome.exit_code == 0 and outcome == run_command("morning - {last}", input: sample_log)
  })
}

test "morning refuses a log that's only bad after its time" with scenarios {
  command = "morning - --zone UTC --at 2026-01-01T00:00:00Z"
  row = "Bella,2027-01-01T00:00:00Z,5,complete\n"
  with_tool(() => {
    expect run_command(command, input: header + row + row)
      == refusal(1, "cow Bella has two visits that end at 2027-01-01T00:00:00Z")
    expect run_command(command, input: header + row.replace(",5,", ",-5,"))
      == refusal(1, "grams: must be from 0 to 4294967295, on line 2")
  })
}

test "only morning takes --at and --overdue, and only with valid values" with scenarios {
  with_tool(() => {
    for (command, option, value) in [
      ("totals", "--at", "2027-01-04T06:00:00+01:00"),
      ("compare", "--at", "2027-01-04T06:00:00+01:00"),
      ("totals", "--overdue", "12h"),
      ("compare", "--overdue", "12h"),
      ("morning", "--at", "2027-01-04T06:00:00"),
      ("morning", "--at", "9999-01-01T00:00:00Z"),
      ("morning", "--overdue", "0s"),
      ("morning", "--overdue", "-1h"),
    ] {
      outcome = run_command("{command} short.csv --zone UTC {option} {value}")
      expect outcome.exit_code == 2 and outcome.stdout == "" and outcome.stderr.contains(option)
    }
  })
}

test "only morning takes --fallback, and with no value" with scenarios {
  with_tool(() => {
    for (command, option) in [
      ("compare", "--fallback"),
      ("totals", "--fallback"),
      ("morning", "--fallback=yes"),
    ] {
      outcome = run_command("{command} short.csv --zone Europe/Amsterdam {option}")
      expect outcome.exit_code == 2 and outcome.stdout == ""
      expect outcome.stderr.contains("--fallback")
    }
  })
}

test "a failure in Python is reported, and isn't taken for a healthy herd" {
  OldReport.flag_drops.answer_next(glue.LibraryError { message: "broken" })
  expect compare([], [], Zone.new_utc()) fails Failure {
    exit_code: 4,
    message: "the old module failed: broken",
  }
}

// A call into Python panics like this if Python's process ends.
type CrashingReport {}

CrashingReport is OldReport {
  fn daily_totals(self, _log: [OldVisit]) -> List<Total> { [] }
  fn flag_drops(self, _totals: [Total]) -> List<Drop> { panic("Python's process ended") }
  fn baseline(self) -> Baseline { Baseline { days: 7, min_totals: 3 } }
}

test "a crash in Python is the old module's failure" with OldReport = CrashingReport {} {
  sim.allow_panics(1)
  expect compare([], [], Zone.new_utc()) fails Failure {
    exit_code: 4,
    message: "the old module failed: it crashed, or gave an answer that can't be read",
  }
}

test "midnight totals that lose a cow's milk are reported" {
  OldReport.daily_totals.answer_next([])
  log = [complete(5, 900)]
  expect compare(log, yields.of_herd(log, Zone.new_utc()), Zone.new_utc()) fails Failure {
    exit_code: 4,
    message: "the old module failed: its totals for cow Bella don't add up to the milk collected",
  }
}

test "midnight totals that lose a day of 0 g are reported, though they add up" {
  log = [complete(5, 900), interrupted(30, 0)]
  herd = yields.of_herd(log, Zone.new_utc())
  first = Total { day: CowDay { cow: "Bella", date: january(1) }, grams: 900 }
  OldReport.daily_totals.answer_next([first])
  expect compare(log, herd, Zone.new_utc()) fails Failure {
    exit_code: 4,
    message: "the old module failed: it gave no total for cow Bella on 2027-01-02, despite a visit",
  }

  OldReport.daily_totals.answer_next([Total { ..first, grams: 0 }, first])
  expect compare(log[..1], herd, Zone.new_utc()) fails Failure {
    exit_code: 4,
    message: "the old module failed: it gave two totals for cow Bella on 2027-01-01",
  }
}

test "a cow's name can't clear the screen" with scenarios {
  log = header + "Bella\u{1b}[2J,2027-01-01T00:00:00Z,5,complete"
  with_tool(() => {
    for command in ["totals", "compare", "morning"] {
      expect run_command("{command} - --zone UTC", input: log)
        == refusal(1, "cow: can't contain a control character or a direction mark, on line 2")
    }
  })
}

test "a log that can't be trusted is refused, and nothing is printed" with scenarios {
  row = "Bella,2027-01-01T00:00:00Z,5,complete\n"
  with_tool(() => {
    expect run_command(
      "totals - --zone UTC",
      input: header + row + "Bella,2027-01-02T00:00:00Z,-5,complete",
    ) == refusal(1, "grams: must be from 0 to 4294967295, on line 3")
    expect run_command("totals - --zone UTC", input: header + row + row)
      == refusal(1, "cow Bella has two visits that end at 2027-01-01T00:00:00Z")
    expect run_command("totals - --zone UTC", input: [0xff])
      == refusal(1, "the log isn't UTF-8 text")
  })
}

const stray_quote = "a cell contains a line break, which may come from a stray quote"

test "two stray quotes in remarks can't swallow the visits between them" with scenarios {
  log = """
    cow,ended_at,grams,outcome,remark
    Bella,2027-01-01T00:00:00Z,1000,complete,
    Bella,2027-01-01T08:00:00Z,9000,complete,"kicked
    Bella,2027-01-01T16:00:00Z,9000,complete,
    Bella,2027-01-02T00:00:00Z,9000,complete,liner 2"
    Bella,2027-01-02T08:00:00Z,9000,complete,

    """

  with_tool(() => {
    for command in ["totals", "compare", "morning"] {
      expect run_command("{command} - --zone UTC", input: log)
        == refusal(1, "{stray_quote}, on line 3")
    }
  })
}

test "a stray quote in the header can't swallow the first visit" with scenarios {
  log = """
    cow,ended_at,grams,outcome,"remark
    Bella,2027-01-01T00:00:00Z,1000,complete,"
    Bella,2027-01-01T08:00:00Z,9000,complete,

    """

  with_tool(() => {
    for command in ["totals", "compare", "morning"] {
      expect run_command("{command} - --zone UTC", input: log.replace("\n", "\r\n"))
        == refusal(1, "{stray_quote}, on line 1")
    }
  })
}

test "a wrong command line is refused" with scenarios {
  with_tool(() => {
    expect run_command("totals x --zone UTC") == refusal(2, `"x": no such file or folder`)
    expect run_command("totals short.csv --zone Barn")
      == refusal(2, "there's no time zone named Barn")
    expect run_command("totals short.csv").exit_code == 2
    expect run_command("totals short.csv --zone UTC --max-gap 0s").exit_code == 2
    expect run_command("--help").stdout.contains("usage")
  })
}

// Changes one byte of a valid log, or truncates the log there.
test "a damaged log is either totaled or refused" (position: u16, new_byte: u8?) with scenarios {
  var input = copy short_log.bytes
  index = Int(position) % input.size
  if new_byte is some(byte) { input[index] = byte } else { input.truncate(index) }
  with_tool(() => {
    outcome = run_command("totals - --zone UTC", input: input)
    expect (outcome.exit_code, outcome.stdout.is_empty()) is (0, false) | (1, true)
  })
}

test "a reader that goes away ends the tool with 141" with scenarios {
  with_tool(() => {
    process = start_command("totals short.csv --zone UTC")
    process.close_output()
    expect process.wait_for_exit(1m) == 141
  })
}

test "a no-break space after a name doesn't hide the cow's drop" with scenarios {
  log = sample_log.replace("Clover,2027-01-04T05", "Clover\u{a0},2027-01-04T05")
  expect log.size > sample_log.size
  with_tool(() => {
    expect run_command("compare - --zone Europe/Amsterdam", input: log)
      == CommandResult { stdout: sample_report.utf8_lossy() }
  })
}

test "the first and last times that are allowed work in the furthest zones" with scenarios {
  log = """
    cow,ended_at,grams,outcome
    Bella,0002-01-01T00:00:00Z,4294967295,complete
    Bella,0002-01-04T00:00:00Z,4294967295,complete
    Clover,9998-12-28T00:00:00Z,4294967295,complete
    Clover,9998-12-31T23:59:59Z,4294967295,complete
    """

  with_tool(() => {
    expect run_command("morning - --zone Etc/GMT+12 --at 0002-01-01T00:00:00Z", input: log).stdout
      .starts_with("Cows at 0001-12-31 12:00: 1\n")
    expect run_command("morning - --zone Etc/GMT-14", input: log).stdout
      .starts_with("Cows at 9999-01-01 13:59: 2\n")

    for name in ["Etc/GMT+12", "Etc/GMT-14"] {
      outcome = run_command("compare - --zone {name}", input: log)
      expect outcome.exit_code == 0 and outcome.stdout.contains("17,179,869,180 g")
    }
  })
}

test "a quoted cell within one line may have commas and doubled quotes" with scenarios {
  log = [
    `cow,ended_at,grams,outcome,remark`,
    `"Bella",2027-01-01T00:00:00Z,1000,complete,""`,
    `Bella,2027-01-01T08:00:00Z,9000,complete,"kicked, twice"`,
    "",
    `Bella,2027-01-01T16:00:00Z,9000,complete,`,
    `Bella,2027-01-02T00:00:00Z,9000,complete,"liner 2"""`,
    `Bella,2027-01-02T08:00:00Z,9000,complete,"ok"`,
  ].join("\r\n")

  expected = """
    cow,date,grams,kind
    Bella,2027-01-01,27000,full_day
    Bella,2027-01-02,9000,partial_day
    Bella,,1000,unassigned_no_start

    """

  with_tool(() => {
    expect run_command("totals - --zone UTC", input: log) == CommandResult { stdout: expected }
  })
}
