// Tests of how the commands read the log and the --away files, and of which they refuse.
import server/scenarios { CommandResult, run_command, write_file }
import ../main { short_log, with_tool }
import ./helpers { header, refusal, sample_log, sample_report }

const stray_quote = "a cell contains a line break, which may come from a stray quote"

test "a no-break space after a name doesn't hide the cow's drop" with scenarios {
  log = sample_log.replace("Clover,2027-01-04T05", "Clover\u{a0},2027-01-04T05")
  expect log.size > sample_log.size
  with_tool(() => {
    expect run_command("compare - --zone Europe/Amsterdam", input: log)
      == CommandResult { stdout: sample_report.utf8_lossy() }
  })
}

test "a quoted cell within one line may have commas and doubled quotes" with scenarios {
  log = [
    `cow,ended_at,grams,outcome,remark`,
    `"Bella",2027-01-01T00:00:00Z,1000,complete,""`,
    `Bella,2027-01-01T08:00:00Z,9000,complete,"kicked, twice"`,
    "",
    `Bella,2027-01-01T16:00:00Z,9000,complete,`,
    `Bella,2027-01-02T00:00:00Z,9000,complete,"liner 2"""`,
    `Bella,2027-01-02T08:00:00Z,9000,complete,"ok"`,
  ].join("\r\n")

  expected = """
    cow,date,grams,kind
    Bella,2027-01-01,27000,full_day
    Bella,2027-01-02,9000,partial_day
    Bella,,1000,unassigned_no_start

    """

  with_tool(() => {
    expect run_command("totals - --zone UTC", input: log) == CommandResult { stdout: expected }
  })
}

test "the first and last times that are allowed work in the furthest zones" with scenarios {
  log = """
    cow,ended_at,grams,outcome
    Bella,0002-01-01T00:00:00Z,4294967295,complete
    Bella,0002-01-04T00:00:00Z,4294967295,complete
    Clover,9998-12-28T00:00:00Z,4294967295,complete
    Clover,9998-12-31T23:59:59Z,4294967295,complete
    """

  with_tool(() => {
    expect run_command("morning - --zone Etc/GMT+12 --at 0002-01-01T00:00:00Z", input: log).stdout
      .starts_with("Cows at 0001-12-31 12:00: 1\n")
    expect run_command("morning - --zone Etc/GMT-14", input: log).stdout
      .starts_with("Cows at 9999-01-01 13:59: 2\n")

    for name in ["Etc/GMT+12", "Etc/GMT-14"] {
      outcome = run_command("compare - --zone {name}", input: log)
      expect outcome.exit_code == 0 and outcome.stdout.contains("17,179,869,180 g")
    }
  })
}

test "a log that can't be trusted is refused, and nothing is printed" with scenarios {
  row = "Bella,2027-01-01T00:00:00Z,5,complete\n"
  with_tool(() => {
    expect run_command(
      "totals - --zone UTC",
      input: header + row + "Bella,2027-01-02T00:00:00Z,-5,complete",
    ) == refusal(1, "grams: must be from 0 to 4294967295, on line 3")
    expect run_command("totals - --zone UTC", input: header + row + row)
      == refusal(1, "cow Bella has two visits that end at 2027-01-01T00:00:00Z")
    expect run_command("totals - --zone UTC", input: [0xff])
      == refusal(1, "the log isn't UTF-8 text")
  })
}

test "a cow's name can't clear the screen" with scenarios {
  log = header + "Bella\u{1b}[2J,2027-01-01T00:00:00Z,5,complete"
  with_tool(() => {
    for command in ["totals", "compare", "morning"] {
      expect run_command("{command} - --zone UTC", input: log)
        == refusal(1, "cow: can't contain a control character or a direction mark, on line 2")
    }
  })
}

test "two stray quotes in remarks can't swallow the visits between them" with scenarios {
  log = """
    cow,ended_at,grams,outcome,remark
    Bella,2027-01-01T00:00:00Z,1000,complete,
    Bella,2027-01-01T08:00:00Z,9000,complete,"kicked
    Bella,2027-01-01T16:00:00Z,9000,complete,
    Bella,2027-01-02T00:00:00Z,9000,complete,liner 2"
    Bella,2027-01-02T08:00:00Z,9000,complete,

    """

  with_tool(() => {
    for command in ["totals", "compare", "morning"] {
      expect run_command("{command} - --zone UTC", input: log)
        == refusal(1, "{stray_quote}, on line 3")
    }
  })
}

test "a stray quote in the header can't swallow the first visit" with scenarios {
  log = """
    cow,ended_at,grams,outcome,"remark
    Bella,2027-01-01T00:00:00Z,1000,complete,"
    Bella,2027-01-01T08:00:00Z,9000,complete,

    """

  with_tool(() => {
    for command in ["totals", "compare", "morning"] {
      expect run_command("{command} - --zone UTC", input: log.replace("\n", "\r\n"))
        == refusal(1, "{stray_quote}, on line 1")
    }
  })
}

test "morning refuses a log that's only bad after its time" with scenarios {
  command = "morning - --zone UTC --at 2026-01-01T00:00:00Z"
  row = "Bella,2027-01-01T00:00:00Z,5,complete\n"
  with_tool(() => {
    expect run_command(command, input: header + row + row)
      == refusal(1, "cow Bella has two visits that end at 2027-01-01T00:00:00Z")
    expect run_command(command, input: header + row.replace(",5,", ",-5,"))
      == refusal(1, "grams: must be from 0 to 4294967295, on line 2")
  })
}

test "morning refuses a later visit that's repeated with another offset" with scenarios {
  log = """
    cow,ended_at,grams,outcome
    Bella,2027-01-01T05:00:00Z,8000,complete
    Bella,2027-01-02T05:00:00Z,8000,complete
    Bella,2027-01-02T06:00:00+01:00,300,interrupted
    """

  with_tool(() => {
    expect run_command("morning - --zone UTC --at 2027-01-01T12:00:00Z", input: log)
      == refusal(1, "cow Bella has two visits that end at 2027-01-02T05:00:00Z")
  })
}

// Changes one byte of a valid log, or truncates the log there.
test "a damaged log is either totaled or refused" (position: u16, new_byte: u8?) with scenarios {
  var input = copy short_log.bytes
  index = Int(position) % input.size
  if new_byte is some(byte) { input[index] = byte } else { input.truncate(index) }
  with_tool(() => {
    outcome = run_command("totals - --zone UTC", input: input)
    expect (outcome.exit_code, outcome.stdout.is_empty()) is (0, false) | (1, true)
  })
}

test "a file of departures is refused as a log is, with its name" with scenarios {
  with_tool(() => {
    write_file("away.csv", "cow,left_on\nBella,2027-01-04\nZara,2027-02-30\n")
    write_file("binary.csv", [0xff])
    for command in ["totals", "compare", "morning"] {
      expect run_command("{command} short.csv --zone UTC --away away.csv")
        == refusal(1, "away.csv: left_on: must be a date, such as 2026-01-02, on line 3")
      expect run_command("{command} short.csv --zone UTC --away binary.csv")
        == refusal(1, "binary.csv: it isn't UTF-8 text")
      expect run_command("{command} short.csv --zone UTC --away x")
        == refusal(2, `"x": no such file or folder`)
      expect run_command("{command} - --zone UTC --away -", input: short_log)
        == refusal(2, "the log and --away can't both be standard input")
    }
  })
}

test "the first --away file that's bad or unreadable fails the run" with scenarios {
  missing = refusal(2, `"missing.csv": no such file or folder`)
  bad = refusal(1, "bad.csv: left_on: there's no column with this name, on line 1")
  with_tool(() => {
    write_file("sold.csv", "cow,left_on\n")
    write_file("bad.csv", "cow\n")
    for command in ["totals", "compare", "morning"] {
      start = "{command} short.csv --zone UTC"
      expect run_command("{start} --away missing.csv --away sold.csv") == missing
      expect run_command("{start} --away missing.csv --away bad.csv") == missing
      expect run_command("{start} --away sold.csv --away bad.csv --away missing.csv") == bad
    }
  })
}
