// Tests of --away, first with one file and then with several.
import server/scenarios { CommandResult, run_command, write_file }
import ../examples { january }
import ../main { with_tool }
import ./helpers { header, milkings, morning_log, sample_log, sample_report, usual }

type Third = Int where 0 <= it <= 2
type EarlyDay = Int where 3 <= it <= 9
data AwayRow { cow: Third, left_on: EarlyDay, file: Third }

test "milk after time away is her last remainder, even if the gap is too long" with scenarios {
  log = """
    cow,ended_at,grams,outcome
    Bella,2027-01-01T00:00:00+00:00,10000,complete
    Clover,2027-01-01T00:00:00+00:00,9000,complete
    Clover,2027-01-01T12:00:00+00:00,12000,complete
    Clover,2027-01-02T00:00:00+00:00,11000,complete
    Bella,2027-01-02T06:00:00+00:00,30000,complete
    Bella,2027-01-02T18:00:00+00:00,500,interrupted
    Clover,2027-01-03T00:00:00+00:00,24000,complete
    Bella,2027-01-20T04:00:00+00:00,1000,interrupted
    Bella,2027-01-20T12:00:00+00:00,8000,complete
    Bella,2027-01-21T00:00:00+00:00,12000,complete
    Bella,2027-01-25T00:00:00+00:00,11000,complete
    Bella,2027-01-25T03:00:00+00:00,200,interrupted
    """

  departures = """
    cow,left_on
    Bella,2027-01-25
    Clover,2027-01-01
    Bella,2027-01-02
    Zara,2027-01-02
    Bella,2027-01-02
    """

  expected = """
    cow,date,grams,kind
    Bella,2027-01-01,24000,full_day
    Bella,2027-01-02,6000,partial_day
    Bella,2027-01-20,12000,partial_day
    Bella,,10000,unassigned_no_start
    Bella,,200,unassigned_no_end
    Bella,,11000,unassigned_long_gap
    Bella,,9500,unassigned_away
    Clover,2027-01-01,12000,partial_day
    Clover,2027-01-02,24000,full_day
    Clover,,9000,unassigned_no_start
    Clover,,11000,unassigned_away

    """

  with_tool(() => {
    write_file("visits.csv", log)
    write_file("away.csv", departures)
    for file in ["away.csv", "-"] {
      expect run_command(
        "totals visits.csv --zone UTC --max-gap 72h --away {file}",
        input: departures,
      ) == CommandResult { stdout: expected }
    }
  })
}

test "with --away, a dry period is no drop, and a real drop after it appears" with scenarios {
  log = header
    + milkings("Bella", "2027-01-01T00:00:00+01:00", usual(12))
    + milkings("Bella", "2027-01-12T12:00:00+01:00", usual(10) + [6000, 6000])

  expected = """
    Warnings that appear: 1
    cow    date        midnight  usual    spread     usual
    Bella  2027-01-17  18,000 g         12,000 g  24,000 g

    Warnings that vanish: 1
    cow    date        midnight     usual       spread  usual
    Bella  2027-01-18   6,000 g  21,000 g  not covered

    Warnings that stay: 0

    Cows flagged on fully covered days
      only by spread totals    Bella
      only by midnight totals  none
      by both                  none

    Milk collected                                      276,000 g
      on fully covered days                             228,000 g
      on partly covered days                             24,000 g
      unassigned, up to a cow's first complete milking   12,000 g
      unassigned, with no complete milking after it           0 g
      unassigned, after a gap longer than --max-gap           0 g
      unassigned, after time away                        12,000 g

    """

  with_tool(() => {
    write_file("away.csv", "cow,left_on\nBella,2027-01-06\n")
    expect run_command("compare - --zone Europe/Amsterdam --away away.csv", input: log)
      == CommandResult { stdout: expected }
  })
}

test "with --away, the account has its line even if no cow left" with scenarios {
  last_line = "  unassigned, after time away                             0 g\n"
  with_tool(() => {
    write_file("away.csv", "cow,left_on\n")
    expect run_command("compare - --zone Europe/Amsterdam --away away.csv", input: sample_log)
      == CommandResult { stdout: sample_report.utf8_lossy() + last_line }
  })
}

test "a dry period in the first of two --away files isn't spread" with scenarios {
  log = """
    cow,ended_at,grams,outcome
    Bella,2027-01-01T18:00:00Z,8000,complete
    Bella,2027-03-01T06:00:00Z,8000,complete
    """

  expected = """
    cow,date,grams,kind
    Bella,,8000,unassigned_no_start
    Bella,,8000,unassigned_away

    """

  with_tool(() => {
    write_file("dry.csv", "cow,left_on\nBella,2027-01-01\n")
    write_file("sold.csv", "cow,left_on\n")
    expect run_command("totals - --zone UTC --away dry.csv --away sold.csv", input: log)
      == CommandResult { stdout: expected }
  })
}

test "each --away file has its own header, and one may be standard input" with scenarios {
  log = """
    cow,ended_at,grams,outcome
    Bella,2027-01-01T18:00:00Z,8000,complete
    Clover,2027-01-01T18:00:00Z,8000,complete
    Daisy,2027-01-01T18:00:00Z,8000,complete
    """

  expected = """
    Cows at 2027-02-01 06:00: 3

    Dropping: 0

    Overdue: 1
    cow     waiting  attempts
    Clover     732h         0

    Not judged: 0

    Away: 2
    Bella, Daisy

    Fine: 0

    """

  with_tool(() => {
    write_file("log.csv", log)
    write_file("dry.csv", "cow,left_on\nBella,2027-01-01\n")
    expect run_command(
      "morning log.csv --zone UTC --at 2027-02-01T06:00:00Z --away dry.csv --away -",
      input: "left_on,cow\n2027-01-01,Daisy\n",
    ) == CommandResult { stdout: expected }
  })
}

test "however the rows are shared among --away files, they count as one file" (
  rows: List<AwayRow>,
  first_file: Third,
) with scenarios {
  lines = rows.map(row => "{["Bella", "Ella", "Hazel"][row.cow]},{january(row.left_on)}\n")
  with_tool(() => {
    write_file("log.csv", morning_log())
    write_file("all.csv", "cow,left_on\n" + lines.join(""))
    var options = ""
    for turn in 0..3 {
      file = (first_file + turn) % 3
      var text = "cow,left_on\n"
      for index, row in rows {
        if row.file == file { text += lines[index] }
      }

      write_file("{file}.csv", text)
      options += " --away {file}.csv"
    }

    for command in ["totals", "compare", "morning"] {
      expected = run_command("{command} log.csv --zone UTC --away all.csv")
      expect expected.exit_code == 0
      expect run_command("{command} log.csv --zone UTC{options}") == expected
    }
  })
}
