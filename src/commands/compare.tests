// Tests of `compare`: its lists of warnings, and their notes.
import server/scenarios { CommandResult, run_command }
import ../main { with_tool }
import ./helpers { header, milkings, sample_log, sample_report, usual }

// Four days of records are missing, and she really drops on 12 January.
fn log_with_hole() -> Text {
  header
    + milkings("Bella", "2027-01-01T06:00:00+01:00", usual(10))
    + milkings("Bella", "2027-01-09T18:00:00+01:00", usual(5) + [6000, 6000] + usual(6))
}

test "compare reports on the sample herd" with scenarios {
  with_tool(() => {
    expect run_command("compare - --zone Europe/Amsterdam", input: sample_log)
      == CommandResult { stdout: sample_report.utf8_lossy() }
  })
}

test "a log with no visits has no warnings" with scenarios {
  with_tool(() => {
    outcome = run_command("compare - --zone UTC", input: header)
    expect outcome.exit_code == 0
    expect outcome.stdout.starts_with("Warnings that appear: 0\n\nWarnings that vanish: 0\n")
  })
}

test "a midnight total of 0 g keeps its warning" with scenarios {
  log = header + milkings("Bella", "2027-01-01T05:00:00Z", usual(21, 8h), 8h) + """
    Bella,2027-01-08T13:00:00Z,0,interrupted
    Bella,2027-01-09T05:00:00Z,32000,complete
    """

  expected = """
    Warnings that appear: 0

    Warnings that vanish: 1
    cow    date        midnight     usual    spread  usual
    Bella  2027-01-08       0 g  24,000 g  24,000 g

    Warnings that stay: 0

    Cows flagged on fully covered days
      only by spread totals    none
      only by midnight totals  Bella
      by both                  none

    Milk collected                                      200,000 g
      on fully covered days                             168,000 g
      on partly covered days                             24,000 g
      unassigned, up to a cow's first complete milking    8,000 g
      unassigned, with no complete milking after it           0 g
      unassigned, after a gap longer than --max-gap           0 g

    """

  with_tool(() => {
    expect run_command("compare - --zone UTC", input: log) == CommandResult { stdout: expected }
  })
}

test "a real drop on a cow's fourth day isn't taken for a false alarm" with scenarios {
  log = header
    + milkings("Bella", "2027-01-01T06:00:00+01:00", usual(6) + [6000, 6000] + usual(4))
    + milkings("Clover", "2027-01-01T11:00:00+01:00", usual(9))
    + milkings("Clover", "2027-01-06T01:00:00+01:00", [14000])
    + milkings("Clover", "2027-01-06T11:00:00+01:00", [10000, 12000])

  expected = """
    Warnings that appear: 0

    Warnings that vanish: 2
    cow     date        midnight     usual    spread  usual  note
    Bella   2027-01-04  12,000 g  24,000 g  15,000 g         not judged
    Clover  2027-01-05  12,000 g  24,000 g  24,000 g

    Warnings that stay: 0

    Cows flagged on fully covered days
      only by spread totals        none
      only by midnight totals      Clover
      by both                      none
      not judged by spread totals  Bella

    Milk collected                                      276,000 g
      on fully covered days                             180,000 g
      on partly covered days                             72,000 g
      unassigned, up to a cow's first complete milking   24,000 g
      unassigned, with no complete milking after it           0 g
      unassigned, after a gap longer than --max-gap           0 g

    """

  with_tool(() => {
    expect run_command("compare - --zone Europe/Amsterdam", input: log)
      == CommandResult { stdout: expected }
  })
}

test "a cow can be both flagged and not judged, and an uncovered day has no note" with scenarios {
  log = header
    + milkings("Daisy", "2027-01-01T00:00:00+01:00", usual(7) + [6000, 6000])
    + milkings("Fern", "2027-01-01T06:00:00+01:00", usual(6) + [8000, 8000, 4000, 4000] + usual(2))

  expected = """
    Warnings that appear: 0

    Warnings that vanish: 2
    cow    date        midnight     usual       spread  usual  note
    Daisy  2027-01-05   6,000 g  22,500 g  not covered
    Fern   2027-01-04  16,000 g  24,000 g     14,000 g         not judged

    Warnings that stay: 2
    cow    date        midnight     usual    spread     usual
    Daisy  2027-01-04  18,000 g  24,000 g  12,000 g  24,000 g
    Fern   2027-01-05   8,000 g  22,000 g  12,000 g  20,000 g

    Cows flagged on fully covered days
      only by spread totals        none
      only by midnight totals      none
      by both                      Daisy, Fern
      not judged by spread totals  Fern

    Milk collected                                      216,000 g
      on fully covered days                             156,000 g
      on partly covered days                             36,000 g
      unassigned, up to a cow's first complete milking   24,000 g
      unassigned, with no complete milking after it           0 g
      unassigned, after a gap longer than --max-gap           0 g

    """

  with_tool(() => {
    expect run_command("compare - --zone Europe/Amsterdam", input: log)
      == CommandResult { stdout: expected }
  })
}

test "a drop soon after a gap that isn't spread is not judged" with scenarios {
  log = log_with_hole()
  expected = """
    Warnings that appear: 0

    Warnings that vanish: 2
    cow    date        midnight     usual       spread  usual  note
    Bella  2027-01-09  12,000 g  24,000 g  not covered
    Bella  2027-01-12  12,000 g  21,000 g     15,000 g         not judged

    Warnings that stay: 0

    Cows flagged on fully covered days
      only by spread totals        none
      only by midnight totals      none
      by both                      none
      not judged by spread totals  Bella

    Milk collected                                      264,000 g
      on fully covered days                             180,000 g
      on partly covered days                             60,000 g
      unassigned, up to a cow's first complete milking   12,000 g
      unassigned, with no complete milking after it           0 g
      unassigned, after a gap longer than --max-gap      12,000 g

    """

  with_tool(() => {
    expect run_command("compare - --zone Europe/Amsterdam --max-gap 72h", input: log)
      == CommandResult { stdout: expected }
  })
}

test "the warnings that come from a hole in the log name its interval" with scenarios {
  log = log_with_hole()
  expected = """
    Warnings that appear: 4
    cow    date        midnight  usual    spread     usual  note
    Bella  2027-01-05  24,000 g         18,750 g  24,000 g  96h interval
    Bella  2027-01-06  no visit          3,000 g  22,687 g  96h interval
    Bella  2027-01-07  no visit          3,000 g  18,750 g  96h interval
    Bella  2027-01-08  no visit          3,000 g  16,125 g  96h interval

    Warnings that vanish: 1
    cow    date        midnight     usual    spread  usual
    Bella  2027-01-12  12,000 g  21,000 g  15,000 g

    Warnings that stay: 1
    cow    date        midnight     usual   spread     usual  note
    Bella  2027-01-09  12,000 g  24,000 g  8,250 g  14,250 g  96h interval

    A long interval may be a dry period or a hole in the log. See --max-gap.

    Cows flagged on fully covered days
      only by spread totals    none
      only by midnight totals  none
      by both                  Bella

    Milk collected                                      264,000 g
      on fully covered days                             216,000 g
      on partly covered days                             36,000 g
      unassigned, up to a cow's first complete milking   12,000 g
      unassigned, with no complete milking after it           0 g
      unassigned, after a gap longer than --max-gap           0 g

    """

  with_tool(() => {
    expect run_command("compare - --zone Europe/Amsterdam", input: log)
      == CommandResult { stdout: expected }
  })
}

test "an interval gets no note at just 24 hours, or if it only touches the day" with scenarios {
  log = header
    + milkings("Exact", "2027-01-01T00:00:00Z", usual(7))
    + milkings("Over", "2027-01-01T00:00:00Z", usual(7))
    + """
      Exact,2027-01-05T00:00:00Z,12000,complete
      Over,2027-01-04T12:00:00Z,2000,interrupted
      Over,2027-01-05T00:00:01Z,10000,complete
      Prior,2027-01-01T00:00:00Z,12000,complete
      Prior,2027-01-02T00:00:00Z,24000,complete
      Prior,2027-01-04T00:00:00Z,48000,complete
      Prior,2027-01-04T12:00:00Z,6000,complete
      Prior,2027-01-05T00:00:00Z,6000,complete
      Prior,2027-01-07T00:00:00Z,48000,complete
      """

  expected = """
    Warnings that appear: 1
    cow    date        midnight  usual    spread     usual
    Prior  2027-01-04  54,000 g         12,000 g  24,000 g

    Warnings that vanish: 3
    cow    date        midnight     usual       spread  usual
    Exact  2027-01-05  12,000 g  21,000 g  not covered
    Over   2027-01-05  10,000 g  21,500 g  not covered
    Prior  2027-01-05   6,000 g  30,000 g     24,000 g

    Warnings that stay: 2
    cow    date        midnight     usual    spread     usual  note
    Exact  2027-01-04  12,000 g  24,000 g  12,000 g  24,000 g
    Over   2027-01-04  14,000 g  24,000 g  11,999 g  24,000 g  24h interval

    A long interval may be a dry period or a hole in the log. See --max-gap.

    Cows flagged on fully covered days
      only by spread totals    none
      only by midnight totals  none
      by both                  Exact, Over, Prior

    Milk collected                                      336,000 g
      on fully covered days                             299,999 g
      on partly covered days                                  1 g
      unassigned, up to a cow's first complete milking   36,000 g
      unassigned, with no complete milking after it           0 g
      unassigned, after a gap longer than --max-gap           0 g

    """

  with_tool(() => {
    expect run_command("compare - --zone UTC", input: log) == CommandResult { stdout: expected }
  })
}

test "the last days, which the proofs leave out, get their own notes" with scenarios {
  log = header
    + milkings("Bella", "9998-12-28T00:00:00+14:00", usual(7))
    + "Bella,9999-01-01T06:00:00+14:00,15000,complete"

  with_tool(() => {
    expect run_command("compare - --zone Etc/GMT-14", input: log).stdout
      .contains("Bella  9998-12-31  12,000 g  24,000 g  12,000 g  24,000 g  30h interval\n")
  })
}
