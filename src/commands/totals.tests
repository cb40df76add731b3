// Tests of `totals`.
import server/scenarios { CommandResult, run_command }
import ../main { short_log, with_tool }
import ./helpers { header }

test "totals lists each day and each remainder" with scenarios {
  expected = """
    cow,date,grams,kind
    007,,700,unassigned_no_end
    Bella,2027-01-01,4000,partial_day
    Bella,2027-01-02,24000,full_day
    Bella,2027-01-03,1000,partial_day
    Bella,,9000,unassigned_no_start
    Bella,,1200,unassigned_no_end

    """

  with_tool(() => {
    expect run_command("totals short.csv --zone Europe/Amsterdam")
      == CommandResult { stdout: expected }
    expect run_command("totals - --zone Europe/Amsterdam", input: short_log)
      == CommandResult { stdout: expected }
  })
}

test "names are trimmed, compared exactly and sorted as text" with scenarios {
  log = """
    cow,ended_at,grams,outcome
    bella,2027-01-01T06:00:00Z,400,interrupted
    Bella,2027-01-01T18:00:00Z,9000,complete
    ,,,
    Bella\u{a0},2027-01-02T02:00:00Z, 8000 ,complete
    9,2027-01-01T06:00:00Z,900,complete
    010,2027-01-01T06:00:00Z,1000,complete
    """

  expected = """
    cow,date,grams,kind
    010,,1000,unassigned_no_start
    9,,900,unassigned_no_start
    Bella,2027-01-01,6000,partial_day
    Bella,2027-01-02,2000,partial_day
    Bella,,9000,unassigned_no_start
    bella,,400,unassigned_no_end

    """

  with_tool(() => {
    expect run_command("totals - --zone UTC", input: log) == CommandResult { stdout: expected }
  })
}

test "a spreadsheet can't run a cow's name" with scenarios {
  with_tool(() => {
    expect run_command(
      "totals - --zone UTC",
      input: header + "=1,2027-01-01T00:00:00Z,5,complete",
    ).stdout.contains("'=1")
  })
}

test "the last days, which the proofs leave out, get their own milk" with scenarios {
  log = """
    cow,ended_at,grams,outcome
    Bella,9998-12-30T20:00:00+14:00,9000,complete
    Bella,9998-12-31T12:00:00+14:00,16000,complete
    Bella,9999-01-01T03:00:00+14:00,15000,complete
    """

  expected = """
    cow,date,grams,kind
    Bella,9998-12-30,4000,partial_day
    Bella,9998-12-31,24000,full_day
    Bella,9999-01-01,3000,partial_day
    Bella,,9000,unassigned_no_start

    """

  with_tool(() => {
    expect run_command("totals - --zone Etc/GMT-14", input: log)
      == CommandResult { stdout: expected }
  })
}
