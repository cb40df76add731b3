// Tests of --max-gap and its default.
import server/scenarios { CommandResult, run_command }
import ../main { with_tool }
import ./helpers { header, list_of_one_not_judged }

test "with --max-gap, a dry period is no drop" with scenarios {
  var log: Text = header
  for day in 1..=5 { log.add("Bella,2027-01-0{day}T00:00:00Z,20000,complete\n") }
  log.add("Bella,2027-03-06T00:00:00Z,6000,complete\n")

  with_tool(() => {
    expect run_command("compare - --zone UTC", input: log).stdout
      .contains("Bella  2027-01-05  20,000 g          100 g  20,000 g")
    expect run_command("compare - --zone UTC --max-gap 72h", input: log).stdout
      .starts_with("Warnings that appear: 0\n")
    expect run_command("totals - --zone UTC --max-gap 72h", input: log).stdout
      .ends_with("Bella,,6000,unassigned_long_gap\n")
  })
}

test "without --max-gap, an interval is only spread if it's 365 days or less" with scenarios {
  log = """
    cow,ended_at,grams,outcome
    Reset,1970-01-01T05:00:00Z,1000,complete
    Reset,2027-01-01T05:00:00Z,8000,complete
    Year,2026-01-01T00:00:00Z,2000,complete
    Year,2027-01-01T00:00:00Z,36500,complete
    Longer,2026-01-01T00:00:00Z,4000,complete
    Longer,2027-01-01T00:00:01Z,50000,complete
    """

  expected = """
    Warnings that appear: 0

    Warnings that vanish: 0

    Warnings that stay: 0

    Cows flagged on fully covered days
      only by spread totals    none
      only by midnight totals  none
      by both                  none

    Milk collected                                      101,500 g
      on fully covered days                              36,500 g
      on partly covered days                                  0 g
      unassigned, up to a cow's first complete milking    7,000 g
      unassigned, with no complete milking after it           0 g
      unassigned, after a gap longer than --max-gap      58,000 g

    """

  with_tool(() => {
    expect run_command("compare - --zone UTC", input: log) == CommandResult { stdout: expected }
  })
}

test "a --max-gap that's given replaces the default, even if it's longer" with scenarios {
  log = """
    cow,ended_at,grams,outcome
    Bella,2026-01-01T00:00:00Z,4000,complete
    Bella,2027-01-02T00:00:00Z,36600,complete
    """

  with_tool(() => {
    expect run_command("totals - --zone UTC --max-gap 366d", input: log).stdout
      .ends_with("Bella,2027-01-01,100,full_day\nBella,,4000,unassigned_no_start\n")
    expect run_command("morning - --zone UTC --max-gap 366d", input: log).stdout
      .ends_with("Fine: 1\n")
    expect run_command("morning - --zone UTC", input: log).stdout.contains("Not judged: 1\n")
  })
}

test "an interval of just --max-gap is spread, and one a second longer isn't" with scenarios {
  log = """
    cow,ended_at,grams,outcome
    Bella,2026-10-24T22:00:00+02:00,9000,complete
    Bella,2026-10-25T02:30:00+01:00,1000,interrupted
    Bella,2026-10-26T03:00:00+01:00,29001,complete
    Bella,2026-10-27T09:00:01+01:00,28000,complete
    """

  expected = """
    cow,date,grams,kind
    Bella,2026-10-24,2000,partial_day
    Bella,2026-10-25,25000,full_day
    Bella,2026-10-26,3001,partial_day
    Bella,,9000,unassigned_no_start
    Bella,,28000,unassigned_long_gap

    """

  with_tool(() => {
    expect run_command("totals - --zone Europe/Amsterdam --max-gap 30h", input: log)
      == CommandResult { stdout: expected }
  })
}

test "morning goes by the last --max-gap, to the second" with scenarios {
  log = """
    cow,ended_at,grams,outcome
    Bella,2026-01-01T00:00:00Z,4000,complete
    Bella,2027-01-02T00:00:00Z,36600,complete
    Clover,2025-12-31T23:59:59Z,4000,complete
    Clover,2027-01-02T00:00:00Z,36600,complete
    """

  with_tool(() => {
    expect run_command("morning - --zone UTC --max-gap 72h --max-gap 366d", input: log)
      == list_of_one_not_judged("2027-01-02 00:00", "Clover", fine: 1)
  })
}
