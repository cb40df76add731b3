// Tests of the command line.
import server/scenarios { run_command }
import ../main { short_log, with_tool }
import ./helpers { refusal, sample_log }

test "for the other options, the last value wins" with scenarios {
  earlier = "--zone Asia/Tokyo --max-gap 1h --overdue 1h --at 2027-01-02T09:00:00Z"
  last = "--zone UTC --max-gap 72h --overdue 9h --at 2027-01-08T08:00:00Z"
  with_tool(() => {
    outcome = run_command("morning - {earlier} {last}", input: sample_log)
    expect outcome.exit_code == 0 and outcome == run_command("morning - {last}", input: sample_log)
  })
}

test "a wrong command line is refused" with scenarios {
  with_tool(() => {
    expect run_command("totals x --zone UTC") == refusal(2, `"x": no such file or folder`)
    expect run_command("totals short.csv --zone Barn")
      == refusal(2, "there's no time zone named Barn")
    expect run_command("totals short.csv").exit_code == 2
    expect run_command("totals short.csv --zone UTC --max-gap 0s").exit_code == 2
    expect run_command("--help").stdout.contains("usage")
  })
}

test "only morning takes --at and --overdue, and only with valid values" with scenarios {
  with_tool(() => {
    for (command, option, value) in [
      ("totals", "--at", "2027-01-04T06:00:00+01:00"),
      ("compare", "--at", "2027-01-04T06:00:00+01:00"),
      ("totals", "--overdue", "12h"),
      ("compare", "--overdue", "12h"),
      ("morning", "--at", "2027-01-04T06:00:00"),
      ("morning", "--at", "9999-01-01T00:00:00Z"),
      ("morning", "--overdue", "0s"),
      ("morning", "--overdue", "-1h"),
    ] {
      outcome = run_command("{command} short.csv --zone UTC {option} {value}")
      expect outcome.exit_code == 2 and outcome.stdout == "" and outcome.stderr.contains(option)
    }
  })
}

test "only morning takes --fallback, and with no value" with scenarios {
  with_tool(() => {
    for (command, option) in [
      ("compare", "--fallback"),
      ("totals", "--fallback"),
      ("morning", "--fallback=yes"),
    ] {
      outcome = run_command("{command} short.csv --zone Europe/Amsterdam {option}")
      expect outcome.exit_code == 2 and outcome.stdout == ""
      expect outcome.stderr.contains("--fallback")
    }
  })
}

test "standard input can only be named once, counting the log" with scenarios {
  with_tool(() => {
    for command in ["totals", "compare", "morning"] {
      expect run_command("{command} short.csv --zone UTC --away - --away -", input: "cow,left_on\n")
        == refusal(2, "only one --away file can be standard input")
      expect run_command("{command} short.csv --zone UTC --away - --away x --away -")
        == refusal(2, "only one --away file can be standard input")
      expect run_command("{command} - --zone UTC --away - --away x", input: short_log)
        == refusal(2, "the log and --away can't both be standard input")
    }
  })
}
