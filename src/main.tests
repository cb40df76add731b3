// Tests of lost output and of the old module's failures. Those in commands/ try each command and
// option, through with_tool.
import glue
import sim
import server/scenarios { start_command }
import ./examples { barn_in, complete, interrupted, january }
import ./old_report { Baseline, CowDay, Drop, OldReport, OldVisit, Total }

pub const short_log = """
  cow,ended_at,grams,outcome
  Bella,2027-01-01T20:00:00+01:00,9000,complete
  007,2027-01-02T03:00:00+01:00,700,interrupted
  Bella,2027-01-02T06:00:00+01:00,2500,interrupted
  Bella,2027-01-02T08:00:00+01:00,9500,complete
  Bella,2027-01-03T01:00:00+01:00,17000,complete
  Bella,2027-01-03T09:00:00+01:00,1200,interrupted
  """

// Runs the real main on a simulated machine, which has the file short.csv.
pub fn with_tool(scene: fn()) {
  scenarios.run(main, autostart: false, files: [("short.csv", short_log)], scene)
}

// A call into Python panics like this if Python's process ends.
type CrashingReport {}

CrashingReport is OldReport {
  fn daily_totals(self, _log: [OldVisit]) -> List<Total> { [] }
  fn flag_drops(self, _totals: [Total]) -> List<Drop> { panic("Python's process ended") }
  fn baseline(self) -> Baseline { Baseline { days: 7, min_totals: 3 } }
}

test "a reader that goes away ends the tool with 141" with scenarios {
  with_tool(() => {
    process = start_command("totals short.csv --zone UTC")
    process.close_output()
    expect process.wait_for_exit(1m) == 141
  })
}

test "a failure in Python is reported, and isn't taken for a healthy herd" {
  OldReport.flag_drops.answer_next(glue.LibraryError { message: "broken" })
  expect compare([], [], Zone.new_utc(), has_away_file: false) fails Failure {
    exit_code: 4,
    message: "the old module failed: broken",
  }
}

test "a crash in Python is the old module's failure" with OldReport = CrashingReport {} {
  sim.allow_panics(1)
  expect compare([], [], Zone.new_utc(), has_away_file: false) fails Failure {
    exit_code: 4,
    message: "the old module failed: it crashed, or gave an answer that can't be read",
  }
}

test "midnight totals that lose a cow's milk are reported" {
  OldReport.daily_totals.answer_next([])
  log = [complete(5, 900)]
  expect compare(
    log,
    yields.of_herd(log, barn_in("UTC")),
    Zone.new_utc(),
    has_away_file: false,
  ) fails Failure {
    exit_code: 4,
    message: "the old module failed: its totals for cow Bella don't add up to the milk collected",
  }
}

test "midnight totals that lose a day of 0 g are reported, though they add up" {
  log = [complete(5, 900), interrupted(30, 0)]
  herd = yields.of_herd(log, barn_in("UTC"))
  first = Total { day: CowDay { cow: "Bella", date: january(1) }, grams: 900 }
  OldReport.daily_totals.answer_next([first])
  expect compare(log, herd, Zone.new_utc(), has_away_file: false) fails Failure {
    exit_code: 4,
    message: "the old module failed: it gave no total for cow Bella on 2027-01-02, despite a visit",
  }

  OldReport.daily_totals.answer_next([Total { ..first, grams: 0 }, first])
  expect compare(log[..1], herd, Zone.new_utc(), has_away_file: false) fails Failure {
    exit_code: 4,
    message: "the old module failed: it gave two totals for cow Bella on 2027-01-01",
  }
}
