// Reads the time that --at gives.
import csv
import ./csv_rules
import ./visits { VisitTime }

data TimeRow { ended_at: VisitTime }
TimeRow is csv.Csv

// A time on the command line. It's read as a cell is, since std/cli refuses some times that a log
// may have, such as one without seconds.
pub data GivenTime { moment: VisitTime }

pub GivenTime is Shown {
  fn text(self) -> Text { "{@moment}" }
}

pub GivenTime is FromText {
  misfit = "must be a time in the years 2 to 9998, such as 2027-01-10T06:00:00+01:00"

  fn read(text: Str) -> GivenTime? {
    rows = csv_rules.read_rows<TimeRow>("ended_at\n{text}") catch _ { return none }
    [row] = rows else return none
    GivenTime { moment: row.ended_at }
  }
}
