// The logs and the checks that the tests of whole commands share.
import server/scenarios { CommandResult, run_command, write_file }
import ../examples { moment }
import ../main { with_tool }

pub const header = "cow,ended_at,grams,outcome\n"

pub const sample_log: [u8] = embed "../../sample/visits.csv"
pub const sample_report: [u8] = embed "../../sample/report.txt"

// The log's rows for complete milkings at regular times.
pub fn milkings(cow: Str, first: Str, grams: [Int], apart: Duration = 12h) -> Text {
  var rows = ""
  for index, each in grams {
    rows.add("{cow},{moment(first) + apart * index},{each},complete\n")
  }

  rows
}

// The grams of that many milkings, from a cow who makes 1,000 g an hour.
pub fn usual(count: Size, apart: Duration = 12h) -> List<Int> {
  List.filled(count, 1000 * (apart / 1h))
}

// Clover and Daisy drop, Fern and Hazel stop coming, Greta is new, and Ella's last day is the 6th.
pub fn morning_log() -> Text {
  start = "2027-01-03T00:00:00+01:00"
  header
    + milkings("Bella", start, usual(15))
    + milkings("Clover", start, usual(13) + [9000, 9000])
    + milkings("Daisy", start, usual(9) + [9000, 9000, 6000, 6000, 6000])
    + milkings("Ella", start, usual(8))
    + milkings("Fern", start, usual(14))
    + milkings("Greta", "2027-01-08T12:00:00+01:00", usual(4))
    + milkings("Hazel", start, usual(10))
    + """
      Daisy,2027-01-09T22:00:00+01:00,500,interrupted
      Fern,2027-01-10T02:00:00+01:00,800,interrupted
      Daisy,2027-01-10T03:00:00+01:00,0,interrupted
      """
}

pub fn refusal(exit_code: u8, message: Str) -> CommandResult {
  CommandResult { exit_code, stderr: "daily-milk: {message}\n" }
}

pub fn expect_list(log: Str, options: Str, expected: Str, departures: Str = "") {
  with_tool(() => {
    write_file("away.csv", "cow,left_on\n" + departures)
    expect run_command("morning - --zone Europe/Amsterdam {options}", input: log)
      == CommandResult { stdout: expected }
  })
}

// The morning list in which one cow isn't judged, and any others are fine.
pub fn list_of_one_not_judged(at: Str, cow: Str, fine: Int) -> CommandResult {
  stdout = """
    Cows at {at}: {fine + 1}

    Dropping: 0

    Overdue: 0

    Not judged: 1
    {cow}

    Away: 0

    Fine: {fine}

    """

  CommandResult { stdout }
}
