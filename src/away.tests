import ./examples { bella_left_on, january }

const header = "cow,left_on\n"

fn problem_with(text: Str) -> Text {
  _ = parse(text) catch e { return "{e}" }
  "none"
}

test "the file is read by the log's rules" {
  text = "\u{feff}why,left_on,cow\r\n\"dry, lame\", 2027-01-05 ,\u{a0}Bella\u{200b}\r\n,,\r\n"
  expect parse(text) == [Departure { cow: "Bella", left_on: january(5) }]
  expect parse(header).is_empty()
}

test "a bad row is refused, with its line" {
  for (row, problem) in [
    (" ,2027-01-05", "cow: can't be blank"),
    ("Bella\u{1b},2027-01-05", "cow: can't contain a control character or a direction mark"),
    ("Bella,2027-02-30", "left_on: must be a date, such as 2026-01-02"),
    ("Bella", "a row has a different number of cells than the header"),
    (
      "\"Bella,2027-01-05\nClover\",2027-01-05",
      "a cell contains a line break, which may come from a stray quote",
    ),
  ] {
    expect problem_with(header + row) == "{problem}, on line 2"
  }

  expect problem_with("cow\n") == "left_on: there's no column with this name, on line 1"
}

test "a cow has left from the date after her left_on, until she's seen on a later date" {
  time_away = bella_left_on([20, 5, 5])
  expect not time_away.has_left("Bella", january(5), january(5))
  expect time_away.has_left("Bella", january(5), january(6))
  expect not time_away.has_left("Bella", january(6), january(20))
  expect time_away.has_left("Bella", january(6), january(21))
  expect not time_away.has_left("Ada", january(1), january(31))
  expect not time_away.has_left("bella", january(1), january(31))
}
