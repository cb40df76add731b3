const header = "cow,ended_at,grams,outcome\n"
const stray_quote = "a cell contains a line break, which may come from a stray quote"

fn problem_with(log: Str) -> Text {
  _ = by_cow(parse(log)) catch e { return "{e}" }
  "none"
}

test "visits are sorted by cow and by time, whatever their offsets" {
  histories = by_cow(parse("""
    outcome,cow,robot,ended_at,grams
    complete,Clover,1,2027-01-01T05:00:00Z,4
    complete,Bella,2,2027-01-01T06:00:00Z,2
    interrupted, Bella ,1,2027-01-01T06:30:00+01:00,1
    """))

  expect histories.map(history => history.cow) == ["Bella", "Clover"]
  expect histories[0].visits.map(visit => (visit.grams, visit.outcome))
    == [(1, :interrupted), (2, :complete)]
}

test "a bad row is refused, with its line and column" {
  for (row, problem) in [
    (" ,2027-01-01T05:00:00Z,4,complete", "cow: can't be blank"),
    (
      "Bella,2027-01-01T05:00:00,4,complete",
      "ended_at: must be a date and time, such as 2026-01-02T03:04:05Z",
    ),
    ("Bella,0001-12-31T23:59:59Z,4,complete", "ended_at: must be in the years 2 to 9998"),
    ("Bella,9999-01-01T00:00:00Z,4,complete", "ended_at: must be in the years 2 to 9998"),
    ("Bella,2027-01-01T05:00:00Z,-4,complete", "grams: must be from 0 to 4294967295"),
    ("Bella,2027-01-01T05:00:00Z,4.5,complete", "grams: must be a whole number"),
    ("Bella,2027-01-01T05:00:00Z,,complete", "grams: is empty, but must be a whole number"),
    (
      "Bella,2027-01-01T05:00:00Z,4,done",
      "outcome: must be one of the allowed values (complete, interrupted)",
    ),
    ("Bella,2027-01-01T05:00:00Z,4", "a row has a different number of cells than the header"),
  ] {
    expect problem_with(header + row) == "{problem}, on line 2"
  }
}

fn log_naming(cow: Str) -> Text { header + "{cow},2027-01-01T05:00:00Z,4,complete" }

test "a name in any script is kept as it's written" {
  name = each("Zoë 12", "007", "花子", "פרה", "گل\u{200c}نار", "മലര്\u{200d}", "Rosie ❤️")
  expect parse(log_naming(name))[0].cow == name
}

test "every kind of space is dropped around a name, kept inside one, and no name by itself" {
  spaces = List
    .filled_by(0x10000, code => Char.of(u32(code)))
    .filter_map(char => char)
    .filter(char => "{char}".is_blank() and not char.is_unsafe_to_print())
    .filter(char => char is not '\u{200c}' | '\u{200d}')  // Some scripts spell with these joiners.
  expect spaces.has('\u{a0}')

  for space in spaces {
    expect parse(log_naming("{space} Old{space}Bess {space}"))[0].cow == "Old{space}Bess"
    expect problem_with(log_naming("{space} {space}")) == "cow: can't be blank, on line 2"
  }
}

test "two stray quotes can't turn a visit into part of a name" {
  log = """
    cow,ended_at,grams,outcome
    "Bella,2027-01-01T05:00:00Z,9000,complete
    Bella",2027-01-01T13:00:00Z,8000,complete
    """

  expect problem_with(log) == "{stray_quote}, on line 2"
}

test "a stray quote is blamed on its own line, whatever the next quote looks like" {
  later = each("", "Bella,", `Bella,"ok"`, `Bella,""`, `Bella,"kicked`)
  expect problem_with("cow,remark\nBella,\"kicked\n" + later) == "{stray_quote}, on line 2"
}

test "a mistake that puts no line break in a quoted cell has its own message" {
  row = "Bella,2027-01-01T05:00:00Z,4,"
  expect problem_with(header + row + "\"complete") == "a quote isn't closed, on line 2"
  expect problem_with(header + row + "complete\"\n" + row + "\"complete\n")
    .starts_with("an unquoted cell contains a quote, on line 2")
  expect problem_with(header + row + "complete\r" + row + "complete\n" + row + "\"complete\n")
    .starts_with("a CR isn't followed by an LF, on line 2")
}

test "an empty file isn't taken for a log with no visits" {
  expect problem_with("") == "cow: there's no column with this name, on line 1"
  expect by_cow(parse(header)).is_empty()
}

test "two cows can end their visits at once, but one cow can't" {
  log = header + "Bella,2027-01-01T05:00:00Z,4,complete\nClover,2027-01-01T05:00:00Z,4,complete\n"
  expect problem_with(log) == "none"
  expect problem_with(log + "Bella,2027-01-01T06:00:00+01:00,4,complete")
    == "cow Bella has two visits that end at 2027-01-01T05:00:00Z"
}

type Piece = word | quote | comma | lf | cr | visit

fn Piece.written(self) -> Str {
  match self {
    :word => "kicked"
    :quote => "\""
    :comma => ","
    :lf => "\n"
    :cr => "\r"
    :visit => "\nBella,2027-01-01T05:00:00Z,4,complete,"
  }
}

test "each line of an accepted log is a visit, unless it's empty" (pieces: List<Piece>) {
  // The pieces go in the header's last cell or in a visit's, with or without quotes around them.
  start = "cow,ended_at,grams,outcome," + each("", "remark" + Piece.visit.written())
  quote = each("", "\"")
  log = start + quote + pieces.map(piece => piece.written()).join("") + quote
  visits = parse(log) catch _ { return }

  lines = log.replace("\r", "\n").lines()[1..].count(line => line.trim_chars(no_content) != "")
  expect visits.size == lines and visits.sum(visit => Int(visit.grams)) == 4 * lines
}

const no_content = ascii_set(",\"")

type Index = Int where 0 <= it <= 4

fn quoted(cell: Str) -> Text { "\"" + cell.replace("\"", "\"\"") + "\"" }

test "a quoted cell is refused just if it holds a line break" (
  row: Index,
  column: Index,
  pieces: List<Piece>,
) {
  var rows: List<List<Text>> = [["cow", "ended_at", "grams", "outcome"]]
  for grams in 1..=4 {
    rows.push(["Bella", "2027-01-01T05:00:00Z", "{grams}", "complete"])
  }

  remark = "note " + pieces.map(piece => piece.written()).join("")
  for index, edit cells in rows {
    cells.insert(column, if index == row { quoted(remark) } else { "" })
  }

  // An empty line follows each row, and counts toward the line's number.
  ending = each("\n", "\r\n")
  log = rows.map(cells => cells.join(",")).join(ending + ending)
  if remark.has('\n') or remark.has('\r') {
    expect problem_with(log) == "{stray_quote}, on line {2 * row + 1}"
  } else {
    expect parse(log).map(visit => visit.grams) == [1, 2, 3, 4]
  }
}
