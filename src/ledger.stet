// Lists where all of the herd's milk went, with a row for each day and each remainder.
import csv
import time
import ./intervals { Grams }
import ./yields { CowYield, milk_of }

pub table Kind        | description: Str {
  full_day            | "on fully covered days"
  partial_day         | "on partly covered days"
  unassigned_no_start | "unassigned, up to a cow's first complete milking"
  unassigned_no_end   | "unassigned, with no complete milking after it"
  unassigned_long_gap | "unassigned, after a gap longer than --max-gap"
  unassigned_away     | "unassigned, after time away"
}

// A remainder has no date.
pub data Row { cow: Text, date: time.Date?, grams: Grams, kind: Kind }
Row is csv.Csv

// Whether the row gives one of the cow's days or remainders, with the right date, milk and kind.
spec fn is_row_of(row: Row, cow: CowYield) -> Bool {
  if row.cow != cow.name { return false }
  match row.kind {
    :full_day => is_day(row, cow, is_covered: true)
    :partial_day => is_day(row, cow, is_covered: false)
    :unassigned_no_start => is_remainder(row, cow.unassigned.no_start)
    :unassigned_no_end => is_remainder(row, cow.unassigned.no_end)
    :unassigned_long_gap => is_remainder(row, cow.unassigned.long_gap)
    :unassigned_away => is_remainder(row, cow.unassigned.away)
  }
}

spec fn is_day(row: Row, cow: CowYield, is_covered: Bool) -> Bool {
  row.date is some(date)
    and cow.days.get(date) is some(each)
    and row.grams == each.grams
    and each.is_fully_covered() == is_covered
}

spec fn is_remainder(row: Row, grams: Int) -> Bool {
  row.date is none and row.grams == grams and grams > 0
}

fn rows_of(cow: CowYield) -> List<Row> {
  claim result.sum(row => row.grams) == milk_of(cow)
  claim every row: Row { result.has(row) == is_row_of(row, cow) }
  claim result.all_distinct(row => row)

  var cow_rows = cow.days.map((date, each) => Row {
    cow: cow.name,
    date,
    grams: each.grams,
    kind: if each.is_fully_covered() { :full_day } else { :partial_day },
  })

  add_remainder(edit cow_rows, cow.name, cow.unassigned.no_start, :unassigned_no_start)
  add_remainder(edit cow_rows, cow.name, cow.unassigned.no_end, :unassigned_no_end)
  add_remainder(edit cow_rows, cow.name, cow.unassigned.long_gap, :unassigned_long_gap)
  add_remainder(edit cow_rows, cow.name, cow.unassigned.away, :unassigned_away)
  cow_rows
}

fn add_remainder(edit cow_rows: List<Row>, cow: Str, grams: Grams, kind: Kind) {
  if grams > 0 { cow_rows.push(Row { cow, date: none, grams, kind }) }
}

pub fn rows(herd: [CowYield]) -> List<Row> {
  claim result.sum(row => row.grams) == herd.sum(cow => milk_of(cow))

  // Each day and each remainder that isn't empty has one row, and there are no others.
  claim every row: Row {
    result.has(row) == any cow in herd { is_row_of(row, cow) }
  }

  claim if herd.all_distinct(cow => cow.name) { result.all_distinct(row => row) }

  var all_rows = List<Row>()
  for cow in herd { all_rows.append(rows_of(cow)) }

  all_rows
}

pub fn to_csv(herd: [CowYield]) -> Text {
  // The first column is :general so that a tag such as 007 stays as it is in the log.
  var sheet = csv.Writer.for_people(',', [:general], line_ending: :lf)
  sheet.write_header<Row>()
  for row in rows(herd) {
    sheet.write_record(row) catch _ { panic("every field of a Row fits in a cell") }
  }

  sheet.take_text()
}
