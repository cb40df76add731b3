// The rules for reading CSV that the log, the --away files and --at share.
import csv
import unicode

// Names are printed as they are. Replacing what's unsafe in them could give two cows one name.
pub type CowName = Text
  where not it.is_blank(), "can't be blank",
    is_printable(it), "can't contain a control character or a direction mark"

fn is_printable(name: Str) -> Bool { not name.chars.any(char => char.is_unsafe_to_print()) }

// Char.is_space leaves out the spaces that have no width.
fn is_any_space(char: Char) -> Bool {
  char.is_space() or char is '\u{200b}' | '\u{2060}' | '\u{feff}'
}

// trim_cells only knows ASCII, and any other space that's left on a name would make a second cow.
pub fn trim_name(name: Str) -> Str { unicode.trim_where(name, is_any_space) }

// The robot writes one visit on each line. CSV lets a quoted cell span lines, but then two stray
// quotes would make one cell of the visits between them.
pub data LineBreakInCell { line: Int }

LineBreakInCell is Shown {
  fn text(self) -> Text {
    "a cell contains a line break, which may come from a stray quote, on line {@line}"
  }
}

// Reads each line by itself. In the whole file, a stray quote pairs up with the next one, and a
// mistake may only show on that later line.
fn check_line_breaks(text: Str) {
  lines = text.lines()
  for index, line in lines {
    // It takes an odd number of quotes to leave one open.
    if line.count("\"") % 2 == 0 and not line.has('\r') { continue }

    is_ended = index + 1 < lines.size or text.ends_with("\n")
    _ = csv.rows(line, ',') catch e {
      if e.kind is :unclosed_quote and is_ended { fail LineBreakInCell { line: index + 1 } }
      return  // The file isn't CSV, and decoding it will say why.
    }

    if line.has('\r') { fail LineBreakInCell { line: index + 1 } }
  }
}

// Reads the log, or another file that goes by its rules.
pub fn read_rows<T: csv.Csv + Owned>(text: Str) -> List<T> {
  check_line_breaks(text)
  csv.decode<T>(text, ',', csv.RecordOptions { trim_cells: true })
}
