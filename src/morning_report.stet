// Writes the morning list out for the herdsman.
import unicode { Align }
import ./drop_row { DropNote }
import ./formatting { grams }
import ./morning { Entry, Group, Morning }

const wait_columns: List<Align> = [:left, :right, :right]
const drop_columns: List<Align> = [:left, :right, :right, :right, :right, :left]

fn heading(title: Str, count: Int) -> Text { "{title}: {count}\n" }

fn wait_cells(entry: Entry) -> List<Text> {
  waiting = entry.wait.length.map(length => "{length / 1h}h") else "never"
  [entry.cow, waiting, "{entry.wait.attempts}"]
}

fn note_text(note: DropNote) -> Text {
  match note {
    :long_interval(hours) => formatting.long_interval(hours)
    :midnight_total => "midnight total"
  }
}

fn dropping_section(entries: [Entry]) -> Text {
  var drops = entries.filter_map(entry => {
    if entry.group is :dropping(drop) { (entry, drop) } else { none }
  })

  if drops.is_empty() { return heading("Dropping", 0) }

  var rows: List<List<Text>> = [
    ["cow", "waiting", "attempts", "date", "spread", "usual", "down", "days"],
  ]
  if drops.any(((_, drop)) => drop.note is not none) { rows[0].push("note") }

  drops.sort_by(((entry, drop)) => (-drop.percent_down, entry.cow[..]))
  for (entry, drop) in drops {
    var row = wait_cells(entry)
    row += [
      "{drop.date}",
      grams(drop.grams),
      grams(drop.usual_grams),
      "{drop.percent_down}%",
      "{drop.days}",
    ]
    if drop.note is some(note) { row.push(note_text(note)) }
    rows.push(row)
  }

  heading("Dropping", drops.size) + unicode.format_table(rows, wait_columns + drop_columns)
}

fn overdue_section(overdue: [Entry]) -> Text {
  if overdue.is_empty() { return heading("Overdue", 0) }

  longest_first = overdue.sorted_by(entry => match entry.wait.length {
    none => (0, 0, entry.cow[..])
    some(length) => (1, -length.micros(), entry.cow[..])
  })

  var rows: List<List<Text>> = [["cow", "waiting", "attempts"]]
  for entry in longest_first { rows.push(wait_cells(entry)) }

  heading("Overdue", overdue.size) + unicode.format_table(rows, wait_columns)
}

fn names_section(title: Str, entries: [Entry]) -> Text {
  if entries.is_empty() { return heading(title, 0) }
  heading(title, entries.size) + entries.map(entry => entry.cow).sorted().join(", ") + "\n"
}

fn in_group(entries: [Entry], group: Group) -> List<Entry> {
  entries.filter(entry => entry.group == group)
}

pub fn text(morning: Morning, entries: [Entry]) -> Text {
  [
    heading(morning.barn.zone.format("Cows at %Y-%m-%d %H:%M", morning.at), entries.size),
    dropping_section(entries),
    overdue_section(in_group(entries, :overdue)),
    names_section("Not judged", in_group(entries, :not_judged)),
    names_section("Away", in_group(entries, :away)),
    heading("Fine", in_group(entries, :fine).size),
  ].join("\n")
}
