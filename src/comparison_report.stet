// Writes a comparison out for the herd's manager.
import unicode
import ./comparison { Comparison, WarningNote }
import ./formatting { grams }
import ./ledger { Kind, Row }
import ./old_report { CowDay, Verdict }
import ./visits { Visit }

// A day's total in one set, followed by the usual yield if the day was flagged there.
fn verdict_cells(verdict: Verdict, day: CowDay, if_missing: Str) -> List<Text> {
  total = verdict.totals.get(day) else return [if_missing, ""]
  [grams(total), verdict.warnings.get(day).map(usual => grams(usual)) else ""]
}

fn note_text(note: WarningNote) -> Text {
  match note {
    :not_judged => "not judged"
    :long_interval(hours) => formatting.long_interval(hours)
  }
}

fn warning_section(title: Str, days: [CowDay], comparison: Comparison) -> Text {
  heading = "{title}: {days.size}\n"
  if days.is_empty() { return heading }

  var rows: List<List<Text>> = [["cow", "date", "midnight", "usual", "spread", "usual"]]
  if days.any(day => comparison.note_for(day) is not none) { rows[0].push("note") }

  for day in days.sorted_by(each => (each.cow[..], each.date)) {
    var row: List<Text> = [day.cow, "{day.date}"]
    row += verdict_cells(comparison.midnight, day, if_missing: "no visit")
    row += verdict_cells(comparison.spread, day, if_missing: "not covered")
    if comparison.note_for(day) is some(note) { row.push(note_text(note)) }
    rows.push(row)
  }

  heading + unicode.format_table(rows, [:left, :left, :right, :right, :right, :right, :left])
}

fn cows_of(days: [CowDay]) -> Set<Text> { Set.of(days.map(day => day.cow)) }

fn names(cows: Set<Text>) -> Text {
  if cows.is_empty() { "none" } else { cows.keys().sorted().join(", ") }
}

// Most logs end partway through a day, on which the midnight totals flag nearly every cow. Counting
// that day would hide the cows that only the spread totals catch.
fn cow_section(comparison: Comparison) -> Text {
  covered = comparison.midnight.warnings.keys().filter(day => comparison.spread.totals.has(day))
  unjudged = cows_of(covered.filter(day => comparison.note_for(day) is some(:not_judged)))
  by_midnight = cows_of(covered.filter(day => comparison.note_for(day) is not some(:not_judged)))
  by_spread = cows_of(comparison.spread.warnings.keys())
  var rows: List<List<Text>> = [
    ["  only by spread totals", names(by_spread.difference(by_midnight))],
    ["  only by midnight totals", names(by_midnight.difference(by_spread))],
    ["  by both", names(by_spread.intersection(by_midnight))],
  ]

  if not unjudged.is_empty() {
    rows.push(["  not judged by spread totals", names(unjudged)])
  }

  "Cows flagged on fully covered days\n" + unicode.format_table(rows, [])
}

fn milk_section(log: [Visit], ledger_rows: [Row], has_away_file: Bool) -> Text {
  var rows: List<List<Text>> = [["Milk collected", grams(log.sum(visit => Int(visit.grams)))]]
  for kind in Kind.all {
    if kind == :unassigned_away and not has_away_file { continue }

    amount = ledger_rows.sum(row => if row.kind == kind { Int(row.grams) } else { 0 })
    rows.push(["  {kind.description}", grams(amount)])
  }

  unicode.format_table(rows, [:left, :right])
}

pub fn text(comparison: Comparison, log: [Visit], ledger_rows: [Row], has_away_file: Bool) -> Text {
  var sections: List<Text> = [
    warning_section("Warnings that appear", comparison.appeared(), comparison),
    warning_section("Warnings that vanish", comparison.vanished(), comparison),
    warning_section("Warnings that stay", comparison.stayed(), comparison),
  ]

  if comparison.spread.warnings.any(
    (day, _) => comparison.note_for(day) is some(:long_interval(_))
  ) {
    sections.push("A long interval may be a dry period or a hole in the log. See --max-gap.\n")
  }

  sections.push(cow_section(comparison))
  sections.push(milk_section(log, ledger_rows, has_away_file))
  sections.join("\n")
}
