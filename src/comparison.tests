import ./examples { complete, interrupted, january }
import ./old_report { Drop, OldReport, StrayWarning }

// Bella makes 1,000 g an hour, and is milked at 6, 14 and 22 o'clock on 1 to 5 January. Hour 120 is
// the start of the 6th.
fn steady_start() -> List<Visit> { List.filled_by(15, index => complete(6 + 8 * index, 8000)) }

fn compare_after_steady_start(later: [Visit]) -> Comparison {
  log = steady_start() + later
  Comparison.of(log, yields.of_herd(log, Zone.new_utc()), Zone.new_utc())
}

// The days of January on which a warning appeared, vanished and stayed.
fn changes(later: [Visit]) -> (List<Int>, List<Int>, List<Int>) {
  comparison = compare_after_steady_start(later)
  (
    in_january(comparison.appeared()),
    in_january(comparison.vanished()),
    in_january(comparison.stayed()),
  )
}

fn in_january(days: [CowDay]) -> List<Int> { days.map(day => Int(day.date.day)) }

test "a false warning vanishes when a milking only slipped past midnight" {
  expect changes([complete(134, 16000), complete(145, 11000), complete(166, 21000)])
    == ([], [6], [])
}

test "a real drop appears when milk from the day before had hidden it" {
  // She makes 700 g an hour on the 7th, but her first milking that day has the evening's milk too.
  expect changes([
    complete(138, 20000),
    complete(145, 6700),
    complete(167, 15400),
    complete(191, 23700),
  ]) == ([7], [], [])
}

test "a drop appears on a day with no visit, which the old totals skip" {
  expect changes([complete(145, 13500), complete(167, 22000)]) == ([6], [], [])
}

test "a deep drop stays" {
  expect changes([complete(142, 12000), complete(166, 24000)]) == ([], [], [6])
}

test "the log's last day is no drop, even with an attempt after its end" {
  expect changes([complete(126, 8000)]) == ([], [6], [])
  expect changes([complete(126, 8000), interrupted(146, 20000)]) == ([], [6], [])
}

test "the old function gets every fully covered day, and no other" {
  _ = compare_after_steady_start([])
  spread = OldReport.flag_drops.calls[1].args.totals
  expect in_january(spread.map(total => total.day)) == [2, 3, 4]
  expect spread.all(total => total.grams == 24000)
}

test "Python can't report a partial day as a drop" {
  last_day = CowDay { cow: "Bella", date: january(5) }
  OldReport.flag_drops.answer_next([])
  OldReport.flag_drops.answer_next([Drop { day: last_day, usual_grams: 24000 }])
  expect compare_after_steady_start([]) fails StrayWarning { day: last_day }
}
