import ./examples { barn_in, complete, complete_at, interrupted, interrupted_at, january, moment }
import ./old_report { Drop, OldReport, StrayWarning }

// Bella makes 1,000 g an hour, and is milked at 6, 14 and 22 o'clock on 1 to 5 January. Hour 120 is
// the start of the 6th.
fn steady_start() -> List<Visit> { List.filled_by(15, index => complete(6 + 8 * index, 8000)) }

fn compare_after_steady_start(later: [Visit]) -> Comparison {
  log = steady_start() + later
  Comparison.of(log, yields.of_herd(log, barn_in("UTC")), Zone.new_utc())
}

// The days of January on which a warning appeared, vanished and stayed.
fn changes(later: [Visit]) -> (List<Int>, List<Int>, List<Int>) {
  comparison = compare_after_steady_start(later)
  (
    in_january(comparison.appeared()),
    in_january(comparison.vanished()),
    in_january(comparison.stayed()),
  )
}

fn in_january(days: [CowDay]) -> List<Int> { days.map(day => Int(day.date.day)) }

test "a false warning vanishes when a milking only slipped past midnight" {
  expect changes([complete(134, 16000), complete(145, 11000), complete(166, 21000)])
    == ([], [6], [])
}

test "a real drop appears when milk from the day before had hidden it" {
  // She makes 700 g an hour on the 7th, but her first milking that day has the evening's milk too.
  expect changes([
    complete(138, 20000),
    complete(145, 6700),
    complete(167, 15400),
    complete(191, 23700),
  ]) == ([7], [], [])
}

test "a drop appears on a day with no visit, which the old totals skip" {
  expect changes([complete(145, 13500), complete(167, 22000)]) == ([6], [], [])
}

test "a deep drop stays" {
  expect changes([complete(142, 12000), complete(166, 24000)]) == ([], [], [6])
}

test "the log's last day is no drop, even with an attempt after its end" {
  expect changes([complete(126, 8000)]) == ([], [6], [])
  expect changes([complete(126, 8000), interrupted(146, 20000)]) == ([], [6], [])
}

test "the old function gets every fully covered day, and no other" {
  _ = compare_after_steady_start([])
  spread = OldReport.flag_drops.calls[1].args.totals
  expect in_january(spread.map(total => total.day)) == [2, 3, 4]
  expect spread.all(total => total.grams == 24000)
}

test "Python can't report a partial day as a drop" {
  last_day = CowDay { cow: "Bella", date: january(5) }
  OldReport.flag_drops.answer_next([])
  OldReport.flag_drops.answer_next([Drop { day: last_day, usual_grams: 24000 }])
  expect compare_after_steady_start([]) fails StrayWarning { day: last_day }
}

// The note on the day when Bella's next milking has no milk, after four regular days up to `start`.
fn note_after(start: Str, end: Str) -> WarningNote? {
  barn = barn_in("Europe/Amsterdam")
  var log = List.filled_by(13, index => complete_at(moment(start) - 8h * index, 8000))
  log.push(complete_at(moment(end), 0))
  comparison = Comparison.of(log, yields.of_herd(log, barn), barn.zone)
  [day] = comparison.spread.warnings.keys() else panic("just one day is flagged")
  comparison.note_for(day)
}

test "a long interval is measured in hours that really passed" {
  expect note_after("2026-10-25T00:00:00+02:00", "2026-10-26T00:00:00+01:00")
    is some(:long_interval(25))
  expect note_after("2026-03-29T00:00:00+01:00", "2026-03-30T01:00:00+02:00") is none
  expect note_after("2026-03-29T00:00:00+01:00", "2026-03-30T02:59:59+02:00")
    is some(:long_interval(25))
}

type MinutesLater = Int where 1 <= it <= 1800
data SteadyStep { minutes_later: MinutesLater, is_complete: Bool }

// Each of these is a few days before something odd happens to the zone's clocks.
const odd_weeks: List<(Text, Text)> = [
  ("Europe/Amsterdam", "2026-03-24T12:00:00Z"),  // a 23-hour day
  ("Europe/Amsterdam", "2026-10-20T12:00:00Z"),  // a 25-hour day
  ("America/Havana", "2026-03-03T12:00:00Z"),    // a midnight that's skipped
  ("America/St_Johns", "2006-10-24T12:00:00Z"),  // an hour that's repeated across midnight
  ("Pacific/Apia", "2011-12-25T12:00:00Z"),      // a date that's skipped
]

// She makes 20 g a minute, and an interrupted attempt gets a third of what she holds.
fn steady_cow(start: Moment, steps: [SteadyStep]) -> List<Visit> {
  var log = List<Visit>(), now = start, held = 0
  for step in steps {
    now += 1m * step.minutes_later
    held += 20 * step.minutes_later
    visit = if step.is_complete {
      complete_at(now, u32(held))
    } else {
      interrupted_at(now, u32(held / 3))
    }

    held -= visit.grams
    log.push(visit)
  }

  log
}

test "a steady cow is never flagged, however she visits" (
  steps: List<SteadyStep>,
  limit: MinutesLater?,
) {
  // Four regular days give her a usual yield, and two more take the log past the odd day.
  regular = SteadyStep { minutes_later: 480, is_complete: true }
  all_steps = List.filled(12, regular) + steps + List.filled(6, regular)
  for (name, start) in odd_weeks {
    var barn = barn_in(name)
    if limit is some(minutes) { barn.max_gap = 8h + 1m * minutes }

    log = steady_cow(moment(start), all_steps)
    herd = yields.of_herd(log, barn)
    spread = Comparison.of(log, herd, barn.zone).spread
    expect spread.totals.size >= 3 and spread.warnings.is_empty()

    for day, grams in spread.totals {
      next = day.date.plus_days(1) else panic("the log is short")
      expect grams == 20 * ((barn.zone.start_of_day(next) - barn.zone.start_of_day(day.date)) / 1m)
    }
  }
}

type HoursApart = Int where 1 <= it <= 16
type Rhythm = List<HoursApart> where it.size > 0

// She makes 1,000 g an hour, but only half of that on 7 January, from hour 144 to hour 168.
fn made_by_sick_cow(hours: Int) -> Int { 1000 * hours - 500 * (hours.clamp(144, 168) - 144) }

test "a day of half her yield is flagged, if she's milked every 16 hours or less" (rhythm: Rhythm) {
  var log = List<Visit>(), now = 0
  while now < 168 {
    next = now + rhythm[log.size % rhythm.size]
    log.push(complete(next, u32(made_by_sick_cow(next) - made_by_sick_cow(now))))
    now = next
  }

  spread = Comparison.of(log, yields.of_herd(log, barn_in("UTC")), Zone.new_utc()).spread
  expect in_january(spread.warnings.keys()) == [7]
}
