import ./examples {
  HoursLater, Step, barn_in, bella, bella_left_on, complete, complete_at, hour, interrupted,
  january, moment, visits_after,
}

// Each day of January, with its grams and whether it's fully covered.
fn days_of(log: [Visit]) -> List<(Int, Int, Bool)> {
  CowYield.of(bella(log), barn_in("UTC")).days
    .map((date, each) => (Int(date.day), Int(each.grams), each.is_fully_covered()))
}

test "a steady cow has steady days, however her visits fall" {
  log = [
    complete(22, 900),
    complete(33, 1100),
    complete(47, 1400),
    complete(60, 1300),
    complete(73, 1300),
  ]
  expect days_of(log) == [(1, 200, false), (2, 2400, true), (3, 2400, true), (4, 100, false)]
}

test "milkings at both midnights just cover a day" {
  expect days_of([complete(24, 900), complete(48, 2400)]) == [(2, 2400, true)]

  too_early = complete_at(hour(48) - 1us, 2400)
  expect days_of([complete(24, 900), too_early]) == [(2, 2400, false)]

  too_late = complete_at(hour(24) + 1us, 900)
  expect days_of([too_late, complete(48, 2400)]) == [(2, 2400, false)]
}

test "an interrupted attempt doesn't cover the end of a day" {
  expect days_of([complete(24, 900), complete(40, 1600), interrupted(50, 300)])
    == [(2, 1600, false)]
}

test "a gap in the middle of a day leaves it partly covered" {
  log = [complete(22, 900), complete(26, 400), complete(44, 1800), complete(50, 600)]
  days = CowYield.of(bella(log), Barn { ..barn_in("UTC"), max_gap: 12h }).days
  expect days[january(2)].grams == 600 and not days[january(2)].is_fully_covered()
  expect days[january(2)].covered_time == 6h
}

test "a day knows the longest interval that overlaps it, and not one that only touches it" {
  log = [
    complete(0, 1),
    complete(48, 1),
    complete(58, 1),
    complete(72, 1),
    complete(102, 1),
    complete(150, 1),
  ]
  days = CowYield.of(bella(log), Barn { ..barn_in("UTC"), max_gap: 48h }).days
  expect days.values().map(each => each.longest_interval) == [48h, 48h, 14h, 30h, 48h, 48h, 48h]

  // An interval that isn't spread doesn't count.
  spread_days = CowYield.of(bella(log), Barn { ..barn_in("UTC"), max_gap: 47h }).days
  expect spread_days.values().map(each => each.longest_interval) == [14h, 30h, 30h]
}

test "time away begins at the barn's midnight, and takes an interval that ends just then" {
  barn = Barn { ..barn_in("Europe/Amsterdam"), time_away: bella_left_on([1]) }
  log = [complete(11, 900), complete(23, 1200), complete(47, 2400)]
  cow = CowYield.of(bella(log), barn)
  expect cow.days.keys() == [january(2)] and cow.days[january(2)].is_fully_covered()
  expect cow.unassigned == Unassigned { no_start: 900, away: 1200 }

  just_before = complete_at(hour(23) - 1us, 1200)
  expect CowYield.of(bella([log[0], just_before, log[2]]), barn).unassigned
    == Unassigned { no_start: 900, away: 2400 }
}

test "in an hour that's repeated across midnight, time away goes by the date on the clock" {
  log = [
    complete_at(moment("2006-10-28T12:00:00-02:30"), 900),
    complete_at(moment("2006-10-28T23:30:00-03:30"), 1200),
    complete_at(moment("2006-11-20T12:00:00-03:30"), 700),
  ]

  time_away = TimeAway.of(away.parse("cow,left_on\nBella,2006-10-28"))
  barn = Barn { ..barn_in("America/St_Johns"), time_away }
  expect CowYield.of(bella(log), barn).unassigned == Unassigned { no_start: 900, away: 700 }
}

data ModelHour { grams: F64, interval_length: Duration }

// The model gives each hour a share of the first complete milking after it, and of the attempts
// that led up to that one. It returns none for an hour that isn't between
// two complete milkings, is in a gap, or is in an interval that spans time away.
fn made_in_hour(log: [Visit], hours: Int, max_gap: Duration, left_on: [time.Day]) -> ModelHour? {
  milkings = log.filter(visit => visit.outcome == :complete).map(visit => visit.ended_at)
  start = try milkings.filter(at => at <= hour(hours)).max()
  end = try milkings.filter(at => at > hour(hours)).min()
  if end - start > max_gap { return none }
  if left_on.any(day => start < hour(24 * Int(day)) <= end) { return none }
  pooled = log.filter(visit => start < visit.ended_at <= end).sum(visit => Int(visit.grams))
  ModelHour { grams: F64(pooled) / F64((end - start) / 1h), interval_length: end - start }
}

test "days agree with a model that goes hour by hour" (
  steps: List<Step>,
  max_hours: HoursLater?,
  left_on: time.Day?,
  left_again_on: time.Day?,
) {
  departures = [left_on, left_again_on].filter_map(day => day)
  var barn = Barn { ..barn_in("UTC"), time_away: bella_left_on(departures) }
  if max_hours is some(hours) { barn.max_gap = 1h * hours }

  log = visits_after(0, steps)
  days = CowYield.of(bella(log.reversed()), barn).days
  var dates = List<time.Date>()
  for index in 0..=steps.sum(step => step.hours_later) / 24 {
    hourly = List
      .filled_by(24, hours => made_in_hour(log, index * 24 + hours, barn.max_gap, departures))
      .filter_map(each => each)
    if hourly.is_empty() { continue }

    date = january(1).plus_days(index) else panic("the log is short")
    dates.push(date)
    expect days[date].is_fully_covered() == (hourly.size == 24)
    expect days[date].covered_time == 1h * hourly.size
    expect days[date].longest_interval == hourly.map(each => each.interval_length).max()

    // The running total is rounded down at both midnights, so a day is off by less than a gram.
    expect (F64(days[date].grams) - hourly.sum(each => each.grams)).abs() < 1.000001
  }

  expect days.keys() == dates
}
