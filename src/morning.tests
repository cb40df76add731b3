// These tests run the real Python, unless they set its answer.
import ./drop_row { NoPercentage }
import ./examples {
  Step, barn_in, bella_left_on, complete, complete_at, hour, interrupted, january, visits_after,
}
import ./old_report { Baseline, OldReport }
import ./visits { RepeatedVisit }

fn morning_at(hours: Int, left_on: [time.Day] = []) -> Morning {
  Morning {
    at: hour(hours),
    overdue: 12h,
    fallback: false,
    barn: Barn { ..barn_in("UTC"), time_away: bella_left_on(left_on) },
  }
}

// Bella gives these totals from 1 January on, in one milking at the end of each day.
fn daily(totals: [u32]) -> List<Visit> {
  [complete(0, 900)]
    + List.filled_by(totals.size, index => complete(24 * (index + 1), totals[index]))
}

fn Morning.group_for(self, log: [Visit]) -> Group {
  [entry] = @list(log) else panic("only Bella is in the log")
  entry.group
}

test "a cow is only fine if the old function judged a recent day" {
  expect morning_at(72).group_for(daily([100, 100, 100])) is :not_judged
  expect morning_at(96).group_for(daily([100, 100, 100, 100])) is :fine

  // The 4th is the last day that's fully covered.
  patient = Morning { ..morning_at(143), overdue: 100h }
  expect patient.group_for(daily([100, 100, 100, 100])) is :fine
  expect Morning { ..patient, at: hour(144) }.group_for(daily([100, 100, 100, 100])) is :not_judged
}

test "which days were judged follows the old module's numbers" {
  OldReport.baseline.answer_next(Baseline { days: 7, min_totals: 4 })
  expect morning_at(96).group_for(daily([100, 100, 100, 100])) is :not_judged
}

test "a cow is overdue just after the limit, and an attempt doesn't end her wait" {
  log = [interrupted(1, 5), complete(2, 900), interrupted(8, 30), interrupted(14, 0)]
  expect morning_at(14).list(log)
    == [Entry { cow: "Bella", wait: Wait { length: 12h, attempts: 2 }, group: :not_judged }]
  expect Morning { ..morning_at(0), at: hour(14) + 1us }.group_for(log) is :overdue
  expect morning_at(1).list(log)
    == [Entry { cow: "Bella", wait: Wait { length: none, attempts: 1 }, group: :overdue }]
  expect morning_at(0).list(log).is_empty()
}

test "a drop is her latest flagged recent day, with the run that ends there" {
  log = daily([100, 100, 100, 50, 100, 50, 40, 30, 100, 100])
  drop = DropRow {
    date: january(8),
    grams: 30,
    usual_grams: 77,
    percent_down: 61,
    days: 3,
    note: none,
  }

  expect morning_at(each(192, 216, 239)).group_for(log) == :dropping(drop)
  expect morning_at(240).group_for(log) is :fine
}

test "a cow is away from the date after she left, until any visit on a later date" {
  log = daily([100, 100, 100, 50]) + [interrupted(170, 5)]
  expect morning_at(119, left_on: [5]).group_for(log) is :dropping(_)
  expect morning_at(120, left_on: [5]).group_for(log) is :away
  expect morning_at(169, left_on: [20, 5]).group_for(log) is :away
  expect morning_at(170, left_on: [20, 5]).group_for(log) is :overdue
  expect morning_at(192, left_on: [8, 5]).group_for(log) is :away
}

test "a visit that's repeated after the list's time still refuses the log" {
  expect morning_at(5)
    .list([complete(1, 9), complete(8, 9), interrupted(8, 9)]) fails RepeatedVisit { .. }
}

test "a drop from a usual yield of nothing is refused" {
  day = CowDay { cow: "Bella", date: january(1) }
  OldReport.flag_drops.answer_next([old_report.Drop { day, usual_grams: 0 }])
  expect morning_at(24).list(daily([100])) fails NoPercentage { day, usual_grams: 0 }
}

fn Morning.with_fallback(self) -> Morning { Morning { ..self, fallback: true } }

test "midnight totals don't flag yesterday until a milking has covered the end of it" {
  log = [
    complete(6, 100),
    complete(30, 100),
    complete(54, 100),
    complete(78, 50),
    complete(102, 90),
  ]
  expect morning_at(101).with_fallback().group_for(log) is :overdue
  expect morning_at(102).with_fallback().group_for(log) == :dropping(DropRow {
    date: january(4),
    grams: 50,
    usual_grams: 100,
    percent_down: 50,
    days: 1,
    note: :midnight_total,
  })
}

test "a midnight total of 0 g flags a day that wasn't judged" {
  log = [
    complete(6, 100),
    complete(30, 100),
    complete(54, 100),
    interrupted(78, 0),
    complete(102, 90),
  ]
  expect morning_at(102).with_fallback().group_for(log)
    is :dropping(DropRow { grams: 0, percent_down: 100, note: some(:midnight_total), .. })
}

test "midnight totals are only asked for with --fallback, and are checked as in compare" {
  log = daily([100, 100, 100, 50])
  expect morning_at(96).group_for(log) is :dropping(_)
  expect OldReport.daily_totals never called

  OldReport.daily_totals.answer_next([])
  expect morning_at(96).with_fallback().list(log) fails old_report.WrongTotals { cow: "Bella" }
}

test "a midnight drop from a usual yield of nothing is refused" {
  day = CowDay { cow: "Bella", date: january(1) }
  OldReport.flag_drops.answer_next([])
  OldReport.flag_drops.answer_next([old_report.Drop { day, usual_grams: 0 }])
  expect morning_at(24).with_fallback().list(daily([100])) fails NoPercentage {
    day,
    usual_grams: 0,
  }
}

data CowStep { step: Step, is_bella: Bool }

test "visits after the list's time never change it" (
  steps: List<CowStep>,
  at: u8,
  left_on: time.Day?,
  fallback: Bool,
) {
  var log = daily([9000, 9000, 9000, 9000])
  for index, visit in visits_after(96, steps.map(each => each.step)) {
    log.push(Visit { ..visit, cow: if steps[index].is_bella { "Bella" } else { "Clover" } })
  }

  morning = Morning { ..morning_at(at, [left_on].filter_map(day => day)), fallback }
  seen = log.filter(visit => visit.ended_at <= hour(at))
  entries = morning.list(log.reversed())
  expect entries == morning.list(seen)
  expect entries.map(entry => entry.cow) == Set.of(seen.map(visit => visit.cow)).keys().sorted()
}

type HourOfDay = Int where 1 <= it <= 23
type HourlyGrams = Int where 0 <= it <= 1200

// She makes 1,000 g an hour up to the end of the 5th, and `hourly` on the 6th.
test "however yesterday's milkings fall, she's only fine if her milk kept up" (
  first: HourOfDay,
  others: List<HourOfDay>,
  hourly: HourlyGrams,
  fallback: Bool,
) {
  var log = daily(List.filled(5, u32(24000))), last = 0
  for hours in Set.of(others + [first]).keys().sorted() {
    log.push(complete(120 + hours, u32(hourly * (hours - last))))
    last = hours
  }

  group = Morning { ..morning_at(150), overdue: 30h, fallback }.group_for(log)
  expect group == if hourly >= 800 { Group.fine } else { Group.not_judged }
}

test "yesterday's covered time is all that her intervals have, on either side of a hole" {
  morning = Morning { ..morning_at(150), barn: Barn { ..barn_in("UTC"), max_gap: 8h } }
  start = List.filled_by(16, index => complete(8 * index, 8000))
  hole = [complete(124, 4000), complete(140, 16000)]
  expect morning.group_for(start + hole + [complete(148, 4800)]) is :fine
  expect morning.group_for(start + hole + [complete(148, 4799)]) is :not_judged

  // The hole may begin the day, or take all of it.
  expect morning.group_for(start + [complete(140, 20000), complete(148, 6400)]) is :fine
  expect morning.group_for(start + [complete(140, 20000), complete(148, 6399)]) is :not_judged
  expect morning.group_for(start + [complete(144, 1), complete(148, 1)]) is :fine
}

test "the fifth is exact, for the most grams and for part of a second" {
  log = daily(List.filled(5, u32(4_294_967_280)))
  grams: u32 = 2_863_311_520
  expect morning_at(150).group_for(log + [complete(140, grams)]) is :fine
  expect morning_at(150).group_for(log + [complete_at(hour(140) + 1us, grams)]) is :not_judged
}

test "a cow who slowed yesterday stays in any group but fine" {
  log = daily([100, 100, 100, 100]) + [complete(116, 1)]
  expect morning_at(128).group_for(log) is :not_judged
  expect morning_at(129).group_for(log) is :overdue
  expect morning_at(128, left_on: [5]).group_for(log) is :away
  expect morning_at(128).group_for(daily([100, 100, 100, 50]) + [complete(116, 1)])
    is :dropping(DropRow { grams: 50, days: 1, .. })
}

test "only the old function judges a yesterday that's fully covered" {
  expect morning_at(120).group_for(daily([100, 100, 100, 130, 100])) is :fine
}

test "a cow isn't fine if her latest fully covered recent day has no milk" {
  morning = Morning { ..morning_at(126), overdue: 30h, fallback: each(false, true) }
  expect morning.group_for(daily([0, 0, 0, 0, 0])) is :not_judged
  expect morning.group_for(daily([0, 0, 0, 0, 1])) is :fine

  // Her usual yield is rounded down to 0 g, so this isn't a drop.
  expect morning.group_for(daily([0, 0, 0, 1, 0])) is :not_judged

  // Milk on a day that's only partly covered doesn't clear her.
  expect morning.group_for(daily([0, 0, 0, 0])) is :not_judged
  expect morning.group_for(daily([0, 0, 0, 0]) + [complete(116, 9000)]) is :not_judged
  expect morning.group_for(daily([0, 0, 0, 1])) is :fine

  expect morning_at(126).group_for(daily([0, 0, 0, 0])) is :overdue
}
