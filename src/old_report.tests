// These tests run the real Python, unless they set its answer.
import ./examples { complete, hour, interrupted, january, zone_named }
import ./visits { Outcome }

fn bella_on(day: time.Day) -> CowDay { CowDay { cow: "Bella", date: january(day) } }

test "the old totals count every visit whole, on its date in the barn" {
  log = [complete(5, 900), interrupted(22, 50), complete(23, 700)]
  expect midnight_totals(log, zone_named("Europe/Amsterdam"))
    == Map.of_pairs([(bella_on(1), 950), (bella_on(2), 700)])
}

type HoursIn = Int where 0 <= it < 24 * 12
type FewGrams = u32 where it <= 2
data Milking { hours_in: HoursIn, grams: FewGrams, is_complete: Bool, is_bella: Bool }

test "each date with a visit has its midnight total, however small" (milkings: List<Milking>) {
  var log = List<Visit>(), expected: Totals = Map()
  for each in milkings {
    cow = if each.is_bella { "Bella" } else { "Clover" }
    outcome: Outcome = if each.is_complete { :complete } else { :interrupted }
    log.push(Visit { cow, ended_at: hour(each.hours_in), grams: each.grams, outcome })
    date = january(1).plus_days(each.hours_in / 24) else panic("the log is short")
    expected.get_or_insert(CowDay { cow, date }, 0) += each.grams
  }

  expect midnight_totals(log, Zone.new_utc()) == expected
}

// Has Python answer with these totals for a log in which Bella gave 1,600 g and Clover 500 g.
fn totals_answered(answer: [(Text, time.Day, Grams)]) -> Totals {
  OldReport.daily_totals.answer_next(answer.map(((cow, day, grams)) => Total {
    day: CowDay { cow, date: january(day) },
    grams,
  }))

  log = [complete(5, 900), complete(30, 700), Visit { ..complete(6, 500), cow: "Clover" }]
  midnight_totals(log, Zone.new_utc())
}

test "midnight totals that lose or invent milk are refused" {
  grams = each(0, 699, 701, Int.max_value())
  expect totals_answered([
    ("Bella", 1, 900),
    ("Bella", 2, grams),
    ("Clover", 1, 500),
  ]) fails WrongTotals { cow: "Bella" }
}

test "midnight totals have to add up for each cow, and not just for the herd" {
  expect totals_answered([("Bella", 1, 500), ("Clover", 1, 1600)]) fails WrongTotals {
    cow: "Bella",
  }

  expect totals_answered([("Bella", 1, 1600)]) fails WrongTotals { cow: "Clover" }
  expect totals_answered([
    ("Bella", 1, 1600),
    ("Clover", 1, 500),
    ("Daisy", 1, 1),
  ]) fails WrongTotals { cow: "Daisy" }
}

test "milk isn't lost to two midnight totals for one day" {
  expect totals_answered([
    ("Bella", 1, 900),
    ("Bella", 1, 700),
    ("Clover", 1, 500),
  ]) fails RepeatedTotal { day: bella_on(1) }
}

test "midnight totals that only add up if they overflow are refused" {
  most = Int.max_value()
  expect totals_answered([
    ("Bella", 1, most),
    ("Bella", 2, most),
    ("Bella", 3, 1602),
    ("Clover", 1, 500),
  ]) fails WrongTotals { cow: "Bella" }
}

test "a drop comes back with the cow's usual yield" {
  totals: Totals =
    Map.of_pairs([(bella_on(1), 90), (bella_on(2), 100), (bella_on(3), 110), (bella_on(4), 79)])
  expect judge(totals).warnings == Map.of_pairs([(bella_on(4), 100)])
}

test "a day is only judged if it has a total, and so do three of the seven before it" {
  days: List<time.Day> = [1, 2, 3, 8, 10]
  verdict = judge(Map.of(days, day => (bella_on(day), Grams(100))))
  expect verdict.status_of(bella_on(3)) == :skipped
  expect verdict.status_of(bella_on(4)) == :no_total
  expect verdict.status_of(bella_on(8)) == :judged
  expect verdict.status_of(bella_on(10)) == :skipped
}

test "a warning about a day that wasn't given is refused" {
  OldReport.flag_drops.answer_next([Drop { day: bella_on(2), usual_grams: 100 }])
  expect judge(Map.of_pairs([(bella_on(1), 90)])) fails StrayWarning { day: bella_on(2) }
}

test "a second warning about a day is refused, and doesn't replace the first" {
  OldReport.flag_drops.answer_next([
    Drop { day: bella_on(1), usual_grams: 200 },
    Drop { day: bella_on(1), usual_grams: 300 },
  ])
  expect judge(Map.of_pairs([(bella_on(1), 90)])) fails RepeatedWarning { day: bella_on(1) }
}
