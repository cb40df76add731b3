// These tests run the real Python, unless they set its answer.
import ./examples { complete, interrupted, january, zone_named }

fn bella_on(day: time.Day) -> CowDay { CowDay { cow: "Bella", date: january(day) } }

test "the old totals count every visit whole, on its date in the barn" {
  log = [complete(5, 900), interrupted(22, 50), complete(23, 700)]
  expect midnight_totals(log, zone_named("Europe/Amsterdam"))
    == Map.of_pairs([(bella_on(1), 950), (bella_on(2), 700)])
}

test "a drop comes back with the cow's usual yield" {
  totals: Totals =
    Map.of_pairs([(bella_on(1), 90), (bella_on(2), 100), (bella_on(3), 110), (bella_on(4), 79)])
  expect judge(totals).warnings == Map.of_pairs([(bella_on(4), 100)])
}

test "a warning about a day that wasn't given is refused" {
  OldReport.flag_drops.answer_next([Drop { day: bella_on(2), usual_grams: 100 }])
  expect judge(Map.of_pairs([(bella_on(1), 90)])) fails StrayWarning { day: bella_on(2) }
}

test "a second warning about a day is refused, and doesn't replace the first" {
  OldReport.flag_drops.answer_next([
    Drop { day: bella_on(1), usual_grams: 200 },
    Drop { day: bella_on(1), usual_grams: 300 },
  ])
  expect judge(Map.of_pairs([(bella_on(1), 90)])) fails RepeatedWarning { day: bella_on(1) }
}
