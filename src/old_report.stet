// Calls the barn's older module, barn/milk_report.py. old_report.py answers the port.
import glue
import time
import zone { Zone }
import ./intervals { Grams }
import ./visits { Visit }

// A visit as the old module knows it: by the barn's clock, and with no outcome.
pub data OldVisit { cow: Text, date: time.Date, time: time.TimeOfDay, grams: u32 }

pub data CowDay { cow: Text, date: time.Date }
pub data Total { day: CowDay, grams: Grams }
pub data Drop { day: CowDay, usual_grams: Grams }

pub port OldReport {
  daily_totals(log: [OldVisit]) readonly -> List<Total> fails glue.LibraryError
  flag_drops(totals: [Total]) readonly -> List<Drop> fails glue.LibraryError
}

pub type Totals = Map<CowDay, Grams>

// A set of totals, and the warnings that the old function gave for it. Each warning has the cow's
// usual yield.
pub type Verdict { pub readonly totals: Totals, pub readonly warnings: Map<CowDay, Grams> }
  // Whatever Python answers, there's no warning about a day that it wasn't asked to judge.
  claim every day, _ in @warnings { @totals.has(day) }

pub data StrayWarning { day: CowDay }

StrayWarning is Shown {
  fn text(self) -> Text {
    "it flagged cow {@day.cow} on {@day.date}, a day that it wasn't given"
  }
}

pub fn midnight_totals(log: [Visit], barn_zone: Zone) -> Totals {
  old_visits = log.map(visit => {
    local = barn_zone.to_local(visit.ended_at)
    OldVisit { cow: visit.cow, date: local.date, time: local.time, grams: visit.grams }
  })

  Map.of(OldReport.daily_totals(old_visits), total => (total.day, total.grams))
}

pub fn judge(take totals: Totals) -> Verdict {
  claim if succeeds { identical(result.totals, old totals) }

  var warnings = Map<CowDay, Grams>()
  for drop in OldReport.flag_drops(totals.map((day, grams) => Total { day, grams })) {
    if not totals.has(drop.day) { fail StrayWarning { day: drop.day } }
    warnings[drop.day] = drop.usual_grams
  }

  Verdict { totals, warnings }
}
