// Calls the barn's older module, barn/milk_report.py. old_report.py answers the port.
import glue
import tasks
import time
import zone { Zone }
import ./intervals { Grams }
import ./visits { Visit, collected, visits_of }

// A visit as the old module knows it: by the barn's clock, and with no outcome.
pub data OldVisit { cow: Text, date: time.Date, time: time.TimeOfDay, grams: u32 }

pub data CowDay { cow: Text, date: time.Date }
pub data Total { day: CowDay, grams: Grams }
pub data Drop { day: CowDay, usual_grams: Grams }

// The old function skips a day unless `min_totals` of the `days` dates before it have a total.
pub data Baseline { days: Int, min_totals: Int }

pub port OldReport {
  daily_totals(log: [OldVisit]) readonly -> List<Total> fails glue.LibraryError
  flag_drops(totals: [Total]) readonly -> List<Drop> fails glue.LibraryError
  baseline() readonly -> Baseline fails glue.LibraryError
}

pub type Totals = Map<CowDay, Grams>

// A set of totals, and the warnings that the old function gave for it. Each warning has the cow's
// usual yield.
pub type Verdict {
  pub readonly totals: Totals,
  pub readonly warnings: Map<CowDay, Grams>,
  pub readonly baseline: Baseline,
}
  // Whatever Python answers, there's no warning about a day that it wasn't asked to judge.
  claim every day, _ in @warnings { @totals.has(day) }

// How many totals the same cow has on the `days` dates before `day`.
spec fn earlier_totals(totals: Totals, day: CowDay, days: Int) -> Int {
  totals.keys().count(each => {
    each.cow == day.cow and 1 <= day.date.day_number() - each.date.day_number() <= days
  })
}

// Whether the old function had enough earlier totals to judge the day.
fn Verdict.has_baseline_for(self, day: CowDay) -> Bool {
  claim result == (earlier_totals(@totals, day, @baseline.days) >= @baseline.min_totals)

  var found = 0
  for back in 0..@baseline.days {
    invariant found == earlier_totals(@totals, day, back)

    if day.date.plus_days(-1 - back) is some(date) and @totals.has(CowDay { ..day, date }) {
      found += 1
    }
  }

  found >= @baseline.min_totals
}

// Whether the old function judged the day in the verdict's totals.
pub spec fn is_judged_day(verdict: Verdict, day: CowDay) -> Bool {
  verdict.totals.has(day)
    and earlier_totals(verdict.totals, day, verdict.baseline.days) >= verdict.baseline.min_totals
}

// What the old function did with a day. It skips one that has a total, but too few earlier ones.
pub type DayStatus = no_total | skipped | judged

pub fn Verdict.status_of(self, day: CowDay) -> DayStatus {
  claim (result == :no_total) == not @totals.has(day)
  claim (result == :judged) == is_judged_day(self, day)

  if not @totals.has(day) { return :no_total }
  if @has_baseline_for(day) { :judged } else { :skipped }
}

pub data StrayWarning { day: CowDay }

StrayWarning is Shown {
  fn text(self) -> Text {
    "it flagged cow {@day.cow} on {@day.date}, a day that it wasn't given"
  }
}

// A report has room for one usual yield for each day, so one of the two would be lost.
pub data RepeatedWarning { day: CowDay }

RepeatedWarning is Shown {
  fn text(self) -> Text { "it flagged cow {@day.cow} twice on {@day.date}" }
}

pub data WrongTotals { cow: Text }

WrongTotals is Shown {
  fn text(self) -> Text {
    "its totals for cow {@cow} don't add up to the milk collected"
  }
}

// The cow's totals would still add up without one of 0 g, but that day's warning would be lost.
pub data MissingTotal { day: CowDay }

MissingTotal is Shown {
  fn text(self) -> Text {
    "it gave no total for cow {@day.cow} on {@day.date}, despite a visit"
  }
}

pub data RepeatedTotal { day: CowDay }

RepeatedTotal is Shown {
  fn text(self) -> Text { "it gave two totals for cow {@day.cow} on {@day.date}" }
}

// A call into Python panics if its process ends, or if its answer doesn't fit the port's types. So
// each call is isolated, and fails with this instead. The runtime has already printed the details.
pub data NoAnswer {}

NoAnswer is Shown {
  fn text(self) -> Text { "it crashed, or gave an answer that can't be read" }
}

spec fn totaled_for(entries: [MapEntry<CowDay, Grams>], cow: Str) -> Int {
  entries.sum(entry => if entry.key.cow == cow { Int(entry.value) } else { 0 })
}

// Whether each cow's totals add up to the milk collected from her.
spec fn adds_up(totals: Totals, log: [Visit]) -> Bool {
  every cow: Text {
    totaled_for(totals.entry_list(), cow) == collected(visits_of(log, cow))
  }
}

fn check_adds_up(totals: Totals, log: [Visit]) {
  claim succeeds == adds_up(totals, log)

  // Python may answer with any amounts, and their sum needn't fit in an Int.
  var missing = Map<Text, i128>()
  for index, visit in log {
    invariant every cow: Text {
      (missing.get(cow) else 0) == collected(visits_of(log[..index], cow))
    }

    missing.get_or_insert(visit.cow, 0) += visit.grams
  }

  spec var done = 0
  for day, grams in totals {
    invariant done + _rest.size() == totals.size
    invariant every cow: Text {
      (missing.get(cow) else 0)
        == collected(visits_of(log, cow)) - totaled_for(totals.entry_list()[..done], cow)
    }

    missing.get_or_insert(day.cow, 0) -= grams
    spec done += 1
  }

  for cow, grams in missing {
    if grams != 0 { fail WrongTotals { cow } }
  }
}

// Whether `listed` has each visit of the log, at its time by the barn's clock, and nothing else.
spec fn lists_visits(listed: [OldVisit], log: [Visit], barn_zone: Zone) -> Bool {
  listed.size == log.size and every index, visit in log {
    (each, local) = (listed[index], barn_zone.to_local(visit.ended_at))
    each.cow == visit.cow
      and each.grams == visit.grams
      and each.date == local.date
      and each.time == local.time
  }
}

// Whether `listed` has each of the totals once, and nothing else.
spec fn lists_totals(listed: [Total], totals: Totals) -> Bool {
  listed.size == totals.size
    and (every total in listed { totals.get(total.day) == total.grams })
    and every day, _ in totals {
      any total in listed { total.day == day }
    }
}

fn totals_of(answer: [Total]) -> Totals {
  claim if succeeds { lists_totals(answer, result) }
  claim succeeds == answer.all_distinct(total => total.day)

  var totals: Totals = Map()
  for index, total in answer {
    invariant lists_totals(answer[..index], totals)

    if totals.has(total.day) { fail RepeatedTotal { day: total.day } }
    totals[total.day] = total.grams
  }

  totals
}

fn check_has_each_date(totals: Totals, log: [OldVisit]) {
  claim succeeds == log.all(visit => totals.has(CowDay { cow: visit.cow, date: visit.date }))

  for visit in log {
    day = CowDay { cow: visit.cow, date: visit.date }
    if not totals.has(day) { fail MissingTotal { day } }
  }
}

pub fn midnight_totals(log: [Visit], barn_zone: Zone) -> Totals {
  claim if succeeds { adds_up(result, log) }

  // Each date on which a cow made a visit has a total, even if that's 0 g.
  claim if succeeds {
    every visit in log {
      result.has(CowDay { cow: visit.cow, date: barn_zone.to_local(visit.ended_at).date })
    }
  }

  // The totals are just the old function's own, for the whole log. None is lost, changed or added.
  claim before OldReport.daily_totals(listed) { lists_visits(listed, log, barn_zone) }
  claim if succeeds {
    any OldReport.daily_totals(_) returned answered { lists_totals(answered, result) }
  }

  old_visits = log.map(visit => {
    local = barn_zone.to_local(visit.ended_at)
    OldVisit { cow: visit.cow, date: local.date, time: local.time, grams: visit.grams }
  })

  answer = tasks.isolated(() => OldReport.daily_totals(old_visits)) catch tasks.StopReport(_) {
    fail NoAnswer {}
  }

  totals = totals_of(answer)
  check_adds_up(totals, log)
  check_has_each_date(totals, old_visits)
  totals
}

// Whether `warnings` has each of the drops with its usual yield, and nothing else.
spec fn keeps_drops(warnings: Map<CowDay, Grams>, drops: [Drop]) -> Bool {
  (every drop in drops { warnings.get(drop.day) == drop.usual_grams })
    and every day, _ in warnings {
      any drop in drops { drop.day == day }
    }
}

fn warnings_of(drops: [Drop], totals: Totals) -> Map<CowDay, Grams> {
  claim if succeeds { keeps_drops(result, drops) }
  claim succeeds
    == (drops.all_distinct(drop => drop.day) and drops.all(drop => totals.has(drop.day)))

  var warnings = Map<CowDay, Grams>()
  for index, drop in drops {
    invariant keeps_drops(warnings, drops[..index])

    if not totals.has(drop.day) { fail StrayWarning { day: drop.day } }
    if warnings.has(drop.day) { fail RepeatedWarning { day: drop.day } }
    warnings[drop.day] = drop.usual_grams
  }

  warnings
}

pub fn judge(take totals: Totals) -> Verdict {
  claim if succeeds { identical(result.totals, old totals) }

  // The old function is asked once, about all of the totals, and its whole answer is kept.
  claim OldReport.flag_drops.calls.size <= 1
  claim before OldReport.flag_drops(listed) { lists_totals(listed, old totals) }
  claim if succeeds {
    any OldReport.flag_drops(_) returned drops { keeps_drops(result.warnings, drops) }
  }

  // The numbers that say which days it skipped are the old module's own.
  claim if succeeds {
    any OldReport.baseline() returned answered { result.baseline == answered }
  }

  given = totals.map((day, grams) => Total { day, grams })
  drops = tasks.isolated(() => OldReport.flag_drops(given)) catch tasks.StopReport(_) {
    fail NoAnswer {}
  }

  baseline = tasks.isolated(() => OldReport.baseline()) catch tasks.StopReport(_) {
    fail NoAnswer {}
  }

  warnings = warnings_of(drops, totals)
  Verdict { totals, warnings, baseline }
}
