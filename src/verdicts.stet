// Has the old function judge the herd for the morning list, and says which days count as flagged.
import zone { Zone }
import ./old_report { CowDay, Verdict, is_judged_day }
import ./spread_totals { has_full_days_of, is_full_day }
import ./visits { History }
import ./yields { CowYield }

// What the old function said about the herd. There's only a midnight verdict with --fallback.
pub data Verdicts { spread: Verdict, midnight: Verdict? }

pub fn Verdicts.of(
  herd: [CowYield],
  histories: [History],
  barn_zone: Zone,
  fallback: Bool,
) -> Verdicts {
  proved require herd.all_distinct(cow => cow.name)

  // The spread totals are those of every fully covered day, and of no other.
  claim if succeeds {
    (every cow in herd { has_full_days_of(cow, result.spread.totals) })
      and every day, grams in result.spread.totals { is_full_day(herd, day, grams) }
  }

  claim if succeeds {
    any old_report.judge(_) returned verdict { identical(verdict, result.spread) }
  }

  // With --fallback, the same function judges the old module's own totals for all of their visits.
  claim if not fallback { old_report.midnight_totals never called }
  claim if succeeds { (result.midnight is not none) == fallback }
  claim if succeeds and result.midnight is some(midnight) {
    (any old_report.judge(_) returned verdict { identical(verdict, midnight) })
      and any old_report.midnight_totals(given, in_zone) returned totals {
        given == histories.flat_map(history => history.visits)
          and identical(in_zone, barn_zone)
          and identical(totals, midnight.totals)
      }
  }

  spread = old_report.judge(spread_totals.full_days(herd))
  if not fallback { return Verdicts { spread, midnight: none } }

  seen = histories.flat_map(history => history.visits)
  Verdicts { spread, midnight: old_report.judge(old_report.midnight_totals(seen, barn_zone)) }
}

pub spec fn Verdicts.is_flagged(self, day: CowDay) -> Bool {
  @spread.warnings.has(day)
    or (@spread.totals.has(day)
      and not is_judged_day(@spread, day)
      and @midnight is some(midnight)
      and midnight.warnings.has(day))
}

pub fn Verdicts.flags(self, day: CowDay) -> Bool {
  claim result == @is_flagged(day)

  if @spread.warnings.has(day) { return true }
  midnight = @midnight else return false

  // The spread totals didn't judge a day that isn't fully covered either, but that's never a drop.
  midnight.warnings.has(day) and @spread.status_of(day) == :skipped
}

pub spec fn is_flagged_before(verdicts: Verdicts, last: CowDay, back: Int) -> Bool {
  last.date.plus_days(-back) is some(date) and verdicts.is_flagged(CowDay { ..last, date })
}

// Whether the cow is flagged on just `days` dates in a row, ending with `last`.
pub spec fn is_run(verdicts: Verdicts, last: CowDay, days: Int) -> Bool {
  days >= 0
    and (every back in 0..days { is_flagged_before(verdicts, last, back) })
    and not is_flagged_before(verdicts, last, days)
}

pub fn Verdicts.flagged_in_a_row(self, last: CowDay) -> Int {
  claim is_run(self, last, result)

  var days = 0
  while last.date.plus_days(-days) is some(date) and @flags(CowDay { ..last, date }) { days += 1 }

  days
}
