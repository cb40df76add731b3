// Has the old function judge both sets of totals, and sorts its warnings by which set gave them.
import zone { Zone }
import ./intervals
import ./old_report { CowDay, Verdict, is_judged_day }
import ./spread_totals { has_full_days_of, is_full_day }
import ./visits { Visit }
import ./yields { CowYield }

pub data Comparison {
  midnight: Verdict,
  spread: Verdict,
  longest_intervals: Map<CowDay, Duration>,  // for each day that the spread totals flag
}

// Why a warning may not mean what it seems to.
pub type WarningNote = not_judged | long_interval(hours: Int)

// Whether `longest` has the longest interval of each of the cow's days that's flagged.
spec fn has_longest_of(cow: CowYield, verdict: Verdict, longest: Map<CowDay, Duration>) -> Bool {
  every date, each in cow.days {
    day = CowDay { cow: cow.name, date }
    if verdict.warnings.has(day) { longest.get(day) == each.longest_interval }
  }
}

fn longest_intervals(herd: [CowYield], verdict: Verdict) -> Map<CowDay, Duration> {
  proved require herd.all_distinct(cow => cow.name)
  claim every cow in herd { has_longest_of(cow, verdict, result) }

  var longest = Map<CowDay, Duration>()
  for index, cow in herd {
    invariant every done in herd[..index] { has_longest_of(done, verdict, longest) }

    for date, each in cow.days {
      invariant every done in herd[..index] { has_longest_of(done, verdict, longest) }
      invariant every other, its in cow.days {
        flagged = CowDay { cow: cow.name, date: other }
        if not _rest.has(other) and verdict.warnings.has(flagged) {
          longest.get(flagged) == its.longest_interval
        }
      }

      day = CowDay { cow: cow.name, date }
      if verdict.warnings.has(day) { longest[day] = each.longest_interval }
    }
  }

  longest
}

pub fn Comparison.of(log: [Visit], herd: [CowYield], barn_zone: Zone) -> Comparison {
  proved require herd.all_distinct(cow => cow.name)

  // The spread totals are those of every fully covered day, and of no other.
  claim if succeeds {
    every cow in herd { has_full_days_of(cow, result.spread.totals) }
  }

  claim if succeeds {
    every day, grams in result.spread.totals { is_full_day(herd, day, grams) }
  }

  // A day that isn't fully covered is never reported as a drop.
  claim if succeeds {
    every day, _ in result.spread.warnings { is_full_day(herd, day, result.spread.totals[day]) }
  }

  // Each spread warning has the longest interval of its own cow and day.
  claim if succeeds {
    every cow in herd { has_longest_of(cow, result.spread, result.longest_intervals) }
  }

  // The same old function judges both sets, and the midnight set is the old module's own.
  claim if succeeds {
    any old_report.judge(_) returned verdict { identical(verdict, result.midnight) }
  }

  claim if succeeds {
    any old_report.judge(_) returned verdict { identical(verdict, result.spread) }
  }

  claim if succeeds {
    any old_report.midnight_totals(given, in_zone) returned totals {
      given == log and identical(in_zone, barn_zone) and identical(totals, result.midnight.totals)
    }
  }

  midnight = old_report.judge(old_report.midnight_totals(log, barn_zone))
  spread = old_report.judge(spread_totals.full_days(herd))
  Comparison { longest_intervals: longest_intervals(herd, spread), midnight, spread }
}

// The warnings that only the spread totals give.
pub fn Comparison.appeared(self) -> List<CowDay> {
  claim every day: CowDay {
    result.has(day) == (@spread.warnings.has(day) and not @midnight.warnings.has(day))
  }

  @spread.warnings.keys().filter(day => not @midnight.warnings.has(day))
}

// The warnings that only the midnight totals give.
pub fn Comparison.vanished(self) -> List<CowDay> {
  claim every day: CowDay {
    result.has(day) == (@midnight.warnings.has(day) and not @spread.warnings.has(day))
  }

  @midnight.warnings.keys().filter(day => not @spread.warnings.has(day))
}

// The warnings that both sets of totals give.
pub fn Comparison.stayed(self) -> List<CowDay> {
  claim every day: CowDay {
    result.has(day) == (@spread.warnings.has(day) and @midnight.warnings.has(day))
  }

  @spread.warnings.keys().filter(day => @midnight.warnings.has(day))
}

pub fn Comparison.note_for(self, day: CowDay) -> WarningNote? {
  // A warning is marked if it vanished from a covered day that the old function skipped.
  claim (result is some(:not_judged))
    == (@vanished().has(day) and @spread.totals.has(day) and not is_judged_day(@spread, day))

  // A warning that appears or stays names its longest interval, if that's over 24 hours.
  claim (result is some(:long_interval(_)))
    == ((@appeared().has(day) or @stayed().has(day)) and @longest_intervals[day] > 24h)
  claim if result is some(:long_interval(hours)) {
    hours * 3600 <= @longest_intervals[day].seconds() < (hours + 1) * 3600
  }

  if @spread.warnings.has(day) {
    return :long_interval(try intervals.hours_if_long(@longest_intervals[day]))
  }

  if not @midnight.warnings.has(day) { return none }
  if @spread.status_of(day) == :skipped { :not_judged } else { none }
}
