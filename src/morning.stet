// Sorts the cows into the groups of the morning list.
import time
import ./away { has_not_returned }
import ./drop_row { DropRow, is_drop_of, is_reported, reported_days_are_flagged }
import ./old_report { CowDay, Verdict, is_judged_day }
import ./spread_totals { is_full_day }
import ./verdicts { Verdicts }
import ./visits { History, Visit, VisitTime, has_repeat }
import ./waits { Wait, is_wait_of }
import ./yields { Barn, CowYield, DayYield }

// The time that the list is for, and all else that it goes by besides the log.
pub data Morning { at: VisitTime, overdue: Duration, fallback: Bool, barn: Barn }

pub type Group = away | dropping(DropRow) | overdue | not_judged | fine

pub data Entry { cow: Text, wait: Wait, group: Group }

fn Morning.today(self) -> time.Date { @barn.zone.to_local(@at).date }

fn Morning.days_ago(self, cow: Str, days: Int) -> CowDay {
  date = @today().plus_days(-days) else panic("no list is that close to the year 0")
  CowDay { cow, date }
}

// Yesterday's age is 1.
spec fn Morning.age_of(self, date: time.Date) -> Int {
  @barn.zone.to_local(@at).date.day_number() - date.day_number()
}

// Whether the day is one of the cow's two dates before the list's.
spec fn Morning.is_recent(self, day: CowDay, cow: Str) -> Bool {
  day.cow == cow and 1 <= @age_of(day.date) <= 2
}

// The latest comes first.
fn Morning.recent_days(self, cow: Str) -> [CowDay; 2] {
  claim every day: CowDay {
    (day == result[0] or day == result[1]) == @is_recent(day, cow)
  }

  claim result[0].date > result[1].date

  [@days_ago(cow, 1), @days_ago(cow, 2)]
}

// Whether the old function judged one of the cow's recent days in the spread totals.
spec fn Morning.is_judged(self, cow: Str, spread: Verdict) -> Bool {
  any day, _ in spread.totals { @is_recent(day, cow) and is_judged_day(spread, day) }
}

// Whether yesterday is only partly covered, and its milk for each covered second is more than a
// fifth below that of the day before.
spec fn Morning.has_slowed(self, cow: CowYield) -> Bool {
  any date, last in cow.days {
    any earlier_date, earlier in cow.days {
      @age_of(date) == 1
        and @age_of(earlier_date) == 2
        and not last.is_fully_covered()
        and 5 * last.grams * earlier.covered_time.micros()
          < 4 * earlier.grams * last.covered_time.micros()
    }
  }
}

// Whether her latest fully covered recent day has a spread total of 0 g.
spec fn Morning.gave_nothing(self, cow: CowYield) -> Bool {
  any date, each in cow.days {
    1 <= @age_of(date) <= 2
      and each.is_fully_covered()
      and each.grams == 0
      and every later_date, later in cow.days {
        if 1 <= @age_of(later_date) < @age_of(date) { not later.is_fully_covered() }
      }
  }
}

spec fn Morning.has_recent_milk(self, cow: CowYield) -> Bool {
  any date, each in cow.days { 1 <= @age_of(date) <= 2 and each.grams > 0 }
}

// Whether `day` is more than a fifth below `earlier`, in milk for each covered second. The fifth is
// fixed, whatever the old module's threshold.
fn is_much_slower(day: DayYield, earlier: DayYield) -> Bool {
  5 * i128(day.grams) * earlier.covered_time.micros()
    < 4 * i128(earlier.grams) * day.covered_time.micros()
}

// Whether her recent days give a reason to look at her that the old function can't see.
fn Morning.is_in_doubt(self, cow: CowYield) -> Bool {
  claim result == (@has_slowed(cow) or @gave_nothing(cow))

  recent = @recent_days(cow.name)
  yesterday = cow.days.get(recent[0].date)
  if yesterday is some(day) and day.is_fully_covered() { return day.grams == 0 }

  day_before = cow.days.get(recent[1].date) else return false
  if day_before.is_fully_covered() and day_before.grams == 0 { return true }
  yesterday is some(day) and is_much_slower(day, day_before)
}

// Whether `group` is the first one that fits the cow.
spec fn Morning.is_group_of(
  self,
  group: Group,
  history: History,
  cow: CowYield,
  verdicts: Verdicts,
) -> Bool {
  today = @barn.zone.to_local(@at).date
  if has_not_returned(history, @barn.time_away, today, @barn.zone) { return group is :away }
  if any day: CowDay { verdicts.is_flagged(day) and @is_recent(day, cow.name) } {
    return group is :dropping(drop)
      and is_drop_of(drop, cow, verdicts)
      and @is_recent(CowDay { cow: cow.name, date: drop.date }, cow.name)
      and every day: CowDay {
        if verdicts.is_flagged(day) and @is_recent(day, cow.name) { day.date <= drop.date }
      }
  }

  if every visit in history.visits {
    visit.outcome == :interrupted or @at - visit.ended_at > @overdue
  } {
    return group is :overdue
  }

  is_cleared =
    @is_judged(cow.name, verdicts.spread) and not @has_slowed(cow) and not @gave_nothing(cow)
  if is_cleared { group is :fine } else { group is :not_judged }
}

// A day that was judged is fully covered, so she has a latest such day, and that one has milk.
proof fn cleared_cow_has_milk(morning: Morning, herd: [CowYield], index: Int, spread: Verdict) {
  require 0 <= index < herd.size, herd.all_distinct(cow => cow.name)
  require every day, grams in spread.totals { is_full_day(herd, day, grams) }

  spec cow = herd[index]
  claim if morning.is_judged(cow.name, spread) and not morning.gave_nothing(cow) {
    morning.has_recent_milk(cow)
  }
}

fn Morning.group_of(self, history: History, cow: CowYield, verdicts: Verdicts) -> Group {
  spec today = @barn.zone.to_local(@at).date
  spec spread_alone = Verdicts { spread: verdicts.spread, midnight: none }

  claim if succeeds { @is_group_of(result, history, cow, verdicts) }

  // Midnight totals only ever move a cow into Dropping, and never out of Away.
  claim if succeeds
      and (result is not :dropping(_)
        or has_not_returned(history, @barn.time_away, today, @barn.zone)) {
    @is_group_of(result, history, cow, spread_alone)
  }

  // No day is reported as a drop unless it has a spread total, which takes a fully covered day. If
  // that total was judged, it was flagged.
  claim if succeeds and result is :dropping(drop) {
    every day: CowDay {
      if is_reported(day, drop, cow.name) {
        verdicts.spread.totals.has(day)
          and (verdicts.spread.warnings.has(day) or not is_judged_day(verdicts.spread, day))
      }
    }
  }

  if @barn.time_away.is_away(history, @today(), @barn.zone) { return :away }

  recent = @recent_days(cow.name)
  if recent.first_where(day => verdicts.flags(day)) is some(flagged) {
    drop = DropRow.of(flagged.date, cow, verdicts)
    proof reported_days_are_flagged(drop, cow, verdicts)
    return :dropping(drop)
  }

  waited = Wait.of(history, @at).length else return :overdue
  if waited > @overdue { return :overdue }

  is_judged = recent.any(day => verdicts.spread.status_of(day) == :judged)
  if is_judged and not @is_in_doubt(cow) { :fine } else { :not_judged }
}

fn Morning.entries_for(self, histories: [History]) -> List<Entry> {
  proved require histories.all_distinct(history => history.cow)
  spec cows = histories.map(history => CowYield.of(history, @barn))

  claim if succeeds {
    result.map(entry => entry.cow) == histories.map(history => history.cow)
  }

  claim if succeeds {
    every index, entry in result { is_wait_of(entry.wait, histories[index], @at) }
  }

  // The old function judges these cows' yields, and their visits.
  claim before Verdicts.of(judged, given, in_zone, fallback) {
    identical(judged, cows)
      and identical(given, histories)
      and identical(in_zone, @barn.zone)
      and fallback == @fallback
  }

  // Each cow's group goes by its answer.
  claim if succeeds {
    any Verdicts.of(_, _, _, _) returned verdicts {
      every index, entry in result {
        @is_group_of(entry.group, histories[index], cows[index], verdicts)
      }
    }
  }

  // A cow is never called fine unless she was judged, and has been milked in time.
  claim if succeeds {
    any Verdicts.of(_, _, _, _) returned verdicts {
      every entry in result {
        if entry.group is :fine {
          @is_judged(entry.cow, verdicts.spread)
            and entry.wait.length is some(length)
            and length <= @overdue
        }
      }
    }
  }

  // Nor is she fine without milk on a recent day, whatever the old function takes to be usual.
  claim if succeeds {
    every index, entry in result {
      if entry.group is :fine { @has_recent_milk(cows[index]) }
    }
  }

  // A day that isn't fully covered is never reported as a drop, whichever totals flag it.
  claim if succeeds {
    every entry in result {
      every day: CowDay {
        if entry.group is :dropping(drop) and is_reported(day, drop, entry.cow) {
          any cow in cows {
            cow.name == day.cow and cow.days.get(day.date) is some(each) and each.is_fully_covered()
          }
        }
      }
    }
  }

  herd = histories.map(history => CowYield.of(history, @barn))
  verdicts = Verdicts.of(herd, histories, @barn.zone, @fallback)
  var entries = List<Entry>()
  for index, history in histories {
    invariant every done, entry in entries {
      if entry.group is :fine { @has_recent_milk(herd[done]) }
    }

    proof cleared_cow_has_milk(self, herd, index, verdicts.spread)
    group = @group_of(history, herd[index], verdicts)
    entries.push(Entry { cow: history.cow, wait: Wait.of(history, @at), group })
  }

  entries
}

// Returns an entry for each cow with a visit by the list's time, in order of their names.
pub fn Morning.list(self, log: [Visit]) -> List<Entry> {
  spec seen = log.filter(visit => visit.ended_at <= @at)

  // Each cow with a visit by then is listed once, and no other cow is.
  claim if succeeds { result.all_distinct(entry => entry.cow) }
  claim if succeeds {
    every cow: Text {
      result.any(entry => entry.cow == cow)
        == log.any(visit => visit.cow == cow and visit.ended_at <= @at)
    }
  }

  // The list comes from those visits alone. A later one can only refuse it, by being repeated.
  claim before Morning.entries_for(morning, histories) {
    identical(morning, self)
      and any visits.by_cow(given) returned made { given == seen and identical(made, histories) }
  }

  claim if succeeds {
    any Morning.entries_for(_, _) returned entries { result == entries }
  }

  claim (Morning.entries_for never called) == has_repeat(log)

  _ = visits.by_cow(log)  // A repeated visit refuses the log, even if it's too late to be listed.
  @entries_for(visits.by_cow(log.filter(visit => visit.ended_at <= @at)))
}
