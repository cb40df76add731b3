// Sorts the cows into the groups of the morning list.
import time
import ./away { has_not_returned }
import ./drop_row { DropRow, is_drop_of, is_reported, reported_days_are_flagged }
import ./old_report { CowDay, is_judged_day }
import ./recent_days {
  cleared_cow_has_milk, gave_nothing, has_recent_milk, has_slowed, is_judged, is_recent,
}
import ./verdicts { Verdicts }
import ./visits { History, Visit, VisitTime, has_repeat }
import ./waits { Wait, is_wait_of }
import ./yields { Barn, CowYield }

// The time that the list is for, and all else that it goes by besides the log.
pub data Morning { at: VisitTime, overdue: Duration, fallback: Bool, barn: Barn }

pub type Group = away | dropping(DropRow) | overdue | not_judged | fine

pub data Entry { cow: Text, wait: Wait, group: Group }

// The list's date, as the claims know it.
spec fn Morning.date(self) -> time.Date { @barn.zone.to_local(@at).date }

// Whether `group` is the first one that fits the cow.
spec fn Morning.is_group_of(
  self,
  group: Group,
  history: History,
  cow: CowYield,
  verdicts: Verdicts,
) -> Bool {
  today = @date()
  if has_not_returned(history, @barn.time_away, today, @barn.zone) { return group is :away }
  if any day: CowDay { verdicts.is_flagged(day) and is_recent(day, cow.name, today) } {
    return group is :dropping(drop)
      and is_drop_of(drop, cow, verdicts)
      and is_recent(CowDay { cow: cow.name, date: drop.date }, cow.name, today)
      and every day: CowDay {
        if verdicts.is_flagged(day) and is_recent(day, cow.name, today) { day.date <= drop.date }
      }
  }

  if every visit in history.visits {
    visit.outcome == :interrupted or @at - visit.ended_at > @overdue
  } {
    return group is :overdue
  }

  is_cleared = is_judged(cow.name, verdicts.spread, today)
    and not has_slowed(cow, today)
    and not gave_nothing(cow, today)
  if is_cleared { group is :fine } else { group is :not_judged }
}

fn Morning.group_of(self, history: History, cow: CowYield, verdicts: Verdicts) -> Group {
  spec has_left = has_not_returned(history, @barn.time_away, @date(), @barn.zone)
  spec spread_alone = Verdicts { spread: verdicts.spread, midnight: none }

  claim if succeeds { @is_group_of(result, history, cow, verdicts) }

  // Midnight totals only ever move a cow into Dropping, and never out of Away.
  claim if succeeds and (result is not :dropping(_) or has_left) {
    @is_group_of(result, history, cow, spread_alone)
  }

  // No day is reported as a drop unless it has a spread total, which takes a fully covered day. If
  // that total was judged, it was flagged.
  claim if succeeds and result is :dropping(drop) {
    every day: CowDay {
      if is_reported(day, drop, cow.name) {
        verdicts.spread.totals.has(day)
          and (verdicts.spread.warnings.has(day) or not is_judged_day(verdicts.spread, day))
      }
    }
  }

  today = @barn.zone.to_local(@at).date
  if @barn.time_away.is_away(history, today, @barn.zone) { return :away }

  recent = recent_days.of(cow.name, today)
  if recent.first_where(day => verdicts.flags(day)) is some(flagged) {
    drop = DropRow.of(flagged.date, cow, verdicts)
    proof reported_days_are_flagged(drop, cow, verdicts)
    return :dropping(drop)
  }

  waited = Wait.of(history, @at).length else return :overdue
  if waited > @overdue { return :overdue }

  if not recent.any(day => verdicts.spread.status_of(day) == :judged) { return :not_judged }
  if recent_days.is_latest_full_day_empty(cow, today) { return :not_judged }
  if recent_days.is_yesterday_much_slower(cow, today) { return :not_judged }
  :fine
}

fn Morning.entries_for(self, histories: [History]) -> List<Entry> {
  proved require histories.all_distinct(history => history.cow)
  spec cows = histories.map(history => CowYield.of(history, @barn))

  claim if succeeds {
    result.map(entry => entry.cow) == histories.map(history => history.cow)
  }

  claim if succeeds {
    every index, entry in result { is_wait_of(entry.wait, histories[index], @at) }
  }

  // The old function judges these cows' yields, and their visits.
  claim before Verdicts.of(judged, given, in_zone, fallback) {
    identical(judged, cows)
      and identical(given, histories)
      and identical(in_zone, @barn.zone)
      and fallback == @fallback
  }

  // Each cow's group goes by its answer.
  claim if succeeds {
    any Verdicts.of(_, _, _, _) returned verdicts {
      every index, entry in result {
        @is_group_of(entry.group, histories[index], cows[index], verdicts)
      }
    }
  }

  // A cow is never called fine unless she was judged, and has been milked in time.
  claim if succeeds {
    any Verdicts.of(_, _, _, _) returned verdicts {
      every entry in result {
        if entry.group is :fine {
          is_judged(entry.cow, verdicts.spread, @date())
            and entry.wait.length is some(length)
            and length <= @overdue
        }
      }
    }
  }

  // Nor is she fine without milk on a recent day, whatever the old function takes to be usual.
  claim if succeeds {
    every index, entry in result {
      if entry.group is :fine { has_recent_milk(cows[index], @date()) }
    }
  }

  // A day that isn't fully covered is never reported as a drop, whichever totals flag it.
  claim if succeeds {
    every entry in result {
      every day: CowDay {
        if entry.group is :dropping(drop) and is_reported(day, drop, entry.cow) {
          any cow in cows {
            cow.name == day.cow and cow.days.get(day.date) is some(each) and each.is_fully_covered()
          }
        }
      }
    }
  }

  herd = histories.map(history => CowYield.of(history, @barn))
  verdicts = Verdicts.of(herd, histories, @barn.zone, @fallback)
  var entries = List<Entry>()
  for index, history in histories {
    invariant every done, entry in entries {
      if entry.group is :fine { has_recent_milk(herd[done], @date()) }
    }

    proof cleared_cow_has_milk(herd, index, verdicts.spread, @date())
    group = @group_of(history, herd[index], verdicts)
    entries.push(Entry { cow: history.cow, wait: Wait.of(history, @at), group })
  }

  entries
}

// Returns an entry for each cow with a visit by the list's time, in order of their names.
pub fn Morning.list(self, log: [Visit]) -> List<Entry> {
  spec seen = log.filter(visit => visit.ended_at <= @at)

  // Each cow with a visit by then is listed once, and no other cow is.
  claim if succeeds { result.all_distinct(entry => entry.cow) }
  claim if succeeds {
    every cow: Text {
      result.any(entry => entry.cow == cow)
        == log.any(visit => visit.cow == cow and visit.ended_at <= @at)
    }
  }

  // The list comes from those visits alone. A later one can only refuse it, by being repeated.
  claim before Morning.entries_for(morning, histories) {
    identical(morning, self)
      and any visits.by_cow(given) returned made { given == seen and identical(made, histories) }
  }

  claim if succeeds {
    any Morning.entries_for(_, _) returned entries { result == entries }
  }

  claim (Morning.entries_for never called) == has_repeat(log)

  _ = visits.by_cow(log)  // A repeated visit refuses the log, even if it's too late to be listed.
  @entries_for(visits.by_cow(log.filter(visit => visit.ended_at <= @at)))
}
