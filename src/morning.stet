// Sorts the cows into the groups of the morning list.
import time
import zone { Zone }
import ./away { TimeAway }
import ./comparison { Note, has_full_days_of, is_full_day }
import ./intervals { Grams }
import ./old_report { CowDay, Verdict, earlier_totals }
import ./visits { History, Visit, VisitTime, has_repeat }
import ./yields { CowYield }

// The time that the list is for, and all else that it goes by besides the log.
pub data Morning {
  at: VisitTime,
  overdue: Duration,
  barn_zone: Zone,
  max_gap: Duration?,
  time_away: TimeAway,
}

// `length` is the time since her last complete milking, or none if she has never had one.
pub data Wait { length: Duration?, attempts: Int }

// Her latest flagged recent day. `days` counts her flagged dates in a row, ending with that one.
pub data Drop {
  date: time.Date,
  grams: Grams,
  usual_grams: Grams,
  percent_down: Int,
  days: Int,
  note: Note?,
}

pub type Group = away | dropping(Drop) | overdue | not_judged | fine

pub data Entry { cow: Text, wait: Wait, group: Group }

// Today's module never flags a day with a usual yield of 0 g, but a changed one might.
pub data NoPercentage { day: CowDay, usual_grams: Grams }

NoPercentage is Shown {
  fn text(self) -> Text {
    "it flagged cow {@day.cow} on {@day.date}, with a usual yield of {@usual_grams} g"
  }
}

fn Morning.date_of(self, moment: Moment) -> time.Date { @barn_zone.to_local(moment).date }

fn Morning.days_ago(self, cow: Str, days: Int) -> CowDay {
  date = @date_of(@at).plus_days(-days) else panic("no list is that close to the year 0")
  CowDay { cow, date }
}

// Whether the day is one of the cow's two dates before the list's.
spec fn Morning.is_recent(self, day: CowDay, cow: Str) -> Bool {
  day.cow == cow and 1 <= @barn_zone.to_local(@at).date.day_number() - day.date.day_number() <= 2
}

// The latest comes first.
fn Morning.recent_days(self, cow: Str) -> [CowDay; 2] {
  claim every day: CowDay {
    (day == result[0] or day == result[1]) == @is_recent(day, cow)
  }

  claim result[0].date > result[1].date

  [@days_ago(cow, 1), @days_ago(cow, 2)]
}

// Whether the wait runs from her last complete milking, and counts just the attempts since then.
spec fn Morning.is_wait_of(self, wait: Wait, history: History) -> Bool {
  length = wait.length
    else return history.visits.all(visit => visit.outcome == :interrupted)
      and wait.attempts == history.visits.size

  any last in history.visits {
    last.outcome == :complete
      and length == @at - last.ended_at
      and (every visit in history.visits {
        visit.ended_at <= last.ended_at or visit.outcome == :interrupted
      })
      and wait.attempts == history.visits.count(visit => visit.ended_at > last.ended_at)
  }
}

fn Morning.wait_of(self, history: History) -> Wait {
  claim @is_wait_of(result, history)

  last = history.visits.find_last_where(visit => visit.outcome == :complete)
    else return Wait { length: none, attempts: history.visits.size }
  Wait { length: @at - history.visits[last].ended_at, attempts: history.visits.size - 1 - last }
}

// Whether she left before the list's date, and has no visit on a later date than that.
spec fn Morning.has_not_returned(self, history: History) -> Bool {
  any each in @time_away.departures {
    each.cow == history.cow
      and each.left_on < @barn_zone.to_local(@at).date
      and every visit in history.visits { @barn_zone.to_local(visit.ended_at).date <= each.left_on }
  }
}

fn Morning.is_away(self, history: History) -> Bool {
  claim result == @has_not_returned(history)

  last_seen = history.visits.map(visit => @date_of(visit.ended_at)).max()
    else panic("a listed cow has a visit")
  @time_away.has_left(history.cow, last_seen, @date_of(@at))
}

spec fn is_flagged_before(spread: Verdict, last: CowDay, back: Int) -> Bool {
  last.date.plus_days(-back) is some(date) and spread.warnings.has(CowDay { ..last, date })
}

// Whether the cow is flagged on just `days` dates in a row, ending with `last`.
spec fn is_run(spread: Verdict, last: CowDay, days: Int) -> Bool {
  days >= 0
    and (every back in 0..days { is_flagged_before(spread, last, back) })
    and not is_flagged_before(spread, last, days)
}

fn flagged_in_a_row(spread: Verdict, last: CowDay) -> Int {
  claim is_run(spread, last, result)

  var days = 0
  while last.date.plus_days(-days) is some(date) and spread.warnings.has(CowDay { ..last, date }) {
    days += 1
  }

  days
}

// Whether the drop has the numbers and the note of one of the cow's flagged days.
spec fn is_drop_of(drop: Drop, cow: CowYield, spread: Verdict) -> Bool {
  day = CowDay { cow: cow.name, date: drop.date }
  spread.warnings.get(day) == drop.usual_grams
    and spread.totals.get(day) == drop.grams
    and drop.percent_down * drop.usual_grams
      <= 100 * (drop.usual_grams - drop.grams)
      < (drop.percent_down + 1) * drop.usual_grams
    and is_run(spread, day, drop.days)
    and cow.days.get(drop.date) is some(each)
    and drop.note == comparison.interval_note(each.longest_interval)
}

fn Drop.of(date: time.Date, cow: CowYield, spread: Verdict) -> Drop {
  claim if succeeds { result.date == date and is_drop_of(result, cow, spread) }

  day = CowDay { cow: cow.name, date }
  (grams, usual_grams) = (spread.totals[day], spread.warnings[day])
  Drop {
    date,
    grams,
    usual_grams,
    percent_down: (usual_grams - grams).mul_div(100, usual_grams, :floor)
      else fail NoPercentage { day, usual_grams },
    days: flagged_in_a_row(spread, day),
    note: comparison.interval_note(cow.days[date].longest_interval),
  }
}

// Whether the old function judged one of the cow's recent days.
spec fn Morning.is_judged(self, cow: Str, spread: Verdict) -> Bool {
  any day, _ in spread.totals {
    @is_recent(day, cow)
      and earlier_totals(spread.totals, day, spread.baseline.days) >= spread.baseline.min_totals
  }
}

// Whether `group` is the first one that fits the cow.
spec fn Morning.is_group_of(
  self,
  group: Group,
  history: History,
  cow: CowYield,
  spread: Verdict,
) -> Bool {
  if @has_not_returned(history) { return group is :away }
  if any day, _ in spread.warnings { @is_recent(day, cow.name) } {
    return group is :dropping(drop)
      and is_drop_of(drop, cow, spread)
      and @is_recent(CowDay { cow: cow.name, date: drop.date }, cow.name)
      and every day, _ in spread.warnings {
        if @is_recent(day, cow.name) { day.date <= drop.date }
      }
  }

  if every visit in history.visits {
    visit.outcome == :interrupted or @at - visit.ended_at > @overdue
  } {
    return group is :overdue
  }

  if @is_judged(cow.name, spread) { group is :fine } else { group is :not_judged }
}

fn Morning.group_of(self, history: History, cow: CowYield, spread: Verdict) -> Group {
  claim if succeeds { @is_group_of(result, history, cow, spread) }

  if @is_away(history) { return :away }

  recent = @recent_days(cow.name)
  if recent.first_where(day => spread.warnings.has(day)) is some(flagged) {
    return :dropping(Drop.of(flagged.date, cow, spread))
  }

  waited = @wait_of(history).length else return :overdue
  if waited > @overdue { return :overdue }

  is_judged = recent.any(day => spread.totals.has(day) and spread.has_baseline_for(day))
  if is_judged { :fine } else { :not_judged }
}

fn Morning.entries_for(self, histories: [History]) -> List<Entry> {
  proved require histories.all_distinct(history => history.cow)
  spec cows = histories.map(history => CowYield.of(history, @barn_zone, @max_gap, @time_away))

  claim if succeeds {
    result.map(entry => entry.cow) == histories.map(history => history.cow)
  }

  claim if succeeds {
    every index, entry in result { @is_wait_of(entry.wait, histories[index]) }
  }

  // The old function is given every fully covered day, and no other.
  claim before old_report.judge(totals) {
    (every cow in cows { has_full_days_of(cow, totals) })
      and every day, grams in totals { is_full_day(cows, day, grams) }
  }

  // Each cow's group goes by its answer.
  claim if succeeds {
    any old_report.judge(_) returned spread {
      every index, entry in result {
        @is_group_of(entry.group, histories[index], cows[index], spread)
      }
    }
  }

  // A cow is never called fine unless she was judged, and has been milked in time.
  claim if succeeds {
    any old_report.judge(_) returned spread {
      every entry in result {
        if entry.group is :fine {
          @is_judged(entry.cow, spread) and entry.wait.length is some(length) and length <= @overdue
        }
      }
    }
  }

  herd = histories.map(history => CowYield.of(history, @barn_zone, @max_gap, @time_away))
  spread = old_report.judge(comparison.full_days(herd))
  var entries = List<Entry>()
  for index, history in histories {
    group = @group_of(history, herd[index], spread)
    entries.push(Entry { cow: history.cow, wait: @wait_of(history), group })
  }

  entries
}

// Returns an entry for each cow with a visit by the list's time, in order of their names.
pub fn Morning.list(self, log: [Visit]) -> List<Entry> {
  spec seen = log.filter(visit => visit.ended_at <= @at)

  // Each cow with a visit by then is listed once, and no other cow is.
  claim if succeeds { result.all_distinct(entry => entry.cow) }
  claim if succeeds {
    every cow: Text {
      result.any(entry => entry.cow == cow)
        == log.any(visit => visit.cow == cow and visit.ended_at <= @at)
    }
  }

  // The list comes from those visits alone. A later one can only refuse it, by being repeated.
  claim before Morning.entries_for(morning, histories) {
    identical(morning, self)
      and any visits.by_cow(given) returned made { given == seen and identical(made, histories) }
  }

  claim if succeeds {
    any Morning.entries_for(_, _) returned entries { result == entries }
  }

  claim (Morning.entries_for never called) == has_repeat(log)

  _ = visits.by_cow(log)  // A repeated visit refuses the log, even if it's too late to be listed.
  @entries_for(visits.by_cow(log.filter(visit => visit.ended_at <= @at)))
}
