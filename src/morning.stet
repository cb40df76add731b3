// Sorts the cows into the groups of the morning list.
import time
import zone { Zone }
import ./away { TimeAway }
import ./comparison { Note }
import ./intervals { Grams }
import ./old_report { CowDay, Verdict }
import ./visits { History, Visit, VisitTime }
import ./yields { CowYield }

// The time that the list is for, and all else that it goes by besides the log.
pub data Morning {
  at: VisitTime,
  overdue: Duration,
  barn_zone: Zone,
  max_gap: Duration?,
  time_away: TimeAway,
}

// `length` is the time since her last complete milking, or none if she has never had one.
pub data Wait { length: Duration?, attempts: Int }

// Her latest flagged recent day. `days` counts her flagged dates in a row, ending with that one.
pub data Drop {
  date: time.Date,
  grams: Grams,
  usual_grams: Grams,
  percent_down: Int,
  days: Int,
  note: Note?,
}

pub type Group = away | dropping(Drop) | overdue | not_judged | fine

pub data Entry { cow: Text, wait: Wait, group: Group }

// Today's module never flags a day with a usual yield of 0 g, but a changed one might.
pub data NoPercentage { day: CowDay, usual_grams: Grams }

NoPercentage is Shown {
  fn text(self) -> Text {
    "it flagged cow {@day.cow} on {@day.date}, with a usual yield of {@usual_grams} g"
  }
}

fn Morning.date_of(self, moment: Moment) -> time.Date { @barn_zone.to_local(moment).date }

fn Morning.days_ago(self, cow: Str, days: Int) -> CowDay {
  date = @date_of(@at).plus_days(-days) else panic("no list is that close to the year 0")
  CowDay { cow, date }
}

// The latest comes first.
fn Morning.recent_days(self, cow: Str) -> [CowDay; 2] { [@days_ago(cow, 1), @days_ago(cow, 2)] }

fn Morning.wait_of(self, history: History) -> Wait {
  last = history.visits.find_last_where(visit => visit.outcome == :complete)
    else return Wait { length: none, attempts: history.visits.size }
  Wait { length: @at - history.visits[last].ended_at, attempts: history.visits.size - 1 - last }
}

fn Morning.is_away(self, history: History) -> Bool {
  last_seen = history.visits.map(visit => @date_of(visit.ended_at)).max()
    else panic("a listed cow has a visit")
  @time_away.has_left(history.cow, last_seen, @date_of(@at))
}

fn flagged_in_a_row(spread: Verdict, last: CowDay) -> Int {
  var days = 0
  while last.date.plus_days(-days) is some(date) and spread.warnings.has(CowDay { ..last, date }) {
    days += 1
  }

  days
}

fn Drop.of(day: CowDay, cow: CowYield, spread: Verdict) -> Drop {
  (grams, usual_grams) = (spread.totals[day], spread.warnings[day])
  Drop {
    date: day.date,
    grams,
    usual_grams,
    percent_down: (usual_grams - grams).mul_div(100, usual_grams, :floor)
      else fail NoPercentage { day, usual_grams },
    days: flagged_in_a_row(spread, day),
    note: comparison.interval_note(cow.days[day.date].longest_interval),
  }
}

fn Morning.group_of(self, history: History, cow: CowYield, spread: Verdict) -> Group {
  if @is_away(history) { return :away }

  recent = @recent_days(history.cow)
  if recent.first_where(day => spread.warnings.has(day)) is some(flagged) {
    return :dropping(Drop.of(flagged, cow, spread))
  }

  waited = @wait_of(history).length else return :overdue
  if waited > @overdue { return :overdue }

  is_judged = recent.any(day => spread.totals.has(day) and spread.has_baseline_for(day))
  if is_judged { :fine } else { :not_judged }
}

fn Morning.entries_for(self, histories: [History]) -> List<Entry> {
  proved require histories.all_distinct(history => history.cow)

  herd = histories.map(history => CowYield.of(history, @barn_zone, @max_gap, @time_away))
  spread = old_report.judge(comparison.full_days(herd))
  var entries = List<Entry>()
  for index, history in histories {
    group = @group_of(history, herd[index], spread)
    entries.push(Entry { cow: history.cow, wait: @wait_of(history), group })
  }

  entries
}

// Returns an entry for each cow with a visit by the list's time, in order of their names.
pub fn Morning.list(self, log: [Visit]) -> List<Entry> {
  _ = visits.by_cow(log)  // A repeated visit refuses the log, even if it's too late to be listed.
  @entries_for(visits.by_cow(log.filter(visit => visit.ended_at <= @at)))
}
