// Short ways to write a test's times and visits. Hours count from the start of 2027 in UTC.
import time
import tzdata
import zone { Zone }
import ./away { Departure, TimeAway }
import ./visits { History, Visit }
import ./yields { Barn }

pub fn zone_named(name: Str) -> Zone { tzdata.load(name) else panic("a test names a real zone") }

pub fn moment(timestamp: Str) -> Moment {
  time.parse(timestamp) else panic("a test's time is valid")
}

pub fn january(day: time.Day) -> time.Date { time.Date { year: 2027, month: 1, day } }

pub fn hour(hours: Int) -> Moment { january(1).start_of_day() + 1h * hours }

pub fn complete_at(ended_at: Moment, grams: u32) -> Visit {
  Visit { cow: "Bella", ended_at, grams, outcome: :complete }
}

pub fn interrupted_at(ended_at: Moment, grams: u32) -> Visit {
  Visit { cow: "Bella", ended_at, grams, outcome: :interrupted }
}

pub fn complete(hours: Int, grams: u32) -> Visit { complete_at(hour(hours), grams) }

pub fn interrupted(hours: Int, grams: u32) -> Visit { interrupted_at(hour(hours), grams) }

pub type HoursLater = Int where 1 <= it <= 40

// A generated visit, some hours after the one before it.
pub data Step { hours_later: HoursLater, grams: u16, is_complete: Bool }

// Bella's visits, with one for each step after the hour `start`.
pub fn visits_after(start: Int, steps: [Step]) -> List<Visit> {
  var log = List<Visit>(), now = start
  for step in steps {
    now += step.hours_later
    log.push(
      if step.is_complete { complete(now, step.grams) } else { interrupted(now, step.grams) }
    )
  }

  log
}

pub fn bella(visits: [Visit]) -> History { History.of("Bella", visits) }

pub fn bella_left_on(days: [time.Day]) -> TimeAway {
  TimeAway.of(days.map(day => Departure { cow: "Bella", left_on: january(day) }))
}

// A barn as the command line gives it, with no --max-gap or --away.
pub fn barn_in(zone_name: Str) -> Barn {
  Barn { zone: zone_named(zone_name), max_gap: 365 * 24h, time_away: TimeAway.of([]) }
}
