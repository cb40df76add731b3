// Short ways to write a test's times and visits. Hours count from the start of 2027 in UTC.
import time
import tzdata
import zone { Zone }
import ./away { Departure, TimeAway }
import ./visits { History, Visit }

pub fn zone_named(name: Str) -> Zone { tzdata.load(name) else panic("a test names a real zone") }

pub fn moment(timestamp: Str) -> Moment {
  time.parse(timestamp) else panic("a test's time is valid")
}

pub fn january(day: time.Day) -> time.Date { time.Date { year: 2027, month: 1, day } }

pub fn hour(hours: Int) -> Moment { january(1).start_of_day() + 1h * hours }

pub fn complete(hours: Int, grams: u32) -> Visit {
  Visit { cow: "Bella", ended_at: hour(hours), grams, outcome: :complete }
}

pub fn interrupted(hours: Int, grams: u32) -> Visit {
  Visit { ..complete(hours, grams), outcome: :interrupted }
}

pub fn bella(visits: [Visit]) -> History { History.of("Bella", visits) }

pub fn bella_left_on(days: [time.Day]) -> TimeAway {
  TimeAway.of(days.map(day => Departure { cow: "Bella", left_on: january(day) }))
}
