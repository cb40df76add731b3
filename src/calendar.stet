// The barn's days, which run from one local midnight to the next and aren't all 24 hours long.
import time
import zone { Zone }

// No visit comes near the year 0, about whose midnights the zone library promises nothing.
pub data Day { date: time.Date, start: Moment, end: Moment } where start < end and date.year > 0

// Whether `day` runs from the start of its date to the start of the next.
pub spec fn is_barn_day(day: Day, barn_zone: Zone) -> Bool {
  next = day.date.plus_days(1) else return false
  day.start == barn_zone.start_of_day(day.date) and day.end == barn_zone.start_of_day(next)
}

// The zone library promises nothing about midnights in the year 9999. So the claims that rely on
// days not overlapping stop at 30 December 9998.
pub spec fn is_known_day(day: Day, barn_zone: Zone) -> Bool {
  is_barn_day(day, barn_zone) and day.date.plus_days(1) is some(next) and next.year < 9999
}

// Returns the day that `moment` falls in. Each day ends just where the next one starts.
pub fn day_at(barn_zone: Zone, moment: Moment) -> Day {
  claim is_barn_day(result, barn_zone) and moment < result.end
  claim if result.date.year < 9999 { result.start <= moment }

  // No other day has any of the time from `moment` to the end of this one.
  claim every other: Day {
    if is_known_day(other, barn_zone) and other.date != result.date {
      other.end <= moment or result.end <= other.start
    }
  }

  // The clock's date is nearly always the answer. But some zones have set their clocks back across
  // midnight, and that repeated hour belongs to the day that had already begun.
  var date = barn_zone.to_local(moment).date
  loop {
    invariant if 0 < date.year < 9999 { barn_zone.start_of_day(date) <= moment }
    invariant every other: Day {
      if is_known_day(other, barn_zone) and other.date < date { other.end <= moment }
    }

    next = date.plus_days(1) else panic("no visit is that close to the year 10000")
    end = barn_zone.start_of_day(next)
    if moment < end {
      return Day { date, start: barn_zone.start_of_day(date), end }
    }

    date = next
  }
}
