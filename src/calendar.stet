// The barn's days, which run from one local midnight to the next and aren't all 24 hours long.
import time
import zone { Zone }

pub data Day { date: time.Date, start: Moment, end: Moment } where start < end

// Returns the day that `moment` falls in. Each day ends just where the next one starts.
pub fn day_at(barn_zone: Zone, moment: Moment) -> Day {
  // The clock's date is nearly always the answer. But some zones have set their clocks back across
  // midnight, and that repeated hour belongs to the day that had already begun.
  var date = barn_zone.to_local(moment).date
  loop {
    next = date.plus_days(1) else panic("no visit is that close to the year 10000")
    end = barn_zone.start_of_day(next)
    if moment < end {
      return Day { date, start: barn_zone.start_of_day(date), end }
    }

    date = next
  }
}
