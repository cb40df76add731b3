// Adds up a cow's spread milk by day, and works out which days her intervals fully cover.
import time
import zone { Zone }
import ./calendar { Day, is_barn_day, is_known_day }
import ./intervals { Grams, Interval, are_in_order, is_recorded }
import ./spreading { Piece, end_of_first, is_in_one_day, milk_dated, share_of }

// Intervals cover the day without a break from its start to `covered_until`. `covered_time` is all
// the time that they have in the day, including any after a break. `longest_interval` is the whole
// length of the longest one that overlaps the day.
pub data DayYield {
  day: Day,
  grams: Grams,
  covered_until: Moment,
  covered_time: Duration,
  longest_interval: Duration,
}

pub fn DayYield.is_fully_covered(self) -> Bool { @covered_until == @day.end }

// The days are in order of date. One that no interval reaches isn't there.
pub type Days = Map<time.Date, DayYield>

pub spec fn milk_on(days: Days) -> Int { days.values().sum(each => each.grams) }

pub spec fn total_for(days: Days, date: time.Date) -> Int {
  if days.get(date) is some(each) { each.grams } else { 0 }
}

pub spec fn made_on(intervals: [Interval], day: Day) -> Int {
  intervals.sum(interval => share_of(interval, day))
}

pub spec fn covers(intervals: [Interval], start: Moment, end: Moment) -> Bool {
  every moment: Moment {
    if start <= moment < end { is_recorded(intervals, moment) }
  }
}

// Whether each of the days has some of an interval's time.
pub spec fn are_reached(days: Days, intervals: [Interval]) -> Bool {
  every _, each in days {
    any interval in intervals { overlaps(interval, each.day) }
  }
}

pub spec fn overlaps(interval: Interval, day: Day) -> Bool {
  interval.start < day.end and day.start < interval.end
}

pub spec fn covered_time_for(days: Days, date: time.Date) -> Duration {
  if days.get(date) is some(each) { each.covered_time } else { 0s }
}

// How much of the time from `start` to `end` lies in the day.
spec fn time_in(day: Day, start: Moment, end: Moment) -> Duration {
  max(min(end, day.end) - max(start, day.start), 0s)
}

pub spec fn micros_covered(intervals: [Interval], day: Day) -> Int {
  intervals.sum(interval => time_in(day, interval.start, interval.end).micros())
}

pub spec fn longest_for(days: Days, date: time.Date) -> Duration {
  if days.get(date) is some(each) { each.longest_interval } else { 0s }
}

// Whether `longest` is the length of the longest interval that overlaps the day, or 0 if none does.
pub spec fn is_longest_on(day: Day, longest: Duration, intervals: [Interval]) -> Bool {
  (every interval in intervals {
    if overlaps(interval, day) { interval.end - interval.start <= longest }
  })
    and (longest == 0s or any interval in intervals {
      overlaps(interval, day) and interval.end - interval.start == longest
    })
}

fn DayYield.add(edit self, piece: Piece, interval_length: Duration) {
  @grams += piece.grams
  @covered_time += piece.end - piece.start
  @longest_interval = max(@longest_interval, interval_length)
  if piece.start == @covered_until { @covered_until = piece.end }
}

// Whether each day is one of the barn's, and is filed under its own date.
pub spec fn are_filed_by_date(days: Days, barn_zone: Zone) -> Bool {
  every date, each in days { each.day.date == date and is_barn_day(each.day, barn_zone) }
}

spec fn cover_of(days: Days, day: Day) -> Moment {
  if days.get(day.date) is some(each) { each.covered_until } else { day.start }
}

// Whether what's known to be covered of `day` reaches `moment`, or the day's end if that's sooner.
spec fn is_caught_up(days: Days, day: Day, moment: Moment) -> Bool {
  cover_of(days, day) == max(day.start, min(moment, day.end))
}

pub spec fn counts_as_covered(days: Days, date: time.Date) -> Bool {
  days.get(date) is some(each) and each.is_fully_covered()
}

// Whether all the time that's newly covered in `days` lies in the interval.
spec fn only_gains(earlier: Days, days: Days, interval: Interval, barn_zone: Zone) -> Bool {
  every day: Day {
    (was, now) = (cover_of(earlier, day), cover_of(days, day))
    if is_barn_day(day, barn_zone) and now != was { interval.start <= was and now <= interval.end }
  }
}

// A covered day has no time before the first interval, between two of them or after the last.
proof fn covered_day_has_no_hole(intervals: [Interval], index: Int, day: Day) {
  require are_in_order(intervals), 0 <= index <= intervals.size
  require covers(intervals, day.start, day.end)

  spec start = if index > 0 { max(intervals[index - 1].end, day.start) } else { day.start }
  claim day.end <= start or (index < intervals.size and intervals[index].start <= start)

  // Some interval holds this moment, and all of those before `index` have ended by then.
  if start < day.end { prove is_recorded(intervals, start) }
}

fn add_piece(edit days: Days, piece: Piece, interval_length: Duration) {
  claim milk_on(days) == milk_on(old days) + piece.grams
  claim every date: time.Date {
    total_for(days, date) - total_for(old days, date)
      == if date == piece.day.date { Int(piece.grams) } else { 0 }
  }

  claim every date: time.Date {
    before = longest_for(old days, date)
    longest_for(days, date)
      == if date == piece.day.date { max(before, interval_length) } else { before }
  }

  claim every date: time.Date {
    before = covered_time_for(old days, date)
    covered_time_for(days, date)
      == if date == piece.day.date { before + (piece.end - piece.start) } else { before }
  }

  spec was = cover_of(old days, piece.day)
  claim cover_of(days, piece.day) == if was == piece.start { piece.end } else { was }
  claim every other: Day {
    if other.date != piece.day.date { cover_of(days, other) == cover_of(old days, other) }
  }

  empty = DayYield {
    day: piece.day,
    grams: 0,
    covered_until: piece.day.start,
    covered_time: 0s,
    longest_interval: 0s,
  }

  days.get_or_insert(piece.day.date, empty).add(piece, interval_length)
}

fn add_interval(edit days: Days, interval: Interval, barn_zone: Zone) {
  proved require are_filed_by_date(days, barn_zone)
  claim are_filed_by_date(days, barn_zone)
  claim milk_on(days) == milk_on(old days) + interval.grams
  claim every day: Day {
    if is_known_day(day, barn_zone) {
      total_for(days, day.date) == total_for(old days, day.date) + share_of(interval, day)
    }
  }

  claim every date, each in days {
    overlaps(interval, each.day) or ((old days).get(date) is some(was) and was.day == each.day)
  }

  claim every day: Day {
    if is_known_day(day, barn_zone) {
      was = longest_for(old days, day.date)
      longest_for(days, day.date)
        == if overlaps(interval, day) { max(was, interval.end - interval.start) } else { was }
    }
  }

  // A day's cover grows by the interval's time, and by no other.
  claim only_gains(old days, days, interval, barn_zone)
  claim every day: Day {
    if is_known_day(day, barn_zone) {
      covered_time_for(days, day.date)
        == covered_time_for(old days, day.date) + time_in(day, interval.start, interval.end)
    }
  }

  claim every day: Day {
    if is_known_day(day, barn_zone) and is_caught_up(old days, day, interval.start) {
      is_caught_up(days, day, interval.end)
    }
  }

  pieces = spreading.split_by_day(interval, barn_zone)
  for index, piece in pieces {
    invariant are_filed_by_date(days, barn_zone)
    invariant milk_on(days) == milk_on(old days) + pieces[..index].sum(each => each.grams)
    invariant every date: time.Date {
      total_for(days, date) == total_for(old days, date) + milk_dated(pieces[..index], date)
    }

    invariant every day: Day {
      if is_known_day(day, barn_zone) {
        was = longest_for(old days, day.date)
        is_reached = index > 0
          and overlaps(interval, day)
          and day.start < end_of_first(index, pieces, interval)
        longest_for(days, day.date)
          == if is_reached { max(was, interval.end - interval.start) } else { was }
      }
    }

    invariant every date, each in days {
      overlaps(interval, each.day) or ((old days).get(date) is some(was) and was.day == each.day)
    }

    invariant every day: Day {
      if is_known_day(day, barn_zone) {
        gained = time_in(day, interval.start, end_of_first(index, pieces, interval))
        covered_time_for(days, day.date) == covered_time_for(old days, day.date) + gained
      }
    }

    invariant every day: Day {
      if is_known_day(day, barn_zone) and is_caught_up(old days, day, interval.start) {
        is_caught_up(days, day, end_of_first(index, pieces, interval))
      }
    }

    prove is_in_one_day(piece, barn_zone) and piece.start == end_of_first(index, pieces, interval)
    prove every day: Day {
      if is_barn_day(day, barn_zone) and day.date == piece.day.date { day == piece.day }
    }

    add_piece(edit days, piece, interval.end - interval.start)
  }
}

pub fn spread(intervals: [Interval], barn_zone: Zone) -> Days {
  proved require are_in_order(intervals)
  claim milk_on(result) == intervals.sum(interval => interval.grams)
  claim are_filed_by_date(result, barn_zone)
  claim are_reached(result, intervals)
  claim every _, each in result { covers(intervals, each.day.start, each.covered_until) }

  // A day's total is the sum of its shares of all the intervals.
  claim every day: Day {
    if is_known_day(day, barn_zone) { total_for(result, day.date) == made_on(intervals, day) }
  }

  claim every day: Day {
    if is_known_day(day, barn_zone) {
      covered_time_for(result, day.date).micros() == micros_covered(intervals, day)
    }
  }

  claim every day: Day {
    if is_known_day(day, barn_zone) { is_longest_on(day, longest_for(result, day.date), intervals) }
  }

  claim every day: Day {
    if is_known_day(day, barn_zone) and covers(intervals, day.start, day.end) {
      counts_as_covered(result, day.date)
    }
  } by {
    covered_day_has_no_hole(intervals, intervals.size, day)
  }

  var days: Days = Map()
  for index, interval in intervals {
    invariant milk_on(days) == intervals[..index].sum(each => each.grams)
    invariant are_filed_by_date(days, barn_zone)
    invariant every _, each in days { covers(intervals, each.day.start, each.covered_until) }
    invariant every day: Day {
      if is_known_day(day, barn_zone) {
        total_for(days, day.date) == made_on(intervals[..index], day)
      }
    }

    // The bound shows that the sum stays within a Duration's range.
    invariant every day: Day {
      if is_known_day(day, barn_zone) {
        covered = covered_time_for(days, day.date)
        reached = if index > 0 { intervals[index - 1].end } else { day.start }
        covered.micros() == micros_covered(intervals[..index], day)
          and 0s <= covered <= time_in(day, day.start, reached)
      }
    }

    invariant every day: Day {
      if is_known_day(day, barn_zone) {
        is_longest_on(day, longest_for(days, day.date), intervals[..index])
      }
    }

    invariant every day: Day {
      if is_known_day(day, barn_zone) and covers(intervals, day.start, day.end) {
        is_caught_up(days, day, if index > 0 { intervals[index - 1].end } else { day.start })
      }
    }

    prove every day: Day {
      if is_known_day(day, barn_zone) and covers(intervals, day.start, day.end) {
        is_caught_up(days, day, interval.start)
      }
    } by {
      covered_day_has_no_hole(intervals, index, day)
    }

    add_interval(edit days, interval, barn_zone)
  }

  days
}
