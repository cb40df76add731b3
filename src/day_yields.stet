// Adds up a cow's spread milk by day, and works out which days her intervals fully cover.
import time
import zone { Zone }
import ./calendar { Day, is_barn_day, is_known_day }
import ./intervals { Grams, Interval, are_in_order, is_recorded, length }
import ./spreading { Piece, end_of_first, is_in_one_day, milk_dated, share_of }

// `covered_time` is all the time that intervals have in the day, on both sides of any break.
// `longest_interval` is the whole length of the longest one that overlaps the day.
pub data DayYield { day: Day, grams: Grams, covered_time: Duration, longest_interval: Duration }

// A cow's intervals never overlap, so they only have all of a day's time if they leave no hole.
pub fn DayYield.is_fully_covered(self) -> Bool { @covered_time == @day.end - @day.start }

// The days are in order of date. One that no interval reaches isn't there.
pub type Days = Map<time.Date, DayYield>

pub spec fn milk_on(days: Days) -> Int { days.values().sum(each => each.grams) }

pub spec fn total_for(days: Days, date: time.Date) -> Int {
  if days.get(date) is some(each) { each.grams } else { 0 }
}

pub spec fn made_on(intervals: [Interval], day: Day) -> Int {
  intervals.sum(interval => share_of(interval, day))
}

pub spec fn covers(intervals: [Interval], start: Moment, end: Moment) -> Bool {
  every moment: Moment {
    if start <= moment < end { is_recorded(intervals, moment) }
  }
}

// Whether each of the days has some of an interval's time.
pub spec fn are_reached(days: Days, intervals: [Interval]) -> Bool {
  every _, each in days {
    any interval in intervals { overlaps(interval, each.day) }
  }
}

pub spec fn overlaps(interval: Interval, day: Day) -> Bool {
  interval.start < day.end and day.start < interval.end
}

pub spec fn covered_time_for(days: Days, date: time.Date) -> Duration {
  if days.get(date) is some(each) { each.covered_time } else { 0s }
}

// How much of the time from `start` to `end` lies in the day.
spec fn time_in(day: Day, start: Moment, end: Moment) -> Duration {
  max(min(end, day.end) - max(start, day.start), 0s)
}

pub spec fn micros_covered(intervals: [Interval], day: Day) -> Int {
  intervals.sum(interval => time_in(day, interval.start, interval.end).micros())
}

pub spec fn longest_for(days: Days, date: time.Date) -> Duration {
  if days.get(date) is some(each) { each.longest_interval } else { 0s }
}

// Whether `longest` is the length of the longest interval that overlaps the day, or 0 if none does.
pub spec fn is_longest_on(day: Day, longest: Duration, intervals: [Interval]) -> Bool {
  (every interval in intervals {
    if overlaps(interval, day) { interval.end - interval.start <= longest }
  })
    and (longest == 0s or any interval in intervals {
      overlaps(interval, day) and interval.end - interval.start == longest
    })
}

fn DayYield.add(edit self, piece: Piece, interval_length: Duration) {
  @grams += piece.grams
  @covered_time += piece.end - piece.start
  @longest_interval = max(@longest_interval, interval_length)
}

// Whether each day is one of the barn's, and is filed under its own date.
pub spec fn are_filed_by_date(days: Days, barn_zone: Zone) -> Bool {
  every date, each in days { each.day.date == date and is_barn_day(each.day, barn_zone) }
}

pub spec fn counts_as_covered(days: Days, date: time.Date) -> Bool {
  days.get(date) is some(each) and each.is_fully_covered()
}

// Whether the `counted` microseconds are the day's `exact` covered time. From 31 December 9998 on,
// days aren't known not to overlap, so they may be fewer.
spec fn is_cover_of(day: Day, counted: Int, exact: Int, barn_zone: Zone) -> Bool {
  if is_known_day(day, barn_zone) { counted == exact } else { counted <= exact }
}

// Intervals in order have all of a day's time up to the end of the last, unless they leave a hole.
proof fn time_so_far_shows_holes(intervals: [Interval], day: Day) {
  require are_in_order(intervals)

  spec reached = if intervals.last() is some(last) { min(last.end, day.end) } else { day.start }
  spec whole = time_in(day, day.start, reached).micros()
  claim 0 <= micros_covered(intervals, day) <= whole
  claim (micros_covered(intervals, day) == whole) == covers(intervals, day.start, reached)

  if intervals.size > 0 {
    time_so_far_shows_holes(intervals[..intervals.size - 1], day)
  }
}

proof fn full_time_covers_day(intervals: [Interval], day: Day) {
  require are_in_order(intervals)
  claim micros_covered(intervals, day) <= length(day.start, day.end)
  claim (micros_covered(intervals, day) == length(day.start, day.end))
    == covers(intervals, day.start, day.end)

  time_so_far_shows_holes(intervals, day)
}

fn add_piece(edit days: Days, piece: Piece, interval_length: Duration) {
  claim milk_on(days) == milk_on(old days) + piece.grams
  claim every date: time.Date {
    total_for(days, date) - total_for(old days, date)
      == if date == piece.day.date { Int(piece.grams) } else { 0 }
  }

  claim every date: time.Date {
    before = longest_for(old days, date)
    longest_for(days, date)
      == if date == piece.day.date { max(before, interval_length) } else { before }
  }

  claim every date: time.Date {
    before = covered_time_for(old days, date)
    covered_time_for(days, date)
      == if date == piece.day.date { before + (piece.end - piece.start) } else { before }
  }

  empty = DayYield { day: piece.day, grams: 0, covered_time: 0s, longest_interval: 0s }
  days.get_or_insert(piece.day.date, empty).add(piece, interval_length)
}

fn add_interval(edit days: Days, interval: Interval, barn_zone: Zone) {
  proved require are_filed_by_date(days, barn_zone)
  claim are_filed_by_date(days, barn_zone)
  claim milk_on(days) == milk_on(old days) + interval.grams
  claim every day: Day {
    if is_known_day(day, barn_zone) {
      total_for(days, day.date) == total_for(old days, day.date) + share_of(interval, day)
    }
  }

  claim every date, each in days {
    overlaps(interval, each.day) or ((old days).get(date) is some(was) and was.day == each.day)
  }

  claim every day: Day {
    if is_known_day(day, barn_zone) {
      was = longest_for(old days, day.date)
      longest_for(days, day.date)
        == if overlaps(interval, day) { max(was, interval.end - interval.start) } else { was }
    }
  }

  // A day's cover grows by the interval's time, and by no other.
  claim every day: Day {
    if is_barn_day(day, barn_zone) {
      exact = covered_time_for(old days, day.date) + time_in(day, interval.start, interval.end)
      is_cover_of(day, covered_time_for(days, day.date).micros(), exact.micros(), barn_zone)
    }
  }

  pieces = spreading.split_by_day(interval, barn_zone)
  for index, piece in pieces {
    invariant are_filed_by_date(days, barn_zone)
    invariant milk_on(days) == milk_on(old days) + pieces[..index].sum(each => each.grams)
    invariant every date: time.Date {
      total_for(days, date) == total_for(old days, date) + milk_dated(pieces[..index], date)
    }

    invariant every day: Day {
      if is_known_day(day, barn_zone) {
        was = longest_for(old days, day.date)
        is_reached = index > 0
          and overlaps(interval, day)
          and day.start < end_of_first(index, pieces, interval)
        longest_for(days, day.date)
          == if is_reached { max(was, interval.end - interval.start) } else { was }
      }
    }

    invariant every date, each in days {
      overlaps(interval, each.day) or ((old days).get(date) is some(was) and was.day == each.day)
    }

    invariant every day: Day {
      if is_barn_day(day, barn_zone) {
        gained = time_in(day, interval.start, end_of_first(index, pieces, interval))
        exact = covered_time_for(old days, day.date) + gained
        is_cover_of(day, covered_time_for(days, day.date).micros(), exact.micros(), barn_zone)
      }
    }

    prove is_in_one_day(piece, barn_zone) and piece.start == end_of_first(index, pieces, interval)
    prove every day: Day {
      if is_barn_day(day, barn_zone) and day.date == piece.day.date { day == piece.day }
    }

    add_piece(edit days, piece, interval.end - interval.start)
  }
}

pub fn spread(intervals: [Interval], barn_zone: Zone) -> Days {
  proved require are_in_order(intervals)
  claim milk_on(result) == intervals.sum(interval => interval.grams)
  claim are_filed_by_date(result, barn_zone)
  claim are_reached(result, intervals)

  // A day's total is the sum of its shares of all the intervals.
  claim every day: Day {
    if is_known_day(day, barn_zone) { total_for(result, day.date) == made_on(intervals, day) }
  }

  claim every day: Day {
    if is_known_day(day, barn_zone) {
      covered_time_for(result, day.date).micros() == micros_covered(intervals, day)
    }
  }

  claim every day: Day {
    if is_known_day(day, barn_zone) { is_longest_on(day, longest_for(result, day.date), intervals) }
  }

  // A day is fully covered just if the intervals leave no hole in it.
  claim every _, each in result {
    if each.is_fully_covered() { covers(intervals, each.day.start, each.day.end) }
  } by {
    full_time_covers_day(intervals, each.day)
  }

  claim every day: Day {
    if is_known_day(day, barn_zone) and covers(intervals, day.start, day.end) {
      counts_as_covered(result, day.date)
    }
  } by {
    full_time_covers_day(intervals, day)
  }

  var days: Days = Map()
  for index, interval in intervals {
    invariant milk_on(days) == intervals[..index].sum(each => each.grams)
    invariant every day: Day {
      if is_known_day(day, barn_zone) {
        total_for(days, day.date) == made_on(intervals[..index], day)
      }
    }

    // The bound shows that the sum stays within a Duration's range.
    invariant every day: Day {
      if is_barn_day(day, barn_zone) {
        covered = covered_time_for(days, day.date)
        reached = if index > 0 { intervals[index - 1].end } else { day.start }
        is_cover_of(day, covered.micros(), micros_covered(intervals[..index], day), barn_zone)
          and covered <= time_in(day, day.start, reached)
      }
    }

    invariant every day: Day {
      if is_known_day(day, barn_zone) {
        is_longest_on(day, longest_for(days, day.date), intervals[..index])
      }
    }

    add_interval(edit days, interval, barn_zone)
  }

  days
}
