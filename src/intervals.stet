// Turns a cow's visits into production intervals, each of which runs from one complete milking to
// the next. An interrupted attempt leaves milk in the udder, so it tells us nothing about when its
// milk was made, and is pooled with the milking that finishes the job.
import zone { Zone }
import ./away { TimeAway }
import ./visits { History, Visit, collected, is_in_order }

pub type Grams = Int where it >= 0

pub data Interval { start: Moment, end: Moment, grams: Grams } where start < end

// The milk that lies in no interval, by the reason why.
pub data Unassigned {
  no_start: Grams = 0,  // collected up to and including her first complete milking
  no_end: Grams = 0,    // from interrupted attempts that no complete milking has followed
  long_gap: Grams = 0,  // from intervals that were too long to trust
  away: Grams = 0,      // from intervals that span her time away
}

pub spec fn Unassigned.total(self) -> Int { @no_start + @no_end + @long_gap + @away }

pub data Production { intervals: List<Interval>, unassigned: Unassigned }

spec fn is_completed_at(visits: [Visit], moment: Moment) -> Bool {
  any visit in visits { visit.outcome == :complete and visit.ended_at == moment }
}

// Whether the interval runs from one complete milking to the very next one.
pub spec fn is_between_milkings(interval: Interval, visits: [Visit]) -> Bool {
  is_completed_at(visits, interval.start)
    and is_completed_at(visits, interval.end)
    and every visit in visits {
      if interval.start < visit.ended_at < interval.end { visit.outcome == :interrupted }
    }
}

spec fn collected_between(visits: [Visit], start: Moment, end: Moment) -> Int {
  visits.sum(visit => if start < visit.ended_at <= end { Int(visit.grams) } else { 0 })
}

spec fn collected_after(visits: [Visit], start: Moment) -> Int {
  visits.sum(visit => if start < visit.ended_at { Int(visit.grams) } else { 0 })
}

// The milk of her first complete milking, and of the attempts that led up to it.
pub spec fn milk_with_no_start(visits: [Visit]) -> Int {
  first = visits.find_where(visit => visit.outcome == :complete) else return 0
  collected(visits[..first + 1])
}

// The milk of the attempts after her last complete milking, or of all of them if she has none.
pub spec fn milk_with_no_end(visits: [Visit]) -> Int {
  last = visits.find_last_where(visit => visit.outcome == :complete) else return collected(visits)
  collected(visits[last + 1..])
}

pub spec fn are_in_order(intervals: [Interval]) -> Bool {
  every later in 0..intervals.size {
    every earlier in 0..later { intervals[earlier].end <= intervals[later].start }
  }
}

pub spec fn is_recorded(intervals: [Interval], moment: Moment) -> Bool {
  any interval in intervals { interval.start <= moment < interval.end }
}

pub spec fn is_amid_milkings(visits: [Visit], moment: Moment) -> Bool {
  (any visit in visits { visit.outcome == :complete and visit.ended_at <= moment })
    and any visit in visits { visit.outcome == :complete and visit.ended_at > moment }
}

// The visits that end by the time that one does are just those up to it in the list.
proof fn collected_up_to(visits: [Visit], start: Moment, last: Int) {
  require is_in_order(visits), 0 <= last < visits.size
  claim collected_between(visits, start, visits[last].ended_at)
    == collected_after(visits[..last + 1], start)
}

pub fn Production.of(history: History) -> Production {
  // No milk is lost or counted twice.
  claim result.intervals.sum(interval => interval.grams) + result.unassigned.total()
    == collected(history.visits)

  // An interrupted milking never starts or ends an interval, and its milk is pooled.
  claim every interval in result.intervals { is_between_milkings(interval, history.visits) }
  claim every interval in result.intervals {
    interval.grams == collected_between(history.visits, interval.start, interval.end)
  }

  // Every complete milking but the first ends an interval.
  claim result.intervals.size
    == max(history.visits.count(visit => visit.outcome == :complete) - 1, 0)

  // The intervals fill the time from her first complete milking to her last, and don't overlap.
  claim are_in_order(result.intervals)
  claim every moment: Moment {
    is_recorded(result.intervals, moment) == is_amid_milkings(history.visits, moment)
  }

  // Each remainder is there for its own reason.
  claim result.unassigned.no_start == milk_with_no_start(history.visits)
  claim result.unassigned.no_end == milk_with_no_end(history.visits)
  claim result.unassigned.long_gap == 0 and result.unassigned.away == 0

  var intervals = List<Interval>(), unassigned = Unassigned {}
  var last_emptied: Moment? = none, pooled: Grams = 0
  for index, visit in history.visits {
    invariant intervals.sum(interval => interval.grams) + unassigned.total() + pooled
      == collected(history.visits[..index])
    invariant intervals.size + (if last_emptied is none { 0 } else { 1 })
      == history.visits[..index].count(each => each.outcome == :complete)

    invariant if last_emptied is some(start) {
      is_completed_at(history.visits[..index], start)
        and (every each in history.visits[..index] {
          if each.ended_at > start { each.outcome == :interrupted }
        })
        and pooled == collected_after(history.visits[..index], start)
    }

    invariant are_in_order(intervals)
    invariant every interval in intervals { last_emptied is some(start) and interval.end <= start }
    invariant every moment: Moment {
      if is_amid_milkings(history.visits[..index], moment) { is_recorded(intervals, moment) }
    }

    invariant (last_emptied is none)
      == every each in history.visits[..index] { each.outcome == :interrupted }

    // Both remainders are what they would be if the log ended here.
    invariant unassigned.no_start == milk_with_no_start(history.visits[..index])
    invariant pooled == milk_with_no_end(history.visits[..index])

    pooled += visit.grams
    if visit.outcome == :interrupted { continue }

    match last_emptied {
      some(start) => {
        proof collected_up_to(history.visits, start, index)
        intervals.push(Interval { start, end: visit.ended_at, grams: pooled })
      }
      none => unassigned.no_start += pooled
    }

    last_emptied = visit.ended_at
    pooled = 0
  }

  unassigned.no_end = pooled
  Production { intervals, unassigned }
}

// Whether the interval starts on or before a date on which the cow left, and ends on a later one.
pub spec fn spans_time_away(
  interval: Interval,
  cow: Str,
  time_away: TimeAway,
  barn_zone: Zone,
) -> Bool {
  (first, last) = (barn_zone.to_local(interval.start).date, barn_zone.to_local(interval.end).date)
  any each in time_away.departures { each.cow == cow and first <= each.left_on < last }
}

pub spec fn milk_after_time_away(
  intervals: [Interval],
  cow: Str,
  time_away: TimeAway,
  barn_zone: Zone,
) -> Int {
  intervals.sum(interval => {
    if spans_time_away(interval, cow, time_away, barn_zone) { Int(interval.grams) } else { 0 }
  })
}

// Leaves out each interval that spans the cow's time away, since she made no milk for some of it.
pub fn Production.without_time_away(
  self,
  cow: Str,
  time_away: TimeAway,
  barn_zone: Zone,
) -> Production {
  claim result.intervals.sum(interval => interval.grams) + result.unassigned.total()
    == @intervals.sum(interval => interval.grams) + @unassigned.total()
  claim result.intervals
    == @intervals.filter(interval => not spans_time_away(interval, cow, time_away, barn_zone))
  claim if are_in_order(@intervals) { are_in_order(result.intervals) }

  // Their milk goes to its own remainder.
  claim result.unassigned.away
    == @unassigned.away + milk_after_time_away(@intervals, cow, time_away, barn_zone)
  claim result.unassigned == Unassigned { ..@unassigned, away: result.unassigned.away }

  if time_away.departures.is_empty() { return self }  // This saves looking up the dates.

  var kept = List<Interval>(), unassigned = @unassigned
  for interval in @intervals {
    (start, end) = (barn_zone.to_local(interval.start), barn_zone.to_local(interval.end))
    if time_away.has_left(cow, start.date, end.date) {
      unassigned.away += interval.grams
    } else {
      kept.push(interval)
    }
  }

  Production { intervals: kept, unassigned }
}

pub spec fn length(start: Moment, end: Moment) -> Int { end.micros() - start.micros() }

// An interval of exactly `max_gap` is still spread.
pub spec fn is_trusted(interval: Interval, max_gap: Duration) -> Bool {
  length(interval.start, interval.end) <= max_gap.micros()
}

pub spec fn milk_in_gaps(intervals: [Interval], max_gap: Duration) -> Int {
  intervals.sum(interval => if is_trusted(interval, max_gap) { 0 } else { Int(interval.grams) })
}

pub fn Interval.is_longer_than(self, max_gap: Duration) -> Bool {
  claim result == not is_trusted(self, max_gap)

  @end - @start > max_gap
}

// Treats each interval that's longer than `max_gap` as a hole in the records, such as a dry period.
pub fn Production.without_gaps(self, max_gap: Duration) -> Production {
  claim result.intervals.sum(interval => interval.grams) + result.unassigned.total()
    == @intervals.sum(interval => interval.grams) + @unassigned.total()
  claim result.intervals == @intervals.filter(interval => is_trusted(interval, max_gap))
  claim if are_in_order(@intervals) { are_in_order(result.intervals) }

  // The milk in a gap goes to its own remainder.
  claim result.unassigned.long_gap == @unassigned.long_gap + milk_in_gaps(@intervals, max_gap)
  claim result.unassigned.no_start == @unassigned.no_start
  claim result.unassigned.no_end == @unassigned.no_end
  claim result.unassigned.away == @unassigned.away

  var kept = List<Interval>(), unassigned = @unassigned
  for interval in @intervals {
    if interval.is_longer_than(max_gap) {
      unassigned.long_gap += interval.grams
    } else {
      kept.push(interval)
    }
  }

  Production { intervals: kept, unassigned }
}

// The whole hours of an interval that's long enough for a warning's note to give them.
pub fn hours_if_long(duration: Duration) -> Int? {
  claim (result is none) == (duration <= 24h)
  claim if result is some(hours) { hours * 3600 <= duration.seconds() < (hours + 1) * 3600 }

  if duration > 24h { duration / 1h } else { none }
}
