// Turns a cow's visits into production intervals, each of which runs from one complete milking to
// the next. An interrupted attempt leaves milk in the udder, so it tells us nothing about when its
// milk was made, and is pooled with the milking that finishes the job.
import ./visits { History, Visit, collected, is_in_order }

pub type Grams = Int where it >= 0

pub data Interval { start: Moment, end: Moment, grams: Grams } where start < end

// The milk that lies in no interval, by the reason why.
pub data Unassigned {
  no_start: Grams = 0,  // collected up to and including her first complete milking
  no_end: Grams = 0,    // from interrupted attempts that no complete milking has followed
  long_gap: Grams = 0,  // from intervals that were too long to trust
}

pub spec fn Unassigned.total(self) -> Int { @no_start + @no_end + @long_gap }

pub data Production { intervals: List<Interval>, unassigned: Unassigned }

spec fn is_completed_at(visits: [Visit], moment: Moment) -> Bool {
  any visit in visits { visit.outcome == :complete and visit.ended_at == moment }
}

// Whether the interval runs from one complete milking to the very next one.
pub spec fn is_between_milkings(interval: Interval, visits: [Visit]) -> Bool {
  is_completed_at(visits, interval.start)
    and is_completed_at(visits, interval.end)
    and every visit in visits {
      if interval.start < visit.ended_at < interval.end { visit.outcome == :interrupted }
    }
}

spec fn collected_between(visits: [Visit], start: Moment, end: Moment) -> Int {
  visits.sum(visit => if start < visit.ended_at <= end { Int(visit.grams) } else { 0 })
}

spec fn collected_after(visits: [Visit], start: Moment) -> Int {
  visits.sum(visit => if start < visit.ended_at { Int(visit.grams) } else { 0 })
}

// The visits that end by the time that one does are just those up to it in the list.
proof fn collected_up_to(visits: [Visit], start: Moment, last: Int) {
  require is_in_order(visits), 0 <= last < visits.size
  claim collected_between(visits, start, visits[last].ended_at)
    == collected_after(visits[..last + 1], start)
}

pub fn Production.of(history: History) -> Production {
  // No milk is lost or counted twice.
  claim result.intervals.sum(interval => interval.grams) + result.unassigned.total()
    == collected(history.visits)

  // An interrupted milking never starts or ends an interval, and its milk is pooled.
  claim every interval in result.intervals { is_between_milkings(interval, history.visits) }
  claim every interval in result.intervals {
    interval.grams == collected_between(history.visits, interval.start, interval.end)
  }

  // Every complete milking but the first ends an interval.
  claim result.intervals.size
    == max(history.visits.count(visit => visit.outcome == :complete) - 1, 0)

  var intervals = List<Interval>(), unassigned = Unassigned {}
  var last_emptied: Moment? = none, pooled: Grams = 0
  for index, visit in history.visits {
    invariant intervals.sum(interval => interval.grams) + unassigned.total() + pooled
      == collected(history.visits[..index])
    invariant intervals.size + (if last_emptied is none { 0 } else { 1 })
      == history.visits[..index].count(each => each.outcome == :complete)

    invariant if last_emptied is some(start) {
      is_completed_at(history.visits[..index], start)
        and (every each in history.visits[..index] {
          if each.ended_at > start { each.outcome == :interrupted }
        })
        and pooled == collected_after(history.visits[..index], start)
    }

    pooled += visit.grams
    if visit.outcome == :interrupted { continue }

    match last_emptied {
      some(start) => {
        proof collected_up_to(history.visits, start, index)
        intervals.push(Interval { start, end: visit.ended_at, grams: pooled })
      }
      none => unassigned.no_start += pooled
    }

    last_emptied = visit.ended_at
    pooled = 0
  }

  unassigned.no_end = pooled
  Production { intervals, unassigned }
}

pub fn Interval.is_longer_than(self, max_gap: Duration?) -> Bool {
  max_gap is some(longest) and @end - @start > longest
}

// Treats each interval that's longer than `max_gap` as a hole in the records, such as a dry period.
pub fn Production.without_gaps(self, max_gap: Duration?) -> Production {
  claim result.intervals.sum(interval => interval.grams) + result.unassigned.total()
    == @intervals.sum(interval => interval.grams) + @unassigned.total()
  claim result.intervals == @intervals.filter(interval => not interval.is_longer_than(max_gap))

  var kept = List<Interval>(), unassigned = @unassigned
  for interval in @intervals {
    if interval.is_longer_than(max_gap) {
      unassigned.long_gap += interval.grams
    } else {
      kept.push(interval)
    }
  }

  Production { intervals: kept, unassigned }
}
