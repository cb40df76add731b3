// Works out each cow's yield: her milk by day, and her unassigned remainders.
import time
import zone { Zone }
import ./away { TimeAway }
import ./calendar { Day, is_known_day }
import ./day_yields {
  Days, are_filed_by_date, are_reached, counts_as_covered, covered_time_for, covers, is_longest_on,
  longest_for, made_on, micros_covered, milk_on, overlaps, total_for,
}
import ./intervals {
  Interval, Production, Unassigned, is_between_milkings, is_recorded, is_trusted,
  milk_after_time_away, milk_in_gaps, milk_with_no_end, milk_with_no_start, spans_time_away,
}
import ./visits { History, Visit, collected, has_repeat, visits_of }

// All that the yields go by besides the log. An interval that's longer than `max_gap` isn't spread.
pub data Barn { zone: Zone, max_gap: Duration, time_away: TimeAway }

pub data CowYield { name: Text, days: Days, unassigned: Unassigned }

pub spec fn milk_of(cow: CowYield) -> Int { milk_on(cow.days) + cow.unassigned.total() }

// Whether she has a complete milking after the day `left_on` has ended, and on or before `date`.
spec fn is_milked_again_by(
  date: time.Date,
  left_on: time.Date,
  log: [Visit],
  barn_zone: Zone,
) -> Bool {
  first_day_away = left_on.plus_days(1) else return false
  any visit in log {
    visit.outcome == :complete
      and visit.ended_at >= barn_zone.start_of_day(first_day_away)
      and barn_zone.to_local(visit.ended_at).date <= date
  }
}

spec fn has_no_day_away(
  history: History,
  days: Days,
  time_away: TimeAway,
  barn_zone: Zone,
) -> Bool {
  every departure in time_away.departures {
    every date, each in days {
      if departure.cow == history.cow
          and departure.left_on.year > 0
          and departure.left_on < date
          and is_known_day(each.day, barn_zone) {
        is_milked_again_by(date, departure.left_on, history.visits, barn_zone)
      }
    }
  }
}

proof fn milked_again(
  history: History,
  interval: Interval,
  day: Day,
  left_on: time.Date,
  barn_zone: Zone,
) {
  require is_between_milkings(interval, history.visits), overlaps(interval, day)
  require is_known_day(day, barn_zone), left_on.year > 0, left_on < day.date
  require not (barn_zone.to_local(interval.start).date
    <= left_on
    < barn_zone.to_local(interval.end).date)
  claim is_milked_again_by(day.date, left_on, history.visits, barn_zone)
}

proof fn days_away_are_empty(
  history: History,
  recorded: [Interval],
  days: Days,
  time_away: TimeAway,
  barn_zone: Zone,
) {
  require every interval in recorded {
    is_between_milkings(interval, history.visits)
      and not spans_time_away(interval, history.cow, time_away, barn_zone)
  }

  require are_reached(days, recorded), are_filed_by_date(days, barn_zone)
  claim has_no_day_away(history, days, time_away, barn_zone)

  prove every departure in time_away.departures {
    every date, each in days {
      every interval in recorded {
        if departure.cow == history.cow
            and 0 < departure.left_on.year
            and departure.left_on < date
            and is_known_day(each.day, barn_zone)
            and overlaps(interval, each.day) {
          is_milked_again_by(date, departure.left_on, history.visits, barn_zone)
        }
      }
    }
  } by {
    milked_again(history, interval, each.day, departure.left_on, barn_zone)
  }
}

spec fn is_milked_on_both_sides(log: [Visit], day: Day) -> Bool {
  (any visit in log { visit.outcome == :complete and visit.ended_at <= day.start })
    and any visit in log { visit.outcome == :complete and visit.ended_at >= day.end }
}

proof fn covered_day_has_milkings(log: [Visit], recorded: [Interval], day: Day) {
  require every interval in recorded { is_between_milkings(interval, log) }
  claim if covers(recorded, day.start, day.end) { is_milked_on_both_sides(log, day) }

  if covers(recorded, day.start, day.end) {
    prove is_recorded(recorded, day.start)      // Its interval starts at the earlier milking.
    prove is_recorded(recorded, day.end - 1us)  // Its interval ends at the later one.
  }
}

pub fn CowYield.of(history: History, barn: Barn) -> CowYield {
  spec whole = Production.of(history)
  spec in_milk = whole.without_time_away(history.cow, barn.time_away, barn.zone)
  spec recorded = in_milk.without_gaps(barn.max_gap).intervals

  // Every gram is on a day or in the remainder.
  claim result.name == history.cow and milk_of(result) == collected(history.visits)

  // Each day has the milk that was made on it, and each remainder the milk that has its reason.
  claim are_filed_by_date(result.days, barn.zone)
  claim every day: Day {
    if is_known_day(day, barn.zone) { total_for(result.days, day.date) == made_on(recorded, day) }
  }

  claim result.unassigned.no_start == milk_with_no_start(history.visits)
  claim result.unassigned.no_end == milk_with_no_end(history.visits)
  claim result.unassigned.long_gap == milk_in_gaps(in_milk.intervals, barn.max_gap)
  claim result.unassigned.away
    == milk_after_time_away(whole.intervals, history.cow, barn.time_away, barn.zone)

  // No day is listed unless one of her intervals reaches it.
  claim are_reached(result.days, recorded)

  // Each day knows the longest of the spread intervals that overlap it.
  claim every day: Day {
    if is_known_day(day, barn.zone) {
      is_longest_on(day, longest_for(result.days, day.date), recorded)
    }
  }

  // Each day knows how much of its time they cover, wherever in the day that is.
  claim every day: Day {
    if is_known_day(day, barn.zone) {
      covered_time_for(result.days, day.date).micros() == micros_covered(recorded, day)
    }
  }

  // Every moment of a fully covered day lies in one of her production intervals.
  claim every _, each in result.days {
    if each.is_fully_covered() { covers(recorded, each.day.start, each.day.end) }
  }

  // Every day that those intervals span does count as covered.
  claim every day: Day {
    if is_known_day(day, barn.zone) and covers(recorded, day.start, day.end) {
      counts_as_covered(result.days, day.date)
    }
  }

  // Unless a gap overlaps it or she has been away, no pattern of visits hides a day between two
  // complete milkings.
  claim every day: Day {
    if whole.intervals.all(each => is_trusted(each, barn.max_gap) or not overlaps(each, day))
        and barn.time_away.departures.all(each => each.cow != history.cow)
        and is_known_day(day, barn.zone)
        and is_milked_on_both_sides(history.visits, day) {
      counts_as_covered(result.days, day.date)
    }
  }

  // No day after she left has any of her milk, until the date on which she's milked again.
  claim has_no_day_away(history, result.days, barn.time_away, barn.zone)

  // No day counts as covered while some of its milk may be missing from either end of the log.
  claim every _, each in result.days {
    if each.is_fully_covered() { is_milked_on_both_sides(history.visits, each.day) }
  }

  // Time away comes first, since it gets the milk of an interval that's also too long.
  production = Production.of(history)
    .without_time_away(history.cow, barn.time_away, barn.zone)
    .without_gaps(barn.max_gap)
  days = day_yields.spread(production.intervals, barn.zone)
  proof days_away_are_empty(history, production.intervals, days, barn.time_away, barn.zone)
  prove if barn.time_away.departures.all(each => each.cow != history.cow) {
    in_milk.intervals == whole.intervals
  }

  prove every _, each in days {
    if each.is_fully_covered() { is_milked_on_both_sides(history.visits, each.day) }
  } by {
    covered_day_has_milkings(history.visits, production.intervals, each.day)
  }

  CowYield { name: history.cow, days, unassigned: production.unassigned }
}

pub fn of_herd(log: [Visit], barn: Barn) -> List<CowYield> {
  claim if succeeds { result.sum(each => milk_of(each)) == collected(log) }
  claim fails == has_repeat(log)

  // Each cow is there once, with the yield of her own history.
  claim if succeeds { result.all_distinct(cow => cow.name) }
  claim if succeeds { result.size == visits.by_cow(log).size }
  claim if succeeds {
    every index, history in visits.by_cow(log) {
      identical(result[index], CowYield.of(history, barn))
    }
  }

  // No cow is given another's milk.
  claim if succeeds {
    every cow in result { milk_of(cow) == collected(visits_of(log, cow.name)) }
  }

  histories = visits.by_cow(log)
  var herd = List<CowYield>()
  for history in histories { herd.push(CowYield.of(history, barn)) }

  herd
}
