// Reads the files that say when cows were dried off or sold, and says who is away.
import csv
import time
import zone { Zone }
import ./csv_rules { CowName }
import ./visits { History }

// `left_on` is her last day in milk. She's back with any visit on a later date.
pub data Departure { cow: CowName, left_on: time.Date }
Departure is csv.Csv

pub type TimeAway { pub readonly departures: List<Departure> }
  claim are_sorted(@departures)

// The order is by cow and then by date.
fn Departure.is_before(self, cow: Str, date: time.Date) -> Bool {
  @cow < cow or (@cow == cow and @left_on < date)
}

spec fn are_sorted(departures: [Departure]) -> Bool {
  every later, departure in departures {
    every earlier in departures[..later] { not departure.is_before(earlier.cow, earlier.left_on) }
  }
}

pub fn parse(text: Str) -> List<Departure> {
  var departures = csv_rules.read_rows<Departure>(text)
  for edit departure in departures { departure.cow = csv_rules.trim_name(departure.cow) }

  departures
}

pub fn TimeAway.of(departures: [Departure]) -> TimeAway {
  claim is_permutation(result.departures, departures)

  TimeAway { departures: departures.sorted_by(each => (each.cow[..], each.left_on)) }
}

// Whether the cow has a `left_on` that's on or after `first`, and before `until`.
pub fn TimeAway.has_left(self, cow: Str, first: time.Date, until: time.Date) -> Bool {
  claim result == any each in @departures { each.cow == cow and first <= each.left_on < until }

  next = @departures.partition_point(each => each.is_before(cow, first))
  @departures.get(next) is some(each) and each.is_before(cow, until)
}

// Whether she left before `today`, and has no visit on a later date than the one that she left on.
pub spec fn has_not_returned(
  history: History,
  time_away: TimeAway,
  today: time.Date,
  barn_zone: Zone,
) -> Bool {
  any each in time_away.departures {
    each.cow == history.cow
      and each.left_on < today
      and every visit in history.visits { barn_zone.to_local(visit.ended_at).date <= each.left_on }
  }
}

pub fn TimeAway.is_away(self, history: History, today: time.Date, barn_zone: Zone) -> Bool {
  claim result == has_not_returned(history, self, today, barn_zone)

  last_seen = history.visits.map(visit => barn_zone.to_local(visit.ended_at).date).max()
    else panic("a listed cow has a visit")
  @has_left(history.cow, last_seen, today)
}
