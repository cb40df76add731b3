// Reads the file that says when cows were dried off or sold.
import csv
import time
import ./csv_rules { CowName }

// `left_on` is her last day in milk. She's back with any visit on a later date.
pub data Departure { cow: CowName, left_on: time.Date }
Departure is csv.Csv

pub type TimeAway { pub readonly departures: List<Departure> }
  claim are_sorted(@departures)

// The order is by cow and then by date.
fn Departure.is_before(self, cow: Str, date: time.Date) -> Bool {
  @cow < cow or (@cow == cow and @left_on < date)
}

spec fn are_sorted(departures: [Departure]) -> Bool {
  every later, departure in departures {
    every earlier in departures[..later] { not departure.is_before(earlier.cow, earlier.left_on) }
  }
}

pub fn parse(text: Str) -> List<Departure> {
  var departures = csv_rules.read_rows<Departure>(text)
  for edit departure in departures { departure.cow = csv_rules.trim_name(departure.cow) }

  departures
}

pub fn TimeAway.of(departures: [Departure]) -> TimeAway {
  claim is_permutation(result.departures, departures)

  TimeAway { departures: departures.sorted_by(each => (each.cow[..], each.left_on)) }
}

// Whether the cow has a `left_on` that's on or after `first`, and before `until`.
pub fn TimeAway.has_left(self, cow: Str, first: time.Date, until: time.Date) -> Bool {
  claim result == any each in @departures { each.cow == cow and first <= each.left_on < until }

  next = @departures.partition_point(each => each.is_before(cow, first))
  @departures.get(next) is some(each) and each.is_before(cow, until)
}
