// Reads the robot's log, and sorts its visits into a history for each cow.
import csv
import time
import ./csv_rules { CowName }

pub type Outcome = complete | interrupted

// Python's dates run from year 1 to year 9999. This leaves room for any time zone, and for the
// days before and after a visit.
pub type VisitTime = Moment where 1 < time.date(it).year < 9999, "must be in the years 2 to 9998"

pub data Visit { cow: CowName, ended_at: VisitTime, grams: u32, outcome: Outcome }
Visit is csv.Csv

// One cow's visits, from the earliest to the latest.
pub type History { pub readonly cow: Text, pub readonly visits: List<Visit> }
  claim is_in_order(@visits)
  claim every visit in @visits { visit.cow == @cow }

pub spec fn is_in_order(visits: [Visit]) -> Bool {
  every later in 0..visits.size {
    every earlier in 0..later { visits[earlier].ended_at < visits[later].ended_at }
  }
}

pub spec fn collected(visits: [Visit]) -> Int { visits.sum(visit => Int(visit.grams)) }

pub spec fn visits_of(log: [Visit], cow: Str) -> [Visit] { log.filter(visit => visit.cow == cow) }

// Whether the same cow has another visit that ends at the same instant.
spec fn is_repeated(visit: Visit, log: [Visit]) -> Bool {
  log.count(each => each.cow == visit.cow and each.ended_at == visit.ended_at) > 1
}

pub spec fn has_repeat(log: [Visit]) -> Bool {
  any visit in log { is_repeated(visit, log) }
}

proof fn repeat_is_hers(visit: Visit, log: [Visit]) {
  claim is_repeated(visit, log) == is_repeated(visit, visits_of(log, visit.cow))
}

// A cow can't end two visits at once. It's most likely one row that was exported twice, whose milk
// would count double.
pub data RepeatedVisit { cow: Text, ended_at: Moment }

RepeatedVisit is Shown {
  fn text(self) -> Text {
    "cow {@cow} has two visits that end at {time.Timestamp.of(@ended_at)}"
  }
}

pub fn parse(log: Str) -> List<Visit> {
  var visits = csv_rules.read_rows<Visit>(log)
  for edit visit in visits { visit.cow = csv_rules.trim_name(visit.cow) }

  visits
}

pub fn History.of(cow: Str, take visits: List<Visit>) -> History {
  proved require every visit in visits { visit.cow == cow }
  claim fails == has_repeat(old visits)
  claim if succeeds {
    result.cow == cow and is_permutation(result.visits, old visits)
  }

  claim if succeeds { collected(result.visits) == collected(old visits) }

  visits.sort_by(visit => visit.ended_at)
  for index in 1..visits.size {
    invariant is_in_order(visits[..min(index, visits.size)])

    ended_at = visits[index].ended_at
    if ended_at == visits[index - 1].ended_at { fail RepeatedVisit { cow, ended_at } }
  }

  History { cow, visits }
}

// Returns a history for each cow, in order of their names.
pub fn by_cow(visits: [Visit]) -> List<History> {
  claim if succeeds {
    result.sum(history => collected(history.visits)) == collected(visits)
  }

  // Each cow in the log has just one history, with all of her visits and no others.
  claim if succeeds { result.all_distinct(history => history.cow) }
  claim if succeeds {
    every visit in visits {
      any history in result { history.cow == visit.cow }
    }
  }

  claim if succeeds {
    every history in result {
      history.visits.size > 0 and is_permutation(history.visits, visits_of(visits, history.cow))
    }
  }

  // No log is refused here for any other reason.
  claim fails == has_repeat(visits)

  groups = visits.group_by(visit => visit.cow)
  proof sum_by_groups(visits, visit => visit.cow, groups, visit => Int(visit.grams))
  var histories = List<History>()
  for index, group in groups.entry_list() {
    invariant histories.sum(history => collected(history.visits))
      == groups.entry_list()[..index].sum(entry => collected(entry.value))
    invariant every done in groups.entry_list()[..index] { not has_repeat(done.value) }

    // If her history is refused, the repeat is in the whole log too.
    prove every visit in group.value {
      is_repeated(visit, group.value) == is_repeated(visit, visits)
    } by {
      repeat_is_hers(visit, visits)
    }

    histories.push(History.of(group.key, group.value))
  }

  prove every visit in visits { not is_repeated(visit, visits) } by {
    repeat_is_hers(visit, visits)
    prove groups[visit.cow].has(visit) and not has_repeat(groups[visit.cow])
  }

  // The groups' names are distinct, and sorting keeps them so. Saying it saves a long search.
  prove histories.all_distinct(history => history.cow)
  histories.sort_by(history => history.cow)
  histories
}
