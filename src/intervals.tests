import ./examples { bella, complete, hour, interrupted }

test "a milking reaches back to the previous complete one, and pools the attempts since" {
  history = bella([
    complete(2, 900),
    interrupted(8, 30),
    interrupted(9, 0),
    complete(11, 500),
    complete(20, 700),
  ])
  expect Production.of(history) == Production {
    intervals: [
      Interval { start: hour(2), end: hour(11), grams: 530 },
      Interval { start: hour(11), end: hour(20), grams: 700 },
    ],
    unassigned: Unassigned { no_start: 900 },
  }
}

test "attempts at either end of the log start no interval" {
  history = bella([interrupted(1, 20), complete(2, 900), interrupted(8, 30), interrupted(9, 4)])
  expect Production.of(history)
    == Production { intervals: [], unassigned: Unassigned { no_start: 920, no_end: 34 } }
}

test "a cow who never finishes a milking has only unassigned milk" {
  expect Production.of(bella([interrupted(1, 20), interrupted(40, 5)]))
    == Production { intervals: [], unassigned: Unassigned { no_end: 25 } }
}

test "only an interval that's longer than the limit is a gap" {
  production = Production.of(bella([
    complete(0, 900),
    complete(48, 500),
    interrupted(60, 30),
    complete(97, 700),
  ]))
  expect production.without_gaps(365 * 24h) == production
  expect production.without_gaps(48h) == Production {
    intervals: [Interval { start: hour(0), end: hour(48), grams: 500 }],
    unassigned: Unassigned { no_start: 900, long_gap: 730 },
  }
}
