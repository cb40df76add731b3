// A cow's recent days are the two dates before the morning list's, which is `today` here. They can
// give two reasons to look at her that the old function can't see.
import time
import ./old_report { CowDay, Verdict, is_judged_day }
import ./spread_totals { is_full_day }
import ./yields { CowYield }

// Yesterday's age is 1.
spec fn age_of(date: time.Date, today: time.Date) -> Int { today.day_number() - date.day_number() }

pub spec fn is_recent(day: CowDay, cow: Str, today: time.Date) -> Bool {
  day.cow == cow and 1 <= age_of(day.date, today) <= 2
}

// Whether the old function judged one of the cow's recent days in the spread totals.
pub spec fn is_judged(cow: Str, spread: Verdict, today: time.Date) -> Bool {
  any day, _ in spread.totals { is_recent(day, cow, today) and is_judged_day(spread, day) }
}

fn days_ago(days: Int, today: time.Date) -> time.Date {
  today.plus_days(-days) else panic("no list is that close to the year 0")
}

// The latest comes first.
pub fn of(cow: Str, today: time.Date) -> [CowDay; 2] {
  claim every day: CowDay {
    (day == result[0] or day == result[1]) == is_recent(day, cow, today)
  }

  claim result[0].date > result[1].date

  [CowDay { cow, date: days_ago(1, today) }, CowDay { cow, date: days_ago(2, today) }]
}

// Whether her latest fully covered recent day has a spread total of 0 g.
pub spec fn gave_nothing(cow: CowYield, today: time.Date) -> Bool {
  any date, each in cow.days {
    1 <= age_of(date, today) <= 2
      and each.is_fully_covered()
      and each.grams == 0
      and every later_date, later in cow.days {
        if 1 <= age_of(later_date, today) < age_of(date, today) { not later.is_fully_covered() }
      }
  }
}

pub fn is_latest_full_day_empty(cow: CowYield, today: time.Date) -> Bool {
  claim result == gave_nothing(cow, today)

  for age in [1, 2] {
    if cow.days.get(days_ago(age, today)) is some(day) and day.is_fully_covered() {
      return day.grams == 0
    }
  }

  false
}

// Whether yesterday is only partly covered, and its milk for each covered second is more than a
// fifth below that of the day before.
pub spec fn has_slowed(cow: CowYield, today: time.Date) -> Bool {
  any date, last in cow.days {
    any earlier_date, earlier in cow.days {
      age_of(date, today) == 1
        and age_of(earlier_date, today) == 2
        and not last.is_fully_covered()
        and 5 * last.grams * earlier.covered_time.micros()
          < 4 * earlier.grams * last.covered_time.micros()
    }
  }
}

// The fifth is fixed, whatever the old module's threshold.
pub fn is_yesterday_much_slower(cow: CowYield, today: time.Date) -> Bool {
  claim result == has_slowed(cow, today)

  yesterday = cow.days.get(days_ago(1, today)) else return false
  if yesterday.is_fully_covered() { return false }  // That's for the old function to judge.

  day_before = cow.days.get(days_ago(2, today)) else return false
  5 * i128(yesterday.grams) * day_before.covered_time.micros()
    < 4 * i128(day_before.grams) * yesterday.covered_time.micros()
}

pub spec fn has_recent_milk(cow: CowYield, today: time.Date) -> Bool {
  any date, each in cow.days { 1 <= age_of(date, today) <= 2 and each.grams > 0 }
}

// A day that was judged is fully covered, so she has a latest such day, and that one has milk.
pub proof fn cleared_cow_has_milk(herd: [CowYield], index: Int, spread: Verdict, today: time.Date) {
  require 0 <= index < herd.size, herd.all_distinct(cow => cow.name)
  require every day, grams in spread.totals { is_full_day(herd, day, grams) }

  spec cow = herd[index]
  claim if is_judged(cow.name, spread, today) and not gave_nothing(cow, today) {
    has_recent_milk(cow, today)
  }
}
