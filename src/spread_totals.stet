// Picks out the spread totals that the old function is given, which are those of the fully covered
// days.
import ./old_report { CowDay, Totals }
import ./yields { CowYield }

// Whether `day` is a fully covered one, on which the cow made `grams`.
pub spec fn is_full_day(herd: [CowYield], day: CowDay, grams: Int) -> Bool {
  any cow in herd {
    cow.name == day.cow
      and cow.days.get(day.date) is some(each)
      and each.is_fully_covered()
      and each.grams == grams
  }
}

// Whether `totals` has each of the cow's fully covered days, with its milk.
pub spec fn has_full_days_of(cow: CowYield, totals: Totals) -> Bool {
  every date, each in cow.days {
    if each.is_fully_covered() { totals.get(CowDay { cow: cow.name, date }) == each.grams }
  }
}

// A partial day is left out altogether. If its warning were only hidden, its low total would still
// pull down the cow's usual yield, and could mask a real drop on the days after it.
pub fn full_days(herd: [CowYield]) -> Totals {
  proved require herd.all_distinct(cow => cow.name)
  claim every day, grams in result { is_full_day(herd, day, grams) }
  claim every cow in herd { has_full_days_of(cow, result) }

  var totals: Totals = Map()
  for cow in herd {
    for date, each in cow.days {
      if each.is_fully_covered() { totals[CowDay { cow: cow.name, date }] = each.grams }
    }
  }

  totals
}
