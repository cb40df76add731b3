// Works out a dropping cow's row of the morning list.
import time
import ./intervals { Grams }
import ./old_report { CowDay, Verdict }
import ./verdicts { Verdicts, is_flagged_before, is_run }
import ./yields { CowYield }

// Why a drop may not mean what it seems to.
pub type DropNote = long_interval(hours: Int) | midnight_total

// Her latest flagged recent day. `days` counts her flagged dates in a row, ending with that one.
pub data DropRow {
  date: time.Date,
  grams: Grams,
  usual_grams: Grams,
  percent_down: Int,
  days: Int,
  note: DropNote?,
}

// Today's module never flags a day with a usual yield of 0 g, but a changed one might.
pub data NoPercentage { day: CowDay, usual_grams: Grams }

NoPercentage is Shown {
  fn text(self) -> Text {
    "it flagged cow {@day.cow} on {@day.date}, with a usual yield of {@usual_grams} g"
  }
}

spec fn has_numbers_of(drop: DropRow, verdict: Verdict, day: CowDay) -> Bool {
  verdict.warnings.get(day) == drop.usual_grams and verdict.totals.get(day) == drop.grams
}

// Whether the drop has the numbers and the note of one of the cow's flagged days.
pub spec fn is_drop_of(drop: DropRow, cow: CowYield, verdicts: Verdicts) -> Bool {
  day = CowDay { cow: cow.name, date: drop.date }
  verdicts.is_flagged(day)
    and drop.percent_down * drop.usual_grams
      <= 100 * (drop.usual_grams - drop.grams)
      < (drop.percent_down + 1) * drop.usual_grams
    and is_run(verdicts, day, drop.days)
    and if verdicts.spread.warnings.has(day) {
      has_numbers_of(drop, verdicts.spread, day)
        and cow.days.get(drop.date) is some(each)
        and match intervals.hours_if_long(each.longest_interval) {
          some(hours) => drop.note is some(:long_interval(noted)) and noted == hours
          none => drop.note is none
        }
    } else {
      verdicts.midnight is some(midnight)
        and has_numbers_of(drop, midnight, day)
        and drop.note is some(:midnight_total)
    }
}

pub fn DropRow.of(date: time.Date, cow: CowYield, verdicts: Verdicts) -> DropRow {
  proved require verdicts.is_flagged(CowDay { cow: cow.name, date })
  claim if succeeds { result.date == date and is_drop_of(result, cow, verdicts) }

  day = CowDay { cow: cow.name, date }
  spread = verdicts.spread
  (grams, usual_grams, note) = if spread.warnings.has(day) {
    long_hours = intervals.hours_if_long(cow.days[date].longest_interval)
    (
      spread.totals[day],
      spread.warnings[day],
      long_hours.map(hours => DropNote.long_interval(hours)),
    )
  } else {
    midnight = verdicts.midnight else panic("one set of totals flagged the day")
    (midnight.totals[day], midnight.warnings[day], some(DropNote.midnight_total))
  }

  DropRow {
    date,
    grams,
    usual_grams,
    percent_down: (usual_grams - grams).mul_div(100, usual_grams, :floor)
      else fail NoPercentage { day, usual_grams },
    days: verdicts.flagged_in_a_row(day),
    note,
  }
}

// Whether the day is the one in the cow's row, or another that its `days` counts.
pub spec fn is_reported(day: CowDay, drop: DropRow, cow: Str) -> Bool {
  day.cow == cow and 0 <= drop.date.day_number() - day.date.day_number() < max(drop.days, 1)
}

pub proof fn reported_days_are_flagged(drop: DropRow, cow: CowYield, verdicts: Verdicts) {
  require is_drop_of(drop, cow, verdicts)

  spec last = CowDay { cow: cow.name, date: drop.date }

  claim every day: CowDay {
    if is_reported(day, drop, cow.name) { verdicts.is_flagged(day) }
  } by {
    prove is_flagged_before(verdicts, last, drop.date.day_number() - day.date.day_number())
  }
}
