import tzdata
import ./examples { moment, zone_named }

fn describe(zone_name: Str, timestamp: Str) -> (Text, Duration) {
  day = day_at(zone_named(zone_name), moment(timestamp))
  ("{day.date}", day.end - day.start)
}

test "midnight belongs to the day that it starts" {
  expect describe("Europe/Amsterdam", "2027-01-01T22:59:59.999999Z") == ("2027-01-01", 24h)
  expect describe("Europe/Amsterdam", "2027-01-01T23:00:00Z") == ("2027-01-02", 24h)
}

test "a change of the clocks makes a day shorter or longer" {
  expect describe("Europe/Amsterdam", "2026-03-29T12:00:00Z") == ("2026-03-29", 23h)
  expect describe("Europe/Amsterdam", "2026-10-25T12:00:00Z") == ("2026-10-25", 25h)
}

test "an hour that's repeated across midnight belongs to the later day" {
  expect describe("America/St_Johns", "2006-10-28T23:30:00-03:30") == ("2006-10-29", 25h)
}

test "a date that a zone skipped is no day" {
  expect describe("Pacific/Apia", "2011-12-30T09:59:59Z") == ("2011-12-29", 24h)
  expect describe("Pacific/Apia", "2011-12-30T10:00:00Z") == ("2011-12-31", 24h)
}

test "in every zone, days meet without a gap or an overlap when the clocks change" {
  for name in tzdata.names() {
    barn_zone = zone_named(name)
    var change = moment("2005-01-01T00:00:00Z")
    while barn_zone.next_change(change) is some(next) and next < moment("2030-01-01T00:00:00Z") {
      change = next
      day = day_at(barn_zone, change)
      earlier = day_at(barn_zone, day.start - 1us)
      later = day_at(barn_zone, day.end)
      expect earlier.end == day.start <= change < day.end == later.start
      expect earlier.date < day.date < later.date
    }
  }
}
